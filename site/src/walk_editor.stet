// What the editors of a new walk and a saved one share. The chart follows what the leader types.
import editing { Draft }
import locale
import router
import ../../share/beach { Beach }
import ../../share/clock
import ../../share/turtle { Turtle, first_missed, held_up }
import ../../share/walk { Walk }
import ../../src/nights { Plan }
import ./chart { Chart }
import ./figures { Figures }
import ./layout { Field }
import ./pictures { picture_of, picture_with }
import ./plans { Leader }
import ./stop_fields { StopFields }
import ./warnings { Warnings }

// The walk that a form's fields add up to.
pub helper walk_in_form(entered: Walk?, initial: Walk, beach: Beach) {
  // It's none while a field is blank, doesn't fit or is off the beach.
  pub live typed = if entered is some(walk) and walk.stays_on(beach) { entered } else { none }

  // The chart keeps the last whole walk, so that it doesn't flash while a number is retyped.
  pub var drawn = initial

  task redraw {
    restart on @typed

    if @typed is some(walk) { @drawn = walk }
  }
}

// Goes around a form, and shows the night with `walk` in place of the one that has `replaced_id`.
pub view EditorBoard(
  heading: Str,
  plan: Plan,
  replaced_id: Text?,
  walk: Walk,
  leader: Leader,
  children: view(),
) {
  live picture = picture_with(plan, replaced_id, walk, leader) else picture_of(plan)
  live figures = @picture.measure()
  live saved_figures = picture_of(plan).measure()

  <title>{heading}</title>
  <header>
    <hgroup>
      <h1>{heading}</h1><p>"{locale.date(plan.date, :full)} · {plan.terms.hours().label()}"</p>
    </hgroup>
  </header>
  <div class="board">
    <div class="stack">
      <Figures picture={@picture} figures={@figures} saved_figures={@saved_figures}/>
      <Warnings picture={@picture}/>
      <Chart picture={@picture} long_gaps={@figures.long_gaps}/>
    </div>
    children()
  </div>
}

// A form's fields and buttons.
pub view WalkFields(edit draft: Draft<Walk>, plan: Plan, typed: Walk?, turtles: [Turtle]) {
  <div class="fields">
    <Field label="Team" value={edit @draft.team} required/>
    <Field label="Start time" type="time" value={edit @draft.start} required/>
    <Field label="From marker" type="number" value={edit @draft.start_marker} required/>
    <Field label="Pace in km/h" type="number" step="0.1" value={edit @draft.pace} required/>
  </div>
  <StopFields stops={edit @draft.stops} walk={typed} turtles={turtles} beach={plan.beach}/>
  <Outlook plan={plan} walk={typed} turtles={turtles}/>
  <footer>
    <button
      type="button"
      on.click={
        form.reset()
        router.push("/nights/{plan.date}")
      }
    >
      "Cancel"
    </button>
    <button class="primary">"Save the walk"</button>
  </footer>
}

// What a leader should know before they save.
view Outlook(plan: Plan, walk: Walk?, turtles: [Turtle]) {
  if walk is some(typed) and first_missed(typed, turtles, plan.beach.spacing) is some(missed) {
    <output class="alert danger">
      "This would miss the turtle at marker {missed.marker} at {clock.label(missed.minute)}, so it can't be saved. The chart shows the walk as it is."
    </output>
  } else if walk is some(typed) and held_up(typed, turtles, plan.beach.spacing) is some(whole) {
    (hours, night) = (whole.hours(plan.beach.spacing), plan.terms.hours())
    <output>{whole.summary(plan.beach.spacing)}</output>
    if hours.from < night.from or hours.to > night.to {
      <p class="alert warning">"Passes outside the night's hours don't count."</p>
    }
  } else {
    <output class="muted">
      "The chart will follow once every field is filled in, with markers from {plan.beach.first_marker} to {plan.beach.last_marker}."
    </output>
  }
  if plan.approval is not none {
    <p class="alert warning">"Saving a change removes this night's approval."</p>
  }
}
