// Where a leader plans a walk or changes one. The chart follows what they type.
import calls
import drafts
import editing { Draft }
import json
import locale
import router
import time { Date }
import ../../share/beach { Name }
import ../../share/clock
import ../../share/turtle { Turtle, first_missed, held_up }
import ../../share/walk { Stop, Walk }
import ../../src/account
import ../../src/nights { Plan }
import ../../src/walks
import ./chart { Chart }
import ./figures { Figures }
import ./layout { Field, Shell }
import ./plot { Leader }
import ./stop_fields { StopFields }
import ./warnings { Warnings }

view NewWalkScreen(date: Date) at "/nights/{date}/new-walk" in Shell {
  live plan = await Server.nights.plan(date)
  live me = await Server.account.me()

  if @plan.has_ended {
    <DeadEnd date={date} reason="That night is over."/>
  } else if not @me.may_lead {
    <DeadEnd date={date} reason="Only patrol leaders plan walks."/>
  } else {
    <NewWalkEditor key={date} plan={@plan} leader={Leader { id: @me.id, name: @me.name }}/>
  }
}

view EditWalkScreen(date: Date, id: Text) at "/nights/{date}/walks/{id}/edit" in Shell {
  live plan = await Server.nights.plan(date)

  match @plan.walks.first_where(planned => planned.id == id) {
    none => <DeadEnd date={date} reason="That walk has been removed."/>
    some(planned) if planned.may_change => <WalkEditor
      plan={@plan}
      id={id}
      leader={plot.leader_of(planned)}
      initial={planned.walk}
      draft_name="walk"
    />
    some(_) if @plan.has_ended => <DeadEnd date={date} reason="That night is over."/>
    some(_) => <DeadEnd date={date} reason="Only its own leader can change a walk."/>
  }
}

pub view DeadEnd(date: Date, reason: Str) {
  <h1>{reason}</h1>
  <a href="/nights/{date}">"Back to the night"</a>
}

// A new walk keeps the values that it began from, whatever becomes of the night or the beach. An
// unsaved draft holds only what was changed in those, so its name has the rest.
view NewWalkEditor(plan: Plan, leader: Leader) {
  var offered = out_and_back(plan, leader.name)
  var resumed = unsaved_names(plan.date).first()
  live name = @resumed else "walk {json.encode(@offered)}"

  // That a draft is another tab's is only known once its form has appeared.
  task leave_to_other_tab {
    run while drafts.exists(@name) and not unsaved_names(plan.date).has(@name)
    restart on @name

    if @resumed is not none { @resumed = unsaved_names(plan.date).first() }
  }

  <WalkEditor
    key={@name}
    plan={plan}
    id={none}
    leader={leader}
    initial={began_from(@name) else @offered}
    draft_name={@name}
    on.discard={@resumed = none}
  />
}

// The names of this night's unsaved new walks, apart from those that another tab is using.
fn unsaved_names(date: Date) -> List<Text> {
  drafts.all
    .filter(draft => draft.status is not (:elsewhere | :sending_elsewhere))
    .filter_map(draft => Text(try draft.place.strip_prefix("/nights/{date}/new-walk#")))
}

// It's none for a draft from an earlier release, whose name is just "walk".
fn began_from(name: Str) -> Walk? { json.try_decode<Walk>(try name.strip_prefix("walk ")) }

// Something for a new walk to begin from.
fn out_and_back(plan: Plan, leader: Str) -> Walk {
  Walk {
    team: Name.of("{leader.cut(' ').0}'s team") else "My team",
    start: plan.terms.starts,
    start_marker: plan.beach.first_marker,
    pace: 3.0,
    stops: [
      Stop { id: 1, marker: plan.beach.last_marker, rest: 10 },
      Stop { id: 2, marker: plan.beach.first_marker },
    ],
  }
}

// `id` is none for a walk that's being added.
view WalkEditor(plan: Plan, id: Text?, leader: Leader, initial: Walk, draft_name: Str, on.discard) {
  var draft = Draft.of(initial)
  var drawn = initial
  var has_pressed_notice = false
  live typed = if @draft.value() is some(walk) and walk.stays_on(plan.beach) {
    some(walk)
  } else {
    none
  }

  // Once a new walk is saved, the plan has it too, and this screen may stay up for a while.
  live saved_copy = plan.walks.first_where(planned => planned.is_mine and planned.walk == @drawn)
  live turtles = plot.turtles_of(plan, id)
  live picture =
    plot.picture_with(plan, id else @saved_copy?.id, @drawn, leader) else plot.picture_of(plan)
  live measured = @picture.measure()
  live saved = plot.picture_of(plan).measure()
  live heading = if id is none { "Plan a walk" } else { "Change your walk" }

  // The chart keeps the last whole walk, so that it doesn't flash while a number is retyped.
  task redraw {
    restart on @typed

    if @typed is some(walk) { @drawn = walk }
  }

  // Autosave's Discard has no event, and a draft also goes when its last edit is undone by hand.
  task notice_discard {
    run while @has_pressed_notice and not drafts.exists(draft_name)

    on.discard()
  }

  <title>{@heading}</title>
  <header>
    <hgroup>
      <h1>{@heading}</h1><p>"{locale.date(plan.date, :full)} · {plan.terms.hours().label()}"</p>
    </hgroup>
  </header>
  <div class="board">
    <div class="stack">
      <Figures picture={@picture} measured={@measured} saved={@saved}/>
      <Warnings picture={@picture}/>
      <Chart picture={@picture} long_gaps={@measured.long_gaps}/>
    </div>
    <form
      class="card"
      edits={edit @draft}
      key={plan.date}
      on.submit={
        if id is some(walk_id) {
          await Server.walks.change(plan.date, walk_id, form)
        } else {
          // allow(unchecked-edit): a new walk replaces nothing.
          _ = await Server.walks.add(plan.date, form)
        }

        router.push("/nights/{plan.date}")
      }
    >
      <div role="presentation" style.display="contents" on.click={@has_pressed_notice = true}>
        <drafts.Autosave name={draft_name}/>
      </div>
      <div class="fields">
        <Field label="Team" value={edit @draft.team} required/>
        <Field label="Start time" type="time" value={edit @draft.start} required/>
        <Field label="From marker" type="number" value={edit @draft.start_marker} required/>
        <Field label="Pace in km/h" type="number" step="0.1" value={edit @draft.pace} required/>
      </div>
      <StopFields stops={edit @draft.stops} walk={@typed} turtles={@turtles} beach={plan.beach}/>
      <Outlook plan={plan} walk={@typed} turtles={@turtles}/>
      <footer>
        <button
          type="button"
          on.click={
            form.reset()
            router.push("/nights/{plan.date}")
          }
        >
          "Cancel"
        </button>
        <button class="primary">"Save the walk"</button>
      </footer>
    </form>
  </div>
}

// What a leader should know before they save.
view Outlook(plan: Plan, walk: Walk?, turtles: [Turtle]) {
  if walk is some(typed) and first_missed(typed, turtles, plan.beach.spacing) is some(missed) {
    <output class="alert danger">
      "This would miss the turtle at marker {missed.marker} at {clock.label(missed.minute)}, so it can't be saved. The chart shows the walk as it is."
    </output>
  } else if walk is some(typed) and held_up(typed, turtles, plan.beach.spacing) is some(whole) {
    (hours, night) = (whole.hours(plan.beach.spacing), plan.terms.hours())
    <output>{whole.summary(plan.beach.spacing)}</output>
    if hours.from < night.from or hours.to > night.to {
      <p class="alert warning">"Passes outside the night's hours don't count."</p>
    }
  } else {
    <output class="muted">
      "The chart will follow once every field is filled in, with markers from {plan.beach.first_marker} to {plan.beach.last_marker}."
    </output>
  }
  if plan.approval is not none {
    <p class="alert warning">"Saving a change removes this night's approval."</p>
  }
}
