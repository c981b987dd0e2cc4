// Reporting and correcting a turtle. That may be done in red light, where a phone's own picker or
// keyboard would be white, so there's no select, and each number has buttons.
import icons { Icon }
import widgets/dialog
import ../../share/beach { Marker }
import ../../share/clock
import ../../share/turtle { Pass, Stay, Turtle, find_pass, max_minutes_ahead, max_stay, offered }
import ../../src/nights { Plan, PlannedWalk }
import ../../src/turtles
import ./plans { walked }

// This is for the walk's leader, and shows from the walk's start until the night's end.
pub view ReportButton(plan: Plan, planned: PlannedWalk, now: Int) {
  var is_reporting = false

  if clock.minute_of(planned.walk.start) <= now < plan.terms.hours().to {
    <button
      class="report no-print"
      aria-label="Report a turtle for {planned.walk.team}"
      on.click={@is_reporting = true}
    >
      <Icon name={icons.turtle}/>"Report a turtle"
    </button>
  }
  if @is_reporting {
    <ReportDialog plan={plan} planned={planned} now={now} on.close={@is_reporting = false}/>
  }
}

// The pass that's ticked, and the marker that it was offered for.
data Tick { marker: Int? = none, pass: Pass? = none }

// The tick stays with its pass for as long as that's on offer at the same marker, even if the clock
// brings another nearer. Otherwise it goes to the nearest, which is listed first.
fn Tick.among(self, passes: [Pass], marker: Int?) -> Tick {
  kept = if marker == @marker and @pass is some(ticked) {
    find_pass(passes, ticked.span.from, ticked.number)
  } else {
    none
  }

  Tick { marker, pass: kept else passes.first() }
}

view ReportDialog(plan: Plan, planned: PlannedWalk, now: Int, on.close) {
  var typed_marker: Int? = likely_marker(plan, planned, now)
  var typed_minutes: Int? = 60
  var tick = Tick {}
  live held = walked(planned, plan.beach)
  live passes = if @typed_marker is some(number) and Marker.of(number) is some(marker) {
    offered(marker, @held, planned.turtles, plan.beach.spacing, now)
  } else {
    []
  }

  task follow_offer {
    restart on @typed_marker, @passes

    @tick = @tick.among(@passes, @typed_marker)
  }

  fn report(marker: Marker, minutes: Stay) {
    pass = @tick.pass else return
    turtle = Turtle { marker, pass: pass.number, minute: pass.span.from, minutes }
    await Server.turtles.report(plan.date, planned.id, turtle)
    await on.close()
  }

  <dialog.Dialog aria-label="Report a turtle" on.close={on.close()}>
    // allow(unchecked-edit): a new turtle replaces nothing.
    <form data-never-store="" on.submit={await report(form)}>
      <h2 tabindex="-1" autofocus>"A turtle for {planned.walk.team}"</h2>
      <NumberField
        label="Marker"
        name="marker"
        number={edit @typed_marker}
        low={plan.beach.first_marker}
        high={plan.beach.last_marker}
        step={1}
      />
      <fieldset class="passes">
        <legend>"Which pass"</legend>
        for pass in @passes {
          <label>
            // A form's own named fields stop following `checked` once they're touched, so
            // `form=""` keeps these out of it. The name still makes them one group.
            <input
              type="radio"
              name="pass"
              form=""
              checked={pass == @tick.pass}
              on.change={@tick.pass = pass}
              on.keydown.enter={form.submit()}
            />
            {describe(pass)}
          </label>
        }
        if @passes.is_empty() {
          <p class="muted">
            "No pass at this marker is after the team's last turtle and at most {max_minutes_ahead} minutes ahead."
          </p>
        }
      </fieldset>
      <StayField minutes={edit @typed_minutes}/>
      <footer>
        <button type="button" on.click={on.close()}>"Cancel"</button>
        <button class="primary" disabled={@tick.pass is none}>"Report"</button>
      </footer>
    </form>
  </dialog.Dialog>
}

// Where the team should be about now, so that the real marker is a few presses away.
fn likely_marker(plan: Plan, planned: PlannedWalk, now: Int) -> Int? {
  held = walked(planned, plan.beach)
  nearest = plan.beach.markers().filter_map(marker => {
    passes = offered(marker, held, planned.turtles, plan.beach.spacing, now)
    (marker, (try passes.first()).minutes_from(now))
  })

  nearest.min_by(((_, minutes)) => minutes)?.0
}

fn describe(pass: Pass) -> Text {
  times = if pass.span.minutes() == 0 { clock.label(pass.span.from) } else { pass.span.label() }
  "{times} (pass {pass.number})"
}

pub view CorrectionDialog(name: Str, saved: Stay, on.save: Stay, on.close) {
  var typed_minutes: Int? = saved

  fn save(minutes: Stay) {
    await on.save(minutes)
    await on.close()
  }

  <dialog.Dialog aria-label="Correct a turtle" on.close={on.close()}>
    // allow(unchecked-edit): the turtle's row sends what was seen along with this.
    <form data-never-store="" on.submit={await save(form)}>
      <h2 tabindex="-1" autofocus>"Correct {name}"</h2>
      <StayField minutes={edit @typed_minutes}/>
      <footer>
        <button type="button" on.click={on.close()}>"Cancel"</button>
        <button class="primary">"Save"</button>
      </footer>
    </form>
  </dialog.Dialog>
}

view StayField(edit minutes: Int?) {
  <NumberField
    label="Minutes with her"
    name="minutes"
    number={edit @minutes}
    low={1}
    high={max_stay}
    step={5}
  />
}

// The buttons go to the next multiple of `step`.
view NumberField(label: Str, edit number: Int?, low: Int, high: Int, step: Int, ...input) {
  live current = (@number else low).clamp(low, high)

  <div class="number-field">
    <div>
      <label>
        {label} <input inputmode="numeric" autocomplete="off" value={edit @number} required .../>
      </label>
    </div>
    <button
      type="button"
      class="icon"
      aria-label="{label}: down"
      on.click={@number = max((@current - 1) / step * step, low)}
    >
      <Icon name={icons.minus}/>
    </button>
    <button
      type="button"
      class="icon"
      aria-label="{label}: up"
      on.click={@number = min((@current / step + 1) * step, high)}
    >
      <Icon name={icons.plus}/>
    </button>
  </div>
}
