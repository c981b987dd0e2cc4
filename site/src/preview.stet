// Trying an earlier or a later start. It's all worked out in the page, and nothing is sent unless
// the walk's leader saves it.
import calls { Edit }
import icons { Icon }
import widgets/toasts
import ../../share/clock
import ../../share/shifts { Shift, reach, step }
import ../../share/walk { Walk }
import ../../src/nights { Plan, PlannedWalk }
import ../../src/walks
import ./pictures { Picture, picture_with }
import ./plans { leader_of, walked }

// `of` is the walk as it was saved when the preview began. If that changes, the preview is over.
pub data Preview { of: PlannedWalk, minutes: Int = 0 }

pub fn picture_during(preview: Preview?, plan: Plan) -> Picture? {
  trial = try preview
  if trial.minutes == 0 or not plan.walks.has(trial.of) { return none }
  moved = try trial.of.walk.shifted(trial.minutes)
  picture_with(plan, trial.of.id, moved, leader_of(trial.of))
}

fn walks_besides(plan: Plan, id: Str) -> List<Walk> {
  claim every walk: Walk {
    result.has(walk)
      == any other in plan.walks { other.id != id and walked(other, plan.beach) == walk }
  }

  plan.walks.filter(other => other.id != id).map(other => walked(other, plan.beach))
}

pub view PreviewPanel(
  plan: Plan,
  planned: PlannedWalk,
  minutes: Int,
  now: Int,
  on.shift: Int,
  on.close,
) {
  live others = walks_besides(plan, planned.id)
  live possible = shifts.possible(plan.beach, plan.terms, planned.walk, @others)
  live start = clock.minute_of(planned.walk.start)

  <div class="preview no-print">
    <div class="stepper">
      <button
        class="icon small"
        aria-label="Start earlier"
        disabled={minutes <= -reach}
        on.click={on.shift(minutes - step)}
      >
        <Icon name={icons.minus}/>
      </button>
      <output><strong>{clock.label(@start + minutes)}</strong> " {describe(minutes)}"</output>
      <button
        class="icon small"
        aria-label="Start later"
        disabled={minutes >= reach}
        on.click={on.shift(minutes + step)}
      >
        <Icon name={icons.plus}/>
      </button>
    </div>
    <ShiftBars possible={@possible} chosen={minutes}/>
    <input
      type="range"
      aria-label="Move the start"
      aria-valuetext={describe(minutes)}
      min={-reach}
      max={reach}
      step={step}
      value={minutes}
      on.input={on.shift(value)}
      autofocus
    />
    <small class="muted">"The lower the bar, the less time over the limit."</small>
    if shifts.advised(@possible, planned.walk, plan.terms, now) is some(best) {
      <button class="small" disabled={best.minutes == minutes} on.click={on.shift(best.minutes)}>
        <Icon name={icons.sparkles}/>"Best start: {clock.label(@start + best.minutes)}"
      </button>
    }
    if minutes != 0 {
      <SaveStart
        plan={plan}
        planned={planned}
        moved={planned.walk.shifted(minutes)}
        on.saved={on.close()}
      />
    }
  </div>
}

fn describe(minutes: Int) -> Text {
  if minutes == 0 { return "as planned" }
  "{clock.length(minutes.abs())} {if minutes < 0 { "earlier" } else { "later" }}"
}

view ShiftBars(possible: [Shift], chosen: Int) {
  live totals = possible.map(shift => shift.minutes_over)
  live least = @totals.min() else 0
  live spread = max((@totals.max() else 0) - @least, 1)

  <svg
    class="bars"
    viewBox="{-reach} 0 {2 * reach + step - 1} 105"
    preserveAspectRatio="none"
    aria-hidden="true"
  >
    for shift in possible {
      // The best start still gets a stub, to tell it from one that isn't possible.
      height = 10 + (shift.minutes_over - @least) * 95 / @spread
      <rect
        class.chosen={shift.minutes == chosen}
        x={shift.minutes}
        y={105 - height}
        width={step - 1}
        height={height}
      />
    }
  </svg>
}

view SaveStart(plan: Plan, planned: PlannedWalk, moved: Walk?, on.saved) {
  fn save(walk: Walk) {
    _ = await Server.walks.change(plan.date, planned.id, Edit.of(planned.walk, walk))
    toasts.show(
      "{walk.team} now starts at {clock.label(clock.minute_of(walk.start))}.",
      kind: :success,
    )
    await on.saved()
  }

  match moved {
    none => <small class="danger">"A start can't be moved across noon."</small>
    some(walk) if planned.may_change => {
      <button class="primary" on.click={await save(walk)}>"Save this start"</button>
      if plan.approval is not none {
        <small class="warning">"Saving removes this night's approval."</small>
      }
    }
    some(_) if plan.has_ended => <small class="muted">
      "This night is over, so this can't be saved."
    </small>
    some(_) => <small class="muted">"Only the team's leader can save a new start."</small>
  }
}
