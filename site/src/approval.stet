// A night's approval.
import calls
import icons { Icon }
import widgets/dialog
import ../../share/clock
import ../../src/approvals
import ../../src/nights { Plan }
import ./pictures { picture_of }
import ./warnings

pub view StatusBadge(plan: Plan) {
  if plan.approval is not none {
    <span class="badge success">
      <Icon name={icons.check}/>
      if plan.turtles.is_empty() { "Approved" } else { "Approved as planned" }
    </span>
  } else if plan.walks.is_empty() {
    <span class="badge">"No walks"</span>
  } else if plan.has_ended {
    <span class="badge">"Not approved"</span>
  } else {
    <span class="badge warning">"Needs approval"</span>
  }
}

// If a leader changes the plan while this is on the screen, the next press is stopped and says so.
// Nor can they approve during a preview, when the chart isn't showing the plan.
pub view ApprovalButton(plan: Plan, is_previewing: Bool) {
  live decision = calls.deciding_on(plan)

  if plan.approval is none {
    <button
      class="primary"
      disabled={is_previewing}
      on.click={if await accepts_flaws(plan) { await Server.approvals.approve(@decision.seen) }}
    >
      <Icon name={icons.check}/>"Approve"
    </button>
  } else {
    <button on.click={await Server.approvals.withdraw(@decision.seen)}>"Withdraw approval"</button>
  }
}

// This counts the turtles, even if the chart is showing the night as planned.
fn accepts_flaws(plan: Plan) -> Bool {
  picture = picture_of(plan)
  figures = picture.measure()
  var flaws = warnings.about(picture)
  has_gaps = not figures.long_gaps.is_empty()
  if has_gaps {
    markers = figures.markers_over.with_noun("marker", "markers")
    longest = clock.length(figures.longest_minutes())
    flaws.insert(0, "{markers} would be over the limit, and the longest gap is {longest}.")
  }

  if flaws.is_empty() { return true }
  await dialog.confirm(
    if has_gaps { "Approve a night with gaps?" } else { "Approve a night with warnings?" },
    detail: flaws.join(" "),
    accept: "Approve anyway",
  )
}
