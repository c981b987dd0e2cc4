// A night's approval.
import icons { Icon }
import ../../src/nights { Plan }

pub view StatusBadge(plan: Plan) {
  if plan.approval is not none {
    <span class="badge success"><Icon name={icons.check}/>"Approved"</span>
  } else if plan.walks.is_empty() {
    <span class="badge">"No walks"</span>
  } else if plan.has_ended {
    <span class="badge">"Not approved"</span>
  } else {
    <span class="badge warning">"Needs approval"</span>
  }
}
