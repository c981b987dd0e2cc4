// The night's walks, beside its chart.
import calls
import icons { Icon }
import widgets/dialog
import widgets/menus
import ../../src/nights { Plan, PlannedWalk }
import ../../src/walks
import ./copy_dialog { CopyDialog }
import ./pictures { color_at }
import ./plans { walked }
import ./preview { Preview, PreviewPanel }
import ./turtle_forms { ReportButton }

pub view WalkList(plan: Plan, now: Int, edit trial: Preview?) {
  if plan.walks.is_empty() {
    <p class="empty">"Nobody has planned a walk for this night."</p>
  }
  for i, planned in plan.walks {
    <WalkCard plan={plan} planned={planned} color={color_at(i)} now={now} trial={edit @trial}/>
  }
}

view WalkCard(plan: Plan, planned: PlannedWalk, color: Int, now: Int, edit trial: Preview?) {
  live walk = planned.walk
  live shift = if @trial?.of == planned { @trial?.minutes } else { none }

  <article class="card walk-card team-{color}">
    <div class="row">
      <h3>{@walk.team}</h3>
      <span class="muted">
        if planned.is_mine { "Your team" } else { {planned.leader} }
      </span>
    </div>
    <p>{walked(planned, plan.beach).summary(plan.beach.spacing)}</p>
    <div class="row no-print">
      if planned.turtles.is_empty() {
        <button
          class="small"
          aria-label="Preview start for {@walk.team}"
          aria-pressed={@shift is not none}
          on.click={@trial = if @shift is none { Preview { of: planned } } else { none }}
        >
          <Icon name={icons.move_horizontal}/>"Preview start"
        </button>
      }
      <a
        class="button small"
        href="/nights/{plan.date}/walks/{planned.id}"
        aria-label="Timetable for {@walk.team}"
      >
        "Timetable"
      </a>
      if planned.may_change {
        <a
          class="button small"
          href="/nights/{plan.date}/walks/{planned.id}/edit"
          aria-label="Edit {@walk.team}"
        >
          "Edit"
        </a>
      }
      if planned.may_copy or planned.may_remove { <WalkMenu plan={plan} planned={planned}/> }
    </div>
    if planned.may_change {
      <ReportButton key={planned.id} plan={plan} planned={planned} now={now}/>
    }
    if @shift is some(minutes) {
      <PreviewPanel
        plan={plan}
        planned={planned}
        minutes={minutes}
        now={now}
        on.shift={@trial = Preview { of: planned, minutes: value }}
        on.close={@trial = none}
      />
    }
  </article>
}

view WalkMenu(plan: Plan, planned: PlannedWalk) {
  live decision = calls.deciding_on(planned.walk)
  var is_copying = false

  fn remove() {
    detail = if plan.approval is none { "" } else { "The night will need approving again." }
    question = "Remove the walk for {planned.walk.team}?"
    if await dialog.confirm(question, detail: detail, accept: "Remove it", is_destructive: true) {
      await Server.walks.remove(plan.date, planned.id, @decision.seen)
    }
  }

  <menus.Menu class="ghost icon small end" aria-label="More for {planned.walk.team}">
    view label() { <Icon name={icons.ellipsis}/> }
    if planned.may_copy {
      <menus.MenuItem on.click={@is_copying = true}>"Copy to other nights"</menus.MenuItem>
    }
    if planned.may_remove {
      <menus.MenuItem class="danger" on.click={await remove()}>
        "Remove from this night"
      </menus.MenuItem>
    }
  </menus.Menu>
  if @is_copying {
    <CopyDialog date={plan.date} planned={planned} on.close={@is_copying = false}/>
  }
}
