// The top of a night's screen, with the coordinator's buttons.
import icons { Icon }
import locale
import router
import time { Date }
import widgets/dialog
import widgets/menus
import ../../share/clock
import ../../src/calendar { Neighbors }
import ../../src/nights { Plan }
import ./approval { ApprovalButton, StatusBadge }
import ./terms_forms { TermsDialog }

pub view NightHeader(plan: Plan, neighbors: Neighbors, may_coordinate: Bool, is_previewing: Bool) {
  <header>
    <hgroup>
      <h1>{locale.date(plan.date, :full)}</h1>
      <p class="row">
        <span>"{plan.beach.name} · {plan.terms.hours().label()}"</span>
        <StatusBadge plan={plan}/>
        if plan.approval is some(given) {
          <span>"by {given.by}, {clock.moment_label(given.at)}"</span>
        }
        if plan.has_ended { <span class="badge">"This night is over"</span> }
      </p>
    </hgroup>
    <div class="row no-print">
      <NightLinks earlier={neighbors.earlier} later={neighbors.later}/>
      if may_coordinate and not plan.has_ended {
        <SettingsMenu plan={plan}/>
        if not plan.walks.is_empty() {
          <ApprovalButton plan={plan} is_previewing={is_previewing}/>
        }
      }
    </div>
  </header>
}

view NightLinks(earlier: Date?, later: Date?) {
  if earlier is some(date) {
    <a
      class="button icon"
      href="/nights/{date}"
      aria-label="Previous night"
      data-tip="Previous night"
    >
      <Icon name={icons.chevron_left}/>
    </a>
  }
  <a class="button icon" href="/" aria-label="All nights" data-tip="All nights">
    <Icon name={icons.calendar_days}/>
  </a>
  if later is some(date) {
    <a class="button icon" href="/nights/{date}" aria-label="Next night" data-tip="Next night">
      <Icon name={icons.chevron_right}/>
    </a>
  }
}

view SettingsMenu(plan: Plan) {
  var is_setting_terms = false

  <menus.Menu>
    view label() { <Icon name={icons.settings_2}/> "Settings" }
    <menus.MenuItem on.click={@is_setting_terms = true}>"Hours and limit"</menus.MenuItem>
    <menus.MenuItem
      disabled={not plan.walks.is_empty() or not plan.turtles.is_empty()}
      on.click={
        if await dialog.confirm(
          "Cancel this night?",
          accept: "Cancel it",
          decline: "Keep it",
          is_destructive: true,
        ) {
          await Server.nights.cancel(plan.date)
          router.push("/")
        }
      }
    >
      "Cancel the night"
    </menus.MenuItem>
  </menus.Menu>
  if @is_setting_terms {
    <TermsDialog date={plan.date} terms={plan.terms} on.close={@is_setting_terms = false}/>
  }
}
