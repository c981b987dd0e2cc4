// One night: its chart, its walks and its gaps.
import icons { Icon }
import locale
import time { Date }
import ../../src/account
import ../../src/calendar
import ../../src/nights
import ./chart { Chart }
import ./figures { Figures }
import ./layout { Shell }
import ./marker_table { MarkerTable }
import ./night_header { NightHeader }
import ./plot
import ./walk_list { WalkList }

view NightScreen(date: Date) at "/nights/{date}" in Shell {
  live plan = await Server.nights.plan(date)
  live neighbors = await Server.calendar.neighbors(date)
  live me = await Server.account.me()
  live picture = plot.picture_of(@plan)
  live measured = @picture.measure()

  <title>{locale.date(date, :full)}</title>
  <NightHeader
    plan={@plan}
    measured={@measured}
    neighbors={@neighbors}
    may_coordinate={@me.may_coordinate}
  />
  <div class="board">
    <div class="stack">
      <Figures picture={@picture} measured={@measured}/>
      <Chart picture={@picture} long_gaps={@measured.long_gaps}/>
    </div>
    <aside class="stack" aria-label="Walks">
      <div class="row">
        <h2>"Walks"</h2>
        if @me.may_lead and not @plan.has_ended {
          <a
            class="button end no-print"
            class.primary={not @me.may_coordinate}
            href="/nights/{date}/new-walk"
          >
            <Icon name={icons.plus}/>"Plan a walk"
          </a>
        }
      </div>
      <WalkList plan={@plan}/>
    </aside>
  </div>
  <MarkerTable picture={@picture}/>
}
