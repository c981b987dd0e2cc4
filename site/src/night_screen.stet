// One night: its chart, its walks and its gaps.
import locale
import time { Date }
import ../../src/nights
import ./chart { Chart }
import ./figures { Figures }
import ./layout { Shell }
import ./plot

view NightScreen(date: Date) at "/nights/{date}" in Shell {
  live plan = await Server.nights.plan(date)
  live picture = plot.picture_of(@plan)
  live measured = @picture.measure()

  <title>{locale.date(date, :full)}</title>
  <header>
    <hgroup>
      <h1>{locale.date(date, :full)}</h1>
      <p>"{@plan.beach.name} · {@plan.terms.hours().label()}"</p>
    </hgroup>
  </header>
  <Figures picture={@picture} measured={@measured}/>
  <Chart picture={@picture} long_gaps={@measured.long_gaps}/>
}
