// One night: its chart, its walks and its gaps.
import icons { Icon }
import locale
import time { Date }
import ../../share/coverage { all_night }
import ../../src/account
import ../../src/calendar
import ../../src/history
import ../../src/nights
import ./chart { Chart }
import ./figures { Figures }
import ./layout { Shell }
import ./night_details { NightDetails }
import ./night_header { NightHeader }
import ./pictures { picture_of }
import ./plans { without_turtles }
import ./preview { Preview }
import ./server_clock { beach_time }
import ./turtle_list { TurtleList }
import ./walk_list { WalkList }
import ./warnings { Warnings }

view NightScreen(date: Date) at "/nights/{date}" in Shell {
  live plan = await Server.nights.plan(date)
  live neighbors = await Server.calendar.neighbors(date)
  live entries = await Server.history.recent(date)
  live me = await Server.account.me()
  live time = beach_time(date)
  var trial: Preview? = none
  var is_as_planned = false
  var is_from_now = false
  live is_under_way = @plan.terms.hours().from <= @time.now < @plan.terms.hours().to
  live since = if @is_from_now and @is_under_way { @time.now } else { all_night }
  live shown_plan = if @is_as_planned { without_turtles(@plan) } else { @plan }
  live saved_picture = picture_of(@shown_plan).shown_since(@since)
  live preview_picture = preview.picture_during(@trial, @shown_plan)?.shown_since(@since)
  live shown_picture = @preview_picture else @saved_picture
  live saved_figures = @saved_picture.measure()
  live shown_figures = @preview_picture?.measure() else @saved_figures

  // The switch goes with the last turtle, and mustn't be left on to hide the next.
  task reset_as_planned {
    run while @plan.turtles.is_empty()

    @is_as_planned = false
  }

  // New hours can take this switch away, and it's off when it comes back.
  task reset_from_now {
    run while not @is_under_way

    @is_from_now = false
  }

  // Otherwise a preview that's over would return if its walk were changed back.
  task end_preview {
    restart on @plan

    if @trial is some(trial) and not @plan.walks.has(trial.of) { @trial = none }
  }

  <title>{locale.date(date, :full)}</title>
  <NightHeader
    plan={@plan}
    neighbors={@neighbors}
    may_coordinate={@me.may_coordinate}
    is_previewing={@preview_picture is not none}
  />
  <div class="board">
    <div class="stack">
      <Figures
        picture={@shown_picture}
        figures={@shown_figures}
        saved_figures={@preview_picture.map(_ => @saved_figures)}
      />
      if @is_under_way or not @plan.turtles.is_empty() {
        <div class="row switches">
          if @is_under_way {
            <label>
              <input type="checkbox" role="switch" checked={edit @is_from_now} data-never-store=""/>
              "From now"
            </label>
          }
          if not @plan.turtles.is_empty() {
            <label>
              <input type="checkbox" role="switch" checked={edit @is_as_planned}/>"As planned"
            </label>
          }
        </div>
      }
      <Warnings picture={@shown_picture}/>
      <Chart picture={@shown_picture} long_gaps={@shown_figures.long_gaps}/>
    </div>
    <aside class="stack" aria-label="Walks">
      <div class="row">
        <h2>"Walks"</h2>
        if @me.may_lead and not @plan.has_ended {
          <a
            class="button end no-print"
            class.primary={not @me.may_coordinate}
            href="/nights/{date}/new-walk"
          >
            <Icon name={icons.plus}/>"Plan a walk"
          </a>
        }
      </div>
      <WalkList plan={@plan} now={@time.now} trial={edit @trial}/>
      <TurtleList heading="Turtles" date={date} turtles={@plan.turtles}/>
    </aside>
  </div>
  <NightDetails picture={@shown_picture} entries={@entries}/>
}
