// Reporting a turtle from the page, in the evening of turtles.tests.
import test_tabs { BrowserTab, css }
import server/scenarios { becomes_true, wait }
import ./main { play }
import ./night_screen { first_night }
import ./people { invited }
import ./turtle_screens { totals }
import ./turtles { evening_at, turtles_on, wait_until }

with scenarios, test_tabs

const report = "Report a turtle for Norte"

fn passes(tab: BrowserTab) -> List<Text> { tab.texts(css(".passes label")) }

test "a leader reports a turtle once, on a phone that stays in red light" {
  play(() => {
    evening = evening_at("20:10")
    tab = evening.ana.open_tab("{first_night}/walks/{evening.id}")
    tab.resize(390, 800)
    tab.click("Red light")
    tab.click(report)
    expect tab.value("Marker") == "5" and tab.value("Minutes with her") == "60"
    tab.click("Marker: down")
    expect passes(tab) == ["20:08 (pass 1)"] and tab.count(css(".red-light .passes")) == 1

    tab.set_network(each(:ok, :lost_reply(1)))
    tab.click("Report")
    wait(45s)
    expect turtles_on(evening.ana) == ["20:08 4 Norte 60"] and tab.count(css(".passes")) == 0
    expect tab.texts(css(".red-light dialog .steps li")) == [
      "20:00 Marker 0 Start",
      "20:08 Marker 4 Turtle until 21:08, then walk on",
      "21:20 Marker 10 Rest until 21:30, then turn around",
      "21:50 Marker 0 Rest until 22:00, then turn around",
      "22:20 Marker 10 Rest until 22:30, then turn around",
      "22:50 Marker 0 Finish",
    ]
  })
}

test "only its leader's page offers a report, from the walk's start until the night's end" {
  set_time_limit(2m)
  play(() => {
    evening = evening_at("19:59")
    tab = evening.ana.open_tab(each(first_night, "{first_night}/walks/{evening.id}"))
    expect not tab.is_visible(report)
    wait_until("20:00")
    expect tab.is_visible(report)
    for other in [evening.coordinator, invited("beto").0] {
      expect not other.open_tab(first_night).is_visible(report)
    }

    wait_until("21:59")
    expect tab.is_visible(report)
    wait_until("22:00")
    expect not tab.is_visible(report)
  })
}

test "the passes on offer follow the clock, and one that's been ticked stays ticked" {
  set_time_limit(2m)
  play(() => {
    evening = evening_at("20:11")
    tab = evening.ana.open_tab(first_night)
    tab.click(report)
    tab.type("Marker", "11")
    expect passes(tab).is_empty() and tab.is_disabled("Report")
    tab.type("Marker", "4")
    (first, second) = ("20:08 (pass 1)", "20:42 (pass 2)")
    expect passes(tab) == [first]
    wait_until("20:25")
    expect passes(tab) == [first, second] and tab.is_checked(first)
    tab.hide()
    wait_until("20:26")
    tab.show()
    expect passes(tab) == [second, first] and tab.is_checked(second)

    tab.click(first)
    wait_until("20:27")
    expect tab.is_checked(first) and not tab.is_checked(second)
    for minutes in ["0", "241"] {
      tab.type("Minutes with her", minutes)
      tab.click("Report")
      expect tab.is_visible("Enter a stay from 1 to 240 minutes.")
    }

    tab.type("Minutes with her", "17")
    tab.click("Minutes with her: up")
    tab.click("Report")
    expect turtles_on(evening.ana) == ["20:08 4 Norte 20"]
    expect totals(tab) == "1 h 10 min, 3 of 11, 18 min"
  })
}

test "with no signal nothing is reported, and the form can be sent again" {
  play(() => {
    evening = evening_at("20:08")
    tab = evening.ana.open_tab("{first_night}/walks/{evening.id}?light=red")
    tab.set_network(:offline)
    tab.click(report)
    tab.click("Report")
    wait(1m)
    expect turtles_on(evening.ana).is_empty() and tab.count(css(".red-light .form-error")) == 1
    tab.set_network(:ok)
    tab.click("Report")
    expect becomes_true(15s, () => turtles_on(evening.ana) == ["20:08 4 Norte 60"])
  })
}
