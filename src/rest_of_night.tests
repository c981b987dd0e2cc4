// A night that's under way, which is the one that `long_evening_at` describes.
import calls
import test_tabs { BrowserTab, css }
import server/scenarios { wait }
import ../share/samples { at, march, sur, turtle_at, walk_of }
import ../share/terms { Terms }
import ./helpers/plans { is_approved, leading, plan_for, set_hours }
import ./helpers/screens {
  advice, figures, first_night, from_now, has_band, listed_turtles, marker_rows, runs_from, totals,
}
import ./helpers/seasons { long_evening_at, open_evenings, wait_until }
import ./helpers/users { invited }
import ./history
import ./main { play }

with scenarios, test_tabs

// Beto plans Sur, from marker 10 at 22:30 to marker 0. Returns his page.
fn with_sur() -> BrowserTab { leading("beto", sur("22:30", to: 0)).0.open_tab(first_night) }

// ## The best start

test "an open page's best start moves on as starts pass, and one that has passed can be saved" {
  set_time_limit(120s)
  play(() => {
    evening = long_evening_at("19:00")
    tab = with_sur()
    tab.click("Preview start for Sur")
    expect advice(tab) == ["Best start: 21:00"]
    wait_until("21:00")
    wait(58s)
    expect advice(tab) == ["Best start: 21:00"]
    wait_until("21:01")
    expect advice(tab) == ["Best start: 21:05"]
    wait_until("22:10")
    expect advice(tab) == ["Best start: 22:30"]
    tab.click("From now")
    expect advice(tab) == ["Best start: 22:30"]

    tab.type("Move the start", "-90")
    expect tab.texts(css(".preview output")) == ["21:00 1 h 30 min earlier"]
    tab.click("Save this start")
    expect plan_for(evening.ana, 1).walks[1].walk == sur("21:00", to: 0)
  })
}

test "no best start is offered once they've all passed" {
  play(() => {
    tab = long_evening_at("23:50").ana.open_tab(first_night)
    tab.click("Preview start for Norte")
    expect advice(tab) == ["Best start: 23:50"]
    wait_until("23:51")
    expect advice(tab).is_empty() and tab.is_visible("Start earlier")
  })
}

test "once the night has ended, the best start is chosen from them all again" {
  play(() => {
    _ = long_evening_at("23:59")
    tab = with_sur()
    tab.click("Preview start for Sur")
    expect advice(tab).is_empty()
    wait_until("00:00")
    expect advice(tab) == ["Best start: 21:00"]
    tab.reload()
    tab.click("Preview start for Sur")
    expect advice(tab) == ["Best start: 21:00"]
  })
}

// ## From now

const whole_night = "2 h 10 min, 11 of 11, 7 h 50 min"
const last_gaps = "1 h 30 min, 5 of 11, 30 min"

test "From now leaves out the gaps that have ended, and follows the clock" {
  play(() => {
    _ = long_evening_at("22:10")
    tab = from_now(invited("vera", :volunteer).0)
    expect runs_from(tab, "22:10") and totals(tab) == last_gaps
    expect figures(tab)[1] == "Marker 0, 22:30–00:00" and tab.count(css("rect.gap")) == 5
    for marker in 0..=4 { expect has_band(tab, "gap", marker, 630 + 2 * marker, 720) }
    expect marker_rows(tab)[4..6] == ["4 1 h 22 min 2 min 22:38–00:00", "5 1 h 20 min None"]

    // The sand was walked, though some of it is now out of sight.
    wait_until("22:20")
    expect runs_from(tab, "22:20") and totals(tab) == last_gaps
    wait_until("22:55")
    expect tab.count(css(".warnings")) == 0
  })
}

test "a gap that's under way stays shaded, and keeps its start, until it ends" {
  set_time_limit(2m)
  play(() => {
    tab = from_now(long_evening_at("22:09").ana)
    expect totals(tab) == "2 h 10 min, 6 of 11, 31 min" and has_band(tab, "gap", 10, 609, 610)
    expect marker_rows(tab)[0] == "10 2 h 10 min 1 min 20:00–22:10"

    wait_until("23:00")
    expect totals(tab) == last_gaps and figures(tab)[1] == "Marker 0, 22:30–00:00"
    expect has_band(tab, "gap", 0, 660, 720) and has_band(tab, "overdue", 0, 710, 720)

    wait_until("23:55")
    expect totals(tab) == "1 h 30 min, 5 of 11, 21 min" and has_band(tab, "overdue", 0, 715, 720)
    expect marker_rows(tab)[0] == "0 1 h 30 min 5 min 22:30–00:00"
  })
}

test "the switch changes nothing that's saved and no other page, and turning it off undoes it" {
  play(() => {
    evening = long_evening_at("22:10")
    (vera, anas) = (invited("vera", :volunteer).0, evening.ana.open_tab(first_night))
    (plan, entries) = (plan_for(vera, 1), vera.send(Server.history.recent(march(1))))
    tab = vera.open_tab(first_night)
    before = tab.screen()
    tab.click("From now")
    wait(15s)
    for other in [anas, vera.open_tab(first_night)] {
      expect totals(other) == whole_night and not other.is_checked("From now")
    }

    expect vera.open_tab("/").texts(css(".night p"))[0] == "1 team · gaps up to 2 h 10 min"
    expect plan_for(vera, 1) == plan and is_approved(vera, 1)
    expect vera.send(Server.history.recent(march(1))) == entries

    expect totals(tab) == last_gaps
    tab.click("From now")
    expect totals(tab) == whole_night and runs_from(tab, "20:00") and tab.screen() == before

    tab.click("From now")
    tab.reload()
    expect totals(tab) == whole_night and not tab.is_checked("From now")
  })
}

test "the switch comes at the night's start, when it changes no figure" {
  play(() => {
    tab = long_evening_at("19:59").ana.open_tab(first_night)
    wait(58s)
    expect not tab.is_visible("From now")
    wait_until("20:00")
    before = (figures(tab), marker_rows(tab))
    tab.click("From now")
    expect (figures(tab), marker_rows(tab)) == before and totals(tab) == whole_night
    tab.click("Next night")
    expect not tab.is_visible("From now")
  })
}

test "the switch goes when the night ends, even while a phone sleeps, and the whole night shows" {
  play(() => {
    tab = from_now(long_evening_at("23:59").ana)
    expect runs_from(tab, "23:59") and totals(tab) == "1 h 30 min, 5 of 11, 5 min"
    is_asleep = each(false, true)
    if is_asleep { tab.hide() }
    wait_until("00:00")
    if is_asleep { tab.show() }
    expect not tab.is_visible("From now") and totals(tab) == whole_night and runs_from(tab, "20:00")
  })
}

test "a switch that new hours took away comes back off" {
  play(() => {
    evening = long_evening_at("20:05")
    tab = from_now(evening.ana)
    set_hours(evening.coordinator, "20:10", "00:00")
    expect not tab.is_visible("From now") and runs_from(tab, "20:10")
    wait_until("20:11")
    expect not tab.is_checked("From now") and runs_from(tab, "20:10")
  })
}

test "a turtle is marked until her minutes are up, and As planned works too" {
  play(() => {
    evening = long_evening_at("22:15")
    evening.report(turtle_at(8, "22:14", 20, pass: 2))
    tab = from_now(evening.ana)
    expect figures(tab)[..2] == ["1 h 10 min", "Marker 0, 22:50–00:00"]
    expect tab.count(css("rect.gap")) == 0
    mark = tab.bounding_box(css(".turtle-mark"))
    expect (mark.x + mark.width / 2.0 - tab.bounding_box(css(".chart-area")).x).abs() < 1.0
    expect not mark.overlaps(tab.bounding_box(css(".marker-tick span", text: "8")))

    tab.click("As planned")
    expect totals(tab) == last_gaps and tab.count(css(".turtle-mark")) == 0
    tab.click("As planned")
    wait_until("22:33")
    expect tab.count(css(".turtle-mark")) == 1
    wait_until("22:34")
    expect tab.count(css(".turtle-mark")) == 0
      and listed_turtles(tab) == ["22:14 · Marker 8 Norte · 20 min"]
    tab.click("From now")
    expect tab.count(css(".turtle-mark")) == 1
  })
}

test "a preview shows the rest of the night, and is compared with the rest as it's saved" {
  play(() => {
    _ = long_evening_at("22:10")
    tab = with_sur()
    tab.click("From now")
    expect figures(tab)[..2] == ["1 h 20 min", "Marker 5, 22:40–00:00"]
    expect tab.count(css("rect.gap")) == 0

    tab.click("Preview start for Sur")
    tab.type("Move the start", "30")
    expect figures(tab)
      == ["1 h", "Down from 1 h 20 min", "0 of 11", "No change", "0 min", "No change"]
    expect marker_rows(tab)[0] == "10 1 h None" and tab.count(css("rect.gap")) == 0
    expect runs_from(tab, "22:10")
  })
}

test "the editor and Approve's question are about the whole night, with the switch on" {
  play(() => {
    evening = long_evening_at("22:10")
    tab = from_now(evening.coordinator)
    tab.click("Withdraw approval")
    tab.click("Approve")
    expect tab.texts(css("dialog[open] p"))
      == ["11 markers would be over the limit, and the longest gap is 2 h 10 min."]

    anas = from_now(evening.ana)
    anas.click("Edit Norte")
    expect totals(anas) == whole_night and runs_from(anas, "20:00")
  })
}

// ## Reading the chart

test "the time axis begins with now, however little is left" {
  play(() => {
    tab = from_now(long_evening_at("22:10").ana)
    expect tab.texts(css(".time-tick"))
      == ["22:10", "22:30", "22:45", "23:00", "23:15", "23:30", "23:45", "00:00"]
    wait_until("23:58")
    expect tab.texts(css(".time-tick")) == ["23:58", "23:59", "00:00"]
  })
}

test "the time axis begins with now even at noon, which is a night's minute 0" {
  play(() => {
    coordinator = open_evenings(terms: Terms { starts: at("12:00"), ends: at("12:30"), limit: 60 })
    wait_until("12:00")
    tab = coordinator.open_tab(first_night)
    expect tab.texts(css(".time-tick")) == ["12:00", "12:15", "12:30"]
    tab.click("From now")
    expect tab.texts(css(".time-tick"))[..3] == ["12:00", "12:05", "12:10"]
  })
}

test "a team is named for as long as it's out, whether it's walking or resting" {
  play(() => {
    _ = long_evening_at("22:49")
    (beto, _) = leading("beto", walk_of("Sur", "22:00", 10, [(8, 50)]))
    tab = from_now(beto)
    expect tab.texts(css(".team-label")) == ["Norte", "Sur"]
    wait_until("22:53")
    expect tab.texts(css(".team-label")) == ["Sur"]
    wait_until("22:54")
    expect tab.count(css(".team-label")) == 0
  })
}

test "pointing and the arrow keys read whole gaps, and none that has ended" {
  play(() => {
    tab = from_now(long_evening_at("22:29").ana)
    tab.press_in(css(".chart-area"), "left")
    expect tab.is_visible("Marker 0: unvisited 21:50–22:30 (40 min)")
    expect has_band(tab, "outlined", 0, 629, 630)
    wait_until("22:30")
    expect tab.is_visible("Marker 0: unvisited 22:30–00:00 (1 h 30 min)")

    // A tenth of the way across is 22:39.
    area = tab.bounding_box(css(".chart-area"))
    tab.point_at(css(".chart-area"), area.width * 0.1, area.height * 0.04)
    expect tab.is_visible("Marker 10: unvisited 22:10–22:50 (40 min)")
    outline = tab.bounding_box(css("rect.outlined"))
    expect (outline.x - area.x).abs() < 3.0
    expect (outline.width - area.width * 20.0 / 90.0).abs() < 3.0
  })
}
