// What the page shows of turtles, in the season of evenings, with a limit of an hour.
import calls { Seen }
import test_tabs { css }
import server/scenarios { becomes_true, wait }
import ../share/samples { first_turtle, march, turtle_at, walk_of }
import ./helpers/plans { is_approved, leading }
import ./helpers/screens {
  figures, first_night, has_band, listed_turtles, marker_rows, totals, warnings,
}
import ./helpers/seasons { evening_at }
import ./helpers/users { invited }
import ./main { play }
import ./people
import ./turtles
import ./walks

with scenarios, test_tabs

const planned_line = "M480,0 L500,10 H510 L530,0 H540 L560,10 H570 L590,0"

test "an open page comes to count a turtle, marks her, and keeps the planned line" {
  play(() => {
    evening = evening_at("20:10")
    tab = invited("vera", :volunteer).0.open_tab(first_night)
    expect totals(tab) == "50 min, 0 of 11, 0 min" and tab.is_visible("Approved")
    expect tab.count(css("path.planned, .turtle-mark")) == 0

    evening.report(first_turtle())
    expect becomes_true(15s, () => tab.is_visible("Approved as planned"))
    expect totals(tab) == "1 h 50 min, 10 of 11, 4 h 26 min"
    expect figures(tab)[1] == "Marker 0, 20:00–21:50" and has_band(tab, "gap", 10, 480, 560)
    expect marker_rows(tab)[0] == "0 1 h 50 min 50 min 20:00–21:50"
    expect tab.texts(css(".walk-card p")) == ["20:00–22:50 · 4.0 km at 3.0 km/h"]
    expect tab.attribute(css("path.saved"), "d")
      == "M480,0 L488,4 H548 L560,10 H570 L590,0 H600 L620,10 H630 L650,0"
    expect tab.attribute(css("path.planned"), "d") == planned_line
    expect tab.name_of(css(".turtle-mark")) == "Turtle at marker 4 at 20:08"

    tab.visit("/")
    expect tab.texts(css(".night p"))[0] == "1 team · gaps up to 1 h 50 min"
    expect tab.texts(css(".night .row"))[0] == "Approved as planned"
  })
}

test "a turtle is marked at her marker and time, or at the edge if that's outside the night" {
  play(() => {
    evening = evening_at("20:30", walk: walk_of("Norte", "19:50", 0, [(10, 0)]))
    for turtle in [turtle_at(2, "19:54", 24), turtle_at(8, "20:30", 5)] { evening.report(turtle) }
    tab = evening.ana.open_tab(first_night)
    marks = tab.bounding_boxes(css(".turtle-mark"))
    for i, (time, marker) in [("20:00", "2"), ("20:30", "8")] {
      (x, y) = (marks[i].x + marks[i].width / 2.0, marks[i].y + marks[i].height / 2.0)
      expect (tab.bounding_box(css(".time-tick", text: time)).x - x).abs() < 3.0
      expect (tab.bounding_box(css(".marker-tick", text: marker)).y - y).abs() < 3.0
    }
  })
}

test "the best start counts another team's turtle, and her own team's walk has no preview" {
  play(() => {
    evening = evening_at("20:10")
    (beto, _) = leading("beto", walk_of("Sur", "21:30", 10, [(0, 0)]))
    (tab, anas) = (beto.open_tab(first_night), evening.ana.open_tab(first_night))
    tab.click("Preview start for Sur")
    expect tab.is_visible("Best start: 21:30")
    anas.click("Preview start for Norte")
    anas.click("Start later")

    evening.report(first_turtle())
    wait(15s)
    tab.click("Best start: 20:40")
    expect tab.count(css("rect.gap")) == 0 and tab.count(css(".turtle-mark")) == 1
    expect anas.count(css(".preview, .unsaved")) == 0
    expect not anas.is_visible("Preview start for Norte")
  })
}

test "the editor counts a turtle, and says when a change would miss her" {
  play(() => {
    evening = evening_at("20:10")
    evening.report(first_turtle())
    tab = evening.ana.open_tab(first_night)
    tab.click("Edit Norte")
    expect tab.texts(css(".arrival")) == ["21:20", "21:50", "22:20", "22:50"]

    tab.type("Marker of stop 1", "3")
    expect tab.has_text(css("form output"), "This would miss the turtle at marker 4 at 20:08")
    expect totals(tab) == "1 h 50 min, 10 of 11, 4 h 26 min" and tab.count(css(".unsaved")) == 0
    tab.click("Save the walk")
    expect tab.has_text(css(".form-error"), "Norte would no longer arrive at marker 4 at 20:08")
    expect is_approved(evening.ana, 1)

    tab.type("Marker of stop 1", "6")
    expect tab.texts(css("form output")) == ["20:00–22:34 · 3.2 km at 3.0 km/h"]
    expect warnings(tab) == ["Nobody walks between markers 8 and 10."]
    tab.click("Save the walk")
    expect tab.is_visible("Needs approval")
    expect tab.texts(css(".walk-card p")) == ["20:00–22:34 · 3.2 km at 3.0 km/h"]
    expect warnings(tab) == ["Nobody walks between markers 8 and 10."]
  })
}

test "a turtle can put a leader's teams out at the same time, and Approve counts her" {
  play(() => {
    evening = evening_at("20:10")
    _ = evening.ana.send(Server.walks.add(march(1), walk_of("Tarde", "21:50", 0, [(1, 0)])))
    tab = evening.coordinator.open_tab(first_night)
    expect warnings(tab).is_empty()
    evening.report(first_turtle())
    tab.reload()
    tab.click("Approve")
    expect tab.texts(css("dialog[open] p")) == [
      "10 markers would be over the limit, and the longest gap is 1 h 50 min. ana has teams out at the same time: Norte, Tarde.",
    ]
  })
}

test "As planned shows the night without its turtles, but Approve still counts them" {
  play(() => {
    evening = evening_at("20:10")
    tab = evening.coordinator.open_tab(first_night)
    planned_rows = marker_rows(tab)
    expect not tab.is_visible("As planned")
    evening.report(turtle_at(4, "20:08", 110))
    wait(15s)
    expect warnings(tab) == ["Nobody walks between markers 5 and 10."]
    with_her = totals(tab)

    tab.click("As planned")
    expect totals(tab) == "50 min, 0 of 11, 0 min" and warnings(tab).is_empty()
    expect tab.count(css("rect.gap, path.planned, .turtle-mark")) == 0
    expect tab.attribute(css("path.saved"), "d") == planned_line
    expect marker_rows(tab) == planned_rows
    expect listed_turtles(tab) == ["20:08 · Marker 4 Norte · 110 min"]

    tab.click("Withdraw approval")
    expect tab.has_text(css("body"), "changed")  // She came while the page was open.
    tab.click("Withdraw approval")
    tab.click("Approve")
    expect tab.has_text(css("dialog[open]"), "the longest gap is 2 h. Nobody walks between")
    tab.click("Cancel")
    tab.click("As planned")
    expect totals(tab) == with_her
  })
}

test "a switch that was left on doesn't hide a turtle that comes after the last has gone" {
  play(() => {
    evening = evening_at("20:10")
    evening.report(first_turtle())
    tab = evening.coordinator.open_tab(first_night)
    tab.click("As planned")
    evening.ana.send(Server.turtles.withdraw(march(1), evening.id, Seen.of(first_turtle())))
    expect becomes_true(15s, () => not tab.is_visible("As planned"))
    evening.report(first_turtle())
    expect becomes_true(15s, () => totals(tab) == "1 h 50 min, 10 of 11, 4 h 26 min")
  })
}

test "a timetable has each turtle, before any rest, and all that follows slips" {
  play(() => {
    evening = evening_at("20:55")
    evening.report(turtle_at(10, "20:20", 15))
    evening.report(turtle_at(7, "20:51", 10, pass: 2))
    tab = invited("vera", :volunteer).0.open_tab(first_night)
    expect totals(tab) == "1 h 15 min, 4 of 11, 36 min"
    expect listed_turtles(tab)
      == ["20:20 · Marker 10 Norte · 15 min", "20:51 · Marker 7 Norte · 10 min"]

    tab.click("Timetable for Norte")
    expect tab.has_text(css("hgroup"), "20:00–22:15") and tab.is_visible("Approved as planned")
    expect tab.texts(css(".steps li")) == [
      "20:00 Marker 0 Start",
      "20:20 Marker 10 Turtle until 20:35, then stay here",
      "20:35 Marker 10 Rest until 20:45, then turn around",
      "20:51 Marker 7 Turtle until 21:01, then walk on",
      "21:15 Marker 0 Rest until 21:25, then turn around",
      "21:45 Marker 10 Rest until 21:55, then turn around",
      "22:15 Marker 0 Finish",
    ]
  })
}

test "a leaver's turtle stays listed and marked, and is no cover" {
  play(() => {
    evening = evening_at("20:30")
    evening.report(first_turtle())
    evening.coordinator.send(Server.people.set_disabled(evening.ana_id, true, agreed: :up_to(1)))
    tab = evening.coordinator.open_tab(first_night)
    expect totals(tab) == "2 h, 11 of 11, 11 h" and has_band(tab, "gap", 4, 480, 600)
    expect listed_turtles(tab) == ["20:08 · Marker 4 Norte · 60 min"]
    expect tab.count(css(".turtle-mark")) == 1 and tab.count(css("path.walk")) == 0
    tab.click("Settings")
    expect tab.is_disabled("Cancel the night")
  })
}
