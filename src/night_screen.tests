// The night's screen, compared with answers that were worked out by hand. With both walks, the
// night runs from 23:00 to 01:00, its limit is an hour, and the markers are visited like this:
//
//   5  23:40, 23:50
//   4  23:30, 23:50, 00:00
//   3  23:20, 00:00, 00:10 to 00:20
//   2  23:10
//   1  23:00
import calls { Edit }
import test_tabs { BrowserTab, css }
import server/scenarios { becomes_true }
import ../share/beach { Beach, Landmark, Name }
import ../share/clock
import ../share/coverage
import ../share/patrols { Patrols }
import ../share/samples { march, north_walk, short_beach, short_night, south_walk, walk_of }
import ./helpers/plans { leading }
import ./helpers/screens { figures, first_night, has_band, marker_rows }
import ./helpers/seasons { open_season, wait_until }
import ./main { play }
import ./survey
import ./walks

with scenarios, test_tabs

test "the chart draws each walk, and shades just the gaps that are over the limit" {
  play(() => {
    (coordinator, _, _) =
      (open_season(), leading("beto", south_walk()), leading("ana", north_walk()))
    tab = coordinator.open_tab(first_night)
    expect tab.attribute(css("svg.plot"), "viewBox") == "660 -5.5 120 5"
    expect tab.attribute(css("path.team-1"), "d") == "M660,1 L700,5 L720,3"
    expect tab.attribute(css("path.team-2"), "d") == "M710,5 L730,3 H740"
    expect tab.texts(css(".team-label")) == ["North", "South"]
    expect tab.texts(css(".marker-tick")) == ["1", "2", "3", "4", "5"]
    expect tab.texts(css(".time-tick"))[3..6] == ["23:45", "00:00", "00:15"]

    expect tab.count(css("rect.gap")) == 3
    for (marker, last_pass) in [(1, 660), (2, 670), (5, 710)] {
      expect has_band(tab, "gap", marker, last_pass, 780)
      expect has_band(tab, "overdue", marker, last_pass + 60, 780)
    }

    expect figures(tab) == [
      "2 h",
      "Marker 1, 23:00–01:00",
      "3 of 5",
      "The limit is 1 h",
      "2 h",
      "All markers added up",
    ]
  })
}

test "an open screen follows what the leaders do" {
  play(() => {
    tab = open_season().open_tab(first_night)
    expect figures(tab)[2] == "5 of 5" and figures(tab)[4] == "5 h"
    _ = leading("ana", north_walk())
    expect becomes_true(15s, () => figures(tab)[2] == "4 of 5")
    expect figures(tab)[4] == "2 h 20 min"
  })
}

test "pointing at the chart reads out the gap that's there, and the axes line up with the plot" {
  play(() => {
    (coordinator, _, _) =
      (open_season(), leading("ana", north_walk()), leading("beto", south_walk()))
    tab = coordinator.open_tab(first_night)
    area = tab.bounding_box(css(".chart-area"))
    tab.point_at(css(".chart-area"), area.width * 0.62, area.height * 0.5)
    expect tab.is_visible("Marker 3: a team is here at 00:14")
    tab.point_at(css(".chart-area"), area.width * 0.3, area.height * 0.3)
    expect tab.is_visible("Marker 4: unvisited 23:30–23:50 (20 min)")

    outline = tab.bounding_box(css("rect.outlined"))
    expect (tab.bounding_box(css(".time-tick", text: "23:30")).x - outline.x).abs() < 3.0
    expect (
      tab.bounding_box(css(".marker-tick", text: "4")).y - outline.y - outline.height / 2.0
    ).abs() < 3.0
  })
}

test "a coordinator cancels an empty night, and the links then skip it" {
  play(() => {
    tab = open_season().open_tab(first_night)
    tab.click("Next night")
    tab.click("Settings")
    tab.click("Cancel the night")
    tab.click("Cancel it")
    expect tab.address() == "/"

    tab.visit("/nights/2027-03-03")
    tab.click("Previous night")
    expect tab.address() == first_night
  })
}

test "the table has each marker's gaps, with the longest first" {
  play(() => {
    (coordinator, _, _) =
      (open_season(), leading("ana", north_walk()), leading("beto", south_walk()))
    expect coordinator.open_tab(first_night).texts(css("tbody tr")) == [
      "1 2 h 1 h 23:00–01:00",
      "2 1 h 50 min 50 min 23:10–01:00",
      "5 1 h 10 min 10 min 23:50–01:00",
      "4 1 h None",
      "3 40 min None",
    ]
  })
}

test "each walk is summed up, and a leader can remove only their own" {
  play(() => {
    (_, (ana, _), _) = (open_season(), leading("ana", north_walk()), leading("beto", south_walk()))
    tab = ana.open_tab(first_night)
    expect tab.texts(css(".walk-card h3 + span")) == ["Your team", "beto"]
    expect tab.texts(css(".walk-card p"))
      == ["23:00–00:00 · 3.0 km at 3.0 km/h", "23:50–00:20 · 1.0 km at 3.0 km/h"]
    expect not tab.is_visible("More for South")

    tab.click("More for North")
    tab.click("Remove from this night")
    tab.click("Remove it")
    expect tab.texts(css(".team-label")) == ["South"]
  })
}

test "a night that's over has nothing to change" {
  play(() => {
    (coordinator, _) = (open_season(), leading("ana", north_walk()))
    wait_until("01:00")
    tab = coordinator.open_tab(first_night)
    expect tab.is_visible("This night is over")
    for button in ["Approve", "Settings", "More for North"] { expect not tab.is_visible(button) }
  })
}

test "a landmark is shown at its marker, on the chart and in the table" {
  play(() => {
    coordinator = open_season()
    named = Beach { ..short_beach, landmarks: [Landmark { id: 1, marker: 4, name: "River" }] }
    _ = coordinator.send(Server.survey.describe(Edit.of(short_beach, named)))

    tab = coordinator.open_tab(first_night)
    expect tab.bounding_box(css(".landmark")).y
      == tab.bounding_box(css(".marker-tick", text: "4")).y
    expect marker_rows(tab)[3] == "4 River 2 h 1 h 23:00–01:00"
  })
}

test "the arrow keys read out a gap that's within the limit, as pointing does" {
  play(() => {
    (coordinator, _, _) =
      (open_season(), leading("ana", north_walk()), leading("beto", south_walk()))
    tab = coordinator.open_tab(first_night)
    tab.focus(css(".chart-area"))
    for key in ["up", "up", "up", "right"] { tab.press(key) }
    expect tab.is_visible("Marker 4: unvisited 23:30–23:50 (20 min)")
    expect has_band(tab, "outlined", 4, 690, 710)
  })
}

fn readouts(tab: BrowserTab, key: Str) -> List<Text> {
  var heard = tab.texts(css(".readout"))
  for _ in 0..8 {
    tab.press(key)
    text = copy tab.texts(css(".readout"))[0]
    if heard.last() != text { heard.push(text) }
  }

  heard
}

test "the arrow keys reach every gap at every marker, in order, and stop at the chart's edges" {
  play(() => {
    (coordinator, _) = (open_season(), leading("ana", north_walk()))

    // It rests over the night's start, in the middle, over its end, or for all of it.
    (start, rest) = each(("22:50", 20), ("23:50", 10), ("00:50", 20), ("22:50", 140))
    resting = walk_of("Resting", start, 3, [(3, rest), (5, 0)])
    _ = coordinator.send(Server.walks.add(march(1), resting))
    patrols = Patrols(short_beach, [north_walk(), resting])

    tab = coordinator.open_tab(first_night)
    tab.press_in(css(".chart-area"), "down")
    for marker in [1, 2, 3, 4, 5, 5] {
      gaps = coverage.gaps_at(marker, patrols, short_night().hours())
      forward = readouts(tab, "right")
      expect forward.filter(text => text.contains("unvisited")) == gaps.map(
        gap => "Marker {marker}: unvisited {gap.label()} ({clock.length(gap.minutes())})"
      )
      expect readouts(tab, "left") == forward.reversed()
      tab.press("up")
    }
  })
}

test "the table's columns fit on a phone's screen" {
  play(() => {
    (coordinator, _, _) =
      (open_season(), leading("ana", north_walk()), leading("beto", south_walk()))
    name: Name = each("Boca del río", "Wwwwwwwwwwwwwwwwwwwwwwwwwwwwww")
    named = Beach { ..short_beach, landmarks: [Landmark { id: 1, marker: 2, name }] }
    _ = coordinator.send(Server.survey.describe(Edit.of(short_beach, named)))

    (tab, width) = (coordinator.open_tab(first_night), each(320, 390))
    tab.resize(width, 800)
    cells = tab.bounding_boxes(css("th, td"))
    expect cells.size == 6 * 5
    expect cells.all(cell => cell.x >= 0.0 and cell.x + cell.width <= F64(width))
    expect not tab.overflows_horizontally(css("table"))
  })
}
