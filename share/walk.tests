import ./samples { at, walk_of }

fn visits(walk: Walk, spacing: Spacing, marker: Marker) -> List<Text> {
  walk.legs(spacing).filter_map(leg => leg.visit(marker)).map(visit => visit.label())
}

test "a team walks out, rests and walks back, across midnight" {
  walk = walk_of("Baula", "23:10", 1, [(5, 15), (2, 0)])
  expect visits(walk, 500, 1) == ["23:10–23:10"]
  expect visits(walk, 500, 3) == ["23:30–23:30", "00:25–00:25"]
  expect visits(walk, 500, 5) == ["23:50–00:05", "00:05–00:05"]
  expect visits(walk, 500, 6).is_empty()
  expect walk.hours(500).label() == "23:10–00:35" and walk.meters(500) == 3_500
}

test "a team can wait where it starts, and where it ends" {
  walk = walk_of("Baula", "23:00", 2, [(2, 30), (1, 5)])
  expect visits(walk, 500, 2)[0] == "23:00–23:30" and walk.hours(500).label() == "23:00–23:45"
}

test "rounding doesn't add up over many short legs" {
  // Each leg takes 36 seconds.
  walk = walk_of("Baula", "23:00", 1, List.filled_by(40, i => (2 - i % 2, 0)))
  expect walk.hours(30).label() == "23:00–23:24"
  expect visits(walk, 30, 2)[0] == "23:01–23:01"
}

test "a shift moves every pass by just that much" (stops: List<Stop>, pace: Pace, minutes: i8) {
  walk = Walk { team: "Baula", start: at("23:30"), start_marker: 1, pace, stops }
  shifted = walk.shifted(minutes) else never
  expect shifted.legs(50).map(leg => (leg.to, leg.sets_out(), leg.moves_on()))
    == walk.legs(50).map(leg => (leg.to, leg.sets_out() + minutes, leg.moves_on() + minutes))
}

expect walk_of("Baula", "12:30", 1, [(5, 0)]).shifted(-35) is none
expect walk_of("Baula", "11:30", 1, [(5, 0)]).shifted(30) is none

// The night runs from 23:00 to 01:00, and the walk takes 40 minutes and then rests twice.
fn timing_of(start: Str, rest: Int) -> TimingProblem? {
  walk_of("Baula", start, 1, [(5, rest), (5, rest)])
    .timing_problem(500, Span { from: 660, to: 780 })
}

test timing_of {
  "22:20", 0   => :misses_night
  "22:21", 0   => none
  "00:59", 0   => none
  "01:00", 0   => :misses_night
  "00:00", 340 => none
  "00:01", 340 => :runs_past_noon
}
