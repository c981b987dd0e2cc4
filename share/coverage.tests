import ./samples { at, short_beach, short_night, walk_of }
import ./walk { Walk }

fn patrols_of(walks: [Walk]) -> Patrols { Patrols(short_beach, copy walks) }

fn gap_labels(marker: Marker, walks: [Walk]) -> List<Text> {
  gaps_at(marker, patrols_of(walks), short_night().hours()).map(span => span.label())
}

test "with no walks, each marker has one gap, of the whole night" {
  expect gap_labels(3, []) == ["23:00–01:00"]
  measured = measure(patrols_of([]), short_night(limit: 45))
  expect measured.markers_over == 5 and measured.minutes_over == 5 * 75
}

test "gaps run between passes by any team, from the night's start and to its end" {
  north = walk_of("North", "23:00", 1, [(5, 20), (1, 0)])
  south = walk_of("South", "23:30", 5, [(1, 0)])
  expect gap_labels(3, [north]) == ["23:00–23:20", "23:20–00:20", "00:20–01:00"]
  expect gap_labels(3, [north, south])
    == ["23:00–23:20", "23:20–23:50", "23:50–00:20", "00:20–01:00"]
}

test "a pass during another team's rest doesn't cut the rest short" {
  resting = walk_of("North", "23:00", 3, [(3, 90)])
  expect gap_labels(3, [resting, walk_of("South", "23:00", 1, [(5, 0)])]) == ["00:30–01:00"]
}

test "passes outside the night's hours don't count" {
  walks = [walk_of("Early", "22:30", 1, [(5, 0)]), walk_of("Late", "00:55", 1, [(5, 0)])]
  expect gap_labels(2, walks) == ["23:00–01:00"]
}

test "a gap that's exactly as long as the limit is within it" {
  patrols = patrols_of([walk_of("North", "23:40", 1, [(5, 0)])])
  expect measure(patrols, short_night(limit: 80)).markers_over == 0

  measured = measure(patrols, short_night(limit: 79))
  expect measured.long_gaps.map(gap => "{gap.marker}: {gap.span.label()}")
    == ["1: 23:40–01:00", "5: 23:00–00:20"]
  expect measured.minutes_over == 2 and measured.longest?.marker == 1
}

test "the longest gap is reported even if it's within the limit, and is none if there's no gap" {
  guards = [1, 2, 3, 4].map(marker => walk_of("Guard", "23:00", marker, [(marker, 120)]))
  for (start, longest) in [
    ("23:00", none),
    ("23:01", some(Gap { marker: 5, span: Span { from: 660, to: 661 } })),
  ] {
    walks = guards + [walk_of("Last", start, 5, [(5, 120)])]
    expect measure(patrols_of(walks), short_night())
      == Coverage { long_gaps: [], longest, markers_over: 0, minutes_over: 0 }
  }
}

test "a gap that's under way is kept whole, and adds only the time over the limit that's left" {
  // Only marker 1, until 00:20, and marker 5, from 23:40, are left for over 75 minutes.
  walks = [walk_of("North", "00:20", 1, [(1, 0)]), walk_of("South", "23:20", 3, [(5, 0)])]
  guards = [2, 3, 4].map(marker => walk_of("Guard", "23:00", marker, [(marker, 120)]))
  for (now, gaps, minutes_over) in [
    ("00:15", "23:00–00:20, 23:40–01:00", 10),
    ("00:19", "23:00–00:20, 23:40–01:00", 6),
    ("00:20", "23:40–01:00", 5),
    ("00:59", "23:40–01:00", 1),
  ] {
    measured =
      measure(patrols_of(walks + guards), short_night(limit: 75), since: clock.minute_of(at(now)))
    expect measured.long_gaps.map(gap => gap.span.label()).join(", ") == gaps
    expect measured.minutes_over == minutes_over and measured.longest_minutes() == 80
  }
}

// ## Against a model that moves each team a minute at a time

type Sketch { start: u8, start_marker: u8, stops: List<(u8, u8)> }

fn sketched(sketch: Sketch) -> Walk {
  stops = sketch.stops.map(((marker, rest)) => (1 + Int(marker % 5), Int(rest % 25)))
  walk_of("Team", clock.label(560 + Int(sketch.start)), 1 + Int(sketch.start_marker % 5), stops)
}

// Each marker and minute at which this team is there. It covers 50 meters a minute.
fn footprints(planned: Walk) -> List<(Int, Int)> {
  var prints = List<(Int, Int)>()
  var meters: Int = planned.start_marker * 500, minute = clock.minute_of(planned.start)
  for stop in planned.stops {
    while meters != stop.marker * 500 {
      if meters % 500 == 0 { prints.push((meters / 500, minute)) }
      meters += if meters < stop.marker * 500 { 50 } else { -50 }
      minute += 1
    }

    for rested in 0..=stop.rest { prints.push((meters / 500, minute + rested)) }
    minute += stop.rest
  }

  prints
}

test "the long gaps and the figures are those that a watcher at each marker would count" (
  sketches: List<Sketch>,
  limit_seed: u8,
  since_seed: u8,
) {
  (walks, limit) = (sketches.map(sketched), 1 + Int(limit_seed % 60))
  for since in [all_night, 660, 660 + Int(since_seed % 120)] {
    compare_with_watchers(walks, limit, since)
  }
}

// The watchers are there all night, but only write down what they see after the minute `since`.
fn compare_with_watchers(walks: [Walk], limit: Int, since: Int) {
  prints = Set.of(walks.flat_map(footprints))
  var expected = Coverage { long_gaps: [], longest: none, markers_over: 0, minutes_over: 0 }
  var longest_wait = 0
  for marker in 1..=5 {
    var last_seen = 660
    for minute in 660..=780 {
      if minute > since and minute - last_seen > limit { expected.minutes_over += 1 }
      if minute < 780 and not prints.has((marker, minute)) { continue }
      gap = Gap { marker, span: Span { from: last_seen, to: minute } }
      if minute > since and minute - last_seen > limit { expected.long_gaps.push(gap) }
      if minute > since and minute - last_seen > longest_wait {
        longest_wait = minute - last_seen
        expected.longest = gap
      }

      last_seen = minute
    }

    if expected.long_gaps.last()?.marker == marker { expected.markers_over += 1 }
  }

  measured = measure(patrols_of(walks), short_night(limit: limit), since: since)

  // Footprints a minute apart may be a rest or a gap, and the watcher can't tell which.
  if longest_wait == 1 and measured.longest_minutes() <= 1 { expected.longest = measured.longest }
  expect measured == expected
}
