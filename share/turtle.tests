import ./samples { at, long_norte, turtle_at, walk_of }
import ./walk { Pace }

fn labels(marker: Marker, walk: Walk, turtles: [Turtle] = [], spacing: Spacing = 100) -> Text {
  held = held_up(walk, turtles, spacing) else return "missed"
  passes_at(marker, held, spacing).map(pass => pass.span.label()).join(" ")
}

test "an unbroken stay is one pass, at the start too" {
  walk = walk_of("Baula", "20:00", 2, [(2, 5), (4, 0), (4, 10), (4, 1), (2, 0)])
  expect labels(2, walk) == "20:00–20:05 20:24–20:24"
  expect labels(4, walk) == "20:09–20:20" and labels(5, walk) == ""
}

test "a turtle's minutes come on top of a rest, and the next one's time counts them" {
  turtles = [turtle_at(10, "20:20", 15), turtle_at(7, "20:51", 10, pass: 2)]
  expect labels(10, long_norte(), turtles) == "20:20–20:45 21:45–21:55"
  expect labels(7, long_norte(), turtles) == "20:14–20:14 20:51–21:01 21:39–21:39 22:01–22:01"
  expect first_missed(long_norte(), turtles, 100) is none
  expect arrivals(long_norte(), turtles, 100)?.map(clock.label).join(" ")
    == "20:20 21:15 21:45 22:15"
}

test "a team that's late, or is already there, misses a turtle" {
  for missed in [turtle_at(4, "20:09", 60), turtle_at(10, "20:30", 5), turtle_at(11, "20:22", 5)] {
    turtles = [turtle_at(1, "20:02", 1), Turtle { ..missed, minute: missed.minute + 1 }]
    expect held_up(long_norte(), turtles, 100) is none
    expect first_missed(long_norte(), turtles, 100) == turtles[1]
  }
}

test "of the passes in one minute, only those after the turtle slip" {
  // Each marker takes six seconds.
  walk = walk_of("Baula", "20:00", 0, [(2, 0), (0, 0)])
  for (pass, expected) in [(1, "20:30–20:30"), (2, "20:00–20:00")] {
    expect labels(2, walk, [turtle_at(1, "20:00", 30, pass: pass)], spacing: 5) == expected
  }
}

test "a pass is found by its arrival, and then by the nearest number" {
  // Each marker takes six seconds, so the first three passes are all at 20:00.
  passes = passes_at(1, walk_of("Baula", "20:00", 1, [(2, 0), (0, 0), (2, 30), (1, 0)]), 5)
  expect [0, 2, 9].map(number => find_pass(passes, 480, number)?.number) == [1, 2, 3]
  expect find_pass(passes, 511, 1)?.number == 4 and find_pass(passes, 481, 1) is none
}

test "a changed walk keeps a turtle if it arrives at her time, by whichever pass" {
  walk = walk_of("Norte", "19:52", 4, [(0, 0), (10, 0)])
  expect labels(4, walk, [turtle_at(4, "20:08", 60)]) == "19:52–19:52 20:08–21:08"
}

fn offered_at(time: Str, marker: Marker, turtles: [Turtle] = []) -> Text {
  held = held_up(long_norte(), turtles, 100) else never
  offered(marker, held, turtles, 100, clock.minute_of(at(time)))
    .map(pass => clock.label(pass.span.from))
    .join(" ")
}

test offered_at {
  "19:59", 0  => ""
  "20:00", 0  => "20:00"
  "20:11", 4  => "20:08"
  "20:12", 4  => "20:08 20:42"
  "20:25", 4  => "20:08 20:42"
  "20:26", 4  => "20:42 20:08"
  "20:55", 10 => "20:20 21:20"
  "20:56", 10 => "21:20 20:20"
}

expect offered_at("21:20", 4, [turtle_at(4, "20:08", 60)]) == "21:42"

// ## Against a model that follows the team a marker at a time

// Each marker that the team comes to, in order, with when it arrives and leaves.
fn trail(walk: Walk, spacing: Int) -> List<(Int, Span)> {
  start = clock.minute_of(walk.start)
  var marker: Int = walk.start_marker, rested = 0
  var stays: List<(Int, Span)> = [(marker, Span { from: start, to: start })]
  for stop in walk.stops {
    while marker != stop.marker {
      marker += if marker < stop.marker { 1 } else { -1 }
      walked = (stays.size * spacing * 12 + walk.pace.units * 10) / (walk.pace.units * 20)
      stays.push((marker, Span { from: start + rested + walked, to: start + rested + walked }))
    }

    rested += stop.rest
    stays[stays.size - 1].1.to += stop.rest
  }

  stays
}

test "each turtle holds her team for just her minutes, and delays all that's after her" (
  stops: [(u8, u8); 6],
  pace: Pace,
  meters: u8,
  reports: [(u8, Stay); 4],
) {
  route = stops.map(((marker, rest)) => (Int(marker % 5), Int(rest % 3)))
  walk = Walk { ..walk_of("Baula", "20:00", 2, route), pace }
  spacing: Spacing = if meters % 2 == 0 { 5 } else { 5 + Int(meters) }
  var expected = trail(walk, spacing), turtles = List<Turtle>(), next = 0
  for (skipped, minutes) in reports {
    position = next + Int(skipped % 4)
    (marker, stay) = copy (expected.get(position) else break)
    pass = expected[..=position].count(earlier => earlier.0 == marker)
    turtles.push(Turtle { marker, pass, minute: stay.from, minutes })
    for i in position..expected.size {
      if i > position { expected[i].1.from += minutes }
      expected[i].1.to += minutes
    }

    next = position + 1
  }

  held = held_up(walk, turtles, spacing) else never
  expect trail(held, spacing) == expected
  expect held.legs(spacing).count(leg => ends_with_turtle(leg, turtles)) == turtles.size
  for marker in 0..5 {
    expect passes_at(marker, held, spacing).map(pass => pass.span)
      == expected.filter(stay => stay.0 == marker).map(stay => stay.1)
  }
}
