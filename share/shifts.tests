import ./samples { at, short_beach, short_night, walk_of }

// The shifts of a lone team that takes 40 minutes to walk the beach once, on a night of two hours.
fn shifts_from(start: Str, limit: Int) -> List<Shift> {
  possible(short_beach, short_night(limit: limit), walk_of("Baula", start, 1, [(5, 0)]), [])
}

test "the best start puts a lone walk in the middle of the night" {
  expect best(shifts_from("23:00", 80)) == Shift { minutes: 40, minutes_over: 0 }
  expect best(shifts_from("00:15", 80)) == Shift { minutes: -35, minutes_over: 0 }
}

test "a start is moved no further than it needs to be" {
  expect best(shifts_from("00:15", 90))?.minutes == -25
  expect best(shifts_from("23:45", 90))?.minutes == 0
}

test "of two equally good moves of the same size, the earlier wins" {
  // Both teams rest at marker 3 from 23:50 to 00:10, so a move either way shortens one long gap.
  guard = walk_of("Baula", "23:50", 3, [(3, 20)])
  night = short_night(limit: 40)
  offered = possible(short_beach, night, guard, [Walk { ..guard, team: "Lora" }])
  expect offered.has(Shift { minutes: 10, minutes_over: 4 * 80 + 10 })
  for listed in [offered, offered.reversed()] {
    expect best(listed) == Shift { minutes: -10, minutes_over: 4 * 80 + 10 }
  }
}

test "a start that would miss the night isn't offered" {
  offered = shifts_from("23:00", 60)
  expect offered.first()?.minutes == -35 and offered.last()?.minutes == 115
}

test "until the night ends, the advice is the best start that hasn't passed, if there is one" {
  night = short_night(limit: 80)
  walk = walk_of("Baula", "00:15", 1, [(5, 0)])
  offered = possible(short_beach, night, walk, [])
  for (now, start) in [
    ("23:40", some("23:40")),
    ("23:41", some("23:45")),
    ("00:55", some("00:55")),
    ("00:56", none),
    ("00:59", none),
    ("01:00", some("23:40")),
  ] {
    chosen = advised(offered, walk, night, clock.minute_of(at(now)))
    expect chosen.map(shift => clock.label(735 + shift.minutes)) == start
  }

  // A day's minutes either way are another day, and not the same time again.
  for now in [-700, 2_200] { expect advised(offered, walk, night, now)?.minutes == -35 }
}
