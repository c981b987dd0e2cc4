// What an earlier or a later start would do to a night.
import ./beach { Beach }
import ./clock
import ./coverage { Gap, all_night }
import ./patrols { Patrols }
import ./terms { Terms }
import ./walk { Walk }

// A start can be previewed this many minutes either way, in these steps.
pub const reach = 120
pub const step = 5

// `minutes` is negative for an earlier start.
pub data Shift { key minutes: Int, minutes_over: Int }

// It's one of the preview's steps, and the walk could be saved with that start.
spec fn can_move(walk: Walk, minutes: Int, beach: Beach, terms: Terms) -> Bool {
  -120 <= minutes <= 120
    and minutes % 5 == 0
    and walk.shifted(minutes) is some(moved)
    and moved.suits(beach.spacing, terms.hours())
}

// Each shift that could be saved, from the earliest. `others` are the other teams' walks.
pub fn possible(beach: Beach, terms: Terms, walk: Walk, others: [Walk]) -> List<Shift> {
  claim every minutes: Int {
    if can_move(walk, minutes, beach, terms) {
      any shift in result { shift.minutes == minutes }
    }
  }

  claim every shift in result {
    can_move(walk, shift.minutes, beach, terms)
      and walk.shifted(shift.minutes) is some(moved)
      and is_time_over(shift.minutes_over, others + [moved], beach, terms)
  }

  var found = List<Shift>()
  for minutes in -reach..=reach by step {
    moved = walk.shifted(minutes) else continue
    if moved.timing_problem(beach.spacing, terms.hours()) is not none { continue }
    found.push(Shift { minutes, minutes_over: score(others + [moved], beach, terms) })
  }

  found
}

// With just these walks, the night's gaps are this many minutes over the limit.
spec fn is_time_over(minutes: Int, walks: [Walk], beach: Beach, terms: Terms) -> Bool {
  opaque

  any patrols: Patrols {
    patrols.beach == beach and patrols.walks == walks and any gaps: List<Gap> {
      coverage.are_long_gaps(gaps, patrols, terms, all_night)
        and minutes == coverage.time_over(gaps, terms.limit, all_night)
    }
  }
}

fn score(walks: [Walk], beach: Beach, terms: Terms) -> Int {
  claim is_time_over(result, walks, beach, terms)

  gaps = coverage.long_gaps(Patrols(beach, copy walks), terms, all_night)
  coverage.minutes_over(gaps, terms, all_night)
}

spec fn is_no_worse(a: Shift, b: Shift) -> Bool {
  if a.minutes_over != b.minutes_over { return a.minutes_over < b.minutes_over }
  if a.minutes.abs() != b.minutes.abs() { return a.minutes.abs() < b.minutes.abs() }
  a.minutes <= b.minutes
}

// Of shifts that are equally good, this gives the smallest move, and then the earlier.
pub fn best(shifts: [Shift]) -> Shift? {
  claim (result is none) == shifts.is_empty()
  claim if result is some(chosen) {
    shifts.has(chosen) and every other in shifts { is_no_worse(chosen, other) }
  }

  shifts.min_by(shift => (shift.minutes_over, shift.minutes.abs(), shift.minutes))
}

// The shift to offer as the best start, at the minute `now`. Until the night has ended, it's the
// best of those that the team could still follow.
pub fn advised(shifts: [Shift], walk: Walk, terms: Terms, now: Int) -> Shift? {
  claim (result is none) == not any shift in shifts { is_open(shift, walk, terms, now) }
  claim if result is some(chosen) {
    shifts.has(chosen) and is_open(chosen, walk, terms, now) and every other in shifts {
      if is_open(other, walk, terms, now) { is_no_worse(chosen, other) }
    }
  }

  // No team is told to set out at a time that has passed.
  claim if now < terms.hours().to and result is some(chosen) {
    if walk.shifted(chosen.minutes) is some(moved) { clock.minute_of(moved.start) >= now }
  }

  if now >= terms.hours().to { return best(shifts) }
  best(shifts.filter(shift => clock.minute_of(walk.start) + shift.minutes >= now))
}

spec fn is_open(shift: Shift, walk: Walk, terms: Terms, now: Int) -> Bool {
  now >= clock.minute_of(terms.ends) or shift.minutes >= now - clock.minute_of(walk.start)
}
