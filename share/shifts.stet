// What an earlier or a later start would do to a night.
import ./beach { Beach }
import ./coverage
import ./patrols { Patrols }
import ./terms { Terms }
import ./walk { Walk }

// A start can be previewed this many minutes either way, in these steps.
pub const reach = 120
pub const step = 5

// `minutes` is negative for an earlier start.
pub data Shift { key minutes: Int, minutes_over: Int }

// Each shift that could be saved, from the earliest. `others` are the other teams' walks.
pub fn possible(beach: Beach, terms: Terms, walk: Walk, others: [Walk]) -> List<Shift> {
  var found = List<Shift>()
  for minutes in -reach..=reach by step {
    moved = walk.shifted(minutes) else continue
    if moved.timing_problem(beach.spacing, terms.hours()) is not none { continue }
    gaps = coverage.long_gaps(Patrols(beach, others + [moved]), terms)
    found.push(Shift { minutes, minutes_over: coverage.minutes_over(gaps, terms) })
  }

  found
}

// Of shifts that are equally good, this gives the smallest move, and then the earlier.
pub fn best(shifts: [Shift]) -> Shift? {
  claim (result is none) == shifts.is_empty()
  claim if result is some(chosen) {
    shifts.has(chosen) and every other in shifts { chosen.minutes_over <= other.minutes_over }
  }

  least = try shifts.map(shift => shift.minutes_over).min()
  shifts.filter(shift => shift.minutes_over == least).min_by(shift => shift.minutes.abs())
}
