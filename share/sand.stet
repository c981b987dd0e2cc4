// The sand between the markers. Gaps are only measured at the markers, so they can't show that two
// teams turn back without meeting.
import ./beach { Marker }
import ./clock { Span }
import ./patrols { Patrols }

// All the sand from one marker to a higher one.
pub data Stretch { from: Marker, to: Marker }

// These have all of the sand that nobody walks, and no other. They're lowest first, with walked
// sand between them, so each is a whole run.
pub spec fn are_unwalked(runs: [Stretch], patrols: Patrols, night: Span) -> Bool {
  (first, last) = (patrols.beach.first_marker, patrols.beach.last_marker)
  are_apart_within(runs, first, last) and every marker in first..last {
    (any run in runs { run.from <= marker < run.to }) == not patrols.cross(marker, night)
  }
}

spec fn are_apart_within(runs: [Stretch], first: Int, last: Int) -> Bool {
  every i in 0..runs.size {
    first <= runs[i].from < runs[i].to <= last and (i == 0 or runs[i - 1].to < runs[i].from)
  }
}

pub fn unwalked(patrols: Patrols, night: Span) -> List<Stretch> {
  claim are_unwalked(result, patrols, night)

  (first, last) = (patrols.beach.first_marker, patrols.beach.last_marker)
  var runs = List<Stretch>()
  for marker in first..last {
    invariant are_apart_within(runs, first, marker)

    // Below this marker, the runs have just the sand that nobody walks.
    invariant every lower in first..marker {
      (any run in runs { run.from <= lower < run.to }) == not patrols.cross(lower, night)
    }

    if patrols.walk_sand_above(marker, night) { continue }
    if runs.last()?.to == marker {
      runs[runs.size - 1].to = marker + 1
    } else {
      runs.push(Stretch { from: marker, to: marker + 1 })
    }
  }

  runs
}
