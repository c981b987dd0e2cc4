import ./samples { short_beach, short_night, walk_of }
import ./walk { Walk }

fn unwalked_by(walks: [Walk]) -> List<(Int, Int)> {
  unwalked(Patrols(short_beach, copy walks), short_night().hours()).map(run => (run.from, run.to))
}

test "a team that only rests walks no sand, and doesn't break a run" {
  expect unwalked_by([walk_of("Guard", "23:00", 3, [(3, 120)])]) == [(1, 5)]
}

test "a team leaves a marker when its rest ends, and arrives before its rest begins" {
  expect unwalked_by([walk_of("Early", "22:30", 1, [(2, 20), (5, 300)])]) == [(1, 2)]
  expect unwalked_by([walk_of("Early", "22:30", 1, [(2, 19), (5, 300)])]) == [(1, 3)]
}

test "two teams that each miss a minute of the night don't add up to a crossing" {
  walks = [walk_of("Early", "22:59", 1, [(5, 0)]), walk_of("Late", "00:51", 2, [(1, 0)])]
  expect unwalked_by(walks) == [(1, 2)]
}
