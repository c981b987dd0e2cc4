// What's wrong with a night that its shading and its figures can't show.
import unicode
import ../../share/patrols { Patrols }
import ../../share/sand { Stretch }
import ../../share/walk { Walk }
import ./pictures { Line, Picture }

pub view Warnings(picture: Picture) {
  live sentences = about(picture)

  if not @sentences.is_empty() {
    <ul class="warnings alert warning" aria-label="Warnings">
      for i, sentence in @sentences key i { <li>{sentence}</li> }
    </ul>
  }
}

pub fn about(picture: Picture) -> List<Text> {
  var sentences: List<Text> =
    unwalked_sand(picture).map(run => "Nobody walks between markers {run.from} and {run.to}.")
  var by_account = Map<Text, List<Line>>()
  for line in overlapping(picture) { by_account.get_or_insert(line.leader.id, []).push(line) }
  for _, lines in by_account {
    teams = lines.map(line => Text(line.walk.team)).join(", ")
    sentences.push("{lines[0].leader.name} has teams out at the same time: {teams}.")
  }

  sentences
}

// A night with no walks already says so.
fn unwalked_sand(picture: Picture) -> List<Stretch> {
  claim if picture.lines.is_empty() {
    result.is_empty()
  } else {
    any patrols: Patrols {
      patrols.beach == picture.beach
        and (every walk: Walk { patrols.walks.has(walk) == picture.counts(walk) })
        and sand.are_unwalked(result, patrols, picture.terms.hours())
    }
  }

  if picture.lines.is_empty() { return [] }
  sand.unwalked(picture.patrols(), picture.terms.hours())
}

// The walks that overlap another of the same leader's. One that's being tried out comes where the
// night's list would have it.
fn overlapping(picture: Picture) -> List<Line> {
  lines = picture.lines.filter(line => line.stroke != :replaced)
  hours = lines.map(line => line.walk.hours(picture.beach.spacing))
  var found = List<Line>()
  for i, line in lines {
    overlaps = any j in 0..lines.size {
      j != i and lines[j].leader.id == line.leader.id and hours[j].overlaps(hours[i])
    }

    if overlaps { found.push(line) }
  }

  found.sorted_by(line => unicode.name_key(line.walk.team))
}
