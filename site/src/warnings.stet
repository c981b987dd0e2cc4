// What's wrong with a night that its shading and its figures can't show.
import ../../share/patrols { Patrols }
import ../../share/sand { Stretch }
import ../../share/walk { Walk }
import ./plot { Picture }

pub view Warnings(picture: Picture) {
  live sentences = about(picture)

  if not @sentences.is_empty() {
    <ul class="warnings alert warning" aria-label="Warnings">
      for i, sentence in @sentences key i { <li>{sentence}</li> }
    </ul>
  }
}

pub fn about(picture: Picture) -> List<Text> {
  unwalked_sand(picture).map(run => "Nobody walks between markers {run.from} and {run.to}.")
}

// A night with no walks already says so.
fn unwalked_sand(picture: Picture) -> List<Stretch> {
  claim if picture.lines.is_empty() {
    result.is_empty()
  } else {
    any patrols: Patrols {
      patrols.beach == picture.beach
        and (every walk: Walk { patrols.walks.has(walk) == picture.counts(walk) })
        and sand.are_unwalked(result, patrols, picture.terms.hours())
    }
  }

  if picture.lines.is_empty() { return [] }
  sand.unwalked(picture.patrols(), picture.terms.hours())
}
