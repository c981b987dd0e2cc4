// The warnings of what the shading can't show, in the season of evenings.tests.
import test_tabs { BrowserTab, css }
import server/scenarios
import ./evenings { norte, open_evenings, sur }
import ./main { play }
import ./night_screen { figures, first_night }
import ./walks { leading }

with scenarios, test_tabs

fn warnings(tab: BrowserTab) -> List<Text> { tab.texts(css(".warnings li")) }

// ## Sand that nobody walks

test "the sand between two teams' turns is named, though nothing is shaded" {
  play(() => {
    (coordinator, _, _) = (open_evenings(), leading("ana", norte()), leading("beto", sur()))
    tab = coordinator.open_tab(first_night)
    expect figures(tab)[0] == "1 h 10 min" and tab.count(css("rect.gap")) == 0
    expect warnings(tab) == ["Nobody walks between markers 5 and 6."]
  })
}
