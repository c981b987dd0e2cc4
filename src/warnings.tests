// The warnings of what the shading can't show, in the season of evenings.tests.
import test_tabs { BrowserTab, css }
import server/scenarios
import ../share/clock
import ../share/clock { march }
import ../share/walk { Walk, walk_of }
import ./evenings { norte, open_evenings, sur }
import ./main { play }
import ./night_screen { figures, first_night }
import ./nights { plan_for }
import ./people { invited }
import ./walks { leading }

with scenarios, test_tabs

fn warnings(tab: BrowserTab) -> List<Text> { tab.texts(css(".warnings li")) }

// ## Sand that nobody walks

test "the sand between two teams' turns is named, though nothing is shaded" {
  play(() => {
    (coordinator, _, _) = (open_evenings(), leading("ana", norte()), leading("beto", sur()))
    tab = coordinator.open_tab(first_night)
    expect figures(tab)[0] == "1 h 10 min" and tab.count(css("rect.gap")) == 0
    expect warnings(tab) == ["Nobody walks between markers 5 and 6."]
  })
}

// ## Against a model that follows each team a marker at a time

type Sketch { start: u8, start_marker: u8, stops: [(u8, u8); 3] }

// It starts near one end of the night, so that many walks are partly outside its hours.
fn sketched(team: Str, sketch: Sketch) -> Walk {
  start = (if sketch.start % 2 == 0 { 465 } else { 570 }) + Int(sketch.start / 2 % 30)
  stops = sketch.stops.map(((marker, rest)) => (Int(marker % 11), Int(rest % 6)))
  walk_of(team, clock.label(start), Int(sketch.start_marker % 11), stops)
}

// The night runs from minute 480 to minute 600.
fn expected_sand(walks: [Walk]) -> List<Text> {
  if walks.is_empty() { return [] }
  var is_trodden = [false; 10]
  for walk in walks {
    var marker: Int = walk.start_marker, minute = clock.minute_of(walk.start)
    for stop in walk.stops {
      while marker != stop.marker {
        next = if marker < stop.marker { marker + 1 } else { marker - 1 }
        if minute >= 480 and minute + 2 <= 600 { is_trodden[min(marker, next)] = true }
        marker = next
        minute += 2
      }

      minute += stop.rest
    }
  }

  var expected = List<Text>(), from = 0
  for marker in 0..=10 {
    if marker < 10 and not is_trodden[marker] { continue }
    if from < marker {
      expected.push("Nobody walks between markers {from} and {marker}.")
    }

    from = marker + 1
  }

  expected
}

test "a night and its preview name just the sand that has no footprints" (
  sketches: [Sketch; 2],
  steps: u8,
) {
  set_time_limit(5m)
  play(() => {
    (coordinator, (ana, _)) = (open_evenings(), invited("ana"))
    for i, leader in [coordinator, ana] {
      // One that misses the night is refused.
      _ = leader.post_call(Server.walks.add(march(1), sketched("Team {i}", sketches[i])))
    }

    var walks = plan_for(ana, 1).walks.map(planned => planned.walk)
    tab = ana.open_tab(first_night)
    expect warnings(tab) == expected_sand(walks)
    if walks.is_empty() { return }

    minutes = 5 * (Int(steps % 9) - 4)
    tab.click("Preview start for {walks[0].team}")
    tab.type("Move the start", "{minutes}")
    walks[0] = walks[0].shifted(minutes) else never
    expect warnings(tab) == expected_sand(walks)
  })
}
