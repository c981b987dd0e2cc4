// The warnings of what the shading can't show, in the season of evenings.
import test_tabs { BrowserTab, css }
import server/scenarios { becomes_true, wait }
import ../share/clock
import ../share/samples { march, norte, sur, walk_of }
import ../share/walk { Walk }
import ./helpers/plans { is_approved, leading, plan_for, plan_on }
import ./helpers/screens { figures, first_night, warnings }
import ./helpers/seasons { open_evenings }
import ./helpers/users { invited, known_as }
import ./main { play }
import ./nights { Plan }
import ./walks

with scenarios, test_tabs

fn question(tab: BrowserTab) -> Text { tab.texts(css("dialog[open] p")).join(" ") }

// ## Sand that nobody walks

test "the sand between two teams' turns is named, though nothing is shaded" {
  play(() => {
    (coordinator, _, _) = (open_evenings(), leading("ana", norte()), leading("beto", sur()))
    tab = coordinator.open_tab(first_night)
    expect figures(tab)[0] == "1 h 10 min" and tab.count(css("rect.gap")) == 0
    expect warnings(tab) == ["Nobody walks between markers 5 and 6."]
  })
}

test "Approve repeats a warning and asks first, even with no long gap" {
  play(() => {
    (coordinator, _, _) = (open_evenings(), leading("ana", norte()), leading("beto", sur()))
    tab = coordinator.open_tab(first_night)
    tab.click("Approve")
    expect question(tab) == "Nobody walks between markers 5 and 6."
    tab.click("Cancel")
    expect not is_approved(coordinator, 1)

    tab.click("Approve")
    tab.click("Approve anyway")
    expect is_approved(coordinator, 1) and warnings(tab).size == 1
  })
}

test "a warning goes from the editor as the walk is typed, and from the night once it's saved" {
  play(() => {
    (_, _, (beto, _)) = (open_evenings(), leading("ana", norte()), leading("beto", sur()))
    (editor, onlooker) =
      (beto.open_tab(first_night), invited("vera", :volunteer).0.open_tab(first_night))
    editor.click("Edit Sur")
    expect warnings(editor) == ["Nobody walks between markers 5 and 6."]
    editor.type("Marker of stop 1", "5")
    expect warnings(editor).is_empty()
    expect warnings(onlooker) == ["Nobody walks between markers 5 and 6."]

    editor.click("Save the walk")
    expect editor.address() == first_night and warnings(editor).is_empty()
    expect becomes_true(15s, () => warnings(onlooker).is_empty())
  })
}

test "sand is walked only within the night's hours, ends included, and a preview is followed" {
  play(() => {
    (coordinator, _, _) =
      (open_evenings(), leading("ana", norte(start: "21:54")), leading("beto", sur(start: "19:56")))
    tab = coordinator.open_tab(first_night)
    saved: List<Text> = [
      "Nobody walks between markers 3 and 6.",
      "Nobody walks between markers 8 and 10.",
    ]
    expect warnings(tab) == saved
    tab.click("Approve")
    expect question(tab)
      == "11 markers would be over the limit, and the longest gap is 2 h. {saved.join(" ")}"
    tab.click("Cancel")

    tab.click("Preview start for Norte")
    tab.click("Start earlier")
    expect warnings(tab) == ["Nobody walks between markers 5 and 6.", saved[1]]
    tab.click("Preview start for Norte")
    expect warnings(tab) == saved
  })
}

test "a night with no walks has no warning, until its first is being planned" {
  play(() => {
    tab = open_evenings().open_tab(first_night)
    expect tab.count(css(".warnings")) == 0
    tab.click("Plan a walk")
    tab.type("Marker of stop 1", "9")
    expect warnings(tab) == ["Nobody walks between markers 9 and 10."]
  })
}

// ## A leader in two places

fn tarde(start: Str) -> Walk { walk_of("Tarde", start, 5, [(0, 0)]) }

test "a leader's walks that overlap are named, and one that starts as another ends isn't" {
  play(() => {
    (coordinator, ana) = (open_evenings(), known_as("Ana", "ana"))
    (start, teams) = each(("21:00", "Norte, Sur"), ("20:59", "Norte, Sur, Tarde"))
    for walk in [tarde(start), sur(to: 5), norte()] { plan_on(ana, walk, [1]) }
    tab = coordinator.open_tab(first_night)
    expect warnings(tab) == ["Ana has teams out at the same time: {teams}."]
    expect tab.count(css("rect.gap")) == 0

    tab.click("Approve")
    expect question(tab) == warnings(tab)[0] and not is_approved(coordinator, 1)
  })
}

test "two accounts with one name aren't one leader, and Approve asks nothing" {
  play(() => {
    coordinator = open_evenings()
    plan_on(known_as("Ana", "ana"), norte(), [1])
    plan_on(known_as("Ana", "ana2"), sur(to: 5), [1])
    tab = coordinator.open_tab(first_night)
    expect warnings(tab).is_empty()
    tab.click("Approve")
    expect is_approved(coordinator, 1)
  })
}

test "each leader is warned of once, after the sand, and a last rest is time out too" {
  play(() => {
    (coordinator, ana, beto) = (open_evenings(), known_as("Ana", "ana"), known_as("Beto", "beto"))
    for (leader, team, start, rest) in [
      (ana, "Delta", "20:00", 10),
      (ana, "Costa", "20:19", 0),
      (ana, "Faro", "20:30", 0),
      (ana, "Baula", "21:00", 0),
      (ana, "estero", "21:05", 0),
      (beto, "Alba", "20:30", 0),
      (beto, "Guardia", "20:30", 0),
    ] {
      plan_on(leader, walk_of(team, start, 0, [(5, rest)]), [1])
    }

    expect warnings(coordinator.open_tab(first_night)) == [
      "Nobody walks between markers 5 and 10.",
      "Beto has teams out at the same time: Alba, Guardia.",
      "Ana has teams out at the same time: Baula, Costa, Delta, estero.",
    ]
  })
}

test "the editor warns of a new or a changed walk, by the name that's been typed" {
  play(() => {
    (_, ana) = (open_evenings(), known_as("Ana", "ana"))
    plan_on(known_as("Ana", "ana2"), sur(to: 5), [1])
    plan_on(ana, norte(), [1])
    tab = ana.open_tab("{first_night}/new-walk")
    tab.type("Team", "Baula")
    expect warnings(tab).is_empty()  // It's out from 20:00 to 20:50.
    tab.type("Start time", "20:01")
    expect warnings(tab) == ["Ana has teams out at the same time: Baula, Norte."]

    tab.click("Save the walk")
    tab.click("Edit Baula")
    tab.type("Team", "Playa")
    expect warnings(tab) == ["Ana has teams out at the same time: Norte, Playa."]
    tab.type("Start time", "21:00")
    expect warnings(tab).is_empty()
  })
}

test "a new walk doesn't overlap itself while a weak signal keeps the editor up" {
  play(() => {
    (_, ana) = (open_evenings(), known_as("Ana", "ana"))
    tab = ana.open_tab("{first_night}/new-walk")
    tab.set_network(:late_reply(2s))
    tab.click("Save the walk")
    tab.set_network(:offline)
    wait(3s)
    expect tab.is_visible("Save the walk") and warnings(tab).is_empty()
  })
}

// ## On the week's cards

test "a week's card says how many warnings its night has, if any" {
  play(() => {
    (coordinator, ana) = (open_evenings(), known_as("Ana", "ana"))
    plan_on(ana, norte(), [1, 2, 3])
    plan_on(ana, sur(), [1])
    plan_on(coordinator, sur(), [2])
    plan_on(coordinator, sur(to: 5), [3])
    tab = invited("vera", :volunteer).0.open_tab("/")
    expect tab.texts(css(".night .row"))
      == ["Needs approval 2 warnings", "Needs approval 1 warning", "Needs approval"]
  })
}

// ## Against a model that follows each team a marker at a time

type Sketch { start: u8, start_marker: u8, stops: [(u8, u8); 3] }

// It starts near one end of the night, so that many walks are partly outside its hours.
fn sketched(team: Str, sketch: Sketch) -> Walk {
  start = (if sketch.start % 2 == 0 { 465 } else { 570 }) + Int(sketch.start / 2 % 30)
  stops = sketch.stops.map(((marker, rest)) => (Int(marker % 11), Int(rest % 6)))
  walk_of(team, clock.label(start), Int(sketch.start_marker % 11), stops)
}

// The night runs from minute 480 to minute 600.
fn expected_sand(walks: [Walk]) -> List<Text> {
  if walks.is_empty() { return [] }
  var is_trodden = [false; 10]
  for walk in walks {
    var marker: Int = walk.start_marker, minute = clock.minute_of(walk.start)
    for stop in walk.stops {
      while marker != stop.marker {
        next = if marker < stop.marker { marker + 1 } else { marker - 1 }
        if minute >= 480 and minute + 2 <= 600 { is_trodden[min(marker, next)] = true }
        marker = next
        minute += 2
      }

      minute += stop.rest
    }
  }

  var expected = List<Text>(), from = 0
  for marker in 0..=10 {
    if marker < 10 and not is_trodden[marker] { continue }
    if from < marker {
      expected.push("Nobody walks between markers {from} and {marker}.")
    }

    from = marker + 1
  }

  expected
}

fn minutes_out(walk: Walk) -> (Int, Int) {
  var marker: Int = walk.start_marker, minutes = 0
  for stop in walk.stops {
    minutes += 2 * (stop.marker - marker).abs() + stop.rest
    marker = stop.marker
  }

  (clock.minute_of(walk.start), clock.minute_of(walk.start) + minutes)
}

// There are two accounts, which are both named Ana, and the plan was sent to one of them.
fn expected_warnings(plan: Plan) -> List<Text> {
  clashing = plan.walks.filter(one => plan.walks.any(other => {
    (a, b) = (minutes_out(one.walk), minutes_out(other.walk))
    one.id != other.id and one.is_mine == other.is_mine and not (a.1 <= b.0 or b.1 <= a.0)
  }))

  var expected = expected_sand(plan.walks.map(planned => planned.walk))
  first = clashing.first() else return expected
  for is_mine in [first.is_mine, not first.is_mine] {
    teams = clashing.filter(it => it.is_mine == is_mine).map(it => Text(it.walk.team)).join(", ")
    if teams != "" {
      expected.push("Ana has teams out at the same time: {teams}.")
    }
  }

  expected
}

test "a night and its previews name just the untrodden sand, and each account's overlaps" (
  sketches: [(Sketch, Bool); 5],
  count: u8,
  steps: u8,
) {
  set_time_limit(5m)
  play(() => {
    (_, ana, namesake) = (open_evenings(), known_as("Ana", "ana"), known_as("Ana", "ana2"))
    for i in reverse 0..5 - Int(count % 4) {
      // One that misses the night is refused.
      (sketch, is_anas) = sketches[i]
      leader = if is_anas { ana } else { namesake }
      _ = leader.post_call(Server.walks.add(march(1), sketched("Team {i}", sketch)))
    }

    (plan, tab) = (plan_for(ana, 1), ana.open_tab(first_night))
    expect warnings(tab) == expected_warnings(plan)

    minutes = 5 * (Int(steps % 9) - 4)
    for i, planned in plan.walks {
      tab.click("Preview start for {planned.walk.team}")
      tab.type("Move the start", "{minutes}")
      var previewed = copy plan
      previewed.walks[i].walk = planned.walk.shifted(minutes) else never
      expect warnings(tab) == expected_warnings(previewed)
    }
  })
}
