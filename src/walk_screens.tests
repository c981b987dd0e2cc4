// Planning a walk through the page.
import calls { Edit, Seen }
import test_tabs { BrowserTab, css }
import server/scenarios { TestClient, becomes_true, wait }
import ../share/clock
import ../share/samples { at, evening_terms, march, norte, north_walk, south_walk, there_and_back }
import ../share/walk { Walk }
import ./account
import ./helpers/plans {
  approve_day, is_approved, leading, plan_for, plan_on, resurvey, set_hours, teams_on,
}
import ./helpers/screens { figures, first_night, totals, warnings }
import ./helpers/seasons { open_evenings, open_season, wait_until }
import ./helpers/users { invited, known_as, sign_in_by_form }
import ./main { play }
import ./walks

with scenarios, test_tabs

test "a leader plans a walk, and sees its times and its effect before saving" {
  play(() => {
    (_, (ana, _)) = (open_season(), invited("ana"))
    tab = ana.open_tab(first_night)
    tab.click("Plan a walk")
    tab.type("Team", "Baula")
    tab.type("Start time", "23:10")
    tab.type("Pace in km/h", "6")
    tab.type("Marker of stop 2", "2")
    tab.click("Add a turn or a rest")
    expect tab.value("Marker of stop 3") == "5"
    expect tab.texts(css(".arrival")) == ["23:30", "23:55", "00:10"]
    expect tab.is_visible("23:10–00:10 · 5.0 km at 6.0 km/h")
    expect figures(tab)
      == ["1 h 50 min", "Down from 2 h", "2 of 5", "Down from 5", "55 min", "Down from 5 h"]
    expect teams_on(ana, 1).is_empty()

    tab.click("Save the walk")
    expect tab.address() == first_night
    expect tab.attribute(css("path.walk"), "d") == "M670,1 L690,5 H700 L715,2 L730,5"
  })
}

test "a leader reorders and removes stops, and is warned that the approval will go" {
  play(() => {
    (coordinator, (ana, _)) = (open_season(), leading("ana", north_walk()))
    approve_day(coordinator, 1)
    tab = ana.open_tab(first_night)
    tab.click("Edit North")
    expect tab.is_visible("Saving a change removes this night's approval.")
    tab.click("Add a turn or a rest")
    tab.type("Marker of stop 3", "4")
    tab.press_in(css(".stops li:nth-child(3) > button"), "space")
    for key in ["up", "space"] { tab.press(key) }
    tab.click("Remove stop 1")
    tab.click("Save the walk")
    expect plan_for(ana, 1).walks[0].walk.stops.map(stop => stop.marker) == [4, 3]
    expect not is_approved(ana, 1)
  })
}

test "a new walk's team is named for its leader, if that fits in 30 characters" {
  play(() => {
    _ = open_evenings()
    (name, team) = each(
      ("Abcdefghijklmnopqrstuvw Mora", "Abcdefghijklmnopqrstuvw's team"),
      ("Abcdefghijklmnopqrstuvwx Mora", "My team"),
    )
    expect known_as(name, "ana").open_tab("{first_night}/new-walk").value("Team") == team
  })
}

test "the figures and the warnings keep the last whole walk while a field is empty" {
  play(() => {
    (_, (ana, _)) = (open_evenings(terms: evening_terms(limit: 60)), invited("ana"))
    tab = ana.open_tab("{first_night}/new-walk")
    tab.type("Marker of stop 1", "5")
    shown = (figures(tab), warnings(tab))
    expect totals(tab).ends_with(", 8 h 30 min")
    expect warnings(tab) == ["Nobody walks between markers 5 and 10."]

    tab.type("Marker of stop 1", "")
    expect (figures(tab), warnings(tab)) == shown and tab.texts(css(".arrival")) == ["–", "–"]
    expect tab.is_visible(
      "The chart will follow once every field is filled in, with markers from 0 to 10."
    )
  })
}

test "a mistake is explained, and what was typed stays" {
  play(() => {
    tab = open_season().open_tab("{first_night}/new-walk")
    tab.type("Pace in km/h", "30")
    tab.click("Save the walk")
    expect tab.is_visible("Enter a pace from 0.5 to 8 km/h.")

    tab.type("Pace in km/h", "1.5")
    expect tab.is_visible("Passes outside the night's hours don't count.")
    tab.type("Marker of stop 1", "50")
    tab.click("Save the walk")
    expect tab.is_visible("The markers run from 1 to 5.") and tab.value("Marker of stop 1") == "50"
  })
}

test "an invisible name is refused at its field, as a blank one is" {
  play(() => {
    tab = open_season().open_tab("{first_night}/new-walk")
    tab.type("Team", each(" ", "\u{ad}"))
    tab.click("Save the walk")
    expect tab.is_visible("Enter a name of up to 30 characters.")
    expect tab.attribute("Team", "aria-invalid") == "true"
  })
}

test "a walk is saved once, whatever the network does" {
  play(() => {
    (_, (ana, _)) = (open_season(), invited("ana"))
    tab = ana.open_tab("{first_night}/new-walk")
    tab.set_network(each(:lost_request(1), :lost_reply(1), :repeat(5s)))
    tab.click("Save the walk")
    wait(45s)
    expect teams_on(ana, 1) == ["ana's team"] and tab.address() == first_night
  })
}

test "an edit doesn't undo one that was made on another device" {
  play(() => {
    (_, (ana, id)) = (open_season(), leading("ana", north_walk()))
    tab = ana.open_tab("{first_night}/walks/{id}/edit")
    tab.type("Pace in km/h", "4")
    later = Walk { ..north_walk(), start: at("23:30") }
    _ = ana.send(Server.walks.change(march(1), id, Edit.of(north_walk(), later)))

    // The first press shows the other change.
    for _ in 0..2 { tab.click("Save the walk") }
    expect plan_for(ana, 1).walks[0].walk == Walk { ..later, pace: 4.0 }
  })
}

test "the editor says why it can't be used" {
  play(() => {
    (coordinator, (ana, id)) = (open_season(), leading("ana", north_walk()))
    editor = "{first_night}/walks/{id}/edit"
    expect coordinator.open_tab(editor).is_visible("Only its own leader can change a walk.")

    volunteer = invited("vera", :volunteer).0.open_tab(first_night)
    expect not volunteer.is_visible("Plan a walk") and not volunteer.is_visible("Edit North")
    volunteer.visit("{first_night}/new-walk")
    expect volunteer.is_visible("Only patrol leaders plan walks.")

    tab = ana.open_tab(editor)
    coordinator.send(Server.walks.remove(march(1), id, Seen.of(north_walk())))
    expect becomes_true(15s, () => tab.is_visible("That walk has been removed."))
  })
}

test "once a night is over, neither a preview nor an editor can change it" {
  play(() => {
    _ = open_evenings(terms: evening_terms(limit: 60))
    (ana, id) = leading("ana", there_and_back())
    wait_until("22:00")
    tab = ana.open_tab(first_night)
    expect tab.is_visible("Not approved") and tab.is_visible("This night is over")
    tab.click("Preview start for Norte")
    tab.click("Start later")
    expect tab.is_visible("This night is over, so this can't be saved.")

    for editor in ["walks/{id}/edit", "new-walk"] {
      tab.visit("{first_night}/{editor}")
      expect tab.is_visible("That night is over.")
      tab.click("Back to the night")
      expect tab.address() == first_night
    }
  })
}

test "a leader copies last night's walk to the coming nights, which removes their approval" {
  play(() => {
    (coordinator, (ana, _)) = (open_season(), leading("ana", north_walk()))
    _ = coordinator.send(Server.walks.add(march(3), south_walk()))
    approve_day(coordinator, 3)
    wait_until("03:00")

    tab = ana.open_tab(first_night)
    tab.click("More for North")
    tab.click("Copy to other nights")
    choices = tab.texts(css("dialog label"))
    expect choices
      == ["Tuesday, March 2, 2027", "Wednesday, March 3, 2027 Will need approving again"]
    for choice in choices { tab.click(choice) }
    tab.click("Copy")
    expect teams_on(ana, 2) == ["North"] and teams_on(ana, 3) == ["North", "South"]
    expect not is_approved(ana, 3)
  })
}

test "a team that walks every open night has none to be copied to" {
  play(() => {
    (_, (ana, _)) = (open_evenings(terms: evening_terms(limit: 60)), invited("ana"))
    plan_on(ana, there_and_back(), [1, 2, 3])
    tab = ana.open_tab(first_night)
    tab.click("More for Norte")
    tab.click("Copy to other nights")
    expect tab.count(css("dialog label")) == 0
    expect tab.is_visible("There's no open night that this team isn't walking already.")
  })
}

// Opens the editor for a new walk or a saved one, and adds a third stop without saving.
fn half_planned(leader: TestClient, editor: Str) -> BrowserTab {
  tab = leader.open_tab(editor)
  tab.type("Team", "Baula")
  tab.click("Add a turn or a rest")
  tab.type("Marker of stop 3", "4")
  wait(5s)
  tab
}

test "a half-planned walk outlasts a reload, or a look at another screen" {
  play(() => {
    (_, (ana, id)) = (open_season(), leading("ana", north_walk()))
    tab = half_planned(
      ana,
      "{first_night}/{if each(true, false) { "new-walk" } else { "walks/{id}/edit" }}",
    )
    if each(true, false) {
      tab.reload()
    } else {
      tab.click("Night Beach Patrols")
      tab.back()
    }

    expect tab.value("Team") == "Baula" and tab.value("Marker of stop 3") == "4"
    expect tab.texts(css(".team-label")).has("Baula")
    tab.click("Save the walk")
    saved = copy plan_for(ana, 1).walks[0].walk
    expect saved.team == "Baula" and saved.stops[2].marker == 4
  })
}

test "a half-planned walk is forgotten once it's saved or canceled, or its leader signs out" {
  play(() => {
    (_, (ana, _), editor) = (open_season(), invited("ana"), "{first_night}/new-walk")
    tab = half_planned(ana, editor)
    expect not tab.stored_keys(:unsent).is_empty()

    button = each("Save the walk", "Cancel", "Sign out")
    tab.click(button)
    if button == "Sign out" { sign_in_by_form(tab, "ana", "a-password") }
    tab.visit(editor)
    expect tab.value("Team") == "ana's team" and tab.count(css(".arrival")) == 2
    expect tab.stored_keys(:unsent).is_empty()
  })
}

// ## A night or a beach that changes under a new walk

// What's in the form's fields: the team, start, first marker and pace, and each stop and its rest.
fn entries(tab: BrowserTab) -> Text {
  var labels: List<Text> = ["Team", "Start time", "From marker", "Pace in km/h"]
  for stop in 1..=tab.count(css(".arrival")) {
    labels.extend(["Marker of stop {stop}", "Rest at stop {stop}"])
  }

  labels.map(label => tab.value(label)).join(" ")
}

fn begin_norte(leader: TestClient) -> BrowserTab {
  tab = leader.open_tab(first_night)
  tab.click("Plan a walk")
  tab.type("Team", "Norte")
  tab.type("Rest at stop 1", "15")
  wait(5s)
  tab
}

const norte_entries = "Norte 20:00 0 3.0 10 15 0 0"

type Meanwhile = stays | looks_elsewhere | reloads | closes_the_tab

test "a half-planned walk stays as it was when the night starts earlier and the beach grows" {
  play(() => {
    (coordinator, (ana, _)) = (open_evenings(), invited("ana"))
    var tab = begin_norte(ana)
    meanwhile = Meanwhile.all[each(0..Meanwhile.all.size)]
    if meanwhile is :looks_elsewhere { tab.click("Night Beach Patrols") }
    if meanwhile is :closes_the_tab { tab.close() }
    set_hours(coordinator, "19:00", "22:00")
    resurvey(coordinator, beach => { beach.last_marker = 20 })
    match meanwhile {
      :stays => {}
      :looks_elsewhere => tab.back()
      :reloads => tab.reload()
      :closes_the_tab => tab = ana.open_tab("{first_night}/new-walk")
    }

    expect entries(tab) == norte_entries
    tab.click("Save the walk")
    expect tab.is_visible("20:00–20:55 · 2.0 km at 3.0 km/h") and teams_on(ana, 1) == ["Norte"]
    tab.click("Plan a walk")
    expect entries(tab) == "ana's team 19:00 0 3.0 20 10 0 0"
  })
}

test "a half-planned walk that no longer suits the night or the beach is refused, and kept" {
  play(() => {
    (coordinator, (ana, _)) = (open_evenings(), invited("ana"))
    tab = begin_norte(ana)
    set_hours(coordinator, "21:00", "22:00")
    resurvey(coordinator, beach => { beach.last_marker = 8 })
    if each(false, true) { tab.reload() }
    tab.click("Save the walk")
    expect tab.is_visible("The markers run from 0 to 8.") and entries(tab) == norte_entries

    resurvey(coordinator, beach => { beach.last_marker = 10 })
    tab.click("Save the walk")
    expect tab.is_visible("This walk (20:00–20:55) misses the night's hours (21:00–22:00).")
    expect entries(tab) == norte_entries and teams_on(ana, 1).is_empty()
    tab.type("Start time", "21:00")
    tab.click("Save the walk")
    expect tab.is_visible("21:00–21:55 · 2.0 km at 3.0 km/h") and teams_on(ana, 1) == ["Norte"]
  })
}

test "a new walk's first values are those of when it opened, even with nothing typed" {
  play(() => {
    (coordinator, (ana, _)) = (open_evenings(), invited("ana"))
    tab = ana.open_tab("{first_night}/new-walk")
    set_hours(coordinator, "19:00", "22:00")
    resurvey(coordinator, beach => {
      beach.first_marker = 2
      beach.last_marker = 20
    })

    _ = ana.send(Server.account.rename(Edit.of("ana", "Anita")))
    wait(15s)
    expect entries(tab) == "ana's team 20:00 0 3.0 10 10 0 0"
    tab.click("Night Beach Patrols")
    tab.back()
    expect entries(tab) == "Anita's team 19:00 2 3.0 20 10 2 0"
  })
}

test "discarding work that was put back starts afresh, but undoing its last edit doesn't" {
  play(() => {
    (coordinator, (ana, _)) = (open_evenings(), invited("ana"))
    tab = ana.open_tab("{first_night}/new-walk")
    tab.click("Add a turn or a rest")
    set_hours(coordinator, "19:00", "22:00")
    tab.reload()
    (button, start) = each(("Discard", "19:00"), ("Remove stop 3", "20:00"))
    tab.click(button)
    wait(1s)
    expect entries(tab) == "ana's team {start} 0 3.0 10 10 0 0"
  })
}

test "two tabs each keep their own half-planned walk, begun before and after a change" {
  play(() => {
    (coordinator, (ana, _)) = (open_evenings(), invited("ana"))
    first = begin_norte(ana)
    set_hours(coordinator, "19:00", "22:00")
    second = ana.open_tab("{first_night}/new-walk")
    second.type("Team", "Sur")
    wait(5s)
    for tab in [first, second] { tab.reload() }
    expect entries(first) == norte_entries and entries(second) == "Sur 19:00 0 3.0 10 10 0 0"
  })
}

test "each night keeps its own half-planned walk, whatever is in its leader's name" {
  set_time_limit(2m)
  play(() => {
    (coordinator, ana) =
      (open_evenings(terms: evening_terms(limit: 60)), known_as(`A"b#c Mora`, "ana"))
    (first, second) = ("/nights/2027-03-01/new-walk", "/nights/2027-03-02/new-walk")
    tab = ana.open_tab("/")
    tab.visit(first)
    tab.type("Rest at stop 1", "15")
    tab.click("Night Beach Patrols")
    tab.visit(second)
    expect entries(tab) == `A"b#c's team 20:00 0 3.0 10 10 0 0`
    tab.type("Team", "Sur")
    tab.click("Night Beach Patrols")

    set_hours(coordinator, "19:00", "22:00")
    tab.visit(first)
    expect entries(tab) == `A"b#c's team 20:00 0 3.0 10 15 0 0`
    tab.click("Save the walk")
    expect entries_of(plan_for(ana, 1).walks[0].walk) == `A"b#c's team 20:00 0 3.0 10 15 0 0`
    tab.visit(second)
    expect entries(tab) == "Sur 20:00 0 3.0 10 10 0 0"
  })
}

type PlanningStep =
  | night_moves(u8)
  | beach_moves(u8)
  | types(u8)
  | adds_a_stop
  | removes_a_stop
  | comes_back
  | reloads

fn entries_of(walk: Walk) -> Text {
  start = clock.label(clock.minute_of(walk.start))
  stops = walk.stops.map(stop => "{stop.marker} {stop.rest}").join(" ")
  "{walk.team} {start} {walk.start_marker} {walk.pace} {stops}"
}

test "only its leader changes a new walk, and it's saved as it's shown or not at all" (
  steps: [PlanningStep; 12],
) {
  set_time_limit(5m)
  play(() => {
    (coordinator, (ana, _)) = (open_evenings(), invited("ana"))
    tab = begin_norte(ana)
    for step in steps {
      before = entries(tab)
      match step {
        :night_moves(n) => set_hours(coordinator, "{18 + n % 4}:00", "22:00")
        :beach_moves(n) => resurvey(coordinator, beach => {
          beach.first_marker = n % 2
          beach.last_marker = 8 + n % 7
        })
        :types(n) => {
          tab.type(["From marker", "Marker of stop 1", "Rest at stop 1"][n % 3], "{n % 11}")
          continue
        }
        :adds_a_stop => {
          tab.click("Add a turn or a rest")
          continue
        }
        :removes_a_stop => {
          if tab.count(css(".arrival")) > 1 { tab.click("Remove stop 1") }
          continue
        }
        :comes_back => {
          tab.click("Night Beach Patrols")
          tab.back()
        }
        :reloads => tab.reload()
      }

      expect entries(tab) == before
    }

    shown = entries(tab)
    tab.click("Save the walk")
    saved = plan_for(ana, 1).walks.first().map(planned => entries_of(planned.walk))
    expect (saved else entries(tab)) == shown
  })
}

// ## Drafts that are already on people's devices

// Opens an editor on a device that has stored a draft of this name, in which the team was retyped
// as Sur.
fn open_with_draft(leader: TestClient, editor: Str, name: Str, team: Str) -> BrowserTab {
  draft = `{"id":"earlier","place":"EDITOR#NAME","path":"EDITOR","key":"2027,3,1[]","presets":[],`
    + `"changes":[[["team"],"{\"kind\":\"text\",\"isOptional\":false,\"names\":[],\"parts\":[],`
    + `\"rowKey\":null,\"hasPassword\":false}",[0,"TEAM","TEAM",null,false,[]],`
    + `[0,"Sur","Sur",null,false,[]]]],"fields":{"team":[{"label":"Team","text":"Sur"}]},`
    + `"changedAt":1803891600331}`
  tab = leader.open_tab(first_night)
  filled_in = draft.replace("EDITOR", editor).replace("NAME", name).replace("TEAM", team)
  tab.store(:unsent, "stet-draft/earlier", filled_in)
  tab.visit(editor)
  tab
}

test "a half-planned walk that an earlier release kept is put back" {
  play(() => {
    (_, (ana, _)) = (open_evenings(), invited("ana"))
    tab = open_with_draft(ana, "{first_night}/new-walk", "walk", "ana's team")
    expect entries(tab) == "Sur 20:00 0 3.0 10 10 0 0"
  })
}

test "a stored draft whose name has a new walk's first values is put back with those" {
  play(() => {
    (_, (ana, _)) = (open_evenings(), invited("ana"))
    name = `walk {\"team\":\"ana's team\",\"start\":\"20:30:00\",\"start_marker\":0,\"pace\":3.0,`
      + `\"stops\":[{\"id\":1,\"marker\":8,\"rest\":10},{\"id\":2,\"marker\":0,\"rest\":0}]}`
    tab = open_with_draft(ana, "{first_night}/new-walk", name, "ana's team")
    expect entries(tab) == "Sur 20:30 0 3.0 8 10 0 0"
  })
}

test "a stored change to a saved walk is put back" {
  play(() => {
    (_, (ana, id)) = (open_evenings(), leading("ana", norte()))
    tab = open_with_draft(ana, "{first_night}/walks/{id}/edit", "walk", "Norte")
    expect entries(tab) == "Sur 20:50 0 3.0 5 0"
  })
}
