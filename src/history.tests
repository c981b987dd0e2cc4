import calls { Edit, Seen }
import test_tabs { css }
import server/saved_state
import server/scenarios
import ../share/samples { at, march, north_walk, short_night }
import ../share/terms { Terms }
import ../share/walk { Walk }
import ./helpers/plans { approve_day, leading }
import ./helpers/screens { first_night }
import ./helpers/seasons { open_season, wait_until }
import ./main { play }
import ./nights
import ./state { put_events }
import ./walks

with scenarios

test "the history says who did what, and which change ended the approval" with test_tabs {
  play(() => {
    (coordinator, (ana, id)) = (open_season(), leading("ana", north_walk()))
    _ = ana.send(Server.walks.add(march(2), north_walk()))
    approve_day(coordinator, 1)
    wait_until("15:00")
    later = Walk { ..north_walk(), start: at("23:20") }
    slower = Walk { ..north_walk(), pace: 2.0 }
    _ = ana.send(Server.walks.change(march(1), id, Edit.of(north_walk(), later)))
    _ = ana.send(Server.walks.change(march(1), id, Edit.of(later, slower)))
    coordinator.send(Server.walks.remove(march(1), id, Seen.of(slower)))

    tab = ana.open_tab(first_night)
    tab.click("Recent changes")
    expect tab.texts(css(".history div > span, .history .badge")) == [
      "Coordinator removed the walk for North",
      "ana changed the walk for North",
      "ana moved the start for North from 23:00 to 23:20",
      "Approval removed",
      "Coordinator approved the night",
      "ana planned a walk for North",
    ]
    expect tab.texts(css(".history small"))[2..4] == ["March 1 at 15:00", "March 1 at 03:00"]
  })
}

test "a night that's canceled and opened again starts with no history" {
  play(() => {
    coordinator = open_season()
    strict = Terms { ..short_night(), limit: 45 }
    _ = coordinator.send(Server.nights.set_terms(march(1), Edit.of(short_night(), strict)))
    expect coordinator.send(Server.history.recent(march(1)))[0].what
      == "set the night to 23:00–01:00, with a limit of 45 min"

    coordinator.send(Server.nights.cancel(march(1)))
    _ = coordinator.send(Server.nights.open(march(1), 1, strict))
    expect coordinator.send(Server.history.recent(march(1))).is_empty()
  })
}

test "a night shows just its latest 100 changes" {
  set_time_limit(2m)
  play(() => {
    coordinator = open_season()
    var terms = short_night()
    for limit in 1..=101 {
      change = Edit.of(terms, Terms { ..terms, limit })
      terms = coordinator.send(Server.nights.set_terms(march(1), change))
    }

    entries = coordinator.send(Server.history.recent(march(1)))
    expect entries.size == 100
    expect entries[0].what.ends_with("of 1 h 41 min") and entries[99].what.ends_with("of 2 min")
  })
}

test "a night keeps no more changes than it shows, and its neighbors keep theirs" {
  var db = State {}, tx = saved_state.fake_tx("ana", Moment.epoch(), 2)
  for day in [1, 3] { db.note_change(edit tx, march(day), :added("North")) }
  for _ in 0..150 { db.note_change(edit tx, march(2), :changed("North")) }
  expect [1, 2, 3].map(day => db.events.count_under(march(day))) == [1, 100, 1]
}

test "a longer history that an earlier release left is cut down at the night's next change" {
  var db = State {}, tx = saved_state.fake_tx("ana", Moment.epoch(), 2)
  put_events(edit db, 1, 150, "ana")
  db.note_change(edit tx, march(1), :added("South"))
  expect db.events.count_under(march(1)) == 100
}
