import tasks
import unicode
import server/saved_state
import server/scenarios { anonymous, kill, start }
import ../share/samples {
  at, march, norte, north_walk, short_beach, short_night, south_walk, sur, walk_of,
}
import ../share/terms { Terms }
import ./helpers/plans { approve_day, is_approved, leading, plan_for, teams_on }
import ./helpers/seasons { open_evenings, open_season, wait_until }
import ./helpers/users { invited, joined }
import ./main { play }
import ./nights
import ./people
import ./survey

with scenarios

test "a leader plans a walk, changes it and removes it" {
  play(() => {
    (coordinator, (ana, id)) = (open_season(), leading("ana", north_walk()))
    expect teams_on(coordinator, 1) == ["North"] and teams_on(coordinator, 2).is_empty()

    slower = Walk { ..north_walk(), pace: 2.5 }
    _ = ana.send(Server.walks.change(march(1), id, Edit.of(north_walk(), slower)))
    expect plan_for(coordinator, 1).walks[0].walk == slower

    expect coordinator.send(Server.nights.cancel(march(1))) fails e
      and e.message == "Remove this night's walks before you cancel it."
    ana.send(Server.walks.remove(march(1), id, Seen.of(slower)))
    coordinator.send(Server.nights.cancel(march(1)))
  })
}

test "only its leader changes a walk, and only they or a coordinator remove it" {
  play(() => {
    (coordinator, (ana, id)) = (open_season(), leading("ana", north_walk()))
    changing = Server.walks.change(march(1), id, Edit.of(north_walk(), south_walk()))
    removing = Server.walks.remove(march(1), id, Seen.of(north_walk()))
    for other in [invited("beto").0, invited("vera", :volunteer).0] {
      offered = copy plan_for(other, 1).walks[0]
      expect not offered.may_change and not offered.may_remove
      expect other.send(changing) fails e and e.kind is :forbidden
      expect other.send(removing) fails e and e.kind is :forbidden
    }

    expect not plan_for(coordinator, 1).walks[0].may_change
    expect coordinator.send(changing) fails e
      and e.message == "Only its own leader can change a walk."
    coordinator.send(removing)
    expect ana.send(changing) fails e and e.message == "That walk has been removed."
  })
}

test "volunteers, newcomers, visitors and former leaders can't plan" {
  play(() => {
    (coordinator, (ana, ana_id)) = (open_season(), invited("ana"))
    adding = Server.walks.add(march(1), north_walk())
    expect anonymous().send(adding) fails e and e.kind is :signed_out
    expect joined("mal").send(adding) fails e and e.kind is :forbidden

    id = ana.send(adding)
    coordinator.send(Server.people.set_role(ana_id, :volunteer, agreed: :up_to(1)))
    expect ana.send(Server.walks.add(march(2), north_walk())) fails e and e.kind is :forbidden
    expect ana.send(Server.walks.remove(march(1), id, Seen.of(north_walk()))) fails e
      and e.kind is :forbidden
  })
}

test "a disabled leader can't see or change a plan" {
  play(() => {
    (coordinator, (ana, ana_id)) = (open_season(), invited("ana"))
    id = ana.send(Server.walks.add(march(1), north_walk()))
    coordinator.send(Server.people.set_disabled(ana_id, true, agreed: :up_to(1)))
    expect plan_for(ana, 1) fails e and e.kind is :signed_out
    expect ana.send(Server.walks.remove(march(1), id, Seen.of(north_walk()))) fails e
      and e.kind is :signed_out
  })
}

test "a walk whose leader an earlier release demoted stays, and only a coordinator can remove it" {
  var db = State {}
  db.nights.insert(march(1), Night { beach: short_beach, terms: short_night() })
  db.walks.insert((march(1), "first"), Private("ana", north_walk()))
  now = clock.moment(march(1), 0)
  var as_ana = saved_state.fake_tx("ana", now, Role.volunteer.rank)
  offered = copy (nights.plan_of(db, access.editor(as_ana), march(1), now) else never).walks[0]
  expect not offered.may_change and not offered.may_remove
  expect remove(edit db, edit as_ana, march(1), "first", Seen.of(north_walk())) fails _

  var as_marta = saved_state.fake_tx("marta", now, Role.coordinator.rank)
  remove_coming(edit db, edit as_marta, "beto", :up_to(0))
  expect db.walks.size() == 1
  remove(edit db, edit as_marta, march(1), "first", Seen.of(north_walk()))
  expect db.walks.size() == 0
}

test "a walk can't be renamed for a team that has one already" {
  play(() => {
    (_, _, (beto, id)) =
      (open_season(), leading("ana", north_walk()), leading("beto", south_walk()))
    renaming = Edit.of(south_walk(), Walk { ..south_walk(), team: "NORTH" })
    expect beto.send(Server.walks.change(march(1), id, renaming)) fails e
      and e.message == "North already has a walk that night."
  })
}

test "a walk that can't be right is refused, with the reason" {
  play(() => {
    (_, (ana, _)) = (open_season(), leading("ana", north_walk()))
    stop = south_walk().stops[0]
    for (wrong, reason) in [
      (walk_of("South", "23:00", 1, []), "A walk needs from 1 to 40 stops."),
      (walk_of("South", "23:00", 1, List.filled(41, (1, 1))), "A walk needs from 1 to 40 stops."),
      (walk_of("South", "23:00", 0, [(5, 0)]), "The markers run from 1 to 5."),
      (walk_of("South", "23:00", 1, [(6, 0)]), "The markers run from 1 to 5."),
      (
        walk_of("South", "11:00", 1, [(5, 0)]),
        "This walk (11:00–11:40) misses the night's hours (23:00–01:00).",
      ),
      (
        walk_of("South", "23:00", 1, [(5, 600), (1, 600)]),
        "This walk would run past noon. Check its pace and its rests.",
      ),
      (walk_of(" north ", "23:00", 1, [(5, 0)]), "North already has a walk that night."),
      (Walk { ..south_walk(), stops: [stop, stop] }, "A stop is listed twice."),
    ] {
      expect ana.send(Server.walks.add(march(1), wrong)) fails e and e.message == reason
    }
  })
}

test "a walk isn't changed or removed from a screen that's out of date" {
  play(() => {
    (coordinator, (ana, id)) = (open_season(), leading("ana", north_walk()))
    changing = Server.walks.change(march(1), id, Edit.of(north_walk(), Walk {
      ..north_walk(),
      start: at("23:10"),
    }))

    _ = ana.send(changing)
    expect ana.send(Server.walks.change(march(1), id, Edit.of(north_walk(), south_walk()))) fails e
      and e.code == "changed_elsewhere"
    expect coordinator.send(Server.walks.remove(march(1), id, Seen.of(north_walk()))) fails e
      and e.code == "changed_elsewhere"
  })
}

test "the walks of a night that's over stay as they were" {
  play(() => {
    (_, (ana, id)) = (open_season(), leading("ana", north_walk()))
    wait_until("01:00")
    expect not plan_for(ana, 1).walks[0].may_change and not plan_for(ana, 1).walks[0].may_remove
    expect ana.send(Server.walks.add(march(1), south_walk())) fails e and e.kind is :forbidden
    expect ana.send(Server.walks.change(march(1), id, Edit.of(north_walk(), south_walk()))) fails e
      and e.kind is :forbidden
    expect ana.send(Server.walks.remove(march(1), id, Seen.of(north_walk()))) fails e
      and e.kind is :forbidden
  })
}

test "the beach can't lose a marker that a coming walk goes to" {
  play(() => {
    (coordinator, _) = (open_season(), leading("ana", north_walk()))
    shorter = Beach { ..short_beach, last_marker: 4 }
    expect coordinator.send(Server.survey.describe(Edit.of(short_beach, shorter))) fails e
      and e.message == "North walks beyond those markers on March 1. That walk has to change first."
  })
}

test "a night's hours can't change so that one of its walks misses them" {
  play(() => {
    (coordinator, _, _) =
      (open_season(), leading("ana", north_walk()), leading("beto", south_walk()))
    for (team, terms) in [
      ("South", Terms { ..short_night(), ends: at("23:30") }),
      ("South", Terms { ..short_night(), ends: at("23:50") }),
      ("North", Terms { ..short_night(), starts: at("00:00") }),
    ] {
      setting = Server.nights.set_terms(march(1), Edit.of(short_night(), terms))
      reason = "{team} would miss the night's hours on March 1. That walk has to change first."
      expect coordinator.send(setting) fails e and e.message == reason
    }

    // A minute in common is enough.
    brief = Terms { ..short_night(), ends: at("23:51") }
    _ = coordinator.send(Server.nights.set_terms(march(1), Edit.of(short_night(), brief)))
    expect plan_for(coordinator, 1).terms == brief
  })
}

test "the spacing can't change so that a coming walk runs past noon, or misses its night" {
  play(() => {
    coordinator = open_season()
    crawl = Walk { ..walk_of("Slow", "20:30", 1, [(5, 0), (1, 0)]), pace: 0.5 }
    _ = coordinator.send(Server.walks.add(march(2), crawl))
    for (spacing, problem) in [(1_000, "walk past noon"), (50, "miss the night's hours")] {
      describing = Server.survey.describe(Edit.of(short_beach, Beach { ..short_beach, spacing }))
      expect coordinator.send(describing) fails e
        and e.message == "Slow would {problem} on March 2. That walk has to change first."
      expect plan_for(coordinator, 1).beach == short_beach
    }

    wait_until("03:00", day: 2)
    wider = Beach { ..short_beach, spacing: 1_000 }
    _ = coordinator.send(Server.survey.describe(Edit.of(short_beach, wider)))
    expect [2, 3].map(day => plan_for(coordinator, day).beach.spacing) == [500, 1_000]
  })
}

test "if a late walk races an earlier end to its night, just one of them is saved" {
  play(() => {
    coordinator = open_season()
    early = Terms { ..short_night(), ends: at("23:30") }
    _ = simulate(only: [], () => tasks.map_index(2, i => {
      if i == 0 {
        coordinator.post_call(Server.nights.set_terms(march(1), Edit.of(short_night(), early)))
      } else {
        coordinator.post_call(Server.walks.add(march(1), south_walk()))
      }
    }))

    plan = plan_for(coordinator, 1)
    expect plan.walks.is_empty() == (plan.terms == early)
  })
}

test "of three leaders who race for a night's last two places, two succeed" {
  play(() => {
    coordinator = open_season()
    for i in 1..=10 {
      _ = coordinator.send(Server.walks.add(march(1), Walk { ..north_walk(), team: "Early {i}" }))
    }

    leaders = ["ana", "beto", "cruz"].map(name => invited(name).0)
    replies = simulate(only: [], () => tasks.map_index(3, i => {
      leaders[i].post_call(Server.walks.add(march(1), Walk { ..north_walk(), team: "Late {i}" }))
    }))

    expect replies.count(reply => reply.status() == 200) == 2
      and teams_on(coordinator, 1).size == 12
  })
}

test "a walk is added once, even if it's sent again after a restart" {
  play(() => {
    (_, (ana, _)) = (open_season(), invited("ana"))
    same_call = ana.with_header("idempotency-key", "first-walk")
    id = same_call.send(Server.walks.add(march(1), north_walk()))
    kill()
    start([])
    expect same_call.send(Server.walks.add(march(1), north_walk())) == id
    expect teams_on(ana, 1) == ["North"]
  })
}

test "a walk is copied to all the chosen nights or to none, and only by its leader" {
  play(() => {
    (coordinator, (ana, id)) = (open_season(), leading("ana", north_walk()))
    copying = Server.walks.copy_to(march(1), id, Seen.of(north_walk()), [march(2), march(3)])
    expect coordinator.send(copying) fails e and e.kind is :forbidden

    _ = coordinator.send(Server.walks.add(march(3), north_walk()))
    expect ana.send(copying) fails e
      and e.message == "Nothing was copied. March 3: North already has a walk that night."
    expect teams_on(ana, 2).is_empty()
    expect ana.send(Server.walks.nights_without("North")).map(night => night.date) == [march(2)]
  })
}

test "a walk isn't copied to a night twice, or to one that's closed or has other hours" {
  play(() => {
    (coordinator, (ana, id)) = (open_season(), leading("ana", north_walk()))
    _ = coordinator.send(Server.nights.open(march(4), 1, Terms {
      ..short_night(),
      starts: at("00:30"),
    }))

    for (day, reason) in [
      (2, "North already has a walk that night."),
      (4, "This walk (23:00–00:00) misses the night's hours (00:30–01:00)."),
      (5, "That night isn't open."),
    ] {
      copying = Server.walks.copy_to(march(1), id, Seen.of(north_walk()), [march(2), march(day)])
      expect ana.send(copying) fails e and e.message == "Nothing was copied. March {day}: {reason}"
      expect teams_on(ana, 2).is_empty()
    }
  })
}

test "free nights aren't looked up for a name that no team could have" {
  play(() => {
    (_, (vera, _)) = (open_season(), invited("vera", :volunteer))
    for (letters, status) in [(30, 200), (31, 400), (30_000, 400)] {
      reply = vera.post("/_calls/walks/nights_without", "\{\"team\":\"{"É".repeat(letters)}\"}")
      expect reply.status() == status
    }
  })
}

test "an extra space doesn't give a team a second walk" {
  play(() => {
    (_, (ana, _)) = (open_season(), leading("ana", Walk { ..north_walk(), team: "Las Baulas" }))
    again = Walk { ..south_walk(), team: "Las  Baulas" }
    expect ana.send(Server.walks.add(march(1), again)) fails e
      and e.message == "Las Baulas already has a walk that night."
  })
}

// ## Names that read the same

const spaces: [Str] = [" ", "  ", "\t", "\n", "\u{a0}", "\u{2009}", " \u{200b} "]
const unseen: [Str] = ["", "\u{ad}", "\u{200b}", "\u{200e}", "\u{2060}", "\u{feff}"]

// Writes `name` in another way that a reader would take for the same, apart from its case.
fn respelled(name: Str, choices: [u8; 8]) -> Text {
  var spelling = "", i = 0
  for letter in name.chars {
    choice = Int(choices[i])
    hidden = unseen[choice % unseen.size]
    spelling.add(hidden)
    spelling.add(match letter {
      ' ' => spaces[choice % spaces.size]
      'í' if choice % 5 < 3 => "i{hidden}\u{301}"
      else => if choice < 128 { "{letter}" } else { unicode.upper("{letter}") }
    })

    i += 1
  }

  spelling
}

test "a team is found by every name that reads as its own, and by no other" (
  saved_as: [u8; 8],
  asked_as: [u8; 8],
) {
  names: [Str] = ["Río Sur", "RíoSur", "Rio Sur", "Río Su", "Río S ur"]
  viewer = access.editor(saved_state.fake_tx("ana", Moment.epoch(), 2))
  for saved in names {
    var db = State {}
    walk = Walk { ..north_walk(), team: respelled(saved, saved_as) }
    db.walks.insert((march(1), "first"), Private("ana", walk))
    for asked in names {
      found = walk_of_team(db, viewer, march(1), respelled(asked, asked_as))
      expect (found is not none) == (asked == saved)
    }
  }
}

// ## Names that can't be seen

const blank_refusal = "Enter a name of up to 30 characters."

test "a team's name that can't be seen is refused, and the night keeps its approval" {
  play(() => {
    (coordinator, (ana, id)) = (open_evenings(), leading("ana", norte()))
    approve_day(coordinator, 1)
    walk = Walk { ..sur(), team: each("\u{ad}", "\u{3164}", "\u{200e} \u{fe0f}") }
    expect ana.send(Server.walks.add(march(1), walk)) fails e and e.message == blank_refusal
    expect ana.send(Server.walks.change(march(1), id, Edit.of(norte(), walk))) fails e
      and e.message == blank_refusal
    expect is_approved(ana, 1)

    _ = ana.send(Server.walks.add(march(1), Walk { ..sur(), team: "Sur\u{ad}" }))
    expect teams_on(ana, 1) == ["Norte", "Sur\u{ad}"]
  })
}

test "an invisible name that an earlier release saved can be removed or renamed, but not copied" {
  var db = State {}, tx = saved_state.fake_tx("ana", clock.moment(march(1), 0), Role.leader.rank)
  nameless = Walk { ..north_walk(), team: "\u{ad}" }
  for day in 1..=2 {
    db.nights.insert(march(day), Night { beach: short_beach, terms: short_night() })
  }

  db.walks.insert((march(1), "first"), Private("ana", nameless))
  expect copy_to(edit db, edit tx, march(1), "first", Seen.of(nameless), [march(2)]) fails _
  if each(true, false) {
    remove(edit db, edit tx, march(1), "first", Seen.of(nameless))
  } else {
    _ = change(edit db, edit tx, march(1), "first", Edit.of(nameless, north_walk()))
  }
}
