import calls { Edit }
import tasks
import test_tabs { css }
import server/scenarios { becomes_true, kill, start, wait }
import ../share/beach { Beach }
import ../share/samples { at, march, norte, north_walk, short_beach, short_night, south_walk, sur }
import ../share/terms { Terms }
import ../share/walk { Walk }
import ./helpers/plans { approve_day, is_approved, leading, plan_for }
import ./helpers/screens { figures, first_night }
import ./helpers/seasons { open_evenings, open_season, wait_until }
import ./main { play }
import ./survey
import ./walks

with scenarios

type Tweak = add | change | remove | hours | limit | beach | withdraw

test "any change removes that night's approval, and only the beach's reaches another night" {
  play(() => {
    (coordinator, (ana, id)) = (open_season(), leading("ana", north_walk()))
    _ = ana.send(Server.walks.add(march(2), north_walk()))
    for day in 1..=2 { approve_day(coordinator, day) }
    expect plan_for(ana, 1).approval?.by == "Coordinator"

    tweak = Tweak.all[each(0..Tweak.all.size)]
    (walk, terms, date) = (north_walk(), short_night(), march(1))
    match tweak {
      :add => _ = ana.send(Server.walks.add(date, south_walk()))
      :change =>
        _ = ana.send(Server.walks.change(date, id, Edit.of(walk, Walk { ..walk, team: "Norte" })))
      :remove => ana.send(Server.walks.remove(date, id, Seen.of(walk)))
      :hours => _ = coordinator.send(Server.nights.set_terms(date, Edit.of(terms, Terms {
        ..terms,
        ends: at("02:00"),
      })))
      :limit => _ = coordinator.send(Server.nights.set_terms(date, Edit.of(terms, Terms {
        ..terms,
        limit: 61,
      })))
      :beach => _ = coordinator.send(Server.survey.describe(Edit.of(short_beach, Beach {
        ..short_beach,
        spacing: 400,
      })))
      :withdraw => coordinator.send(Server.approvals.withdraw(Seen.of(plan_for(coordinator, 1))))
    }

    expect not is_approved(ana, 1)
    expect is_approved(ana, 2) == (tweak != :beach)
  })
}

test "an approval outlasts a save that changes nothing, a refused change and a restart" {
  play(() => {
    (coordinator, (ana, id)) = (open_season(), leading("ana", north_walk()))
    approve_day(coordinator, 1)
    _ = ana.send(Server.walks.change(march(1), id, Edit.of(north_walk(), north_walk())))
    _ = coordinator.send(Server.nights.set_terms(march(1), Edit.of(short_night(), short_night())))
    _ = coordinator.send(Server.survey.describe(Edit.of(short_beach, short_beach)))
    expect ana.send(Server.walks.add(march(1), north_walk())) fails _
    kill()
    start([])
    expect is_approved(ana, 1)
  })
}

test "a leader can't approve a night, or withdraw its approval" {
  play(() => {
    (coordinator, (ana, _)) = (open_season(), leading("ana", north_walk()))
    expect approve_day(ana, 1) fails e and e.kind is :forbidden
    approve_day(coordinator, 1)
    expect ana.send(Server.approvals.withdraw(Seen.of(plan_for(ana, 1)))) fails e
      and e.kind is :forbidden
  })
}

test "a night isn't approved if it's empty, has changed unseen or is over" {
  play(() => {
    (coordinator, (ana, _)) = (open_season(), leading("ana", north_walk()))
    expect approve_day(coordinator, 2) fails e and e.message == "There are no walks to approve yet."

    seen = Seen.of(plan_for(coordinator, 1))
    _ = ana.send(Server.walks.add(march(1), south_walk()))
    expect coordinator.send(Server.approvals.approve(seen)) fails e
      and e.message.contains("has changed since you saw it")

    wait_until("01:00")
    expect approve_day(coordinator, 1) fails e and e.message.contains("That night is over")
  })
}

test "nothing that a coordinator sends from what they saw approves a walk that has moved since" {
  play(() => {
    (coordinator, (ana, id), _) = (open_evenings(), leading("ana", norte()), leading("beto", sur()))
    seen = Seen.of(plan_for(coordinator, 1))
    _ = ana.send(Server.walks.change(march(1), id, Edit.of(norte(), norte(start: "21:30"))))
    for call in [Server.approvals.approve(seen), Server.approvals.withdraw(seen)] {
      expect coordinator.send(call) fails e and e.code == "changed_elsewhere"
    }

    expect not is_approved(coordinator, 1)
  })
}

test "if an approval races a change, the night ends up unapproved" {
  play(() => {
    (coordinator, (ana, _)) = (open_season(), leading("ana", north_walk()))
    seen = Seen.of(plan_for(coordinator, 1))
    _ = simulate(only: [], () => tasks.map_index(2, i => {
      if i == 0 {
        coordinator.post_call(Server.approvals.approve(seen))
      } else {
        ana.post_call(Server.walks.add(march(1), south_walk()))
      }
    }))

    expect plan_for(ana, 1).walks.size == 2 and not is_approved(ana, 1)
  })
}

test "a crash never leaves a change saved and the approval standing" {
  play(() => {
    (coordinator, (ana, _)) = (open_season(), leading("ana", north_walk()))
    approve_day(coordinator, 1)
    _ = simulate(() => ana.post_call(Server.walks.add(march(1), south_walk())))
    expect is_approved(ana, 1) == (plan_for(ana, 1).walks.size == 1)
  })
}

// ## Through the page

test "a coordinator is warned of gaps, approves, and sees a leader's change undo that"
    with test_tabs {
  play(() => {
    (coordinator, (ana, _)) = (open_season(), leading("ana", north_walk()))
    expect ana.open_tab(first_night).count(css("main > header button")) == 0

    tab = coordinator.open_tab(first_night)
    tab.click("Approve")
    expect tab.is_visible("4 markers would be over the limit, and the longest gap is 2 h.")
    tab.click("Approve anyway")
    expect tab.is_visible("Approved") and tab.is_visible("by Coordinator, March 1 at 03:00")

    _ = ana.send(Server.walks.add(march(1), south_walk()))
    expect becomes_true(15s, () => tab.is_visible("Needs approval"))
  })
}

test "a change that overtakes an approval isn't approved" with test_tabs {
  play(() => {
    (coordinator, (ana, _)) = (open_season(), leading("ana", north_walk()))
    tab = coordinator.open_tab(first_night)
    tab.click("Approve")
    tab.set_network(:late_request(2s))
    tab.click("Approve anyway")
    _ = ana.send(Server.walks.add(march(1), south_walk()))
    expect becomes_true(15s, () => tab.has_text(css("body"), "has changed since"))
    expect not is_approved(ana, 1)
  })
}

test "nor is one that arrives behind the warning" with test_tabs {
  play(() => {
    (coordinator, (ana, _)) = (open_season(), leading("ana", north_walk()))
    tab = coordinator.open_tab(first_night)
    tab.click("Approve")
    _ = ana.send(Server.walks.add(march(1), south_walk()))
    wait(15s)
    tab.click("Approve anyway")
    expect tab.has_text(css("body"), "has changed since") and not is_approved(ana, 1)
  })
}

test "a new limit redraws the night, and one within it is approved with no warning" with test_tabs {
  play(() => {
    (coordinator, _) = (open_season(), leading("ana", north_walk()))
    tab = coordinator.open_tab(first_night)
    tab.click("Settings")
    tab.click("Hours and limit")
    tab.type("Most minutes that a marker should go unvisited", "120")
    tab.click("Save")
    expect figures(tab)[2] == "0 of 5" and tab.count(css("rect.gap")) == 0
    tab.click("Approve")
    expect is_approved(coordinator, 1)
    tab.click("Withdraw approval")
    expect not is_approved(coordinator, 1)
  })
}
