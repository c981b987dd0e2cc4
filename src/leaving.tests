// What becomes of the walks of someone who is disabled or demoted.
import calls { Seen }
import tasks
import test_tabs { BrowserTab, css, role }
import server/scenarios { TestClient, wait }
import ../share/samples { march, norte, sur, walk_of }
import ./account
import ./approvals
import ./helpers/plans { approve_day, is_approved, plan_for, plan_on, teams_on }
import ./helpers/screens { figures }
import ./helpers/seasons { open_evenings, wait_until }
import ./helpers/users { invited }
import ./history
import ./main { play }
import ./people
import ./walks

with scenarios

test "a night that's under way loses a leaver's walk, and its approval" {
  play(() => {
    (coordinator, (ana, ana_id), (beto, _)) = (open_evenings(), invited("ana"), invited("beto"))
    plan_on(ana, norte(), [1])
    plan_on(beto, sur(), [1])
    approve_day(coordinator, 1)
    wait_until("20:55")  // Norte set out five minutes ago.
    coordinator.send(
      each(
        Server.people.set_disabled(ana_id, true, agreed: :however_many),
        Server.people.set_role(ana_id, :volunteer, agreed: :however_many),
      )
    )

    expect teams_on(beto, 1) == ["Sur"] and not is_approved(beto, 1)
  })
}

fn history_of(client: TestClient, day: Int) -> List<Text> {
  client.send(Server.history.recent(march(day))).map(entry => "{entry.who} {entry.what}")
}

test "each of their walks goes into its night's history, and no other night or walk is touched" {
  play(() => {
    (coordinator, (ana, ana_id)) = (open_evenings(), invited("ana"))
    plan_on(ana, norte(), [1, 2])
    plan_on(ana, sur(), [2])
    plan_on(coordinator, walk_of("Tarde", "21:00", 5, [(0, 0)]), [2, 3])
    for day in 1..=3 { approve_day(coordinator, day) }
    wait_until("22:00")  // March 1 has just ended.
    untouched = [1, 3].map(day => (plan_for(coordinator, day), history_of(coordinator, day)))

    (leaving, returning) = each(
      (
        Server.people.set_disabled(ana_id, true, agreed: :however_many),
        Server.people.set_disabled(ana_id, false),
      ),
      (
        Server.people.set_role(ana_id, :volunteer, agreed: :however_many),
        Server.people.set_role(ana_id, :leader),
      ),
      (
        Server.people.set_role(ana_id, :waiting, agreed: :however_many),
        Server.people.set_role(ana_id, :coordinator),
      ),
    )

    for call in [leaving, returning] {
      coordinator.send(call)
      expect teams_on(coordinator, 2) == ["Tarde"] and not is_approved(coordinator, 2)
      expect history_of(coordinator, 2)[..3] == [
        "Coordinator removed the walk for Sur",
        "Coordinator removed the walk for Norte",
        "Coordinator approved the night",
      ]
      expect [1, 3].map(day => (plan_for(coordinator, day), history_of(coordinator, day)))
        == untouched
    }
  })
}

test "a coordinator who is refused for leaving keeps their walks" {
  play(() => {
    (_, (ana, ana_id)) = (open_evenings(), invited("ana", :coordinator))
    plan_on(ana, norte(), [1])
    expect ana.send(
      each(
        Server.people.set_disabled(ana_id, true, agreed: :however_many),
        Server.people.set_role(ana_id, :volunteer, agreed: :however_many),
      )
    ) fails e and e.kind is :forbidden
    expect teams_on(ana, 1) == ["Norte"]
  })
}

test "a walk or an approval that races its leader's leaving doesn't outlast it" {
  play(() => {
    (coordinator, (ana, ana_id)) = (open_evenings(), invited("ana"))
    plan_on(ana, norte(), [1])
    seen = Seen.of(plan_for(coordinator, 1))
    leaving = each(
      Server.people.set_disabled(ana_id, true, agreed: :however_many),
      Server.people.set_role(ana_id, :volunteer, agreed: :however_many),
    )
    replies = simulate(only: [], () => tasks.map_index(3, i => match i {
      0 => coordinator.post_call(leaving)
      1 => ana.post_call(Server.walks.add(march(2), norte()))
      else => coordinator.post_call(Server.approvals.approve(seen))
    }))

    expect replies[0].status() == 200 and not is_approved(coordinator, 1)
    expect teams_on(coordinator, 1).is_empty() and teams_on(coordinator, 2).is_empty()
  })
}

test "a call that names no number removes no walk, and a refusal leaves them signed in" {
  play(() => {
    (coordinator, (ana, ana_id)) = (open_evenings(), invited("ana"))
    plan_on(ana, norte(), [1])
    expect coordinator.send(
      each(Server.people.set_disabled(ana_id, true), Server.people.set_role(ana_id, :volunteer))
    ) fails e and e.code == "more_walks"
    expect ana.send(Server.account.me()).may_lead and teams_on(ana, 1) == ["Norte"]
  })
}

test "if a new walk races an agreement to remove one, just one of them is saved" {
  play(() => {
    (coordinator, (ana, ana_id)) = (open_evenings(), invited("ana"))
    plan_on(ana, norte(), [1])
    replies = simulate(only: [], () => tasks.map_index(2, i => match i {
      0 => coordinator.post_call(Server.people.set_role(ana_id, :volunteer, agreed: :up_to(1)))
      else => ana.post_call(Server.walks.add(march(2), norte()))
    }))

    outcome = (replies[0].status(), replies[1].status(), count_walks(ana))
    expect outcome == (200, 403, 0) or outcome == (400, 200, 2)
  })
}

test "a crash never leaves someone demoted and a walk of theirs standing" {
  play(() => {
    (coordinator, (ana, ana_id)) = (open_evenings(), invited("ana"))
    plan_on(ana, norte(), [1, 2])
    _ = simulate(
      () => coordinator.post_call(Server.people.set_role(ana_id, :volunteer, agreed: :however_many))
    )
    leads = ana.send(Server.account.me()).may_lead
    for day in 1..=2 { expect teams_on(ana, day).is_empty() == not leads }
  })
}

// ## Through the page

fn choose(office: BrowserTab, choice: Str) {
  office.click("Change ana@example.com")
  office.click(css("[role^=menuitem]", text: choice))
}

fn is_told(office: BrowserTab, walks: Str) -> Bool {
  office.is_visible("{walks} will go for good. A night that loses a walk loses its approval too.")
}

test "a coordinator is told how many walks will go, cancels, and then accepts" with test_tabs {
  play(() => {
    (coordinator, (ana, _), (beto, _)) = (open_evenings(), invited("ana"), invited("beto"))
    plan_on(ana, norte(), [1, 2])
    plan_on(beto, sur(), [1, 2, 3])
    for day in 1..=3 { approve_day(coordinator, day) }
    wait_until("21:00", day: 2)
    before = [1, 2, 3].map(day => plan_for(coordinator, day))

    office = coordinator.open_tab("/people")
    choose(office, "Disable the account")
    expect is_told(office, "1 walk")
    office.click("Cancel")
    expect [1, 2, 3].map(day => plan_for(coordinator, day)) == before
    expect ana.send(Server.account.me()).may_lead

    choose(office, "Disable the account")
    office.click("Remove 1 walk")
    expect office.is_visible("Disabled")
    choose(office, "Enable the account")
    expect not office.is_visible("Disabled")
    expect plan_for(coordinator, 1) == before[0] and plan_for(coordinator, 3) == before[2]

    office.visit("/nights/2027-03-02")
    expect office.texts(css(".walk-card h3")) == ["Sur"] and office.is_visible("Needs approval")
    expect figures(office)[2] == "6 of 11"
    office.click("Recent changes")
    expect office.texts(css(".history div > span, .history .badge"))[..2]
      == ["Coordinator removed the walk for Norte", "Approval removed"]
  })
}

test "a coordinator's walks stay while they may lead, and go once they may not" with test_tabs {
  play(() => {
    (coordinator, (ana, _)) = (open_evenings(), invited("ana", :coordinator))
    office = coordinator.open_tab("/people")
    plan_on(ana, norte(), [1, 2, 3])
    choose(office, "Patrol leader")
    expect office.count(css("dialog[open]")) == 0
    expect ana.send(Server.account.me()).role is :leader
    for day in 1..=3 { expect teams_on(ana, day) == ["Norte"] }

    choose(office, "Volunteer")
    office.click("Cancel")
    expect ana.send(Server.account.me()).role is :leader

    choose(office, "Volunteer")
    expect office.is_visible("Make ana a volunteer?") and is_told(office, "3 walks")
    office.click("Remove 3 walks")
    for day in 1..=3 { expect teams_on(ana, day).is_empty() }
  })
}

test "nothing is asked about someone whose last night ended while the list was open"
    with test_tabs {
  play(() => {
    (coordinator, (ana, _)) = (open_evenings(), invited("ana"))
    plan_on(ana, norte(), [1])
    wait_until("21:58")
    office = coordinator.open_tab("/people")
    wait_until("22:00")
    (choice, badge) = each(("Volunteer", "Volunteer"), ("Disable the account", "Disabled"))
    choose(office, choice)
    expect office.texts(css("tbody .badge")).has(badge) and teams_on(coordinator, 1) == ["Norte"]
  })
}

// ## Walks that come or go while the question is up

table Leaving | choice: Str           | badge: Str {
  disabled    | "Disable the account" | "Disabled"
  demoted     | "Volunteer"           | "Volunteer"
}

fn has_left(office: BrowserTab, how: Leaving) -> Bool {
  office.texts(css("tbody .badge")).has(how.badge)
}

fn count_walks(client: TestClient) -> Int { [1, 2, 3].sum(day => teams_on(client, day).size) }

fn is_told_again(office: BrowserTab, walks: Str) -> Bool {
  office.is_visible(
    "Walks were added, so nothing has changed yet. {walks} will go for good, and any walks added meanwhile will go too. A night that loses a walk loses its approval too."
  )
}

test "if more walks would go than they were told of, a coordinator is asked once more"
    with test_tabs {
  play(() => {
    (coordinator, (ana, _), how) = (open_evenings(), invited("ana"), Leaving.all[each(0, 1)])
    id = ana.send(Server.walks.add(march(1), norte()))
    office = coordinator.open_tab("/people")
    choose(office, how.choice)
    expect is_told(office, "1 walk")
    ana.send(Server.walks.copy_to(march(1), id, Seen.of(norte()), [march(2), march(3)]))
    approve_day(coordinator, 1)
    wait(15s)
    office.click("Remove 1 walk")
    expect count_walks(coordinator) == 3 and is_told_again(office, "3 walks")

    if each(true, false) {
      office.click("Cancel")
      expect ana.send(Server.account.me()).role is :leader and not has_left(office, how)
      expect count_walks(ana) == 3 and is_approved(ana, 1)
    } else {
      plan_on(ana, sur(), [1])
      wait(15s)
      office.click("Remove 3 walks")
      expect has_left(office, how) and count_walks(coordinator) == 0
    }

    expect office.count(css("dialog[open]")) == 0 and office.texts(role(:alert)).join("") == ""
  })
}

test "a walk that's added just after none were counted is asked about" with test_tabs {
  play(() => {
    (coordinator, (ana, _), how) = (open_evenings(), invited("ana"), Leaving.all[each(0, 1)])
    office = coordinator.open_tab("/people")
    office.set_network(:late_request(1s))
    choose(office, how.choice)
    plan_on(ana, norte(), [1])
    wait(5s)
    expect count_walks(coordinator) == 1 and not has_left(office, how)
    expect is_told_again(office, "1 walk")
  })
}

test "if fewer walks would go, there's no second question" with test_tabs {
  play(() => {
    (coordinator, (ana, _)) = (open_evenings(), invited("ana"))
    id = ana.send(Server.walks.add(march(1), norte()))
    plan_on(ana, norte(), [2, 3])
    office = coordinator.open_tab("/people")
    choose(office, "Disable the account")
    ana.send(Server.walks.remove(march(1), id, Seen.of(norte())))
    office.click("Remove 3 walks")
    expect has_left(office, :disabled) and count_walks(coordinator) == 0
    expect office.count(css("dialog[open]")) == 0
  })
}
