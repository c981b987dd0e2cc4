import calls { Edit, Seen }
import server/access_test { Customer }
import server/scenarios { TestClient, anonymous }
import server/two_worlds
import ../share/samples { at, march, north_walk, short_beach, short_night, turtle_at }
import ../share/terms { Terms }
import ../share/walk { Walk }
import ./approvals
import ./helpers/plans { approve_day, plan_for }
import ./helpers/seasons { open_season }
import ./helpers/users { as_coordinator, invited, joined }
import ./main { play }
import ./nights { Plan }
import ./people
import ./reset
import ./survey
import ./turtles
import ./walks

// This finds each export by itself, and fails if one lets a leader change another's walk, or lets
// a role do more than it should. The plans are meant to be read by the whole project.
test "each route keeps users apart" with scenarios {
  set_time_limit(5m)
  access_test.run(play_on_beach, set_up_users, [
    :shared("/_calls/account/join"),
    :shared("/_calls/reset/*"),
    :shared("/_calls/calendar/*"),
    :shared("/_calls/history/recent"),
    :shared("/_calls/nights/plan"),
    :shared("/_calls/survey/current"),
    :shared("/_calls/walks/nights_without"),

    // A night isn't any one leader's, and a team's name is just text.
    :shared_input("/_calls/walks/add", "date"),
    :shared_input("/_calls/walks/add /_calls/walks/change", "team"),
  ])
}

// These two play a scene twice, changing only a secret, and fail if any route then sends an
// outsider something different.
test "someone who hasn't been let in can't tell that anything is planned" with scenarios {
  set_time_limit(5m)
  two_worlds.run(play, worlds => {
    (coordinator, newcomer) = (as_coordinator(), joined("mal"))

    // Someone who is sent back to wait still has the session that they had as a leader.
    (former, former_id) = invited("ana")
    coordinator.send(Server.people.set_role(former_id, :waiting))
    _ = worlds.secretly(owner: coordinator, outsiders: [newcomer, former, anonymous()], () => {
      added = open_season().post_call(Server.walks.add(march(1), north_walk()))
      approve_day(coordinator, 1)
      added
    })

    for outsider in [newcomer, former] { expect probe(outsider).all(status => status == 403) }
    for outsider in [newcomer, former, anonymous()] {
      expect outsider.send(Server.reset.set_password("a-guess", "a-password")) fails e
        and e.kind is :invalid
    }
  })
}

test "only a coordinator can tell what a member's email address is" with scenarios {
  set_time_limit(5m)
  two_worlds.run(play, worlds => {
    (admin, (ana, _), (bo, _)) = (as_coordinator(), invited("ana"), invited("bo", :volunteer))
    _ = worlds.secretly_either(
      owner: admin,
      outsiders: [ana, bo, anonymous()],
      () => admin.post_call(Server.people.invite("Ann", "ann@example.com", :volunteer)),
      () => admin.post_call(Server.people.invite("Ann", "amy@example.com", :volunteer)),
    )

    _ = probe(ana)
    expect probe(bo).all(status => status == 403)
  })
}

// Makes the calls whose arguments two_worlds can't make up, and returns their statuses.
fn probe(outsider: TestClient) -> List<Int> {
  (date, walk, terms) = (march(1), north_walk(), short_night())
  guess = Plan { date, beach: short_beach, terms, walks: [], approval: none, has_ended: false }
  turtle = turtle_at(2, "23:10", 5)
  replies = [
    outsider.post_call(Server.nights.open(date, 1, terms)),
    outsider.post_call(Server.nights.set_terms(date, Edit.of(terms, terms))),
    outsider.post_call(Server.approvals.approve(Seen.of(guess))),
    outsider.post_call(Server.approvals.withdraw(Seen.of(guess))),
    outsider.post_call(Server.walks.add(date, walk)),
    outsider.post_call(Server.walks.change(date, "any", Edit.of(walk, walk))),
    outsider.post_call(Server.walks.copy_to(date, "any", Seen.of(walk), [march(2)])),
    outsider.post_call(Server.walks.remove(date, "any", Seen.of(walk))),
    outsider.post_call(Server.turtles.report(date, "any", turtle)),
    outsider.post_call(Server.turtles.correct(date, "any", Seen.of(turtle), 9)),
    outsider.post_call(Server.turtles.withdraw(date, "any", Seen.of(turtle))),
  ]
  replies.map(reply => reply.status())
}

// The two leaders share a beach, which can be described for the first time only once.
fn play_on_beach(scene: fn()) {
  play(() => {
    _ = as_coordinator().send(Server.survey.describe(Edit.of(none, short_beach)))
    scene()
  })
}

// This is called for each of two leaders, on one server.
fn set_up_users(name: Str) -> Customer {
  ((leader, _), signed_out, coordinator) = (invited(name), joined("old-{name}"), as_coordinator())
  expect signed_out.post("/_calls/sign_out", "").status() == 204
  (leaver, leaver_id) = invited("left-{name}")
  (newcomer, (volunteer, volunteer_id)) =
    (joined("new-{name}"), invited("helper-{name}", :volunteer))

  // The test fills a night with walks as it tries things, so each leader starts on their own.
  day = if name == access_test.names[0] { 10 } else { 20 }
  plan_some_nights(coordinator, leader, name, day)
  meet_some_turtles(coordinator, leader, name)
  _ = leaver.send(Server.walks.add(march(day), Walk { ..north_walk(), team: "left-{name}" }))
  _ = coordinator.send(Server.people.count_coming_walks(leaver_id))
  coordinator.send(Server.people.set_role(volunteer_id, :volunteer, agreed: :however_many))
  Customer {
    people: [leader],
    staff: [copy coordinator],
    staff_only: [
      "/_calls/approvals/*",
      "/_calls/nights/* except /_calls/nights/plan",
      "/_calls/people/*",
      "/_calls/survey/describe",
    ],
    refused: [
      (signed_out, "/_calls/account/me"),
      (newcomer, not_for_newcomers),
      (volunteer, "/_calls/turtles/* /_calls/walks/* except /_calls/walks/nights_without"),
    ],
    leavers: [
      (
        leaver,
        coordinator.new_call(Server.people.set_disabled(leaver_id, true, agreed: :however_many)),
      ),
    ],
  }
}

// Shows the test a call that works for each export.
fn plan_some_nights(coordinator: TestClient, leader: TestClient, name: Str, day: Int) {
  (date, terms, walk) = (march(day), short_night(), Walk { ..north_walk(), team: name })
  _ = coordinator.send(Server.survey.describe(Edit.of(short_beach, short_beach)))
  _ = coordinator.send(Server.nights.open(date, 4, terms))
  _ = coordinator.send(Server.nights.set_terms(date, Edit.of(terms, terms)))
  coordinator.send(Server.nights.cancel(march(day + 3)))

  spare = leader.send(Server.walks.add(date, walk))
  leader.send(Server.walks.remove(date, spare, Seen.of(walk)))
  id = leader.send(Server.walks.add(date, walk))
  _ = leader.send(Server.walks.change(date, id, Edit.of(walk, walk)))
  leader.send(Server.walks.copy_to(date, id, Seen.of(walk), [march(day + 1), march(day + 2)]))
  approve_day(coordinator, day)
  coordinator.send(Server.approvals.withdraw(Seen.of(plan_for(coordinator, day))))
}

// A scene starts at 03:00, when the night before March 1 can still be under way.
fn meet_some_turtles(coordinator: TestClient, leader: TestClient, name: Str) {
  date = march(1).plus_days(-1) else never
  _ = coordinator.send(Server.nights.open(date, 1, Terms { ..short_night(), ends: at("11:00") }))
  id = leader.send(Server.walks.add(date, Walk { ..north_walk(), team: name }))
  (first, second) = (turtle_at(2, "23:10", 5), turtle_at(3, "23:25", 5))
  for turtle in [first, second] { leader.send(Server.turtles.report(date, id, turtle)) }
  leader.send(Server.turtles.withdraw(date, id, Seen.of(second)))
  leader.send(Server.turtles.correct(date, id, Seen.of(first), first.minutes))
}

// What a role may use comes after `except`, so that a route that's added later is refused too.
const not_for_newcomers =
  "/_calls/* except /_calls/account/* /_calls/reset/* /_calls/session /_calls/sign_out"
