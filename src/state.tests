// These tests break each rule on purpose. The mutations never do, so nothing else would notice if a
// rule were weakened or removed.
import ../share/beach { Landmark }
import ../share/clock
import ../share/samples {
  at, march, north_walk, short_beach, short_night, south_walk, turtle_at, walk_of,
}
import ./nights { check_walks_still_fit }

// Marta is the coordinator, Ana and Beto are leaders, and Vera is a volunteer.
table role_of(user_id: Str) -> Role {
  "marta" => :coordinator
  "vera"  => :volunteer
  else    => :leader
}

fn plain_night() -> Night { Night { beach: short_beach, terms: short_night() } }

fn approved_by(coordinator_id: Str) -> Night {
  Night { ..plain_night(), approval: Approval { coordinator_id, at: clock.moment(march(2), 0) } }
}

// It's noon on March 2, so the first of these nights is over.
fn sample_state() -> State {
  var sample = State {}
  for day in 1..=3 { sample.nights.insert(march(day), plain_night()) }
  sample.nights.insert(march(5), approved_by("marta"))
  for day in [1, 2, 5] {
    sample.walks.insert((march(day), "first"), Private("ana", north_walk()))
  }

  sample.walks.insert((march(5), "from when she led"), Private("vera", south_walk()))
  for (day, start) in [(6, "22:30"), (7, "02:00")] {
    sample.nights.insert(march(day), plain_night())
    walk = Walk { ..north_walk(), start: at(start) }
    sample.walks.insert((march(day), "first"), Private("ana", walk))
  }

  // On March 8, Ana's team has met two turtles, and so has one whose walk was removed.
  sample.nights.insert(march(8), approved_by("marta"))
  sample.walks.insert((march(8), "first"), Private("ana", north_walk()))
  for id in ["first", "removed"] { put_turtles(edit sample, 8, id, two_turtles()) }

  put_events(edit sample, 2, 1, "ana")
  sample
}

// Returns the rule that stops `user_id` from making this edit, if any.
fn broken_rule(user_id: Str, make_edit: fn(edit State)) -> Text? {
  before = sample_state()
  var after = copy before
  var tx = saved_state.fake_tx(user_id, clock.moment(march(2), 0), role_of(user_id).rank)
  make_edit(edit after)
  saved_state.run_rules(before, after, edit tx)
  tx.broken_rule.map(rule => Text(rule.text()))
}

test "names" {
  expect broken_rule(each("ana", "marta"), db => db.names.put("ana", "Ana")) is none
  expect broken_rule("beto", db => db.names.put("ana", "Ana"))
    == "only a coordinator can set someone else's name"
}

test "the beach" {
  expect broken_rule("marta", db => { db.beach = short_beach }) is none
  expect broken_rule("ana", db => { db.beach = short_beach })
    == "only a coordinator can describe the beach"
}

test "a night's settings" {
  rule = "only a coordinator can open, set or cancel a night"
  looser = Night { ..plain_night(), terms: Terms { ..short_night(), limit: 600 } }
  longer = Night { ..plain_night(), beach: Beach { ..short_beach, last_marker: 9 } }
  for (day, night) in [(4, plain_night()), (3, looser), (3, longer)] {
    expect broken_rule("marta", db => db.nights.put(march(day), night)) is none
    expect broken_rule("ana", db => db.nights.put(march(day), night)) == rule
  }

  expect broken_rule("marta", db => db.nights.remove(march(3))) is none
  expect broken_rule("ana", db => db.nights.remove(march(3))) == rule
}

test "the past" {
  rule = "a night that has ended never changes"
  looser = Night { ..plain_night(), terms: Terms { ..short_night(), limit: 600 } }
  expect broken_rule("marta", db => db.nights.put(march(1), looser)) == rule
  expect broken_rule("marta", db => db.walks.remove((march(1), "first"))) == rule
  expect broken_rule("marta", db => db.nights.remove(march(1))) == rule
  expect broken_rule("ana", db => put_walk(edit db, 1, each("first", "second"), "ana")) == rule

  last_month = march(1).plus_days(-1) else never
  expect broken_rule("marta", db => db.nights.put(last_month, plain_night())) == rule
}

fn put_walk(edit db: State, day: Int, id: Str, leader_id: Str) {
  db.walks.put((march(day), id), Private(leader_id, south_walk()))
}

test "who may touch a plan at all" {
  rule = "only a leader or a coordinator can change a plan"
  expect broken_rule("vera", db => put_walk(edit db, 2, "second", "vera")) == rule
  expect broken_rule("vera", db => db.walks.remove((march(5), "from when she led"))) == rule
  expect broken_rule("vera", db => db.nights.put(march(5), plain_night())) == rule
  expect broken_rule("ana", db => db.nights.put(march(5), plain_night())) is none
}

test "whose walk it is" {
  rule = "leaders change only their own walks"
  expect broken_rule("ana", db => put_walk(edit db, 2, "first", "ana")) is none
  expect broken_rule("beto", db => put_walk(edit db, 2, "second", "beto")) is none
  expect broken_rule("ana", db => put_walk(edit db, 2, "first", "beto")) == rule
  for other in ["beto", "marta"] {
    expect broken_rule(other, db => put_walk(edit db, 2, "second", "ana")) == rule
    expect broken_rule(other, db => put_walk(edit db, 2, "first", "ana")) == rule
    expect broken_rule(other, db => put_walk(edit db, 2, "first", other)) == rule
  }

  expect broken_rule("beto", db => db.walks.remove((march(2), "first"))) == rule
  expect broken_rule(each("ana", "marta"), db => db.walks.remove((march(2), "first"))) is none
}

test "walks and their beach" {
  rule = "a walk stays on its night's beach"
  shorter = Night { ..plain_night(), beach: Beach { ..short_beach, last_marker: 4 } }
  astray = Private("ana", Walk { ..north_walk(), start_marker: 0 })
  expect broken_rule("marta", db => db.nights.put(march(2), shorter)) == rule
  expect broken_rule("marta", db => db.nights.remove(march(2))) == rule
  expect broken_rule("ana", db => put_walk(edit db, 9, "first", "ana")) == rule
  expect broken_rule("ana", db => db.walks.put((march(2), "first"), astray)) == rule
}

test "walks and their night's hours" {
  rule = "a walk meets its night's hours, and is over by noon"
  for (starts, expected) in [("23:59", none), ("00:00", some(rule))] {
    later = Night { ..plain_night(), terms: Terms { ..short_night(), starts: at(starts) } }
    expect broken_rule("marta", db => db.nights.put(march(2), later)) == expected
  }

  for wrong in [
    walk_of("Late", "01:00", 1, [(5, 0)]),
    walk_of("Long", "23:00", 1, [(5, 600), (1, 600)]),
  ] {
    expect broken_rule("ana", db => db.walks.put((march(2), "first"), Private("ana", wrong)))
      == rule
  }

  // Closer markers would have Ana's early walk over before the night begins.
  closer = Night { ..plain_night(), beach: Beach { ..short_beach, spacing: 50 } }
  expect broken_rule("marta", db => db.nights.put(march(2), closer)) is none
  expect broken_rule("marta", db => db.nights.put(march(6), closer)) == rule
}

test "a walk that an earlier release left outside the hours doesn't hold up other changes" {
  looser = Night { ..plain_night(), terms: Terms { ..short_night(), limit: 600 } }
  expect broken_rule("marta", db => db.nights.put(march(7), looser)) is none
  expect broken_rule("ana", db => put_walk(edit db, 7, each("first", "second"), "ana")) is none
  expect broken_rule("marta", db => db.walks.remove((march(7), "first"))) is none

  tx = saved_state.fake_tx("marta", clock.moment(march(2), 0), Role.coordinator.rank)
  expect check_walks_still_fit(sample_state(), tx, march(7), plain_night(), looser) succeeds
}

test "a team's name" {
  for (team, expected) in [("\u{ad}", some("a team's name can be seen")), ("N\u{ad}", none)] {
    named = Private("ana", Walk { ..north_walk(), team })
    expect broken_rule("ana", db => db.walks.put((march(2), each("first", "second")), named))
      == expected
  }
}

test "a person's name, and the beach's" {
  expect broken_rule("ana", db => db.names.put("ana", "\u{ad}")) == "a person's name can be seen"
  for beach in [
    Beach { ..short_beach, name: "\u{ad}" },
    Beach { ..short_beach, landmarks: [Landmark { id: 1, marker: 2, name: "\u{ad}" }] },
  ] {
    expect broken_rule("marta", db => { db.beach = beach }) == "the beach's names can be seen"
  }
}

test "who approves" {
  rule = "only a coordinator can approve a night"
  expect broken_rule("marta", db => db.nights.put(march(2), approved_by("marta"))) is none
  expect broken_rule("marta", db => db.nights.put(march(2), approved_by("ana"))) == rule
  expect broken_rule("ana", db => db.nights.put(march(2), approved_by(each("ana", "marta"))))
    == rule
}

test "copying an approval" {
  earlier = Night {
    ..plain_night(),
    approval: Approval { coordinator_id: "marta", at: Moment.epoch() },
  }

  expect broken_rule("marta", db => db.nights.put(march(2), earlier)) == "an approval is given anew"
  expect broken_rule("marta", db => {
    for day in [2, 6] { db.nights.put(march(day), approved_by("marta")) }
  }) == "approving a night changes no other"
}

test "changes to an approved night" {
  rule = "any change removes a night's approval"
  looser = Night { ..approved_by("marta"), terms: Terms { ..short_night(), limit: 600 } }
  longer = Night { ..approved_by("marta"), beach: Beach { ..short_beach, last_marker: 9 } }
  expect broken_rule("ana", db => put_walk(edit db, 5, each("first", "second"), "ana")) == rule
  expect broken_rule("ana", db => db.walks.remove((march(5), "first"))) == rule
  expect broken_rule("marta", db => db.nights.put(march(5), looser)) == rule
  expect broken_rule("marta", db => db.nights.put(march(5), longer)) == rule
}

pub fn put_events(edit db: State, day: Int, count: Int, author_id: Str) {
  event = Event { at: clock.moment(march(2), 0), deed: :changed("North"), was_approved: false }
  for i in 0..count {
    db.events.put((march(day), "{i}"), Private(author_id, event))
  }
}

test "the length of a night's history" {
  expect broken_rule("ana", db => put_events(edit db, 3, 100, "ana")) is none
  expect broken_rule("ana", db => put_events(edit db, 3, 101, "ana"))
    == "a night keeps only its latest changes"
}

test "who writes history" {
  rule = "history is written once, in its author's name"
  expect broken_rule(each("beto", "marta"), db => put_events(edit db, 3, 1, "ana")) == rule
  expect broken_rule("beto", db => put_events(edit db, 2, 1, "beto")) == rule
}

// ## Turtles

fn two_turtles() -> List<Turtle> { [turtle_at(2, "23:10", 5), turtle_at(3, "23:25", 5)] }

fn put_turtles(edit db: State, day: Int, id: Str, take turtles: List<Turtle>) {
  db.sightings.put((march(day), id), Private("ana", Sightings { team: "North", turtles }))
}

test "a turtle's marker and time" {
  [first, second] = two_turtles() else never
  for turtles in [
    List.filled(1, first),
    [first, Turtle { ..second, minutes: 9 }],
    [first, second, turtle_at(4, "23:40", 5)],
  ] {
    expect broken_rule("ana", db => put_turtles(edit db, 8, "first", turtles)) is none
  }

  rule = "a turtle keeps her marker and time"
  expect broken_rule("marta", db => db.sightings.remove((march(8), "removed"))) == rule
  for moved in [Turtle { ..second, marker: 4 }, Turtle { ..second, minute: 700 }] {
    expect broken_rule("ana", db => put_turtles(edit db, 8, "first", [first, moved])) == rule
    expect broken_rule("marta", db => put_turtles(edit db, 8, "removed", [moved])) == rule
  }
}

test "a turtle along with a change of plan" {
  removes_walk = each(true, false)
  expect broken_rule("ana", db => {
    put_turtles(edit db, 8, "first", [two_turtles()[0]])
    db.nights.put(march(8), plain_night())
    if removes_walk { db.walks.remove((march(8), "first")) }
  }) == "a turtle changes no walk or approval"
}

test "whose turtle it is" {
  rule = "leaders report only their own turtles"
  [first, second] = two_turtles() else never
  for other in ["beto", "marta", "vera"] {
    expect broken_rule(other, db => put_turtles(edit db, 2, "first", [first])) == rule
    expect broken_rule(other, db => put_turtles(edit db, 5, "from when she led", [first])) == rule
    expect broken_rule(other, db => put_turtles(edit db, 8, "first", [
      first,
      Turtle { ..second, minutes: 9 },
    ])) == rule
  }

  expect broken_rule("beto", db => put_turtles(edit db, 8, "first", [first])) == rule
  expect broken_rule("ana", db => put_turtles(edit db, 8, "removed", [first])) == rule
  expect broken_rule("marta", db => put_turtles(edit db, 8, each("first", "removed"), [first]))
    is none
}

test "an ended night's turtles" {
  expect broken_rule("ana", db => put_turtles(edit db, 1, "first", two_turtles()))
    == "an ended night's turtles never change"
}

test "turtles and their walk and beach" {
  rule = "a turtle fits her night's beach, and her team's walk"
  expect broken_rule("ana", db => put_turtles(edit db, 2, "first", [turtle_at(2, "23:11", 5)]))
    == rule
  for walk in [south_walk(), walk_of("Until noon", "23:00", 1, [(5, 600), (5, 140)])] {
    expect broken_rule("ana", db => {
      db.nights.put(march(8), plain_night())
      db.walks.put((march(8), "first"), Private("ana", walk))
    }) == rule
  }

  closer = Night { ..plain_night(), beach: Beach { ..short_beach, spacing: 400 } }
  expect broken_rule("marta", db => db.nights.put(march(8), closer)) == rule

  shorter = Night { ..plain_night(), beach: Beach { ..short_beach, first_marker: 3 } }
  is_canceled = each(true, false)
  expect broken_rule("marta", db => {
    db.walks.remove((march(8), "first"))
    if is_canceled { db.nights.remove(march(8)) } else { db.nights.put(march(8), shorter) }
  }) == rule
}

test "how many turtles a night has" {
  var before = sample_state()
  put_turtles(edit before, 2, "removed", List.filled(99, two_turtles()[0]))
  for (count, expected) in [(1, none), (2, some("a night has no more turtles than it takes"))] {
    var after = copy before
    var tx = saved_state.fake_tx("ana", clock.moment(march(2), 0), Role.leader.rank)
    put_turtles(edit after, 2, "first", two_turtles()[..count])
    saved_state.run_rules(before, after, edit tx)
    expect tx.broken_rule.map(rule => Text(rule.text())) == expected
  }
}
