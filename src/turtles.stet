// The turtles that teams stay with. They're news, and not a change of plan, so approvals stay.
import calls { Seen }
import time { Date }
import server/backend { Tx }
import server/private_rows { Private }
import ../share/beach { Beach, Name, Spacing }
import ../share/turtle {
  Stay, Turtle, can_meet, first_missed, held_up, max_minutes_ahead, max_turtles, passes_at,
  problem_with,
}
import ../share/clock
import ../share/walk { Walk }
import ./access { Viewer }
import ./state { Sightings, State }

pub data ListedTurtle {
  walk_id: Text,
  team: Name,
  turtle: Turtle,
  may_correct: Bool,
  may_withdraw: Bool,
}

// It has all of that night's turtles, and no others.
pub spec fn are_listed(list: [ListedTurtle], db: State, date: Date) -> Bool {
  has_no_others = every it in list { db.turtles_of((date, it.walk_id)).has(it.turtle) }
  has_no_others and every id: Text {
    every turtle in db.turtles_of((date, id)) {
      any it in list { it.walk_id == id and it.turtle == turtle }
    }
  }
}

// By time, and then marker.
pub fn listed(db: State, viewer: Viewer, date: Date, has_ended: Bool) -> List<ListedTurtle> {
  claim if succeeds { are_listed(result, db, date) }

  found = access.sightings(db, viewer, date).flat_map(((walk_id, met)) => {
    leader_id = access.leader_of(db, viewer, date, walk_id)
    is_theirs = leader_id is some(id) and access.may(viewer, :report, id)
    met.turtles.map(turtle => {
      is_open = not has_ended and (leader_id is none or met.turtles.last() == turtle)
      ListedTurtle {
        walk_id,
        team: met.team,
        turtle,
        may_correct: is_open and is_theirs,
        may_withdraw: is_open and access.may_withdraw(viewer, leader_id),
      }
    })
  })

  found.sorted_by(it => (it.turtle.minute, it.turtle.marker))
}

// allow(mass-assignment): a leader gives all of a Turtle, which is checked against their walk.
export mutation report(edit db: State, edit tx: Tx, date: Date, id: Text, turtle: Turtle) {
  spec earlier = (old db).turtles_of((date, id))
  claim db.differs_only_in_turtles_of((date, id), old db)
  claim if succeeds {
    db.turtles_of((date, id)) == earlier + [turtle]
      and (earlier.is_empty() or earlier[earlier.size - 1].minute < turtle.minute)
  }

  spacing = access.night_to_change(db, tx, date).beach.spacing
  walk = access.walk_to(:report, db, tx, date, id)
  caller = access.editor(tx)
  if access.sightings(db, caller, date).sum(((_, met)) => met.turtles.size) >= max_turtles {
    fail calls.invalid("A night can have up to {max_turtles} turtles.")
  }

  var turtles = access.turtles_of(db, caller, date, id)
  check_pass(turtle, walk, turtles, spacing, clock.minute_in(date, tx.now))
  turtles.push(turtle)
  check_slip(walk, turtles, spacing)
  db.sightings.put((date, id), Private(tx.user_id, Sightings { team: walk.team, turtles }))
  db.note_news(edit tx, date, :reported_turtle(walk.team, turtle))
}

// allow(mass-assignment): `seen` is only compared.
export mutation correct(
  edit db: State,
  edit tx: Tx,
  date: Date,
  id: Text,
  seen: Seen<Turtle>,
  minutes: Stay,
) {
  spec was = (old db).turtles_of((date, id))
  claim db.differs_only_in_turtles_of((date, id), old db)
  claim if succeeds {
    was.last() == seen.value
      and db.turtles_of((date, id)) == was[..was.size - 1] + [Turtle { ..seen.value, minutes }]
  }

  spacing = access.night_to_change(db, tx, date).beach.spacing
  walk = access.walk_to(:report, db, tx, date, id)
  var turtles = access.turtles_of(db, access.editor(tx), date, id)
  position = position_of(seen, turtles)
  check_is_latest(position, turtles)
  if minutes == seen.value.minutes { return }
  turtles[position].minutes = minutes
  check_slip(walk, turtles, spacing)
  db.sightings.put((date, id), Private(tx.user_id, Sightings { team: walk.team, turtles }))
  db.note_news(edit tx, date, :corrected_turtle(walk.team, turtles[position], seen.value.minutes))
}

// allow(mass-assignment): `seen` is only compared.
export mutation withdraw(edit db: State, edit tx: Tx, date: Date, id: Text, seen: Seen<Turtle>) {
  spec was = (old db).turtles_of((date, id))
  claim db.differs_only_in_turtles_of((date, id), old db)
  claim if succeeds {
    any i in 0..was.size {
      was[i] == seen.value
        and db.turtles_of((date, id)) == was[..i] + was[i + 1..]
        and (i == was.size - 1 or db.walks.row((date, id)) is none)
    }
  }

  _ = access.night_to_change(db, tx, date)
  access.check_may_withdraw(db, tx, date, id)
  stored = db.sightings.get((date, id)) else fail no_such_turtle()
  var met = access.unseal(access.editor(tx), stored)
  position = position_of(seen, met.turtles)
  if db.walks.has((date, id)) { check_is_latest(position, met.turtles) }
  db.note_news(edit tx, date, :withdrew_turtle(met.team, met.turtles.remove(position)))
  if met.turtles.is_empty() {
    db.sightings.remove((date, id))
  } else {
    db.sightings.put((date, id), Private(stored.owner, met))
  }
}

fn no_such_turtle() -> calls.CallError { calls.not_found("That turtle has been withdrawn.") }

// No two of a walk's turtles have the same time.
fn position_of(seen: Seen<Turtle>, turtles: [Turtle]) -> Size {
  position = turtles.find_where(it => it.minute == seen.value.minute) else fail no_such_turtle()
  seen.check_unchanged(turtles[position])
  position
}

// A later turtle's time counts this one's minutes.
fn check_is_latest(position: Size, turtles: [Turtle]) {
  if position != turtles.size - 1 {
    fail calls.invalid("Only a walk's latest turtle can be corrected or withdrawn.")
  }
}

fn check_pass(turtle: Turtle, walk: Walk, earlier: [Turtle], spacing: Spacing, now: Int) {
  if problem_with(turtle.minute, walk, earlier, now) is some(problem) {
    fail calls.invalid(match problem {
      :not_begun => "That walk hasn't begun."
      :not_after_latest => "The pass has to come later in the walk than its last turtle's."
      :too_far_ahead => "The pass can be at most {max_minutes_ahead} minutes ahead of now."
    })
  }

  held = held_up(walk, earlier, spacing) else panic("a saved walk meets its turtles")
  passes = passes_at(turtle.marker, held, spacing)
  if not passes.any(pass => pass.number == turtle.pass and pass.span.from == turtle.minute) {
    fail calls.invalid("{walk.team} doesn't arrive at marker {turtle.marker} then.")
  }
}

fn check_slip(walk: Walk, turtles: [Turtle], spacing: Spacing) {
  if not can_meet(walk, turtles, spacing) {
    fail calls.invalid("That would keep {walk.team} on the beach past noon.")
  }
}

// ## Later changes to the plan

// Refuses a beach that would move one of the night's turtles, or keep a team out past noon.
pub fn check_beach_keeps(db: State, tx: Tx, date: Date, beach: Beach) {
  caller = access.editor(tx)
  for (_, met) in access.sightings(db, caller, date) {
    astray = met.turtles.first_where(turtle => not beach.has(turtle.marker)) else continue
    fail calls.invalid(
      "The turtle that {met.team} met {time_of(astray, date)} would be off the beach."
    )
  }

  for owned in access.walks(db, caller, date) {
    check_walk_keeps(db, tx, date, owned.id, owned.walk, beach.spacing)
  }
}

// The same for `walk`, in place of the one that has this id.
pub fn check_walk_keeps(db: State, tx: Tx, date: Date, id: Str, walk: Walk, spacing: Spacing) {
  spec met = db.turtles_of((date, id))
  claim if succeeds { met.is_empty() or can_meet(walk, met, spacing) }

  turtles = access.turtles_of(db, access.editor(tx), date, id)
  if turtles.is_empty() or can_meet(walk, turtles, spacing) { return }
  fail calls.invalid(match first_missed(walk, turtles, spacing) {
    some(missed) => "{walk.team} would no longer arrive at marker {missed.marker} {time_of(missed, date)}, where it met a turtle."
    none => "With its turtles, {walk.team} would walk past noon on {clock.date_label(date)}."
  })
}

fn time_of(turtle: Turtle, date: Date) -> Text {
  "at {clock.label(turtle.minute)} on {clock.date_label(date)}"
}

// For a team that has been renamed.
pub fn rename(edit db: State, tx: Tx, date: Date, id: Str, team: Name) {
  claim db.differs_only_in_turtles_of((date, id), old db)
  claim identical(db.turtles_of((date, id)), (old db).turtles_of((date, id)))

  stored = db.sightings.get((date, id)) else return
  met = access.unseal(access.editor(tx), stored)
  db.sightings.put((date, id), Private(stored.owner, Sightings { ..met, team }))
}
