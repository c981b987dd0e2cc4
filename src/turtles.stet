// The turtles that teams stay with. They're news, and not a change of plan, so approvals stay.
import calls
import time { Date }
import server/backend { Tx }
import server/private_rows { Private }
import ../share/beach { Beach, Name, Spacing }
import ../share/turtle {
  Turtle, can_meet, first_missed, held_up, max_minutes_ahead, max_turtles, passes_at, problem_with,
}
import ../share/clock
import ../share/walk { Walk }
import ./access { Viewer }
import ./state { Sightings, State }

pub data ListedTurtle { walk_id: Text, team: Name, turtle: Turtle }

// By time, and then marker.
pub fn listed(db: State, viewer: Viewer, date: Date) -> List<ListedTurtle> {
  access.sightings(db, viewer, date)
    .flat_map(((walk_id, met)) => met.turtles.map(turtle => ListedTurtle {
      walk_id,
      team: met.team,
      turtle,
    }))
    .sorted_by(it => (it.turtle.minute, it.turtle.marker))
}

// allow(mass-assignment): a leader gives all of a Turtle, which is checked against their walk.
export mutation report(edit db: State, edit tx: Tx, date: Date, id: Text, turtle: Turtle) {
  spacing = access.night_to_change(db, tx, date).beach.spacing
  walk = access.walk_to(:report, db, tx, date, id)
  caller = access.editor(tx)
  if access.sightings(db, caller, date).sum(((_, met)) => met.turtles.size) >= max_turtles {
    fail calls.invalid("A night can have up to {max_turtles} turtles.")
  }

  var turtles = access.turtles_of(db, caller, date, id)
  check_pass(turtle, walk, turtles, spacing, clock.minute_in(date, tx.now))
  turtles.push(turtle)
  check_slip(walk, turtles, spacing)
  db.sightings.put((date, id), Private(tx.user_id, Sightings { team: walk.team, turtles }))
  db.note_news(edit tx, date, :reported_turtle(walk.team, turtle))
}

fn check_pass(turtle: Turtle, walk: Walk, earlier: [Turtle], spacing: Spacing, now: Int) {
  if problem_with(turtle.minute, walk, earlier, now) is some(problem) {
    fail calls.invalid(match problem {
      :not_begun => "That walk hasn't begun."
      :not_after_latest => "The pass has to come later in the walk than its last turtle's."
      :too_far_ahead => "The pass can be at most {max_minutes_ahead} minutes ahead of now."
    })
  }

  held = held_up(walk, earlier, spacing) else panic("a saved walk meets its turtles")
  passes = passes_at(turtle.marker, held, spacing)
  if not passes.any(pass => pass.number == turtle.pass and pass.span.from == turtle.minute) {
    fail calls.invalid("{walk.team} doesn't arrive at marker {turtle.marker} then.")
  }
}

fn check_slip(walk: Walk, turtles: [Turtle], spacing: Spacing) {
  if not can_meet(walk, turtles, spacing) {
    fail calls.invalid("That would keep {walk.team} on the beach past noon.")
  }
}

// ## Later changes to the plan

// Refuses a beach that would move one of the night's turtles, or keep a team out past noon.
pub fn check_beach_keeps(db: State, tx: Tx, date: Date, beach: Beach) {
  caller = access.editor(tx)
  for (_, met) in access.sightings(db, caller, date) {
    astray = met.turtles.first_where(turtle => not beach.has(turtle.marker)) else continue
    fail calls.invalid(
      "The turtle that {met.team} met {time_of(astray, date)} would be off the beach."
    )
  }

  for owned in access.walks(db, caller, date) {
    check_walk_keeps(db, tx, date, owned.id, owned.walk, beach.spacing)
  }
}

// The same for `walk`, in place of the one that has this id.
pub fn check_walk_keeps(db: State, tx: Tx, date: Date, id: Str, walk: Walk, spacing: Spacing) {
  turtles = access.turtles_of(db, access.editor(tx), date, id)
  if turtles.is_empty() or can_meet(walk, turtles, spacing) { return }
  fail calls.invalid(match first_missed(walk, turtles, spacing) {
    some(missed) => "{walk.team} would no longer arrive at marker {missed.marker} {time_of(missed, date)}, where it met a turtle."
    none => "With its turtles, {walk.team} would walk past noon on {clock.date_label(date)}."
  })
}

fn time_of(turtle: Turtle, date: Date) -> Text {
  "at {clock.label(turtle.minute)} on {clock.date_label(date)}"
}

// For a team that has been renamed.
pub fn rename(edit db: State, tx: Tx, date: Date, id: Str, team: Name) {
  turtles = access.turtles_of(db, access.editor(tx), date, id)
  if turtles.is_empty() { return }
  db.sightings.put((date, id), Private(tx.user_id, Sightings { team, turtles }))
}
