// What leaders do to their walks.
import calls { Edit, Seen }
import time { Date }
import server/backend { Now, Tx, User }
import server/private_rows { Private }
import ../share/beach { Beach, Name }
import ../share/clock
import ../share/names
import ../share/roles { Role }
import ../share/walk { Walk, max_stops }
import ./access { OwnedWalk, Viewer }
import ./naming
import ./state { Deed, Night, State }
import ./turtles

const max_walks = 12

// allow(mass-assignment): a leader sets all of a Walk, and its owner is kept outside it.
export mutation add(edit db: State, edit tx: Tx, date: Date, walk: Walk) -> Text {
  add_to(edit db, edit tx, date, walk)
}

// allow(mass-assignment): as for `add`.
export mutation change(
  edit db: State,
  edit tx: Tx,
  date: Date,
  id: Text,
  edited: Edit<Walk>,
) -> Walk {
  night = access.night_to_change(db, tx, date)
  saved = access.walk_to(:change, db, tx, date, id)
  walk = edited.over(saved)
  if walk == saved { return walk }
  check_walk(db, tx, date, night, id, walk)
  db.walks.put((date, id), Private(tx.user_id, walk))
  if walk.team != saved.team { turtles.rename(edit db, tx, date, id, walk.team) }
  db.note_change(edit tx, date, kind_of_change(saved, walk))
  walk
}

// allow(mass-assignment): `seen` is only compared.
export mutation remove(edit db: State, edit tx: Tx, date: Date, id: Text, seen: Seen<Walk>) {
  _ = access.night_to_change(db, tx, date)
  saved = access.walk_to(:remove, db, tx, date, id)
  seen.check_unchanged(saved)
  db.walks.remove((date, id))
  db.note_change(edit tx, date, :removed(saved.team))
}

// How many of someone's walks a coordinator has agreed to remove.
pub type Agreed = up_to(Size) | however_many

// For someone who can no longer lead. Even a walk that has begun goes, since nobody will finish it.
pub fn remove_coming(edit db: State, edit tx: Tx, leader_id: Str, agreed: Agreed) {
  claim if succeeds { db.is_without(leader_id, old db, tx.now) }
  claim if succeeds and agreed is :up_to(count) { db.walks.size() >= (old db).walks.size() - count }
  claim if (old tx).role >= Role.coordinator.rank {
    succeeds == match agreed {
      :up_to(count) => (old db).count_coming(leader_id, tx.now) <= count
      :however_many => true
    }
  }

  keys = access.coming_walks(db, access.editor(tx), leader_id, tx.now)
  if agreed is :up_to(count) and keys.size > count {
    fail calls.invalid("More walks would go than you agreed to, so nothing has changed.")
      .with_code("more_walks")
  }

  for done, key in keys {
    invariant db.walks.size() == (old db).walks.size() - done
    invariant every other: (Date, Text) {
      db.walks.row(other) == if keys[..done].has(other) { none } else { (old db).walks.row(other) }
    }

    invariant every day: Date {
      if (old db).nights.row(day) is some(night) and any i in 0..done { keys[i].0 == day } {
        db.nights.row(day) == (Night { ..night, approval: none })
      } else {
        db.nights.row(day) == (old db).nights.row(day)
      }
    }

    walk = access.walk_to(:remove, db, tx, key.0, key.1)
    db.walks.remove(key)
    db.note_change(edit tx, key.0, :removed(walk.team))
  }
}

pub data FreeNight { key date: Date, is_approved: Bool }

// The nights that a walk of this team's could be copied to.
export query nights_without(user: User, db: State, now: Now, team: Name) -> List<FreeNight> {
  viewer = access.viewer(user)
  access.open_dates(db, viewer).filter_map(date => {
    night = try access.night(db, viewer, date)
    if night.terms.have_ended(date, now) or walk_of_team(db, viewer, date, team) is not none {
      return none
    }

    FreeNight { date, is_approved: night.approval is not none }
  })
}

// allow(mass-assignment): `seen` is only compared.
export mutation copy_to(
  edit db: State,
  edit tx: Tx,
  date: Date,
  id: Text,
  seen: Seen<Walk>,
  targets: List<Date>,
) {
  walk = access.walk_to(:change, db, tx, date, id)
  seen.check_unchanged(walk)
  if targets.is_empty() { fail calls.invalid("Choose at least one night.") }
  for target in targets {
    // A night has at most lost its approval, and a walk that's new is the caller's.
    invariant every day: Date {
      db.nights.row(day) == (old db).nights.row(day)
        or ((old db).nights.row(day) is some(night)
          and not night.terms.have_ended(day, tx.now)
          and db.nights.row(day) == (Night { ..night, approval: none }))
    }

    invariant every key: (Date, Text) {
      db.walks.row(key) == (old db).walks.row(key)
        or ((old db).walks.row(key) is none
          and db.walks.row(key)?.owner == tx.user_id
          and db.nights.row(key.0) is some(night)
          and night.approval is none
          and db.walk_suits(key, night)
          and not night.terms.have_ended(key.0, tx.now))
    }

    _ = add_to(edit db, edit tx, target, walk) catch refusal {
      fail calls.invalid("Nothing was copied. {clock.date_label(target)}: {refusal.message}")
    }
  }
}

fn add_to(edit db: State, edit tx: Tx, date: Date, walk: Walk) -> Text {
  claim if succeeds {
    db.nights.row(date) is some(night) and db.walk_suits((date, result), night)
  }

  night = access.night_to_change(db, tx, date)
  if db.walks.count_under(date) >= max_walks {
    fail calls.invalid("A night can have up to {max_walks} walks.")
  }

  id = tx.new_id()
  check_walk(db, tx, date, night, id, walk)
  db.walks.insert((date, id), Private(tx.user_id, walk))
  db.note_change(edit tx, date, :added(walk.team))
  id
}

fn kind_of_change(saved: Walk, walk: Walk) -> Deed {
  if walk != (Walk { ..saved, start: walk.start }) { return :changed(walk.team) }
  :moved(walk.team, clock.minute_of(saved.start), clock.minute_of(walk.start))
}

fn check_walk(db: State, tx: Tx, date: Date, night: Night, id: Str, walk: Walk) {
  naming.check(walk.team, field: "team")
  check_route(walk, night.beach)
  turtles.check_walk_keeps(db, tx, date, id, walk, night.beach.spacing)
  check_times(walk, night)
  check_team_is_free(db, tx, date, id, walk.team)
}

fn check_times(walk: Walk, night: Night) {
  claim succeeds == walk.suits(night.beach.spacing, night.terms.hours())

  (spacing, hours) = (night.beach.spacing, night.terms.hours())
  problem = walk.timing_problem(spacing, hours) else return
  fail calls.invalid(match problem {
    :misses_night =>
      "This walk ({walk.hours(spacing).label()}) misses the night's hours ({hours.label()})."
    :runs_past_noon => "This walk would run past noon. Check its pace and its rests."
  })
}

fn check_route(walk: Walk, beach: Beach) {
  if walk.stops.is_empty() or walk.stops.size > max_stops {
    fail calls.invalid("A walk needs from 1 to {max_stops} stops.")
  }

  off_beach = "The markers run from {beach.first_marker} to {beach.last_marker}."
  if not beach.has(walk.start_marker) { fail calls.invalid(off_beach, field: "start_marker") }
  for i, stop in walk.stops {
    if not beach.has(stop.marker) { fail calls.invalid(off_beach, field: "stops[{i}].marker") }
    if walk.stops[..i].any(other => other.id == stop.id) {
      fail calls.invalid("A stop is listed twice.")
    }
  }
}

// One team can't be in two places, so a second walk would show cover that isn't there.
fn check_team_is_free(db: State, tx: Tx, date: Date, id: Str, team: Name) {
  if walk_of_team(db, access.editor(tx), date, team) is some(other) and other.id != id {
    fail calls.invalid("{other.walk.team} already has a walk that night.", field: "team")
  }
}

fn walk_of_team(db: State, viewer: Viewer, date: Date, team: Name) -> OwnedWalk? {
  wanted = names.key_of(team)
  access.walks(db, viewer, date).first_where(other => names.key_of(other.walk.team) == wanted)
}
