// Who may see and do what. Queries and mutations get their rows from these functions, and don't
// test the user themselves. An export that takes `Staff` is for coordinators alone.
import calls { CallError }
import time { Date }
import server/backend { Staff, Tx, User }
import server/private_rows { Private }
import ../share/beach { Beach }
import ../share/roles { Role, may_coordinate, may_lead }
import ../share/turtle { Turtle }
import ../share/walk { Walk }
import ./state { Event, Night, Sightings, State }

// Someone who has been let in. Only this module can make one, so a query can't skip the check.
pub check Viewer { pub readonly id: Text, pub readonly rank: Int }

pub fn viewer(user: User) -> Viewer { admit(user.id, user.role) }

pub fn coordinator(staff: Staff) -> Viewer { admit(staff.id, staff.role) }

// Whoever is making this change.
pub fn editor(tx: Tx) -> Viewer { admit(tx.user_id, tx.role) }

fn admit(id: Str, rank: Int) -> Viewer {
  claim succeeds == (rank > Role.waiting.rank)

  if rank < Role.volunteer.rank {
    fail calls.forbidden("A coordinator hasn't let you in yet.").with_code("waiting")
  }

  Viewer { id, rank }
}

fn check_may_lead(tx: Tx) {
  if not may_lead(tx.role) {
    fail calls.forbidden("Only patrol leaders and coordinators can change a plan.")
  }
}

// Everyone who has been let in may read every private row, and nobody else may read any.
pub fn unseal<T: Copy + Owned>(_viewer: Viewer, stored: Private<T>) -> T {
  stored.read(private_rows.read_as(stored.owner)) else panic("the reader is its owner's")
}

pub fn current_beach(db: State, _viewer: Viewer) -> Beach? { db.beach }

// ## Nights

pub fn night(db: State, _viewer: Viewer, date: Date) -> Night? { db.nights.get(date) }

pub fn open_dates(db: State, _viewer: Viewer) -> List<Date> { db.nights.all().keys() }

pub fn last_night(db: State, _viewer: Viewer) -> Night? {
  db.nights.all().reversed().limit(1).values().first()
}

pub fn no_such_night() -> CallError { calls.not_found("That night isn't open.") }

// Every change to a night's plan begins here.
pub fn night_to_change(db: State, tx: Tx, date: Date) -> Night {
  check_may_lead(tx)
  saved = db.nights.get(date) else fail no_such_night()
  if saved.terms.have_ended(date, tx.now) {
    fail calls.forbidden("That night is over, so its plan can't be changed.")
  }

  saved
}

// Each with the id of whoever caused it, and the newest first.
pub fn latest_events(db: State, viewer: Viewer, date: Date, count: Size) -> List<(Text, Event)> {
  rows = db.events.all().under(date).reversed().limit(count).values()
  rows.map(stored => (stored.owner, unseal(viewer, stored)))
}

// ## Walks

pub data OwnedWalk { id: Text, leader_id: Text, walk: Walk }

pub spec fn holds(stored: Private<Walk>, walk: Walk) -> Bool {
  stored == Private(stored.owner, walk)
}

// In the order that they were added.
pub fn walks(db: State, viewer: Viewer, date: Date) -> List<OwnedWalk> {
  claim if succeeds {
    every owned in result {
      db.walks.row((date, owned.id)) is some(stored) and holds(stored, owned.walk)
    }
  }

  claim if succeeds {
    every id: Text {
      if db.walks.row((date, id)) is not none {
        any owned in result { owned.id == id }
      }
    }
  }

  rows = db.walks.all().under(date).to_list()
  prove every row in rows { row.0.0 == date }
  prove every row in rows {
    db.walks.row(row.0) is some(stored) and identical(stored, row.1)
  }

  prove every row in rows { holds(row.1, unseal(viewer, row.1)) }
  rows.map(((key, stored)) => OwnedWalk {
    id: key.1,
    leader_id: stored.owner,
    walk: unseal(viewer, stored),
  })
}

// The keys of this leader's walks on the nights that haven't ended.
pub fn coming_walks(db: State, _viewer: Viewer, leader_id: Str, now: Moment) -> List<(Date, Text)> {
  claim if succeeds {
    every key: (Date, Text) { result.has(key) == db.counts_on(leader_id, key, now) }
  }

  claim if succeeds {
    every i in 0..result.size { not result[..i].has(result[i]) }
  }

  claim if succeeds { result.size == db.count_coming(leader_id, now) }

  db.walks.all()
    .keys()
    .filter(key => not db.has_ended(key.0, now) and db.walks.get(key)?.owner == leader_id)
}

pub type WalkAction = change | remove | report

// The page's buttons come from this too, so it offers only what the server would allow.
pub fn may(viewer: Viewer, action: WalkAction, leader_id: Str) -> Bool {
  is_theirs = viewer.id == leader_id and may_lead(viewer.rank)
  is_theirs or (action is :remove and may_coordinate(viewer.rank))
}

pub fn walk_to(action: WalkAction, db: State, tx: Tx, date: Date, id: Str) -> Walk {
  check_may_lead(tx)
  caller = editor(tx)
  stored = db.walks.get((date, id)) else fail calls.not_found("That walk has been removed.")
  if not may(caller, action, stored.owner) {
    fail calls.forbidden(match action {
      :change => "Only its own leader can change a walk."
      :remove => "Only its own leader or a coordinator can remove a walk."
      :report => "Only a team's own leader can report or correct its turtles."
    })
  }

  unseal(caller, stored)
}

// ## Turtles

// With the id of each one's walk, which may have been removed.
pub fn sightings(db: State, viewer: Viewer, date: Date) -> List<(Text, Sightings)> {
  claim if succeeds {
    every found in result { found.1.turtles == db.turtles_of((date, found.0)) }
  }

  claim if succeeds {
    every id: Text {
      if db.sightings.row((date, id)) is not none {
        any found in result { found.0 == id }
      }
    }
  }

  rows = db.sightings.all().under(date).to_list()
  prove every row in rows { row.0.0 == date }
  prove every row in rows {
    db.sightings.row(row.0) is some(stored) and identical(stored, row.1)
  }

  rows.map(((key, stored)) => (key.1, unseal(viewer, stored)))
}

pub fn turtles_of(db: State, viewer: Viewer, date: Date, id: Str) -> List<Turtle> {
  claim if succeeds { result == db.turtles_of((date, id)) }

  unseal(viewer, db.sightings.get((date, id)) else return []).turtles
}

// It's none once the walk has been removed.
pub fn leader_of(db: State, _viewer: Viewer, date: Date, id: Str) -> Text? {
  db.walks.get((date, id))?.owner
}

pub fn may_withdraw(viewer: Viewer, leader_id: Text?) -> Bool {
  may(viewer, :remove, leader_id else return may_coordinate(viewer.rank))
}

pub fn check_may_withdraw(db: State, tx: Tx, date: Date, id: Str) {
  caller = editor(tx)
  leader_id = leader_of(db, caller, date, id)
  if may_withdraw(caller, leader_id) { return }
  fail calls.forbidden(
    if leader_id is none {
      "That walk has been removed, so only a coordinator can withdraw its turtles."
    } else {
      "Only a team's own leader or a coordinator can withdraw its turtles."
    }
  )
}
