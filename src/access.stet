// Who may see and do what. Queries and mutations get their rows from these functions, and don't
// test the user themselves. An export that takes `Staff` is for coordinators alone.
import calls { CallError }
import time { Date }
import server/backend { Tx, User }
import ../share/beach { Beach }
import ../share/roles { Role }
import ./state { Night, State }

// Someone who has been let in. Only this module can make one, so a query can't skip the check.
pub check Viewer { pub readonly id: Text }

pub fn viewer(user: User) -> Viewer {
  claim succeeds == (user.role > Role.waiting.rank)

  if user.role < Role.volunteer.rank {
    fail calls.forbidden("A coordinator hasn't let you in yet.").with_code("waiting")
  }

  Viewer { id: user.id }
}

pub fn may_lead(rank: Int) -> Bool { rank >= Role.leader.rank }
pub fn may_coordinate(rank: Int) -> Bool { rank >= Role.coordinator.rank }

pub fn current_beach(db: State, _viewer: Viewer) -> Beach? { db.beach }

// ## Nights

pub fn night(db: State, _viewer: Viewer, date: Date) -> Night? { db.nights.get(date) }

pub fn no_such_night() -> CallError { calls.not_found("That night isn't open.") }

// Every change to a night's plan begins here.
pub fn night_to_change(db: State, tx: Tx, date: Date) -> Night {
  if not may_lead(tx.role) {
    fail calls.forbidden("Only patrol leaders and coordinators can change a plan.")
  }

  saved = db.nights.get(date) else fail no_such_night()
  if saved.terms.have_ended(date, tx.now) {
    fail calls.forbidden("That night is over, so its plan can't be changed.")
  }

  saved
}
