// Who may see and do what. Queries and mutations get their rows from these functions, and don't
// test the user themselves. An export that takes `Staff` is for coordinators alone.
import calls
import server/backend { User }
import ../share/beach { Beach }
import ../share/roles { Role }
import ./state { State }

// Someone who has been let in. Only this module can make one, so a query can't skip the check.
pub check Viewer { pub readonly id: Text }

pub fn viewer(user: User) -> Viewer {
  claim succeeds == (user.role > Role.waiting.rank)

  if user.role < Role.volunteer.rank {
    fail calls.forbidden("A coordinator hasn't let you in yet.").with_code("waiting")
  }

  Viewer { id: user.id }
}

pub fn may_lead(rank: Int) -> Bool { rank >= Role.leader.rank }
pub fn may_coordinate(rank: Int) -> Bool { rank >= Role.coordinator.rank }

pub fn current_beach(db: State, _viewer: Viewer) -> Beach? { db.beach }
