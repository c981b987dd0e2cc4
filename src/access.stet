// Who may see and do what. Queries and mutations get their rows from these functions, and don't
// test the user themselves.
import server/backend { User }
import ../share/beach { Beach }
import ./state { State }

pub fn current_beach(db: State, _user: User) -> Beach? { db.beach }
