// A season that's easy to work out by hand. The beach has markers 0 to 10, which are two minutes
// apart at 3 km/h. March 1, 2 and 3 are open from 20:00 to 22:00, with a limit of 90 minutes.
import calls { Edit }
import server/scenarios { TestClient }
import ../share/beach { Beach }
import ../share/clock { at, march }
import ../share/terms { Limit, Terms }
import ../share/walk { Walk, walk_of }
import ./account { as_coordinator }
import ./people { invited }
import ./survey
import ./nights
import ./walks

// Returns the coordinator.
pub fn open_evenings(limit: Limit = 90) -> TestClient {
  coordinator = as_coordinator()
  beach = Beach { name: "Playa Baula", first_marker: 0, last_marker: 10, spacing: 100 }
  terms = Terms { starts: at("20:00"), ends: at("22:00"), limit }
  _ = coordinator.send(Server.survey.describe(Edit.of(none, beach)))
  _ = coordinator.send(Server.nights.open(march(1), 3, terms))
  coordinator
}

// Returns a leader whom the others know by `name`.
pub fn known_as(name: Str, login: Str) -> TestClient {
  (leader, _) = invited(login)
  _ = leader.send(Server.account.rename(Edit.of(login, name)))
  leader
}

pub fn norte(start: Str = "20:50") -> Walk { walk_of("Norte", start, 0, [(5, 0)]) }
pub fn sur(start: Str = "20:50", to: Int = 6) -> Walk { walk_of("Sur", start, 10, [(to, 0)]) }

pub fn plan_on(leader: TestClient, walk: Walk, days: [Int]) {
  for day in days { _ = leader.send(Server.walks.add(march(day), walk)) }
}
