// A season that's easy to work out by hand. The beach has markers 0 to 10, which are two minutes
// apart at 3 km/h. March 1, 2 and 3 are open from 20:00 to 22:00, with a limit of 90 minutes.
import calls { Edit }
import server/scenarios { TestClient }
import ../share/samples { evening_beach, evening_terms, march }
import ../share/terms { Limit, Terms }
import ../share/walk { Walk }
import ./account { as_coordinator }
import ./nights
import ./people { invited }
import ./survey
import ./walks

// Returns the coordinator.
pub fn open_evenings(limit: Limit = 90) -> TestClient {
  coordinator = as_coordinator()
  _ = coordinator.send(Server.survey.describe(Edit.of(none, evening_beach)))
  _ = coordinator.send(Server.nights.open(march(1), 3, evening_terms(limit: limit)))
  coordinator
}

// Returns a leader whom the others know by `name`.
pub fn known_as(name: Str, login: Str) -> TestClient {
  (leader, _) = invited(login)
  _ = leader.send(Server.account.rename(Edit.of(login, name)))
  leader
}

pub fn plan_on(leader: TestClient, walk: Walk, days: [Int]) {
  for day in days { _ = leader.send(Server.walks.add(march(day), walk)) }
}
