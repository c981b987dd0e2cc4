// Opening the seasons of share/samples.tests on the server, and going to a time in them.
import calls { Edit }
import server/scenarios { TestClient, wait }
import ../../share/beach { Beach }
import ../../share/clock
import ../../share/samples {
  at, evening_beach, evening_terms, long_norte, march, short_beach, short_night, walk_of,
}
import ../../share/terms { Terms }
import ../../share/turtle { Turtle }
import ../../share/walk { Walk }
import ../nights
import ../survey
import ../turtles
import ../walks
import ./plans { approve_day }
import ./users { as_coordinator, invited }

// These two open March 1, 2 and 3, and return the coordinator.
pub fn open_season() -> TestClient { open_three_nights(short_beach, short_night()) }

pub fn open_evenings(terms: Terms = evening_terms()) -> TestClient {
  open_three_nights(evening_beach, terms)
}

fn open_three_nights(beach: Beach, terms: Terms) -> TestClient {
  coordinator = as_coordinator()
  _ = coordinator.send(Server.survey.describe(Edit.of(none, beach)))
  _ = coordinator.send(Server.nights.open(march(1), 3, terms))
  coordinator
}

// Goes to a second past this time in the night of that day, so "01:00" is the next morning. A scene
// starts at 03:00 on March 1, Costa Rica's time.
pub fn wait_until(time: Str, day: Int = 1) {
  wait(clock.moment(march(day), clock.minute_of(at(time))) + 1s - Clock.now())
}

// `id` is that of Ana's walk.
pub data Evening { coordinator: TestClient, ana: TestClient, ana_id: Text, id: Text }

// Ana's walk is planned for March 1, and approved.
pub fn evening_at(
  time: Str,
  walk: Walk = long_norte(),
  terms: Terms = evening_terms(limit: 60),
) -> Evening {
  (coordinator, (ana, ana_id)) = (open_evenings(terms: terms), invited("ana"))
  id = ana.send(Server.walks.add(march(1), walk))
  approve_day(coordinator, 1)
  wait_until(time)
  Evening { coordinator, ana, ana_id, id }
}

// The night runs from 20:00 to 00:00, with a limit of 80 minutes. Norte starts from marker 0 at
// 21:50, and is at marker 10 at 22:10, at marker 0 at 22:30, and at marker 10 again at 22:50.
pub fn long_evening_at(time: Str) -> Evening {
  walk = walk_of("Norte", "21:50", 0, [(10, 0), (0, 0), (10, 0)])
  evening_at(time, walk: walk, terms: evening_terms(limit: 80, ends: "00:00"))
}

pub fn Evening.report(self, turtle: Turtle) {
  @ana.send(Server.turtles.report(march(1), @id, turtle))
}
