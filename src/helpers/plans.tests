// The calls that scenes make about a night's plan. `day` is a day of March.
import calls { Edit, Seen }
import server/scenarios { TestClient, wait }
import ../../share/beach { Beach }
import ../../share/clock
import ../../share/samples { at, march }
import ../../share/terms { Terms }
import ../../share/walk { Walk }
import ../approvals
import ../nights { Plan }
import ../survey
import ../walks
import ./users { invited }

// ## Reading it

pub fn plan_for(client: TestClient, day: Int) -> Plan {
  client.send(Server.nights.plan(march(day)))
}

pub fn teams_on(client: TestClient, day: Int) -> List<Text> {
  plan_for(client, day).walks.map(planned => Text(planned.walk.team))
}

pub fn turtles_on(client: TestClient, day: Int = 1) -> List<Text> {
  plan_for(client, day).turtles.map(it => {
    "{clock.label(it.turtle.minute)} {it.turtle.marker} {it.team} {it.turtle.minutes}"
  })
}

pub fn is_approved(client: TestClient, day: Int) -> Bool {
  plan_for(client, day).approval is not none
}

// ## Changing it

// Invites a leader, who plans this walk for March 1. Returns them and the walk's id.
pub fn leading(name: Str, walk: Walk) -> (TestClient, Text) {
  (leader, _) = invited(name)
  id = leader.send(Server.walks.add(march(1), walk))
  (leader, id)
}

pub fn plan_on(leader: TestClient, walk: Walk, days: [Int]) {
  for day in days { _ = leader.send(Server.walks.add(march(day), walk)) }
}

pub fn approve_day(coordinator: TestClient, day: Int) {
  coordinator.send(Server.approvals.approve(Seen.of(plan_for(coordinator, day))))
}

// These two then wait until any open page has heard of the change. The hours are March 1's.
pub fn set_hours(coordinator: TestClient, starts: Str, ends: Str) {
  saved = plan_for(coordinator, 1).terms
  change = Edit.of(saved, Terms { ..saved, starts: at(starts), ends: at(ends) })
  _ = coordinator.send(Server.nights.set_terms(march(1), change))
  wait(15s)
}

pub fn resurvey(coordinator: TestClient, change: fn(edit Beach)) {
  saved = copy plan_for(coordinator, 1).beach
  var beach = copy saved
  change(edit beach)
  _ = coordinator.send(Server.survey.describe(Edit.of(saved, beach)))
  wait(15s)
}
