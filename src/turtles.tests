// Turtles on the server, in the season of evenings.tests with a limit of an hour.
import calls { CallError, Edit, Seen }
import tasks
import server/scenarios { TestClient, kill, start, wait }
import ../share/clock { at, march }
import ../share/turtle { long_norte, turtle_at }
import ../share/walk { walk_of }
import ./account { joined }
import ./approvals { approve_day, is_approved }
import ./evenings { open_evenings }
import ./history
import ./main { play }
import ./nights { plan_for }
import ./people { invited }
import ./walks

with scenarios

// `id` is that of Ana's walk.
pub data Evening { coordinator: TestClient, ana: TestClient, ana_id: Text, id: Text }

// Ana's Norte is planned for March 1, and approved.
pub fn evening_at(time: Str, walk: Walk = long_norte()) -> Evening {
  (coordinator, (ana, ana_id)) = (open_evenings(limit: 60), invited("ana"))
  id = ana.send(Server.walks.add(march(1), walk))
  approve_day(coordinator, 1)
  wait_until(time)
  Evening { coordinator, ana, ana_id, id }
}

pub fn wait_until(time: Str) {
  wait(clock.moment(march(1), clock.minute_of(at(time))) + 1s - Clock.now())
}

pub fn first_turtle() -> Turtle { turtle_at(4, "20:08", 60) }

pub fn Evening.report(self, turtle: Turtle) {
  @ana.send(Server.turtles.report(march(1), @id, turtle))
}

pub fn turtles_on(client: TestClient, day: Int = 1) -> List<Text> {
  plan_for(client, day).turtles.map(it => {
    "{clock.label(it.turtle.minute)} {it.turtle.marker} {it.team} {it.turtle.minutes}"
  })
}

// ## Reporting

test "a report keeps the plan and its approval, is in the history, and outlasts a restart" {
  play(() => {
    evening = evening_at("20:10")
    before = plan_for(evening.ana, 1)
    evening.report(first_turtle())
    kill()
    start([])
    after = plan_for(evening.ana, 1)
    expect turtles_on(evening.ana) == ["20:08 4 Norte 60"]
    expect after.approval == before.approval and after.walks[0].walk == long_norte()

    entry = copy evening.ana.send(Server.history.recent(march(1)))[0]
    expect entry.what == "reported a turtle for Norte at marker 4 at 20:08, for 60 min"
    expect entry.who == "ana" and not entry.ended_approval
  })
}

test "nothing is reported before the walk starts, or more than 30 minutes ahead" {
  play(() => {
    evening = evening_at("19:59")
    expect evening.report(turtle_at(0, "20:00", 60)) fails e
      and e.message == "That walk hasn't begun."

    second_pass = turtle_at(4, "20:42", 60, pass: 2)
    wait_until("20:11")
    wait(58s)
    expect evening.report(second_pass) fails e
      and e.message == "The pass can be at most 30 minutes ahead of now."
    wait_until("20:12")
    evening.report(second_pass)
  })
}

test "a turtle is only reported at a real pass, which is later than the last turtle's" {
  play(() => {
    evening = evening_at("20:55")
    for wrong in [
      turtle_at(4, "20:09", 5),
      turtle_at(4, "20:08", 5, pass: 2),
      turtle_at(10, "20:30", 5),
      turtle_at(11, "20:22", 5),
      Turtle { ..first_turtle(), minute: Int.min_value(), pass: Int.min_value() },
    ] {
      expect evening.report(wrong) fails e
        and e.message == "Norte doesn't arrive at marker {wrong.marker} then."
    }

    evening.report(turtle_at(10, "20:20", 15))
    evening.report(turtle_at(7, "20:51", 10, pass: 2))
    for wrong in [first_turtle(), turtle_at(7, "20:51", 5, pass: 2)] {
      expect evening.report(wrong) fails e
        and e.message == "The pass has to come later in the walk than its last turtle's."
    }

    expect turtles_on(evening.ana) == ["20:20 10 Norte 15", "20:51 7 Norte 10"]
  })
}

// It ends at 11:00.
fn all_night() -> Walk { walk_of("Norte", "20:00", 0, [(10, 600), (0, 260)]) }

test "a turtle may keep a team until noon, and no longer" {
  play(() => {
    evening = evening_at("20:10", walk: all_night())
    expect evening.report(turtle_at(4, "20:08", 61)) fails e
      and e.message == "That would keep Norte on the beach past noon."
    evening.report(first_turtle())
  })
}

test "a night takes 100 turtles from all of its teams, and lists them by time and marker" {
  set_time_limit(2m)
  play(() => {
    evening = evening_at("21:55")
    ids = [7, 3].map(marker => {
      walk = walk_of(
        "From {marker}",
        "19:00",
        marker,
        List.filled_by(20, i => (marker + 3 - i % 2 * 3, 0)),
      )
      (marker, walk, evening.ana.send(Server.walks.add(march(1), walk)))
    })

    for (from, walk, id) in ids {
      var met = List<Turtle>()
      for i in 0..50 {
        (marker, minute) = (from + [0, 1, 2, 3, 2, 1][i % 6], 420 + 3 * i)
        passes = passes_at(marker, held_up(walk, met, 100) else never, 100)
        pass = passes.first_where(it => it.span.from == minute)?.number else never
        met.push(Turtle { marker, pass, minute, minutes: 1 })
        evening.ana.send(Server.turtles.report(march(1), id, met[i]))
      }
    }

    expect evening.report(first_turtle()) fails e
      and e.message == "A night can have up to 100 turtles."
    expect turtles_on(evening.ana)[..3]
      == ["19:00 3 From 3 1", "19:00 7 From 7 1", "19:03 4 From 3 1"]
  })
}

test "only its leader reports a walk's turtle" {
  play(() => {
    evening = evening_at("20:10")
    others = [invited("beto").0, invited("vera", :volunteer).0, evening.coordinator, joined("mal")]
    for other in others {
      expect other.send(Server.turtles.report(march(1), evening.id, first_turtle())) fails e
        and e.kind is :forbidden
    }
  })
}

test "Approve is refused to a coordinator who last saw the night before a turtle" {
  play(() => {
    evening = evening_at("20:10")
    _ = invited("beto").0.send(Server.walks.add(march(1), walk_of("Sur", "21:30", 10, [(0, 0)])))
    seen = Seen.of(plan_for(evening.coordinator, 1))
    evening.report(first_turtle())
    expect evening.coordinator.send(Server.approvals.approve(seen)) fails e
      and e.code == "changed_elsewhere"
    expect not is_approved(evening.ana, 1)
    approve_day(evening.coordinator, 1)
  })
}
