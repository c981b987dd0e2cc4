// Turtles on the server, in the season of evenings, with a limit of an hour.
import calls { ExportCall, Edit, Seen }
import tasks
import server/scenarios { Reply, TestClient, kill, start, wait }
import ../share/samples { at, first_turtle, long_norte, march, turtle_at, walk_of }
import ../share/terms { Terms }
import ../share/turtle { Pass }
import ./approvals
import ./helpers/plans { approve_day, is_approved, plan_for, resurvey, turtles_on }
import ./helpers/seasons { Evening, evening_at, wait_until }
import ./helpers/users { invited, joined }
import ./history
import ./main { play }
import ./nights { Plan }
import ./people
import ./survey
import ./walks

with scenarios

// ## Reporting

test "a report keeps the plan and its approval, is in the history, and outlasts a restart" {
  play(() => {
    evening = evening_at("20:10")
    before = plan_for(evening.ana, 1)
    evening.report(first_turtle())
    kill()
    start([])
    after = plan_for(evening.ana, 1)
    expect turtles_on(evening.ana) == ["20:08 4 Norte 60"]
    expect after.approval == before.approval and after.walks[0].walk == long_norte()

    entry = copy evening.ana.send(Server.history.recent(march(1)))[0]
    expect entry.what == "reported a turtle for Norte at marker 4 at 20:08, for 60 min"
    expect entry.who == "ana" and not entry.ended_approval
  })
}

test "nothing is reported before the walk starts, or more than 30 minutes ahead" {
  play(() => {
    evening = evening_at("19:59")
    expect evening.report(turtle_at(0, "20:00", 60)) fails e
      and e.message == "That walk hasn't begun."

    second_pass = turtle_at(4, "20:42", 60, pass: 2)
    wait_until("20:11")
    wait(58s)
    expect evening.report(second_pass) fails e
      and e.message == "The pass can be at most 30 minutes ahead of now."
    wait_until("20:12")
    evening.report(second_pass)
  })
}

test "a turtle is only reported at a real pass, which is later than the last turtle's" {
  play(() => {
    evening = evening_at("20:55")
    for wrong in [
      turtle_at(4, "20:09", 5),
      turtle_at(4, "20:08", 5, pass: 2),
      turtle_at(10, "20:30", 5),
      turtle_at(11, "20:22", 5),
      Turtle { ..first_turtle(), minute: Int.min_value(), pass: Int.min_value() },
    ] {
      expect evening.report(wrong) fails e
        and e.message == "Norte doesn't arrive at marker {wrong.marker} then."
    }

    evening.report(turtle_at(10, "20:20", 15))
    evening.report(turtle_at(7, "20:51", 10, pass: 2))
    for wrong in [first_turtle(), turtle_at(7, "20:51", 5, pass: 2)] {
      expect evening.report(wrong) fails e
        and e.message == "The pass has to come later in the walk than its last turtle's."
    }

    expect turtles_on(evening.ana) == ["20:20 10 Norte 15", "20:51 7 Norte 10"]
  })
}

// It ends at 11:00.
fn all_night() -> Walk { walk_of("Norte", "20:00", 0, [(10, 600), (0, 260)]) }

test "a turtle may keep a team until noon, and no longer" {
  play(() => {
    evening = evening_at("20:10", walk: all_night())
    expect evening.report(turtle_at(4, "20:08", 61)) fails e
      and e.message == "That would keep Norte on the beach past noon."
    evening.report(first_turtle())
  })
}

test "a night takes 100 turtles from all of its teams, and lists them by time and marker" {
  set_time_limit(2m)
  play(() => {
    evening = evening_at("21:55")
    ids = [7, 3].map(marker => {
      walk = walk_of(
        "From {marker}",
        "19:00",
        marker,
        List.filled_by(20, i => (marker + 3 - i % 2 * 3, 0)),
      )
      (marker, walk, evening.ana.send(Server.walks.add(march(1), walk)))
    })

    for (from, walk, id) in ids {
      var met = List<Turtle>()
      for i in 0..50 {
        (marker, minute) = (from + [0, 1, 2, 3, 2, 1][i % 6], 420 + 3 * i)
        passes = passes_at(marker, held_up(walk, met, 100) else never, 100)
        pass = passes.first_where(it => it.span.from == minute)?.number else never
        met.push(Turtle { marker, pass, minute, minutes: 1 })
        evening.ana.send(Server.turtles.report(march(1), id, met[i]))
      }
    }

    expect evening.report(first_turtle()) fails e
      and e.message == "A night can have up to 100 turtles."
    expect turtles_on(evening.ana)[..3]
      == ["19:00 3 From 3 1", "19:00 7 From 7 1", "19:03 4 From 3 1"]
  })
}

test "only its leader reports a walk's turtle" {
  play(() => {
    evening = evening_at("20:10")
    others = [invited("beto").0, invited("vera", :volunteer).0, evening.coordinator, joined("mal")]
    for other in others {
      expect other.send(Server.turtles.report(march(1), evening.id, first_turtle())) fails e
        and e.kind is :forbidden
    }
  })
}

test "Approve is refused to a coordinator who last saw the night before its turtles changed" {
  play(() => {
    evening = evening_at("20:10")
    _ = invited("beto").0.send(Server.walks.add(march(1), walk_of("Sur", "21:30", 10, [(0, 0)])))
    seen = Seen.of(plan_for(evening.coordinator, 1))
    evening.report(first_turtle())
    expect evening.coordinator.send(Server.approvals.approve(seen)) fails e
      and e.code == "changed_elsewhere"

    seen_with_her = Seen.of(plan_for(evening.coordinator, 1))
    evening.ana.send(
      each(evening.correcting(first_turtle(), 20), evening.withdrawing(first_turtle()))
    )
    expect evening.coordinator.send(Server.approvals.approve(seen_with_her)) fails e
      and e.code == "changed_elsewhere"
    expect not is_approved(evening.ana, 1)
    approve_day(evening.coordinator, 1)
  })
}

// ## Correcting

fn Evening.correcting(self, turtle: Turtle, minutes: Stay) -> ExportCall<()> {
  Server.turtles.correct(march(1), @id, Seen.of(turtle), minutes)
}

fn Evening.withdrawing(self, turtle: Turtle) -> ExportCall<()> {
  Server.turtles.withdraw(march(1), @id, Seen.of(turtle))
}

// Whether they're offered Correct and Withdraw, for each turtle.
fn offers_to(client: TestClient) -> List<(Bool, Bool)> {
  plan_for(client, 1).turtles.map(it => (it.may_correct, it.may_withdraw))
}

test "only a walk's latest turtle is corrected or withdrawn, and only as she was seen" {
  play(() => {
    evening = evening_at("20:55")
    (ana, before) = (evening.ana, plan_for(evening.ana, 1))
    (first, second) = (turtle_at(10, "20:20", 15), turtle_at(7, "20:51", 10, pass: 2))
    for turtle in [first, second] { evening.report(turtle) }
    expect offers_to(ana) == [(false, false), (true, true)]
    for call in [evening.correcting(first, 20), evening.withdrawing(first)] {
      expect ana.send(call) fails e
        and e.message == "Only a walk's latest turtle can be corrected or withdrawn."
    }

    ana.send(evening.correcting(second, 30))
    for call in [evening.correcting(second, 20), evening.withdrawing(second)] {
      expect ana.send(call) fails e and e.code == "changed_elsewhere"
    }

    for turtle in [Turtle { ..second, minutes: 30 }, first] {
      ana.send(evening.withdrawing(turtle))
      expect ana.send(evening.withdrawing(turtle)) fails e
        and e.message == "That turtle has been withdrawn."
    }

    expect plan_for(ana, 1) == before
  })
}

test "a correction that changes nothing, or is out of range or past noon, leaves no trace" {
  play(() => {
    evening = evening_at("20:10", walk: all_night())
    evening.report(first_turtle())
    entries = evening.ana.send(Server.history.recent(march(1)))
    evening.ana.send(evening.correcting(first_turtle(), 60))
    expect evening.ana.send(evening.correcting(first_turtle(), 61)) fails e
      and e.message == "That would keep Norte on the beach past noon."
    expect [0, 1, 240, 241].map(minutes => Stay.of(minutes) is none) == [true, false, false, true]
    expect evening.ana.send(Server.history.recent(march(1))) == entries
  })
}

test "only its leader corrects a walk's turtle, and only they or a coordinator withdraw her" {
  play(() => {
    evening = evening_at("20:10")
    evening.report(first_turtle())
    (correcting, withdrawing) =
      (evening.correcting(first_turtle(), 20), evening.withdrawing(first_turtle()))
    for other in [invited("beto").0, invited("vera", :volunteer).0] {
      expect offers_to(other) == [(false, false)]
      for call in [correcting, withdrawing] {
        expect other.send(call) fails e and e.kind is :forbidden
      }
    }

    expect turtles_on(joined("mal")) fails e and e.code == "waiting"
    expect offers_to(evening.coordinator) == [(false, true)]
    expect evening.coordinator.send(correcting) fails e and e.kind is :forbidden
    evening.coordinator.send(withdrawing)
    expect turtles_on(evening.ana).is_empty() and is_approved(evening.ana, 1)
  })
}

test "once the night has ended, its turtles are fixed" {
  play(() => {
    evening = evening_at("20:10")
    evening.report(first_turtle())
    wait_until(each("22:00", "22:01"))
    for client in [evening.ana, evening.coordinator] {
      expect offers_to(client) == [(false, false)]
      for call in [
        Server.turtles.report(march(1), evening.id, turtle_at(10, "21:20", 5)),
        evening.correcting(first_turtle(), 20),
        evening.withdrawing(first_turtle()),
      ] {
        expect client.send(call) fails e and e.message.starts_with("That night is over")
      }
    }

    expect turtles_on(evening.ana) == ["20:08 4 Norte 60"]
  })
}

test "once their walk has gone, only a coordinator withdraws turtles, and in any order" {
  play(() => {
    evening = evening_at("20:55")
    (first, second) = (turtle_at(10, "20:20", 15), turtle_at(7, "20:51", 10, pass: 2))
    for turtle in [first, second] { evening.report(turtle) }
    evening.ana.send(Server.walks.remove(march(1), evening.id, Seen.of(long_norte())))
    expect offers_to(evening.ana) == [(false, false), (false, false)]
    expect offers_to(evening.coordinator) == [(false, true), (false, true)]
    expect evening.ana.send(evening.withdrawing(second)) fails e and e.kind is :forbidden
    expect evening.ana.send(evening.correcting(second, 5)) fails e and e.kind is :not_found

    for turtle in [first, second] {
      expect evening.coordinator.send(Server.nights.cancel(march(1))) fails e and e.kind is :invalid
      evening.coordinator.send(evening.withdrawing(turtle))
    }

    evening.coordinator.send(Server.nights.cancel(march(1)))
  })
}

// ## Later changes to the plan

fn Evening.change_to(self, walk: Walk) {
  saved = copy plan_for(@ana, 1).walks[0].walk
  _ = @ana.send(Server.walks.change(march(1), @id, Edit.of(saved, walk)))
}

fn turning_at(marker: Int) -> Walk {
  walk_of("Norte", "20:00", 0, [(marker, 10), (0, 10), (10, 10), (0, 0)])
}

const misses_her =
  "Norte would no longer arrive at marker 4 at 20:08 on March 1, where it met a turtle."

const strands_her = "The turtle that Norte met at 20:08 on March 1 would be off the beach."

test "a change that would move a turtle is refused, and any other removes the approval" {
  play(() => {
    evening = evening_at("20:10")
    evening.report(first_turtle())
    for wrong in [
      Walk { ..long_norte(), start: at("20:05") },
      Walk { ..long_norte(), start: at("23:00") },
      Walk { ..long_norte(), pace: 2.0 },
      turning_at(3),

      // It's there at her time, but arrived earlier.
      walk_of("Norte", "19:59", 0, [(4, 5), (10, 0)]),
    ] {
      expect evening.change_to(wrong) fails e and e.message == misses_her
    }

    expect resurvey(evening.coordinator, beach => { beach.spacing = 200 }) fails e
      and e.message == misses_her
    expect resurvey(evening.coordinator, beach => { beach.last_marker = 3 }) fails e
      and e.message == strands_her
    expect is_approved(evening.ana, 1)

    if each(true, false) {
      evening.change_to(turning_at(6))
    } else {
      resurvey(evening.coordinator, beach => { beach.spacing = 101 })
    }

    expect not is_approved(evening.ana, 1) and turtles_on(evening.ana) == ["20:08 4 Norte 60"]
  })
}

test "a walk has to suit the night both with its turtles and without" {
  play(() => {
    evening = evening_at("20:10", walk: all_night())
    evening.report(first_turtle())
    past_noon = "With its turtles, Norte would walk past noon on March 1."
    expect evening.change_to(walk_of("Norte", "20:00", 0, [(10, 600), (0, 261)])) fails e
      and e.message == past_noon
    expect resurvey(evening.coordinator, beach => { beach.spacing = 103 }) fails e
      and e.message == past_noon

    // This walk ends at 20:20 as it's planned, and at 21:20 with her.
    evening.change_to(walk_of("Norte", "20:00", 0, [(10, 0)]))
    terms = plan_for(evening.ana, 1).terms
    later = Edit.of(terms, Terms { ..terms, starts: at("20:30") })
    expect evening.coordinator.send(Server.nights.set_terms(march(1), later)) fails e
      and e.message.starts_with("Norte would miss the night's hours")
  })
}

test "a copy of a walk has no turtles" {
  play(() => {
    evening = evening_at("20:10")
    evening.report(first_turtle())
    evening.ana.send(Server.walks.copy_to(march(1), evening.id, Seen.of(long_norte()), [march(2)]))
    copied = plan_for(evening.ana, 2)
    expect copied.turtles.is_empty() and copied.walks[0].turtles.is_empty()
    expect copied.walks[0].walk.hours(100).label() == "20:00–21:50"
  })
}

test "a turtle outlasts her walk, under its last name, and holds up the night's canceling" {
  play(() => {
    evening = evening_at("20:10")
    evening.report(first_turtle())
    renamed = Walk { ..long_norte(), team: "Baula" }
    evening.change_to(renamed)
    evening.coordinator.send(
      each(
        Server.walks.remove(march(1), evening.id, Seen.of(renamed)),
        Server.people.set_disabled(evening.ana_id, true, agreed: :up_to(1)),
        Server.people.set_role(evening.ana_id, :volunteer, agreed: :up_to(1)),
      )
    )

    expect evening.coordinator.send(Server.nights.cancel(march(1))) fails e
      and e.message == "A night with turtles can't be canceled."
    expect resurvey(evening.coordinator, beach => { beach.first_marker = 5 }) fails e
      and e.message == strands_her.replace("Norte", "Baula")
    resurvey(evening.coordinator, beach => { beach.spacing = 200 })

    _ = evening.coordinator.send(Server.walks.add(march(1), renamed))
    expect plan_for(evening.coordinator, 1).walks.map(it => it.turtles.size) == [0]
    expect turtles_on(evening.coordinator) == ["20:08 4 Baula 60"]
  })
}

test "if a turtle races another at her pass, or a change that would move her, just one is saved" {
  play(() => {
    (evening, is_change) = (evening_at("20:10"), each(true, false))
    later = Edit.of(long_norte(), Walk { ..long_norte(), start: at("20:05") })
    replies = simulate(only: [], () => tasks.map_index(2, i => {
      if i == 0 and is_change {
        evening.ana.post_call(Server.walks.change(march(1), evening.id, later))
      } else {
        evening.ana.post_call(Server.turtles.report(march(1), evening.id, first_turtle()))
      }
    }))

    expect replies.map(reply => reply.status()).sorted() == [200, 400]
    expect turtles_on(evening.ana).size == if is_approved(evening.ana, 1) { 1 } else { 0 }
  })
}

// ## Any run of calls

type Action = report | report_another | correct | withdraw | change | remove | resurvey
type Step { is_anas: Bool, action: Action, number: u8 }

fn Evening.attempt(self, step: Step, plan: Plan) -> Reply {
  client = if step.is_anas or step.action is :report { @ana } else { @coordinator }
  (number, spacing) = (Int(step.number), plan.beach.spacing)
  saved = plan.walks.first()?.walk else long_norte()
  held = held_up(saved, plan.walks.first()?.turtles else [], spacing) else never
  passes = passes_at(number % 11, held, spacing)
  pass = passes.get(number / 11 % 2) else Pass { number: 1, stop: 0, span: held.hours(spacing) }
  met = Turtle {
    marker: number % 11,
    pass: pass.number,
    minute: pass.span.from,
    minutes: 1 + number % 9,
  }

  target = plan.turtles.get(plan.turtles.size - 1 - number % 2)?.turtle else met
  beach = Beach { ..plan.beach, last_marker: 6 + number % 6, spacing: 98 + number / 6 % 5 }
  match step.action {
    :report | :report_another => client.post_call(Server.turtles.report(march(1), @id, met))
    :correct => client.post_call(@correcting(target, 1 + number % 240))
    :withdraw => client.post_call(@withdrawing(target))
    :change =>
      client.post_call(Server.walks.change(march(1), @id, Edit.of(saved, turning_at(number % 11))))
    :remove => client.post_call(
      Server.walks.remove(march(1), if number % 4 == 0 { @id } else { "gone" }, Seen.of(saved))
    )
    :resurvey => client.post_call(Server.survey.describe(Edit.of(plan.beach, beach)))
  }
}

fn places(plan: Plan) -> List<(Int, Int)> {
  plan.turtles.map(it => (it.turtle.marker, it.turtle.minute))
}

test "no run of calls moves a turtle, or has a turtle change a walk or an approval" (
  steps: [Step; 30],
) {
  set_time_limit(5m)
  play(() => {
    evening = evening_at("21:30")
    for step in steps {
      before = plan_for(evening.ana, 1)
      status = evening.attempt(step, before).status()
      after = plan_for(evening.ana, 1)

      // A 500 would mean that only the store's own rules had stopped the call.
      expect status == 200 or (400 <= status < 500 and after == before)
      lost = places(before).count(place => not places(after).has(place))
      expect lost == if step.action is :withdraw and status == 200 { 1 } else { 0 }
      if step.action is (:change | :remove | :resurvey) {
        expect places(after) == places(before)
      } else {
        expect after.approval == before.approval
        expect after.walks.map(it => it.walk) == before.walks.map(it => it.walk)
      }

      // The team is at each turtle's marker from her time, for at least her minutes.
      planned = after.walks.first() else continue
      held = held_up(planned.walk, planned.turtles, after.beach.spacing) else never
      for it in after.turtles {
        expect passes_at(it.turtle.marker, held, after.beach.spacing).any(pass => {
          pass.span.from == it.turtle.minute and pass.span.minutes() >= it.turtle.minutes
        })
      }
    }
  })
}
