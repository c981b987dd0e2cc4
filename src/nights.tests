import server/scenarios
import ../share/samples { at, march, short_beach, short_night }
import ./helpers/plans { plan_for }
import ./helpers/seasons { open_season, wait_until }
import ./helpers/users { as_coordinator, invited }
import ./main { play }
import ./survey

with scenarios

test "opening a run of nights leaves those that are open as they are" {
  play(() => {
    coordinator = open_season()
    strict = Terms { ..short_night(), limit: 30 }
    expect coordinator.send(Server.nights.open(march(3), 3, strict)) == 2
    expect [3, 4, 5].map(day => plan_for(coordinator, day).terms.limit) == [60, 30, 30]
    expect plan_for(coordinator, 6) fails e and e.message == "That night isn't open."
  })
}

test "a night needs a beach, hours that run forward, and a date within the coming year" {
  play(() => {
    expect as_coordinator().send(Server.nights.open(march(1), 1, short_night())) fails e
      and e.message == "Describe the beach before you open a night."

    coordinator = open_season()
    for (days_on, terms, reason) in [
      (
        5,
        Terms { ..short_night(), ends: at("22:00") },
        "A night has to end after it starts, and before noon.",
      ),
      (
        5,
        Terms { ..short_night(), ends: at("23:00") },
        "A night has to end after it starts, and before noon.",
      ),
      (-1, short_night(), "That night would be over already."),
      (2_900_000, short_night(), "Nights can be opened up to a year ahead."),
    ] {
      date = march(1).plus_days(days_on) else never
      expect coordinator.send(Server.nights.open(date, 1, terms)) fails e and e.message == reason
    }
  })
}

test "the last night of a run may be a year ahead, and no more" {
  play(() => {
    (coordinator, first) = (open_season(), march(1).plus_days(364) else never)
    expect coordinator.send(Server.nights.open(first, 3, short_night())) fails e
      and e.message == "Nights can be opened up to a year ahead."
    expect coordinator.send(Server.nights.open(first, 2, short_night())) == 2
  })
}

test "a night that's under way can't be given backward hours, or an end that has passed" {
  play(() => {
    coordinator = open_season()
    wait_until("00:00")
    for (ends, reason) in [
      ("22:00", "A night has to end after it starts, and before noon."),
      ("23:59", "That night would be over already."),
    ] {
      change = Edit.of(short_night(), Terms { ..short_night(), ends: at(ends) })
      expect coordinator.send(Server.nights.set_terms(march(1), change)) fails e
        and e.message == reason
    }
  })
}

test "a leader can't open, change or cancel a night" {
  play(() => {
    (_, (ana, _)) = (open_season(), invited("ana"))
    loose = Terms { ..short_night(), limit: 600 }
    expect ana.send(Server.nights.open(march(9), 1, loose)) fails e and e.kind is :forbidden
    expect ana.send(Server.nights.set_terms(march(1), Edit.of(short_night(), loose))) fails e
      and e.kind is :forbidden
    expect ana.send(Server.nights.cancel(march(1))) fails e and e.kind is :forbidden
  })
}

test "a night can be changed after midnight, but not once it has ended" {
  play(() => {
    coordinator = open_season()
    strict = Terms { ..short_night(), limit: 30 }
    wait_until("00:58")
    _ = coordinator.send(Server.nights.set_terms(march(1), Edit.of(short_night(), strict)))

    wait_until("01:00")
    expect coordinator.send(
      Server.nights.set_terms(march(1), Edit.of(strict, short_night()))
    ) fails e and e.message == "That night is over, so its plan can't be changed."
    expect coordinator.send(Server.nights.cancel(march(1))) fails e and e.kind is :forbidden
  })
}

test "a change to the beach reaches the coming nights, and not those that are over" {
  play(() => {
    coordinator = open_season()
    wait_until("03:00")
    _ = coordinator.send(Server.survey.describe(Edit.of(short_beach, Beach {
      ..short_beach,
      last_marker: 9,
    })))

    expect [1, 2, 3].map(day => plan_for(coordinator, day).beach.last_marker) == [5, 9, 9]
  })
}
