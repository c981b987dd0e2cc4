// A coordinator's approval of a night. Any change to the plan removes it (`State.rules`).
import calls { Seen }
import time { Date }
import server/backend { Staff, Tx }
import ./access
import ./nights { Plan }
import ./state { Approval, Night, State }

// allow(mass-assignment): `seen` is only compared.
export mutation approve(_: Staff, edit db: State, edit tx: Tx, seen: Seen<Plan>) {
  // What's approved is just the plan that the coordinator saw, and no other night is touched.
  claim if succeeds {
    seen.value.is_saved_in(db) and db.nights.row(seen.value.date)?.approval is not none
  }

  claim every other: Date {
    other == seen.value.date or db.nights.row(other) == (old db).nights.row(other)
  }

  (date, night) = (seen.value.date, night_as_seen(db, tx, seen))
  if db.walks.count_under(date) == 0 { fail calls.invalid("There are no walks to approve yet.") }
  if night.approval is not none { return }
  db.note_change(edit tx, date, :approved)
  db.nights.put(date, Night { ..night, approval: Approval.given_in(tx) })
}

// allow(mass-assignment): `seen` is only compared.
export mutation withdraw(_: Staff, edit db: State, edit tx: Tx, seen: Seen<Plan>) {
  if night_as_seen(db, tx, seen).approval is none { return }
  db.note_change(edit tx, seen.value.date, :withdrew)
}

fn night_as_seen(db: State, tx: Tx, seen: Seen<Plan>) -> Night {
  date = seen.value.date
  night = access.night_to_change(db, tx, date)
  current = nights.plan_of(db, access.editor(tx), date, tx.now) else fail access.no_such_night()
  seen.check_unchanged(
    current,
    message: "This night has changed since you saw it. Look at it again first.",
  )
  night
}
