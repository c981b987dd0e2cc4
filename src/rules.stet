// The rules that every change to the store has to pass, by subject. state.stet runs them, and
// state.tests breaks each one on purpose.
//
// All are checked on every write. A `keeps_rule` is also proved, by the line that follows it, and a
// `guard_rule` isn't. Each function has just one of the two kinds.
import time { Date }
import server/private_rows { Private }
import server/saved_state
import ../share/names { is_visible }
import ../share/roles { Role }
import ../share/turtle { Turtle, can_meet, max_turtles }
import ../share/walk { Walk }
import ./state { Night, Sightings, State, have_same_timing, max_events }

// The rules have to see inside everyone's rows. main.stet claims that only the store's checks can
// reach this, by any route.
fn opened<T>(stored: Private<T>) -> read T? { stored.read(private_rows.read_as(stored.owner)) }

fn is_coordinator(tx: saved_state.Tx) -> Bool { tx.role >= Role.coordinator.rank }

// ## Who changes a plan (proved)

pub fn about_who_plans(before: State, after: State, edit tx: saved_state.Tx) {
  State { beach, nights, walks, .. } = after

  kept_beach = tx.keeps_rule(
    "only a coordinator can describe the beach",
    is_coordinator(tx) or beach == before.beach,
  )
  proved require kept_beach

  same_settings = nights.all_changes(before.nights, (_, was, now) => have_same_settings(was, now))
  kept_settings = tx.keeps_rule(
    "only a coordinator can open, set or cancel a night",
    is_coordinator(tx) or same_settings,
  )
  proved require kept_settings

  kept_to_leaders = tx.keeps_rule(
    "only a leader or a coordinator can change a plan",
    tx.role >= Role.leader.rank or is_plan_untouched(before, after),
  )
  proved require kept_to_leaders

  only_own_walks = walks.all_changes(before.walks, (_, was, now) => {
    was_theirs = was is none or was?.owner == tx.user_id
    if now is some(saved) {
      was_theirs and saved.owner == tx.user_id
    } else {
      was_theirs or is_coordinator(tx)
    }
  })

  kept_own_walks = tx.keeps_rule("leaders change only their own walks", only_own_walks)
  proved require kept_own_walks
}

fn have_same_settings(a: Night?, b: Night?) -> Bool {
  a?.terms == b?.terms and a?.beach == b?.beach
}

fn is_plan_untouched(before: State, after: State) -> Bool {
  after.nights.all_changes(before.nights, (_, _, _) => false)
    and after.walks.all_changes(before.walks, (_, _, _) => false)
}

// ## Approvals (proved)

pub fn about_approvals(before: State, after: State, edit tx: saved_state.Tx) {
  State { nights, walks, .. } = after

  approved_by_coordinator = nights.all_new_values(
    before.nights,
    night => night.approval,
    approval => {
      approval is none or (is_coordinator(tx) and approval?.coordinator_id == tx.user_id)
    },
  )
  kept_approver = tx.keeps_rule("only a coordinator can approve a night", approved_by_coordinator)
  proved require kept_approver

  // So an approval can't be copied, either from an earlier change or to a second night.
  is_fresh = nights.all_new_values(
    before.nights,
    night => night.approval,
    approval => approval is none or approval?.at == tx.now,
  )
  kept_fresh = tx.keeps_rule("an approval is given anew", is_fresh)
  proved require kept_fresh

  is_single = nights.all_changes(before.nights, (date, _, now) => {
    now?.approval is none or nights.all_changes(before.nights, (other, _, _) => other == date)
  })

  kept_single = tx.keeps_rule("approving a night changes no other", is_single)
  proved require kept_single

  changes_unapprove = walks.all_changes(
    before.walks,
    (key, _, _) => nights.get(key.0)?.approval is none,
  )
    and nights.all_changes(
      before.nights,
      (_, was, now) => now?.approval is none or have_same_settings(was, now),
    )
  kept_unapproved = tx.keeps_rule("any change removes a night's approval", changes_unapprove)
  proved require kept_unapproved
}

// ## The past, and a night's hours (proved)

pub fn about_times(before: State, after: State, edit tx: saved_state.Tx) {
  State { nights, walks, .. } = after

  past_is_fixed = nights.all_changes(
    before.nights,
    (date, _, _) => not before.has_ended(date, tx.now) and not after.has_ended(date, tx.now),
  ) and walks.all_changes(before.walks, (key, _, _) => not before.has_ended(key.0, tx.now))
  kept_past = tx.keeps_rule("a night that has ended never changes", past_is_fixed)
  proved require kept_past

  // This isn't an invariant, since an earlier release may have left a walk that breaks it, and
  // the server then wouldn't start.
  saved_walks_are_timely = walks.all_changes(before.walks, (key, _, now) => {
    stored = now else return true
    is_timely(opened(stored), nights.get(key.0))
  })

  // A night that's just been opened has no earlier walks, by `about_where_walks_go`.
  kept_walks_are_timely = nights.all_changes(before.nights, (date, was, now) => {
    was is none or have_same_timing(was, now) or has_timely_walks(after, date)
  })

  kept_times = tx.keeps_rule(
    "a walk meets its night's hours, and is over by noon",
    saved_walks_are_timely and kept_walks_are_timely,
  )
  proved require kept_times
}

// A walk that has no night is left to `fits`.
fn is_timely(walk: read Walk?, night: Night?) -> Bool {
  open = night else return true
  walk is some(planned) and planned.timing_problem(open.beach.spacing, open.terms.hours()) is none
}

fn has_timely_walks(db: State, date: Date) -> Bool {
  claim if succeeds {
    if db.nights.row(date) is some(night) {
      result == every id: Text { db.walk_suits((date, id), night) }
    } else {
      result
    }
  }

  night = db.nights.get(date)
  rows = db.walks.all().under(date).to_list()
  prove every row in rows { row.0.0 == date }
  prove every row in rows {
    db.walks.row((date, row.0.1)) is some(stored) and identical(stored, row.1)
  }

  rows.all(((_, stored)) => is_timely(opened(stored), night))
}

// ## Where walks go (only checked)

pub fn about_where_walks_go(before: State, after: State, edit checks: saved_state.Checks) {
  State { nights, walks, .. } = after

  // This can be broken by saving a walk, or by changing or canceling its night.
  saved_walks_fit = walks.all_changes(before.walks, (key, _, now) => {
    stored = now else return true
    fits(opened(stored), nights.get(key.0))
  })

  kept_walks_fit = nights.all_changes(before.nights, (date, _, night) => {
    walks.all().under(date).values().all(stored => fits(opened(stored), night))
  })

  checks.guard_rule("a walk stays on its night's beach", saved_walks_fit and kept_walks_fit)
}

fn fits(walk: read Walk?, night: Night?) -> Bool {
  walk is some(planned) and night is some(open) and planned.stays_on(open.beach)
}

// ## How turtles change (proved)

pub fn about_turtles(before: State, after: State, edit tx: saved_state.Tx) {
  State { sightings, .. } = after

  places_are_kept = sightings.all_changes(before.sightings, (_, was, now) => {
    keeps_places(turtles_in(was), turtles_in(now))
  })

  kept_places = tx.keeps_rule("a turtle keeps her marker and time", places_are_kept)
  proved require kept_places

  // So no change to a plan can take a turtle with it, either.
  same_turtles =
    sightings.all_changes(before.sightings, (_, was, now) => turtles_in(was) == turtles_in(now))
  kept_as_news = tx.keeps_rule(
    "a turtle changes no walk or approval",
    same_turtles or is_plan_untouched(before, after),
  )
  proved require kept_as_news

  only_own_turtles = sightings.all_changes(before.sightings, (key, was, now) => {
    is_theirs = before.walks.get(key)?.owner == tx.user_id and tx.role >= Role.leader.rank
    is_theirs or (is_coordinator(tx) and turtles_in(now).size < turtles_in(was).size)
  })

  kept_own_turtles = tx.keeps_rule("leaders report only their own turtles", only_own_turtles)
  proved require kept_own_turtles

  past_turtles_are_fixed =
    sightings.all_changes(before.sightings, (key, _, _) => not before.has_ended(key.0, tx.now))
  kept_past_turtles = tx.keeps_rule("an ended night's turtles never change", past_turtles_are_fixed)
  proved require kept_past_turtles
}

fn turtles_in(row: Private<Sightings>?) -> List<Turtle> {
  stored = row else return []
  opened(stored)?.turtles else []
}

// Either one turtle has been withdrawn and the rest are untouched, or none has moved.
fn keeps_places(was: [Turtle], now: [Turtle]) -> Bool {
  if now.size < was.size {
    return now.size == was.size - 1 and any gone in 0..was.size {
      every i in 0..now.size {
        now[i] == was[if i < gone { i } else { i + 1 }]
      }
    }
  }

  every i in 0..was.size { now[i] == (Turtle { ..was[i], minutes: now[i].minutes }) }
}

// ## Where turtles are, and how many (only checked)

pub fn about_where_turtles_are(before: State, after: State, edit checks: saved_state.Checks) {
  State { nights, walks, sightings, .. } = after

  all_fit = sightings.all_changes(before.sightings, (key, _, _) => turtles_fit(after, key))
    and walks.all_changes(before.walks, (key, _, _) => turtles_fit(after, key))
    and nights.all_changes(before.nights, (date, _, _) => {
      sightings.all().under(date).keys().all(key => turtles_fit(after, key))
    })

  checks.guard_rule("a turtle fits her night's beach, and her team's walk", all_fit)

  turtles_are_few = sightings.all_changes(before.sightings, (key, _, _) => {
    sightings.all().under(key.0).values().sum(row => turtles_in(row).size) <= max_turtles
  })

  checks.guard_rule("a night has no more turtles than it takes", turtles_are_few)
}

fn turtles_fit(db: State, key: (Date, Text)) -> Bool {
  turtles = turtles_in(db.sightings.get(key) else return true)
  night = db.nights.get(key.0) else return false
  if turtles.is_empty() or turtles.any(turtle => not night.beach.has(turtle.marker)) {
    return false
  }

  stored = db.walks.get(key) else return true
  opened(stored) is some(walk) and can_meet(walk, turtles, night.beach.spacing)
}

// ## Names (only checked)

pub fn about_names(before: State, after: State, edit tx: saved_state.Tx) {
  State { names, beach, walks, .. } = after

  only_own_name = names.all_changes(before.names, (member_id, _, _) => member_id == tx.user_id)
  tx.guard_rule(
    "only a coordinator can set someone else's name",
    only_own_name or is_coordinator(tx),
  )

  // An earlier release may have saved a name that can't be seen, so these only test new ones.
  teams_are_visible = walks.all_changes(before.walks, (_, _, now) => {
    stored = now else return true
    opened(stored) is some(walk) and is_visible(walk.team)
  })

  tx.guard_rule("a team's name can be seen", teams_are_visible)

  people_are_visible = names.all_new_values(before.names, name => name, name => is_visible(name))
  tx.guard_rule("a person's name can be seen", people_are_visible)

  places_are_visible = beach == before.beach or beach?.has_visible_names() != false
  tx.guard_rule("the beach's names can be seen", places_are_visible)
}

// ## History (only checked)

pub fn about_history(before: State, after: State, edit tx: saved_state.Tx) {
  State { events, .. } = after

  history_is_honest = events.all_changes(before.events, (_, was, now) => {
    now is none or (was is none and now?.owner == tx.user_id)
  })

  tx.guard_rule("history is written once, in its author's name", history_is_honest)

  // An earlier release may have left more, so this is only about a night that gets another.
  history_is_short = events.all_changes(before.events, (key, _, now) => {
    now is none or events.count_under(key.0) <= max_events
  })

  tx.guard_rule("a night keeps only its latest changes", history_is_short)
}
