// What the server saves, and the rules that it follows. Rows are held in memory, and each change is
// synced to a log on disk before the reply is sent.
import time { Date }
import server/members
import server/private_rows { Private }
import server/saved_state
import server/store
import ../share/beach { Beach, Name }
import ../share/names { is_visible }
import ../share/roles { Role }
import ../share/terms { Terms }
import ../share/turtle { Turtle, can_meet, max_turtles }
import ../share/walk { Walk }

// A form shows the message that follows each `where`.
pub type UserName = Text
  where not it.is_blank() and it.char_count() <= 100, "Enter a name of up to 100 characters."

// Other modules can't build one, and main.stet lets only `approvals.approve` ask for one.
pub type Approval { pub readonly coordinator_id: Text, pub readonly at: Moment }

pub Approval is store.Row

pub fn Approval.given_in(tx: saved_state.Tx) -> Approval {
  Approval { coordinator_id: tx.user_id, at: tx.now }
}

// Each night has its own copy of the beach, so that moving the markers doesn't rewrite the past.
pub data Night { beach: Beach, terms: Terms, approval: Approval? = none }

// One walk's turtles, in the order that they were met. They outlast the walk, so they have its
// name.
pub data Sightings { team: Name, turtles: List<Turtle> }

pub type Deed =
  | added(team: Text)
  | changed(team: Text)
  | moved(team: Text, from: Int, to: Int)
  | removed(team: Text)
  | set_terms(terms: Terms)
  | changed_beach
  | approved
  | withdrew
  | reported_turtle(team: Text, turtle: Turtle)
  | corrected_turtle(team: Text, turtle: Turtle, was: Int)
  | withdrew_turtle(team: Text, turtle: Turtle)

// `was_approved` is set if the deed ended an approval, which news of a turtle never does.
pub data Event { at: Moment, deed: Deed, was_approved: Bool }

pub const max_events = 100  // for each night

pub type State {
  // By user id. Show these to others, and not email addresses.
  pub names: store.Table<Text, UserName> = store.Table(),
  pub beach: Beach? = none,
  pub nights: store.Table<Date, Night> = store.Table(),

  // By night and id. A walk's owner is its leader.
  pub walks: store.Table<(Date, Text), Private<Walk>> = store.Table(),

  // Under the same key as their walk, and with the same owner.
  pub sightings: store.Table<(Date, Text), Private<Sightings>> = store.Table(),

  // By night and id. An event's owner is whoever caused it.
  pub events: store.Table<(Date, Text), Private<Event>> = store.Table(),
}

pub State is store.Tables

pub const database = saved_state.Database<State>.new()

// Users sign in with an email address that they've shown is theirs. Their session is in a cookie.
pub const store_options: saved_state.Options = saved_state.Options {
  members: members.Options {
    token_transport: :cookie,
    names: :confirmed_emails,
    // This lets a coordinator who leaves be removed by another.
    top_role: Role.coordinator.rank,
  },
}

pub State is saved_state.Stored {
  keeps_members = true
  keeps_jobs = true
  staff_role = Role.coordinator.rank  // The lowest rank for an export that takes `Staff`.

  // This runs after every change, whichever mutation, job or sign-up made it. If a rule is broken,
  // nothing is saved.
  fn rules(before: State, after: State, edit tx: saved_state.Tx) {
    State { names, beach, nights, walks, sightings, events } = after
    is_coordinator = tx.role >= Role.coordinator.rank

    only_own_name = names.all_changes(before.names, (member_id, _, _) => member_id == tx.user_id)
    tx.guard_rule("only a coordinator can set someone else's name", only_own_name or is_coordinator)

    kept_beach = tx.keeps_rule(
      "only a coordinator can describe the beach",
      is_coordinator or beach == before.beach,
    )
    proved require kept_beach

    same_settings = nights.all_changes(before.nights, (_, was, now) => have_same_settings(was, now))
    kept_settings = tx.keeps_rule(
      "only a coordinator can open, set or cancel a night",
      is_coordinator or same_settings,
    )
    proved require kept_settings

    is_plan_untouched = nights.all_changes(before.nights, (_, _, _) => false)
      and walks.all_changes(before.walks, (_, _, _) => false)
    kept_to_leaders = tx.keeps_rule(
      "only a leader or a coordinator can change a plan",
      tx.role >= Role.leader.rank or is_plan_untouched,
    )
    proved require kept_to_leaders

    only_own_walks = walks.all_changes(before.walks, (_, was, now) => {
      was_theirs = was is none or was?.owner == tx.user_id
      if now is some(saved) {
        was_theirs and saved.owner == tx.user_id
      } else {
        was_theirs or is_coordinator
      }
    })

    kept_own_walks = tx.keeps_rule("leaders change only their own walks", only_own_walks)
    proved require kept_own_walks

    approved_by_coordinator = nights.all_new_values(
      before.nights,
      night => night.approval,
      approval => {
        approval is none or (is_coordinator and approval?.coordinator_id == tx.user_id)
      },
    )
    kept_approver = tx.keeps_rule("only a coordinator can approve a night", approved_by_coordinator)
    proved require kept_approver

    // So an approval can't be copied, either from an earlier change or to a second night.
    is_fresh = nights.all_new_values(
      before.nights,
      night => night.approval,
      approval => approval is none or approval?.at == tx.now,
    )
    kept_fresh = tx.keeps_rule("an approval is given anew", is_fresh)
    proved require kept_fresh

    is_single = nights.all_changes(before.nights, (date, _, now) => {
      now?.approval is none or nights.all_changes(before.nights, (other, _, _) => other == date)
    })

    kept_single = tx.keeps_rule("approving a night changes no other", is_single)
    proved require kept_single

    changes_unapprove = walks.all_changes(
      before.walks,
      (key, _, _) => nights.get(key.0)?.approval is none,
    )
      and nights.all_changes(
        before.nights,
        (_, was, now) => now?.approval is none or have_same_settings(was, now),
      )
    kept_unapproved = tx.keeps_rule("any change removes a night's approval", changes_unapprove)
    proved require kept_unapproved

    past_is_fixed = nights.all_changes(
      before.nights,
      (date, _, _) => not before.has_ended(date, tx.now) and not after.has_ended(date, tx.now),
    ) and walks.all_changes(before.walks, (key, _, _) => not before.has_ended(key.0, tx.now))
    kept_past = tx.keeps_rule("a night that has ended never changes", past_is_fixed)
    proved require kept_past

    // This isn't an invariant, since an earlier release may have left a walk that breaks it, and
    // the server then wouldn't start.
    saved_walks_are_timely = walks.all_changes(before.walks, (key, _, now) => {
      stored = now else return true
      is_timely(stored.read(private_rows.read_as(stored.owner)), nights.get(key.0))
    })

    // A night that's just been opened has no earlier walks, by the invariant below.
    kept_walks_are_timely = nights.all_changes(before.nights, (date, was, now) => {
      was is none or have_same_timing(was, now) or after.has_timely_walks(date)
    })

    kept_times = tx.keeps_rule(
      "a walk meets its night's hours, and is over by noon",
      saved_walks_are_timely and kept_walks_are_timely,
    )
    proved require kept_times

    places_are_kept = sightings.all_changes(before.sightings, (_, was, now) => {
      keeps_places(turtles_in(was), turtles_in(now))
    })

    kept_places = tx.keeps_rule("a turtle keeps her marker and time", places_are_kept)
    proved require kept_places

    // So no change to a plan can take a turtle with it, either.
    same_turtles = sightings.all_changes(before.sightings, (_, was, now) => {
      turtles_in(was) == turtles_in(now)
    })

    kept_as_news =
      tx.keeps_rule("a turtle changes no walk or approval", same_turtles or is_plan_untouched)
    proved require kept_as_news

    only_own_turtles = sightings.all_changes(before.sightings, (key, was, now) => {
      is_theirs = before.walks.get(key)?.owner == tx.user_id and tx.role >= Role.leader.rank
      is_theirs or (is_coordinator and turtles_in(now).size < turtles_in(was).size)
    })

    kept_own_turtles = tx.keeps_rule("leaders report only their own turtles", only_own_turtles)
    proved require kept_own_turtles

    past_turtles_are_fixed =
      sightings.all_changes(before.sightings, (key, _, _) => not before.has_ended(key.0, tx.now))
    kept_past_turtles =
      tx.keeps_rule("an ended night's turtles never change", past_turtles_are_fixed)
    proved require kept_past_turtles

    // An earlier release may have saved an invisible name too.
    teams_are_visible = walks.all_changes(before.walks, (_, _, now) => {
      stored = now else return true
      stored.read(private_rows.read_as(stored.owner)) is some(walk) and is_visible(walk.team)
    })

    tx.guard_rule("a team's name can be seen", teams_are_visible)

    people_are_visible = names.all_new_values(before.names, name => name, name => is_visible(name))
    tx.guard_rule("a person's name can be seen", people_are_visible)

    places_are_visible = beach == before.beach or beach?.has_visible_names() != false
    tx.guard_rule("the beach's names can be seen", places_are_visible)

    history_is_honest = events.all_changes(before.events, (_, was, now) => {
      now is none or (was is none and now?.owner == tx.user_id)
    })

    tx.guard_rule("history is written once, in its author's name", history_is_honest)

    // An earlier release may have left more, so this is only about a night that gets another.
    history_is_short = events.all_changes(before.events, (key, _, now) => {
      now is none or events.count_under(key.0) <= max_events
    })

    tx.guard_rule("a night keeps only its latest changes", history_is_short)
  }

  fn invariants(before: State, after: State, edit checks: saved_state.Checks) {
    State { nights, walks, sightings, .. } = after

    // This can be broken by saving a walk, or by changing or canceling its night.
    saved_walks_fit = walks.all_changes(before.walks, (key, _, now) => {
      stored = now else return true
      fits(stored.read(private_rows.read_as(stored.owner)), nights.get(key.0))
    })

    kept_walks_fit = nights.all_changes(before.nights, (date, _, night) => {
      walks.all()
        .under(date)
        .values()
        .all(stored => fits(stored.read(private_rows.read_as(stored.owner)), night))
    })

    checks.guard_rule("a walk stays on its night's beach", saved_walks_fit and kept_walks_fit)

    turtles_fit = sightings.all_changes(before.sightings, (key, _, _) => after.turtles_fit(key))
      and walks.all_changes(before.walks, (key, _, _) => after.turtles_fit(key))
      and nights.all_changes(before.nights, (date, _, _) => {
        sightings.all().under(date).keys().all(key => after.turtles_fit(key))
      })

    checks.guard_rule("a turtle fits her night's beach, and her team's walk", turtles_fit)

    turtles_are_few = sightings.all_changes(before.sightings, (key, _, _) => {
      sightings.all().under(key.0).values().sum(row => turtles_in(row).size) <= max_turtles
    })

    checks.guard_rule("a night has no more turtles than it takes", turtles_are_few)
  }
}

fn turtles_in(row: Private<Sightings>?) -> List<Turtle> {
  stored = row else return []
  stored.read(private_rows.read_as(stored.owner))?.turtles else []
}

// Either one turtle has been withdrawn and the rest are untouched, or none has moved.
fn keeps_places(was: [Turtle], now: [Turtle]) -> Bool {
  if now.size < was.size {
    return now.size == was.size - 1 and any gone in 0..was.size {
      every i in 0..now.size {
        now[i] == was[if i < gone { i } else { i + 1 }]
      }
    }
  }

  every i in 0..was.size { now[i] == (Turtle { ..was[i], minutes: now[i].minutes }) }
}

fn State.turtles_fit(self, key: (Date, Text)) -> Bool {
  turtles = turtles_in(@sightings.get(key) else return true)
  night = @nights.get(key.0) else return false
  if turtles.is_empty() or turtles.any(turtle => not night.beach.has(turtle.marker)) {
    return false
  }

  stored = @walks.get(key) else return true
  stored.read(private_rows.read_as(stored.owner)) is some(walk)
    and can_meet(walk, turtles, night.beach.spacing)
}

fn have_same_settings(a: Night?, b: Night?) -> Bool {
  a?.terms == b?.terms and a?.beach == b?.beach
}

// Nothing else about a night bears on whether a walk's times suit it.
pub fn have_same_timing(a: Night?, b: Night?) -> Bool {
  a?.terms.hours() == b?.terms.hours() and a?.beach.spacing == b?.beach.spacing
}

// A walk that has no night is left to `fits`.
fn is_timely(walk: read Walk?, night: Night?) -> Bool {
  open = night else return true
  walk is some(planned) and planned.timing_problem(open.beach.spacing, open.terms.hours()) is none
}

fn State.has_timely_walks(self, date: Date) -> Bool {
  claim if succeeds {
    if @nights.row(date) is some(night) {
      result == every id: Text { @walk_suits((date, id), night) }
    } else {
      result
    }
  }

  night = @nights.get(date)
  rows = @walks.all().under(date).to_list()
  prove every row in rows { row.0.0 == date }
  prove every row in rows {
    @walks.row((date, row.0.1)) is some(stored) and identical(stored, row.1)
  }

  rows.all(((_, stored)) => is_timely(stored.read(private_rows.read_as(stored.owner)), night))
}

fn fits(walk: read Walk?, night: Night?) -> Bool {
  walk is some(planned) and night is some(open) and planned.stays_on(open.beach)
}

pub fn State.has_ended(self, date: Date, now: Moment) -> Bool {
  @nights.get(date) is some(night) and night.terms.have_ended(date, now)
}

// Adds this to the night's history, and removes any approval that the night had.
pub fn State.note_change(edit self, edit tx: saved_state.Tx, date: Date, take deed: Deed) {
  event = Event { at: tx.now, deed, was_approved: @nights.get(date)?.approval is not none }
  record(edit @events, edit tx, date, event)
  _ = @nights.update(date, night => { night.approval = none })
}

// Adds this to the night's history, and leaves its approval.
pub fn State.note_news(edit self, edit tx: saved_state.Tx, date: Date, take deed: Deed) {
  record(edit @events, edit tx, date, Event { at: tx.now, deed, was_approved: false })
}

fn record(
  edit events: store.Table<(Date, Text), Private<Event>>,
  edit tx: saved_state.Tx,
  date: Date,
  take event: Event,
) {
  events.insert((date, tx.new_id()), Private(tx.user_id, event))
  excess = max(events.count_under(date) - max_events, 0)
  for oldest in events.all().under(date).limit(excess).keys() { events.remove(oldest) }
}

// Each night that differs from `before` hadn't ended, still hasn't, and is now unapproved.
pub spec fn State.only_reopens_nights_of(self, before: State, now: Moment) -> Bool {
  every date: Date {
    @nights.row(date) == before.nights.row(date)
      or (not before.has_ended(date, now)
        and not @has_ended(date, now)
        and @nights.row(date)?.approval is none)
  }
}

// If there's a walk under this key, its times suit `night`.
pub spec fn State.walk_suits(self, key: (Date, Text), night: Night) -> Bool {
  stored = @walks.row(key) else return true
  stored.read(private_rows.read_as(stored.owner)) is some(walk)
    and walk.suits(night.beach.spacing, night.terms.hours())
}

// The turtles that are saved under this walk's key.
pub spec fn State.turtles_of(self, key: (Date, Text)) -> List<Turtle> {
  stored = @sightings.row(key) else return []
  stored.read(private_rows.read_as(stored.owner))?.turtles else []
}

// No plan or approval differs from `before`, and nor does any other walk's turtle.
pub spec fn State.differs_only_in_turtles_of(self, key: (Date, Text), before: State) -> Bool {
  identical(@nights, before.nights)
    and identical(@walks, before.walks)
    and @sightings.differs_only_at(before.sightings, key)
}

// There's a walk of theirs under this key, on a night that hasn't ended.
pub spec fn State.counts_on(self, leader_id: Str, key: (Date, Text), now: Moment) -> Bool {
  @walks.row(key)?.owner == leader_id and not @has_ended(key.0, now)
}

pub spec fn State.count_coming(self, leader_id: Str, now: Moment) -> Int {
  @walks.all().keys().count(key => @counts_on(leader_id, key, now))
}

// The plans are as they were `before`, except that each walk that counted on this leader has gone,
// and so has its night's approval.
pub spec fn State.is_without(self, leader_id: Str, before: State, now: Moment) -> Bool {
  has_other_walks = every key: (Date, Text) {
    @walks.row(key)
      == if before.counts_on(leader_id, key, now) { none } else { before.walks.row(key) }
  }

  has_other_walks and every date: Date {
    if before.nights.row(date) is some(night)
        and any id: Text { before.counts_on(leader_id, (date, id), now) } {
      @nights.row(date) == (Night { ..night, approval: none })
    } else {
      @nights.row(date) == before.nights.row(date)
    }
  }
}
