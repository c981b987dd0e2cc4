// What the server saves, which has to pass rules.stet. Rows are held in memory, and each change is
// synced to a log on disk before the reply is sent.
import time { Date }
import server/members
import server/private_rows { Private }
import server/saved_state
import server/store
import ../share/beach { Beach, Name }
import ../share/roles { Role }
import ../share/terms { Terms }
import ../share/turtle { Turtle }
import ../share/walk { Walk }
import ./rules

// A form shows the message that follows each `where`.
pub type UserName = Text
  where not it.is_blank() and it.char_count() <= 100, "Enter a name of up to 100 characters."

// Other modules can't build one, and main.stet lets only `approvals.approve` ask for one.
pub type Approval { pub readonly coordinator_id: Text, pub readonly at: Moment }

pub Approval is store.Row

pub fn Approval.given_in(tx: saved_state.Tx) -> Approval {
  Approval { coordinator_id: tx.user_id, at: tx.now }
}

// Each night has its own copy of the beach, so that moving the markers doesn't rewrite the past.
pub data Night { beach: Beach, terms: Terms, approval: Approval? = none }

// One walk's turtles, in the order that they were met. They outlast the walk, so they have its
// name.
pub data Sightings { team: Name, turtles: List<Turtle> }

pub type Deed =
  | added(team: Text)
  | changed(team: Text)
  | moved(team: Text, from: Int, to: Int)
  | removed(team: Text)
  | set_terms(terms: Terms)
  | changed_beach
  | approved
  | withdrew
  | reported_turtle(team: Text, turtle: Turtle)
  | corrected_turtle(team: Text, turtle: Turtle, was: Int)
  | withdrew_turtle(team: Text, turtle: Turtle)

// `was_approved` is set if the deed ended an approval, which news of a turtle never does.
pub data Event { at: Moment, deed: Deed, was_approved: Bool }

pub const max_events = 100  // for each night

pub type State {
  // By user id. Show these to others, and not email addresses.
  pub names: store.Table<Text, UserName> = store.Table(),
  pub beach: Beach? = none,
  pub nights: store.Table<Date, Night> = store.Table(),

  // By night and id. A walk's owner is its leader.
  pub walks: store.Table<(Date, Text), Private<Walk>> = store.Table(),

  // Under the same key as their walk, and with the same owner.
  pub sightings: store.Table<(Date, Text), Private<Sightings>> = store.Table(),

  // By night and id. An event's owner is whoever caused it.
  pub events: store.Table<(Date, Text), Private<Event>> = store.Table(),
}

pub State is store.Tables

pub const database = saved_state.Database<State>.new()

// Users sign in with an email address that they've shown is theirs. Their session is in a cookie.
pub const store_options: saved_state.Options = saved_state.Options {
  members: members.Options {
    token_transport: :cookie,
    names: :confirmed_emails,
    // This lets a coordinator who leaves be removed by another.
    top_role: Role.coordinator.rank,
  },
}

pub State is saved_state.Stored {
  keeps_members = true
  keeps_jobs = true
  staff_role = Role.coordinator.rank  // The lowest rank for an export that takes `Staff`.

  // These two run after every change, whichever mutation, job or sign-up made it. If a rule is
  // broken, nothing is saved.
  fn rules(before: State, after: State, edit tx: saved_state.Tx) {
    // A new table won't compile until it's listed here. Give it rules too.
    State { names: _, beach: _, nights: _, walks: _, sightings: _, events: _ } = after

    // It's proved that no change breaks these.
    rules.about_who_plans(before, after, edit tx)
    rules.about_approvals(before, after, edit tx)
    rules.about_times(before, after, edit tx)
    rules.about_turtles(before, after, edit tx)

    // This claims nothing itself. Stet only asks each change to prove those functions' `proved
    // require` lines if their caller has one too.
    proved require true

    // These are only checked, and so are the invariants.
    rules.about_names(before, after, edit tx)
    rules.about_history(before, after, edit tx)
  }

  fn invariants(before: State, after: State, edit checks: saved_state.Checks) {
    rules.about_where_walks_go(before, after, edit checks)
    rules.about_where_turtles_are(before, after, edit checks)
  }
}

// Nothing else about a night bears on whether a walk's times suit it.
pub fn have_same_timing(a: Night?, b: Night?) -> Bool {
  a?.terms.hours() == b?.terms.hours() and a?.beach.spacing == b?.beach.spacing
}

pub fn State.has_ended(self, date: Date, now: Moment) -> Bool {
  @nights.get(date) is some(night) and night.terms.have_ended(date, now)
}

// Adds this to the night's history, and removes any approval that the night had.
pub fn State.note_change(edit self, edit tx: saved_state.Tx, date: Date, take deed: Deed) {
  event = Event { at: tx.now, deed, was_approved: @nights.get(date)?.approval is not none }
  record(edit @events, edit tx, date, event)
  _ = @nights.update(date, night => { night.approval = none })
}

// Adds this to the night's history, and leaves its approval.
pub fn State.note_news(edit self, edit tx: saved_state.Tx, date: Date, take deed: Deed) {
  record(edit @events, edit tx, date, Event { at: tx.now, deed, was_approved: false })
}

fn record(
  edit events: store.Table<(Date, Text), Private<Event>>,
  edit tx: saved_state.Tx,
  date: Date,
  take event: Event,
) {
  events.insert((date, tx.new_id()), Private(tx.user_id, event))
  excess = max(events.count_under(date) - max_events, 0)
  for oldest in events.all().under(date).limit(excess).keys() { events.remove(oldest) }
}

// ## What the claims say about the rows
// These are never built, so they give no code a way into a private row. They open rows for
// themselves, since they also judge the rules.

// Each night that differs from `before` hadn't ended, still hasn't, and is now unapproved.
pub spec fn State.only_reopens_nights_of(self, before: State, now: Moment) -> Bool {
  every date: Date {
    @nights.row(date) == before.nights.row(date)
      or (not before.has_ended(date, now)
        and not @has_ended(date, now)
        and @nights.row(date)?.approval is none)
  }
}

// If there's a walk under this key, its times suit `night`.
pub spec fn State.walk_suits(self, key: (Date, Text), night: Night) -> Bool {
  stored = @walks.row(key) else return true
  stored.read(private_rows.read_as(stored.owner)) is some(walk)
    and walk.suits(night.beach.spacing, night.terms.hours())
}

// The turtles that are saved under this walk's key.
pub spec fn State.turtles_of(self, key: (Date, Text)) -> List<Turtle> {
  stored = @sightings.row(key) else return []
  stored.read(private_rows.read_as(stored.owner))?.turtles else []
}

// No plan or approval differs from `before`, and nor does any other walk's turtle.
pub spec fn State.differs_only_in_turtles_of(self, key: (Date, Text), before: State) -> Bool {
  identical(@nights, before.nights)
    and identical(@walks, before.walks)
    and @sightings.differs_only_at(before.sightings, key)
}

// There's a walk of theirs under this key, on a night that hasn't ended.
pub spec fn State.counts_on(self, leader_id: Str, key: (Date, Text), now: Moment) -> Bool {
  @walks.row(key)?.owner == leader_id and not @has_ended(key.0, now)
}

pub spec fn State.count_coming(self, leader_id: Str, now: Moment) -> Int {
  @walks.all().keys().count(key => @counts_on(leader_id, key, now))
}

// The plans are as they were `before`, except that each walk that counted on this leader has gone,
// and so has its night's approval.
pub spec fn State.is_without(self, leader_id: Str, before: State, now: Moment) -> Bool {
  has_other_walks = every key: (Date, Text) {
    @walks.row(key)
      == if before.counts_on(leader_id, key, now) { none } else { before.walks.row(key) }
  }

  has_other_walks and every date: Date {
    if before.nights.row(date) is some(night)
        and any id: Text { before.counts_on(leader_id, (date, id), now) } {
      @nights.row(date) == (Night { ..night, approval: none })
    } else {
      @nights.row(date) == before.nights.row(date)
    }
  }
}
