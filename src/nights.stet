// The nights that everyone looks at, and what the coordinator does to them.
import calls { Edit }
import time { Date }
import unicode
import server/backend { Now, Staff, Tx, User }
import ../share/beach { Beach }
import ../share/clock
import ../share/terms { Terms }
import ../share/turtle { Turtle }
import ../share/walk { Walk }
import ./access { Viewer }
import ./account
import ./state { Night, State }
import ./turtles { ListedTurtle, are_listed }

pub type NightCount = Int where 1 <= it <= 31, "Open from 1 to 31 nights at a time."

const max_days_ahead = 366

pub data PlannedWalk {
  key id: Text,
  leader_id: Text,
  leader: Text,
  walk: Walk,
  turtles: List<Turtle> = [],
  is_mine: Bool,
  may_copy: Bool,
  may_change: Bool,
  may_remove: Bool,
}

pub data Approved { by: Text, at: Moment }

// All that's planned for one night. Its walks are in order of their teams' names, so that a team
// tends to keep its color from night to night.
pub data Plan {
  key date: Date,
  beach: Beach,
  terms: Terms,
  walks: List<PlannedWalk>,
  turtles: List<ListedTurtle> = [],  // with those whose walks have been removed
  approval: Approved?,
  has_ended: Bool,
}

// It has its night's beach, hours and limit, and all of its walks and turtles and no others, as
// they're saved.
pub spec fn Plan.is_saved_in(self, db: State) -> Bool {
  has_no_others = every planned in @walks {
    db.walks.row((@date, planned.id)) is some(stored)
      and access.holds(stored, planned.walk)
      and planned.turtles == db.turtles_of((@date, planned.id))
  }

  has_all = every id: Text {
    if db.walks.row((@date, id)) is not none {
      any planned in @walks { planned.id == id }
    }
  }

  db.nights.row(@date) is some(night)
    and night.beach == @beach
    and night.terms == @terms
    and has_all
    and has_no_others
    and are_listed(@turtles, db, @date)
}

// It's that night's plan, and says that it's approved only when it is.
pub spec fn Plan.shows(self, date: Date, db: State) -> Bool {
  @date == date
    and @is_saved_in(db)
    and (@approval is none) == (db.nights.row(date)?.approval is none)
}

pub fn plan_of(db: State, viewer: Viewer, date: Date, now: Moment) -> Plan? {
  claim if succeeds {
    if result is some(plan) { plan.shows(date, db) } else { db.nights.row(date) is none }
  }

  night = try access.night(db, viewer, date)
  has_ended = night.terms.have_ended(date, now)
  var walks = access.walks(db, viewer, date).map(owned => PlannedWalk {
    id: owned.id,
    leader_id: owned.leader_id,
    leader: account.name_of(db, owned.leader_id),
    walk: owned.walk,
    turtles: access.turtles_of(db, viewer, date, owned.id),
    is_mine: owned.leader_id == viewer.id,
    may_copy: access.may(viewer, :change, owned.leader_id),
    may_change: not has_ended and access.may(viewer, :change, owned.leader_id),
    may_remove: not has_ended and access.may(viewer, :remove, owned.leader_id),
  })

  walks.sort_by(planned => unicode.name_key(planned.walk.team))
  approval = night.approval.map(given => Approved {
    by: account.name_of(db, given.coordinator_id),
    at: given.at,
  })

  Plan {
    date,
    beach: night.beach,
    terms: night.terms,
    walks,
    turtles: turtles.listed(db, viewer, date, has_ended),
    approval,
    has_ended,
  }
}

export query plan(user: User, db: State, now: Now, date: Date) -> Plan {
  claim if succeeds { result.shows(date, db) }

  plan_of(db, access.viewer(user), date, now) else fail access.no_such_night()
}

// Returns how many of these nights weren't open already.
// allow(mass-assignment): a coordinator sets all of a night's terms.
export mutation open(
  _: Staff,
  edit db: State,
  edit tx: Tx,
  first: Date,
  count: NightCount,
  terms: Terms,
) -> Int {
  beach = copy (db.beach else fail calls.invalid("Describe the beach before you open a night."))
  check_terms(terms, first, tx.now)
  if time.days_between(clock.local_date(tx.now), first) + count > max_days_ahead {
    fail calls.invalid("Nights can be opened up to a year ahead.", field: "first")
  }

  last = first.plus_days(count - 1) else panic("it's within a year")
  dates = first.through(last).filter(date => not db.nights.has(date))
  for date in dates {
    invariant db.only_reopens_nights_of(old db, tx.now)
    invariant every day: Date {
      (old db).nights.row(day) is none or db.nights.row(day) == (old db).nights.row(day)
    }

    db.nights.insert(date, Night { beach, terms })
  }

  dates.size
}

// allow(mass-assignment): a coordinator sets all of a night's terms.
export mutation set_terms(
  _: Staff,
  edit db: State,
  edit tx: Tx,
  date: Date,
  change: Edit<Terms>,
) -> Terms {
  night = access.night_to_change(db, tx, date)
  terms = change.over(night.terms)
  check_terms(terms, date, tx.now)
  if terms != night.terms {
    changed = Night { ..night, terms, approval: none }
    check_walks_still_fit(db, tx, date, night, changed)
    db.note_change(edit tx, date, :set_terms(terms))
    db.nights.put(date, changed)
  }

  terms
}

export mutation cancel(_: Staff, edit db: State, edit tx: Tx, date: Date) {
  if not db.nights.has(date) { return }
  _ = access.night_to_change(db, tx, date)
  if db.walks.count_under(date) > 0 {
    fail calls.invalid("Remove this night's walks before you cancel it.")
  }

  if db.sightings.count_under(date) > 0 {
    fail calls.invalid("A night with turtles can't be canceled.")
  }

  db.nights.remove(date)
  for key in db.events.all().under(date).keys() { db.events.remove(key) }
}

fn check_terms(terms: Terms, date: Date, now: Moment) {
  if terms.hours().minutes() <= 0 {
    fail calls.invalid("A night has to end after it starts, and before noon.", field: "ends")
  }

  if terms.have_ended(date, now) { fail calls.invalid("That night would be over already.") }
}

// Refuses a change to a night's hours or beach that one of its walks wouldn't fit.
pub fn check_walks_still_fit(db: State, tx: Tx, date: Date, was: Night, now: Night) {
  claim if succeeds and not state.have_same_timing(was, now) {
    every id: Text { db.walk_suits((date, id), now) }
  }

  planned = access.walks(db, access.editor(tx), date)
  for done, owned in planned {
    invariant state.have_same_timing(was, now)
      or every i in 0..done { db.walk_suits((date, planned[i].id), now) }

    problem = misfit(owned.walk, was, now) else continue
    fail calls.invalid(
      "{owned.walk.team} {problem} on {clock.date_label(date)}. That walk has to change first."
    )
  }
}

fn misfit(walk: Walk, was: Night, now: Night) -> Text? {
  if not walk.stays_on(now.beach) { return "walks beyond those markers" }

  // A walk that an earlier release left outside the hours mustn't hold up a new limit or landmark.
  // This doesn't call `state.have_same_timing`, or one slip would change the rule along with it.
  (spacing, hours) = (now.beach.spacing, now.terms.hours())
  if spacing == was.beach.spacing and hours == was.terms.hours() { return none }
  match try walk.timing_problem(spacing, hours) {
    :misses_night => "would miss the night's hours"
    :runs_past_noon => "would walk past noon"
  }
}
