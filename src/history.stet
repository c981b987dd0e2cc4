// Who has done what to a night, so that a coordinator can tell why it needs approving again.
import time { Date }
import server/backend { User }
import ../share/clock
import ../share/turtle { Turtle }
import ./access
import ./account
import ./state { Deed, State, max_events }

pub data Entry { at: Moment, who: Text, what: Text, ended_approval: Bool }

// The newest first.
export query recent(user: User, db: State, date: Date) -> List<Entry> {
  access.latest_events(db, access.viewer(user), date, max_events)
    .map(((author_id, event)) => Entry {
      at: event.at,
      who: account.name_of(db, author_id),
      what: describe(event.deed),
      ended_approval: event.was_approved,
    })
}

fn describe(deed: Deed) -> Text {
  match deed {
    :added(team) => "planned a walk for {team}"
    :changed(team) => "changed the walk for {team}"
    :moved(team, from, to) =>
      "moved the start for {team} from {clock.label(from)} to {clock.label(to)}"
    :removed(team) => "removed the walk for {team}"
    :set_terms(terms) =>
      "set the night to {terms.hours().label()}, with a limit of {clock.length(terms.limit)}"
    :changed_beach => "changed the beach"
    :approved => "approved the night"
    :withdrew => "withdrew the approval"
    :reported_turtle(team, turtle) =>
      "reported a turtle for {team} {place_of(turtle)}, for {turtle.minutes} min"
    :corrected_turtle(team, turtle, was) =>
      "corrected the turtle for {team} {place_of(turtle)} from {was} to {turtle.minutes} min"
    :withdrew_turtle(team, turtle) => "withdrew the turtle for {team} {place_of(turtle)}"
  }
}

fn place_of(turtle: Turtle) -> Text { "at marker {turtle.marker} at {clock.label(turtle.minute)}" }
