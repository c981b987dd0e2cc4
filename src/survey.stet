// The coordinator's description of the beach.
import calls { Edit }
import time { Date }
import server/backend { Staff, Tx, User }
import ../share/beach { Beach, max_landmarks, max_markers }
import ./access
import ./naming
import ./nights
import ./state { Night, State }
import ./turtles

// This is none until a coordinator has described the beach.
export query current(user: User, db: State) -> Beach? {
  access.current_beach(db, access.viewer(user))
}

// allow(mass-assignment): a coordinator sets every field of the beach.
export mutation describe(_: Staff, edit db: State, edit tx: Tx, change: Edit<Beach?>) -> Beach? {
  described = change.over(db.beach) else fail calls.invalid("Describe the beach first.")
  if described != db.beach { check_names(described) }
  check_markers(described)
  check_landmarks(described)
  db.beach = described
  for date in db.nights.all().keys() {
    invariant db.only_reopens_nights_of(old db, tx.now)
    invariant every key: (Date, Text) {
      if db.nights.row(key.0) is some(night) {
        state.have_same_timing((old db).nights.row(key.0), night) or db.walk_suits(key, night)
      }
    }

    move_night(edit db, edit tx, date, described)
  }

  described
}

// A night that's over keeps the beach that it was walked on.
fn move_night(edit db: State, edit tx: Tx, date: Date, described: Beach) {
  night = db.nights.get(date) else return
  if night.terms.have_ended(date, tx.now) or night.beach == described { return }
  moved = Night { ..night, beach: described, approval: none }
  turtles.check_beach_keeps(db, tx, date, described)
  nights.check_walks_still_fit(db, tx, date, night, moved)
  db.note_change(edit tx, date, :changed_beach)
  db.nights.put(date, moved)
}

fn check_names(described: Beach) {
  naming.check(described.name, field: "name")
  for i, landmark in described.landmarks {
    naming.check(landmark.name, field: "landmarks[{i}].name")
  }
}

fn check_markers(described: Beach) {
  if described.marker_count() < 2 {
    fail calls.invalid("The last marker has to come after the first.", field: "last_marker")
  }

  if described.marker_count() > max_markers {
    fail calls.invalid("A beach can have up to {max_markers} markers.", field: "last_marker")
  }
}

fn check_landmarks(described: Beach) {
  landmarks = described.landmarks
  if landmarks.size > max_landmarks {
    fail calls.invalid("A beach can have up to {max_landmarks} landmarks.")
  }

  for i, landmark in landmarks {
    field = "landmarks[{i}].marker"
    if not described.has(landmark.marker) {
      fail calls.invalid("The beach has no marker {landmark.marker}.", field: field)
    }

    if landmarks[..i].any(other => other.marker == landmark.marker or other.id == landmark.id) {
      fail calls.invalid("That landmark is listed already.", field: field)
    }
  }
}
