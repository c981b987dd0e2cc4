// These tests break each rule on purpose. The mutations never do, so nothing else would notice if a
// rule were weakened or removed.
import ../share/clock { march }
import ./nights { short_night }
import ./survey { short_beach }

// Marta is the coordinator, Ana and Beto are leaders, and Vera is a volunteer.
table role_of(user_id: Str) -> Role {
  "marta" => :coordinator
  "vera"  => :volunteer
  else    => :leader
}

fn plain_night() -> Night { Night { beach: short_beach, terms: short_night() } }

// It's noon on March 2, so the first of these nights is over.
fn sample_state() -> State {
  var sample = State {}
  for day in 1..=3 { sample.nights.insert(march(day), plain_night()) }
  sample
}

// Returns the rule that stops `user_id` from making this edit, if any.
fn broken_rule(user_id: Str, make_edit: fn(edit State)) -> Text? {
  before = sample_state()
  var after = copy before
  var tx = saved_state.fake_tx(user_id, clock.moment(march(2), 0), role_of(user_id).rank)
  make_edit(edit after)
  saved_state.run_rules(before, after, edit tx)
  tx.broken_rule.map(rule => Text(rule.text()))
}

test "names" {
  expect broken_rule(each("ana", "marta"), db => db.names.put("ana", "Ana")) is none
  expect broken_rule("beto", db => db.names.put("ana", "Ana"))
    == "only a coordinator can set someone else's name"
}

test "the beach" {
  expect broken_rule("marta", db => { db.beach = short_beach }) is none
  expect broken_rule("ana", db => { db.beach = short_beach })
    == "only a coordinator can describe the beach"
}

test "a night's settings" {
  rule = "only a coordinator can open, set or cancel a night"
  looser = Night { ..plain_night(), terms: Terms { ..short_night(), limit: 600 } }
  longer = Night { ..plain_night(), beach: Beach { ..short_beach, last_marker: 9 } }
  for (day, night) in [(4, plain_night()), (3, looser), (3, longer)] {
    expect broken_rule("marta", db => db.nights.put(march(day), night)) is none
    expect broken_rule("ana", db => db.nights.put(march(day), night)) == rule
  }
}

test "the past" {
  rule = "a night that has ended never changes"
  looser = Night { ..plain_night(), terms: Terms { ..short_night(), limit: 600 } }
  expect broken_rule("marta", db => db.nights.put(march(1), looser)) == rule
}
