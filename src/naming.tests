// walks.tests has the tests of a team's name.
import calls { Edit }
import test_tabs { css }
import server/saved_state
import server/scenarios { anonymous }
import ../share/beach { Beach, Landmark }
import ../share/roles { Role }
import ../share/samples { short_beach }
import ./account
import ./helpers/seasons { open_season }
import ./helpers/users { as_coordinator }
import ./main { play }
import ./people
import ./state { State }
import ./survey

const for_a_person = "Enter a name of up to 100 characters."

test "nobody joins, is invited or is renamed with a name that can't be seen" with scenarios {
  play(() => {
    coordinator = as_coordinator()
    name: UserName = each("\u{ad}", "\u{3164}", "\u{200e} \u{fe0f}")
    expect anonymous().send(Server.account.join(name, "bo@example.com", "a-password", none)) fails e
      and e.message == for_a_person
    expect coordinator.send(Server.people.invite(name, "bo@example.com", :leader)) fails e
      and e.message == for_a_person
    expect coordinator.send(Server.account.rename(Edit.of("Coordinator", name))) fails e
      and e.message == for_a_person
    expect coordinator.send(Server.people.list()).map(it => it.name) == ["Coordinator"]
  })
}

test "the forms say which name can't be seen" with scenarios, test_tabs {
  play(() => {
    coordinator = open_season()
    tab = coordinator.open_tab("/beach")
    tab.click("Add a landmark")
    tab.type("Marker of landmark 1", "2")
    tab.type("Name of landmark 1", "Station")
    field = each("Name of the beach", "Name of landmark 1")
    tab.type(field, "\u{3164}")
    tab.click("Save the beach")
    expect tab.texts(css(".field-error")) == ["Enter a name of up to 30 characters."]
    expect tab.attribute(field, "aria-invalid") == "true"
    expect coordinator.send(Server.survey.current()) == short_beach

    tab.visit("/account")
    tab.type("Your name", "\u{3164}")
    tab.click("Change name")
    expect tab.is_visible(for_a_person)
  })
}

test "invisible names that an earlier release saved hold up no other change" {
  nameless = Beach { ..short_beach, landmarks: [Landmark { id: 1, marker: 2, name: "\u{ad}" }] }
  var before = State { beach: nameless }
  before.names.put("ana", "\u{ad}")
  var db = copy before, tx = saved_state.fake_tx("ana", Moment.epoch(), Role.leader.rank)
  _ = account.rename(edit db, edit tx, Edit.of("\u{ad}", each("\u{ad}", "Ana")))
  saved_state.run_rules(before, db, edit tx)
  expect tx.broken_rule is none
}
