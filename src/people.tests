import tasks
import test_tabs { css, open_tab }
import server/scenarios { anonymous, becomes_true, checkpoint }
import ./helpers/users { as_coordinator, id_of, invited, join_by_form, mailed_code, signed_in }
import ./main { play }
import ./people
import ./reset

test "a newcomer waits until a coordinator lets them in" with scenarios, test_tabs {
  play(() => {
    newcomer = open_tab("/")
    join_by_form(newcomer, "vera")
    expect newcomer.is_visible("A coordinator hasn't let you in yet.")

    office = as_coordinator().open_tab("/people")
    expect office.texts(css("tbody .badge")) == ["Waiting", "Coordinator"]
    office.click("Let in vera@example.com")
    office.click(test_tabs.role(:menuitemradio, "Volunteer"))
    expect becomes_true(1m, () => newcomer.is_visible("Your account"))
  })
}

test "a coordinator invites another, demotes them, and disables them" with scenarios, test_tabs {
  play(() => {
    (office, since) = (as_coordinator().open_tab("/account"), checkpoint())
    office.click("People")
    office.type("Their name", "ann")
    office.type("Their email", "ann@example.com")
    office.type("Their role", "coordinator")
    office.click("Invite")
    anonymous().send(Server.reset.set_password(mailed_code("ann", since), "a-password"))

    ann = signed_in("ann")
    expect ann.send(Server.people.list()).size == 2
    office.click("Change ann@example.com")
    office.click(test_tabs.role(:menuitemradio, "Patrol leader"))
    expect ann.send(Server.people.list()) fails e and e.kind is :forbidden
    office.click("Change ann@example.com")
    office.click("Disable the account")
    expect ann.send(Server.people.list()) fails e and e.kind is :signed_out
  })
}

test "a leader can't invite, promote or disable anyone" with scenarios {
  play(() => {
    ((ann, ann_id), (_, bo_id)) = (invited("ann"), invited("bo", :volunteer))
    for call in [
      Server.people.invite("cy", "cy@example.com", :volunteer),
      Server.people.set_role(ann_id, :coordinator),
      Server.people.set_disabled(bo_id, true),
    ] {
      expect ann.send(call) fails e and e.kind is :forbidden
    }
  })
}

test "a coordinator can disable another, even the first, but not themselves" with scenarios {
  play(() => {
    ((ann, ann_id), first) = (invited("ann", :coordinator), as_coordinator())
    ann.send(Server.people.set_disabled(id_of(ann, "admin"), true))
    expect first.send(Server.people.list()) fails e and e.kind is :signed_out
    expect ann.send(Server.people.set_disabled(ann_id, true)) fails e and e.kind is :forbidden
  })
}

test "if two coordinators demote each other at once, one of them is left" with scenarios {
  play(() => {
    ((ann, ann_id), first) = (invited("ann", :coordinator), as_coordinator())
    rivals = [(ann, id_of(first, "admin")), (first, ann_id)]
    _ = simulate(only: [], () => tasks.map_index(2, i => {
      rivals[i].0.post_call(Server.people.set_role(rivals[i].1, :leader))
    }))

    expect rivals.count(rival => rival.0.send(Server.account.me()).may_coordinate) == 1
  })
}
