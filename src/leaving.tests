// What becomes of the walks of someone who is disabled or demoted.
import server/scenarios { wait }
import ./approvals { approve_day, is_approved }
import ./evenings { norte, open_evenings, plan_on, sur }
import ./main { play }
import ./people { invited }
import ./walks { teams_on }

with scenarios

test "a night that's under way loses a leaver's walk, and its approval" {
  play(() => {
    (coordinator, (ana, ana_id), (beto, _)) = (open_evenings(), invited("ana"), invited("beto"))
    plan_on(ana, norte(), [1])
    plan_on(beto, sur(), [1])
    approve_day(coordinator, 1)
    wait(17h + 55m)  // Norte set out five minutes ago.
    coordinator.send(
      each(Server.people.set_disabled(ana_id, true), Server.people.set_role(ana_id, :volunteer))
    )

    expect teams_on(beto, 1) == ["Sur"] and not is_approved(beto, 1)
  })
}
