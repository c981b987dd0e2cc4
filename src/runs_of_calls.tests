// Long runs of calls by several people, checked against the brief after each one.
import calls { Edit, Seen }
import tasks
import server/scenarios { Reply, TestClient }
import ../share/beach { Beach }
import ../share/clock
import ../share/samples { march, north_walk, short_beach, walk_of }
import ../share/terms { Terms }
import ./approvals
import ./helpers/plans { leading, plan_for }
import ./helpers/seasons { open_season }
import ./helpers/users { invited }
import ./main { play }
import ./nights { Plan }
import ./survey
import ./walks

with scenarios

type Action = add | change | remove | set_hours | resize_beach | approve
type Step { who: u8, action: Action, number: u8 }

fn attempt(step: Step, client: TestClient, plan: Plan) -> Reply {
  (date, number) = (plan.date, Int(step.number))
  walk = walk_of("Team {number % 7}", clock.label(600 + number), 1, [(2 + number % 5, 10)])
  target = plan.walks.get(number % max(plan.walks.size, 1))
  (id, saved) = (target?.id else "gone", target?.walk else walk)
  terms = Terms { ..plan.terms, ends: clock.time_at(650 + number) }
  beach = Beach { ..plan.beach, last_marker: 3 + number % 5 }
  match step.action {
    :add => client.post_call(Server.walks.add(date, walk))
    :change => client.post_call(Server.walks.change(date, id, Edit.of(saved, walk)))
    :remove => client.post_call(Server.walks.remove(date, id, Seen.of(saved)))
    :set_hours => client.post_call(Server.nights.set_terms(date, Edit.of(plan.terms, terms)))
    :resize_beach => client.post_call(Server.survey.describe(Edit.of(plan.beach, beach)))
    :approve => client.post_call(Server.approvals.approve(Seen.of(plan)))
  }
}

test "no run of calls keeps an approval through a change, or touches another's walk" (
  steps: [Step; 30],
) {
  set_time_limit(5m)
  play(() => {
    people = [open_season(), leading("ana", north_walk()).0, invited("beto").0]
    for step in steps {
      who = Int(step.who % 3)
      before = plan_for(people[who], 1)
      status = attempt(step, people[who], before).status()
      after = plan_for(people[who], 1)

      // A 500 would mean that only the store's own rules had stopped the call.
      expect status == 200 or (400 <= status < 500 and after == before)
      expect after.walks.all(planned => planned.walk.stays_on(after.beach))
      if step.action is :approve {
        expect (status == 200) == (who == 0 and not before.walks.is_empty())
        expect after == Plan { ..before, approval: after.approval }
      } else {
        expect after == before or after.approval is none
      }

      if who != 0 or step.action is not :remove {
        expect after.walks.filter(it => not it.is_mine) == before.walks.filter(it => not it.is_mine)
      }
    }
  })
}

test "if a walk races a shorter beach or its night's canceling, just one of them is saved" {
  play(() => {
    (coordinator, cancels) = (open_season(), each(true, false))
    shorter = Beach { ..short_beach, last_marker: 4 }
    replies = simulate(only: [], () => tasks.map_index(2, i => {
      if i == 0 {
        coordinator.post_call(Server.walks.add(march(1), north_walk()))
      } else if cancels {
        coordinator.post_call(Server.nights.cancel(march(1)))
      } else {
        coordinator.post_call(Server.survey.describe(Edit.of(short_beach, shorter)))
      }
    }))

    statuses = replies.map(reply => reply.status())
    expect statuses == [200, 400] or statuses == [if cancels { 404 } else { 400 }, 200]
  })
}
