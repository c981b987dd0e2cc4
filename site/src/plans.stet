// What the page reads off a night's plan.
import ../../share/beach { Beach }
import ../../share/turtle { Turtle, held_up }
import ../../share/walk { Walk }
import ../../src/nights { Plan, PlannedWalk }

// Two accounts may have the same name.
pub data Leader { id: Text, name: Text }

pub fn leader_of(planned: PlannedWalk) -> Leader {
  Leader { id: planned.leader_id, name: planned.leader }
}

// The walk as it goes, with its turtles.
pub fn walked(planned: PlannedWalk, beach: Beach) -> Walk {
  claim result == held_up(planned.walk, planned.turtles, beach.spacing)

  held_up(planned.walk, planned.turtles, beach.spacing) else panic("a saved walk meets its turtles")
}

pub fn turtles_of(plan: Plan, id: Text?) -> List<Turtle> {
  spec position = plan.walks.find_where(planned => planned.id == id)
  claim if position is some(i) { result == plan.walks[i].turtles } else { result.is_empty() }

  plan.walks.first_where(planned => planned.id == id)?.turtles else []
}

pub fn without_turtles(plan: Plan) -> Plan {
  Plan { ..plan, walks: plan.walks.map(it => PlannedWalk { ..it, turtles: [] }), turtles: [] }
}
