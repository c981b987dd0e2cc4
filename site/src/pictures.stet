// A picture is a night as one screen shows it: its saved walks, any that's being tried out, and how
// much of it is left. The chart, figures, table and warnings all come from that.
import ../../share/beach { Beach }
import ../../share/clock { Span }
import ../../share/coverage { Coverage, all_night }
import ../../share/patrols { Patrols }
import ../../share/terms { Terms }
import ../../share/turtle { Turtle, held_up }
import ../../share/walk { Walk }
import ../../src/nights { Plan }
import ./plans { Leader, leader_of, turtles_of, walked }

// A `proposed` line is a walk that isn't saved yet, and a `replaced` one is what it would replace.
pub type Stroke = saved | proposed | replaced

// `walk` counts the team's turtles, and `planned` doesn't.
pub data Line { walk: Walk, planned: Walk, leader: Leader, color: Int, stroke: Stroke = :saved }

pub data Picture {
  beach: Beach,
  terms: Terms,
  lines: List<Line>,
  turtles: List<Turtle>,
  since: Int = all_night,  // For "From now", it's the minute that the picture starts at.
}

pub fn Picture.is_all_night(self) -> Bool { @since == all_night }

// The part of the night that's drawn. The gaps and the warnings still go by the night's own hours.
pub fn Picture.shown_hours(self) -> Span {
  Span { from: max(@since, @terms.hours().from), to: @terms.hours().to }
}

// The picture without what's over by the minute `since`.
pub fn Picture.shown_since(self, since: Int) -> Picture {
  claim if since == all_night { result == self } else { result.since == since }
  claim result.beach == @beach and result.terms == @terms and result.lines == @lines
  claim if since != all_night {
    every turtle: Turtle {
      result.turtles.has(turtle)
        == (@turtles.has(turtle) and since - turtle.minute < turtle.minutes)
    }
  }

  if since == all_night { return self }
  Picture { ..self, since, turtles: @turtles.filter(it => it.minute + it.minutes > since) }
}

// style.css has a `team-N` class for each of these.
pub fn color_at(position: Int) -> Int { position % 6 + 1 }

pub spec fn Picture.counts(self, walk: Walk) -> Bool {
  any line in @lines { line.walk == walk and line.stroke is (:saved | :proposed) }
}

pub fn picture_of(plan: Plan) -> Picture {
  claim result.beach == plan.beach and result.terms == plan.terms and result.since == all_night
  claim every walk: Walk {
    result.counts(walk) == any planned in plan.walks { walked(planned, plan.beach) == walk }
  }

  lines = List.filled_by(plan.walks.size, i => Line {
    walk: walked(plan.walks[i], plan.beach),
    planned: plan.walks[i].walk,
    leader: leader_of(plan.walks[i]),
    color: color_at(i),
  })

  Picture {
    beach: plan.beach,
    terms: plan.terms,
    lines,
    turtles: plan.turtles.map(it => it.turtle),
  }
}

// The plan as it would be with `walk` in place of the one that has this id, or else added. It's
// none if `walk` would miss one of that one's turtles.
pub fn picture_with(plan: Plan, id: Text?, walk: Walk, leader: Leader) -> Picture? {
  spec replaced = plan.walks.find_where(planned => planned.id == id)
  spec proposed = held_up(walk, turtles_of(plan, id), plan.beach.spacing)
  claim (result is none) == (proposed is none)
  claim if result is some(shown) {
    shown.beach == plan.beach
      and shown.terms == plan.terms
      and shown.since == all_night
      and every other: Walk {
        shown.counts(other)
          == (other == proposed or any i in 0..plan.walks.size {
            replaced != i and walked(plan.walks[i], plan.beach) == other
          })
      }
  }

  held = try held_up(walk, turtles_of(plan, id), plan.beach.spacing)
  var picture = picture_of(plan)
  position = plan.walks.find_where(planned => planned.id == id)
  if position is some(i) { picture.lines[i].stroke = :replaced }
  color = color_at(position else plan.walks.size)
  picture.lines.push(Line { walk: held, planned: walk, leader, color, stroke: :proposed })
  picture
}

pub fn Line.is_held_up(self) -> Bool { @stroke != :replaced and @walk != @planned }

// The walks that count as cover.
pub fn Picture.patrols(self) -> Patrols {
  claim result.beach == @beach
  claim every walk: Walk { result.walks.has(walk) == @counts(walk) }

  Patrols(@beach, @lines.filter(line => line.stroke != :replaced).map(line => line.walk))
}

pub fn Picture.measure(self) -> Coverage {
  claim any patrols: Patrols {
    patrols.beach == @beach
      and (every walk: Walk { patrols.walks.has(walk) == @counts(walk) })
      and result.is_of(patrols, @terms, @since)
  }

  coverage.measure(@patrols(), @terms, since: @since)
}
