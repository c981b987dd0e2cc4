// A turtle that a team stays with, and what that does to the rest of its walk.
import json { Json }
import ./beach { Marker, Spacing }
import ./clock { Span }
import ./walk { Leg, Stop, Walk }

pub type Stay = Int where 1 <= it <= max_stay, "Enter a stay from 1 to 240 minutes."

pub const max_stay = 240
pub const max_turtles = 100  // for each night
pub const max_minutes_ahead = 30

// The team arrived at `marker` at `minute`, counting earlier turtles, and stayed for `minutes`.
// `pass` is that pass's number, which tells apart two that begin in the same minute.
pub data Turtle { marker: Marker, pass: Int, minute: Int, minutes: Stay }

pub Turtle is Json

// An unbroken stay at a marker, which is an instant unless the team rests there. A marker's passes
// are numbered from 1, and `stop` is the position of the stop that the team was heading for.
pub data Pass { key number: Int, stop: Size, span: Span }

pub fn passes_at(marker: Marker, walk: Walk, spacing: Spacing) -> List<Pass> {
  claim every pass in result {
    pass.stop < walk.stops.size and walk.arrives(pass.stop, marker, spacing, pass.span.from)
  }

  claim every stop in 0..walk.stops.size {
    every minute: Int {
      if walk.arrives(stop, marker, spacing, minute) {
        any pass in result { pass.span.from == minute }
      }
    }
  }

  var passes = List<Pass>()
  for stop, leg in walk.legs(spacing) {
    span = leg.visit(marker) else continue
    if stop > 0 and leg.from == marker {
      passes[passes.size - 1].span.to = span.to
    } else {
      passes.push(Pass { number: passes.size + 1, stop, span })
    }
  }

  passes
}

// A pass is known by its arrival, since a change to the plan can renumber it. Its `number` only
// chooses among those that begin in the same minute.
pub fn find_pass(passes: [Pass], arrival: Int, number: Int) -> Pass? {
  passes.filter(pass => pass.span.from == arrival).min_by(pass => (pass.number - number).abs())
}

// The walk as it goes with these turtles, which are in the order that they were met. Each becomes
// a stop, so whatever measures a walk counts them. It's none if the team would miss one.
pub fn held_up(take walk: Walk, turtles: [Turtle], spacing: Spacing) -> Walk? {
  claim terminates
  claim if turtles.is_empty() { result == old walk }

  // The team sets out as planned, and finishes later by just its turtles' minutes.
  claim if result is some(held) {
    held.start == (old walk).start
      and held.ends(spacing) == (old walk).ends(spacing) + turtles.sum(turtle => turtle.minutes)
  }

  latest = turtles.last() else return walk

  // allow(deep-input): a night has at most `max_turtles`.
  meeting(latest, try held_up(walk, turtles[..turtles.size - 1], spacing), spacing)
}

spec fn meets(walk: Walk, turtle: Turtle, spacing: Int) -> Bool {
  any stop in 0..walk.stops.size { walk.arrives(stop, turtle.marker, spacing, turtle.minute) }
}

// The team arrives at her marker at her time and stays for her minutes. Nothing before that moves,
// and all that's after it slips by as much.
spec fn is_delayed_by(turtle: Turtle, held: Walk, before: Walk, spacing: Int) -> Bool {
  any stop in 0..before.stops.size {
    before.arrives(stop, turtle.marker, spacing, turtle.minute)
      and held.pauses(
        before,
        stop,
        Stop { id: 0, marker: turtle.marker, rest: turtle.minutes },
        spacing,
      )
  }
}

// That's so of each turtle, given the walk as it went with those before her.
pub proof fn each_turtle_delays(walk: Walk, turtles: [Turtle], spacing: Spacing) {
  claim if turtles.last() is some(latest) and held_up(walk, turtles, spacing) returns outcome {
    match (held_up(walk, turtles[..turtles.size - 1], spacing), outcome) {
      (some(before), some(held)) => is_delayed_by(latest, held, before, spacing)
      (some(before), none) => not meets(before, latest, spacing)
      (none, held) => held is none
    }
  }
}

// It's none if the team doesn't arrive at her marker at her time.
fn meeting(turtle: Turtle, take walk: Walk, spacing: Spacing) -> Walk? {
  claim if result is some(held) {
    is_delayed_by(turtle, held, old walk, spacing)
      and held.ends(spacing) == (old walk).ends(spacing) + turtle.minutes
  } else {
    not meets(old walk, turtle, spacing)
  }

  pass = try find_pass(passes_at(turtle.marker, walk, spacing), turtle.minute, turtle.pass)
  walk.with_pause(pass.stop, Stop { id: 0, marker: turtle.marker, rest: turtle.minutes })
}

// The first turtle whose marker the team wouldn't arrive at, at her time.
pub fn first_missed(walk: Walk, turtles: [Turtle], spacing: Spacing) -> Turtle? {
  var held = walk
  for turtle in turtles { held = meeting(turtle, held, spacing) else return turtle }
  none
}

// Whether this leg of a held-up walk ends with a turtle, and not with a planned stop.
pub fn ends_with_turtle(leg: Leg, turtles: [Turtle]) -> Bool {
  leg.rest > 0 and turtles.any(turtle => turtle.marker == leg.to and turtle.minute == leg.arrives())
}

// When the team arrives at each of its planned stops. It's none if it would miss a turtle.
pub fn arrivals(walk: Walk, turtles: [Turtle], spacing: Spacing) -> List<Int>? {
  legs = (try held_up(walk, turtles, spacing)).legs(spacing)
  var minutes = List<Int>()
  for i, leg in legs {
    if ends_with_turtle(leg, turtles) { continue }
    has_turtle = i > 0 and leg.from == leg.to and ends_with_turtle(legs[i - 1], turtles)
    minutes.push(if has_turtle { legs[i - 1].arrives() } else { leg.arrives() })
  }

  minutes
}

pub type PassProblem = not_begun | too_far_ahead | not_after_latest

// Why a turtle can't be reported at the pass that begins at `minute`, if she can't. A team stays
// at least a minute with each, so the passes that are later in the walk are those that begin later.
pub fn problem_with(minute: Int, walk: Walk, earlier: [Turtle], now: Int) -> PassProblem? {
  if now < clock.minute_of(walk.start) { return :not_begun }
  if earlier.last() is some(latest) and minute <= latest.minute { return :not_after_latest }
  if minute > now + max_minutes_ahead { return :too_far_ahead }
  none
}

// It's 0 while the team is there.
pub fn Pass.minutes_from(self, now: Int) -> Int { max(max(@span.from - now, now - @span.to), 0) }

// The passes at which a turtle can be reported, the nearest to now first, and the earlier of two.
// `held` is the walk as it goes with the `earlier` turtles.
pub fn offered(
  marker: Marker,
  held: Walk,
  earlier: [Turtle],
  spacing: Spacing,
  now: Int,
) -> List<Pass> {
  passes_at(marker, held, spacing)
    .filter(pass => problem_with(pass.span.from, held, earlier, now) is none)
    .sorted_by(pass => pass.minutes_from(now))
}

// The team arrives at each of its turtles at her time, and is still off the beach by noon.
pub fn can_meet(walk: Walk, turtles: [Turtle], spacing: Spacing) -> Bool {
  held_up(walk, turtles, spacing) is some(held) and held.hours(spacing).to <= clock.minutes_a_day
}
