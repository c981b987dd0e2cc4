// A team's walk, and the time at which it reaches each marker.
import json { Json }
import time { TimeOfDay }
import ./beach { Beach, Marker, Name, Spacing }
import ./clock { Span }

pub type Pace = Decimal(1) where 0.5 <= it <= 8.0, "Enter a pace from 0.5 to 8 km/h."
pub type Rest = Int where 0 <= it <= 600, "Enter a rest from 0 to 600 minutes."

pub const max_stops = 40

// A marker at which the team turns, rests or does both.
pub data Stop { key id: Int, marker: Marker, rest: Rest = 0 }

pub Stop is Json

pub data Walk { team: Name, start: TimeOfDay, start_marker: Marker, pace: Pace, stops: List<Stop> }

pub Walk is Json

pub fn Walk.stays_on(self, beach: Beach) -> Bool {
  beach.has(@start_marker) and @stops.all(stop => beach.has(stop.marker))
}

// ## What a walk means
// The claims define a pass from the walk alone, and share no code with the legs below. `stop` is
// the position of the stop that the team is heading for.

spec fn Walk.marker_before(self, stop: Int) -> Int {
  if stop == 0 { @start_marker } else { @stops[stop - 1].marker }
}

spec fn Walk.goes_by(self, stop: Int, marker: Int) -> Bool {
  (from, to) = (@marker_before(stop), @stops[stop].marker)
  from <= marker <= to or to <= marker <= from
}

spec fn Walk.meters_before(self, stop: Int, spacing: Int) -> Int {
  range_list(0, stop).sum(i => (@stops[i].marker - @marker_before(i)).abs() * spacing)
}

spec fn Walk.rests_before(self, stop: Int) -> Int { @stops[..stop].sum(earlier => earlier.rest) }

// This is the nearest minute, and a half rounds up. A pace's unit is 100 meters an hour.
spec fn minutes_to_walk(meters: Int, pace: Pace) -> Int {
  claim (2 * result - 1) * 50 * pace.units <= 60 * meters < (2 * result + 1) * 50 * pace.units

  (60 * meters + 50 * pace.units).floor_div(100 * pace.units)
}

spec fn Walk.reaches(self, stop: Int, marker: Int, spacing: Int) -> Int {
  meters = @meters_before(stop, spacing) + (marker - @marker_before(stop)).abs() * spacing
  clock.minute_of(@start) + @rests_before(stop) + minutes_to_walk(meters, @pace)
}

// On its way to that stop, the team is at `marker` for just the time of `pass`.
pub spec fn Walk.passes(self, stop: Int, marker: Int, spacing: Int, pass: Span) -> Bool {
  @goes_by(stop, marker)
    and pass.from == @reaches(stop, marker, spacing)
    and pass.to == pass.from + if marker == @stops[stop].marker { @stops[stop].rest } else { 0 }
}

// On its way to that stop, the team goes between `marker` and the next higher one, in either
// direction. It both leaves and arrives within the night's hours.
pub spec fn Walk.crosses(self, stop: Int, marker: Int, spacing: Int, night: Span) -> Bool {
  @goes_by(stop, marker)
    and @goes_by(stop, marker + 1)
    and night.from <= @reaches(stop, marker, spacing) <= night.to
    and night.from <= @reaches(stop, marker + 1, spacing) <= night.to
}

// On its way to that stop, the team gets to `marker` at this minute, and wasn't there already.
pub spec fn Walk.arrives(self, stop: Int, marker: Int, spacing: Int, minute: Int) -> Bool {
  @goes_by(stop, marker)
    and (stop == 0 or marker != @marker_before(stop))
    and @reaches(stop, marker, spacing) == minute
}

// This is the walk `before`, with `pause` on the way to that stop. The team reaches each marker up
// to there when it did, and each one after that later by just the pause.
pub spec fn Walk.pauses(self, before: Walk, stop: Int, pause: Stop, spacing: Int) -> Bool {
  has_same_route = self == (Walk { ..before, stops: @stops })
    and @stops == before.stops[..stop] + [pause] + before.stops[stop..]
  has_same_route and every i in 0..@stops.size {
    every marker: Int {
      if @goes_by(i, marker) {
        @reaches(i, marker, spacing)
          == if i <= stop {
            before.reaches(i, marker, spacing)
          } else {
            before.reaches(i - 1, marker, spacing) + pause.rest
          }
      }
    }
  }
}

// The end of the last rest.
pub spec fn Walk.ends(self, spacing: Int) -> Int {
  last = @stops.last() else return clock.minute_of(@start)
  @reaches(@stops.size - 1, last.marker, spacing) + last.rest
}

// The team is on the beach for some of the night, and is off it by noon.
pub spec fn Walk.suits(self, spacing: Int, night: Span) -> Bool {
  opaque

  clock.minute_of(@start) < night.to and night.from < @ends(spacing) <= 24 * 60
}

// ## Working it out

// The way from one stop to the next, and the rest that's taken there.
pub data Leg {
  from: Marker,
  to: Marker,
  rest: Rest,
  spacing: Spacing,
  pace: Pace,
  start_plus_rests: Int,  // the minute of the walk's start, plus the rests before this leg
  meters_before: Int,
}

pub spec fn Leg.leads_to(self, stop: Int, walk: Walk, spacing: Int) -> Bool {
  @from == walk.marker_before(stop)
    and @to == walk.stops[stop].marker
    and @rest == walk.stops[stop].rest
    and @spacing == spacing
    and @pace == walk.pace
    and @start_plus_rests == clock.minute_of(walk.start) + walk.rests_before(stop)
    and @meters_before == walk.meters_before(stop, spacing)
    and @meters_before >= 0
}

pub fn Walk.legs(self, spacing: Spacing) -> List<Leg> {
  claim result.size == @stops.size
  claim every stop in 0..@stops.size { result[stop].leads_to(stop, self, spacing) }

  var legs = List<Leg>()
  var from = @start_marker, start_plus_rests = clock.minute_of(@start), meters_before = 0
  for done, stop in @stops {
    invariant legs.size == done and every i in 0..done { legs[i].leads_to(i, self, spacing) }
    invariant from == @marker_before(done)
    invariant start_plus_rests == clock.minute_of(@start) + @rests_before(done)
    invariant meters_before == @meters_before(done, spacing) and meters_before >= 0

    leg = Leg {
      from,
      to: stop.marker,
      rest: stop.rest,
      spacing,
      pace: @pace,
      start_plus_rests,
      meters_before,
    }

    from = leg.to
    start_plus_rests += leg.rest
    meters_before = leg.meters_at(leg.to)
    legs.push(leg)
  }

  legs
}

fn Leg.meters_at(self, marker: Marker) -> Int { @meters_before + (marker - @from).abs() * @spacing }

// This rounds the time for the whole distance so far, so that rounding doesn't add up.
pub fn Leg.minute_at(self, marker: Marker) -> Int {
  meters_an_hour = @pace.units * 100
  @start_plus_rests + (@meters_at(marker) * 60 + meters_an_hour / 2) / meters_an_hour
}

pub fn Leg.sets_out(self) -> Int { @minute_at(@from) }
pub fn Leg.arrives(self) -> Int { @minute_at(@to) }
pub fn Leg.moves_on(self) -> Int { @arrives() + @rest }

// When the team is at this marker, if the leg goes by it. That's an instant, unless it rests there.
pub fn Leg.visit(self, marker: Marker) -> Span? {
  claim every walk: Walk {
    every stop in 0..walk.stops.size {
      if @leads_to(stop, walk, @spacing) {
        every pass: Span {
          (result == pass) == walk.passes(stop, marker, @spacing, pass)
        }
      }
    }
  }

  if marker < min(@from, @to) or marker > max(@from, @to) { return none }
  minute = @minute_at(marker)
  Span { from: minute, to: if marker == @to { minute + @rest } else { minute } }
}

// Whether the leg covers the sand between this marker and the next higher one during the night.
pub fn Leg.walks_sand_above(self, marker: Marker, night: Span) -> Bool {
  claim every walk: Walk {
    every stop in 0..walk.stops.size {
      if @leads_to(stop, walk, @spacing) { result == walk.crosses(stop, marker, @spacing, night) }
    }
  }

  min(@from, @to) <= marker < max(@from, @to)
    and night.from <= @minute_at(marker) <= night.to
    and night.from <= @minute_at(marker + 1) <= night.to
}

// When the team is on the beach.
pub fn Walk.hours(self, spacing: Spacing) -> Span {
  claim result.from == clock.minute_of(@start) and result.to == @ends(spacing)

  from = clock.minute_of(@start)
  Span { from, to: @legs(spacing).last()?.moves_on() else from }
}

pub fn Walk.meters(self, spacing: Spacing) -> Int {
  @legs(spacing).last().map(leg => leg.meters_at(leg.to)) else 0
}

// As in "20:00–23:30 · 8.4 km at 3.0 km/h".
pub fn Walk.summary(self, spacing: Spacing) -> Text {
  kilometers = F64(@meters(spacing)) / 1000.0
  "{@hours(spacing).label()} · {kilometers.to_fixed(1)} km at {@pace} km/h"
}

// The same walk, starting this much later. It's none if the start would cross noon, since that
// would read as the other end of the night.
pub fn Walk.shifted(self, minutes: Int) -> Walk? {
  spec minute = clock.minute_of(@start) + minutes
  claim (result is not none) == (0 <= minute < 24 * 60)
  claim if result is some(moved) {
    clock.minute_of(moved.start) == minute and moved == (Walk { ..self, start: moved.start })
  }

  start = try clock.minute_of(@start).checked_add(minutes)
  if start < 0 or start >= clock.minutes_a_day { return none }
  Walk { ..self, start: clock.time_at(start) }
}

// The same walk, with a pause at a marker that's on the way to that stop.
pub fn Walk.with_pause(take self, stop: Size, pause: Stop) -> Walk {
  proved require stop < @stops.size and @goes_by(stop, pause.marker)
  claim every spacing: Spacing {
    result.pauses(old self, stop, pause, spacing)
      and result.ends(spacing) == (old self).ends(spacing) + pause.rest
  }

  spec before = self
  @stops.insert(stop, pause)
  prove every spacing: Spacing {
    every i in 0..@stops.size { @has_come_as_far(i, before, stop, spacing) }
  } by {
    pause_adds_no_distance(self, before, stop, pause, i, spacing)
  }

  self
}

// At the start of leg `i`, a team that pauses on the way to `stop` has walked and rested as much
// as it had `before`, apart from the pause.
spec fn Walk.has_come_as_far(self, i: Int, before: Walk, stop: Int, spacing: Int) -> Bool {
  (meters, rests) = (@meters_before(i, spacing), @rests_before(i))
  if i <= stop {
    return meters == before.meters_before(i, spacing) and rests == before.rests_before(i)
  }

  // The pause cuts its leg in two.
  first_part = (@marker_before(i) - before.marker_before(i - 1)).abs() * spacing
  meters == before.meters_before(i - 1, spacing) + first_part
    and rests == before.rests_before(i - 1) + @stops[stop].rest
}

proof fn pause_adds_no_distance(
  walk: Walk,
  before: Walk,
  stop: Int,
  pause: Stop,
  i: Int,
  spacing: Spacing,
) {
  require 0 <= stop < before.stops.size and before.goes_by(stop, pause.marker)
  require walk.start_marker == before.start_marker
  require walk.stops == before.stops[..stop] + [pause] + before.stops[stop..]
  require 0 <= i < walk.stops.size
  claim walk.has_come_as_far(i, before, stop, spacing)

  if i > 0 {
    pause_adds_no_distance(walk, before, stop, pause, i - 1, spacing)
  }
}

pub type TimingProblem = misses_night | runs_past_noon

// Why this walk's times don't suit a night with these hours, if they don't.
pub fn Walk.timing_problem(self, spacing: Spacing, night: Span) -> TimingProblem? {
  claim (result is none) == @suits(spacing, night)

  hours = @hours(spacing)
  if hours.to <= night.from or hours.from >= night.to { return :misses_night }
  if hours.to > clock.minutes_a_day { return :runs_past_noon }
  none
}
