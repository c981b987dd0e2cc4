// A team's walk, and the time at which it reaches each marker.
import json { Json }
import time { TimeOfDay }
import ./beach { Beach, Marker, Name, Spacing }
import ./clock { Span }

pub type Pace = Decimal(1) where 0.5 <= it <= 8.0, "Enter a pace from 0.5 to 8 km/h."
pub type Rest = Int where 0 <= it <= 600, "Enter a rest from 0 to 600 minutes."

pub const max_stops = 40

// A marker at which the team turns, rests or does both.
pub data Stop { key id: Int, marker: Marker, rest: Rest = 0 }

pub Stop is Json

pub data Walk { team: Name, start: TimeOfDay, start_marker: Marker, pace: Pace, stops: List<Stop> }

pub Walk is Json

pub fn Walk.stays_on(self, beach: Beach) -> Bool {
  beach.has(@start_marker) and @stops.all(stop => beach.has(stop.marker))
}

// The way from one stop to the next, and the rest that's taken there.
pub data Leg {
  from: Marker,
  to: Marker,
  rest: Rest,
  spacing: Spacing,
  pace: Pace,
  start_plus_rests: Int,  // the minute of the walk's start, plus the rests before this leg
  meters_before: Int,
}

pub fn Walk.legs(self, spacing: Spacing) -> List<Leg> {
  var legs = List<Leg>()
  var from = @start_marker, start_plus_rests = clock.minute_of(@start), meters_before = 0
  for stop in @stops {
    leg = Leg {
      from,
      to: stop.marker,
      rest: stop.rest,
      spacing,
      pace: @pace,
      start_plus_rests,
      meters_before,
    }

    from = leg.to
    start_plus_rests += leg.rest
    meters_before = leg.meters_at(leg.to)
    legs.push(leg)
  }

  legs
}

fn Leg.meters_at(self, marker: Marker) -> Int { @meters_before + (marker - @from).abs() * @spacing }

// This rounds the time for the whole distance so far, so that rounding doesn't add up.
pub fn Leg.minute_at(self, marker: Marker) -> Int {
  meters_an_hour = @pace.units * 100
  @start_plus_rests + (@meters_at(marker) * 60 + meters_an_hour / 2) / meters_an_hour
}

pub fn Leg.sets_out(self) -> Int { @minute_at(@from) }
pub fn Leg.arrives(self) -> Int { @minute_at(@to) }
pub fn Leg.moves_on(self) -> Int { @arrives() + @rest }

// When the team is at this marker, if the leg goes by it. That's an instant, unless it rests there.
pub fn Leg.visit(self, marker: Marker) -> Span? {
  if marker < min(@from, @to) or marker > max(@from, @to) { return none }
  minute = @minute_at(marker)
  Span { from: minute, to: if marker == @to { minute + @rest } else { minute } }
}

// When the team is on the beach.
pub fn Walk.hours(self, spacing: Spacing) -> Span {
  from = clock.minute_of(@start)
  Span { from, to: @legs(spacing).last()?.moves_on() else from }
}

pub fn Walk.meters(self, spacing: Spacing) -> Int {
  @legs(spacing).last().map(leg => leg.meters_at(leg.to)) else 0
}

// As in "20:00–23:30 · 8.4 km at 3.0 km/h".
pub fn Walk.summary(self, spacing: Spacing) -> Text {
  kilometers = F64(@meters(spacing)) / 1000.0
  "{@hours(spacing).label()} · {kilometers.to_fixed(1)} km at {@pace} km/h"
}

// The same walk, starting this much later. It's none if the start would cross noon, since that
// would read as the other end of the night.
pub fn Walk.shifted(self, minutes: Int) -> Walk? {
  start = try clock.minute_of(@start).checked_add(minutes)
  if start < 0 or start >= clock.minutes_a_day { return none }
  Walk { ..self, start: clock.time_at(start) }
}

pub type TimingProblem = misses_night | runs_past_noon

// Why this walk's times don't suit a night with these hours, if they don't.
pub fn Walk.timing_problem(self, spacing: Spacing, night: Span) -> TimingProblem? {
  hours = @hours(spacing)
  if hours.to <= night.from or hours.from >= night.to { return :misses_night }
  if hours.to > clock.minutes_a_day { return :runs_past_noon }
  none
}
