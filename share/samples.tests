// The two sample seasons that the tests use, which are easy to work out by hand.
// src/helpers/seasons.tests opens them on a server.
import time { Date, TimeOfDay }
import ./beach { Beach, Marker, Name }
import ./clock
import ./terms { Limit, Terms }
import ./turtle { Stay, Turtle }
import ./walk { Stop, Walk }

pub fn at(text: Str) -> TimeOfDay { TimeOfDay.parse(text) else panic("not a time") }
pub fn march(day: Int) -> Date { Date.of(2027, 3, day) else panic("not in March") }

// A walk at 3 km/h, with a marker and a rest for each stop.
pub fn walk_of(team: Name, start: Str, start_marker: Marker, stops: [(Int, Int)]) -> Walk {
  Walk {
    team,
    start: at(start),
    start_marker,
    pace: 3.0,
    stops: List.filled_by(stops.size, id => Stop { id, marker: stops[id].0, rest: stops[id].1 }),
  }
}

pub fn turtle_at(marker: Marker, time: Str, minutes: Stay, pass: Int = 1) -> Turtle {
  Turtle { marker, pass, minute: clock.minute_of(at(time)), minutes }
}

// ## The short season, whose nights cross midnight

// At 3 km/h, each of its markers is ten minutes from the next.
pub const short_beach = Beach { name: "Playa Baula", first_marker: 1, last_marker: 5, spacing: 500 }

pub fn short_night(limit: Limit = 60) -> Terms {
  Terms { starts: at("23:00"), ends: at("01:00"), limit }
}

// It passes markers 1 to 5 from 23:00 to 23:40, and is back at marker 3 at midnight.
pub fn north_walk() -> Walk { walk_of("North", "23:00", 1, [(5, 0), (3, 0)]) }

// It passes markers 5 to 3 from 23:50 to 00:10, and rests there until 00:20.
pub fn south_walk() -> Walk { walk_of("South", "23:50", 5, [(3, 10)]) }

// ## The season of evenings

// At 3 km/h, each of its markers is two minutes from the next.
pub const evening_beach = Beach {
  name: "Playa Baula",
  first_marker: 0,
  last_marker: 10,
  spacing: 100,
}

pub fn evening_terms(limit: Limit = 90, ends: Str = "22:00") -> Terms {
  Terms { starts: at("20:00"), ends: at(ends), limit }
}

// These two set out from the beach's ends, and stop short of meeting.
pub fn norte(start: Str = "20:50") -> Walk { walk_of("Norte", start, 0, [(5, 0)]) }
pub fn sur(start: Str = "20:50", to: Int = 6) -> Walk { walk_of("Sur", start, 10, [(to, 0)]) }

// It's the walk that "Plan a walk" offers, and passes marker 4 at 20:08 and 20:42.
pub fn there_and_back(start: Str = "20:00") -> Walk {
  walk_of("Norte", start, 0, [(10, 10), (0, 0)])
}

// It passes marker 4 at 20:08, 20:42, 21:08 and 21:42.
pub fn long_norte() -> Walk {
  walk_of("Norte", "20:00", 0, [(10, 10), (0, 10), (10, 10), (0, 0)])
}

// Either of those last two walks meets her on its way out.
pub fn first_turtle() -> Turtle { turtle_at(4, "20:08", 60) }
