// What the coordinator asks of a night.
import json { Json }
import time { Date, TimeOfDay }
import ./clock { Span }

pub type Limit = Int where 1 <= it <= 1_440, "Enter a limit from 1 to 1440 minutes."

pub data Terms {
  starts: TimeOfDay,
  ends: TimeOfDay,
  limit: Limit,  // the most minutes that a marker should go unvisited
}

pub Terms is Json

pub fn Terms.hours(self) -> Span {
  claim result.from == clock.minute_of(@starts) and result.to == clock.minute_of(@ends)

  Span { from: clock.minute_of(@starts), to: clock.minute_of(@ends) }
}

pub fn Terms.have_ended(self, night: Date, now: Moment) -> Bool {
  // An end before noon is the next morning's, and Costa Rica is six hours behind UTC.
  spec hour_in_utc = @ends.hour + 6 + if @ends.hour < 12 { 24 } else { 0 }
  claim result
    == (now.micros() - night.start_of_day().micros()
      >= (hour_in_utc * 60 + @ends.minute) * 60_000_000)

  now >= clock.moment(night, @hours().to)
}
