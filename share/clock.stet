// Time on the beach. A night crosses midnight, so its times are counted in minutes from noon on the
// day that it begins. 20:00 is minute 480, and 04:00 the next morning is minute 960.
import time { Date, TimeOfDay }

pub const minutes_a_day = 1_440
const noon = 720

// Costa Rica keeps this offset all year.
const behind_utc = 6h

pub fn minute_of(time_of_day: TimeOfDay) -> Int {
  claim 0 <= result < minutes_a_day
  spec hours_past_noon = if time_of_day.hour >= 12 {
    time_of_day.hour - 12
  } else {
    time_of_day.hour + 12
  }

  claim result == hours_past_noon * 60 + time_of_day.minute

  (time_of_day.hour * 60 + time_of_day.minute + noon) % minutes_a_day
}

pub fn time_at(minute: Int) -> TimeOfDay {
  TimeOfDay.from_ms_since_midnight((minute + noon) * 60_000)
}

pub fn moment(night: Date, minute: Int) -> Moment {
  night.start_of_day() + behind_utc + 1m * (noon + minute)
}

// The whole minute of this night that `now` is in.
pub fn minute_in(night: Date, now: Moment) -> Int {
  (now - moment(night, 0)).ms().floor_div(60_000)
}

pub fn local_date(now: Moment) -> Date { time.date(now - behind_utc) }
pub fn local_time(now: Moment) -> TimeOfDay { time.time_of_day(now - behind_utc) }

// As in "March 1".
pub fn date_label(date: Date) -> Text { "{time.month_names[date.month - 1]} {date.day}" }

// As in "04:05".
pub fn label(minute: Int) -> Text {
  shown = time_at(minute)
  "{shown.hour.zero_pad(2)}:{shown.minute.zero_pad(2)}"
}

// As in "March 1 at 04:05".
pub fn moment_label(at: Moment) -> Text {
  "{date_label(local_date(at))} at {label(minute_of(local_time(at)))}"
}

// As in "1 h 5 min".
pub fn length(minutes: Int) -> Text {
  match (minutes / 60, minutes % 60) {
    (0, rest) => "{rest} min"
    (hours, 0) => "{hours} h"
    (hours, rest) => "{hours} h {rest} min"
  }
}

// A stretch of a night, from one minute to another.
pub data Span { from: Int, to: Int }

pub fn Span.minutes(self) -> Int { @to - @from }
pub fn Span.label(self) -> Text { "{label(@from)}–{label(@to)}" }

// One that starts just as the other ends doesn't overlap it.
pub fn Span.overlaps(self, other: Span) -> Bool { @from < other.to and other.from < @to }
