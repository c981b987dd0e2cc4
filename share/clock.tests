import ./samples { at, march }

expect minute_of(at("12:00")) == 0 and minute_of(at("11:59")) == 1_439
expect minute_of(at("23:59")) + 1 == minute_of(at("00:00"))
expect Span { from: 480, to: 965 }.label() == "20:00–04:05"
expect [0, 45, 60, 125].map(length) == ["0 min", "45 min", "1 h", "2 h 5 min"]

test "a minute reads back from its time of day" {
  for minute in 0..minutes_a_day { expect minute_of(time_at(minute)) == minute }
}

test "the small hours belong to the evening before, in Costa Rica's time" {
  expect "{moment(march(1), minute_of(at("04:00")))}" == "2027-03-02T10:00:00.000Z"

  evening = moment(march(1), minute_of(at("20:00")))
  expect local_date(evening) == march(1) and local_time(evening) == at("20:00")
}

test "a moment is in the minute that it began in, before noon too" {
  for minute in [-1, 0, 491, 1_500] {
    for seconds in [0s, 59s] {
      expect minute_in(march(1), moment(march(1), minute) + seconds) == minute
    }
  }
}
