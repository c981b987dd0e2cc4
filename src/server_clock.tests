// What a page takes for now, on the night that `long_evening_at` describes.
//
// `move_clock` sets the device's clock and the server's together. So to set just the device's, a
// test keeps the server from telling the time meanwhile.
import test_server
import test_tabs { css }
import server/scenarios { move_clock, wait }
import ../share/clock
import ../share/samples { at, sur }
import ./helpers/plans { leading }
import ./helpers/screens { advice, first_night, from_now, runs_from, totals }
import ./helpers/seasons { long_evening_at, wait_until }
import ./main { play }

with scenarios, test_tabs

test "a page that couldn't get the server's time asks again" {
  play(() => {
    tab = long_evening_at("22:10").coordinator.open_tab("/")
    tab.set_network(:lost_request(1_000), only: "current_time")
    tab.visit(first_night)
    wait_until("22:12")
    expect not tab.received_text().contains("2027-03-02T04:1")
    tab.set_network(:ok)
    wait(1m)
    expect tab.received_text().contains("2027-03-02T04:1")
  })
}

test "a device's clock is put right with the page in view, and now stays the server's" {
  set_time_limit(2m)
  play(() => {
    evening = long_evening_at("22:10")
    _ = leading("beto", sur("22:30", to: 0))
    (tab, error) = (evening.ana.open_tab("/"), each(1h, -2h))

    // The clock is wrong by the time that the server's answer arrives.
    tab.set_network(:late_reply(1s), only: "current_time")
    tab.visit(first_night)
    move_clock(error)
    wait(1.5s)
    tab.click("From now")
    tab.click("Preview start for Sur")

    move_clock(-error)
    wait_until("22:11")
    wait(2s)
    expect tab.is_checked("From now") and runs_from(tab, "22:11")
    expect totals(tab) == "1 h 20 min, 0 of 11, 0 min" and advice(tab) == ["Best start: 22:30"]
    expect tab.is_visible("Report a turtle for Norte")
  })
}

test "with no signal, setting the clock doesn't take Report a turtle out of red light" {
  play(() => {
    evening = long_evening_at("22:10")
    tab = evening.ana.open_tab("{first_night}/walks/{evening.id}")
    tab.set_network(:offline)
    move_clock(each(2h, -1h))
    tab.click("Red light")
    expect tab.count(css(".red-light dialog .report")) == 1
  })
}

// To a page, a sleep is a move of every clock but the steady one.
test "a device that has slept catches up as soon as the server can tell it the time" {
  play(() => {
    tab = from_now(long_evening_at("22:10").ana)
    (is_hidden, has_signal) = (each(true, false), each(true, false))
    if is_hidden { tab.hide() }
    if not has_signal { tab.set_network(:offline) }
    move_clock(30m)
    if is_hidden { tab.show() } else { wait(16s) }
    if not has_signal {
      expect runs_from(tab, "22:10")
      tab.set_network(:ok)
      wait(20s)
    }

    expect runs_from(tab, "22:40")
  })
}

// The night would end on the server too if the clock were set further ahead.
type ClockError = Int where -720 <= it <= 80
type DeviceStep = set_clock(ClockError) | minute_passes | hidden_for_a_minute | another_screen

test "whatever is done to a device's clock, a page that was told the time keeps it" (
  steps: [DeviceStep; 12],
) {
  set_time_limit(5m)
  play(() => {
    tab = from_now(long_evening_at("22:10").ana)
    tab.set_network(:lost_request(test_server.every_time), only: "current_time", optional: true)
    var error = 0, now = clock.minute_of(at("22:10"))
    for step in steps {
      match step {
        :set_clock(minutes) => {
          move_clock(1m * (minutes - error))
          error = minutes
        }
        :minute_passes => {
          wait(1m)
          now += 1
        }
        :hidden_for_a_minute => {
          tab.hide()
          wait(1m)
          tab.show()
          now += 1
        }
        :another_screen => {
          tab.click("Timetable for Norte")
          tab.back()
        }
      }

      expect runs_from(tab, clock.label(now)) and tab.is_visible("Report a turtle for Norte")
    }
  })
}
