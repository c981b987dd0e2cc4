// What time it is. A phone's own clock may be wrong, and may be set at any moment. So the page
// counts on from the server's time by the steady clock, which nobody can set.
import tab
import time { Date }
import ../../share/clock
import ../../src/calendar

data Reading { time: Moment, at: MonotonicTime }

// The whole page shares this, so that a view that appears with no signal knows the time too.
var latest: Reading? = none

// `now` is the minute of this night, by the server's time. The steady clock may stop while a phone
// sleeps, so this asks again when it wakes.
pub helper beach_time(night: Date) {
  var moment = best_time()
  pub live now = clock.minute_in(night, @moment)

  task ask_server {
    run while tab.visible

    loop {
      (wall, steady) = (Clock.now(), Clock.monotonic())
      told = await Server.calendar.current_time() catch _ {
        await sleep(15s)
        continue
      }

      @latest = Reading { time: told, at: Clock.monotonic() }
      await clocks_part(wall, steady)
    }
  }

  task tick {
    run while tab.visible
    restart on @latest

    loop {
      @moment = best_time()
      await sleep(1m - Duration.from_ms(@moment.ms() % 60_000))
    }
  }
}

// Until the server has answered, the device's clock is the best there is.
fn best_time() -> Moment {
  reading = @latest else return Clock.now()
  reading.time + (Clock.monotonic() - reading.at)
}

// Waits until the device's two clocks disagree about how long it's been. It has then either slept,
// as a laptop can with the page in view, or had its clock set, and only the server can say which.
fn clocks_part(wall: Moment, steady: MonotonicTime) {
  loop {
    await sleep(15s)
    drift = (Clock.now() - wall) - (Clock.monotonic() - steady)
    if drift.ms().abs() > 2_000 { return }
  }
}
