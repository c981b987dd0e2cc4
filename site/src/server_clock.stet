// What time it is. A phone's own clock may be wrong.
import tab
import ../../src/calendar

// The server's time, to the minute. It starts afresh when a phone wakes, since timers sleep too.
pub helper beach_time() {
  pub var now = Clock.now()
  var ahead = 0s

  // Until there's a signal, the device's clock is the best there is.
  task set_clock {
    run while tab.visible

    loop {
      told = await Server.calendar.current_time() catch _ {
        await sleep(15s)
        continue
      }

      @ahead = told - Clock.now()
      return
    }
  }

  task tick {
    run while tab.visible
    restart on @ahead

    loop {
      @now = Clock.now() + @ahead
      await sleep(1m - Duration.from_ms(@now.ms() % 60_000))
    }
  }
}
