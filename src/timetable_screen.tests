import calls { Edit, Seen }
import test_tabs { BrowserTab, css }
import server/scenarios { kill, start, wait }
import ../share/beach { Beach, Landmark }
import ../share/samples { march, north_walk, short_beach, south_walk, walk_of }
import ./helpers/plans { leading }
import ./helpers/screens { first_night }
import ./helpers/seasons { open_season }
import ./helpers/users { invited }
import ./main { play }
import ./nights
import ./people
import ./survey
import ./walks

test "a volunteer reads a team's timetable, in red light too" with scenarios, test_tabs {
  play(() => {
    named = Beach { ..short_beach, landmarks: [Landmark { id: 1, marker: 5, name: "River" }] }
    _ = open_season().send(Server.survey.describe(Edit.of(short_beach, named)))
    _ = leading("ana", walk_of("Baula", "23:00", 1, [(3, 5), (5, 0), (5, 10), (2, 0), (4, 0)]))

    tab = invited("vera", :volunteer).0.open_tab(first_night)
    tab.click("Timetable for Baula")
    steps = tab.texts(css(".steps li"))
    expect steps == [
      "23:00 Marker 1 Start",
      "23:20 Marker 3 Rest until 23:25, then walk on",
      "23:45 Marker 5 · River Stay here",
      "23:45 Marker 5 · River Rest until 23:55, then turn around",
      "00:25 Marker 2 Turn around",
      "00:45 Marker 4 Finish",
    ]

    tab.click("Red light")
    expect tab.texts(css(".red-light dialog li")) == steps
  })
}

// A scene can't read the screen's pixels, so this goes by the class that colors them.
// test/red_light.sh reads the pixels.
fn shows_in_red(tab: BrowserTab, text: Str) -> Bool {
  tab.texts(css(".red-light")).any(shown => shown.contains(text))
}

test "the light stays red if the walk is removed" with scenarios, test_tabs {
  play(() => {
    (coordinator, (ana, id)) = (open_season(), leading("ana", north_walk()))
    tab = ana.open_tab("{first_night}/walks/{id}")
    tab.click("Red light")
    expect shows_in_red(tab, "Turn around")

    coordinator.send(Server.walks.remove(march(1), id, Seen.of(north_walk())))
    wait(15s)
    expect shows_in_red(tab, "That walk has been removed.")
    tab.click("Leave red light")
    expect tab.is_visible("That walk has been removed.") and tab.count(css(".red-light")) == 0
  })
}

table Mishap     | then_shown: Str {
  no_signal      | "It will keep trying."
  tab_reloaded   | "Turn around"
  server_restart | "Turn around"
  walk_changed   | "23:50"
  night_canceled | "That night isn't open."
  sent_to_wait   | "A coordinator hasn't let you in yet."
  session_ended  | "Your session has ended."
}

test "whatever happens to a phone in red light, what it shows next is red"
    with scenarios, test_tabs {
  play(() => {
    (coordinator, (ana, id)) = (open_season(), leading("ana", north_walk()))
    (vera, vera_id) = invited("vera", :volunteer)
    tab = vera.open_tab("{first_night}/walks/{id}")
    tab.click("Red light")

    mishap = Mishap.all[each(0..Mishap.all.size)]
    match mishap {
      :no_signal => tab.set_network(:offline)
      :tab_reloaded => tab.reload()
      :server_restart => {
        kill()
        start([])
      }
      :walk_changed =>
        _ = ana.send(Server.walks.change(march(1), id, Edit.of(north_walk(), south_walk())))
      :night_canceled => {
        coordinator.send(Server.walks.remove(march(1), id, Seen.of(north_walk())))
        coordinator.send(Server.nights.cancel(march(1)))
      }
      :sent_to_wait => coordinator.send(Server.people.set_role(vera_id, :waiting))
      :session_ended => coordinator.send(Server.people.set_disabled(vera_id, true))
    }

    wait(1m)
    expect shows_in_red(tab, mishap.then_shown)
  })
}
