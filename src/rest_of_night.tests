// A night that's under way. The beach has markers 0 to 10, which are two minutes apart. March 1 is
// open from 20:00 to 00:00, with a limit of 80 minutes. Norte starts from marker 0 at 21:50, and is
// at marker 10 at 22:10, at marker 0 at 22:30, and at marker 10 again at 22:50.
import calls { Edit }
import test_tabs { BrowserTab, css }
import server/scenarios { TestClient, wait }
import ../share/clock { at, march }
import ../share/terms { Terms }
import ../share/walk { walk_of }
import ./approvals { approve_day }
import ./evenings { open_evenings, sur }
import ./main { play }
import ./night_screen { first_night }
import ./nights { plan_for }
import ./people { invited }
import ./turtles { Evening, wait_until }
import ./walks { leading }

with scenarios, test_tabs

fn set_hours(coordinator: TestClient, starts: Str, ends: Str) {
  saved = plan_for(coordinator, 1).terms
  change = Edit.of(saved, Terms { ..saved, starts: at(starts), ends: at(ends) })
  _ = coordinator.send(Server.nights.set_terms(march(1), change))
}

fn night_at(time: Str) -> Evening {
  (coordinator, (ana, ana_id)) = (open_evenings(limit: 80), invited("ana"))
  set_hours(coordinator, "20:00", "00:00")
  id = ana.send(
    Server.walks.add(march(1), walk_of("Norte", "21:50", 0, [(10, 0), (0, 0), (10, 0)]))
  )
  approve_day(coordinator, 1)
  wait_until(time)
  Evening { coordinator, ana, ana_id, id }
}

// Beto plans Sur, from marker 10 at 22:30 to marker 0. Returns his page.
fn with_sur() -> BrowserTab { leading("beto", sur("22:30", to: 0)).0.open_tab(first_night) }

// ## The best start

fn advice(tab: BrowserTab) -> List<Text> {
  tab.texts(css(".preview button")).filter(text => text.starts_with("Best start"))
}

test "an open page's best start moves on as starts pass, and one that has passed can be saved" {
  set_time_limit(120s)
  play(() => {
    evening = night_at("19:00")
    tab = with_sur()
    tab.click("Preview start for Sur")
    expect advice(tab) == ["Best start: 21:00"]
    wait_until("21:00")
    wait(58s)
    expect advice(tab) == ["Best start: 21:00"]
    wait_until("21:01")
    expect advice(tab) == ["Best start: 21:05"]
    wait_until("22:10")
    expect advice(tab) == ["Best start: 22:30"]

    tab.type("Move the start", "-90")
    expect tab.texts(css(".preview output")) == ["21:00 1 h 30 min earlier"]
    tab.click("Save this start")
    expect plan_for(evening.ana, 1).walks[1].walk == sur("21:00", to: 0)
  })
}

test "no best start is offered once they've all passed" {
  play(() => {
    tab = night_at("23:50").ana.open_tab(first_night)
    tab.click("Preview start for Norte")
    expect advice(tab) == ["Best start: 23:50"]
    wait_until("23:51")
    expect advice(tab).is_empty() and tab.is_visible("Start earlier")
  })
}

test "once the night has ended, the best start is chosen from them all again" {
  play(() => {
    _ = night_at("23:59")
    tab = with_sur()
    tab.click("Preview start for Sur")
    expect advice(tab).is_empty()
    wait_until("00:00")
    expect advice(tab) == ["Best start: 21:00"]
    tab.reload()
    tab.click("Preview start for Sur")
    expect advice(tab) == ["Best start: 21:00"]
  })
}

// No test can set a device's clock, so this looks for the server's answer.
test "a page that couldn't get the server's time asks again" {
  play(() => {
    tab = night_at("22:10").coordinator.open_tab("/")
    tab.set_network(:lost_request(1_000), only: "current_time")
    tab.visit(first_night)
    wait_until("22:12")
    expect not tab.received_text().contains("2027-03-02T04:1")
    tab.set_network(:ok)
    wait(1m)
    expect tab.received_text().contains("2027-03-02T04:1")
  })
}
