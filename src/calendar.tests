import test_tabs { css }
import server/scenarios
import ../share/samples { at, march, north_walk, short_night, south_walk }
import ./helpers/plans { approve_day, leading, plan_for }
import ./helpers/seasons { open_season, wait_until }
import ./helpers/users { as_coordinator, invited }
import ./main { play }
import ./walks

with scenarios

test "the week shows each night's teams, gaps and approval, and a leader's own starts"
    with test_tabs {
  play(() => {
    (coordinator, (ana, _), (beto, _)) =
      (open_season(), leading("ana", north_walk()), leading("beto", south_walk()))
    _ = coordinator.send(Server.nights.open(march(5), 1, Terms { ..short_night(), limit: 120 }))
    _ = ana.send(Server.walks.add(march(5), north_walk()))
    approve_day(coordinator, 1)

    tab = beto.open_tab("/")
    expect tab.texts(css(".night h2"))
      == ["Tonight Mar 1", "Tuesday Mar 2", "Wednesday Mar 3", "Friday Mar 5"]
    expect tab.texts(css(".night p")) == [
      "2 teams · gaps up to 2 h",
      "0 teams · gaps up to 2 h",
      "0 teams · gaps up to 2 h",
      "1 team · all within the limit",
    ]
    expect tab.texts(css(".night .badge"))
      == ["Approved", "You: 23:50", "No walks", "No walks", "Needs approval"]
    expect tab.count(css(".closed")) == 3 and tab.count(css("main button")) == 0

    tab.click("Later nights")
    expect tab.address() == "/?from=2027-03-08" and tab.count(css(".closed")) == 7
  })
}

test "a coordinator opens more nights, starting from the latest one's terms" with test_tabs {
  play(() => {
    coordinator = open_season()
    tab = coordinator.open_tab("/")
    tab.click("Open nights")
    expect tab.value("First night") == "2027-03-04"
    tab.type("How many nights", "2")
    tab.type("Night ends", "03:30")
    tab.click(css("dialog button.primary"))
    expect tab.is_visible("Opened 2 nights.") and tab.count(css(".night")) == 5
    expect plan_for(coordinator, 5).terms == Terms { ..short_night(), ends: at("03:30") }
  })
}

test "a new project leads its coordinator to the beach" with test_tabs {
  play(() => {
    expect not invited("ana").0.open_tab("/").is_visible("Describe the beach")
    tab = as_coordinator().open_tab("/")
    tab.click("Describe the beach")
    expect tab.address() == "/beach"
  })
}

test "tonight lasts until the night's end, past midnight" {
  play(() => {
    coordinator = open_season()
    wait_until("00:30")
    expect coordinator.send(Server.calendar.week(none)).tonight == march(1)
    wait_until("01:01")
    expect coordinator.send(Server.calendar.week(none)).tonight == march(2)
  })
}

test "the calendar's very last week is just shorter" {
  play(() => {
    expect open_season().send(Server.calendar.week(Date.of(9999, 12, 30))).days.size == 2
  })
}
