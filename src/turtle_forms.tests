// Reporting, correcting and withdrawing a turtle from the page, in the season of evenings.
import calls { Edit, Seen }
import test_tabs { BrowserTab, css }
import server/scenarios { becomes_true, wait }
import ../share/clock
import ../share/samples { first_turtle, march, there_and_back, turtle_at, walk_of }
import ../share/walk { Walk }
import ./helpers/plans { plan_for, turtles_on }
import ./helpers/screens { first_night, listed_turtles, totals, warnings }
import ./helpers/seasons { Evening, evening_at, wait_until }
import ./helpers/users { invited }
import ./main { play }
import ./turtles
import ./walks

with scenarios, test_tabs

const report = "Report a turtle for Norte"

fn passes(tab: BrowserTab) -> List<Text> { tab.texts(css(".passes label")) }

test "a leader reports a turtle once, on a phone that stays in red light" {
  play(() => {
    evening = evening_at("20:10")
    tab = evening.ana.open_tab("{first_night}/walks/{evening.id}")
    tab.resize(390, 800)
    tab.click("Red light")
    tab.click(report)
    expect tab.value("Marker") == "5" and tab.value("Minutes with her") == "60"
    tab.click("Marker: down")
    expect passes(tab) == ["20:08 (pass 1)"] and tab.count(css(".red-light .passes")) == 1

    tab.set_network(each(:ok, :lost_reply(1)))
    tab.click("Report")
    wait(45s)
    expect turtles_on(evening.ana) == ["20:08 4 Norte 60"] and tab.count(css(".passes")) == 0
    expect tab.texts(css(".red-light dialog .steps li")) == [
      "20:00 Marker 0 Start",
      "20:08 Marker 4 Turtle until 21:08, then walk on",
      "21:20 Marker 10 Rest until 21:30, then turn around",
      "21:50 Marker 0 Rest until 22:00, then turn around",
      "22:20 Marker 10 Rest until 22:30, then turn around",
      "22:50 Marker 0 Finish",
    ]
  })
}

test "only its leader's page offers a report, from the walk's start until the night's end" {
  set_time_limit(2m)
  play(() => {
    evening = evening_at("19:59")
    tab = evening.ana.open_tab(each(first_night, "{first_night}/walks/{evening.id}"))
    expect not tab.is_visible(report)
    wait_until("20:00")
    expect tab.is_visible(report)
    for other in [evening.coordinator, invited("beto").0] {
      expect not other.open_tab(first_night).is_visible(report)
    }

    wait_until("21:59")
    expect tab.is_visible(report)
    wait_until("22:00")
    expect not tab.is_visible(report)
  })
}

test "the passes on offer follow the clock, and one that's been ticked stays ticked" {
  set_time_limit(2m)
  play(() => {
    evening = evening_at("20:11")
    tab = evening.ana.open_tab(first_night)
    tab.click(report)
    tab.type("Marker", "11")
    expect passes(tab).is_empty() and tab.is_disabled("Report")
    tab.type("Marker", "4")
    (first, second) = ("20:08 (pass 1)", "20:42 (pass 2)")
    expect passes(tab) == [first]
    wait_until("20:25")
    expect passes(tab) == [first, second] and tab.is_checked(first)
    tab.hide()
    wait_until("20:26")
    tab.show()
    expect passes(tab) == [second, first] and ticked(tab) == [first]

    tab.click(second)
    tab.click(first)
    wait_until("20:27")
    expect tab.is_checked(first) and not tab.is_checked(second)
    for minutes in ["0", "241"] {
      tab.type("Minutes with her", minutes)
      tab.click("Report")
      expect tab.is_visible("Enter a stay from 1 to 240 minutes.")
    }

    tab.type("Minutes with her", "17")
    tab.click("Minutes with her: up")
    tab.click("Report")
    expect turtles_on(evening.ana) == ["20:08 4 Norte 20"]
    expect totals(tab) == "1 h 10 min, 3 of 11, 18 min"
  })
}

test "with no signal nothing is reported, and the form can be sent again" {
  play(() => {
    evening = evening_at("20:08")
    tab = evening.ana.open_tab("{first_night}/walks/{evening.id}?light=red")
    tab.set_network(:offline)
    tab.click(report)
    tab.click("Report")
    wait(1m)
    expect turtles_on(evening.ana).is_empty() and tab.count(css(".red-light .form-error")) == 1
    tab.set_network(:ok)
    tab.click("Report")
    expect becomes_true(15s, () => turtles_on(evening.ana) == ["20:08 4 Norte 60"])
  })
}

// ## The ticked pass

fn ticked(tab: BrowserTab) -> List<Text> { passes(tab).filter(pass => tab.is_checked(pass)) }

test "another marker ticks its nearest pass, and the turtle is saved at the one that's ticked" {
  set_time_limit(2m)
  play(() => {
    evening = evening_at("20:29", walk: there_and_back())
    tab = evening.ana.open_tab(first_night)
    tab.click(report)
    expect tab.value("Marker") == "10" and ticked(tab) == ["20:20–20:30 (pass 1)"]
    tab.click("20:20–20:30 (pass 1)")
    tab.click("Marker: down")
    expect ticked(tab) == ["20:32 (pass 2)"]

    if each(true, false) {
      tab.click("20:18 (pass 1)")
      tab.click("Report")
      expect turtles_on(evening.ana) == ["20:18 9 Norte 60"]
      expect totals(tab) == "1 h 50 min, 10 of 11, 5 h 26 min"
    } else {
      tab.click("Report")
      expect turtles_on(evening.ana) == ["20:32 9 Norte 60"] and totals(tab).ends_with("5 h 36 min")
    }
  })
}

test "the clock doesn't move the tick, whether or not it was tapped" {
  set_time_limit(2m)
  play(() => {
    evening = evening_at("20:25", walk: there_and_back())
    tab = evening.ana.open_tab(first_night)
    tab.click(report)
    tab.type("Marker", "4")
    expect ticked(tab) == ["20:08 (pass 1)"]
    if each(true, false) { tab.click("20:08 (pass 1)") }
    wait_until("20:26")
    expect passes(tab) == ["20:42 (pass 2)", "20:08 (pass 1)"] and ticked(tab) == ["20:08 (pass 1)"]
    tab.click("Report")
    expect turtles_on(evening.ana) == ["20:08 4 Norte 60"] and totals(tab).ends_with("4 h 26 min")
  })
}

test "a tick stays with its arrival if it's renumbered, and goes to the nearest if that has gone" {
  play(() => {
    evening = evening_at("21:20")
    evening.report(first_turtle())
    tab = evening.ana.open_tab(first_night)
    tab.click(report)
    tab.type("Marker", "4")
    expect ticked(tab) == ["21:42 (pass 2)"]
    evening.coordinator.send(Server.turtles.withdraw(march(1), evening.id, Seen.of(first_turtle())))
    wait(15s)
    expect passes(tab)[0] == "21:08 (pass 3)" and ticked(tab) == ["21:42 (pass 4)"]

    tab.click("20:08 (pass 1)")
    evening.report(turtle_at(5, "20:10", 5))
    wait(15s)
    expect ticked(tab) == ["21:13 (pass 3)"]
  })
}

test "a marker that's passed in the same minute doesn't take over the tick, and keys work" {
  play(() => {
    evening = evening_at("20:20", walk: Walk { ..there_and_back(), pace: 8.0 })
    tab = evening.ana.open_tab(first_night)
    tab.click(report)
    tab.type("Marker", "3")
    tab.click("Marker: down")
    tab.click("20:02 (pass 1)")
    tab.click("Marker: up")
    expect ticked(tab) == ["20:23 (pass 2)"]
    tab.press_in("20:23 (pass 2)", "down")
    tab.press("enter")
    expect turtles_on(evening.ana) == ["20:02 3 Norte 60"]
  })
}

test "a form that opens with no pass on offer ticks the first that comes within reach" {
  play(() => {
    evening = evening_at("20:39", walk: there_and_back())
    evening.report(first_turtle())
    tab = evening.ana.open_tab(first_night)
    tab.click(report)
    expect tab.value("Marker") == ""
      and tab.is_visible(
        "No pass at this marker is after the team's last turtle and at most 30 minutes ahead."
      )
    tab.type("Marker", "5")
    expect tab.is_disabled("Report")
    wait_until("20:40")
    expect ticked(tab) == ["21:10 (pass 1)"]
    tab.click("Report")
    expect turtles_on(evening.ana) == ["20:08 4 Norte 60", "21:10 5 Norte 60"]
  })
}

type FormStep = tap(u8) | step_marker(u8) | minutes_pass(u8) | replanned_elsewhere(u8)

// Takes the step, and returns the arrival that the tick should stay with, if it should stay.
fn take_step(step: FormStep, tab: BrowserTab, evening: Evening) -> Text? {
  (marker, listed) = (tab.value("Marker"), passes(tab))
  var chosen = ticked(tab).first()
  match step {
    :tap(n) => if listed.get(Int(n) % max(listed.size, 1)) is some(pass) {
      tab.click(pass)
      chosen = pass
    }
    // The team turns at marker 3, so marker 4 has no pass.
    :step_marker(n) => tab.click(
      if marker == "0" or (marker != "4" and n % 2 == 1) { "Marker: up" } else { "Marker: down" }
    )
    :minutes_pass(n) => wait(1m * (1 + Int(n) % 3))
    :replanned_elsewhere(n) => {
      saved = copy plan_for(evening.ana, 1).walks[0].walk
      walk = to_and_fro(rest: Int(n) % 3 * 4)
      _ = evening.ana.send(Server.walks.change(march(1), evening.id, Edit.of(saved, walk)))
      wait(1s)  // Thirty of these stay within the minute, so the clock moves only in its own step.
      expect tab.has_text(css("hgroup"), walk.summary(100))
    }
  }

  if tab.value("Marker") == marker { chosen.map(pass => Text(pass[..5])) } else { none }
}

// Its passes are a few minutes apart, so the nearest keeps changing.
fn to_and_fro(rest: Int = 0) -> Walk {
  walk_of("Norte", "20:00", 0, [(3, rest), (0, 0), (3, 2), (0, 0), (3, 0), (0, 0), (3, 0)])
}

test "whatever happens while the form is open, one pass is ticked, and she's saved at that one" (
  steps: [FormStep; 30],
) {
  set_time_limit(5m)
  play(() => {
    evening = evening_at("20:05", walk: to_and_fro())
    tab = evening.ana.open_tab("{first_night}/walks/{evening.id}")
    tab.click(report)
    for step in steps {
      arrival = take_step(step, tab, evening)
      kept = passes(tab).first_where(pass => pass[..5] == arrival)

      // The nearest is listed first.
      expect ticked(tab) == if (kept else passes(tab).first()) is some(pass) { [pass] } else { [] }
    }

    (marker, shown) = (tab.value("Marker"), ticked(tab).first() else return)
    tab.click("Report")
    saved = copy plan_for(evening.ana, 1).turtles[0].turtle
    expect "{saved.marker}" == marker and shown.starts_with(clock.label(saved.minute))
    expect shown.ends_with("(pass {saved.pass})")
  })
}

// ## Correcting and withdrawing

const correct = "Correct the turtle for Norte at 20:08"
const withdraw = "Withdraw the turtle for Norte at 20:08"

fn correct_to(tab: BrowserTab, minutes: Int) {
  tab.click(correct)
  tab.type("Minutes with her", "{minutes}")
  tab.click("Save")
}

test "a leader corrects a turtle and withdraws her, and the history has it all" {
  play(() => {
    evening = evening_at("20:10")
    evening.report(first_turtle())
    tab = evening.ana.open_tab(first_night)
    correct_to(tab, 20)
    expect totals(tab) == "1 h 10 min, 3 of 11, 18 min"
    correct_to(tab, 110)
    expect warnings(tab) == ["Nobody walks between markers 5 and 10."]
    expect evening.coordinator.open_tab("/").texts(css(".night .row"))[0]
      == "Approved as planned 1 warning"

    for minutes in [0, 241] {
      correct_to(tab, minutes)
      expect tab.is_visible("Enter a stay from 1 to 240 minutes.")
      tab.click("Cancel")
    }

    tab.click(withdraw)
    tab.click("Withdraw her")
    expect tab.count(css("rect.gap")) == 0
      and tab.is_visible("Approved")
      and listed_turtles(tab).is_empty()
    tab.click("Recent changes")
    expect tab.texts(css(".history div > span, .history .badge"))[..5] == [
      "ana withdrew the turtle for Norte at marker 4 at 20:08",
      "ana corrected the turtle for Norte at marker 4 at 20:08 from 20 to 110 min",
      "ana corrected the turtle for Norte at marker 4 at 20:08 from 60 to 20 min",
      "ana reported a turtle for Norte at marker 4 at 20:08, for 60 min",
      "Coordinator approved the night",
    ]
  })
}

test "both can be done in red light" {
  play(() => {
    evening = evening_at("20:10")
    evening.report(first_turtle())
    tab = evening.ana.open_tab("{first_night}/walks/{evening.id}?light=red")
    correct_to(tab, 20)
    expect tab.has_text(css(".red-light dialog .steps"), "Turtle until 20:28")
    tab.click(withdraw)
    tab.click("Withdraw her")
    expect turtles_on(evening.ana).is_empty() and tab.count(css(".red-light dialog .steps")) == 1
  })
}

test "a coordinator is offered only Withdraw, and a volunteer neither" {
  play(() => {
    evening = evening_at("20:10")
    evening.report(first_turtle())
    expect invited("vera", :volunteer).0.open_tab(first_night).count(css(".turtles button")) == 0
    tab = evening.coordinator.open_tab(first_night)
    expect tab.texts(css(".turtles button")) == ["Withdraw"]
    tab.click(withdraw)
    tab.click("Withdraw her")
    expect turtles_on(evening.ana).is_empty()
  })
}

test "a correction doesn't quietly undo one that was made elsewhere while it was being typed" {
  play(() => {
    evening = evening_at("20:10")
    evening.report(first_turtle())
    tab = evening.ana.open_tab(first_night)
    tab.click(correct)
    evening.ana.send(Server.turtles.correct(march(1), evening.id, Seen.of(first_turtle()), 90))
    wait(15s)
    tab.click("Save")
    expect turtles_on(evening.ana) == ["20:08 4 Norte 90"] and tab.has_text(css("body"), "changed")
  })
}
