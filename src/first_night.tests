// The example in README.md, from a new server to an approved night. A scene starts at 03:00, so
// this plans tonight, where README.md has tomorrow.
import test_tabs { css, open_tab }
import server/scenarios
import ./helpers/plans { plan_for }
import ./helpers/screens { first_night, totals }
import ./helpers/users { as_coordinator, sign_in_by_form }
import ./main { play }

test "a coordinator plans a first night, takes its best start and approves it"
    with scenarios, test_tabs {
  set_time_limit(2m)
  play(() => {
    tab = open_tab("/")
    sign_in_by_form(tab, "admin", "a-password")
    tab.click("Describe the beach")
    tab.type("Name of the beach", "Playa Baula")
    tab.type("First marker", "0")
    tab.type("Last marker", "10")
    tab.type("Meters apart", "100")
    tab.click("Save the beach")

    tab.click("Open March 1")
    tab.type("Night ends", "22:00")
    tab.type("Most minutes that a marker should go unvisited", "60")
    tab.click(css("dialog button", text: "Open"))
    tab.click(css("a.night"))

    tab.click("Plan a walk")
    tab.type("Team", "Norte")
    expect totals(tab) == "1 h 30 min, 11 of 11, 3 h 40 min"
    tab.click("Save the walk")
    expect tab.address() == first_night and totals(tab) == "1 h 30 min, 11 of 11, 3 h 40 min"

    tab.click("Preview start for Norte")
    tab.click("Best start: 20:30")
    expect totals(tab) == "1 h, 0 of 11, 0 min"
    tab.click("Save this start")
    tab.click("Approve")
    expect tab.count(css("dialog[open]")) == 0 and tab.is_visible("Approved")
    expect plan_for(as_coordinator(), 1).walks.map(it => it.walk.summary(100))
      == ["20:30–21:20 · 2.0 km at 3.0 km/h"]
  })
}
