// Previewing an earlier or a later start. night_screen.tests works out the night as it's saved.
import calls { Edit }
import test_tabs { css }
import server/scenarios { wait }
import ../share/samples { at, march, north_walk, south_walk, there_and_back }
import ../share/terms { Terms }
import ../share/walk { Walk }
import ./helpers/plans { approve_day, is_approved, leading, plan_for }
import ./helpers/screens { figures, first_night, has_band, totals }
import ./helpers/seasons { open_evenings, open_season }
import ./main { play }
import ./walks

with scenarios, test_tabs

test "a preview redraws the gaps and compares the figures, and changes nothing" {
  play(() => {
    (coordinator, (ana, _), _) =
      (open_season(), leading("ana", north_walk()), leading("beto", south_walk()))
    approve_day(coordinator, 1)
    before = plan_for(coordinator, 1)

    tab = ana.open_tab(first_night)
    tab.click("Preview start for North")
    tab.type("Move the start", "25")
    tab.click("Start later")
    expect tab.texts(css(".preview output")) == ["23:30 30 min later"]
    expect tab.attribute(css("path.proposed"), "d") == "M690,1 L730,5 L750,3"
    expect tab.attribute(css("path.replaced"), "d") == "M660,1 L700,5 L720,3"
    expect tab.count(css("rect.gap")) == 2 and has_band(tab, "gap", 2, 700, 780)
    expect figures(tab)
      == ["1 h 30 min", "Down from 2 h", "2 of 5", "Down from 3", "50 min", "Down from 2 h"]
    expect tab.is_visible("Saving removes this night's approval.")

    // The walk as it's saved no longer counts as cover.
    tab.type("Move the start", "115")
    expect has_band(tab, "gap", 3, 660, 730) and figures(tab)[3] == "Up from 3"

    tab.click("Preview start for North")
    expect tab.count(css("rect.gap")) == 3 and plan_for(coordinator, 1) == before
  })
}

test "saving the best start moves the walk once, even if the reply is lost" {
  play(() => {
    (coordinator, (ana, _), _) =
      (open_season(), leading("ana", north_walk()), leading("beto", south_walk()))
    approve_day(coordinator, 1)
    tab = ana.open_tab(first_night)
    tab.click("Preview start for North")

    // That leaves markers 1 and 3 ten minutes over each.
    tab.click("Best start: 23:50")
    expect figures(tab)[4] == "20 min"
    expect tab.attribute(css(".bars .chosen[x='50']"), "height") == "10"
    tab.set_network(each(:ok, :lost_reply(1)))
    tab.click("Save this start")
    wait(45s)
    expect plan_for(ana, 1).walks[0].walk.start == at("23:50") and not is_approved(ana, 1)
    expect tab.count(css(".preview")) == 0 and figures(tab)[4] == "20 min"
  })
}

test "anyone may preview another's walk, but can't save or approve what they're shown" {
  play(() => {
    (coordinator, _) = (open_season(), leading("ana", north_walk()))
    tab = coordinator.open_tab(first_night)
    tab.click("Preview start for North")
    tab.click("Start earlier")
    expect tab.texts(css(".preview output")) == ["22:55 5 min earlier"]
    expect tab.is_disabled("Approve") and tab.count(css(".unsaved")) == 1
    expect tab.is_visible("Only the team's leader can save a new start.")
      and not tab.is_visible("Save this start")
  })
}

test "a preview ends for good when its walk changes, but not when another does" {
  play(() => {
    (coordinator, (ana, id)) = (open_season(), leading("ana", north_walk()))
    tab = coordinator.open_tab(first_night)
    tab.click("Preview start for North")
    tab.click("Start later")
    _ = ana.send(Server.walks.add(march(1), south_walk()))
    wait(15s)
    expect tab.count(css(".unsaved")) == 1

    slower = Walk { ..north_walk(), pace: 2.0 }
    for change in [Edit.of(north_walk(), slower), Edit.of(slower, north_walk())] {
      _ = ana.send(Server.walks.change(march(1), id, change))
      wait(15s)
      expect tab.count(css(".preview, .unsaved")) == 0 and tab.is_enabled("Approve")
    }
  })
}

test "a start can be moved back to noon, and no further" {
  play(() => {
    _ = open_evenings(terms: Terms { starts: at("12:00"), ends: at("14:00"), limit: 60 })
    tab = leading("ana", there_and_back(start: "12:30")).0.open_tab(first_night)
    tab.click("Preview start for Norte")
    tab.type("Move the start", "-30")
    expect tab.is_visible("Save this start")
    tab.click("Start earlier")
    expect tab.is_visible("A start can't be moved across noon.")
    expect not tab.is_visible("Save this start") and totals(tab) == "1 h, 0 of 11, 0 min"
  })
}
