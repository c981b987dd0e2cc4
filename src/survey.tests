import test_tabs
import server/scenarios
import ../share/beach { Landmark }
import ../share/samples { short_beach }
import ./helpers/users { as_coordinator, joined }
import ./main { play }

with scenarios

test "a coordinator describes the beach, and is told of a landmark that's off it" with test_tabs {
  play(() => {
    coordinator = as_coordinator()
    tab = coordinator.open_tab("/beach")
    tab.type("Name of the beach", "Playa Baula")
    tab.type("First marker", "1")
    tab.type("Last marker", "5")
    tab.type("Meters apart", "500")
    tab.click("Add a landmark")
    tab.type("Marker of landmark 1", "6")
    tab.type("Name of landmark 1", "Station")
    tab.click("Save the beach")
    expect tab.is_visible("The beach has no marker 6.")

    tab.type("Marker of landmark 1", "2")
    tab.click("Save the beach")
    saved = coordinator.send(Server.survey.current()) else never
    expect (Beach { ..saved, landmarks: [] }) == short_beach and saved.landmark_at(2) == "Station"
  })
}

test "a beach that makes no sense is refused" {
  play(() => {
    coordinator = as_coordinator()
    station = Landmark { id: 1, marker: 2, name: "Station" }
    for (wrong, reason) in [
      (Beach { ..short_beach, last_marker: 1 }, "The last marker has to come after the first."),
      (Beach { ..short_beach, last_marker: 401 }, "A beach can have up to 400 markers."),
      (
        Beach { ..short_beach, landmarks: [station, Landmark { ..station, id: 2 }] },
        "That landmark is listed already.",
      ),
      (
        Beach { ..short_beach, landmarks: List.filled(13, station) },
        "A beach can have up to 12 landmarks.",
      ),
    ] {
      expect coordinator.send(Server.survey.describe(Edit.of(none, wrong))) fails e
        and e.message == reason
    }
  })
}

test "only a coordinator describes the beach" {
  play(() => {
    describing = Server.survey.describe(Edit.of(none, short_beach))
    expect joined("ana").send(describing) fails e and e.kind is :forbidden
  })
}

test "a half-described beach outlasts a reload" with test_tabs {
  play(() => {
    coordinator = as_coordinator()
    tab = coordinator.open_tab("/beach")
    tab.type("Name of the beach", "Playa Baula")
    tab.click("Add a landmark")
    tab.type("Marker of landmark 1", "2")
    tab.type("Name of landmark 1", "Station")
    scenarios.wait(5s)
    tab.reload()
    expect tab.value("Name of the beach") == "Playa Baula"

    tab.type("First marker", "1")
    tab.type("Last marker", "5")
    tab.type("Meters apart", "500")
    tab.click("Save the beach")
    expect coordinator.send(Server.survey.current())?.landmark_at(2) == "Station"
  })
}
