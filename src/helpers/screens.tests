// Reading a night's screen.
import test_tabs { BrowserTab, css }
import server/scenarios { TestClient }
import ../../share/clock
import ../../share/samples { at }

pub const first_night = "/nights/2027-03-01"

// Each of the three figures, and then the line that's under it.
pub fn figures(tab: BrowserTab) -> List<Text> { tab.texts(css(".figures dd")) }

// The longest gap, the markers over the limit and the time over it.
pub fn totals(tab: BrowserTab) -> Text { tab.texts(css(".figures dt + dd")).join(", ") }

pub fn warnings(tab: BrowserTab) -> List<Text> { tab.texts(css(".warnings li")) }

pub fn listed_turtles(tab: BrowserTab) -> List<Text> {
  tab.texts(css(".turtles li > :first-child"))
}

pub fn marker_rows(tab: BrowserTab) -> List<Text> { tab.texts(css("tbody tr")) }

// The preview's offer of a best start, if it has one.
pub fn advice(tab: BrowserTab) -> List<Text> {
  tab.texts(css(".preview button")).filter(text => text.starts_with("Best start"))
}

// Whether the chart has a band of this class. Minute 660 is 23:00.
pub fn has_band(tab: BrowserTab, class: Str, marker: Int, from: Int, to: Int) -> Bool {
  tab.count(css("rect.{class}[y='{F64(marker) - 0.5}'][x='{from}'][width='{to - from}']")) == 1
}

// Opens the first night, and turns on "From now".
pub fn from_now(client: TestClient) -> BrowserTab {
  tab = client.open_tab(first_night)
  tab.click("From now")
  tab
}

// Whether the plot's whole width is from this time to midnight, when a long evening ends.
pub fn runs_from(tab: BrowserTab, time: Str) -> Bool {
  minute = clock.minute_of(at(time))
  tab.attribute(css("svg.plot"), "viewBox") == "{minute} -10.5 {720 - minute} 11"
}
