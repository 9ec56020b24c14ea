// Helpers that read a screen, or press its buttons.
import test_tabs { BrowserTab, css }
import server/scenarios { TestClient }
import ./boat_calls { boat_id }

// What a boat's page says of her: how she stands, and then each exemption that's not in use.
pub fn status_of(member: TestClient, name: Str) -> List<Text> {
  member.open_tab("/boats/{boat_id(member, name)}").texts(css("section > header .badge, .idle li"))
}

// The names of the boats that the chart draws in this way, from left to right.
pub fn charted(tab: BrowserTab, effect: Str) -> List<Text> { tab.texts(css(".marker.{effect}")) }

pub fn start_moving(tab: BrowserTab, names: [Str]) {
  for name in names { tab.click("Select {name}") }
  tab.click("Move selected boats")
}

pub fn pick_buyer(tab: BrowserTab, email: Str) {
  tab.click("Hand over")
  tab.click(css(".buyer", showing: email))
}
