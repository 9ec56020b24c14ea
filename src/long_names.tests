// The longest names that the app accepts, in Chromium.
import calls { Edit }
import test_tabs { css }
import server/scenarios
import ../share/limits { max_length, min_weight }
import ./boats { Details, add_boat, details, registering }
import ./ending { close_ballot }
import ./main { play }
import ./sample_club { cast, open_ballot, sample_club }
import ./account

with scenarios, test_tabs

test "one member's long names don't push why each boat may race off the fleet list" {
  play(() => {
    club = sample_club()
    _ = add_boat(club.cy, "The Spirit of the Upper Boating Lake, Second of That Name", 1_100)
    _ = club.cy.send(
      Server.account.rename(Edit.of("Cy", "Commodore Cyril Featherstonehaugh-Cholmondeley"))
    )
    tab = club.bo.open_tab("/fleet")
    tab.resize(1_024, 768)
    expect tab.bounding_boxes(css(".why")).all(box => box.x + box.width <= 1_024.0)
  })
}

test "every screen fits a phone and a desktop, even with the longest text that's allowed" {
  set_time_limit(2m)
  play(() => {
    club = sample_club()
    owner = club.measurer
    _ = owner.send(Server.account.rename(Edit.of("The measurer", "W".repeat(100))))
    longest = Details { ..details("W".repeat(60), 1_100), sail_number: "W".repeat(12) }
    id = owner.send(registering(longest))
    close_ballot(open_ballot(owner, min_weight(4_500)))
    cast(open_ballot(owner, max_length(1_000), "W".repeat(1_000)), :yes, [copy owner])
    _ = owner.send(registering(longest))

    tab = owner.open_tab("/")
    tab.resize(each(390, 1_280), 800)
    addresses: List<Text> = [
      "/",
      "/fleet",
      "/boats/{id}",
      "/ballots/3",
      "/ballots/4",
      "/propose",
      "/people",
      "/account",
    ]
    var too_wide = List<Text>()
    for address in addresses {
      tab.visit(address)
      if tab.overflows_horizontally(css("html, main p, main :has(> table)")) {
        too_wide.push(address)
      }
    }

    expect too_wide.is_empty()
  })
}

test "a phone shows all the figures that a measurer would confirm, and a marker's longest name" {
  play(() => {
    club = sample_club()
    _ = club.cy.send(registering(details("W".repeat(60), 1_100, 99_999, 99_999)))
    tab = club.measurer.open_tab("/propose")
    tab.resize(390, 800)
    tab.type("Limit", "1000")
    tab.tap(css(".marker[aria-label*=WWW]"))
    expect tab.count(css(".fresh small, .marked-boats li")) == 2
    expect not tab.overflows_horizontally(css("html, .fresh small, .marked-boats"))
  })
}
