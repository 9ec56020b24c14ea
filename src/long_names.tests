// The longest names that the app accepts, in Chromium.
import calls { Edit }
import test_tabs { css }
import server/scenarios
import ../share/limits { max_length }
import ./boats { add_boat }
import ./main { play }
import ./sample_club { open_ballot, sample_club }
import ./account

with scenarios, test_tabs

test "one member's long names don't push why each boat may race off the fleet list" {
  play(() => {
    club = sample_club()
    _ = add_boat(club.cy, "The Spirit of the Upper Boating Lake, Second of That Name", 1_100)
    _ = club.cy.send(
      Server.account.rename(Edit.of("Cy", "Commodore Cyril Featherstonehaugh-Cholmondeley"))
    )
    tab = club.bo.open_tab("/fleet")
    tab.resize(1_024, 768)
    expect tab.bounding_boxes(css(".why")).all(box => box.x + box.width <= 1_024.0)
  })
}
