// Names that could change the direction of the text around them.
import test_tabs { css }
import server/scenarios
import ../share/limits { max_length }
import ./boats { add_boat }
import ./main { play }
import ./sample_club { open_ballot, three_owners }

with scenarios, test_tabs

test "a direction override in a boat's name doesn't turn her figure round" {
  play(() => {
    club = three_owners()
    _ = add_boat(club.cy, "Gull\u{202e}", 1_075)
    tab = club.ann.open_tab("/ballots/{open_ballot(club.ann, max_length(1_000))}")
    expect tab.texts(css(".excluded-boat"))[2] == "Gull, 1,075 mm 75 mm over entered Mar 31, 2027"
  })
}
