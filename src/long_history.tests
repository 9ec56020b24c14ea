// However many ballots have ended, no request needs more memory than the server gives it.
// test/long_history.py tries the built server, with its real limit.
import test_tabs { css }
import server/scenarios { TestClient }
import ../share/limits { max_length, min_weight }
import ./ending
import ./main { play_with_memory }
import ./helpers/ballot_calls { close_ballot, open_ballot, pass_ballot, proposal }
import ./helpers/boat_calls {
  details, hand_to, move_boats, registering, remove_boat, set_name, set_weight,
}
import ./helpers/class_calls { add_class, remove_class }
import ./helpers/clubs { three_owners }
import ./helpers/screens { status_of }

with scenarios, test_tabs

// Every third is rejected, and the rest are withdrawn.
fn end_ballots(measurer: TestClient, ballots: Int, boats: Int) {
  ids = List.filled_by(boats, i => measurer.send(registering(details("Boat {i}", 900))))
  for i in 0..ballots {
    number = measurer.send(proposal(max_length(1_200)))
    if i % 3 == 1 { close_ballot(number) } else { measurer.send(Server.ending.withdraw(number)) }
  }

  for id in ids { remove_boat(measurer, id) }
}

test "a club with a long history can use every screen, and do all that a new one can" {
  set_time_limit(5m)
  (ballots, boats) = each((40, 40), (600, 0))
  play_with_memory(256 << 10, () => {
    club = three_owners()
    end_ballots(club.measurer, ballots, boats)

    (gull, dragon) = (club.cy.send(registering(details("Gull", 650))), add_class("Dragon"))
    set_name(club.cy, gull, "Skua")
    set_weight(club.cy, gull, 4_100)
    move_boats(["Skua"], dragon)
    hand_to("Skua", "Ann")
    club.cy.send(Server.ending.withdraw(open_ballot(club.cy, min_weight(3_000))))
    number = open_ballot(club.bo, max_length(1_000))
    expect number == ballots + 2

    tab = club.measurer.open_tab("/")
    screens: List<(Text, Text)> = [
      ("/", "Ballots"),
      ("/?sort=title,-class,proposer,outcome&page=2", "Ballots"),
      ("/ballots/2", "Maximum length 1,200 mm"),
      ("/ballots/{number}", "Maximum length 1,000 mm"),
      ("/propose", "Propose a limit"),
      ("/fleet", "The fleet"),
      ("/boats/{gull}", "Skua"),
      ("/classes", "Classes"),
      ("/people", "People"),
    ]

    for (address, heading) in screens {
      tab.visit(address)
      expect tab.texts(css("h1")) == [copy heading]
    }

    for withdrawn in [1, ballots] {
      expect club.bo.open_tab("/ballots/{withdrawn}").texts(css("hgroup .badge")) == ["Withdrawn"]
    }

    pass_ballot(number, [copy club.bo, copy club.cy])
    for name in ["Osprey", "Tern"] { expect status_of(club.bo, name) == ["Exempt"] }
    remove_boat(club.ann, gull)
    remove_class(club.measurer, dragon)
  })
}
