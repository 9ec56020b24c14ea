// An exemption goes with a boat's entry on the register, so another boat mustn't be typed over it.
import calls { Edit }
import server/scenarios
import ../share/limits { max_length }
import ./boats { Details, details, set_name, set_weight, shown_boat }
import ./ending { close_ballot }
import ./main { play }
import ./sample_club { boat_id, cast, open_ballot, three_owners }

with scenarios

test "an owner can't type another boat over one that a ballot lists, or has exempted" {
  play(() => {
    club = three_owners()
    (osprey, was) = (boat_id(club.ann, "Osprey"), details("Osprey", 1_100))
    number = open_ballot(club.bo, max_length(1_000))
    heavier = details("Osprey", 1_100, weight: 4_001)
    for swapped in [
      Details { ..heavier, name: "Brand New" },
      Details { ..heavier, sail_number: "9" },
    ] {
      expect club.ann.send(Server.boats.update(osprey, Edit.of(was, swapped))) fails e
        and e.kind is :forbidden
      expect shown_boat(club.ann, osprey).details == was
    }

    set_weight(club.ann, osprey, 4_001)
    set_name(club.cy, boat_id(club.cy, "Wren"), "Jenny")
    set_name(club.measurer, osprey, "Osprey II")

    cast(number, :yes, [copy club.cy])
    close_ballot(number)
    expect set_name(club.ann, osprey, "Brand New") fails e and e.kind is :forbidden
    expect shown_boat(club.ann, osprey).details == details("Osprey II", 1_100, weight: 4_001)
  })
}
