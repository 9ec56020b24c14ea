// An exemption goes with a boat's entry on the register, so another boat mustn't be typed over it.
import calls { Edit }
import test_tabs { css }
import server/scenarios { wait }
import ../share/limits { max_length, max_weight }
import ./boats { Details }
import ./ending
import ./main { play }
import ./helpers/ballot_calls { close_ballot, open_ballot, pass_ballot, pass_limit }
import ./helpers/boat_calls {
  add_boat, boat_id, details, remove_boat, set_length, set_name, set_weight, shown_boat,
}
import ./helpers/clubs { three_owners }

with scenarios

test "an owner can't type another boat over one that a ballot lists, or has exempted" {
  play(() => {
    club = three_owners()
    (osprey, was) = (boat_id(club.ann, "Osprey"), details("Osprey", 1_100))
    number = open_ballot(club.bo, max_length(1_000))
    heavier = details("Osprey", 1_100, weight: 4_001)
    for swapped in [
      Details { ..heavier, name: "Brand New" },
      Details { ..heavier, sail_number: "9" },
    ] {
      expect club.ann.send(Server.boats.update(osprey, Edit.of(was, swapped))) fails e
        and e.kind is :forbidden
      expect shown_boat(club.ann, osprey).details == was
    }

    set_weight(club.ann, osprey, 4_001)
    set_name(club.cy, boat_id(club.cy, "Wren"), "Jenny")
    set_name(club.measurer, osprey, "Osprey II")

    pass_ballot(number, [copy club.cy])
    expect set_name(club.ann, osprey, "Brand New") fails e and e.kind is :forbidden
    expect shown_boat(club.ann, osprey).details == details("Osprey II", 1_100, weight: 4_001)
  })
}

test "an owner can rename a boat once her ballot is rejected or withdrawn, or has put her out" {
  play(() => {
    club = three_owners()
    number = open_ballot(club.bo, max_length(1_000))
    match each("rejected", "withdrawn", "out") {
      "rejected" => close_ballot(number)
      "withdrawn" => club.bo.send(Server.ending.withdraw(number))
      else => { pass_ballot(number, [copy club.ann, copy club.bo]) }
    }

    set_name(club.ann, boat_id(club.ann, "Osprey"), "Brand New")
  })
}

test "a boat is at stake by her frozen figures, even if she has yet to join, and can be removed" {
  play(() => {
    club = three_owners()
    pass_limit(club.ann, max_weight(4_500))
    (gull, wren) = (add_boat(club.cy, "Gull", 1_100, weight: 5_000), boat_id(club.cy, "Wren"))
    _ = open_ballot(club.bo, max_length(1_000))

    set_length(club.cy, gull, 900)
    expect set_name(club.cy, gull, "Brand New") fails e and e.kind is :forbidden
    remove_boat(club.cy, gull)

    set_length(club.cy, wren, 1_100)
    set_name(club.cy, wren, "Jenny")
  })
}

test "the edit form locks her name and says why, even if the ballot opens while it's being typed"
    with test_tabs {
  play(() => {
    club = three_owners()
    osprey = boat_id(club.ann, "Osprey")
    tab = club.ann.open_tab("/boats/{osprey}")
    tab.click("Edit")
    expect tab.count(css("dialog [readonly], dialog .alert")) == 0
    tab.type("Boat's name", "Brand New")
    tab.type("Weight (g)", "4001")

    _ = open_ballot(club.bo, max_length(1_000))
    wait(15s)
    expect tab.has_text(css("dialog"), "only a measurer can change her name or sail number.")
    expect tab.count(css("dialog [readonly]")) == 2 and tab.value("Boat's name") == "Osprey"
    tab.click("Save")
    expect shown_boat(club.ann, osprey).details == details("Osprey", 1_100, weight: 4_001)

    office = club.measurer.open_tab("/boats/{osprey}")
    office.click("Edit")
    office.type("Sail number", "9")
    office.click("Save")
    expect shown_boat(club.ann, osprey).details.sail_number == "9"
  })
}
