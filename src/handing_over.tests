import server/scenarios { checkpoint, day, minute, move_clock, wait }
import ../share/limits { max_length }
import ./boats { ShownBoat }
import ./main { play }
import ./people
import ./helpers/account_calls { add_outsiders, disable, id_of, invited }
import ./helpers/ballot_calls { count_of, open_ballot }
import ./helpers/boat_calls {
  boat_id, confirm_boat, hand_to, handover_of, owner_of, remove_boat, set_length, set_weight,
  shown_boat,
}
import ./helpers/clubs { four_boats }

with scenarios

test "a handover changes only whose she is, and sends no mail" {
  play(() => {
    club = four_boats()
    osprey = boat_id(club.ann, "Osprey")
    if each(true, false) { confirm_boat(osprey) }
    (was, since) = (shown_boat(club.cy, osprey), checkpoint())
    move_clock(day)
    hand_to("Osprey", "Di")
    wait(1m)
    expect since.outgoing_calls("MAIL di@example.com").is_empty()
    expect since.outgoing_calls("MAIL ann@example.com").is_empty()
    expect shown_boat(club.cy, osprey)
      == ShownBoat { ..was, owner_id: id_of(club.measurer, "Di"), owner: "Di" }

    expect set_weight(club.ann, osprey, 4_001) fails e and e.kind is :forbidden
    expect remove_boat(club.ann, osprey) fails e and e.kind is :forbidden
    set_weight(club.di, osprey, 4_001)
    remove_boat(club.di, osprey)
  })
}

test "only a measurer hands a boat over, and only to another member who has been let in" {
  play(() => {
    club = four_boats()
    for other in [copy club.ann, copy club.di, invited("Flo", :secretary).0] {
      expect other.send(handover_of("Osprey", "Di")) fails e and e.kind is :forbidden
    }

    add_outsiders()
    expect hand_to("Osprey", "Ann") fails e and e.message == "She's already owned by Ann."
    expect hand_to("Osprey", "mal") fails e and e.message.starts_with("mal isn't a member")
    expect hand_to("Osprey", "Ivy") fails e and e.message.starts_with("Ivy isn't a member")
    expect hand_to("Osprey", "Lee") fails e and e.message.starts_with("Lee has been disabled")

    to_ivy = handover_of("Osprey", "Ivy")
    club.measurer.send(Server.people.withdraw(id_of(club.measurer, "Ivy")))
    expect club.measurer.send(to_ivy) fails e and e.message == "That account has been removed."
    expect owner_of(club.cy, "Osprey") == "Ann"
  })
}

test "the measurer can take a boat over, and hand on one whose owner has left" {
  play(() => {
    club = four_boats()
    hand_to("Osprey", "measurer")
    disable("Bo")
    hand_to("Tern", "Cy")
    expect club.cy.send(Server.boats.fleet()).boats.map(boat => boat.owner)
      == ["The measurer", "Ann", "Cy", "Cy"]
  })
}

test "a handover is refused if she has changed hands or gone, or the buyer has been disabled" {
  play(() => {
    club = four_boats()
    (osprey, out_of_date) = (boat_id(club.ann, "Osprey"), handover_of("Osprey", "Di"))
    disable("Di")
    expect club.measurer.send(out_of_date) fails e and e.message.contains("Di has been disabled")

    club.measurer.send(Server.people.set_disabled(id_of(club.measurer, "Di"), false))
    invited("Flo", :measurer).0.send(handover_of("Osprey", "Bo"))
    expect club.measurer.send(out_of_date) fails e and e.message.contains("now owned by Bo")
    expect owner_of(club.cy, "Osprey") == "Bo"

    hand_to("Osprey", "Ann")
    remove_boat(club.ann, osprey)
    expect club.measurer.send(out_of_date) fails e
      and e.message == "That boat isn't on the register."
  })
}

test "an edit doesn't stop a handover, and nor does her being handed over and back" {
  play(() => {
    club = four_boats()
    (osprey, shown) = (boat_id(club.ann, "Osprey"), handover_of("Osprey", "Di"))
    set_weight(club.ann, osprey, 4_100)
    for buyer in ["Bo", "Ann"] { hand_to("Osprey", buyer) }
    club.measurer.send(shown)
    boat = shown_boat(club.di, osprey)
    expect boat.is_mine and boat.details.measurements.weight == 4_100
  })
}

test "fresh figures stay fresh through a handover, and for no longer" {
  play(() => {
    club = four_boats()
    set_length(club.ann, boat_id(club.ann, "Osprey"), 1_120)
    move_clock(day * 2)
    hand_to("Osprey", "Di")
    move_clock(day * 5 - minute)
    expect open_ballot(club.cy, max_length(1_000)) fails e
      and e.message.starts_with("Osprey has fresh figures")
    move_clock(minute)
    expect count_of(club.cy, open_ballot(club.cy, max_length(1_000))).boats == 3
  })
}
