import server/scenarios { day, minute, move_clock }
import ../share/limits { min_weight }
import ./boats
import ./ending
import ./main { play }
import ./helpers/account_calls { invited }
import ./helpers/ballot_calls { count_of, open_ballot, pass_ballot, pass_limit }
import ./helpers/boat_calls {
  boat_id, boats_in, confirm_boat, move_boats, move_of, remove_boat, set_weight, shown_boat,
}
import ./helpers/class_calls { remove_class }
import ./helpers/clubs { open_weight_ballot, two_classes }

with scenarios

test "only a measurer moves a boat, and her figures, their date and their confirmation stay" {
  play(() => {
    club = two_classes()
    osprey = boat_id(club.ann, "Osprey")
    for other in [copy club.ann, invited("Flo", :secretary).0] {
      expect other.send(move_of(["Osprey"], club.dragon)) fails e and e.kind is :forbidden
    }

    if each(true, false) { confirm_boat(osprey) }
    was = shown_boat(club.ann, osprey)
    move_clock(day)
    move_boats(["Osprey"], club.dragon)
    expect shown_boat(club.ann, osprey)
      == boats.ShownBoat { ..was, class_id: club.dragon, moves: 1 }
  })
}

type Meanwhile = removed | moved | moved_and_back | remeasured | limit_passed

test "the whole move is refused if any boat has been removed or moved, or would stand otherwise" {
  play(() => {
    club = two_classes()
    pass_limit(club.cy, min_weight(1_100), class_id: club.one_metre)
    dunlin = boat_id(club.ed, "Dunlin")
    out_of_date = move_of(["Puffin", "Dunlin"], club.one_metre)
    match each(Meanwhile.all) {
      :removed => remove_boat(club.ed, dunlin)
      :moved => move_boats(["Dunlin"], club.one_metre)
      :moved_and_back => {
        move_boats(["Dunlin"], club.one_metre)
        move_boats(["Dunlin"], club.dragon)
      }
      :remeasured => set_weight(club.ed, dunlin, 1_099)
      :limit_passed => { pass_ballot(open_weight_ballot(club), [copy club.cy]) }
    }

    expect club.measurer.send(out_of_date) fails e and e.message.contains("Nothing was moved")
    expect boats_in(club.di, club.dragon).has("Puffin")
  })
}

test "a change that leaves a boat standing as she was shown doesn't stop her move" {
  play(() => {
    club = two_classes()
    shown = move_of(["Puffin", "Dunlin"], club.one_metre)
    set_weight(club.ed, boat_id(club.ed, "Dunlin"), 1_100)
    club.measurer.send(shown)
    expect boats_in(club.di, club.dragon).is_empty()
  })
}

test "a class can be removed once its boats are moved out, and then none can be moved in" {
  play(() => {
    club = two_classes()
    expect remove_class(club.measurer, club.dragon) fails e and e.message.contains("has boats")
    move_boats(["Puffin", "Dunlin"], club.one_metre)
    out_of_date = move_of(["Puffin"], club.dragon)
    remove_class(club.measurer, club.dragon)
    expect club.measurer.send(out_of_date) fails e and e.message == "That class has been removed."
  })
}

test "fresh figures only hold up a ballot in their boat's class, and go with her" {
  play(() => {
    club = two_classes()
    set_weight(club.di, boat_id(club.di, "Puffin"), 1_250)
    club.di.send(Server.ending.withdraw(open_weight_ballot(club)))
    expect open_ballot(club.di, min_weight(1_300), class_id: club.dragon) fails e
      and e.message.starts_with("Puffin has fresh figures")

    move_clock(day * 2)
    move_boats(["Puffin", "Dunlin"], club.one_metre)
    move_clock(day * 5 - minute)
    expect open_weight_ballot(club) fails e and e.message.starts_with("Puffin has fresh figures")
    move_clock(minute)
    expect count_of(club.di, open_weight_ballot(club)).boats == 4
  })
}
