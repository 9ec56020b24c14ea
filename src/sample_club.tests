// A club with some history, for the tests of the screens.
import server/scenarios { TestClient }
import ../share/limits { Limit, max_length }
import ../share/measurements { Measurements }
import ./boats { Details }
import ./state { general_id }
import ./helpers/account_calls { new_member, signed_in }
import ./helpers/ballot_calls { cast, close_ballot, open_ballot, pass_ballot }
import ./helpers/boat_calls { add_confirmed, details, registering }
import ./helpers/class_calls { add_class, remove_class }

pub data Club {
  ann: TestClient,
  bo: TestClient,
  cy: TestClient,
  di: TestClient,
  measurer: TestClient,
}

// Ballot 1 set a maximum length of 1,200 mm, and Cy agreed to lose Curlew by it. Ballot 2 set a
// maximum sail area of 6,200 cm² with only half of the owners for it, so Osprey and Heron are
// exempt.
pub fn sample_club() -> Club {
  (ann, bo, cy, di) = (new_member("Ann"), new_member("Bo"), new_member("Cy"), new_member("Di"))
  add(ann, "Osprey", "GBR 42", 1_050, 4_200, 6_400)
  add(ann, "Kittiwake", "GBR 17", 1_020, 3_900, 6_000)
  add(ann, "Puffin", "65", 650, 1_200, 2_226)
  add(bo, "Tern", "GBR 08", 1_000, 4_000, 6_000)
  add(bo, "Sandpiper", "", 950, 2_000, 3_736)
  add(cy, "Curlew", "M 112", 1_290, 4_800, 6_900)
  add(di, "Heron", "", 1_100, 5_200, 7_000)
  add(di, "Merlin", "GBR 71", 998, 4_020, 5_950)

  _ = open_ballot(bo, max_length(1_200), "Anything longer can't turn at the north mark.")
  pass_ballot(1, [copy bo, copy cy])

  _ = open_ballot(bo, Limit { measure: :sail_area, bound: :maximum, amount: 6_200 })
  cast(2, :yes, [copy ann, copy bo, copy cy])
  cast(2, :no, [copy di])
  close_ballot(2)

  Club { ann, bo, cy, di, measurer: signed_in("measurer") }
}

pub data Trio { ann: TestClient, bo: TestClient, cy: TestClient, measurer: TestClient }

// A month ago Ann registered Osprey and Bo registered Tern, both of 1,100 mm, and Cy registered
// Wren, of 950 mm. Nobody has confirmed them, and no limit is in force.
pub fn three_owners() -> Trio {
  (ann, bo, cy) = (new_member("Ann"), new_member("Bo"), new_member("Cy"))
  _ = ann.send(registering(details("Osprey", 1_100)))
  _ = bo.send(registering(details("Tern", 1_100)))
  _ = cy.send(registering(details("Wren", 950)))
  scenarios.move_clock(scenarios.day * 30)
  Trio {
    ann: signed_in("Ann"),
    bo: signed_in("Bo"),
    cy: signed_in("Cy"),
    measurer: signed_in("measurer"),
  }
}

pub data Quartet {
  ann: TestClient,
  bo: TestClient,
  cy: TestClient,
  di: TestClient,
  measurer: TestClient,
}

// A month ago Ann registered Osprey and Kittiwake, and Bo registered Tern, each of 1,100 mm, and Cy
// registered Wren, of 950 mm. Di has no boat. Nobody has confirmed them, and no limit is in force.
pub fn four_members() -> Quartet {
  (ann, bo, cy, _) = (new_member("Ann"), new_member("Bo"), new_member("Cy"), new_member("Di"))
  for name in ["Osprey", "Kittiwake"] { _ = ann.send(registering(details(name, 1_100))) }
  _ = bo.send(registering(details("Tern", 1_100)))
  _ = cy.send(registering(details("Wren", 950)))
  scenarios.move_clock(scenarios.day * 30)
  Quartet {
    ann: signed_in("Ann"),
    bo: signed_in("Bo"),
    cy: signed_in("Cy"),
    di: signed_in("Di"),
    measurer: signed_in("measurer"),
  }
}

pub data MixedClub {
  ann: TestClient,
  bo: TestClient,
  cy: TestClient,
  di: TestClient,
  ed: TestClient,
  measurer: TestClient,
  dragon: Text,
  one_metre: Text,
}

// A month ago Ann registered Osprey, Bo Tern and Cy Wren in One Metre, and Di registered Puffin and
// Ed Dunlin in Dragon. Nobody has confirmed them, and no limit is in force.
pub fn two_classes() -> MixedClub {
  (one_metre, dragon) = (add_class("One Metre"), add_class("Dragon"))
  remove_class(signed_in("measurer"), general_id)
  _ = new_member("Ann").send(registering(details("Osprey", 1_000, 3_900), one_metre))
  _ = new_member("Bo").send(registering(details("Tern", 1_000, 3_950), one_metre))
  _ = new_member("Cy").send(registering(details("Wren", 1_000, 4_050), one_metre))
  _ = new_member("Di").send(registering(details("Puffin", 650, 1_200, 2_200), dragon))
  _ = new_member("Ed").send(registering(details("Dunlin", 650, 1_200, 2_200), dragon))
  scenarios.move_clock(scenarios.day * 30)
  MixedClub {
    ann: signed_in("Ann"),
    bo: signed_in("Bo"),
    cy: signed_in("Cy"),
    di: signed_in("Di"),
    ed: signed_in("Ed"),
    measurer: signed_in("measurer"),
    dragon,
    one_metre,
  }
}

fn add(owner: TestClient, name: Str, sail_number: Str, length: Int, weight: Int, sail_area: Int) {
  measurements = Measurements { length, weight, sail_area }
  _ = add_confirmed(owner, Details { name, sail_number, measurements })
}
