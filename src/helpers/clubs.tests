// Clubs for a scene to start from.
import server/scenarios { TestClient, day, move_clock }
import ../../share/limits { max_length, max_sail_area, min_weight }
import ../../share/measurements { Measurements }
import ../boats { Details }
import ../state { general_id }
import ./account_calls { new_member, signed_in }
import ./ballot_calls { cast, close_ballot, open_ballot, pass_ballot }
import ./boat_calls { add_confirmed, details, registering }
import ./class_calls { add_class, remove_class }

// ## With one class

pub data Club {
  ann: TestClient,
  bo: TestClient,
  cy: TestClient,
  di: TestClient,
  measurer: TestClient,
}

// Nobody has a boat yet.
pub fn empty_club() -> Club { club_of(name => new_member(name)) }

fn club_of(client_for: fn(Str) -> TestClient) -> Club {
  Club {
    ann: client_for("Ann"),
    bo: client_for("Bo"),
    cy: client_for("Cy"),
    di: client_for("Di"),
    measurer: signed_in("measurer"),
  }
}

// No figures are fresh by then, and everyone has to sign in again.
fn a_month_later() -> Club {
  move_clock(day * 30)
  club_of(name => signed_in(name))
}

// A month ago Ann registered Osprey and Bo registered Tern, both of 1,100 mm, and Cy registered
// Wren, of 950 mm. Di has no boat. Nobody has confirmed them, and no limit is in force.
pub fn three_owners(anns_boats: [Str] = ["Osprey"]) -> Club {
  club = empty_club()
  for name in anns_boats { _ = club.ann.send(registering(details(name, 1_100))) }
  _ = club.bo.send(registering(details("Tern", 1_100)))
  _ = club.cy.send(registering(details("Wren", 950)))
  a_month_later()
}

// The same, but Ann has a second boat of 1,100 mm.
pub fn four_boats() -> Club { three_owners(anns_boats: ["Osprey", "Kittiwake"]) }

// Ballot 1 set a maximum length of 1,200 mm, and Cy agreed to lose Curlew by it. Ballot 2 set a
// maximum sail area of 6,200 cm² with only half of the owners for it, so Osprey and Heron are
// exempt.
pub fn sample_club() -> Club {
  club = empty_club()
  add(club.ann, "Osprey", "GBR 42", 1_050, 4_200, 6_400)
  add(club.ann, "Kittiwake", "GBR 17", 1_020, 3_900, 6_000)
  add(club.ann, "Puffin", "65", 650, 1_200, 2_226)
  add(club.bo, "Tern", "GBR 08", 1_000, 4_000, 6_000)
  add(club.bo, "Sandpiper", "", 950, 2_000, 3_736)
  add(club.cy, "Curlew", "M 112", 1_290, 4_800, 6_900)
  add(club.di, "Heron", "", 1_100, 5_200, 7_000)
  add(club.di, "Merlin", "GBR 71", 998, 4_020, 5_950)

  _ = open_ballot(club.bo, max_length(1_200), "Anything longer can't turn at the north mark.")
  pass_ballot(1, [copy club.bo, copy club.cy])

  _ = open_ballot(club.bo, max_sail_area(6_200))
  cast(2, :yes, [copy club.ann, copy club.bo, copy club.cy])
  cast(2, :no, [copy club.di])
  close_ballot(2)

  club
}

fn add(owner: TestClient, name: Str, sail_number: Str, length: Int, weight: Int, sail_area: Int) {
  measurements = Measurements { length, weight, sail_area }
  _ = add_confirmed(owner, Details { name, sail_number, measurements })
}

// Ballot 3 would exclude Ann's Osprey and Kittiwake, and Di's Heron.
pub fn club_with_open_ballot() -> Club {
  club = sample_club()
  _ = open_ballot(club.bo, max_length(1_000), "Most of us sail One Metres now.")
  club
}

// ## With several classes

pub data MixedClub {
  ann: TestClient,
  bo: TestClient,
  cy: TestClient,
  di: TestClient,
  ed: TestClient,
  measurer: TestClient,
  dragon: Text,
  one_metre: Text,
}

// A month ago Ann registered Osprey, Bo Tern and Cy Wren in One Metre, and Di registered Puffin and
// Ed Dunlin in Dragon. Nobody has confirmed them, and no limit is in force.
pub fn two_classes() -> MixedClub {
  (one_metre, dragon) = (add_class("One Metre"), add_class("Dragon"))
  remove_class(signed_in("measurer"), general_id)
  club = empty_club()
  _ = club.ann.send(registering(details("Osprey", 1_000, 3_900), one_metre))
  _ = club.bo.send(registering(details("Tern", 1_000, 3_950), one_metre))
  _ = club.cy.send(registering(details("Wren", 1_000, 4_050), one_metre))
  _ = club.di.send(registering(details("Puffin", 650, 1_200, 2_200), dragon))
  _ = new_member("Ed").send(registering(details("Dunlin", 650, 1_200, 2_200), dragon))
  Club { ann, bo, cy, di, measurer } = a_month_later()
  MixedClub { ann, bo, cy, di, ed: signed_in("Ed"), measurer, dragon, one_metre }
}

// Di proposes a minimum weight of 4,000 g for One Metre.
pub fn open_weight_ballot(club: MixedClub) -> Int {
  open_ballot(club.di, min_weight(4_000), class_id: club.one_metre)
}

// Ballot 1 has exempted Osprey and Tern from One Metre's minimum weight of 4,000 g, and ballot 2
// has given Vintage the same limit.
pub fn club_with_vintage() -> (MixedClub, Text) {
  (club, vintage) = (two_classes(), add_class("Vintage"))
  cast(open_weight_ballot(club), :yes, [copy club.ann, copy club.cy])
  cast(1, :no, [copy club.bo])
  cast(open_ballot(club.cy, min_weight(4_000), class_id: vintage), :yes, [copy club.cy])
  for number in [1, 2] { close_ballot(number) }
  (club, vintage)
}
