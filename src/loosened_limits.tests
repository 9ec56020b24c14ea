// What a boat is told once the limit that she's exempt from has been loosened.
import test_tabs { css }
import server/scenarios
import ../share/limits { max_length, min_weight }
import ./main { play }
import ./helpers/ballot_calls { pass_limit }
import ./helpers/boat_calls { boat_id, confirm_boat, move_boats, set_length, set_name, set_weight }
import ./helpers/class_calls { add_class }
import ./helpers/clubs { Club, three_owners }
import ./helpers/screens { status_of }

with scenarios, test_tabs

fn expect_osprey_out(club: Club, reason: Str, ballot: Int) {
  osprey = boat_id(club.ann, "Osprey")
  for address in ["/fleet", "/boats/{osprey}"] {
    tab = club.ann.open_tab(address)
    expect tab.texts(css("main .badge.danger")) == ["Out"]
    expect tab.texts(css(".reason")).has("{reason} (ballot {ballot})")
    expect tab.count(css(".reason:has(a[href='/ballots/{ballot}'])"), showing: reason) == 1
  }

  expect set_name(club.ann, osprey, "Eagle") fails e and e.kind is :forbidden
}

test "a boat beyond a looser maximum is only told of her exemption if it goes further" {
  (loosened, reason, ballot) = each(
    (1_200, "50 mm over the maximum length of 1,200 mm", 2),
    (1_100, "150 mm over the maximum length of 1,100 mm", 2),
    (1_050, "200 mm over the maximum length of 1,050 mm, and only exempt up to 1,100 mm", 1),
  )

  play(() => {
    club = three_owners()
    pass_limit(club.cy, max_length(1_000))
    pass_limit(club.cy, max_length(loosened))
    set_length(club.ann, boat_id(club.ann, "Osprey"), 1_250)
    expect_osprey_out(club, reason, ballot)
  })
}

test "so is one beyond a looser minimum" {
  play(() => {
    club = three_owners()
    osprey = boat_id(club.ann, "Osprey")
    set_weight(club.ann, osprey, 3_900)
    confirm_boat(osprey)
    pass_limit(club.cy, min_weight(4_000))
    pass_limit(club.cy, min_weight(3_800))
    set_weight(club.ann, osprey, 3_750)
    expect_osprey_out(club, "50 g under the minimum weight of 3,800 g", 2)
  })
}

test "a boat that's away isn't told to keep within an exemption that the limit has overtaken" {
  play(() => {
    club = three_owners()
    pass_limit(club.cy, max_length(1_000))
    pass_limit(club.cy, max_length(1_200))
    move_boats(["Osprey"], add_class("Dragon"))
    expect status_of(club.ann, "Osprey") == [
      "Qualifies",
      "In General: Holds an exemption, but the maximum length of 1,200 mm now allows all that it did (ballot 1) Not in use",
    ]
  })
}
