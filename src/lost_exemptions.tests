// A tighter limit ends exemptions, including those of boats that its ballot doesn't list.
import test_tabs { css }
import server/scenarios
import ../share/limits { Limit, max_length, max_sail_area, min_weight }
import ./main { play }
import ./helpers/ballot_calls { close_ballot, open_ballot, pass_ballot, pass_limit }
import ./helpers/boat_calls {
  add_confirmed, boat_id, details, remove_boat, set_length, set_sail_area,
}
import ./helpers/class_calls { rulebook_of }
import ./helpers/clubs { Club, empty_club }

with scenarios, test_tabs

// A maximum length of 1,200 mm and a maximum sail area of 6,200 cm² are in force. Ann's Osprey is
// exempt up to 6,400 cm², and Bo's Heron up to 7,000 cm². Cy's Wren needs no exemption.
fn club_with_sail_exemptions() -> Club {
  club = empty_club()
  _ = add_confirmed(club.ann, details("Osprey", 1_100, sail_area: 6_400))
  _ = add_confirmed(club.bo, details("Heron", 1_100, sail_area: 7_000))
  _ = add_confirmed(club.cy, details("Wren", 950))
  for limit in [max_length(1_200), max_sail_area(6_200)] { pass_limit(club.cy, limit) }
  club
}

test "the owners of boats that aren't on a ballot are told that it would end their exemptions" {
  play(() => {
    club = club_with_sail_exemptions()
    set_sail_area(club.ann, boat_id(club.ann, "Osprey"), 6_000)
    set_length(club.bo, boat_id(club.bo, "Heron"), 1_250)
    scenarios.move_clock(scenarios.day * 7)  // Heron could join the ballot, so it has to wait.
    named: List<Text> = ["Osprey (Ann) Exempt up to 6,400 cm²", "Heron (Bo) Exempt up to 7,000 cm²"]

    tab = club.cy.open_tab("/propose?measure=sail_area")
    tab.type("Limit", "6300")
    expect tab.count(css(".lost")) == 0
    tab.type("Limit", "6100")
    expect tab.is_visible("No boat would stop qualifying") and tab.texts(css(".lost li")) == named

    tab.click("Open the ballot")
    expect tab.address() == "/ballots/3" and tab.texts(css(".lost li")) == named
    expect tab.count(css(".your-vote .alert")) == 0
    expect club.ann.open_tab("/ballots/3").texts(css(".your-vote .alert"))
      == ["Your Osprey isn't on the ballot. If it passes, her exemption up to 6,400 cm² ends."]
    expect club.bo.open_tab("/ballots/3").texts(css(".your-vote .alert"))
      == ["Your Heron isn't on the ballot. If it passes, her exemption up to 7,000 cm² ends."]
  })
}

test "a boat is named and her owner warned just when the ballot then takes her exemption" {
  set_time_limit(3m)
  play(() => {
    club = club_with_sail_exemptions()
    heron = boat_id(club.bo, "Heron")
    set_sail_area(club.measurer, heron, each(6_000, 7_000, 7_001))
    set_length(club.measurer, heron, each(1_100, 1_250))
    least_sail = Limit { measure: :sail_area, bound: :minimum, amount: 5_000 }
    limit = each(max_sail_area(6_199), max_sail_area(6_201), least_sail, min_weight(3_000))

    tab = club.bo.open_tab("/propose?measure={limit.measure.name}&bound={limit.bound.name}")
    tab.type("Limit", "{limit.amount}")
    proposed = tab.count(css(".list > li"), showing: "Heron")
    tab.click("Open the ballot")
    listed = tab.count(css(".list > li"), showing: "Heron")
    warned = tab.count(css(".your-vote .alert"), showing: "Heron")
    tab.click("Ballots")
    flagged = tab.count(css(".badge", text: "Affects your boat"))

    pass_ballot(3, [copy club.ann, copy club.bo])
    times = if rulebook_of(club.bo).holds_exemption(heron) { 0 } else { 1 }
    expect [proposed, listed, warned, flagged] == [times; 4]
  })
}

test "a boat is only named while she's registered and off the ballot, and while it's open" {
  play(() => {
    club = club_with_sail_exemptions()
    osprey = boat_id(club.ann, "Osprey")
    set_sail_area(club.ann, osprey, 6_000)
    set_length(club.measurer, boat_id(club.bo, "Heron"), 1_250)
    number = open_ballot(club.cy, max_sail_area(6_100))
    tab = club.cy.open_tab("/")
    expect tab.is_visible("Would lose an exemption: Osprey (Ann), Heron (Bo).")

    pass_limit(club.cy, max_length(1_300))
    tab.visit("/ballots/{number}")
    expect tab.has_text(css(".affected"), "Heron")
      and tab.texts(css(".lost small")) == ["Exempt up to 6,400 cm²"]

    if each(true, false) { remove_boat(club.ann, osprey) } else { close_ballot(number) }
    tab.reload()
    expect tab.count(css(".lost")) == 0
  })
}
