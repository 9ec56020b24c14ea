// A tighter limit ends exemptions, including those of boats that its ballot doesn't list.
import test_tabs { css }
import server/scenarios
import ../share/limits { max_length, max_sail_area }
import ./account { signed_in }
import ./boats { add_confirmed, details, set_length, set_sail_area }
import ./ending { close_ballot }
import ./main { play }
import ./people { new_member }
import ./sample_club { Trio, boat_id, cast, open_ballot }

with scenarios, test_tabs

// A maximum length of 1,200 mm and a maximum sail area of 6,200 cm² are in force. Ann's Osprey is
// exempt up to 6,400 cm², and Bo's Heron up to 7,000 cm². Cy's Wren needs no exemption.
fn club_with_exemptions() -> Trio {
  (ann, bo, cy) = (new_member("Ann"), new_member("Bo"), new_member("Cy"))
  _ = add_confirmed(ann, details("Osprey", 1_100, sail_area: 6_400))
  _ = add_confirmed(bo, details("Heron", 1_100, sail_area: 7_000))
  _ = add_confirmed(cy, details("Wren", 950))
  for limit in [max_length(1_200), max_sail_area(6_200)] {
    number = open_ballot(cy, limit)
    cast(number, :yes, [copy cy])
    close_ballot(number)
  }

  Trio { ann, bo, cy, measurer: signed_in("measurer") }
}

test "the owners of boats that aren't on a ballot are told that it would end their exemptions" {
  play(() => {
    club = club_with_exemptions()
    set_sail_area(club.ann, boat_id(club.ann, "Osprey"), 6_000)
    set_length(club.bo, boat_id(club.bo, "Heron"), 1_250)
    named: List<Text> = ["Osprey (Ann) Exempt up to 6,400 cm²", "Heron (Bo) Exempt up to 7,000 cm²"]

    tab = club.cy.open_tab("/propose?measure=sail_area")
    tab.type("Limit", "6300")
    expect tab.count(css(".lost")) == 0
    tab.type("Limit", "6100")
    expect tab.is_visible("No boat would stop qualifying") and tab.texts(css(".lost li")) == named

    tab.click("Open the ballot")
    expect tab.address() == "/ballots/3" and tab.texts(css(".lost li")) == named
    expect tab.count(css(".your-vote .alert")) == 0
    expect club.ann.open_tab("/ballots/3").texts(css(".your-vote .alert"))
      == ["Your Osprey isn't on the ballot. If it passes, her exemption up to 6,400 cm² ends."]
    expect club.bo.open_tab("/ballots/3").texts(css(".your-vote .alert"))
      == ["Your Heron isn't on the ballot. If it passes, her exemption up to 7,000 cm² ends."]
  })
}
