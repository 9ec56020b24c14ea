import test_tabs { css }
import server/scenarios
import ../share/limits { min_weight }
import ./ballots
import ./main { play }
import ./helpers/ballot_calls { cast, open_ballot, pass_ballot }
import ./helpers/boat_calls { add_boat, boat_id, racing, remove_boat, set_length }
import ./helpers/clubs { club_with_open_ballot, sample_club }

with scenarios, test_tabs

test "an open ballot lists what has changed since, and is right about who'd be out" {
  play(() => {
    club = club_with_open_ballot()
    set_length(club.ann, boat_id(club.ann, "Osprey"), 1_060)
    set_length(club.ann, boat_id(club.ann, "Kittiwake"), 1_010)
    set_length(club.bo, boat_id(club.bo, "Tern"), 1_001)
    remove_boat(club.di, boat_id(club.di, "Heron"))
    _ = (add_boat(club.cy, "Skua", 1_100), add_boat(club.cy, "Wren", 650))

    tab = club.bo.open_tab("/ballots/3")
    expect tab.is_visible("3 boats of 2 owners would stop qualifying")
    expect tab.is_visible("It would be rejected, since it needs more yes votes than no.")
    expect tab.texts(css(".late li")) == [
      "Osprey (Ann) Changed from 1,050 mm to 1,060 mm Out if this passes",
      "Kittiwake (Ann) Changed from 1,020 mm to 1,010 mm",
      "Tern (Bo) Changed from 1,000 mm to 1,001 mm Out if this passes",
      "Heron (Di) Removed from the register",
      "Skua (Cy) Registered at 1,100 mm Out if this passes",
      "Wren (Cy) Registered at 650 mm",
    ]

    pass_ballot(3, [copy club.bo])
    expect racing(club.bo) == ["Kittiwake", "Puffin", "Sandpiper", "Merlin", "Wren"]
    expect club.bo.send(Server.ballots.page(3)).ballot.late_changes.is_empty()
  })
}

test "the owner of a late boat is warned, and so is the measurer" {
  play(() => {
    club = club_with_open_ballot()
    _ = add_boat(club.cy, "Skua", 1_100)
    cast(3, :yes, [copy club.bo])

    tab = club.cy.open_tab("/")
    expect tab.is_visible("Added or changed since it opened, and out if it passes: Skua (Cy).")
    expect tab.is_visible("Affects your boat")
    tab.click("Vote on ballot 3")
    expect tab.has_text(css(".your-vote"), "Your Skua isn't on the ballot as she is now.")

    office = club.measurer.open_tab("/ballots/3")
    expect office.count(css(".your-vote .alert")) == 0
    office.click("Close the ballot")
    expect office.has_text(
      css("dialog"),
      "It would put out 1 boat added or changed since it opened.",
    )
  })
}

test "a boat that was out at the freeze gains nothing by being shortened to race again" {
  play(() => {
    club = sample_club()
    skua = add_boat(club.cy, "Skua", 1_300, weight: 1_000)
    _ = open_ballot(club.bo, min_weight(1_100))
    set_length(club.cy, skua, 1_000)
    expect club.bo.open_tab("/ballots/3").texts(css(".late li"))
      == ["Skua (Cy) Altered since, and now racing at 1,000 g Out if this passes"]

    pass_ballot(3, [copy club.bo])
    expect not racing(club.bo).has("Skua")
  })
}
