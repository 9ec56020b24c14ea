// What a move means for a boat's exemptions, and for the ballots that are open.
import test_tabs { css }
import server/scenarios
import ./main { play }
import ./helpers/ballot_calls { close_ballot, pass_ballot }
import ./helpers/boat_calls {
  boat_id, details, move_boats, registering, remove_boat, set_name, set_weight,
}
import ./helpers/clubs { club_with_vintage, open_weight_ballot, two_classes }
import ./helpers/screens { status_of }

with scenarios, test_tabs

test "an exemption does nothing in another class, but she holds it until she's back" {
  play(() => {
    (club, vintage) = club_with_vintage()
    move_boats(["Osprey"], vintage)
    expect status_of(club.ann, "Osprey") == [
      "Out",
      "In One Metre: Exempt from the minimum weight of 4,000 g, down to 3,900 g (ballot 1) Not in use",
    ]
    expect set_name(club.ann, boat_id(club.ann, "Osprey"), "Brand New") fails e
      and e.kind is :forbidden

    move_boats(["Osprey"], club.one_metre)
    expect status_of(club.ann, "Osprey") == ["Exempt"]
  })
}

test "a ballot that would end an exemption while she's away names her, and warns her owner" {
  play(() => {
    (club, vintage) = club_with_vintage()
    move_boats(["Osprey"], vintage)
    tab = club.ann.open_tab("/propose?class={club.one_metre}&measure=weight&bound=minimum")
    tab.type("Limit", "4020")
    for is_open in [false, true] {
      if is_open { tab.click("Open the ballot") }
      expect tab.texts(css(".affected strong")) == ["Bo"]
      expect tab.texts(css(".lost li")) == ["Osprey (Ann) Exempt down to 3,900 g"]
    }

    expect tab.texts(css(".your-vote .alert"))
      == ["Your Osprey isn't on the ballot. If it passes, her exemption down to 3,900 g ends."]

    tab.click("Yes")
    close_ballot(3)
    move_boats(["Osprey"], club.one_metre)
    expect status_of(club.ann, "Osprey") == ["Out"]
  })
}

test "a boat that's moved out stays on an open ballot, and one that's moved in comes too late" {
  play(() => {
    club = two_classes()
    _ = open_weight_ballot(club)
    move_boats(["Tern"], club.dragon)
    move_boats(["Puffin"], club.one_metre)
    set_weight(club.ed, boat_id(club.ed, "Dunlin"), 1_100)
    expect set_name(club.bo, boat_id(club.bo, "Tern"), "Brand New") fails e and e.kind is :forbidden

    tab = club.bo.open_tab("/ballots/1")
    expect tab.texts(css(".affected strong")) == ["Ann", "Bo (you)"]
    expect tab.texts(css(".late li"))
      == ["Tern (Bo) Moved out, to Dragon", "Puffin (Di) Moved in, at 1,200 g Out if this passes"]
    expect not tab.has_text(css("main"), "Dunlin")
    expect tab.texts(css(".your-vote .alert")) == [
      "Your Tern has been moved out, but is still on the ballot. If most affected owners vote yes, she has no exemption to come back to.",
    ]

    tab.click("No")
    pass_ballot(1, [copy club.ann, copy club.di])
    tab.reload()
    expect tab.has_text(
      css(".outcome"),
      "Passed by 2 votes to 1. Of 2 affected owners, 1 voted yes",
    )
    expect ["Osprey", "Puffin", "Tern"].map(name => status_of(club.cy, name)[0])
      == ["Exempt", "Out", "Qualifies"]

    move_boats(["Tern"], club.one_metre)
    expect status_of(club.bo, "Tern") == ["Exempt"]
  })
}

test "a ballot's changes go by where each boat was at its opening, and where she is now" {
  play(() => {
    club = two_classes()
    move_boats(["Wren"], club.dragon)
    _ = open_weight_ballot(club)
    _ = club.ed.send(registering(details("Auk", 1_000), club.one_metre))
    _ = club.ed.send(registering(details("Skua", 1_000), club.dragon))
    move_boats(["Wren", "Skua", "Puffin"], club.one_metre)
    move_boats(["Osprey", "Tern", "Puffin"], club.dragon)
    move_boats(["Osprey"], club.one_metre)
    remove_boat(club.bo, boat_id(club.bo, "Tern"))
    expect club.ed.open_tab("/ballots/1").texts(css(".late li")) == [
      "Tern (Bo) Removed from the register",
      "Wren (Cy) Moved in, at 4,050 g",
      "Auk (Ed) Registered at 4,000 g",
      "Skua (Ed) Moved in, at 4,000 g",
    ]
  })
}
