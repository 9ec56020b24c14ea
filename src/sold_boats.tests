// What a handover means for a boat's exemptions, and for the ballots before and after it.
import test_tabs { css }
import server/scenarios { TestClient, day, move_clock }
import ../share/count { Choice }
import ../share/limits { max_length }
import ./main { play }
import ./state { general_id }
import ./helpers/ballot_calls { cast, close_ballot, count_of, open_ballot, pass_limit }
import ./helpers/boat_calls {
  boat_id, confirm_boat, hand_to, move_boats, remove_boat, set_length, set_name, shown_boat,
}
import ./helpers/class_calls { add_class }
import ./helpers/clubs { Club, four_boats, three_owners }
import ./helpers/screens { status_of }

with scenarios, test_tabs

// Ballot 1 exempted Osprey, Kittiwake and Tern from a maximum length of 1,000 mm a week ago.
fn club_with_length_exemptions() -> Club {
  club = four_boats()
  pass_limit(club.cy, max_length(1_000))
  move_clock(day * 7)
  club
}

fn warnings(member: TestClient, number: Int = 1) -> List<Text> {
  member.open_tab("/ballots/{number}").texts(css(".your-vote .alert"))
}

fn warning_about(names: Str) -> Text {
  "Your {names} would stop qualifying. If most affected owners vote yes, there's no exemption."
}

// How Osprey, Kittiwake and Tern stand.
fn standings(member: TestClient) -> List<Text> {
  ["Osprey", "Kittiwake", "Tern"].map(name => status_of(member, name)[0])
}

test "a boat that's handed over keeps her exemption, her confirmation and her locked name" {
  play(() => {
    club = club_with_length_exemptions()
    osprey = boat_id(club.ann, "Osprey")
    confirm_boat(osprey)
    hand_to("Osprey", "Di")
    expect status_of(club.di, "Osprey") == ["Exempt"]
    expect shown_boat(club.di, osprey).confirmed is not none
    expect set_name(club.di, osprey, "Brand New") fails e and e.kind is :forbidden

    set_length(club.di, osprey, 1_101)
    expect status_of(club.di, "Osprey") == ["Out"]
    set_length(club.di, osprey, 1_100)
    expect status_of(club.di, "Osprey") == ["Exempt"]
  })
}

test "she keeps an exemption that's not in use, and her buyer is warned if it would end" {
  play(() => {
    club = club_with_length_exemptions()
    move_boats(["Osprey"], add_class("Dragon"))
    _ = open_ballot(club.cy, max_length(990))
    hand_to("Osprey", "Di")
    expect warnings(club.di, 2)
      == ["Your Osprey isn't on the ballot. If it passes, her exemption up to 1,100 mm ends."]
    expect warnings(club.ann, 2) == [warning_about("Kittiwake")]

    move_boats(["Osprey"], general_id)
    expect status_of(club.di, "Osprey") == ["Exempt"]
  })
}

test "the buyer is warned and counted on a ballot that opens the same day" {
  play(() => {
    club = four_boats()
    hand_to("Osprey", "Di")
    tab = club.cy.open_tab("/ballots/{open_ballot(club.cy, max_length(1_000))}")
    expect tab.is_visible("3 boats of 3 owners would stop qualifying")
    expect tab.count(css(".late li")) == 0
    expect warnings(club.di) == [warning_about("Osprey")]
    expect warnings(club.ann) == [warning_about("Kittiwake")]

    cast(1, :yes, [copy club.ann, copy club.bo])
    cast(1, :no, [copy club.di])
    close_ballot(1)
    tab.reload()
    expect tab.has_text(
      css(".outcome"),
      "Passed by 2 votes to 1. Of 3 affected owners, 2 voted yes",
    )
    expect standings(club.cy) == ["Out", "Out", "Out"]
  })
}

test "a seller who has no boat left isn't warned or counted on a later ballot" {
  play(() => {
    club = four_boats()
    hand_to("Tern", "Ann")
    tab = club.bo.open_tab("/ballots/{open_ballot(club.cy, max_length(1_000))}")
    expect tab.is_visible("3 boats of 1 owner would stop qualifying") and warnings(club.bo) == []

    cast(1, :yes, [copy club.bo, copy club.cy])
    cast(1, :no, [copy club.ann])
    close_ballot(1)
    tab.reload()
    expect tab.has_text(css(".outcome"), "Passed by 2 votes to 1. Of 1 affected owner, 0 voted yes")
    expect standings(club.cy) == ["Exempt", "Exempt", "Exempt"]
  })
}

test "a handover after the votes are in neither wins nor loses anyone an exemption" {
  play(() => {
    club = four_boats()
    cast(open_ballot(club.cy, max_length(1_000)), :yes, [copy club.bo, copy club.cy])

    // Either of these would turn the result round if the buyer counted.
    (anns_vote, boat, buyer, standing) =
      each((Choice.yes, "Tern", "Di", "Out"), (Choice.no, "Osprey", "Cy", "Exempt"))

    cast(1, anns_vote, [copy club.ann])
    before = count_of(club.cy, 1)
    hand_to(boat, buyer)
    expect count_of(club.cy, 1) == before
    close_ballot(1)
    expect standings(club.cy).all(it => it == standing)
  })
}

test "an open ballot names and warns the buyer, and says that the seller still counts" {
  play(() => {
    club = four_boats()
    cast(open_ballot(club.cy, max_length(1_000)), :yes, [copy club.bo])
    hand_to("Tern", "Di")
    hand_to("Wren", "Ann")
    expect warnings(club.di) == [
      warning_about("Tern"),
      "Bo owned Tern when this ballot opened, and still counts as her owner on it.",
    ]
    expect warnings(club.bo)
      == ["You owned Tern when this ballot opened, so you still count as her owner on it."]
    expect warnings(club.cy) == []
    expect not club.bo.open_tab("/").is_visible("Affects your boat")

    tab = club.di.open_tab("/")
    expect tab.is_visible("Would stop qualifying: Osprey (Ann), Kittiwake (Ann), Tern (Di).")
    expect tab.is_visible("Affects your boat") and tab.texts(css(".marker.mine .name")) == ["Tern"]

    tab.visit("/ballots/1")
    expect tab.is_visible("3 boats of 2 owners would stop qualifying")
    expect tab.texts(css(".affected strong, .affected .badge"))
      == ["Ann", "Yet to vote", "Bo", "Voted yes"]
    expect tab.texts(css(".excluded-boat"))[2]
      == "Tern, 1,100 mm 100 mm over entered Mar 1, 2027 now owned by Di"
    expect tab.texts(css(".late li")) == [
      "Tern (Di) Handed over since it opened, when she was owned by Bo",
      "Wren (Ann) Handed over since it opened, when she was owned by Cy",
    ]
  })
}

test "a ballot goes by her owner at its opening, whatever happens to her afterward" {
  play(() => {
    club = four_boats()
    _ = open_ballot(club.cy, max_length(1_000))
    for buyer in ["Cy", "Di"] { hand_to("Osprey", buyer) }
    set_length(club.di, boat_id(club.di, "Osprey"), 1_101)
    for buyer in ["Di", "Ann"] { hand_to("Kittiwake", buyer) }
    hand_to("Tern", "Di")
    remove_boat(club.di, boat_id(club.di, "Tern"))

    tab = club.di.open_tab("/ballots/1")
    expect tab.texts(css(".late li")) == [
      "Osprey (Di) Changed from 1,100 mm to 1,101 mm. Handed over since it opened, when she was owned by Ann Out if this passes",
      "Tern (Bo) Removed from the register",
    ]
    expect tab.has_text(css(".your-vote"), "Your Osprey isn't on the ballot as she is now.")

    close_ballot(1)
    hand_to("Kittiwake", "Cy")
    tab.reload()
    expect tab.texts(css(".affected strong")) == ["Ann", "Bo"]
    expect tab.count(css(".late li, .marker.mine")) == 0
  })
}

test "a boat that's both handed over and changed is told of once, and her buyer of each thing" {
  play(() => {
    (club, dragon) = (three_owners(), add_class("Dragon"))
    _ = open_ballot(club.cy, max_length(1_000))
    set_length(club.ann, boat_id(club.ann, "Osprey"), 1_150)
    for name in ["Osprey", "Tern"] { hand_to(name, "Cy") }
    move_boats(["Tern"], dragon)
    hand_to("Wren", "Ann")
    remove_boat(club.ann, boat_id(club.ann, "Wren"))

    tab = club.cy.open_tab("/ballots/1")
    expect tab.texts(css(".affected strong, .excluded-boat")) == [
      "Ann",
      "Osprey, 1,100 mm 100 mm over entered Mar 1, 2027 now owned by Cy",
      "Bo",
      "Tern, 1,100 mm 100 mm over entered Mar 1, 2027 now owned by Cy",
    ]
    expect tab.texts(css(".late li")) == [
      "Osprey (Cy) Changed from 1,100 mm to 1,150 mm. Handed over since it opened, when she was owned by Ann Out if this passes",
      "Tern (Cy) Moved out, to Dragon. Handed over since it opened, when she was owned by Bo",
      "Wren (Cy) Removed from the register",
    ]
    expect warnings(club.cy) == [
      warning_about("Osprey"),
      "Your Tern has been moved out, but is still on the ballot. If most affected owners vote yes, she has no exemption to come back to.",
      "Your Osprey isn't on the ballot as she is now. If it passes, she's out with no exemption.",
      "Ann owned Osprey when this ballot opened, and still counts as her owner on it.",
      "Bo owned Tern when this ballot opened, and still counts as her owner on it.",
    ]
  })
}
