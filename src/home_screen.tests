import test_tabs { BrowserTab, css }
import server/scenarios
import ../share/limits { max_length, min_length, min_weight }
import ./ending
import ./main { play }
import ./helpers/account_calls { new_member }
import ./helpers/ballot_calls { cast, close_ballot, open_ballot, pass_limit }
import ./helpers/boat_calls { add_boat }
import ./helpers/class_calls { add_class }
import ./helpers/clubs { club_with_open_ballot, sample_club }
import ./helpers/screens { charted }

with scenarios, test_tabs

test "a member sees whose boats each open ballot would exclude, and which need their vote" {
  play(() => {
    club = club_with_open_ballot()
    _ = open_ballot(club.di, min_weight(1_000))
    cast(3, :no, [copy club.ann, copy club.di])
    cast(3, :yes, [copy club.bo])

    tab = club.ann.open_tab("/")
    expect tab.texts(css(".who")) == [
      "Would stop qualifying: Osprey (Ann), Kittiwake (Ann), Heron (Di).",
      "No boat on the ballot would stop qualifying.",
    ]
    expect charted(tab, "newly_excluded") == ["Kittiwake", "Osprey", "Heron"]
    expect tab.texts(css(".tally p")) == ["1 yes 2 no", "0 yes 0 no"]
    expect tab.texts(css(".open-ballot .badge")) == ["Voted no", "Affects your boat"]
    expect tab.is_visible("See ballot 3") and tab.is_visible("Vote on ballot 4")
    expect club.bo.open_tab("/").texts(css(".open-ballot .badge")) == ["Voted yes"]
  })
}

test "the limits in force are listed, and so is every ballot that has ended, newest first" {
  play(() => {
    club = sample_club()
    pass_limit(club.di, min_length(600))
    cast(open_ballot(club.di, min_weight(3_000)), :no, [copy club.ann])
    close_ballot(4)
    club.di.send(Server.ending.withdraw(open_ballot(club.di, min_weight(300))))

    tab = club.ann.open_tab("/")
    expect tab.texts(css(".in-force dd")) == [
      "600 mm minimum, by ballot 3",
      "1,200 mm maximum, by ballot 1",
      "No limit",
      "6,200 cm² maximum, by ballot 2",
    ]
    expect tab.texts(css("tbody .badge"))
      == ["Withdrawn", "Rejected", "Passed", "Passed, boats exempt", "Passed, boats out"]
    expect tab.texts(css("tbody tr:nth-child(4) td"))[..6]
      == ["Maximum sail area 6,200 cm²", "General", "2", "Bo", "Mar 1, 2027", "3 yes, 1 no"]
  })
}

fn past_numbers(tab: BrowserTab) -> Text { tab.texts(css("tbody td:nth-child(3)")).join(" ") }

test "past ballots can be sorted by each column, or by several" {
  play(() => {
    (club, dragon) = (sample_club(), add_class("dragon"))
    club.ann.send(Server.ending.withdraw(open_ballot(club.ann, max_length(900))))
    pass_limit(club.di, min_length(600), class_id: dragon)
    close_ballot(open_ballot(club.ann, min_weight(300)))
    _ = open_ballot(club.cy, min_weight(400))

    tab = club.ann.open_tab("/")
    orders: List<(Text, Text, Text)> = [
      ("Proposal", "1 3 2 4 5", "5 4 2 3 1"),
      ("Class", "4 1 2 3 5", "1 2 3 5 4"),
      ("Proposed by", "3 5 1 2 4", "4 1 2 3 5"),
      ("Opened", "1 2 3 4 5", "5 4 3 2 1"),
      ("Result", "5 4 2 1 3", "1 2 4 5 3"),
    ]

    for (column, ascending, descending) in orders {
      for expected in [ascending, descending, "5 4 3 2 1"] {
        tab.click(css("th button", text: column))
        expect past_numbers(tab) == expected
      }
    }

    tab.click(css("th button", text: "Class"))
    tab.key_down("shift")
    tab.click(css("th button", text: "Proposed by"))
    tab.key_up("shift")
    expect past_numbers(tab) == "4 3 5 1 2"
  })
}

test "a long history is shown a page at a time, and sorted as a whole" {
  play(() => {
    (ann, bo) = (new_member("Ann"), new_member("Bo"))
    for i in 1..=28 {
      proposer = if i == 2 { bo } else { ann }
      proposer.send(Server.ending.withdraw(open_ballot(proposer, max_length(900 + i))))
    }

    tab = ann.open_tab("/")
    expect tab.is_visible("1–25 of 28") and past_numbers(tab).starts_with("28 27 ")
    tab.click("Next page")
    expect past_numbers(tab) == "3 2 1"

    tab.click(css("th button", text: "Proposed by"))
    tab.click("Page 2")
    expect past_numbers(tab) == "27 28 2"
    tab.type("Rows per page", "50")
    expect tab.count(css("tbody tr")) == 28

    // Anyone can type an address.
    tab.visit("/?page=99&sort=nonsense")
    expect past_numbers(tab) == "3 2 1"
    tab.visit("/?page=-1&page_size=0")
    expect past_numbers(tab).starts_with("28")
  })
}

test "the address says which page of past ballots to list, and in what order" {
  play(() => {
    cy = new_member("Cy")
    for _ in 0..30 {
      cy.send(Server.ending.withdraw(open_ballot(cy, max_length(900))))
    }

    newest = List.filled_by(25, i => "{30 - i}").join(" ")
    pages: List<(Text, Text)> = [
      ("/", copy newest),
      ("/?page=2", "5 4 3 2 1"),
      ("/?page=99", "5 4 3 2 1"),
      ("/?page=abc", newest),
      ("/?sort=number&page=2", "26 27 28 29 30"),
    ]

    for (address, numbers) in pages { expect past_numbers(cy.open_tab(address)) == numbers }
  })
}

test "a new member is asked to register a boat, even if others have" {
  play(() => {
    _ = add_boat(new_member("bo"), "Tern", 1_000)
    tab = new_member("ann").open_tab("/")
    expect tab.is_visible("No ballot is open. Any member can propose a limit.")
    tab.click("Register a boat")
    tab.type("Boat's name", "Osprey")
    for field in ["Length (mm)", "Weight (g)", "Sail area (cm²)"] { tab.type(field, "1000") }
    tab.click("Register")
    expect not tab.is_visible("Register a boat")
  })
}
