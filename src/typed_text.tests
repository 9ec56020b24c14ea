// Names that could change the direction of the text around them.
import calls { Edit, Seen }
import test_tabs { BrowserTab, css }
import server/scenarios
import ../share/limits { max_length, max_sail_area, max_weight }
import ./account
import ./boats { Details }
import ./handing_over
import ./main { play }
import ./state { general_id }
import ./helpers/account_calls { id_of }
import ./helpers/ballot_calls { cast, open_ballot, pass_ballot }
import ./helpers/boat_calls {
  add_boat, boat_id, details, hand_to, move_boats, registering, set_name, set_weight,
}
import ./helpers/class_calls { add_class, rename_class }
import ./helpers/clubs { three_owners }

with scenarios, test_tabs

test "a direction override in a boat's name doesn't turn her figure round" {
  play(() => {
    club = three_owners()
    _ = add_boat(club.cy, "Gull\u{202e}", 1_075)
    tab = club.ann.open_tab("/ballots/{open_ballot(club.ann, max_length(1_000))}")
    expect tab.texts(css(".excluded-boat"))[2] == "Gull, 1,075 mm 75 mm over entered Mar 31, 2027"
  })
}

// Whether anything in `text` can reach the words around it, by Unicode's rules for direction. A
// Hebrew letter draws in the figures that follow it, unless it's between U+2068 and U+2069.
fn can_turn_text(text: Str) -> Bool {
  var depth = 0
  for c in text.chars {
    match c {
      '\u{2066}'..='\u{2068}' => depth += 1
      '\u{2069}' if depth > 0 => depth -= 1
      '\u{2029}' if depth > 0 => return true
      '\u{202a}'..='\u{202e}' | '\u{200f}' | '\u{5d0}'..='\u{5ea}' if depth == 0 => return true
      else => {}
    }
  }

  depth > 0
}

// An avatar's initials and a ballot's reason are left out, since each has a box to itself.
fn expect_in_order(tab: BrowserTab) {
  lines = tab.texts(
    css("h1, h2, h3, p, dd, td, small, strong, .list > li > div, .marker, .toast, .buyer")
  )
  expect (lines + [tab.title()]).filter(can_turn_text) == []
}

test "no name that a member types can turn the text around it, on any screen" {
  set_time_limit(3m)
  play(() => {
    club = three_owners()
    (owner, typed) = (
      club.measurer,
      each(
        "a\u{202e}",
        "a\u{2067}",
        "a\u{2069}\u{202b}",
        "\u{5d0}",
        "a\u{200f}",
        "\u{5d0}\u{2029}\u{5d0}",
      ),
    )

    // The measurer is named wherever a member can be, and so is each of these boats and classes.
    rename_class(owner, general_id, "b{typed}")
    other_class = add_class("c{typed}")
    _ = owner.send(Server.account.rename(Edit.of("The measurer", typed)))
    boat = Details { ..details(typed, 1_000, weight: 5_000), sail_number: typed }
    exempt = owner.send(registering(boat))
    pass_ballot(open_ballot(owner, max_weight(4_500)), [copy club.cy])
    set_weight(owner, exempt, 4_000)
    sold = add_boat(owner, typed, 1_075)
    cast(open_ballot(owner, max_length(1_050)), :yes, [copy owner])
    _ = open_ballot(owner, max_weight(4_400))
    _ = add_boat(owner, typed, 1_075)
    _ = club.cy.send(registering(Details { ..details(typed, 900), sail_number: typed }))
    expect open_ballot(owner, max_sail_area(5_000)) fails e
      and e.message.contains("fresh figures")
      and not can_turn_text(e.message)

    move_boats(["Tern"], other_class)
    for buyer in ["measurer", "Bo"] { hand_to("Osprey", buyer) }
    hand_to("Wren", "measurer")
    owner.send(
      Server.handing_over.hand_over(sold, Seen.of(id_of(owner, "measurer")), id_of(owner, "Cy"))
    )
    tab = owner.open_tab("/")
    expect_in_order(tab)
    for address in [
      "/fleet", "/ballots/1", "/ballots/2", "/ballots/3", "/people", "/classes",
      "/propose?measure=weight",
    ] {
      tab.visit(address)
      expect_in_order(tab)
    }

    tab.type("Limit", "3000")
    expect tab.count(css(".fresh li")) == 1
    expect_in_order(tab)

    tab.visit("/boats/{boat_id(owner, "Osprey")}")
    for button in ["Hand over", css(".buyer", showing: "measurer@"), "Hand her over"] {
      tab.click(button)
      expect_in_order(tab)
    }

    tab.visit("/boats/{exempt}")
    for button in [
      css("button", text: "Confirm figures"),
      "Edit",
      "Cancel",
      "Change class",
      "Move",
      "Remove",
      "Remove her",
    ] {
      tab.click(button)
      expect_in_order(tab)
    }
  })
}

test "a new name doesn't turn round the message to someone else who is editing her" {
  play(() => {
    club = three_owners()
    wren = boat_id(club.cy, "Wren")
    tab = club.measurer.open_tab("/boats/{wren}")
    tab.click("Edit")
    tab.type("Boat's name", "Wren II")
    expect set_name(club.cy, wren, "\u{202e}") fails e and e.kind is :invalid
    set_name(club.cy, wren, "Jenny\u{202e}")
    scenarios.wait(15s)
    tab.click("Save")
    expect tab.has_text(css("dialog"), "This changed to “Jenny” while you were editing.")
  })
}

test "an old name with an override in it doesn't keep an owner from changing her figures" {
  play(() => {
    club = three_owners()
    gull = add_boat(club.cy, "Gull\u{202e}", 1_075)
    _ = open_ballot(club.ann, max_length(1_000))
    tab = club.cy.open_tab("/boats/{gull}")
    tab.click("Edit")
    tab.type("Weight (g)", "4001")
    tab.click("Save")
    expect tab.texts(css(".stats dd"))[1] == "4,001 g"
  })
}
