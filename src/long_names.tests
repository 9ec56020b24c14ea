// The longest names that the app accepts, in Chromium.
import calls { Edit }
import test_tabs { css }
import server/scenarios
import ../share/limits { max_length, min_weight }
import ./account
import ./boats { Details }
import ./main { play }
import ./state { general_id }
import ./helpers/account_calls { new_member, signed_in }
import ./helpers/ballot_calls { cast, close_ballot, open_ballot, pass_ballot }
import ./helpers/boat_calls { add_boat, boat_id, boats_in, details, hand_to, registering }
import ./helpers/class_calls { add_class, rename_class }
import ./helpers/clubs { four_boats, open_weight_ballot, sample_club, two_classes }
import ./helpers/screens { pick_buyer, start_moving }

with scenarios, test_tabs

test "one member's long names don't push why each boat may race off the fleet list" {
  play(() => {
    club = sample_club()
    _ = add_boat(club.cy, "The Spirit of the Upper Boating Lake, Second of That Name", 1_100)
    _ = club.cy.send(
      Server.account.rename(Edit.of("Cy", "Commodore Cyril Featherstonehaugh-Cholmondeley"))
    )
    rename_class(club.measurer, general_id, "International One Metre, Before 1998")
    _ = add_class("Dragon")
    tab = each(club.bo, club.measurer).open_tab("/fleet")
    tab.resize(1_024, 768)
    expect tab.bounding_boxes(css(".why")).all(box => box.x + box.width <= 1_024.0)
  })
}

test "every screen fits a phone and a desktop, even with the longest text that's allowed" {
  set_time_limit(2m)
  play(() => {
    club = sample_club()
    owner = club.measurer
    _ = owner.send(Server.account.rename(Edit.of("The measurer", "W".repeat(100))))
    rename_class(owner, general_id, "W".repeat(40))
    _ = add_class("Dragon")
    longest = Details { ..details("W".repeat(60), 1_100), sail_number: "W".repeat(12) }
    id = owner.send(registering(longest))
    close_ballot(open_ballot(owner, min_weight(4_500)))
    cast(open_ballot(owner, max_length(1_000), "W".repeat(1_000)), :yes, [copy owner])
    _ = owner.send(registering(longest))

    tab = owner.open_tab("/")
    tab.resize(each(320, 390, 1_280), 800)
    addresses: List<Text> = [
      "/",
      "/fleet",
      "/boats/{id}",
      "/ballots/3",
      "/ballots/4",
      "/propose",
      "/people",
      "/account",
    ]
    var too_wide = List<Text>()
    for address in addresses {
      tab.visit(address)
      if tab.overflows_horizontally(css("html, main p, main small, main :has(> table)")) {
        too_wide.push(address)
      }
    }

    expect too_wide.is_empty()
  })
}

test "a phone shows all the figures that a measurer would confirm, and a marker's longest name" {
  play(() => {
    club = sample_club()
    _ = club.cy.send(registering(details("W".repeat(60), 1_100, 99_999, 99_999)))
    tab = club.measurer.open_tab("/propose")
    tab.resize(390, 800)
    tab.type("Limit", "1000")
    tab.tap(css(".marker[aria-label*=WWW]"))
    expect tab.count(css(".fresh small, .marked-boats li")) == 2
    expect not tab.overflows_horizontally(css("html, .fresh small, .marked-boats"))
  })
}

test "with eight classes of the longest names, a member picks any and the measurer moves two boats" {
  set_time_limit(2m)
  play(() => {
    club = two_classes()
    names: List<Text> = List.filled_by(8, i => "{"W".repeat(39)}{i}")
    rename_class(club.measurer, club.dragon, names[0])
    rename_class(club.measurer, club.one_metre, names[1])
    for name in names[2..] { _ = add_class(name) }
    pass_ballot(open_weight_ballot(club), [copy club.cy])
    _ = open_ballot(club.cy, min_weight(4_020), class_id: club.one_metre)

    (width, parts) = (
      each(390, 1_280),
      css("html, main p, main small, main :has(> table), dialog, dialog small, :popover-open"),
    )
    tab = club.ann.open_tab("/propose")
    tab.resize(width, 800)
    for name in names {
      tab.type("Class", name)
      expect tab.texts(css(".eyebrow")) == [copy name] and not tab.overflows_horizontally(parts)
    }

    office = club.measurer.open_tab("/fleet")
    office.resize(width, 800)
    start_moving(office, ["Osprey", "Tern"])
    office.type("New class", names[0])
    expect not office.overflows_horizontally(parts)
    office.click("Move")
    expect boats_in(club.ann, club.dragon) == ["Osprey", "Tern", "Puffin", "Dunlin"]

    // Each is an address, and the button to press there.
    screens: List<(Text, Text?)> = [
      ("/", "Register a boat"),
      ("/fleet", css("button:not(th *)", text: "Class")),
      ("/boats/{boat_id(club.ann, "Osprey")}", "Change class"),
      ("/ballots/1", none),
      ("/ballots/2", "Close the ballot"),
      ("/classes", "Rename {names[7]}"),
      ("/classes", "Remove {names[7]}"),
    ]

    var too_wide = List<Text>()
    for (address, button) in screens {
      office.visit(address)
      if button is some(target) { office.click(target) }
      if office.overflows_horizontally(parts) { too_wide.push(address) }
    }

    expect too_wide == []

    office.visit("/fleet")
    office.click(css("button:not(th *)", text: "Class"))
    for name in names[..2] { office.click(name) }
    expect not office.overflows_horizontally(parts)
  })
}

test "on a phone, the measurer hands a boat to a member with the longest name, and on from them" {
  set_time_limit(2m)
  play(() => {
    club = four_boats()
    _ = club.di.send(Server.account.rename(Edit.of("Di", "W".repeat(100))))
    _ = open_ballot(club.cy, max_length(1_000))
    address = "/boats/{boat_id(club.ann, "Osprey")}"
    parts = css("html, main p, main small, dialog, dialog p, [role=listbox], .form-error, .toast")

    office = club.measurer.open_tab(address)
    office.resize(390, 800)
    pick_buyer(office, "di@example.com")
    expect not office.overflows_horizontally(parts)
    office.click("Hand her over")
    expect office.has_text(css("hgroup"), "Owned by {"W".repeat(100)}.")
    expect not office.overflows_horizontally(parts)

    for member in [copy club.ann, copy club.di] {
      tab = member.open_tab("/")
      tab.resize(390, 800)
      for screen in ["/", "/fleet", "/ballots/1", "/propose", address[..]] {
        tab.visit(screen)
        expect not tab.overflows_horizontally(parts)
      }
    }

    // Their name is then in a refusal, and in the record of the next handover.
    hand_to("Osprey", "Ann")
    office.reload()
    pick_buyer(office, "bo@example.com")
    expect not office.overflows_horizontally(parts)
    hand_to("Osprey", "Di")
    office.click("Hand her over")
    expect office.has_text(css(".form-error"), "WWW") and not office.overflows_horizontally(parts)
  })
}

test "a long list of buyers scrolls by itself, and leaves the button on a phone's screen" {
  play(() => {
    club = four_boats()
    for i in 0..15 { _ = new_member("member{i}") }
    tab = signed_in("measurer").open_tab("/boats/{boat_id(club.ann, "Osprey")}")
    tab.resize(390, 800)
    pick_buyer(tab, "member1@example.com")
    [button] = tab.bounding_boxes(css("dialog .primary")) else never
    expect button.y + button.height <= 800.0
    rows = tab.bounding_boxes(css(".buyer"))
    for i in 1..rows.size { expect rows[i].y >= rows[i - 1].y + rows[i - 1].height - 0.5 }
  })
}
