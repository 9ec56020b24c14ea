import calls { Edit }
import test_tabs { BrowserTab, css }
import server/scenarios { TestClient, kill, start, wait }
import ./account
import ./boats
import ./handing_over
import ./main { play }
import ./helpers/account_calls { add_outsiders, disable, invited, new_member }
import ./helpers/boat_calls { boat_id, hand_to, owner_of, remove_boat, set_weight, shown_boat }
import ./helpers/clubs { four_boats }
import ./helpers/screens { pick_buyer }

with scenarios, test_tabs

fn osprey_for(member: TestClient) -> BrowserTab {
  member.open_tab("/boats/{boat_id(member, "Osprey")}")
}

fn history(tab: BrowserTab) -> List<Text> { tab.texts(css("hgroup p:not(.eyebrow)")) }

test "the measurer hands a boat over from her page, and she's then the buyer's" {
  play(() => {
    club = four_boats()
    office = osprey_for(club.measurer)
    expect history(office) == ["Owned by Ann. Figures entered by Ann on Mar 1, 2027."]
    pick_buyer(office, "di@example.com")
    office.set_network(:lost_reply(1))
    office.click("Hand her over")
    expect scenarios.becomes_true(
      45s,
      () => office.is_visible("Osprey has been handed over to Di."),
    )
    expect office.count(css("dialog")) == 0
    if each(false, true) {
      kill()
      start([])
    }

    (seller, buyer) = (osprey_for(club.ann), osprey_for(club.di))
    expect history(seller) == [
      "Owned by Di. Figures entered by Ann on Mar 1, 2027.",
      "Handed over from Ann by The measurer on Mar 31, 2027.",
    ]
    expect ["Edit", "Remove"].all(it => buyer.is_visible(it) and not seller.is_visible(it))

    seller.visit("/fleet")
    expect seller.texts(css(".name-cell:has(a)")) == ["Kittiwake", "Osprey", "Tern", "Wren"]
    expect seller.texts(css("tbody td:nth-child(2)")) == ["Ann", "Di", "Bo", "Cy"]
    seller.click(css("button:not(th *)", text: "Owner"))
    seller.click(css("[popover] label", showing: "Ann"))
    expect seller.texts(css(".boat-name")) == ["Kittiwake"]

    hand_to("Osprey", "Cy")
    buyer.reload()
    expect history(buyer)[1] == "Handed over from Di by The measurer on Mar 31, 2027."
  })
}

test "the seller can't edit or remove her from a form that was already up" {
  play(() => {
    club = four_boats()
    tab = osprey_for(club.ann)
    (opener, button) = each(("Edit", "Save"), ("Remove", "Remove her"))
    tab.click(opener)
    if opener == "Edit" { tab.type("Weight (g)", "4100") }
    hand_to("Osprey", "Di")
    tab.click(button)
    expect tab.screen().contains("Only her owner or the measurer can change a boat.")
    expect shown_boat(club.di, boat_id(club.di, "Osprey")).details.measurements.weight == 4_000
  })
}

test "only a measurer is offered a handover, to the other members in alphabetical order" {
  play(() => {
    club = four_boats()
    for other in [copy club.ann, invited("Flo", :secretary).0] {
      expect not osprey_for(other).is_visible("Hand over")
      expect other.send(Server.handing_over.buyers()) fails e and e.kind is :forbidden
    }

    add_outsiders()
    _ = new_member("abe")
    _ = club.bo.send(Server.account.rename(Edit.of("Bo", "Émile")))
    tab = osprey_for(club.measurer)
    tab.click("Hand over")
    expect tab.is_disabled("Hand her over")
    expect tab.texts(css(".buyer")) == [
      "abe abe@example.com",
      "Cy cy@example.com",
      "Di di@example.com",
      "Émile bo@example.com",
      "Flo flo@example.com",
      "The measurer measurer@example.com",
    ]

    tab.type("Find her buyer", "emile")
    expect tab.texts(css(".buyer")) == ["Émile bo@example.com"]
    tab.press("enter")
    expect tab.is_visible("Her new owner will be Émile (bo@example.com).")
    expect owner_of(club.cy, "Osprey") == "Ann"
  })
}

test "Enter on a search that finds nobody doesn't hand her to whoever was picked before" {
  play(() => {
    club = four_boats()
    tab = osprey_for(club.measurer)
    pick_buyer(tab, "di@example.com")
    tab.type("Find her buyer", "Zed")
    tab.press("enter")
    expect owner_of(club.cy, "Osprey") == "Ann"
  })
}

test "two members of one name are told apart by their addresses, which others aren't shown" {
  play(() => {
    (club, namesake) = (four_boats(), new_member("Diana"))
    _ = namesake.send(Server.account.rename(Edit.of("Diana", "Di")))
    tab = osprey_for(club.measurer)
    pick_buyer(tab, "diana@example.com")
    expect tab.texts(css(".buyer"))[2..4] == ["Di di@example.com", "Di diana@example.com"]
    tab.click("Hand her over")

    osprey = boat_id(club.cy, "Osprey")
    expect set_weight(club.di, osprey, 4_100) fails e and e.kind is :forbidden
    set_weight(namesake, osprey, 4_100)
    expect not osprey_for(club.cy).screen().contains("@")
  })
}

type Meanwhile = handed_over | buyer_disabled | removed | edited

test "a handover that's out of date is refused with the reason, whether or not the page has heard" {
  play(() => {
    club = four_boats()
    (osprey, tab, meanwhile) =
      (boat_id(club.ann, "Osprey"), osprey_for(club.measurer), each(Meanwhile.all))
    pick_buyer(tab, "di@example.com")
    match meanwhile {
      :handed_over => hand_to("Osprey", "Bo")
      :buyer_disabled => disable("Di")
      :removed => remove_boat(club.ann, osprey)
      :edited => set_weight(club.ann, osprey, 4_100)
    }

    // Once the page has heard that she's gone, it says so in place of the dialog.
    has_heard = each(false, true)
    if has_heard { wait(15s) }
    if not (has_heard and meanwhile is :removed) { tab.click("Hand her over") }
    (words, owner) = match meanwhile {
      :handed_over => ("changed hands", some("Bo"))
      :buyer_disabled => ("Di has been disabled", some("Ann"))
      :removed => ("That boat isn't on the register.", none)
      :edited => ("4,100 g", some("Di"))
    }

    expect tab.screen().contains(words)
    expect club.cy.send(Server.boats.fleet()).boats.first_where(it => it.id == osprey)?.owner
      == owner.map(name => Text(name))

    if meanwhile is :handed_over {
      wait(15s)
      tab.click("Hand her over")
      expect owner_of(club.cy, "Osprey") == "Di"
    }
  })
}
