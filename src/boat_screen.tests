import test_tabs { css }
import server/scenarios { wait }
import ./main { play }
import ./helpers/account_calls { new_member, signed_in }
import ./helpers/boat_calls { boat_id, details, registering, set_length, shown_boat }
import ./helpers/clubs { sample_club }

with scenarios, test_tabs

test "an owner sees how their boat stands, and that more sail would outgrow her exemption" {
  play(() => {
    tab = sample_club().ann.open_tab("/fleet")
    tab.click("Osprey")
    expect tab.texts(css(".stats dd")) == ["1,050 mm", "4,200 g", "6,400 cm²"]
    expect tab.is_visible("Why she may race")
    expect tab.texts(css(".reason")) == [
      "Meets the maximum length of 1,200 mm (ballot 1)",
      "Exempt from the maximum sail area of 6,200 cm², up to 6,400 cm² (ballot 2)",
    ]

    tab.click("Edit")
    tab.type("Sail area (cm²)", "6500")
    tab.click("Save")
    expect tab.is_visible("Why she can't race")
    expect tab.texts(css(".reason"))[1]
      == "300 cm² over the maximum sail area of 6,200 cm², and only exempt up to 6,400 cm² (ballot 2)"
  })
}

test "an owner removes a boat once they've been warned, and others aren't offered that" {
  play(() => {
    club = sample_club()
    address = "/boats/{boat_id(club.bo, "Puffin")}"
    onlooker = club.bo.open_tab(address)
    expect not onlooker.is_visible("Edit") and not onlooker.is_visible("Remove")

    tab = club.ann.open_tab(address)
    tab.click("Remove")
    tab.click("Remove her")
    expect tab.is_visible("6 of 7 boats may race, 2 of them by exemption.")
    onlooker.reload()
    expect onlooker.is_visible("That boat isn't on the register.")
  })
}

test "the measurer confirms a boat's figures on her page, once they've seen the latest" {
  play(() => {
    ann = new_member("Ann")
    id = ann.send(registering(details("Osprey", 1_050)))
    (tab, office) = (ann.open_tab("/boats/{id}"), signed_in("measurer").open_tab("/boats/{id}"))
    expect not tab.is_visible("Confirm figures for Osprey")

    set_length(ann, id, 1_051)
    wait(15s)
    office.click("Confirm figures for Osprey")
    expect shown_boat(ann, id).confirmed is none

    wait(5s)
    office.click("Confirm figures for Osprey")
    wait(15s)
    expect tab.texts(css(".confirmed")) == ["Confirmed by The measurer on Mar 1, 2027, 9:00 AM."]
  })
}
