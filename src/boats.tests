import test_tabs { BrowserTab, css }
import server/scenarios { anonymous, kill, start }
import ./main { play }
import ./helpers/account_calls { invited, new_member, signed_in }
import ./helpers/boat_calls {
  add_boat, confirming, details, registering, remove_boat, set_length, set_weight, shown_boat,
}
import ./helpers/class_calls { add_class, remove_class }

test "only her owner or the measurer corrects or removes a boat" with scenarios {
  play(() => {
    (ann, (secretary, _), measurer) =
      (new_member("ann"), invited("bo", :secretary), signed_in("measurer"))
    osprey = add_boat(ann, "Osprey", 1_000)
    expect not secretary.send(Server.boats.page(osprey)).may_change
    expect set_length(secretary, osprey, 2_000) fails e and e.kind is :forbidden
    expect remove_boat(secretary, osprey) fails e and e.kind is :forbidden

    set_length(measurer, osprey, 1_004)
    set_length(ann, osprey, 1_004)  // Saving the same figures doesn't make them hers.
    boat = ann.send(Server.boats.page(osprey)).boat
    expect (boat.owner, boat.measured_by) == ("ann", "The measurer")
    expect boat.details == details("Osprey", 1_004)

    remove_boat(ann, osprey)
    expect ann.send(Server.boats.page(osprey)) fails e and e.kind is :not_found
  })
}

test "only a measurer confirms figures, and only until they next change" with scenarios {
  play(() => {
    (ann, (secretary, _), measurer) =
      (new_member("ann"), invited("bo", :secretary), signed_in("measurer"))
    osprey = ann.send(registering(details("Osprey", 1_000)))
    for member in [copy ann, copy secretary] {
      expect not member.send(Server.boats.page(osprey)).may_confirm
      expect member.send(confirming(shown_boat(member, osprey))) fails e and e.kind is :forbidden
    }

    expect shown_boat(ann, osprey).confirmed is none
    measurer.send(confirming(shown_boat(measurer, osprey)))
    set_length(ann, osprey, 1_000)
    expect shown_boat(ann, osprey).confirmed?.measurer == "The measurer"

    set_weight(ann, osprey, 4_001)
    set_weight(ann, osprey, 4_000)
    expect shown_boat(ann, osprey).confirmed is none
  })
}

test "figures that have changed since they were shown aren't confirmed, even if they're back"
    with scenarios {
  play(() => {
    (ann, measurer) = (new_member("ann"), signed_in("measurer"))
    osprey = ann.send(registering(details("Osprey", 1_000)))
    out_of_date = confirming(shown_boat(measurer, osprey))
    for length in [1_001, 1_000] {
      scenarios.wait(1s)
      set_length(ann, osprey, length)
      expect measurer.send(out_of_date) fails e and e.message.contains("have just changed")
    }

    expect shown_boat(ann, osprey).confirmed is none
  })
}

test "a screen that's out of date can't undo the measurer's correction" with scenarios {
  play(() => {
    ann = new_member("ann")
    (osprey, was) = (add_boat(ann, "Osprey", 1_000), details("Osprey", 1_000))
    set_length(signed_in("measurer"), osprey, 1_004)
    expect ann.send(Server.boats.update(osprey, Edit.of(was, details("Osprey II", 1_000)))) fails e
      and e.code == "changed_elsewhere"
    expect ann.send(Server.boats.remove(osprey, Seen.of(was))) fails e
      and e.code == "changed_elsewhere"
  })
}

test "a boat is registered once, even if that's sent again after a restart" with scenarios {
  play(() => {
    ann = new_member("ann")
    same_call = ann.with_header("idempotency-key", "k1")
    id = same_call.send(registering(details("Osprey", 1_000)))
    kill()
    start([])
    expect same_call.send(registering(details("Osprey", 1_000))) == id
    expect ann.send(Server.boats.fleet()).boats.size == 1
    expect anonymous().send(Server.boats.fleet()) fails e and e.kind is :signed_out
  })
}

test "a member registers a boat, and a figure that's no good is explained"
    with scenarios, test_tabs {
  play(() => {
    _ = new_member("bo").send(registering(details("Tern", 650, 1_200, 2_226)))
    tab = new_member("ann").open_tab("/fleet")
    tab.click("Register a boat")
    expect not tab.is_visible("Her class")
    tab.type("Boat's name", "Osprey")
    tab.type("Length (mm)", "0")
    tab.type("Weight (g)", "4100")
    tab.type("Sail area (cm²)", "5900")
    tab.click("Register")
    expect tab.is_visible("Enter a whole number from 1 to 99,999.")

    tab.type("Length (mm)", "1000")
    tab.click("Register")
    expect tab.texts(css("tbody td")) == [
      "Osprey",
      "ann",
      "General",
      "Qualifies",
      "No limits are in force",
      "1,000 mm",
      "4,100 g",
      "5,900 cm²",
      "Tern",
      "bo",
      "General",
      "Qualifies",
      "No limits are in force",
      "650 mm",
      "1,200 g",
      "2,226 cm²",
    ]
  })
}

fn fill_in_puffin(tab: BrowserTab) {
  tab.click("Register a boat")
  tab.type("Boat's name", "Puffin")
  for field in ["Length (mm)", "Weight (g)", "Sail area (cm²)"] { tab.type(field, "650") }
}

test "an owner has to pick one of several classes, and her page names it"
    with scenarios, test_tabs {
  play(() => {
    (ann, _, _) = (new_member("ann"), add_class("Vintage"), add_class("Dragon"))
    tab = ann.open_tab(each("/", "/fleet"))
    fill_in_puffin(tab)
    expect tab.texts(css("dialog option")) == ["Choose a class", "Dragon", "General", "Vintage"]
    tab.click("Register")
    expect ann.send(Server.boats.fleet()).boats.is_empty()

    tab.type("Her class", "Vintage")
    tab.click("Register")
    tab.click("Fleet")
    tab.click("Puffin")
    expect tab.texts(css(".eyebrow")) == ["Vintage"]
  })
}

test "a boat isn't registered in a class that has been removed, nor in another in its place"
    with scenarios, test_tabs {
  play(() => {
    (ann, dragon) = (new_member("ann"), add_class("Dragon"))
    tab = ann.open_tab("/fleet")
    fill_in_puffin(tab)
    tab.type("Her class", "Dragon")
    remove_class(signed_in("measurer"), dragon)
    expect ann.send(registering(details("Puffin", 650), dragon)) fails e
      and e.message == "That class has been removed."

    scenarios.wait(each(0s, 15s))
    tab.click("Register")
    expect tab.has_text(css("dialog"), "That class has been removed.")
    expect ann.send(Server.boats.fleet()).boats.is_empty()

    scenarios.wait(15s)
    tab.type("Her class", "General")
    tab.click("Register")
    expect tab.texts(css("tbody td"))[..3] == ["Puffin", "ann", "General"]
  })
}
