import test_tabs { BrowserTab, css }
import server/scenarios
import ../share/limits { Limit, max_length, min_length }
import ./ballots
import ./ending
import ./main { play }
import ./proposing
import ./helpers/account_calls { new_member }
import ./helpers/ballot_calls { open_ballot, pass_limit, proposal }
import ./helpers/boat_calls { add_boat, boat_id, details, registering, remove_boat, set_length }
import ./helpers/class_calls { add_class, remove_class }
import ./helpers/clubs { sample_club, three_owners, two_classes }
import ./helpers/screens { charted }

with scenarios, test_tabs

fn style_of(tab: BrowserTab, target: Str) -> Text { tab.attribute(target, "style") else "" }

test "trying a figure charts the fleet against it, and lists whose boats would be out" {
  play(() => {
    tab = sample_club().ann.open_tab("/propose")
    tab.type("Limit", "1000")
    expect charted(tab, "still_races") == ["Puffin", "Sandpiper", "Merlin", "Tern"]
    expect charted(tab, "newly_excluded") == ["Kittiwake", "Osprey", "Heron"]
    expect charted(tab, "already_out") == ["Curlew"]
    expect charted(tab, "mine") == ["Puffin", "Kittiwake", "Osprey"]
    expect tab.texts(css(".key"))
      == ["Newly excluded: 3", "Unaffected: 4", "Out already: 1", "Yours", "In place of 1,200 mm"]

    // The axis runs from 400 to 1,400.
    expect tab.texts(css(".axis span")) == ["400", "600", "800", "1,000", "1,200", "1,400"]
    expect style_of(tab, css(".marker", text: "Osprey")).contains("left: 65%")
    expect style_of(tab, css(".limit-line")).contains("left: 60%")
    expect style_of(tab, css(".earlier-line")).contains("left: 80%")
    expect style_of(tab, css(".beyond")).contains("left: 60%; width: 40%")

    expect tab.is_visible("3 boats of 2 owners would stop qualifying")
    expect tab.texts(css(".affected strong")) == ["Ann (you)", "Di"]
    expect tab.texts(css(".excluded-boat")) == [
      "Osprey, 1,050 mm 50 mm over entered Mar 1, 2027",
      "Kittiwake, 1,020 mm 20 mm over entered Mar 1, 2027",
      "Heron, 1,100 mm 100 mm over entered Mar 1, 2027",
    ]
  })
}

test "a minimum shades the other side, and the slider moves it" {
  play(() => {
    tab = sample_club().bo.open_tab("/propose")
    tab.click("Weight")
    tab.click("Minimum")
    expect tab.value("Limit") == "1200" and tab.is_visible("No boat would stop qualifying")
    tab.type("Slide the limit", "3000")
    expect charted(tab, "newly_excluded") == ["Puffin", "Sandpiper"]
    expect style_of(tab, css(".beyond")).contains("left: 0%; width: 50%")
    expect tab.texts(css(".excluded-boat"))[1]
      == "Sandpiper, 2,000 g 1,000 g under entered Mar 1, 2027"
  })
}

test "a weight that was tried doesn't become a length when Propose is pressed again" {
  play(() => {
    tab = sample_club().bo.open_tab("/propose")
    tab.click("Weight")
    tab.click("Minimum")
    tab.type("Limit", "3000")
    tab.click("Propose")
    expect tab.value("Limit") == "1200" and tab.is_visible("Maximum length 1,200 mm")
  })
}

test "a figure that's being tried outlasts a reload, another screen and someone else's boat" {
  play(() => {
    club = sample_club()
    tab = club.bo.open_tab("/propose")
    tab.click("Weight")
    tab.type("Limit", "3000")
    tab.reload()
    tab.click("Fleet")
    tab.back()
    _ = add_boat(club.cy, "Skua", 1_100, weight: 9_000)
    test_tabs.wait(15s)
    expect tab.value("Limit") == "3000" and tab.is_visible("Maximum weight 3,000 g")
  })
}

type Move = choose_weight | choose_minimum | follow_link | go_back | reload

test "however a member moves about, a figure only shows for the kind of limit it was meant for" {
  set_time_limit(2m)
  play(() => {
    ann = new_member("Ann")
    _ = add_boat(ann, "Osprey", 1_050, weight: 4_000)
    tab = ann.open_tab("/propose?measure=sail_area")

    // to have steps to go back
    for target in ["Propose", "Weight", "Propose"] { tab.click(target) }

    // Each figure that's typed is new, and is noted with the address, which names the kind.
    var typed_at = Map<Text, Text>()
    for turn, move in [each(Move.all), each(Move.all)] {
      tab.type("Limit", "{turn + 1}")
      typed_at["{turn + 1}"] = tab.address()
      match move {
        :choose_weight => tab.click("Weight")
        :choose_minimum => tab.click("Minimum")
        :follow_link => tab.click("Propose")
        :go_back => tab.back()
        :reload => tab.reload()
      }

      unit = tab.texts(css(".amount span"))[0]
      osprey = if unit == "mm" { "1050" } else if unit == "g" { "4000" } else { "6000" }
      expect tab.value("Limit") == osprey or typed_at.get(tab.value("Limit")) == tab.address()
    }
  })
}

test "a one-design class is drawn as one boat, and still counted in full" {
  play(() => {
    ann = new_member("Ann")
    for name in ["A", "B", "C", "D"] { _ = add_boat(ann, name, 1_000) }
    for name in ["E", "F", "G"] { _ = add_boat(ann, name, 650) }
    tab = ann.open_tab("/propose")
    tab.type("Limit", "999")
    expect tab.texts(css(".marker")) == ["E", "F", "G", "4 boats"]
    expect tab.name_of(css(".marker.newly_excluded"))
      == "Newly excluded at 1,000 mm: A (Ann), B (Ann), C (Ann), D (Ann)"
    expect tab.texts(css(".key"))[..2] == ["Newly excluded: 4", "Unaffected: 3"]

    for name in ["H", "I", "J", "K", "L", "M"] { _ = add_boat(ann, name, 1_000) }
    test_tabs.wait(15s)
    expect tab.name_of(css(".marker.newly_excluded")).ends_with("J (Ann), K (Ann) and 2 more")
  })
}

test "a looser limit shows who keeps an exemption" {
  play(() => {
    tab = sample_club().bo.open_tab("/propose?measure=sail_area")
    tab.type("Limit", "6500")
    expect charted(tab, "still_exempt") == ["Heron"] and charted(tab, "newly_excluded").is_empty()
  })
}

test "the screen says why a ballot can't be opened" {
  play(() => {
    club = sample_club()
    _ = open_ballot(club.ann, Limit { measure: :weight, bound: :maximum, amount: 5_000 })
    tab = club.bo.open_tab("/propose")
    expect tab.is_visible("That limit is already in force.") and tab.is_disabled("Open the ballot")
    tab.click("Weight")
    expect tab.has_text(css(".alert"), "Ballot 3 on weight is open")
    expect tab.is_disabled("Open the ballot")
  })
}

// Tries a figure, and returns what's said to stand in the way of a ballot on it.
fn obstacles_at(tab: BrowserTab, figure: Str) -> List<Text> {
  tab.type("Limit", figure)
  obstacles = tab.texts(css(".alert"))
  expect tab.is_disabled("Open the ballot") == not obstacles.is_empty()
  obstacles
}

test "of several things that stand in the way, the screen gives the first" {
  play(() => {
    club = three_owners()
    pass_limit(club.cy, max_length(1_000))
    number = open_ballot(club.cy, min_length(500))
    set_length(club.cy, boat_id(club.cy, "Wren"), 960)

    tab = club.ann.open_tab("/propose")
    for figure in ["1000", "955"] {
      expect obstacles_at(tab, figure) == ["Ballot 2 on length is open, and has to end first."]
    }

    expect tab.texts(css(".fresh a")) == ["Wren"]
    club.cy.send(Server.ending.withdraw(number))
    test_tabs.wait(15s)
    expect obstacles_at(tab, "1000") == ["That limit is already in force."]
    expect obstacles_at(tab, "955") == [
      "Fresh figures are at stake, so this ballot could open on Apr 7, 2027, 9:00 AM. A measurer can confirm them sooner.",
    ]
    expect tab.texts(css(".fresh a")) == ["Wren"]
    expect obstacles_at(tab, "960").is_empty() and tab.count(css(".fresh")) == 0
  })
}

test "a figure that's no good is explained as soon as it's typed" {
  play(() => {
    tab = new_member("ann").open_tab("/propose")
    tab.type("Limit", each("0", "100000", "10.5"))
    expect tab.is_visible("Enter a whole number from 1 to 99,999.")
    expect tab.is_disabled("Open the ballot")
    expect not tab.has_text(css("main"), "would stop qualifying")
  })
}

test "the key only names the limit in force if the figure would take its place" {
  play(() => {
    tab = sample_club().bo.open_tab("/propose")
    for (typed, times) in [("1199", 1), ("1200", 0), ("1201", 1), ("10.5", 0)] {
      tab.type("Limit", typed)
      expect tab.count(css(".key", text: "In place of 1,200 mm")) == times
      expect tab.count(css(".earlier-line")) == times
    }
  })
}

test "whatever is typed, the screen either offers a ballot on that figure or says what to enter" {
  play(() => {
    tab = new_member("ann").open_tab("/propose")
    good: List<(Text, Text)> = [("1", "1"), ("99999", "99,999"), ("1,200", "1,200"), (" 7 ", "7")]
    for bad in ["", " ", "-1", "1e3", "12,00", "1 200", "900 mm", "99999999999999999999"] {
      tab.type("Limit", bad)
      expect tab.texts(css(".field-error")) == ["Enter a whole number from 1 to 99,999."]
      expect tab.is_disabled("Open the ballot") and tab.texts(css(".card h2")) == ["No figure yet"]
      for (typed, shown) in good {
        tab.type("Limit", typed)
        expect tab.count(css(".field-error")) == 0 and tab.is_enabled("Open the ballot")
        expect tab.texts(css(".card h2")) == ["Maximum length {shown} mm"]
      }
    }
  })
}

test "a figure that's no good opens no ballot, and a lost reply opens only one" {
  play(() => {
    ann = new_member("ann")
    tab = ann.open_tab("/propose")
    tab.type("Limit", each("", "0", "1.5"))
    expect tab.is_disabled("Open the ballot")
    tab.press_in("Slide the limit", "enter")
    expect ann.send(Server.proposing.open_ballots()).is_empty()

    tab.type("Limit", "900")
    tab.press_in("Limit", "enter")
    expect ann.send(Server.proposing.open_ballots()).is_empty()
    tab.type("Why do you propose it?", "They fit in a car.")
    tab.set_network(:lost_reply(1))
    tab.click("Open the ballot")
    test_tabs.wait(45s)
    expect tab.address() == "/ballots/1"
    ballot = ann.send(Server.ballots.page(1)).ballot
    expect ballot.limit == max_length(900) and ballot.reason == "They fit in a car."
  })
}

test "Enter on the slider only tries a figure, and on the button it opens the ballot" {
  play(() => {
    ann = three_owners().ann
    tab = ann.open_tab("/propose")
    tab.type("Limit", "1000")
    tab.click("Slide the limit")
    tab.press("left")
    slid = tab.value("Slide the limit")
    tab.press("enter")
    for target in ["Limit", "Why do you propose it?", "Maximum", "Length"] {
      expect ann.send(Server.proposing.open_ballots()).is_empty()
      expect tab.value("Limit") == slid
      tab.press_in(target, "enter")
    }

    expect ann.send(Server.proposing.open_ballots()).is_empty()
    tab.type("Limit", "1000")
    for _ in 0..20 {
      if not tab.is_focused("Open the ballot") { tab.press("tab") }
    }

    tab.press("enter")
    expect tab.address() == "/ballots/1"
    expect ann.send(Server.ballots.page(1)).ballot.limit == max_length(1_000)
  })
}

test "of all the controls that the keyboard reaches, only the button opens a ballot" {
  set_time_limit(2m)
  key = each("enter", "shift+enter", "space")
  play(() => {
    (ann, _) = (three_owners().ann, add_class("Dragon"))
    tab = ann.open_tab("/")
    for tabs in 0..30 {
      tab.visit("/propose")
      tab.type("Limit", "1000")
      tab.focus("Class")
      for _ in 0..tabs { tab.press("tab") }
      is_on_button = tab.is_focused("Open the ballot")
      tab.press(key)
      expect ann.send(Server.proposing.open_ballots()).size == if is_on_button { 1 } else { 0 }
      if is_on_button { break }
    }

    expect tab.address() == "/ballots/1"
  })
}

// ## Classes

fn class_shown(tab: BrowserTab) -> Text { tab.texts(css(".proposal .eyebrow")).join("") }

test "it starts on the class of the member's earliest boat, or else on the first" {
  play(() => {
    club = two_classes()
    _ = club.ann.send(registering(details("Auk", 650), club.dragon))
    expect class_shown(club.ann.open_tab("/propose")) == "One Metre"
    expect class_shown(club.di.open_tab("/propose")) == "Dragon"
    expect class_shown(club.measurer.open_tab("/propose")) == "Dragon"

    // A screen that's open stays on the class that it started on.
    tab = club.ann.open_tab("/propose")
    remove_boat(club.ann, boat_id(club.ann, "Osprey"))
    test_tabs.wait(15s)
    expect class_shown(tab) == "One Metre"
    expect class_shown(club.ann.open_tab("/propose")) == "Dragon"
  })
}

test "it charts one class, and keeps a figure that was typed when another is picked" {
  play(() => {
    club = two_classes()
    tab = club.di.open_tab("/propose")
    expect tab.texts(css("option")) == ["Dragon", "One Metre"] and tab.value("Limit") == "650"
    tab.type("Class", "One Metre")
    expect tab.value("Limit") == "1000"

    tab.type("Limit", "900")
    expect tab.is_visible("3 boats of 3 owners would stop qualifying")
    expect tab.texts(css(".marker")) == ["Osprey", "Tern", "Wren"]
    tab.type("Class", "Dragon")
    expect tab.value("Limit") == "900" and tab.is_visible("No boat would stop qualifying")
    expect tab.texts(css(".marker")) == ["Puffin", "Dunlin"]

    tab.type("Class", "One Metre")
    tab.reload()
    expect class_shown(tab) == "One Metre" and tab.value("Class") == club.one_metre
    tab.click("Open the ballot")
    expect tab.is_visible("3 boats of 3 owners would stop qualifying")
      and tab.address() == "/ballots/1"

    tab.click("Propose")
    tab.type("Limit", "600")
    expect class_shown(tab) == "Dragon" and tab.is_enabled("Open the ballot")
    tab.type("Class", "One Metre")
    expect tab.has_text(css(".alert"), "Ballot 1 on length is open")
  })
}

test "a figure that equals the last starting one follows the class, even if it was typed" {
  play(() => {
    tab = two_classes().ann.open_tab("/propose")
    for figure in ["990", "1000"] { tab.type("Limit", figure) }
    tab.type("Class", "Dragon")
    expect tab.value("Limit") == "650"

    // The screen didn't fill in One Metre's starting figure this time.
    tab.type("Limit", "1000")
    for class in ["One Metre", "Dragon"] {
      tab.type("Class", class)
      expect tab.value("Limit") == "1000"
    }
  })
}

test "a figure outlasts the removal of the class that it was tried on" {
  play(() => {
    (club, dragon) = (three_owners(), add_class("Dragon"))
    tab = club.ann.open_tab("/propose?class={dragon}")
    tab.type("Limit", "900")
    remove_class(club.measurer, dragon)
    test_tabs.wait(15s)
    tab.type("Class", "General")
    expect tab.value("Limit") == "900"
  })
}

test "no ballot opens for a class that has been removed, nor for another in its place" {
  play(() => {
    club = sample_club()
    tab = club.ann.open_tab("/propose")
    expect not tab.is_visible("Class")

    dragon = add_class("Dragon")
    test_tabs.wait(15s)
    tab.type("Class", "Dragon")
    remove_class(club.measurer, dragon)
    expect club.ann.send(proposal(max_length(900), class_id: dragon)) fails e
      and e.message == "That class has been removed."

    test_tabs.wait(15s)
    expect tab.is_visible("That class has been removed.") and not tab.is_visible("Open the ballot")
    tab.type("Class", "General")
    expect tab.is_visible("Maximum length 1,200 mm")
  })
}
