// The data in test/before_classes was saved in a scene, by the last release that had no classes.
import test_tabs { css }
import server/scenarios
import ./boats
import ./main { play_on_saved_data }
import ./state { general_id }
import ./helpers/account_calls { signed_in }
import ./helpers/ballot_calls { close_ballot }
import ./helpers/boat_calls { hand_to, move_boats, owner_of }
import ./helpers/class_calls { add_class, rename_class }
import ./helpers/screens { status_of }

with scenarios, test_tabs

const before_classes = embed "../test/before_classes/"

// Ann's Osprey, Bo's Tern and Cy's Wren are exempt from a maximum length of 900 mm, which Di's
// Puffin and Ed's Dunlin meet. Ann and Bo have voted for open ballot 2, on a minimum weight of
// 4,000 g.
fn play_on_old_club(scene: fn()) {
  play_on_saved_data(before_classes, () => {
    scenarios.move_clock(scenarios.day * 31)
    scene()
  })
}

test "all that was saved before there were classes is in General, and stands as it did" {
  play_on_old_club(() => {
    ann = signed_in("Ann")
    expect ann.send(Server.boats.fleet()).classes.map(class => class.name) == ["General"]

    tab = ann.open_tab("/fleet")
    expect tab.texts(css(".boat-name")) == ["Dunlin", "Osprey", "Puffin", "Tern", "Wren"]
    expect tab.texts(css("tbody .badge"))
      == ["Qualifies", "Exempt", "Qualifies", "Exempt", "Exempt"]
    tab.visit("/")
    expect tab.is_visible(
      "Would stop qualifying: Osprey (Ann), Tern (Bo), Puffin (Di), Dunlin (Ed)."
    )
    expect tab.texts(css(".tally p")) == ["2 yes 0 no"]
    tab.visit("/ballots/1")
    expect tab.is_visible("3 boats of 3 owners got an exemption")
  })
}

test "an old club is split into classes while one of its ballots is open" {
  play_on_old_club(() => {
    measurer = signed_in("measurer")
    rename_class(measurer, general_id, "One Metre")
    move_boats(["Puffin", "Dunlin"], add_class("Dragon"))
    scenarios.kill()
    scenarios.start([])
    for number in [1, 2] {
      expect measurer.open_tab("/ballots/{number}").texts(css(".ballot-class")) == ["For One Metre"]
    }

    close_ballot(2)
    expect measurer.open_tab("/ballots/2")
      .has_text(css(".outcome"), "Of 4 affected owners, 2 voted yes")
    for name in ["Osprey", "Tern"] { expect status_of(measurer, name) == ["Exempt"] }
    for name in ["Puffin", "Dunlin"] {
      expect status_of(measurer, name) == [
        "Qualifies",
        "In One Metre: Exempt from the minimum weight of 4,000 g, down to 1,200 g (ballot 2) Not in use",
      ]
    }
  })
}

test "a boat that was saved before there were handovers keeps her exemption through one" {
  play_on_old_club(() => {
    hand_to("Osprey", "Di")
    scenarios.kill()
    scenarios.start([])
    di = signed_in("Di")
    expect owner_of(di, "Osprey") == "Di" and status_of(di, "Osprey") == ["Exempt"]
    expect di.open_tab("/ballots/2").has_text(css(".support"), "2 of 4 voted yes")
  })
}
