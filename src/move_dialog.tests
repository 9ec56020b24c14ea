import test_tabs { BrowserTab, css }
import server/scenarios { wait }
import ./main { play }
import ./helpers/boat_calls { boat_id, boats_in, move_boats, remove_boat, set_weight }
import ./helpers/class_calls { remove_class }
import ./helpers/clubs { club_with_vintage, sample_club, two_classes }
import ./helpers/screens { start_moving }

with scenarios, test_tabs

fn prospects(tab: BrowserTab) -> List<Text> { tab.texts(css(".prospects li")) }

test "the measurer moves a boat from her page, having seen how she would stand" {
  play(() => {
    (club, _) = club_with_vintage()
    tab = club.measurer.open_tab("/boats/{boat_id(club.ann, "Osprey")}")
    tab.click("Change class")
    expect tab.count(css("dialog form")) == 0
    tab.type("New class", "Dragon")
    expect prospects(tab) == ["Osprey (Ann) Now in One Metre Qualifies"]
    tab.type("New class", "One Metre")
    expect prospects(tab) == ["Osprey (Ann) Now in One Metre Already there"]
      and tab.is_disabled("Move")
    tab.type("New class", "Vintage")
    expect prospects(tab) == ["Osprey (Ann) Now in One Metre Out"]
    tab.click("Move")
    expect tab.texts(css(".eyebrow")) == ["Vintage"] and tab.is_visible("Why she can't race")

    tab.click("Change class")
    tab.type("New class", "One Metre")
    expect prospects(tab) == ["Osprey (Ann) Now in Vintage Exempt"]
  })
}

test "the measurer moves several boats from the fleet list, once, even if the reply is lost" {
  play(() => {
    (club, vintage) = club_with_vintage()
    move_boats(["Dunlin"], vintage)
    tab = club.measurer.open_tab("/fleet")
    expect tab.is_disabled("Move selected boats")
    start_moving(tab, ["Puffin", "Wren", "Dunlin"])
    tab.type("New class", "Vintage")
    expect prospects(tab) == [
      "Wren (Cy) Now in One Metre Qualifies",
      "Puffin (Di) Now in Dragon Out",
      "Dunlin (Ed) Now in Vintage Already there",
    ]

    tab.set_network(:lost_reply(1))
    tab.click("Move")
    expect scenarios.becomes_true(45s, () => tab.is_visible("2 boats have been moved to Vintage."))
    expect boats_in(club.ann, vintage) == ["Wren", "Puffin", "Dunlin"]
    expect tab.count(css("dialog")) == 0 and tab.is_disabled("Move selected boats")
  })
}

test "a move is refused if a boat is removed while it's shown, whether or not the page has heard" {
  play(() => {
    club = two_classes()
    tab = club.measurer.open_tab("/fleet")
    start_moving(tab, ["Puffin", "Dunlin"])
    expect prospects(tab).size == 2
    remove_boat(club.ed, boat_id(club.ed, "Dunlin"))
    wait(each(0s, 15s))
    tab.click("Move")
    expect tab.count(css("dialog .form-error")) == 1
    expect boats_in(club.di, club.dragon) == ["Puffin"]

    wait(15s)
    expect prospects(tab) == ["Puffin (Di) Now in Dragon Qualifies"]
    tab.click("Move")
    expect boats_in(club.di, club.dragon).is_empty()
    remove_class(club.measurer, club.dragon)
  })
}

test "a move is refused if a boat comes to stand otherwise while it's shown" {
  play(() => {
    (club, vintage) = club_with_vintage()
    tab = club.measurer.open_tab("/fleet")
    start_moving(tab, ["Wren"])
    tab.type("New class", "Vintage")
    set_weight(club.cy, boat_id(club.cy, "Wren"), 3_999)
    wait(each(0s, 15s))
    tab.click("Move")
    expect boats_in(club.di, vintage).is_empty()
    expect prospects(tab) == ["Wren (Cy) Now in One Metre Out"]
  })
}

test "a move is only offered to a measurer, and only if there's another class" {
  play(() => {
    member = if each(true, false) { two_classes().ann } else { sample_club().measurer }
    tab = member.open_tab("/fleet")
    expect not tab.is_visible("Move selected boats") and tab.count(css("tbody input")) == 0
    tab.click("Osprey")
    expect tab.is_visible("Edit") and not tab.is_visible("Change class")
  })
}
