// A ballot goes by the boats and limits of its own class, and leaves the others alone.
import test_tabs { css }
import server/scenarios
import ../share/limits { max_weight, min_weight }
import ./main { play }
import ./helpers/ballot_calls { close_ballot, count_of, open_ballot, pass_ballot }
import ./helpers/boat_calls { racing }
import ./helpers/class_calls { rename_class, rulebook_of }
import ./helpers/clubs { open_weight_ballot, two_classes }
import ./helpers/screens { charted }

with scenarios, test_tabs

test "anyone proposes and votes in any class, and only that class's boats and owners count" {
  play(() => {
    club = two_classes()
    tab = club.di.open_tab("/propose?measure=weight&bound=minimum")
    tab.type("Class", "One Metre")
    tab.type("Limit", "4000")
    tab.click("Open the ballot")
    expect tab.address() == "/ballots/1" and tab.count(css(".marker")) == 3
    expect charted(tab, "newly_excluded") == ["Osprey", "Tern"]

    tab.click("No")
    pass_ballot(1, [copy club.ann, copy club.bo])
    tab.reload()
    expect tab.has_text(
      css(".outcome"),
      "Passed by 2 votes to 1. Of 2 affected owners, 2 voted yes",
    )
    expect racing(club.di) == ["Wren", "Puffin", "Dunlin"]

    tab.click("Ballots")
    expect tab.texts(css(".class-limits :is(h3, p, dd)")) == [
      "Dragon", "2 of 2 boats may race", "No limit", "No limit", "No limit",
      "One Metre", "1 of 3 boats may race", "No limit", "4,000 g minimum, by ballot 1", "No limit",
    ]
  })
}

test "two classes each have a ballot open on weight, and then a limit of their own" {
  play(() => {
    club = two_classes()
    expect open_weight_ballot(club) == 1
    expect open_ballot(club.ann, max_weight(5_000), class_id: club.one_metre) fails e
      and e.message == "Ballot 1 on weight is open, and has to end first."
    expect open_ballot(club.ann, max_weight(1_300), class_id: club.dragon) == 2
    expect count_of(club.ann, 2).boats == 0

    for number in each([1, 2], [2, 1]) { pass_ballot(number, [copy club.cy]) }

    expect rulebook_of(club.ann, club.one_metre).rules.map(it => it.limit) == [min_weight(4_000)]
    expect rulebook_of(club.ann, club.dragon).rules.map(it => it.limit) == [max_weight(1_300)]
    expect open_ballot(club.ann, min_weight(4_000), class_id: club.dragon) fails e
      and e.message == "No boat could meet both that and the maximum weight of 1,300 g."
  })
}

test "a ballot names its class wherever it's shown, by its present name" {
  play(() => {
    club = two_classes()
    close_ballot(open_weight_ballot(club))
    _ = open_ballot(club.measurer, max_weight(1_300), class_id: club.dragon)
    rename_class(club.measurer, club.one_metre, "IOM")

    tab = club.measurer.open_tab("/")
    expect tab.texts(css(".ballot-class")) == ["For Dragon"]
    expect tab.texts(css("tbody td"))[..3] == ["Minimum weight 4,000 g", "IOM", "1"]
    tab.visit("/ballots/1")
    expect tab.texts(css(".ballot-class")) == ["For IOM"]
    expect tab.title() == "Ballot 1: Minimum weight 4,000 g for IOM"

    tab.visit("/ballots/2")
    tab.click("Close the ballot")
    expect tab.is_visible("Close Dragon ballot 2 for good?")
    tab.press("escape")
    tab.click("Withdraw")
    expect tab.is_visible("Withdraw Dragon ballot 2?")
  })
}
