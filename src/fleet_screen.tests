import test_tabs { BrowserTab, css }
import server/scenarios
import ../share/limits { Limit, max_length, min_weight }
import ./main { play }
import ./helpers/account_calls { new_member }
import ./helpers/ballot_calls { open_ballot, pass_ballot, pass_limit }
import ./helpers/boat_calls { boat_id, confirm_boat, set_length }
import ./helpers/clubs { sample_club, three_owners, two_classes }

with scenarios, test_tabs

fn column(tab: BrowserTab, number: Int) -> List<Text> {
  tab.texts(css("tbody td:nth-child({number})"))
}

test "the fleet list says why each boat may race, or may not" {
  play(() => {
    tab = sample_club().bo.open_tab("/fleet")
    expect tab.is_visible("7 of 8 boats may race, 2 of them by exemption.")
    expect tab.texts(css(".boat-name"))
      == ["Curlew", "Heron", "Kittiwake", "Merlin", "Osprey", "Puffin", "Sandpiper", "Tern"]
    expect column(tab, 2) == ["Cy", "Di", "Ann", "Di", "Ann", "Ann", "Bo", "Bo"]
    expect column(tab, 4)[..5] == ["Out", "Exempt", "Qualifies", "Qualifies", "Exempt"]
    expect column(tab, 5)[2] == "Meets every limit"
    expect tab.texts(css(".reason")) == [
      "90 mm over the maximum length of 1,200 mm (ballot 1)",
      "700 cm² over the maximum sail area of 6,200 cm² (ballot 2)",
      "Exempt from the maximum sail area of 6,200 cm², up to 7,000 cm² (ballot 2)",
      "Exempt from the maximum sail area of 6,200 cm², up to 6,400 cm² (ballot 2)",
    ]
  })
}

test "an exempt boat that breaks another limit is out, and only that is given as the reason" {
  play(() => {
    club = sample_club()
    set_length(club.di, boat_id(club.di, "Heron"), 1_201)
    tab = club.bo.open_tab("/fleet")
    expect (column(tab, 4)[1], column(tab, 5)[1])
      == ("Out", "1 mm over the maximum length of 1,200 mm (ballot 1)")
  })
}

test "an exemption that carries over to a looser limit still names the ballot that granted it" {
  play(() => {
    club = sample_club()
    looser = Limit { measure: :sail_area, bound: :maximum, amount: 6_500 }
    pass_ballot(open_ballot(club.bo, looser), [copy club.ann, copy club.di])
    tab = club.bo.open_tab("/fleet")
    expect column(tab, 5)[1]
      == "Exempt from the maximum sail area of 6,500 cm², up to 7,000 cm² (ballot 2)"
    expect column(tab, 4)[4] == "Qualifies"
  })
}

test "a new club's fleet list says that it's empty" {
  play(() => {
    expect new_member("ann").open_tab("/fleet").is_visible("Nobody has registered a boat yet.")
  })
}

test "the fleet list judges each boat by her own class's limits, and filters by class" {
  play(() => {
    club = two_classes()
    number = open_ballot(club.di, min_weight(4_000), class_id: club.one_metre)
    pass_ballot(number, [copy club.ann, copy club.bo])

    tab = club.ann.open_tab("/fleet")
    expect tab.texts(css(".boat-name")) == ["Dunlin", "Osprey", "Puffin", "Tern", "Wren"]
    expect column(tab, 3) == ["Dragon", "One Metre", "Dragon", "One Metre", "One Metre"]
    expect column(tab, 4) == ["Qualifies", "Out", "Qualifies", "Out", "Qualifies"]
    expect (column(tab, 5)[0], column(tab, 5)[4]) == ("No limits are in force", "Meets every limit")

    tab.click(css("button:not(th *)", text: "Class"))
    tab.click("Dragon")
    expect tab.texts(css(".boat-name")) == ["Dunlin", "Puffin"]
  })
}

test "a tighter limit exempts a boat afresh, at the figure that its own ballot froze" {
  play(() => {
    club = three_owners()
    tern = boat_id(club.bo, "Tern")
    pass_limit(club.cy, max_length(1_000))
    set_length(club.bo, tern, 1_050)
    confirm_boat(tern)
    pass_limit(club.cy, max_length(990))
    expect column(club.bo.open_tab("/fleet"), 5)[..2] == [
      "Exempt from the maximum length of 990 mm, up to 1,100 mm (ballot 2)",
      "Exempt from the maximum length of 990 mm, up to 1,050 mm (ballot 2)",
    ]

    set_length(club.bo, tern, 1_051)
    tab = club.bo.open_tab("/fleet")
    expect (column(tab, 4)[1], column(tab, 5)[1])
      == (
        "Out",
        "61 mm over the maximum length of 990 mm, and only exempt up to 1,050 mm (ballot 2)",
      )
  })
}

test "a measurer's correction during a ballot doesn't reach the exemption" {
  play(() => {
    club = three_owners()
    wren = boat_id(club.cy, "Wren")
    set_length(club.cy, wren, 9_500)
    confirm_boat(wren)
    number = open_ballot(club.ann, max_length(1_200))
    set_length(club.measurer, wren, 950)
    pass_ballot(number, [copy club.ann])
    expect column(club.cy.open_tab("/fleet"), 4)[2] == "Qualifies"

    set_length(club.cy, wren, 2_000)
    expect column(club.cy.open_tab("/fleet"), 5)[2]
      == "Exempt from the maximum length of 1,200 mm, up to 9,500 mm (ballot 1)"
  })
}
