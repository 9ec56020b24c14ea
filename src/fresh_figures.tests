// Figures that were entered in the last week, and that no measurer has vouched for.
import test_tabs { css }
import server/scenarios { TestClient, day, kill, minute, move_clock, start, wait }
import ../share/limits { Limit, max_length, max_weight }
import ./ending
import ./main { play }
import ./helpers/ballot_calls { cast, close_ballot, count_of, open_ballot, pass_limit }
import ./helpers/boat_calls {
  boat_id, confirm_boat, details, racing, registering, set_length, set_name, set_weight,
}
import ./helpers/class_calls { rulebook_of }
import ./helpers/clubs { three_owners }

with scenarios

fn is_held_up_by(name: Str, member: TestClient, limit: Limit = max_length(1_000)) -> Bool {
  _ = open_ballot(member, limit) catch e {
    return e.message.starts_with("{name} has fresh figures")
  }

  false
}

// Opens a ballot and withdraws it. Returns how many boats it listed.
fn try_ballot(member: TestClient, limit: Limit = max_length(1_000)) -> Int {
  number = open_ballot(member, limit)
  member.send(Server.ending.withdraw(number))
  count_of(member, number).boats
}

test "an edit just before a ballot can't make its proposer an affected owner" {
  play(() => {
    club = three_owners()
    wren = boat_id(club.cy, "Wren")
    set_length(club.cy, wren, 1_100)
    for member in [copy club.cy, copy club.ann, copy club.measurer] {
      expect open_ballot(member, max_length(1_000)) fails e
        and e.message.starts_with("Wren has fresh figures")
    }

    club.cy.send(Server.ending.withdraw(open_ballot(club.cy, max_length(1_100))))

    set_length(club.cy, wren, 950)
    number = open_ballot(club.cy, max_length(1_000))
    cast(number, :yes, [copy club.ann, copy club.cy])
    cast(number, :no, [copy club.bo])
    close_ballot(number)
    count = count_of(club.cy, number)
    expect (count.boats, count.owners, count.owners_for) == (2, 2, 1)
    expect racing(club.cy) == ["Osprey", "Tern", "Wren"]
    rules = rulebook_of(club.cy).rules
    expect rules[0].exemptions.map((_, held) => Int(held.figure)) == [1_100, 1_100]
  })
}

test "figures are fresh for 168 hours, whoever renames the boat meanwhile" {
  play(() => {
    club = three_owners()
    wren = boat_id(club.cy, "Wren")
    set_length(club.cy, wren, 1_100)
    move_clock(day * 4)
    set_name(each(club.cy, club.measurer), wren, "Jenny")
    move_clock(day * 3 - minute)
    expect is_held_up_by("Jenny", club.ann)
    move_clock(minute)
    expect try_ballot(club.ann) == 3
  })
}

test "a measurer's word for figures lets a ballot open, until they next change" {
  play(() => {
    club = three_owners()
    wren = boat_id(club.cy, "Wren")
    set_length(club.cy, wren, 1_101)
    confirm_boat(wren)
    kill()
    start([])
    expect try_ballot(club.ann) == 3

    set_weight(club.cy, wren, 4_001)
    set_weight(club.cy, wren, 4_000)
    expect is_held_up_by("Wren", club.ann)

    set_length(club.measurer, wren, 1_100)
    _ = club.measurer.send(registering(details("Skua", 1_100)))
    expect try_ballot(club.ann) == 4
  })
}

test "a fresh boat that could join a ballot holds it up, and a looser limit has none at stake"
    with test_tabs {
  play(() => {
    club = three_owners()
    pass_limit(club.ann, max_weight(4_500))
    _ = club.cy.send(registering(details("Gull", 1_100, weight: 5_000)))
    expect is_held_up_by("Gull", club.ann)
    expect try_ballot(club.ann, max_weight(4_800)) == 0

    tab = club.ann.open_tab("/propose")
    tab.type("Limit", "1000")
    expect tab.is_visible("2 boats of 2 owners would stop qualifying")
    expect tab.texts(css(".fresh a")) == ["Gull"] and tab.is_disabled("Open the ballot")
    expect tab.has_text(css(".fresh"), "She's out, but could join the ballot by being let back in.")
  })
}

test "the Propose screen names the fresh boats, and waits for the last of them" with test_tabs {
  play(() => {
    club = three_owners()
    set_length(club.cy, boat_id(club.cy, "Wren"), 1_100)
    tab = club.ann.open_tab("/propose")
    expect tab.value("Limit") == "1100" and tab.is_enabled("Open the ballot")
    tab.type("Limit", "1000")
    expect tab.is_visible("3 boats of 3 owners would stop qualifying")
    expect tab.texts(css(".fresh li"))
      == ["Wren (Cy) 1,100 mm, 4,000 g, 6,000 cm², entered Mar 31, 2027, 9:00 AM."]
    expect not tab.is_visible("Confirm figures for Wren")

    move_clock(day)
    set_weight(club.bo, boat_id(club.bo, "Tern"), 4_001)
    wait(15s)
    expect tab.texts(css(".fresh a")) == ["Tern", "Wren"]
    expect tab.texts(css(".alert")) == [
      "Fresh figures are at stake, so this ballot could open on Apr 8, 2027, 9:00 AM. A measurer can confirm them sooner.",
    ]

    move_clock(day * 7 - minute)
    wait(15s)
    expect tab.texts(css(".fresh a")) == ["Tern"] and tab.is_disabled("Open the ballot")
    wait(45s)
    tab.click("Open the ballot")
    expect tab.address() == "/ballots/1"
  })
}

test "the measurer confirms figures on the Propose screen, once they've seen the latest"
    with test_tabs {
  play(() => {
    club = three_owners()
    wren = boat_id(club.cy, "Wren")
    set_length(club.cy, wren, 1_100)
    tab = club.measurer.open_tab("/propose")
    tab.type("Limit", "1000")
    set_length(club.cy, wren, 1_101)
    wait(15s)
    tab.click("Confirm figures for Wren")
    expect tab.has_text(css(".fresh"), "1,101 mm") and tab.is_disabled("Open the ballot")

    wait(5s)
    tab.click("Confirm figures for Wren")
    expect tab.count(css(".fresh")) == 0 and tab.address() == "/propose"
    tab.click("Open the ballot")
    expect tab.has_text(css(".affected"), "Wren, 1,101 mm")
  })
}
