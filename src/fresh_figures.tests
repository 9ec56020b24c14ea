// Figures that were entered in the last week, and that no measurer has vouched for.
import server/scenarios { TestClient, day, kill, minute, move_clock, start }
import ../share/limits { Limit, max_length, max_weight }
import ./boats { confirm_boat, details, set_length, set_name, set_weight }
import ./ending { close_ballot, racing }
import ./main { play }
import ./sample_club { boat_id, cast, open_ballot, three_owners }
import ./voting { count_of }

with scenarios

fn is_held_up_by(name: Str, member: TestClient, limit: Limit = max_length(1_000)) -> Bool {
  _ = open_ballot(member, limit) catch e {
    return e.message.starts_with("{name} has fresh figures")
  }

  false
}

// Opens a ballot and withdraws it. Returns how many boats it listed.
fn try_ballot(member: TestClient, limit: Limit = max_length(1_000)) -> Int {
  number = open_ballot(member, limit)
  member.send(Server.ending.withdraw(number))
  count_of(member, number).boats
}

test "an edit just before a ballot can't make its proposer an affected owner" {
  play(() => {
    club = three_owners()
    wren = boat_id(club.cy, "Wren")
    set_length(club.cy, wren, 1_100)
    for member in [copy club.cy, copy club.ann, copy club.measurer] {
      expect open_ballot(member, max_length(1_000)) fails e
        and e.message.starts_with("Wren has fresh figures")
    }

    club.cy.send(Server.ending.withdraw(open_ballot(club.cy, max_length(1_100))))

    set_length(club.cy, wren, 950)
    number = open_ballot(club.cy, max_length(1_000))
    cast(number, :yes, [copy club.ann, copy club.cy])
    cast(number, :no, [copy club.bo])
    close_ballot(number)
    count = count_of(club.cy, number)
    expect (count.boats, count.owners, count.owners_for) == (2, 2, 1)
    expect racing(club.cy) == ["Osprey", "Tern", "Wren"]
    rules = club.cy.send(Server.boats.fleet()).rulebook.rules
    expect rules[0].exemptions.map((_, held) => Int(held.figure)) == [1_100, 1_100]
  })
}

test "figures are fresh for 168 hours, whoever renames the boat meanwhile" {
  play(() => {
    club = three_owners()
    wren = boat_id(club.cy, "Wren")
    set_length(club.cy, wren, 1_100)
    move_clock(day * 4)
    set_name(each(club.cy, club.measurer), wren, "Jenny")
    move_clock(day * 3 - minute)
    expect is_held_up_by("Jenny", club.ann)
    move_clock(minute)
    expect try_ballot(club.ann) == 3
  })
}

test "a measurer's word for figures lets a ballot open, until they next change" {
  play(() => {
    club = three_owners()
    wren = boat_id(club.cy, "Wren")
    set_length(club.cy, wren, 1_101)
    confirm_boat(wren)
    kill()
    start([])
    expect try_ballot(club.ann) == 3

    set_weight(club.cy, wren, 4_001)
    set_weight(club.cy, wren, 4_000)
    expect is_held_up_by("Wren", club.ann)

    set_length(club.measurer, wren, 1_100)
    _ = club.measurer.send(Server.boats.register(details("Skua", 1_100)))
    expect try_ballot(club.ann) == 4
  })
}

test "a fresh boat that could join a ballot holds it up, and a looser limit has none at stake" {
  play(() => {
    club = three_owners()
    cast(open_ballot(club.ann, max_weight(4_500)), :yes, [copy club.ann])
    close_ballot(1)
    _ = club.cy.send(Server.boats.register(details("Gull", 1_100, weight: 5_000)))
    expect is_held_up_by("Gull", club.ann)
    expect try_ballot(club.ann, max_weight(4_800)) == 0
  })
}
