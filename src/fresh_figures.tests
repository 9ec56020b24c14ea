// Figures that were entered in the last week, and that no measurer has vouched for.
import server/scenarios
import ../share/limits { max_length }
import ./boats { set_length }
import ./ending { close_ballot, racing }
import ./main { play }
import ./sample_club { boat_id, cast, open_ballot, three_owners }
import ./voting { count_of }

with scenarios

test "an edit just before a ballot can't make its proposer an affected owner" {
  play(() => {
    club = three_owners()
    wren = boat_id(club.cy, "Wren")
    set_length(club.cy, wren, 1_100)
    for member in [copy club.cy, copy club.ann, copy club.measurer] {
      expect open_ballot(member, max_length(1_000)) fails e
        and e.message.starts_with("Wren has fresh figures")
    }

    club.cy.send(Server.ending.withdraw(open_ballot(club.cy, max_length(1_100))))

    set_length(club.cy, wren, 950)
    number = open_ballot(club.cy, max_length(1_000))
    cast(number, :yes, [copy club.ann, copy club.cy])
    cast(number, :no, [copy club.bo])
    close_ballot(number)
    count = count_of(club.cy, number)
    expect (count.boats, count.owners, count.owners_for) == (2, 2, 1)
    expect racing(club.cy) == ["Osprey", "Tern", "Wren"]
    rules = club.cy.send(Server.boats.fleet()).rulebook.rules
    expect rules[0].exemptions.map((_, held) => Int(held.figure)) == [1_100, 1_100]
  })
}
