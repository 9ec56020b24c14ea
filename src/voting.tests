import tasks
import server/scenarios
import ../share/count { Count }
import ../share/limits { max_length, min_weight }
import ./ballots
import ./main { play }
import ./people
import ./helpers/account_calls { joined, new_member, signed_in }
import ./helpers/ballot_calls { count_of, proposal }
import ./helpers/boat_calls { add_boat }

test "a member's last vote is the one that counts, on that ballot alone" with scenarios {
  play(() => {
    (ann, bo, _) = (new_member("ann"), new_member("bo"), joined("mal"))
    boats: List<Text> = [add_boat(ann, "Osprey", 1_050), add_boat(ann, "Tern", 1_010)]
    _ = (bo.send(proposal(max_length(1_000), boats)), bo.send(proposal(min_weight(3_000))))
    for choice in [Choice.no, Choice.yes, Choice.yes] { ann.send(Server.voting.vote(1, choice)) }
    bo.send(Server.voting.vote(2, :no))

    expect count_of(bo, 1)
      == Count { yes: 1, no: 0, abstentions: 0, boats: 2, owners: 1, owners_for: 1 }
    expect bo.send(Server.ballots.page(1)).votes.map(it => "{it.voter}: {it.choice.name}")
      == ["ann: yes"]
    expect bo.send(Server.voting.electorate()).map(it => it.name) == ["The measurer", "ann", "bo"]
    expect ann.send(Server.voting.vote(3, :yes)) fails e and e.kind is :not_found
  })
}

test "someone who hasn't accepted their invitation isn't waited for" with scenarios {
  play(() => {
    measurer = signed_in("measurer")
    measurer.send(Server.people.invite("ann", "ann@example.com", :member))
    expect measurer.send(Server.voting.electorate()).map(it => it.name) == ["The measurer"]
  })
}

test "no vote is lost or doubled when members vote at once, each on two devices" with scenarios {
  play(() => {
    club = ["ann", "bo", "cy"].map(name => new_member(name))
    _ = club[0].send(proposal(max_length(1_000)))
    simulate(only: [], () => {
      _ = tasks.map_index(6, i => club[i % 3].post_call(Server.voting.vote(1, :yes)))
      expect count_of(club[0], 1).yes == 3
    })
  })
}
