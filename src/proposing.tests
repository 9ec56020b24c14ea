import tasks
import server/scenarios
import ../share/limits { max_length, min_length, min_weight }
import ./main { play }
import ./helpers/account_calls { new_member }
import ./helpers/ballot_calls { proposal }
import ./helpers/boat_calls { add_boat }

test "a proposal is refused if it would exclude a boat that its proposer wasn't shown"
    with scenarios {
  play(() => {
    (ann, bo) = (new_member("ann"), new_member("bo"))
    (osprey, _) = (add_boat(bo, "Osprey", 1_050), add_boat(bo, "Tern", 1_000))
    expect ann.send(proposal(max_length(1_000))) fails e and e.message.contains("just changed")
    expect ann.send(proposal(max_length(1_000), [osprey])) == 1
  })
}

test "only one ballot on each measurement is open at a time" with scenarios {
  play(() => {
    ann = new_member("ann")
    expect ann.send(proposal(max_length(1_000))) == 1
    expect ann.send(proposal(each(max_length(900), min_length(500)))) fails e
      and e.message == "Ballot 1 on length is open, and has to end first."
    expect ann.send(proposal(min_weight(4_000))) == 2
  })
}

test "of three members who propose a length at once, one opens a ballot" with scenarios {
  play(() => {
    club = ["ann", "bo", "cy"].map(name => new_member(name))
    simulate(only: [], () => {
      replies = tasks.map_index(3, i => club[i].post_call(proposal(max_length(1_000 + i))))
      expect replies.count(reply => reply.status() == 200) == 1
    })
  })
}
