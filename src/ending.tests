import server/scenarios { kill, start }
import ../share/limits { max_length, min_weight }
import ./ballots
import ./main { play }
import ./voting
import ./helpers/account_calls { invited, new_member, signed_in }
import ./helpers/ballot_calls { close_ballot, closing, pass_ballot, proposal }
import ./helpers/boat_calls { add_boat, racing, remove_boat, set_length }
import ./helpers/class_calls { rulebook_of }

test "only the measurer closes a ballot, and nothing changes it afterward" with scenarios {
  play(() => {
    (ann, (secretary, _)) = (new_member("ann"), invited("bo", :secretary))
    _ = ann.send(proposal(max_length(1_000)))
    for member in [copy ann, copy secretary] {
      expect not member.send(Server.ballots.page(1)).may_close
      expect member.send(closing(member, 1)) fails e
        and e.message == "Only the measurer can close a ballot."
    }

    close_ballot(1)
    ended = "This ballot has already ended."
    expect ann.send(Server.voting.vote(1, :yes)) fails e and e.message == ended
    expect ann.send(Server.ending.withdraw(1)) fails e and e.message == ended
    expect close_ballot(1) fails e and e.message == ended
  })
}

test "a ballot isn't closed on a count that the measurer hasn't seen" with scenarios {
  play(() => {
    (ann, measurer) = (new_member("ann"), signed_in("measurer"))
    _ = ann.send(proposal(max_length(1_000)))
    out_of_date = closing(measurer, 1)
    ann.send(Server.voting.vote(1, :yes))
    expect measurer.send(out_of_date) fails e and e.message.contains("The count has just changed")
  })
}

test "a boat that's added while a ballot is open gets no exemption, and no say" with scenarios {
  play(() => {
    (ann, bo) = (new_member("ann"), new_member("bo"))
    _ = bo.send(proposal(max_length(1_000), [add_boat(ann, "Osprey", 1_050)]))
    _ = (add_boat(ann, "Late", 1_050), add_boat(bo, "Later", 1_010))
    pass_ballot(1, [copy bo])
    expect racing(ann) == ["Osprey"]
    expect ann.send(Server.ballots.page(1)).ballot.count
      == Count { yes: 1, no: 0, abstentions: 0, boats: 1, owners: 1, owners_for: 0 }
    expect bo.send(proposal(max_length(1_000))) fails e
      and e.message == "That limit is already in force."
  })
}

test "editing a boat neither wins an exemption nor stretches one" with scenarios {
  play(() => {
    (ann, bo) = (new_member("ann"), new_member("bo"))
    (osprey, tern) = (add_boat(ann, "Osprey", 1_050), add_boat(ann, "Tern", 990))
    _ = bo.send(proposal(max_length(1_000), [osprey]))
    set_length(ann, osprey, 1_200)
    set_length(ann, tern, 1_010)
    pass_ballot(1, [copy bo])
    expect racing(ann).is_empty()

    set_length(ann, osprey, 1_050)
    expect racing(ann) == ["Osprey"]
    set_length(ann, osprey, 1_051)
    expect racing(ann).is_empty()
  })
}

test "removing a boat doesn't take her owner out of the count" with scenarios {
  play(() => {
    (ann, bo) = (new_member("ann"), new_member("bo"))
    (osprey, tern) = (add_boat(ann, "Osprey", 1_050), add_boat(bo, "Tern", 1_010))
    _ = bo.send(proposal(max_length(1_000), [osprey, tern]))
    bo.send(Server.voting.vote(1, :yes))
    remove_boat(ann, osprey)
    close_ballot(1)
    _ = add_boat(ann, "Osprey", 1_050)
    expect racing(ann) == ["Tern"]
  })
}

test "an exemption ends with its boat, even if she's registered again after a restart"
    with scenarios {
  play(() => {
    (ann, bo) = (new_member("ann"), new_member("bo"))
    osprey = add_boat(ann, "Osprey", 1_050)
    pass_ballot(bo.send(proposal(max_length(1_000), [osprey])), [copy bo])
    expect racing(ann) == ["Osprey"]

    remove_boat(ann, osprey)
    kill()
    start([])
    _ = add_boat(ann, "Osprey", 1_050)
    expect racing(ann).is_empty()
  })
}

test "a boat that one ballot lets back in is protected on another that's still open"
    with scenarios {
  play(() => {
    (ann, bo) = (new_member("ann"), new_member("bo"))
    pass_ballot(bo.send(proposal(max_length(1_000))), [copy bo])
    _ = add_boat(ann, "Osprey", 1_050, weight: 3_000)
    for limit in [max_length(1_100), min_weight(4_000)] {
      bo.send(Server.voting.vote(bo.send(proposal(limit)), :yes))
    }

    close_ballot(2)
    close_ballot(3)
    expect racing(ann) == ["Osprey"]
  })
}

test "its proposer can withdraw a ballot until someone else has voted" with scenarios {
  play(() => {
    (ann, bo) = (new_member("ann"), new_member("bo"))
    _ = ann.send(proposal(max_length(100)))
    ann.send(Server.voting.vote(1, :yes))
    for other in [copy bo, signed_in("measurer")] {
      expect not other.send(Server.ballots.page(1)).may_withdraw
      expect other.send(Server.ending.withdraw(1)) fails e and e.kind is :forbidden
    }

    ann.send(Server.ending.withdraw(1))
    expect rulebook_of(ann).rules.is_empty()

    expect ann.send(proposal(max_length(1_000))) == 2
    bo.send(Server.voting.vote(2, :no))
    expect not ann.send(Server.ballots.page(2)).may_withdraw
    expect ann.send(Server.ending.withdraw(2)) fails e
      and e.message.contains("Someone else has voted")
  })
}
