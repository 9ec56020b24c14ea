// What members can rely on while one ballot is open and others close. Those others froze other
// figures, so this is where an edit after the freeze could reach it. Nothing calls this code.
import ../share/count { Count }
import ../share/rulebook { Rulebook }
import ./counting { affects, enact }
import ./invariants
import ./state { Proposal }

// Another ballot, with any fleet and any count.
pub data Closed { number: Int, proposal: Proposal, count: Count }

// The rulebook once the first `n` of `others` have closed.
spec fn after(opening: Rulebook, others: [Closed], n: Int) -> Rulebook {
  if n <= 0 or n > others.size { return opening }
  last = others[n - 1]
  enact(after(opening, others, n - 1), last.number, last.proposal, last.count)
}

// `State.rules` and `State.invariants` keep these true of each ballot and those that close while
// it's open.
spec fn can_happen(opening: Rulebook, proposal: Proposal, others: [Closed]) -> Bool {
  invariants.kinds_differ(opening)
    and proposal.listed_ids == counting.excluded_ids(opening, proposal.limit, proposal.fleet)
    and every other in others { other.proposal.limit.measure != proposal.limit.measure }
}

// Take two seasons in which the same limits pass while a ballot is open. However the boats were
// added, edited or exempted in each, the ballot is about the same boats.
pub proof fn edits_change_no_list(
  opening: Rulebook,
  proposal: Proposal,
  others: [Closed],
  edited: [Closed],
) {
  require can_happen(opening, proposal, others) and edited.size == others.size
  require every i, other in others {
    edited[i].proposal.limit == other.proposal.limit
      and edited[i].count.passes() == other.count.passes()
  }

  claim every id, boat in proposal.fleet {
    affects(after(opening, others, others.size), proposal, id, boat)
      == affects(after(opening, edited, edited.size), proposal, id, boat)
  }
}

// A boat that's on a ballot at any time is still on it at the end.
pub proof fn boats_stay(opening: Rulebook, proposal: Proposal, others: [Closed], n: Int) {
  require can_happen(opening, proposal, others) and 0 <= n <= others.size
  claim every id, boat in proposal.fleet {
    if affects(after(opening, others, n), proposal, id, boat) {
      affects(after(opening, others, others.size), proposal, id, boat)
    }
  }
}
