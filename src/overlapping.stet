// What members can rely on while one ballot is open and others close. Those others froze other
// figures, so this is where an edit after the freeze could reach it. Nothing calls this code.
import ../share/count { Count }
import ../share/limits { Limit }
import ../share/measurements { Measurements }
import ../share/rulebook { Rulebook, is_within }
import ./counting { affects, enact, is_at_stake }
import ./invariants
import ./state { Proposal }

// Another ballot, with any fleet and any count.
pub data Closed { number: Int, proposal: Proposal, count: Count }

// The rulebook once the first `n` of `others` have closed.
spec fn after(opening: Rulebook, others: [Closed], n: Int) -> Rulebook {
  if n <= 0 or n > others.size { return opening }
  last = others[n - 1]
  enact(after(opening, others, n - 1), last.number, last.proposal, last.count)
}

// None of them runs out of memory.
spec fn all_close(opening: Rulebook, others: [Closed]) -> Bool {
  every i, other in others {
    enact(after(opening, others, i), other.number, other.proposal, other.count) returns _
  }
}

// `State.rules` and `State.invariants` keep these true of each ballot and those that close while
// it's open.
spec fn can_happen(opening: Rulebook, proposal: Proposal, others: [Closed]) -> Bool {
  all_close(opening, others)
    and invariants.kinds_differ(opening)
    and (proposal.rulebook is some(saved) and identical(saved, opening))
    and proposal.excluded_at_opening
      == counting.excluded_ids(opening, proposal.limit, proposal.fleet)
    and every other in others { other.proposal.limit.measure != proposal.limit.measure }
}

// Take two seasons in which the same limits pass while a ballot is open. However the boats were
// added, edited or exempted in each, the ballot is about the same boats.
pub proof fn edits_change_no_list(
  opening: Rulebook,
  proposal: Proposal,
  others: [Closed],
  edited: [Closed],
) {
  require can_happen(opening, proposal, others) and can_happen(opening, proposal, edited)
  require edited.size == others.size and every i, other in others {
    edited[i].proposal.limit == other.proposal.limit
      and edited[i].count.passes() == other.count.passes()
  }

  claim every id, boat in proposal.fleet {
    affects(after(opening, others, others.size), proposal, id, boat)
      == affects(after(opening, edited, edited.size), proposal, id, boat)
  }

  list_after(opening, proposal, others, others.size)
  list_after(opening, proposal, edited, edited.size)
}

// A boat that's on a ballot at any time is still on it at the end.
pub proof fn boats_stay(opening: Rulebook, proposal: Proposal, others: [Closed], n: Int) {
  require can_happen(opening, proposal, others) and 0 <= n <= others.size
  claim every id, boat in proposal.fleet {
    if affects(after(opening, others, n), proposal, id, boat) {
      affects(after(opening, others, others.size), proposal, id, boat)
    }
  }

  list_after(opening, proposal, others, n)
  list_after(opening, proposal, others, others.size)
}

// The boats at stake never change, and no others are ever on the ballot. So every figure that gives
// an owner a say, or a boat an exemption, was tested for freshness at the opening.
pub proof fn stakes_are_fixed(opening: Rulebook, proposal: Proposal, others: [Closed], n: Int) {
  require can_happen(opening, proposal, others) and 0 <= n <= others.size

  spec book = after(opening, others, n)
  claim every id, boat in proposal.fleet {
    is_at_stake(book, proposal, id) == is_at_stake(opening, proposal, id)
      and if affects(book, proposal, id, boat) { is_at_stake(opening, proposal, id) }
  }

  prove every id, boat in proposal.fleet {
    book.newly_bars(proposal.limit, id, boat.measurements)
      == opening.newly_bars(proposal.limit, id, boat.measurements)
  } by {
    bars_the_same(opening, others, n, proposal.limit, id, boat.measurements)
  }
}

// A ballot is about the boats that its limit barred at its opening, apart from any that's kept out
// by a limit that was in force then, and hasn't been loosened enough since.
pub proof fn list_after(opening: Rulebook, proposal: Proposal, others: [Closed], n: Int) {
  require can_happen(opening, proposal, others) and 0 <= n <= others.size

  spec book = after(opening, others, n)
  claim every id, boat in proposal.fleet {
    affects(book, proposal, id, boat)
      == (opening.newly_bars(proposal.limit, id, boat.measurements)
        and is_clear(opening, others, n, id, boat.measurements))
  }

  prove every id, boat in proposal.fleet {
    book.newly_bars(proposal.limit, id, boat.measurements)
      == opening.newly_bars(proposal.limit, id, boat.measurements)
  } by {
    bars_the_same(opening, others, n, proposal.limit, id, boat.measurements)
  }

  prove every id, boat in proposal.fleet {
    opening.has_cleared(book, id, boat.measurements)
        == is_clear(opening, others, n, id, boat.measurements)
      and if book.may_race(id, boat.measurements) or opening.may_race(id, boat.measurements) {
        is_clear(opening, others, n, id, boat.measurements)
      }
  } by {
    clears(opening, others, n, id, boat.measurements)
  }
}

// Whether each limit that kept a boat out at the opening has been loosened to admit her.
spec fn is_clear(
  opening: Rulebook,
  others: [Closed],
  n: Int,
  id: Text,
  boat: Measurements,
) -> Bool {
  every rule in opening.rules {
    rule.verdict(id, boat).lets_race() or is_admitted(others, n, rule.limit, boat)
  }
}

// Whether one of the first `n` of `others` passed a limit of this kind that the boat is within.
spec fn is_admitted(others: [Closed], n: Int, kind: Limit, boat: Measurements) -> Bool {
  any i, other in others { i < n and admits(other, kind, boat) }
}

spec fn admits(closed: Closed, kind: Limit, boat: Measurements) -> Bool {
  limit = closed.proposal.limit
  closed.count.yes > closed.count.no
    and limit.is_same_kind(kind)
    and is_within(boat, limit, limit.amount)
}

// ## Lemmas

spec fn keeps_out(book: Rulebook, kind: Limit, id: Text, boat: Measurements) -> Bool {
  any rule in book.rules {
    rule.limit.is_same_kind(kind) and not rule.verdict(id, boat).lets_race()
  }
}

proof fn clears(opening: Rulebook, others: [Closed], n: Int, id: Text, boat: Measurements) {
  require all_close(opening, others) and 0 <= n <= others.size and invariants.kinds_differ(opening)

  spec book = after(opening, others, n)
  claim opening.has_cleared(book, id, boat) == is_clear(opening, others, n, id, boat)
  claim if book.may_race(id, boat) { is_clear(opening, others, n, id, boat) }

  prove every rule in opening.rules {
    is_admitted(others, n, rule.limit, boat) == book.has_admitted(opening, rule.limit, boat)
  } by {
    passed_limits_are_logged(opening, others, n, rule.limit, boat)
  }

  prove every rule in opening.rules {
    rule.verdict(id, boat).lets_race()
      or is_admitted(others, n, rule.limit, boat)
      or keeps_out(book, rule.limit, id, boat)
  } by {
    out_until_admitted(opening, others, n, rule.limit, id, boat)
  }
}

proof fn bars_the_same(
  opening: Rulebook,
  others: [Closed],
  n: Int,
  limit: Limit,
  id: Text,
  boat: Measurements,
) {
  require all_close(opening, others) and 0 <= n <= others.size
  require every other in others { other.proposal.limit.measure != limit.measure }
  claim after(opening, others, n).newly_bars(limit, id, boat) == opening.newly_bars(limit, id, boat)

  if n > 0 {
    bars_the_same(opening, others, n - 1, limit, id, boat)
    still_bars(after(opening, others, n - 1), others[n - 1], limit, id, boat)
  }
}

pub proof fn still_bars(
  book: Rulebook,
  closed: Closed,
  limit: Limit,
  id: Text,
  boat: Measurements,
) {
  require closed.proposal.limit.measure != limit.measure

  spec later = enact(book, closed.number, closed.proposal, closed.count)
  claim later.newly_bars(limit, id, boat) == book.newly_bars(limit, id, boat)

  prove later.replaced_by(limit) == book.replaced_by(limit)
}

proof fn passed_limits_are_logged(
  opening: Rulebook,
  others: [Closed],
  n: Int,
  kind: Limit,
  boat: Measurements,
) {
  require all_close(opening, others) and 0 <= n <= others.size

  spec book = after(opening, others, n)
  claim book.passed.size >= opening.passed.size
  claim book.has_admitted(opening, kind, boat) == is_admitted(others, n, kind, boat)

  if n > 0 { passed_limits_are_logged(opening, others, n - 1, kind, boat) }
}

proof fn out_until_admitted(
  opening: Rulebook,
  others: [Closed],
  n: Int,
  kind: Limit,
  id: Text,
  boat: Measurements,
) {
  require all_close(opening, others) and 0 <= n <= others.size and invariants.kinds_differ(opening)

  spec book = after(opening, others, n)
  claim invariants.kinds_differ(book)
  claim if keeps_out(opening, kind, id, boat) {
    keeps_out(book, kind, id, boat) or is_admitted(others, n, kind, boat)
  }

  if n > 0 {
    out_until_admitted(opening, others, n - 1, kind, id, boat)
    still_out(after(opening, others, n - 1), others[n - 1], kind, id, boat)
  }
}

// An exemption never gives a boat more than she had, whatever figures its ballot froze.
proof fn still_out(book: Rulebook, closed: Closed, kind: Limit, id: Text, boat: Measurements) {
  require invariants.kinds_differ(book)
  claim if keeps_out(book, kind, id, boat) {
    keeps_out(enact(book, closed.number, closed.proposal, closed.count), kind, id, boat)
      or admits(closed, kind, boat)
  }
}
