// What members can rely on when a ballot closes, worded from their side. Nothing calls these. Each
// is proved for any limits, fleet and votes. A parameter `boat` is any figures at all, so it also
// covers a boat that has been added or edited since the ballot opened.
import ../share/count { Count }
import ../share/measurements { Measurements }
import ../share/rulebook { Rulebook, is_within }
import ./counting { Votes, affects, enact }
import ./invariants
import ./overlapping { Closed, still_bars }
import ./state { Proposal }

// The outcome that the screens report is what happens to the limits and to the boats.
pub proof fn outcome_is_what_happens(
  book: Rulebook,
  number: Int,
  proposal: Proposal,
  votes: Votes,
) {
  spec count = counting.count(book, proposal, votes)
  spec after = enact(book, number, proposal, count)
  spec is_in_force = any rule in after.rules { rule.limit == proposal.limit }
  spec affects_some = any id, boat in proposal.fleet { affects(book, proposal, id, boat) }
  spec all_still_race = every id, boat in proposal.fleet {
    if book.may_race(id, boat.measurements) { after.may_race(id, boat.measurements) }
  }

  spec all_affected_are_out = every id, boat in proposal.fleet {
    if affects(book, proposal, id, boat) { not after.may_race(id, boat.measurements) }
  }

  spec most_agree = 2 * count.owners_for > count.owners
  spec outcome = count.outcome()

  claim (outcome is :rejected) == (count.yes <= count.no)
  claim if outcome is :rejected { identical(after, book) } else { is_in_force }
  claim if outcome is :excludes_nobody { not affects_some and all_still_race }
  claim if outcome is :boats_exempt { affects_some and not most_agree and all_still_race }
  claim if outcome is :boats_out { affects_some and most_agree and all_affected_are_out }
}

// A boat that meets a passed limit may race, even if the limit that it replaces kept her out,
// unless one of another kind still does.
pub proof fn admitted_boats_race(
  book: Rulebook,
  number: Int,
  proposal: Proposal,
  count: Count,
  id: Text,
  boat: Measurements,
) {
  require count.yes > count.no and is_within(boat, proposal.limit, proposal.limit.amount)
  require every rule in book.rules {
    rule.limit.is_same_kind(proposal.limit) or rule.verdict(id, boat).lets_race()
  }

  claim enact(book, number, proposal, count).may_race(id, boat)
}

// A looser limit puts no boat out, however the owners vote, so it keeps every exemption.
pub proof fn looser_limits_put_nobody_out(
  book: Rulebook,
  number: Int,
  proposal: Proposal,
  count: Count,
  id: Text,
  boat: Measurements,
) {
  require book.replaced_by(proposal.limit) is some(earlier)
    and proposal.limit.loosens(earlier.limit)
  require book.may_race(id, boat)
  claim enact(book, number, proposal, count).may_race(id, boat)
}

// Only a looser limit lets a boat race at figures at which she couldn't before. So an exemption
// never gives more than she had.
pub proof fn other_limits_let_nobody_in(
  book: Rulebook,
  number: Int,
  proposal: Proposal,
  count: Count,
  id: Text,
  boat: Measurements,
) {
  require every earlier in book.rules { not proposal.limit.loosens(earlier.limit) }
  require not book.may_race(id, boat)
  claim not enact(book, number, proposal, count).may_race(id, boat)
}

// A boat that races outside a tighter limit was on its ballot, and is no further out than she was
// there. So nobody gains an exemption by adding or editing a boat.
pub proof fn late_changes_gain_nothing(
  book: Rulebook,
  number: Int,
  proposal: Proposal,
  count: Count,
  id: Text,
  boat: Measurements,
) {
  spec limit = proposal.limit

  require count.yes > count.no and every earlier in book.rules { not limit.loosens(earlier.limit) }
  require enact(book, number, proposal, count).may_race(id, boat)

  claim is_within(boat, limit, limit.amount)
    or (proposal.fleet.get(id) is some(frozen)
      and is_within(boat, limit, frozen.measurements.get(limit.measure)))
}

// A boat that isn't on a ballot keeps each of her exemptions, but for the one that the screens say
// would end, which does.
pub proof fn exemptions_end_as_warned(
  book: Rulebook,
  number: Int,
  proposal: Proposal,
  count: Count,
  id: Text,
) {
  require invariants.kinds_differ(book) and count.yes > count.no
  require not counting.newly_excluded_ids(book, proposal).has(id)

  spec after = enact(book, number, proposal, count)
  spec is_warned = book.exemption_ended_by(proposal.limit, id) is not none
  claim every rule in book.rules {
    every later in after.rules {
      if later.limit.is_same_kind(rule.limit) {
        later.exemptions.get(id)
          == if is_warned and rule.limit.is_same_kind(proposal.limit) {
            none
          } else {
            rule.exemptions.get(id)
          }
      }
    }
  }
}

// Closing a ballot on another measurement takes no boat off this one that it listed at its opening.
// `overlapping.boats_stay` says more, but only of a ballot that was saved with its rulebook. This
// also covers one that an earlier release saved with its opening list alone.
pub proof fn listed_boats_stay(
  book: Rulebook,
  proposal: Proposal,
  number: Int,
  other: Proposal,
  count: Count,
) {
  require other.limit.measure != proposal.limit.measure
  claim every id, boat in proposal.fleet {
    if proposal.excluded_at_opening.has(id) and affects(book, proposal, id, boat) {
      affects(enact(book, number, other, count), proposal, id, boat)
    }
  }

  // Without this step, the search for a proof sometimes reaches its limit.
  prove every id, boat in proposal.fleet {
    enact(book, number, other, count).newly_bars(proposal.limit, id, boat.measurements)
      == book.newly_bars(proposal.limit, id, boat.measurements)
  } by {
    still_bars(
      book,
      Closed { number, proposal: other, count },
      proposal.limit,
      id,
      boat.measurements,
    )
  }
}
