// Counts a ballot, and works out what it does to the rulebook. A fleet is by boat id, and votes are
// by voter id.
import ../share/count { Choice, Count }
import ../share/limits { Limit }
import ../share/rulebook { Exemption, Rule, Rulebook }
import ./invariants
import ./state { Boat, Proposal }

pub type Fleet = Map<Text, Boat>
pub type Votes = Map<Text, Choice>

// The boats that a ballot on `limit` would list if it opened now.
pub fn excluded_ids(book: Rulebook, limit: Limit, fleet: Fleet) -> Set<Text> {
  claim every id: Text {
    result.has(id)
      == (fleet.get(id) is some(boat) and book.newly_excludes(limit, id, boat.measurements))
  }

  Set.of(fleet.filter((id, boat) => book.newly_excludes(limit, id, boat.measurements)).keys())
}

// A boat is on a ballot if the limit bars her, and she could race when it opened or has been let
// back in since. What other ballots put out or exempt makes no difference. They froze other
// figures, so going by that would let an edit change this one's result. overlapping.stet proves
// that it can't.
pub fn affects(book: Rulebook, proposal: Proposal, id: Str, boat: Boat) -> Bool {
  // A ballot that was saved without its rulebook goes by its opening list, and by who may race now.
  claim if proposal.rulebook is none {
    result
      == (book.newly_bars(proposal.limit, id, boat.measurements)
        and (book.may_race(id, boat.measurements) or proposal.excluded_at_opening.has(id)))
  }

  book.newly_bars(proposal.limit, id, boat.measurements)
    and (book.may_race(id, boat.measurements)
      or proposal.excluded_at_opening.has(id)
      or (proposal.rulebook is some(opening) and opening.has_cleared(book, id, boat.measurements)))
}

// Whether a ballot lists a boat, or she could join it by being let back in. That goes by her frozen
// figures, and overlapping.stet proves that it stays the same for as long as the ballot is open.
pub fn is_at_stake(book: Rulebook, proposal: Proposal, id: Str) -> Bool {
  proposal.fleet.get(id) is some(boat) and book.newly_bars(proposal.limit, id, boat.measurements)
}

pub fn newly_excluded(book: Rulebook, proposal: Proposal) -> Fleet {
  claim every id: Text {
    result.get(id)
      == if proposal.fleet.get(id) is some(boat) and affects(book, proposal, id, boat) {
        some(boat)
      } else {
        none
      }
  }

  proposal.fleet.filter((id, boat) => affects(book, proposal, id, boat))
}

pub fn newly_excluded_ids(book: Rulebook, proposal: Proposal) -> Set<Text> {
  claim every id: Text {
    result.has(id) == (proposal.fleet.get(id) is some(boat) and affects(book, proposal, id, boat))
  }

  Set.of(newly_excluded(book, proposal).keys())
}

// The owners of the newly excluded boats. It's a set, so owning three of them counts for no more
// than owning one.
fn affected_owners(book: Rulebook, proposal: Proposal) -> Set<Text> {
  claim every owner_id: Text {
    result.has(owner_id) == any id, boat in proposal.fleet {
      boat.owner_id == owner_id and affects(book, proposal, id, boat)
    }
  }

  var owners = Set<Text>()
  for _, boat in newly_excluded(book, proposal) {
    // Each owner so far has an affected boat. Saying so steadies the proof.
    invariant every owner_id in owners {
      any id, frozen in proposal.fleet {
        frozen.owner_id == owner_id and affects(book, proposal, id, frozen)
      }
    }

    owners.add(boat.owner_id)
  }

  owners
}

pub fn count(book: Rulebook, proposal: Proposal, votes: Votes) -> Count {
  claim result.yes == votes.values().count(choice => choice == :yes)
  claim result.no == votes.values().count(choice => choice == :no)
  claim result.abstentions == votes.values().count(choice => choice == :abstain)
  claim result.boats == proposal.fleet.count((id, boat) => affects(book, proposal, id, boat))

  spec affected = affected_owners(book, proposal)
  claim result.owners == affected.size
  claim result.owners_for == votes.count((id, choice) => affected.has(id) and choice == :yes)

  owners = affected_owners(book, proposal)
  Count {
    yes: votes.count((_, choice) => choice is :yes),
    no: votes.count((_, choice) => choice is :no),
    abstentions: votes.count((_, choice) => choice is :abstain),
    boats: newly_excluded(book, proposal).size,
    owners: owners.size,
    owners_for: votes.count((voter_id, choice) => choice is :yes and owners.has(voter_id)),
  }
}

// Returns the rulebook as ballot `number` leaves it.
pub fn enact(book: Rulebook, number: Int, proposal: Proposal, totals: Count) -> Rulebook {
  spec limit = proposal.limit
  spec fleet = proposal.fleet
  spec passes = totals.yes > totals.no
  spec most_agree = 2 * totals.owners_for > totals.owners

  claim if passes {
    any rule in result.rules { rule.limit == limit }
  } else {
    identical(result, book)
  }

  // Limits of other kinds stay as they are, with their exemptions.
  claim every rule in book.rules {
    (rule.limit.measure, rule.limit.bound) == (limit.measure, limit.bound) or result.rules.has(rule)
  }

  // The limit of the same kind goes, and no other comes in.
  claim if passes {
    result.rules.count(rule => rule.limit.is_same_kind(limit)) == 1 and every rule in result.rules {
      if rule.limit.is_same_kind(limit) {
        rule.limit == limit and rule.ballot == number
      } else {
        book.rules.has(rule)
      }
    }
  }

  claim if passes { result.passed == book.passed + [limit] }
  claim if invariants.kinds_differ(book) { invariants.kinds_differ(result) }

  // This is the brief's rule.
  claim every id, boat in fleet {
    if passes and book.newly_excludes(limit, id, boat.measurements) {
      result.may_race(id, boat.measurements) == not most_agree
    }
  }

  // It also holds for a listed boat that a limit of another kind keeps out for now.
  claim every id, boat in fleet {
    every rule in result.rules {
      if passes and rule.limit == limit and affects(book, proposal, id, boat) {
        rule.verdict(id, boat.measurements).lets_race() == not most_agree
      }
    }
  }

  // No boat that could race is put out, unless most of the affected owners agreed.
  claim every id, boat in fleet {
    if book.may_race(id, boat.measurements) { most_agree or result.may_race(id, boat.measurements) }
  }

  // A new exemption only goes to a newly excluded boat, and is for her frozen figure.
  claim every rule in result.rules {
    every id, exemption in rule.exemptions {
      (any earlier in book.rules {
        earlier.limit.is_same_kind(rule.limit) and earlier.exemptions.get(id) == exemption
      })
        or (fleet.get(id) is some(boat)
          and affects(book, proposal, id, boat)
          and rule.limit == limit
          and not most_agree
          and exemption.ballot == number
          and exemption.figure == boat.measurements.get(rule.limit.measure))
    }
  }

  if not totals.passes() { return book }
  rule = book.rule_for(proposal.limit, ballot: number)
  if not totals.exempts() { return book.amended(rule) }
  book.amended(with_exemptions(rule, newly_excluded(book, proposal)))
}

pub fn with_exemptions(rule: Rule, boats: Fleet) -> Rule {
  claim result.limit == rule.limit and result.ballot == rule.ballot
  claim every id: Text {
    if boats.get(id) is some(boat) {
      result.exemptions.get(id) == exemption_for(rule, boat)
    } else {
      result.exemptions.get(id) == rule.exemptions.get(id)
    }
  }

  var exemptions = copy rule.exemptions
  for id, boat in boats { exemptions[id] = exemption_for(rule, boat) }
  Rule { ..rule, exemptions }
}

fn exemption_for(rule: Rule, boat: Boat) -> Exemption {
  Exemption { figure: boat.measurements.get(rule.limit.measure), ballot: rule.ballot }
}
