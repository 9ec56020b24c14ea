// Saved rows, for the tests that start no server.
import ../../share/limits { Limit }
import ../../share/measurements { Measurements }
import ../../share/rulebook { Rulebook }
import ../counting
import ../state { Boat, Proposal }

pub fn boat_of(owner_id: Str, length: Int = 1_000) -> Boat {
  Boat {
    owner_id,
    name: "Osprey",
    sail_number: "",
    measurements: Measurements { length, weight: 4_000, sail_area: 6_000 },
    measured_at: Moment.epoch(),
    measured_by_id: owner_id,
  }
}

// Bo's proposal, as it's saved if `book` is in force.
pub fn proposal_of(limit: Limit, fleet: Map<Text, Boat>, book: Rulebook = Rulebook {}) -> Proposal {
  excluded_at_opening = counting.excluded_ids(book, limit, fleet)
  Proposal {
    proposer_id: "bo",
    limit,
    reason: "",
    opened_at: Moment.epoch(),
    fleet,
    excluded_at_opening,
    rulebook: book,
  }
}
