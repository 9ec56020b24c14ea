// What members see of the ballots.
import server/backend { User }
import ../share/count { Choice, Count }
import ../share/limits { Limit }
import ../share/rulebook { Rulebook }
import ./access { Member }
import ./account
import ./boats { ShownBoat }
import ./classes { ShownClass }
import ./counting
import ./late_changes { LateChange }
import ./state { Ballot, Boat, Proposal, State, Status }

pub data Closed { at: Moment, measurer: Text }
pub type Stage = open | withdrawn | closed(Closed)

// `rulebook` is the one that the proposal is compared with, and `fleet` is the frozen one. While
// it's open, each of those boats is under her present owner, and `late_changes` has any seller.
pub data ShownBallot {
  key number: Int,
  class_name: Text,
  limit: Limit,
  reason: Text,
  proposer: Text,
  opened_at: Moment,
  stage: Stage,
  rulebook: Rulebook,
  fleet: List<ShownBoat>,
  excluded_ids: Set<Text>,             // the boats that `count` is about
  late_changes: List<LateChange>,      // only while it's open
  losing_exemptions: List<ShownBoat>,  // likewise, and only boats that it doesn't list
  count: Count,
  my_vote: Choice?,
}

pub data Vote { key voter_id: Text, voter: Text, choice: Choice }

pub data BallotPage { ballot: ShownBallot, votes: List<Vote>, may_close: Bool, may_withdraw: Bool }

export query page(user: User, db: State, number: Int) -> BallotPage {
  member = access.member(user)
  BallotPage {
    ballot: shown(db, member, number),
    votes: access.votes(db, member, number).map((voter_id, choice) => {
      Vote { voter_id, voter: account.name_of(db, voter_id), choice }
    }),
    may_close: access.ballot_refusal(db, member, number, :close) is none,
    may_withdraw: access.ballot_refusal(db, member, number, :withdraw) is none,
  }
}

// How many boats a class has, and how many of them may race.
pub data ClassSummary { class: ShownClass, boats: Int, racing: Int }

pub data Overview { open: List<ShownBallot>, classes: List<ClassSummary>, has_boat: Bool }

export query overview(user: User, db: State) -> Overview {
  member = access.member(user)
  fleet = access.fleet(db, member)
  has_boat = fleet.any((_, boat) => boat.owner_id == member.id)
  summaries = classes.shown(db, member).map(class => ClassSummary {
    class,
    boats: fleet.count((_, boat) => boat.class_id == class.id),
    racing: fleet.count(
      (id, boat) => boat.class_id == class.id and class.rulebook.may_race(id, boat.measurements)
    ),
  })

  Overview {
    open: access.open_ballots(db, member).map(open => shown(db, member, open.number)),
    classes: summaries,
    has_boat,
  }
}

fn shown(db: State, member: Member, number: Int) -> ShownBallot {
  ballot = access.ballot(db, member, number)
  (proposal, votes) = (ballot.proposal, access.votes(db, member, number))
  (rulebook, count) = if ballot.status is :closed(closing) {
    (closing.rulebook, closing.count)
  } else {
    in_force = access.rulebook(db, member, proposal.class_id)
    (in_force, counting.count(in_force, proposal, votes))
  }

  excluded_ids = counting.newly_excluded_ids(rulebook, proposal)
  ShownBallot {
    number,
    class_name: classes.name_of(db, proposal.class_id),
    limit: proposal.limit,
    reason: proposal.reason,
    proposer: account.name_of(db, proposal.proposer_id),
    opened_at: proposal.opened_at,
    stage: stage_of(db, ballot.status),
    rulebook,
    fleet: if ballot.status is :open {
      boats.shown(db, member, under_present_owners(db, member, proposal.fleet))
    } else {
      boats.shown(db, member, proposal.fleet)
    },
    excluded_ids,
    late_changes: if ballot.status is :open {
      late_changes.since(db, member, proposal)
    } else {
      []
    },
    losing_exemptions: if ballot.status is :open {
      losing_exemptions(db, member, rulebook, proposal.limit, excluded_ids)
    } else {
      []
    },
    count,
    my_vote: votes.get(member.id),
  }
}

// This is only for showing. The count goes by the owners that were frozen.
fn under_present_owners(
  db: State,
  member: Member,
  take frozen: Map<Text, Boat>,
) -> Map<Text, Boat> {
  for id, edit boat in frozen {
    if access.owner_id(db, member, id) is some(owner_id) { boat.owner_id = owner_id }
  }

  frozen
}

// This goes by today's register, since a boat that has been removed has nothing left to lose. One
// that's away in another class still has.
fn losing_exemptions(
  db: State,
  member: Member,
  book: Rulebook,
  limit: Limit,
  excluded_ids: Set<Text>,
) -> List<ShownBoat> {
  losing = access.fleet(db, member).filter((id, _) => book.loses_exemption(limit, id, excluded_ids))
  boats.shown(db, member, losing)
}

fn stage_of(db: State, status: Status) -> Stage {
  match status {
    :open => :open
    :withdrawn => :withdrawn
    :closed(closing) =>
      :closed(Closed { at: closing.at, measurer: account.name_of(db, closing.measurer_id) })
  }
}
