// What members see of the ballots.
import server/backend { User }
import ../share/count { Choice, Count }
import ../share/limits { Limit }
import ../share/rulebook { Rulebook }
import ./access { Member }
import ./account
import ./boats { ShownBoat }
import ./classes { ShownClass }
import ./counting
import ./late_changes { LateChange, Owner }
import ./state { State, Status }

pub data Closed { at: Moment, measurer: Text }
pub type Stage = open | withdrawn | closed(Closed)

// `rulebook` is the one that the proposal is compared with, and `fleet` is the frozen one, with the
// owners who count.
pub data ShownBallot {
  key number: Int,
  class_name: Text,
  limit: Limit,
  reason: Text,
  proposer: Text,
  opened_at: Moment,
  stage: Stage,
  rulebook: Rulebook,
  fleet: List<ShownBoat>,
  excluded_ids: Set<Text>,  // the boats that it lists, which `count` is about
  count: Count,
  my_vote: Choice?,

  // These go by today's register, so they're empty once it has ended.
  late_changes: List<LateChange> = [],
  buyers: Map<Text, Owner> = Map(),         // of the frozen boats that are sold, by boat id
  losing_exemptions: List<ShownBoat> = [],  // only boats that it doesn't list
}

pub data Vote { key voter_id: Text, voter: Text, choice: Choice }

pub data BallotPage { ballot: ShownBallot, votes: List<Vote>, may_close: Bool, may_withdraw: Bool }

export query page(user: User, db: State, number: Int) -> BallotPage {
  member = access.member(user)
  BallotPage {
    ballot: shown(db, member, number),
    votes: access.votes(db, member, number).map((voter_id, choice) => {
      Vote { voter_id, voter: account.name_of(db, voter_id), choice }
    }),
    may_close: access.ballot_refusal(db, member, number, :close) is none,
    may_withdraw: access.ballot_refusal(db, member, number, :withdraw) is none,
  }
}

// How many boats a class has, and how many of them may race.
pub data ClassSummary { class: ShownClass, boats: Int, racing: Int }

pub data Overview { open: List<ShownBallot>, classes: List<ClassSummary>, has_boat: Bool }

export query overview(user: User, db: State) -> Overview {
  member = access.member(user)
  fleet = access.fleet(db, member)
  has_boat = fleet.any((_, boat) => boat.owner_id == member.id)
  summaries = classes.shown(db, member).map(class => ClassSummary {
    class,
    boats: fleet.count((_, boat) => boat.class_id == class.id),
    racing: fleet.count(
      (id, boat) => boat.class_id == class.id and class.rulebook.may_race(id, boat.measurements)
    ),
  })

  Overview {
    open: access.open_ballots(db, member).map(open => shown(db, member, open.number)),
    classes: summaries,
    has_boat,
  }
}

fn shown(db: State, member: Member, number: Int) -> ShownBallot {
  ballot = access.ballot(db, member, number)
  (proposal, votes) = (ballot.proposal, access.votes(db, member, number))
  (rulebook, count) = if ballot.status is :closed(closing) {
    (closing.rulebook, closing.count)
  } else {
    in_force = access.rulebook(db, member, proposal.class_id)
    (in_force, counting.count(in_force, proposal, votes))
  }

  excluded_ids = counting.newly_excluded_ids(rulebook, proposal)
  as_frozen = ShownBallot {
    number,
    class_name: classes.name_of(db, proposal.class_id),
    limit: proposal.limit,
    reason: proposal.reason,
    proposer: account.name_of(db, proposal.proposer_id),
    opened_at: proposal.opened_at,
    stage: stage_of(db, ballot.status),
    rulebook,
    fleet: boats.shown(db, member, proposal.fleet),
    excluded_ids,
    count,
    my_vote: votes.get(member.id),
  }

  if ballot.status is not :open { return as_frozen }

  // A boat that has been removed has no exemption left to lose.
  losing = access.fleet(db, member).filter((id, _) => {
    as_frozen.rulebook.loses_exemption(proposal.limit, id, as_frozen.excluded_ids)
  })

  changes = late_changes.since(db, member, proposal)
  ShownBallot {
    ..as_frozen,
    buyers: late_changes.buyers_in(changes),
    late_changes: changes,
    losing_exemptions: boats.shown(db, member, losing),
  }
}

fn stage_of(db: State, status: Status) -> Stage {
  match status {
    :open => :open
    :withdrawn => :withdrawn
    :closed(closing) =>
      :closed(Closed { at: closing.at, measurer: account.name_of(db, closing.measurer_id) })
  }
}
