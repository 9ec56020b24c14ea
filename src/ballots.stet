// What members see of a ballot.
import server/backend { User }
import ../share/count { Choice, Count }
import ../share/limits { Limit }
import ../share/rulebook { Rulebook }
import ./access { Member }
import ./account
import ./boats { ListedBoat }
import ./counting
import ./state { Ballot, State, Status }

pub data Closed { at: Moment, measurer: Text }
pub type Stage = open | withdrawn | closed(Closed)

// `rulebook` is the one that the proposal is compared with, and `fleet` is the frozen one.
pub data ShownBallot {
  key number: Int,
  limit: Limit,
  reason: Text,
  proposer: Text,
  opened_at: Moment,
  stage: Stage,
  rulebook: Rulebook,
  fleet: List<ListedBoat>,
  count: Count,
  my_vote: Choice?,
}

pub data Vote { key voter_id: Text, voter: Text, choice: Choice }

pub data BallotPage { ballot: ShownBallot, votes: List<Vote>, may_close: Bool, may_withdraw: Bool }

export query page(user: User, db: State, number: Int) -> BallotPage {
  member = access.member(user)
  BallotPage {
    ballot: shown(db, member, number, access.ballot(db, member, number)),
    votes: access.votes(db, member, number).map((voter_id, choice) => {
      Vote { voter_id, voter: account.name_of(db, voter_id), choice }
    }),
    may_close: access.ballot_refusal(db, member, number, :close) is none,
    may_withdraw: access.ballot_refusal(db, member, number, :withdraw) is none,
  }
}

fn shown(db: State, member: Member, number: Int, ballot: Ballot) -> ShownBallot {
  (proposal, votes) = (ballot.proposal, access.votes(db, member, number))
  (rulebook, count) = if ballot.status is :closed(closing) {
    (closing.rulebook, closing.count)
  } else {
    in_force = access.rulebook(db, member)
    (in_force, counting.count(in_force, proposal.limit, proposal.fleet, votes))
  }

  ShownBallot {
    number,
    limit: proposal.limit,
    reason: proposal.reason,
    proposer: account.name_of(db, proposal.proposer_id),
    opened_at: proposal.opened_at,
    stage: stage_of(db, ballot.status),
    rulebook,
    fleet: boats.listed(db, member, proposal.fleet),
    count,
    my_vote: votes.get(member.id),
  }
}

fn stage_of(db: State, status: Status) -> Stage {
  match status {
    :open => :open
    :withdrawn => :withdrawn
    :closed(closing) =>
      :closed(Closed { at: closing.at, measurer: account.name_of(db, closing.measurer_id) })
  }
}
