// The two ways that a ballot ends: the measurer closes it, or its proposer withdraws it.
import calls { Seen }
import server/backend { Tx }
import ../share/count { Count }
import ./access
import ./counting
import ./roles { Role }
import ./state { Ballot, Closing, State }

// What the measurer was shown when they chose to close a ballot.
pub data Tally { number: Int, count: Count, excluded_ids: Set<Text> }

spec fn is_current(db: State, tally: Tally) -> Bool {
  db.ballots.row(tally.number) is some(ballot)
    and ballot.status is :open
    and tally.count == counting.count(
      db.rulebook(ballot.proposal.class_id),
      ballot.proposal,
      db.votes_on(tally.number),
    )
    and tally.excluded_ids
      == counting.newly_excluded_ids(db.rulebook(ballot.proposal.class_id), ballot.proposal)
}

export mutation close(edit db: State, edit tx: Tx, seen: Seen<Tally>) {
  // A measurer whose screen is up to date is never refused.
  claim succeeds == (old tx.role >= Role.measurer.rank and is_current(old db, seen.value))

  // The ballot that's closed is the one that the measurer was shown, on the count that they saw.
  claim if succeeds {
    db.ballots.row(seen.value.number)?.status is some(:closed(closing))
      and closing.count == seen.value.count
      and closing.at == tx.now
  }

  // No other class's limits or exemptions change, nor whether any of its boats may race.
  claim if succeeds and db.ballots.row(seen.value.number) is some(closed) {
    (every class_id: Text {
      class_id == closed.proposal.class_id
        or identical(db.rulebook(class_id), (old db).rulebook(class_id))
    })
      and every id: Text {
        if (old db).boats.row(id)?.class_id != closed.proposal.class_id {
          db.may_race(id) == (old db).may_race(id)
        }
      }
  }

  (member, number) = (access.acting_member(tx), seen.value.number)
  proposal = access.ballot_for(db, member, number, :close).proposal
  book = access.rulebook(db, member, proposal.class_id)

  count = counting.count(book, proposal, access.votes(db, member, number))
  seen.check_unchanged(
    Tally { number, count, excluded_ids: counting.newly_excluded_ids(book, proposal) },
    message: "The count has just changed. Check it, and close the ballot again.",
  )

  edit class =
    db.classes.by_id.get(proposal.class_id) else panic("a ballot's class is never removed")
  class.rulebook = counting.enact(book, number, proposal, count)
  closing = Closing { at: tx.now, measurer_id: member.id, rulebook: book, count }
  db.ballots.put(number, Ballot { proposal, status: :closed(closing) })
}

export mutation withdraw(edit db: State, edit tx: Tx, number: Int) {
  claim succeeds
    == (old tx.role >= Role.member.rank
      and (old db).ballots.row(number) is some(was)
      and was.status is :open
      and was.proposal.proposer_id == old tx.user_id
      and not (old db).others_have_voted(number, old tx.user_id))
  claim if succeeds { db.ballots.row(number)?.status is some(:withdrawn) }

  ballot = access.ballot_for(db, access.acting_member(tx), number, :withdraw)
  db.ballots.put(number, Ballot { ..ballot, status: :withdrawn })
}
