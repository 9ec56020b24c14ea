// The two ways that a ballot ends: the measurer closes it, or its proposer withdraws it.
import calls { Seen }
import server/backend { Tx }
import ../share/count { Count }
import ./access
import ./counting
import ./state { Ballot, Closing, State }

// What the measurer was shown when they chose to close a ballot.
pub data Tally { number: Int, count: Count, excluded_ids: Set<Text> }

export mutation close(edit db: State, edit tx: Tx, seen: Seen<Tally>) {
  (member, number) = (access.acting_member(tx), seen.value.number)
  proposal = access.ballot_for(db, member, number, :close).proposal
  book = access.rulebook(db, member)

  count = counting.count(book, proposal, access.votes(db, member, number))
  seen.check_unchanged(
    Tally { number, count, excluded_ids: counting.newly_excluded_ids(book, proposal) },
    message: "The count has just changed. Check it, and close the ballot again.",
  )

  db.rulebook = counting.enact(book, number, proposal, count)
  closing = Closing { at: tx.now, measurer_id: member.id, rulebook: book, count }
  db.ballots.put(number, Ballot { proposal, status: :closed(closing) })
}

export mutation withdraw(edit db: State, edit tx: Tx, number: Int) {
  ballot = access.ballot_for(db, access.acting_member(tx), number, :withdraw)
  db.ballots.put(number, Ballot { ..ballot, status: :withdrawn })
}
