// Voting on a ballot.
import server/backend { Tx, User }
import server/private_rows { Private }
import ../share/count { Choice }
import ./access
import ./account
import ./roles { Role }
import ./state { database, State }

pub data Voter { key id: Text, name: Text }

// Everyone who could vote today, so that a ballot can show who has yet to.
export query electorate(user: User) -> List<Voter> {
  claim if user.role < Role.member.rank { fails }

  _ = access.member(user)
  database.members()
    .list().items
    .filter(access.is_active)
    .map(person => Voter { id: person.id, name: account.name_of(database.state(), person.id) })
}

// A later vote takes the place of the member's earlier one.
export mutation vote(edit db: State, edit tx: Tx, number: Int, choice: Choice) {
  claim succeeds
    == (old tx.role >= Role.member.rank and (old db).ballot_if_open(number) is not none)
  claim if succeeds { db.vote_of(number, tx.user_id) == choice }
  claim if succeeds { db.votes.differs_only_at(old db.votes, (number, tx.user_id)) }

  member = access.acting_member(tx)
  _ = access.ballot_for(db, member, number, :vote)
  db.votes.put((number, member.id), Private(member.id, choice))
}
