// Proves that someone who is waiting to be let in learns nothing about the club, not even from a
// refusal: they get the same reply whatever the club has saved. Nothing calls this code. It covers
// the calls that are listed here, so add each new one. access.tests tries every route.
import calls { Edit, Seen }
import extra/data_table
import server/backend { Tx, User }
import ../share/count { Choice }
import ./account
import ./ballots
import ./boats { Details, Figures }
import ./classes { ClassName }
import ./ending { Tally }
import ./handing_over
import ./history
import ./moving { Move }
import ./proposing { Preview, Reason }
import ./roles { Role }
import ./state { State }
import ./voting

pub type Query =
  | ballot(number: Int)
  | overview
  | past_ballots(data_table.Query)
  | boat(id: Text)
  | fleet
  | open_ballots
  | classes

pub type Mutation =
  | register(class_id: Text, details: Details)
  | update(id: Text, change: Edit<Details>)
  | confirm(id: Text, seen: Seen<Figures>)
  | remove(id: Text, seen: Seen<Details>)
  | propose(seen: Seen<Preview>, reason: Reason)
  | vote(number: Int, choice: Choice)
  | close(Seen<Tally>)
  | withdraw(number: Int)
  | add_class(ClassName)
  | rename_class(id: Text, name: Edit<ClassName>)
  | remove_class(id: Text, seen: Seen<ClassName>)
  | move(Seen<Move>)
  | hand_over(id: Text, seen_owner_id: Seen<Text>, buyer_id: Text)

pub fn queries_tell_strangers_nothing(
  user: User,
  club: State,
  other_club: State,
  asked: Query,
) -> ProofOnly<Bool> fails nothing {
  claim result

  if user.role >= Role.member.rank { return proof_only(true) }
  reply = outcome(() => ask(user, club, asked))
  other_reply = outcome(() => ask(user, other_club, asked))
  proof_only(reply is :refused(_) and identical(reply, other_reply))
}

pub fn mutations_tell_strangers_nothing(
  edit tx: Tx,
  edit club: State,
  edit other_club: State,
  asked: Mutation,
) -> ProofOnly<Bool> fails nothing {
  claim result

  if tx.role >= Role.member.rank { return proof_only(true) }
  reply = outcome(() => attempt(edit tx, edit club, asked))
  other_reply = outcome(() => attempt(edit tx, edit other_club, asked))
  proof_only(reply is :refused(_) and identical(reply, other_reply))
}

// This is the one query that answers them, and it depends on nothing saved but their own name.
pub fn own_account_tells_nothing(user: User, club: State, other_club: State) -> ProofOnly<Bool>
    fails nothing {
  claim result

  if club.names.get(user.id) != other_club.names.get(user.id) { return proof_only(true) }
  (me, other_me) =
    (outcome(() => account.me(user, club)), outcome(() => account.me(user, other_club)))
  proof_only(identical(me, other_me))
}

type Outcome<T, E> = replied(T) | refused(E)

fn outcome<T, E>(call: fn() -> T fails E) -> Outcome<T, E> {
  :replied(call() catch failure { return :refused(failure) })
}

fn ask(user: User, db: State, asked: Query) {
  match asked {
    :ballot(number) => _ = ballots.page(user, db, number)
    :overview => _ = ballots.overview(user, db)
    :past_ballots(query) => _ = history.past_ballots(user, db, query)
    :boat(id) => _ = boats.page(user, db, id)
    :fleet => _ = boats.fleet(user, db)
    :open_ballots => _ = proposing.open_ballots(user, db)
    :classes => _ = classes.managed(user, db)
  }
}

fn attempt(edit tx: Tx, edit db: State, asked: Mutation) {
  match asked {
    :register(class_id, details) => _ = boats.register(edit db, edit tx, class_id, details)
    :update(id, change) => _ = boats.update(edit db, edit tx, id, change)
    :confirm(id, seen) => boats.confirm(edit db, edit tx, id, seen)
    :remove(id, seen) => boats.remove(edit db, edit tx, id, seen)
    :propose(seen, reason) => _ = proposing.propose(edit db, edit tx, seen, reason)
    :vote(number, choice) => voting.vote(edit db, edit tx, number, choice)
    :close(seen) => ending.close(edit db, edit tx, seen)
    :withdraw(number) => ending.withdraw(edit db, edit tx, number)
    :add_class(name) => _ = classes.add(edit db, edit tx, name)
    :rename_class(id, name) => _ = classes.rename(edit db, edit tx, id, name)
    :remove_class(id, seen) => classes.remove(edit db, edit tx, id, seen)
    :move(seen) => moving.move(edit db, edit tx, seen)
    :hand_over(id, seen, buyer_id) => handing_over.hand_over(edit db, edit tx, id, seen, buyer_id)
  }
}
