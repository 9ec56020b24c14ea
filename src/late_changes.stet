// What has happened to the fleet since an open ballot froze it. None of it counts, but members
// should know of a boat that the limit would put out although the ballot doesn't list her.
import server/backend { User }
import ../share/measurements { Amount }
import ./access
import ./account
import ./counting
import ./state { State }

// A boat's figure for the ballot's measurement. `frozen` is none if she's been registered since,
// and `today` is none if she's been removed.
pub data LateChange {
  key id: Text,
  name: Text,
  owner: Text,
  frozen: Amount?,
  today: Amount?,
  is_unprotected: Bool,  // She may race today, and no exemption from this ballot would cover her.
}

export query list(user: User, db: State, number: Int) -> List<LateChange> {
  member = access.member(user)
  ballot = access.ballot(db, member, number)
  if ballot.status is not :open { return [] }

  (limit, frozen) = (ballot.proposal.limit, ballot.proposal.fleet)
  (today, book) = (access.fleet(db, member), access.rulebook(db, member))
  at_best =
    counting.with_exemptions(book.rule_for(limit), counting.newly_excluded(book, limit, frozen))

  var every_boat = copy frozen
  for id, boat in today { every_boat[id] = boat }
  changes = every_boat.map((id, boat) => LateChange {
    id,
    name: boat.name,
    owner: account.name_of(db, boat.owner_id),
    frozen: frozen.get(id)?.measurements.get(limit.measure),
    today: today.get(id)?.measurements.get(limit.measure),
    is_unprotected: today.has(id)
      and book.may_race(id, boat.measurements)
      and not at_best.verdict(id, boat.measurements).lets_race(),
  })

  changes.filter(change => change.frozen != change.today or change.is_unprotected)
}
