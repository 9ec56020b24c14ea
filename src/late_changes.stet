// What has happened to the fleet since an open ballot froze it. None of it counts, but members
// should know of a boat that the limit would put out although the ballot doesn't list her.
import ../share/measurements { Amount }
import ../share/typed_text { isolated }
import ./access { Member }
import ./account
import ./counting
import ./state { Proposal, State }

// A boat's figure for the ballot's measurement. `frozen` is none if she's been registered since,
// and `today` is none if she's been removed.
pub data LateChange {
  key id: Text,
  name: Text,
  owner: Text,
  is_mine: Bool,
  frozen: Amount?,
  today: Amount?,
  is_unprotected: Bool,  // She may race today, and no exemption from this ballot would cover her.
}

pub fn since(db: State, member: Member, proposal: Proposal) -> List<LateChange> {
  (limit, frozen) = (proposal.limit, proposal.fleet)
  today = access.fleet_of(db, member, proposal.class_id)
  book = access.rulebook(db, member, proposal.class_id)
  at_best = counting.with_exemptions(book.rule_for(limit), counting.newly_excluded(book, proposal))

  var every_boat = copy frozen
  for id, boat in today { every_boat[id] = boat }
  changes = every_boat.map((id, boat) => LateChange {
    id,
    name: isolated(boat.name),
    owner: account.name_of(db, boat.owner_id),
    is_mine: boat.owner_id == member.id,
    frozen: frozen.get(id)?.measurements.get(limit.measure),
    today: today.get(id)?.measurements.get(limit.measure),
    is_unprotected: today.has(id)
      and book.may_race(id, boat.measurements)
      and not at_best.verdict(id, boat.measurements).lets_race(),
  })

  changes.filter(change => change.frozen != change.today or change.is_unprotected)
}
