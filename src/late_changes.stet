// What has happened to the fleet since an open ballot froze it. None of it counts, but members
// should know of a boat that the limit would put out although the ballot doesn't list her.
import ../share/measurements { Amount }
import ../share/typed_text { isolated }
import ./access { Member }
import ./account
import ./classes
import ./counting
import ./state { Boat, Proposal, State }

pub type Crossing = moved_in | moved_out(class_name: Text)

// Whoever owned a boat at the opening, and so counts as her owner on the ballot.
pub data Seller { id: Text, name: Text, is_me: Bool }

// A boat's figure for the ballot's measurement. `frozen` is none if she's been registered or moved
// in since, and `today` is none if she's been removed.
pub data LateChange {
  key id: Text,
  name: Text,
  owner: Text,
  is_mine: Bool,
  frozen: Amount?,
  today: Amount?,
  crossing: Crossing?,
  seller: Seller?,       // only if she's someone else's now
  is_unprotected: Bool,  // She may race today, and no exemption from this ballot would cover her.
}

pub fn since(db: State, member: Member, proposal: Proposal) -> List<LateChange> {
  (limit, frozen) = (proposal.limit, proposal.fleet)
  today = access.fleet(db, member)
    .filter((id, boat) => boat.class_id == proposal.class_id or frozen.has(id))
  book = access.rulebook(db, member, proposal.class_id)
  at_best = counting.with_exemptions(book.rule_for(limit), counting.newly_excluded(book, proposal))

  var every_boat = copy frozen
  for id, boat in today { every_boat[id] = boat }
  changes = every_boat.map((id, boat) => LateChange {
    id,
    name: isolated(boat.name),
    owner: account.name_of(db, boat.owner_id),
    is_mine: boat.owner_id == member.id,
    frozen: frozen.get(id)?.measurements.get(limit.measure),
    today: today.get(id)?.measurements.get(limit.measure),
    crossing: crossing_of(db, proposal, id, boat),
    seller: if frozen.get(id) is some(was) and was.owner_id != boat.owner_id {
      Seller {
        id: was.owner_id,
        name: account.name_of(db, was.owner_id),
        is_me: was.owner_id == member.id,
      }
    } else {
      none
    },
    is_unprotected: today.has(id)
      and boat.class_id == proposal.class_id
      and book.may_race(id, boat.measurements)
      and not at_best.verdict(id, boat.measurements).lets_race(),
  })

  changes.filter(change => {
    change.frozen != change.today
      or change.crossing is not none
      or change.seller is not none
      or change.is_unprotected
  })
}

// A boat that's in the class and wasn't at the opening came by her last move, if she has had one.
fn crossing_of(db: State, proposal: Proposal, id: Str, boat: Boat) -> Crossing? {
  if boat.class_id != proposal.class_id { return :moved_out(classes.name_of(db, boat.class_id)) }
  if boat.moves > 0 and not proposal.fleet.has(id) { :moved_in } else { none }
}
