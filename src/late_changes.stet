// What has happened to the fleet since an open ballot froze it. None of it counts, but members
// should know of a boat that the limit would put out although the ballot doesn't list her.
import ../share/measurements { Amount }
import ../share/typed_text { isolated }
import ./access { Member }
import ./account
import ./classes
import ./counting
import ./state { Boat, Proposal, State }

pub data Owner { name: Text, is_me: Bool }

// Each figure is for the ballot's measurement.
pub type BoatEvent =
  | registered(figure: Amount)
  | moved_in(figure: Amount)
  | moved_out(class_name: Text)
  | removed
  | remeasured(frozen: Amount, today: Amount)
  // She was out at the opening, and has been altered in another way.
  | racing_again(figure: Amount)
  | handed_over(seller: Owner)  // The seller owned her at the opening, and so still counts.

// A boat that has been removed has the name and the owner that the ballot froze.
pub data LateChange {
  key id: Text,
  name: Text,
  owner: Owner,
  events: List<BoatEvent>,
  is_unprotected: Bool,  // She may race today, and no exemption from this ballot would cover her.
}

// The ballot's own boats come first, and then those that have come into its class.
pub fn since(db: State, member: Member, proposal: Proposal) -> List<LateChange> {
  today = access.fleet(db, member)
  book = access.rulebook(db, member, proposal.class_id)
  at_best =
    counting.with_exemptions(book.rule_for(proposal.limit), counting.newly_excluded(book, proposal))

  var every_boat = copy proposal.fleet
  for id, boat in today {
    if boat.class_id == proposal.class_id or proposal.fleet.has(id) { every_boat[id] = boat }
  }

  var changes = List<LateChange>()
  for id, boat in every_boat {
    is_unprotected = today.has(id)
      and boat.class_id == proposal.class_id
      and book.may_race(id, boat.measurements)
      and not at_best.verdict(id, boat.measurements).lets_race()

    events: List<BoatEvent> = if today.has(id) {
      events_of(db, member, proposal, id, boat, is_unprotected)
    } else {
      [:removed]
    }

    if events.is_empty() { continue }
    owner = owner_of(db, member, boat)
    changes.push(LateChange { id, name: isolated(boat.name), owner, events, is_unprotected })
  }

  changes
}

// What has happened to a boat that's still registered.
fn events_of(
  db: State,
  member: Member,
  proposal: Proposal,
  id: Str,
  boat: Boat,
  is_unprotected: Bool,
) -> List<BoatEvent> {
  measure = proposal.limit.measure
  figure = boat.measurements.get(measure)

  // A boat that's in the class and wasn't at the opening came by her last move, if she has had one.
  was = proposal.fleet.get(id) else {
    return if boat.moves > 0 { [:moved_in(figure)] } else { [:registered(figure)] }
  }

  var events = List<BoatEvent>()
  if boat.class_id != proposal.class_id {
    events.push(:moved_out(classes.name_of(db, boat.class_id)))
  } else if was.measurements.get(measure) != figure {
    events.push(:remeasured(was.measurements.get(measure), figure))
  } else if is_unprotected {
    events.push(:racing_again(figure))
  }

  if boat.owner_id != was.owner_id { events.push(:handed_over(owner_of(db, member, was))) }
  events
}

fn owner_of(db: State, member: Member, boat: Boat) -> Owner {
  Owner { name: account.name_of(db, boat.owner_id), is_me: boat.owner_id == member.id }
}

// The present owner of each boat that has been handed over, by boat id.
pub fn buyers_in(changes: [LateChange]) -> Map<Text, Owner> {
  sold = changes.filter(change => change.events.any(event => event is :handed_over(_)))
  Map.of(sold, change => (change.id, change.owner))
}
