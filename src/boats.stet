// The club's register of boats.
import server/backend { Tx, User }
import ../share/measurements { Measurements }
import ../share/rulebook { Rulebook }
import ./access { Member }
import ./account
import ./state { Boat, State }

pub type BoatName = state.BoatName
pub type SailNumber = state.SailNumber

// What an owner types about their boat.
pub data Details { name: BoatName, sail_number: SailNumber, measurements: Measurements }

pub data ListedBoat {
  key id: Text,
  details: Details,
  owner_id: Text,
  owner: Text,
  is_mine: Bool,
  measured_at: Moment,
  measured_by: Text,
}

fn details_of(boat: Boat) -> Details {
  Details { name: boat.name, sail_number: boat.sail_number, measurements: boat.measurements }
}

// Describes these boats as `member` sees them, in the order that they were registered.
pub fn listed(db: State, member: Member, boats: Map<Text, Boat>) -> List<ListedBoat> {
  boats.map((id, boat) => ListedBoat {
    id,
    details: details_of(boat),
    owner_id: boat.owner_id,
    owner: account.name_of(db, boat.owner_id),
    is_mine: boat.owner_id == member.id,
    measured_at: boat.measured_at,
    measured_by: account.name_of(db, boat.measured_by_id),
  })
}

// The boats come with the rulebook, so that the page never judges them by an older one.
pub data Register { boats: List<ListedBoat>, rulebook: Rulebook }

export query fleet(user: User, db: State) -> Register {
  member = access.member(user)
  Register {
    boats: listed(db, member, access.fleet(db, member)),
    rulebook: access.rulebook(db, member),
  }
}

// Returns the new boat's id.
export mutation register(edit db: State, edit tx: Tx, details: Details) -> Text {
  member = access.acting_member(tx)
  Details { name, sail_number, measurements } = details
  id = tx.new_id()
  db.boats.insert(id, Boat {
    owner_id: member.id,
    name,
    sail_number,
    measurements,
    measured_at: tx.now,
    measured_by_id: member.id,
  })

  id
}
