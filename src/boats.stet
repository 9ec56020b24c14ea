// The club's register of boats.
import calls { Edit, Seen }
import server/backend { Tx, User }
import ../share/measurements { Measurements }
import ../share/typed_text { isolated, without_controls }
import ./access { Member }
import ./account
import ./classes { ShownClass }
import ./roles { Role }
import ./state { Boat, Confirmation, State }

pub type BoatName = state.BoatName
pub type SailNumber = state.SailNumber

// What an owner types about their boat.
pub data Details { name: BoatName, sail_number: SailNumber, measurements: Measurements }

pub data Confirmed { measurer: Text, at: Moment }

// Show `name` and `sail_number`, and not those in `details`, which are as they were typed.
pub data ShownBoat {
  key id: Text,
  name: Text,
  sail_number: Text,
  details: Details,
  class_id: Text,
  moves: Int,
  owner_id: Text,
  owner: Text,
  is_mine: Bool,
  measured_at: Moment,
  measured_by: Text,
  confirmed: Confirmed?,
  fresh_until: Moment?,
}

fn details_of(boat: Boat) -> Details {
  Details { name: boat.name, sail_number: boat.sail_number, measurements: boat.measurements }
}

fn describe(db: State, member: Member, id: Str, boat: Boat) -> ShownBoat {
  ShownBoat {
    id,
    name: isolated(boat.name),
    sail_number: isolated(boat.sail_number),
    details: details_of(boat),
    class_id: boat.class_id,
    moves: boat.moves,
    owner_id: boat.owner_id,
    owner: account.name_of(db, boat.owner_id),
    is_mine: boat.owner_id == member.id,
    measured_at: boat.measured_at,
    measured_by: account.name_of(db, boat.measured_by_id),
    confirmed: boat.confirmation.map(given => {
      Confirmed { measurer: account.name_of(db, given.measurer_id), at: given.at }
    }),
    fresh_until: boat.fresh_until(),
  }
}

// Describes these boats as `member` sees them, in the order that they were registered.
pub fn shown(db: State, member: Member, boats: Map<Text, Boat>) -> List<ShownBoat> {
  boats.map((id, boat) => describe(db, member, id, boat))
}

// The boats come with the classes, so that the page never judges them by older limits.
pub data Register {
  boats: List<ShownBoat>,
  classes: List<ShownClass>,
  may_confirm: Bool,
  may_move: Bool,
}

export query fleet(user: User, db: State) -> Register {
  member = access.member(user)
  Register {
    boats: shown(db, member, access.fleet(db, member)),
    classes: classes.shown(db, member),
    may_confirm: access.may_confirm(member),
    may_move: access.may_move(db, member),
  }
}

pub data HandedOver { seller: Text, measurer: Text, at: Moment }

pub data BoatPage {
  boat: ShownBoat,
  handed_over: HandedOver?,
  classes: List<ShownClass>,
  may_change: Bool,
  may_rename: Bool,
  may_confirm: Bool,
  may_move: Bool,
  may_hand_over: Bool,
}

export query page(user: User, db: State, id: Text) -> BoatPage {
  member = access.member(user)
  boat = access.boat(db, member, id)
  BoatPage {
    boat: describe(db, member, id, boat),
    handed_over: boat.handover.map(latest => HandedOver {
      seller: account.name_of(db, latest.seller_id),
      measurer: account.name_of(db, latest.measurer_id),
      at: latest.at,
    }),
    classes: classes.shown(db, member),
    may_change: access.may_change(member, boat),
    may_rename: access.may_rename(db, member, id),
    may_confirm: access.may_confirm(member),
    may_move: access.may_move(db, member),
    may_hand_over: access.may_hand_over(member),
  }
}

spec fn has_details(boat: Boat, details: Details) -> Bool {
  boat.name == details.name
    and boat.sail_number == details.sail_number
    and boat.measurements == details.measurements
}

// A ballot shows when a boat's figures were entered, so members can see a last-minute edit.
spec fn is_stamped(boat: Boat, tx: Tx) -> Bool {
  boat.measured_at == tx.now
    and boat.measured_by_id == tx.user_id
    and (boat.confirmation is not none) == (tx.role >= Role.measurer.rank)
}

// A measurer's own figures need no further confirming.
fn confirmation_by(member: Member, now: Moment) -> Confirmation? {
  if access.may_confirm(member) { Confirmation { measurer_id: member.id, at: now } } else { none }
}

// Returns the new boat's id.
export mutation register(edit db: State, edit tx: Tx, class_id: Text, details: Details) -> Text {
  claim succeeds
    == (old tx.role >= Role.member.rank
      and (old db).has_class(class_id)
      and (old tx.role >= Role.measurer.rank or (old db).boats_owned(old tx.user_id) < 100))
  claim if succeeds {
    db.boats.row(result) is some(saved)
      and saved.class_id == class_id
      and has_details(saved, details)
      and is_stamped(saved, tx)
  }

  member = access.acting_member(tx)
  access.check_may_register(db, member)
  _ = access.class(db, member, class_id)
  Details { name, sail_number, measurements } = details
  id = tx.new_id()
  db.boats.insert(id, Boat {
    owner_id: member.id,
    name,
    sail_number,
    measurements,
    measured_at: tx.now,
    measured_by_id: member.id,
    confirmation: confirmation_by(member, tx.now),
    class_id,
  })

  id
}

// An open ballot has its own copy of the boat, which this doesn't touch.
export mutation update(edit db: State, edit tx: Tx, id: Text, change: Edit<Details>) -> Details {
  claim if succeeds {
    (old db).boats.row(id) is some(was)
      and db.boats.row(id) is some(saved)
      and has_details(saved, result)
      and if saved.measurements == was.measurements {
        (saved.measured_at, saved.measured_by_id) == (was.measured_at, was.measured_by_id)
          and saved.confirmation == was.confirmation
      } else {
        is_stamped(saved, tx)
      }
  }

  claim if succeeds { db.boats.differs_only_at(old db.boats, id) }

  member = access.acting_member(tx)
  var boat = access.boat_to_change(db, member, id)
  typed = change.over(details_of(boat))
  is_renamed = typed.name != boat.name or typed.sail_number != boat.sail_number
  if is_renamed and not access.may_rename(db, member, id) {
    fail calls.forbidden(
      "Only a measurer can change the name or sail number of a boat that holds an exemption, or is at stake on an open ballot."
    )
  }

  if typed.measurements != boat.measurements {
    boat = Boat {
      ..boat,
      measurements: typed.measurements,
      measured_at: tx.now,
      measured_by_id: member.id,
      confirmation: confirmation_by(member, tx.now),
    }
  }

  // Stet's form quotes a new name to anyone else who is editing her, and doesn't isolate it.
  if is_renamed {
    boat.name = BoatName.of(without_controls(typed.name))
      else fail calls.invalid("Enter a name of up to 60 characters.")
    boat.sail_number = SailNumber.of(without_controls(typed.sail_number))
      else panic("dropping characters makes it no longer")
  }

  db.boats.put(id, boat)
  details_of(boat)
}

// What a measurer was shown. The time tells apart figures that have been changed and changed back.
pub data Figures { measurements: Measurements, measured_at: Moment }

export mutation confirm(edit db: State, edit tx: Tx, id: Text, seen: Seen<Figures>) {
  claim succeeds
    == (old tx.role >= Role.measurer.rank
      and (old db).boats.row(id) is some(boat)
      and boat.measurements == seen.value.measurements
      and boat.measured_at == seen.value.measured_at)
  claim if succeeds {
    (old db).boats.row(id) is some(was)
      and db.boats.row(id)
        == Boat { ..was, confirmation: Confirmation { measurer_id: tx.user_id, at: tx.now } }
      and db.boats.differs_only_at(old db.boats, id)
  }

  member = access.acting_member(tx)
  boat = access.boat_to_confirm(db, member, id)
  seen.check_unchanged(
    Figures { measurements: boat.measurements, measured_at: boat.measured_at },
    message: "Her figures have just changed. Check them, and confirm them again.",
  )

  db.boats.put(id, Boat { ..boat, confirmation: confirmation_by(member, tx.now) })
}

export mutation remove(edit db: State, edit tx: Tx, id: Text, seen: Seen<Details>) {
  claim succeeds
    == (old tx.role >= Role.member.rank
      and (old db).boats.row(id) is some(boat)
      and (boat.owner_id == old tx.user_id or old tx.role >= Role.measurer.rank)
      and has_details(boat, seen.value))
  claim if succeeds {
    db.boats.row(id) is none and db.boats.differs_only_at(old db.boats, id)
  }

  seen.check_unchanged(details_of(access.boat_to_change(db, access.acting_member(tx), id)))
  db.boats.remove(id)
}
