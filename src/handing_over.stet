// Handing a boat that has been sold to her buyer.
import calls { Seen }
import extra/text_order
import server/backend { Tx, User }
import ../share/typed_text { isolated, without_controls }
import ./access
import ./account
import ./roles { Role }
import ./state { database, Boat, Handover, State }

// Two members can share a name, so each comes with their address.
pub data Buyer { key id: Text, name: Text, email: Text }

// Everyone who could be handed a boat, in alphabetical order.
export query buyers(user: User) -> List<Buyer> {
  claim if user.role < Role.measurer.rank { fails }

  access.check_may_hand_over(access.member(user))
  database.members()
    .list().items
    .filter(access.is_active)
    .map(person => Buyer {
      id: person.id,
      name: account.name_of(database.state(), person.id),
      email: isolated(person.name),
    })
    .sorted_by(buyer => (text_order.sort_key(without_controls(buyer.name)), buyer.email[..]))
}

spec fn may_take_her(tx: Tx, buyer_id: Text) -> Bool {
  tx.members.get(buyer_id) is some(buyer)
    and buyer.role >= Role.member.rank
    and not buyer.invited
    and not buyer.disabled
}

export mutation hand_over(
  edit db: State,
  edit tx: Tx,
  id: Text,
  seen_owner_id: Seen<Text>,
  buyer_id: Text,
) {
  claim succeeds
    == (old tx.role >= Role.measurer.rank
      and (old db).boats.row(id)?.owner_id == seen_owner_id.value
      and buyer_id != seen_owner_id.value
      and may_take_her(old tx, buyer_id))

  // She goes to the member who was picked, and no other boat changes.
  claim if succeeds {
    db.boats.row(id)?.owner_id == buyer_id and db.boats.differs_only_at(old db.boats, id)
  }

  // No boat is put out or let back in by it.
  claim every boat_id: Text { db.may_race(boat_id) == (old db).may_race(boat_id) }

  // Every limit and exemption stays, and so does all that a ballot is counted from. If an open
  // ballot went by the buyer, a measurer who had seen its votes could choose whether it exempts.
  claim identical(db.classes, old db.classes)
  claim identical(db.ballots, old db.ballots) and identical(db.votes, old db.votes)

  member = access.acting_member(tx)
  access.check_may_hand_over(member)
  boat = access.boat(db, member, id)
  owner = account.name_of(db, boat.owner_id)
  seen_owner_id.check_unchanged(
    boat.owner_id,
    message: "She has just changed hands, and is now owned by {owner}. Check that, and try again.",
  )

  if buyer_id == boat.owner_id { fail calls.invalid("She's already owned by {owner}.") }
  buyer = tx.members.get(buyer_id) else fail calls.invalid("That account has been removed.")
  if not access.is_active(buyer) {
    why = if buyer.disabled { "has been disabled" } else { "isn't a member yet" }
    fail calls.invalid("{account.name_of(db, buyer_id)} {why}, so she can't be handed to them.")
  }

  handover = Handover { seller_id: boat.owner_id, measurer_id: member.id, at: tx.now }
  db.boats.put(id, Boat { ..boat, owner_id: buyer_id, handover })
}
