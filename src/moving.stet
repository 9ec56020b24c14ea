// Moving boats to another class.
import calls { Seen }
import server/backend { Tx }
import ../share/rulebook { Standing, standing_of }
import ./access { Member }
import ./roles { Role }
import ./state { Boats, State }

// How a boat would stand in her new class. `moves` tells if she has been moved since it was shown,
// even if she's been moved back.
pub data Prospect { moves: Int, standing: Standing }

// What the measurer was shown, by boat id.
pub data Move { class_id: Text, boats: Map<Text, Prospect> }

spec fn is_as_shown(db: State, move: Move) -> Bool {
  db.has_class(move.class_id) and every id, shown in move.boats {
    db.boats.row(id) is some(boat)
      and boat.class_id != move.class_id
      and boat.moves == shown.moves
      and standing_of(db.rulebook(move.class_id), id, boat.measurements) == shown.standing
  }
}

export mutation move(edit db: State, edit tx: Tx, seen: Seen<Move>) {
  claim succeeds == (old tx.role >= Role.measurer.rank and is_as_shown(old db, seen.value))

  // Those boats are moved, and no others.
  claim if succeeds {
    every id: Text {
      db.boats.row(id)?.class_id
        == if seen.value.boats.has(id) {
          some(seen.value.class_id)
        } else {
          (old db).boats.row(id)?.class_id
        }
    }
  }

  // Every exemption stays, and so does all that a ballot is counted from.
  claim identical(db.classes, old db.classes)
  claim identical(db.ballots, old db.ballots) and identical(db.votes, old db.votes)

  member = access.acting_member(tx)
  access.check_may_manage_classes(member)
  check_as_shown(db, member, seen)
  move_each(edit db.boats, seen.value)
}

fn move_each(edit boats: Boats, move: Move) {
  claim every id: Text {
    boats.row(id)
      == if move.boats.has(id) {
        (old boats).row(id)?.moved_to(move.class_id)
      } else {
        (old boats).row(id)
      }
  }

  for id, _ in move.boats {
    invariant every other: Text {
      boats.row(other)
        == if move.boats.has(other) and not _rest.has(other) {
          (old boats).row(other)?.moved_to(move.class_id)
        } else {
          (old boats).row(other)
        }
    }

    boat = boats.get(id) else panic("she has just been checked")
    boats.put(id, boat.moved_to(move.class_id))
  }
}

fn check_as_shown(db: State, member: Member, seen: Seen<Move>) {
  claim succeeds == is_as_shown(db, seen.value)

  class_id = seen.value.class_id
  (book, fleet) = (access.class(db, member, class_id).rulebook, access.fleet(db, member))
  unchanged = seen.value.boats.filter((id, shown) => {
    fleet.get(id) is some(boat)
      and boat.class_id != class_id
      and shown
        == Prospect { moves: boat.moves, standing: standing_of(book, id, boat.measurements) }
  })

  seen.check_unchanged(
    Move { class_id, boats: unchanged },
    message: "A boat has just been removed or moved, or would now stand otherwise. Nothing was moved, so check the list and try again.",
  )
}
