// Moving boats to another class.
import calls { Seen }
import server/backend { Tx }
import ../share/rulebook { Standing, standing_of }
import ./access
import ./roles { Role }
import ./state { State }

// How a boat would stand in her new class. `moves` tells if she has been moved since it was shown,
// even if she's been moved back.
pub data Prospect { moves: Int, standing: Standing }

// What the measurer was shown, by boat id.
pub data Move { class_id: Text, boats: Map<Text, Prospect> }

spec fn is_as_shown(db: State, move: Move) -> Bool {
  db.has_class(move.class_id) and every id, shown in move.boats {
    db.boats.row(id) is some(boat)
      and boat.class_id != move.class_id
      and boat.moves == shown.moves
      and standing_of(db.rulebook(move.class_id), id, boat.measurements) == shown.standing
  }
}

export mutation move(edit db: State, edit tx: Tx, seen: Seen<Move>) {
  claim succeeds == (old tx.role >= Role.measurer.rank and is_as_shown(old db, seen.value))

  // Those boats are moved, and no others.
  claim if succeeds {
    every id: Text {
      db.boats.row(id)?.class_id
        == if seen.value.boats.has(id) {
          some(seen.value.class_id)
        } else {
          (old db).boats.row(id)?.class_id
        }
    }
  }

  // Every exemption stays, and so does all that a ballot is counted from.
  claim identical(db.classes, old db.classes)
  claim identical(db.ballots, old db.ballots) and identical(db.votes, old db.votes)

  (member, class_id) = (access.acting_member(tx), seen.value.class_id)
  book = access.class_to_change(db, member, class_id).rulebook
  boats = access.fleet(db, member)
    .filter((id, boat) => seen.value.boats.has(id) and boat.class_id != class_id)

  var prospects = Map<Text, Prospect>()
  for id, boat in boats {
    prospects[id] = Prospect {
      moves: boat.moves,
      standing: standing_of(book, id, boat.measurements),
    }
  }

  seen.check_unchanged(
    Move { class_id, boats: prospects },
    message: "A boat has just been removed or moved, or would now stand otherwise. Nothing was moved, so check the list and try again.",
  )

  for id, boat in boats { db.boats.put(id, boat.moved_to(class_id)) }
}
