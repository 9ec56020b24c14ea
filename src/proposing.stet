// Proposing a limit, which opens a ballot on it.
import calls { Seen }
import server/backend { Now, Tx, User }
import ../share/limits { Limit }
import ../share/typed_text { isolated }
import ./access
import ./counting
import ./roles { Role }
import ./state { Ballot, OpenBallot, Proposal, State }

pub type Reason = state.Reason

// A limit for a class, and the ids of the boats that its proposer was shown it would newly exclude.
pub data Preview { class_id: Text, limit: Limit, excluded_ids: Set<Text> }

spec fn may_open(db: State, preview: Preview, now: Now) -> Bool {
  (book, fleet) = (db.rulebook(preview.class_id), db.fleet_of(preview.class_id))
  db.has_class(preview.class_id)
    and book.objection_to(preview.limit) is none
    and (every number: Int {
      if db.ballot_if_open(number) is some(open) {
        open.class_id != preview.class_id or open.limit.measure != preview.limit.measure
      }
    })
    and (every id, boat in fleet {
      not (boat.is_fresh(now) and book.newly_bars(preview.limit, id, boat.measurements))
    })
    and preview.excluded_ids == counting.excluded_ids(book, preview.limit, fleet)
}

// Returns the ballot's number.
export mutation propose(edit db: State, edit tx: Tx, seen: Seen<Preview>, reason: Reason) -> Int {
  claim succeeds
    == (old tx.role >= Role.member.rank
      and (old tx.role >= Role.measurer.rank
        or (old db).recent_ballots(old tx.user_id, old tx.now).size < 50)
      and may_open(old db, seen.value, old tx.now))

  // The ballot is on the class and limit that were sent, and lists the boats that its proposer was
  // shown.
  claim if succeeds {
    db.ballots.row(result) is some(opened)
      and opened.proposal.class_id == seen.value.class_id
      and opened.proposal.limit == seen.value.limit
      and opened.proposal.excluded_at_opening == seen.value.excluded_ids
      and opened.proposal.reason == reason
      and opened.proposal.opened_at == tx.now
  }

  member = access.acting_member(tx)
  access.check_may_propose(db, member, tx.now)
  (class_id, limit) = (seen.value.class_id, seen.value.limit)
  (book, fleet) =
    (access.class(db, member, class_id).rulebook, access.fleet_of(db, member, class_id))
  if book.objection_to(limit) is some(objection) { fail calls.invalid(objection) }

  // Two ballots on one measurement could overturn or contradict each other.
  if access.open_ballots(db, member)
        .first_where(it => it.class_id == class_id and it.limit.measure == limit.measure)
      is some(rival) {
    fail calls.invalid(
      "Ballot {rival.number} on {limit.measure.noun} is open, and has to end first."
    )
  }

  // The proposer picks the moment of the freeze, so they could otherwise edit a boat to suit it.
  fresh = fleet.filter((id, boat) => {
    book.is_fresh_and_at_stake(limit, id, boat.measurements, boat.fresh_until(), tx.now)
  })

  if fresh.size > 0 {
    fail calls.invalid(too_fresh(isolated(fresh.values()[0].name), fresh.size - 1))
  }

  excluded_ids = counting.excluded_ids(book, limit, fleet)
  seen.check_unchanged(
    Preview { class_id, limit, excluded_ids },
    message: "The boats that would be out have just changed. Check the list, and try again.",
  )

  number = db.ballots.size() + 1
  proposal = Proposal {
    proposer_id: member.id,
    limit,
    reason,
    opened_at: tx.now,
    fleet,
    excluded_at_opening: excluded_ids,
    rulebook: book,
    class_id,
  }

  db.ballots.insert(number, Ballot { proposal, status: :open })
  number
}

fn too_fresh(name: Str, others: Int) -> Text {
  subject = if others == 0 { "{name} has" } else { "{name} and {others} more have" }
  "{subject} fresh figures, which have to stand for a week unless a measurer confirms them."
}

// The page tells which figures are fresh by this, since a device's own clock may be wrong. It takes
// no `db`, so it's run again every few seconds, and not just after a save.
export query time(user: User, now: Now) -> Moment {
  claim if user.role < Role.member.rank { fails }

  _ = access.member(user)
  now
}

export query open_ballots(user: User, db: State) -> List<OpenBallot> {
  access.open_ballots(db, access.member(user))
}
