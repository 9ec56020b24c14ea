// The tests behind `State.rules`. Each looks at the State before and after one change, and says
// whether that change kept one rule. state/checks.stet runs them in this order, under these
// headings, and state.tests breaks each of them on purpose.
import server/backend { Tx }
import ./counting
import ./roles { Role }
import ./state { Boat, Confirmation, Handover, State }

// ## People

pub fn names_are_their_own(before: State, after: State, tx: Tx) -> Bool {
  tx.role >= Role.secretary.rank
    or after.names.all_changes(before.names, (id, _, _) => id == tx.user_id)
}

pub fn invitations_name_their_senders(before: State, after: State, tx: Tx) -> Bool {
  after.senders.all_new_values(before.senders, id => copy id, id => id == tx.user_id)
}

// A measurer can raise an invitation above what its sender could send, so that's only tested when
// the sender is given a role.
pub fn invitations_end_with_the_right_to_send_them(after: State, tx: Tx) -> Bool {
  after.senders.all().all(row => {
    invitee = tx.members.get(row.key()) else return true
    if not invitee.invited { return true }
    sender = tx.members.get(row.value()) else return false
    has_new_role = tx.members.new_roles().any(given => given.id == sender.id)
    least = if has_new_role and invitee.role != Role.member.rank {
      Role.measurer
    } else {
      Role.secretary
    }

    not sender.disabled and sender.role >= least.rank
  })
}

pub fn only_members_act(before: State, after: State, tx: Tx) -> Bool {
  tx.role >= Role.member.rank
    or (after.boats.all_changes(before.boats, (_, _, _) => false)
      and after.ballots.all_changes(before.ballots, (_, _, _) => false)
      and after.votes.all_changes(before.votes, (_, _, _) => false))
}

// ## Classes

pub fn only_measurers_change_classes(before: State, after: State, tx: Tx) -> Bool {
  tx.role >= Role.measurer.rank
    or (before.classes.by_id.all((id, class) => after.classes.by_id.get(id)?.name == class.name)
      and after.classes.by_id.all((id, _) => before.has_class(id)))
}

// ## Boats

pub fn boats_start_with_their_owners(before: State, after: State, tx: Tx) -> Bool {
  after.boats.all_changes(before.boats, (_, old_boat, new_boat) => {
    boat = new_boat else return true
    old_boat is not none or (boat.owner_id == tx.user_id and boat.handover is none)
  })
}

// A handover can take an owner past that.
pub fn members_register_up_to_100_boats(before: State, after: State, tx: Tx) -> Bool {
  tx.role >= Role.measurer.rank or after.boats.all_changes(before.boats, (_, old_boat, _) => {
    old_boat is not none or after.boats_owned(tx.user_id) <= 100
  })
}

// Each handover is recorded truly, and nothing else changes that record.
pub fn only_measurers_hand_boats_over(before: State, after: State, tx: Tx) -> Bool {
  after.boats.all_changes(before.boats, (_, old_boat, new_boat) => {
    (some(was), some(boat)) = (old_boat, new_boat) else return true
    if boat.owner_id == was.owner_id { return boat.handover == was.handover }
    tx.role >= Role.measurer.rank
      and boat.handover == Handover { seller_id: was.owner_id, measurer_id: tx.user_id, at: tx.now }
      and Boat { ..boat, owner_id: was.owner_id, handover: was.handover } == was
  })
}

pub fn boats_go_to_members(before: State, after: State, tx: Tx) -> Bool {
  after.boats.all_changes(before.boats, (_, old_boat, new_boat) => {
    (some(was), some(boat)) = (old_boat, new_boat) else return true
    if boat.owner_id == was.owner_id { return true }
    buyer = tx.members.get(boat.owner_id) else return false
    buyer.role >= Role.member.rank and not buyer.invited and not buyer.disabled
  })
}

pub fn boats_change_by_owner_or_measurer(before: State, after: State, tx: Tx) -> Bool {
  tx.role >= Role.measurer.rank
    or after.boats.all_old_rows(before.boats, boat => boat.owner_id == tx.user_id)
}

// Nor can anyone carry a confirmation over to other figures.
pub fn only_measurers_confirm(before: State, after: State, tx: Tx) -> Bool {
  after.boats.all_changes(before.boats, (_, old_boat, new_boat) => {
    boat = new_boat else return true
    given = boat.confirmation else return true
    is_kept =
      old_boat is some(was) and was.confirmation == given and was.measurements == boat.measurements

    is_kept
      or (tx.role >= Role.measurer.rank
        and given == Confirmation { measurer_id: tx.user_id, at: tx.now })
  })
}

pub fn figures_keep_their_dates(before: State, after: State, tx: Tx) -> Bool {
  after.boats.all_changes(before.boats, (_, old_boat, new_boat) => {
    boat = new_boat else return true
    if old_boat is some(was) and was.measurements == boat.measurements {
      boat.measured_at == was.measured_at
    } else {
      boat.measured_at == tx.now
    }
  })
}

pub fn protected_boats_keep_their_names(before: State, after: State, tx: Tx) -> Bool {
  tx.role >= Role.measurer.rank
    or after.boats.all_changes(before.boats, (id, old_boat, new_boat) => {
      (some(was), some(boat)) = (old_boat, new_boat) else return true
      (boat.name == was.name and boat.sail_number == was.sail_number)
        or not before.is_exempt_or_at_stake(id)
    })
}

pub fn only_measurers_move_boats(before: State, after: State, tx: Tx) -> Bool {
  after.boats.all_changes(before.boats, (_, old_boat, new_boat) => {
    boat = new_boat else return true
    was = old_boat else return boat.moves == 0
    if boat.class_id == was.class_id { return boat.moves == was.moves }
    tx.role >= Role.measurer.rank
      and boat.moves > was.moves
      and Boat { ..boat, class_id: was.class_id, moves: was.moves } == was
  })
}

// Exemptions go by boat id, and outlast a boat that's removed. So a new boat with her id would race
// on her exemptions, or be given one by a ballot that froze her.
pub fn new_boats_have_new_ids(before: State, after: State) -> Bool {
  after.boats.all_changes(before.boats, (id, old_boat, _) => {
    old_boat is not none or not is_on_record(before, id)
  })
}

fn is_on_record(state: State, boat_id: Str) -> Bool {
  for row in state.ballots.all() {
    if row.read(ballot => ballot.proposal.fleet.has(boat_id)) { return true }
  }

  state.holds_exemption(boat_id)
}

// ## Opening a ballot

pub fn ballots_open_on_the_real_fleet(before: State, after: State, tx: Tx) -> Bool {
  after.ballots.all_changes(before.ballots, (_, old_ballot, new_ballot) => {
    if old_ballot is not none { return true }
    ballot = new_ballot else return true
    proposal = ballot.proposal
    book = before.rulebook(proposal.class_id)
    ballot.status is :open
      and proposal.proposer_id == tx.user_id
      and proposal.fleet == before.fleet_of(proposal.class_id)
      and proposal.rulebook == book
      and proposal.excluded_at_opening
        == counting.excluded_ids(book, proposal.limit, proposal.fleet)
  })
}

pub fn ballots_open_on_settled_figures(before: State, after: State, tx: Tx) -> Bool {
  after.ballots.all_changes(before.ballots, (_, old_ballot, new_ballot) => {
    if old_ballot is not none { return true }
    proposal = new_ballot?.proposal else return true
    book = before.rulebook(proposal.class_id)
    proposal.fleet.all((id, boat) => {
      not (boat.is_fresh(tx.now) and counting.is_at_stake(book, proposal, id))
    })
  })
}

// A ballot that was backdated would be left out of that count.
pub fn members_open_up_to_50_ballots_a_day(before: State, after: State, tx: Tx) -> Bool {
  tx.role >= Role.measurer.rank
    or after.ballots.all_changes(before.ballots, (_, old_ballot, new_ballot) => {
      old_ballot is not none
        or (new_ballot?.proposal.opened_at == tx.now
          and before.recent_ballots(tx.user_id, tx.now).size < 50)
    })
}

pub fn proposals_are_frozen(before: State, after: State) -> Bool {
  after.ballots.all_changes(before.ballots, (_, old_ballot, new_ballot) => {
    earlier = old_ballot else return true
    new_ballot?.proposal == earlier.proposal
  })
}

// ## Votes

// A vote's key has its voter's id, so there's no room for a second.
pub fn votes_are_their_own(before: State, after: State, tx: Tx) -> Bool {
  after.votes.all_changes(before.votes, (key, _, vote) => {
    key.1 == tx.user_id and vote?.owner == tx.user_id
  })
}

pub fn votes_come_in_time(before: State, after: State) -> Bool {
  after.votes.all_changes(before.votes, (key, _, _) => {
    after.ballots.get(key.0) is some(ballot) and ballot.status is :open
  })
}

// ## Results

pub fn ballots_end_once_by_the_right_person(before: State, after: State, tx: Tx) -> Bool {
  after.ballots.all_changes(before.ballots, (number, old_ballot, new_ballot) => {
    earlier = old_ballot else return true
    if earlier.status is not :open { return false }
    match new_ballot?.status {
      some(:closed(closing)) => tx.role >= Role.measurer.rank and closing.measurer_id == tx.user_id
      some(:withdrawn) => {
        earlier.proposal.proposer_id == tx.user_id
          and not before.others_have_voted(number, tx.user_id)
      }
      some(:open) | none => true
    }
  })
}

pub fn results_follow_the_votes(before: State, after: State) -> Bool {
  after.ballots.all_changes(before.ballots, (number, _, new_ballot) => {
    ballot = new_ballot else return true
    :closed(closing) = ballot.status else return true
    book = before.rulebook(ballot.proposal.class_id)
    count = counting.count(book, ballot.proposal, before.votes_on(number))
    closing.count == count
      and closing.rulebook == book
      and after.rulebook(ballot.proposal.class_id)
        == counting.enact(book, number, ballot.proposal, count)
  })
}

// If one of a class's ballots does close, the rule above says exactly what its rulebook becomes.
pub fn rulebooks_change_by_their_own_ballots(before: State, after: State) -> Bool {
  after.classes.by_id.all((id, class) => {
    class.rulebook == before.rulebook(id) or closes_a_ballot_in(before, after, id)
  })
}

fn closes_a_ballot_in(before: State, after: State, class_id: Str) -> Bool {
  not after.ballots.all_changes(before.ballots, (_, _, new_ballot) => {
    ballot = new_ballot else return true
    ballot.proposal.class_id != class_id or ballot.status is not :closed(_)
  })
}

// Limits and exemptions only change with a ballot. So a move or a handover leaves them and every
// count as they are, and a ballot can't reach another class by moving or editing its boats.
pub fn boats_and_ballots_change_apart(before: State, after: State) -> Bool {
  after.boats.all_changes(before.boats, (_, _, _) => false)
    or (after.ballots.all_changes(before.ballots, (_, _, _) => false)
      and after.votes.all_changes(before.votes, (_, _, _) => false))
}
