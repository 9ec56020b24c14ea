// Who may see and do what. Queries and mutations get their rows from these functions, and don't
// test the user themselves.

import calls
import server/backend { Now, Staff, Tx, User }
import server/members
import ../share/count { Choice }
import ../share/rulebook { Rulebook }
import ./roles { Role }
import ./state { Ballot, Boat, BoatClass, OpenBallot, State }

// Someone who has been let in. Only this module can make one, so whatever takes a Member is closed
// to strangers.
pub check Member { pub readonly id: Text, rank: Int }

pub fn member(user: User) -> Member { admitted(user.id, user.role) }

// A mutation asks its transaction who is acting, since that's whom `State.rules` judges.
pub fn acting_member(tx: Tx) -> Member { admitted(tx.user_id, tx.role) }

fn admitted(id: Str, rank: Int) -> Member {
  claim succeeds == (rank >= Role.member.rank)

  if rank < Role.member.rank {
    fail calls.forbidden("You've joined. Now the secretary or the measurer has to let you in.")
  }

  Member { id, rank }
}

// Whether someone could vote today, or be handed a boat.
pub fn is_active(person: members.Member) -> Bool {
  person.role >= Role.member.rank and not person.disabled and not person.invited
}

// ## Accounts

// Stet itself refuses anyone else an export that takes `Staff`.
pub fn is_staff(user: User) -> Bool { user.role >= Role.secretary.rank }

// This decides what People offers. Stet's `members.as_staff` refuses the rest, by the same rule.
pub fn may_change_account(staff: Staff, person: members.Member) -> Bool {
  person.role < staff.role
    or (person.role == staff.role and staff.role >= Role.measurer.rank and person.id != staff.id)
}

pub fn check_may_invite(staff: Staff, role: Role) {
  roles.check_at_least(staff.role, role.invited_by())
}

pub fn check_may_give_roles(staff: Staff) { roles.check_at_least(staff.role, :measurer) }

// ## Classes

// Every class, by id.
pub fn classes(db: State, _member: Member) -> Map<Text, BoatClass> { db.classes.by_id }

// A screen may still show one that has been removed.
pub fn class(db: State, _member: Member, id: Str) -> BoatClass {
  db.classes.by_id.get(id) else fail calls.invalid("That class has been removed.")
}

pub fn may_manage_classes(member: Member) -> Bool { member.rank >= Role.measurer.rank }

pub fn check_may_manage_classes(member: Member) {
  if not may_manage_classes(member) {
    fail calls.forbidden("Only a measurer can change the classes, or move a boat to another.")
  }
}

// With only one class, there's nowhere to move a boat to.
pub fn may_move(db: State, member: Member) -> Bool {
  may_manage_classes(member) and db.classes.by_id.size > 1
}

pub fn class_to_change(db: State, member: Member, id: Str) -> BoatClass {
  check_may_manage_classes(member)
  class(db, member, id)
}

// ## Boats

// Every boat, by id.
pub fn fleet(db: State, _member: Member) -> Map<Text, Boat> { db.fleet() }

pub fn fleet_of(db: State, _member: Member, class_id: Str) -> Map<Text, Boat> {
  db.fleet_of(class_id)
}

pub fn boat(db: State, _member: Member, id: Str) -> Boat {
  db.boats.get(id) else fail calls.not_found("That boat isn't on the register.")
}

const most_boats = 100

pub fn check_may_register(db: State, member: Member) {
  if member.rank < Role.measurer.rank and db.boats_owned(member.id) >= most_boats {
    fail calls.forbidden("You can't register a boat while you own {most_boats} or more.")
  }
}

pub fn may_change(member: Member, found: Boat) -> Bool {
  found.owner_id == member.id or member.rank >= Role.measurer.rank
}

pub fn boat_to_change(db: State, member: Member, id: Str) -> Boat {
  found = boat(db, member, id)
  if not may_change(member, found) {
    fail calls.forbidden("Only her owner or the measurer can change a boat.")
  }

  found
}

// An exemption goes with a boat's entry, so typing another boat over it would hand it to her.
pub fn may_rename(db: State, member: Member, id: Str) -> Bool {
  member.rank >= Role.measurer.rank or not db.is_exempt_or_at_stake(id)
}

pub fn may_confirm(member: Member) -> Bool { member.rank >= Role.measurer.rank }

pub fn boat_to_confirm(db: State, member: Member, id: Str) -> Boat {
  if not may_confirm(member) {
    fail calls.forbidden("Only a measurer can confirm a boat's figures.")
  }

  boat(db, member, id)
}

pub fn may_hand_over(member: Member) -> Bool { member.rank >= Role.measurer.rank }

pub fn check_may_hand_over(member: Member) {
  if not may_hand_over(member) {
    fail calls.forbidden("Only a measurer can hand a boat over.")
  }
}

// ## Limits and ballots

pub fn rulebook(db: State, _member: Member, class_id: Str) -> Rulebook { db.rulebook(class_id) }

// In the order that they opened.
pub fn open_ballots(db: State, _member: Member) -> List<OpenBallot> { db.open_ballots().values() }

// The numbers of the ballots that have ended, in order.
pub fn ended_ballots(db: State, _member: Member) -> List<Int> {
  db.ballots.all_with_key(it => it.stage, "ended").keys()
}

// Looks at a ballot that's known to exist, without copying its fleet.
pub fn read_ballot<T: Owned>(db: State, _member: Member, number: Int, look: fn(Ballot) -> T) -> T {
  db.ballots.read(number, look) else panic("a ballot is never removed")
}

pub fn ballot(db: State, _member: Member, number: Int) -> Ballot {
  db.ballots.get(number) else fail calls.not_found("There's no such ballot.")
}

const most_recent_ballots = 50

pub fn check_may_propose(db: State, member: Member, now: Now) {
  if member.rank < Role.measurer.rank
      and db.recent_ballots(member.id, now).size >= most_recent_ballots {
    fail calls.forbidden(
      "You've opened {most_recent_ballots} ballots in the last 24 hours, which is the most that's allowed. Try again later."
    )
  }
}

pub type BallotAction = vote | close | withdraw

// Says why `member` may not do `action`, or returns none if they may. The page is sent the same
// answers, so it only offers what the server would allow.
pub fn ballot_refusal(db: State, member: Member, number: Int, action: BallotAction) -> Str? {
  found = ballot(db, member, number)
  if found.status is not :open { return "This ballot has already ended." }
  match action {
    :close if member.rank < Role.measurer.rank => "Only the measurer can close a ballot."
    :withdraw if found.proposal.proposer_id != member.id =>
      "Only its proposer can withdraw a ballot."
    :withdraw if db.others_have_voted(number, member.id) => {
      "Someone else has voted, so this ballot can no longer be withdrawn."
    }
    else => none
  }
}

// Returns the ballot if `member` may do `action` to it.
pub fn ballot_for(db: State, member: Member, number: Int, action: BallotAction) -> Ballot {
  if ballot_refusal(db, member, number, action) is some(reason) { fail calls.forbidden(reason) }
  ballot(db, member, number)
}

// Members vote openly, so each of them may read every vote.
pub fn votes(db: State, _member: Member, number: Int) -> Map<Text, Choice> { db.votes_on(number) }
