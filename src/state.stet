// What the server saves. Rows are held in memory, and each change is synced to a log on disk before
// the reply is sent. This module's other parts are in state/, and share these imports.
part state/checks, state/lookups, state/options

import unicode
import server/backend { Now }
import server/members
import server/private_rows { Private }
import server/saved_state
import server/store
import ../share/count { Choice, Count }
import ../share/limits { Limit }
import ../share/measurements { Measurements }
import ../share/rulebook { Rulebook }
import ./counting
import ./invariants
import ./roles { Role }
import ./rules

// A form shows the message that follows each `where`.
pub type UserName = Text
  where not it.is_blank() and it.char_count() <= 100, "Enter a name of up to 100 characters."

pub type BoatName = Text
  where not it.is_blank() and it.char_count() <= 60, "Enter a name of up to 60 characters."

pub type SailNumber = Text where it.char_count() <= 12, "Keep the sail number to 12 characters."

pub type ClassName = Text
  where not it.is_blank() and it.char_count() <= 40, "Enter a name of up to 40 characters."

pub data BoatClass { name: ClassName, rulebook: Rulebook = Rulebook {} }

// The class that a club starts with. All that was saved before there were classes belongs to it.
pub const general_id = "general"

// These aren't a table, since one can't start with a row in it.
pub data Classes { by_id: Map<Text, BoatClass> }

pub Classes is store.Row {
  version = 2
  fn upgrade(take old: Rulebook) -> Classes { only_general(old) }
}

fn only_general(take rulebook: Rulebook) -> Classes {
  var by_id = Map<Text, BoatClass>()
  by_id[general_id] = BoatClass { name: "General", rulebook }
  Classes { by_id }
}

// A measurer's word for a boat's figures, given by entering them or by confirming them later.
pub data Confirmation { measurer_id: Text, at: Moment }

// `seller_id` is whose she was until then.
pub data Handover { seller_id: Text, measurer_id: Text, at: Moment }

pub data Boat {
  owner_id: Text,
  name: BoatName,
  sail_number: SailNumber,
  measurements: Measurements,
  measured_at: Moment,  // when those figures were entered
  measured_by_id: Text,
  confirmation: Confirmation? = none,  // It ends when the figures change.
  class_id: Text = general_id,
  moves: Int = 0,              // how many times she has been moved to another class
  handover: Handover? = none,  // only the latest
}

pub data BoatIndexes { owner: store.Index<Text> }

pub BoatIndexes is store.Indexes<Text, Boat> {
  fn add_keys(edit self, _id: Text, boat: Boat) { @owner.add(boat.owner_id) }
}

pub fn Boat.moved_to(self, class_id: Str) -> Boat { Boat { ..self, class_id, moves: @moves + 1 } }

// When her figures will have stood for a week, or none if a measurer has confirmed them.
pub fn Boat.fresh_until(self) -> Moment? {
  if @confirmation is none { @measured_at + 168h } else { none }
}

// The rules go by this, and the code that they check by `Rulebook.is_fresh_and_at_stake`.
pub fn Boat.is_fresh(self, now: Now) -> Bool {
  claim result
    == (@confirmation is none and now.micros() - @measured_at.micros() < 168 * 3_600_000_000)

  @fresh_until() is some(until) and now < until
}

pub type Reason = Text where it.char_count() <= 1_000, "Keep the reason to 1,000 characters."

// All that's fixed when a ballot opens. `fleet` is a copy of every boat in its class, by id, and
// `rulebook` is the one that was in force for the class. Boats can join those that it excluded at
// its opening, so `counting.newly_excluded_ids` gives the ones that it lists today.
pub data Proposal {
  proposer_id: Text,
  limit: Limit,
  reason: Reason,
  opened_at: Moment,
  fleet: Map<Text, Boat>,

  // A ballot that an earlier release opened may not have these.
  excluded_at_opening: Set<Text> = Set(),
  rulebook: Rulebook? = none,
  class_id: Text = general_id,
}

pub Proposal is store.Row { excluded_at_opening as "listed_ids" }

// `rulebook` is the one that the ballot was counted against, before its own limit went in.
pub data Closing { at: Moment, measurer_id: Text, rulebook: Rulebook, count: Count }

pub type Status = open | withdrawn | closed(Closing)

pub data Ballot { proposal: Proposal, status: Status }

// Ballots are never removed, and each has a copy of its fleet. So find them by these, and don't
// copy more than a few.
pub data BallotIndexes {
  stage: store.Index<Text>,  // "open" or "ended"
  class: store.Index<Text>,
  opening: store.Index<(Text, Moment)>,  // by whom, and when
}

pub BallotIndexes is store.Indexes<Int, Ballot> {
  fn add_keys(edit self, _number: Int, ballot: Ballot) {
    @stage.add(if ballot.status is :open { "open" } else { "ended" })
    @class.add(ballot.proposal.class_id)
    @opening.add((ballot.proposal.proposer_id, ballot.proposal.opened_at))
  }
}

pub type Boats = store.Table<Text, Boat, store.InMemory, BoatIndexes>

pub type State {
  // By user id. Show these to others, and not email addresses.
  pub names: store.Table<Text, UserName> = store.Table(),

  // Who last sent each invitation that hasn't been accepted, by the invitee's id. One that an
  // earlier release sent has no row.
  pub senders: store.Table<Text, Text> = store.Table(),
  pub boats: Boats = store.Table(),  // by id

  // By number, from 1.
  pub ballots: store.Table<Int, Ballot, store.InMemory, BallotIndexes> = store.Table(),

  // By ballot number and voter id. These would hurt most to leak outside the club.
  pub votes: store.Table<(Int, Text), Private<Choice>> = store.Table(),
  pub classes: Classes = only_general(Rulebook {}),
}

// The classes took the place of the club's one rulebook.
pub State is store.Tables { classes as "rulebook" }
