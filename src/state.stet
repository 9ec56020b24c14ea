// What the server saves, and the rules that it follows. Rows are held in memory, and each change is
// synced to a log on disk before the reply is sent.
import unicode
import server/backend { Now }
import server/members
import server/private_rows { Private }
import server/saved_state
import server/store
import ../share/count { Choice, Count }
import ../share/limits { Limit }
import ../share/measurements { Measurements }
import ../share/rulebook { Rulebook }
import ./counting
import ./invariants
import ./roles { Role }
import ./rules

// A form shows the message that follows each `where`.
pub type UserName = Text
  where not it.is_blank() and it.char_count() <= 100, "Enter a name of up to 100 characters."

pub type BoatName = Text
  where not it.is_blank() and it.char_count() <= 60, "Enter a name of up to 60 characters."

pub type SailNumber = Text where it.char_count() <= 12, "Keep the sail number to 12 characters."

pub type ClassName = Text
  where not it.is_blank() and it.char_count() <= 40, "Enter a name of up to 40 characters."

pub data BoatClass { name: ClassName, rulebook: Rulebook = Rulebook {} }

// The class that a club starts with. All that was saved before there were classes belongs to it.
pub const general_id = "general"

// These aren't a table, since one can't start with a row in it.
pub data Classes { by_id: Map<Text, BoatClass> }

pub Classes is store.Row {
  version = 2
  fn upgrade(take old: Rulebook) -> Classes { only_general(old) }
}

fn only_general(take rulebook: Rulebook) -> Classes {
  var by_id = Map<Text, BoatClass>()
  by_id[general_id] = BoatClass { name: "General", rulebook }
  Classes { by_id }
}

// A measurer's word for a boat's figures, given by entering them or by confirming them later.
pub data Confirmation { measurer_id: Text, at: Moment }

// `seller_id` is whose she was until then.
pub data Handover { seller_id: Text, measurer_id: Text, at: Moment }

pub data Boat {
  owner_id: Text,
  name: BoatName,
  sail_number: SailNumber,
  measurements: Measurements,
  measured_at: Moment,  // when those figures were entered
  measured_by_id: Text,
  confirmation: Confirmation? = none,  // It ends when the figures change.
  class_id: Text = general_id,
  moves: Int = 0,              // how many times she has been moved to another class
  handover: Handover? = none,  // only the latest
}

pub data BoatIndexes { owner: store.Index<Text> }

pub BoatIndexes is store.Indexes<Text, Boat> {
  fn add_keys(edit self, _id: Text, boat: Boat) { @owner.add(boat.owner_id) }
}

pub fn Boat.moved_to(self, class_id: Str) -> Boat { Boat { ..self, class_id, moves: @moves + 1 } }

// When her figures will have stood for a week, or none if a measurer has confirmed them.
pub fn Boat.fresh_until(self) -> Moment? {
  if @confirmation is none { @measured_at + 168h } else { none }
}

// The rules go by this, and the code that they check by `Rulebook.is_fresh_and_at_stake`.
pub fn Boat.is_fresh(self, now: Now) -> Bool {
  claim result
    == (@confirmation is none and now.micros() - @measured_at.micros() < 168 * 3_600_000_000)

  @fresh_until() is some(until) and now < until
}

pub type Reason = Text where it.char_count() <= 1_000, "Keep the reason to 1,000 characters."

// All that's fixed when a ballot opens. `fleet` is a copy of every boat in its class, by id, and
// `rulebook` is the one that was in force for the class. Boats can join those that it excluded at
// its opening, so `counting.newly_excluded_ids` gives the ones that it lists today.
pub data Proposal {
  proposer_id: Text,
  limit: Limit,
  reason: Reason,
  opened_at: Moment,
  fleet: Map<Text, Boat>,

  // A ballot that an earlier release opened may not have these.
  excluded_at_opening: Set<Text> = Set(),
  rulebook: Rulebook? = none,
  class_id: Text = general_id,
}

pub Proposal is store.Row { excluded_at_opening as "listed_ids" }

// `rulebook` is the one that the ballot was counted against, before its own limit went in.
pub data Closing { at: Moment, measurer_id: Text, rulebook: Rulebook, count: Count }

pub type Status = open | withdrawn | closed(Closing)

pub data Ballot { proposal: Proposal, status: Status }

// Ballots are never removed, and each has a copy of its fleet. So find them by these, and don't
// copy more than a few.
pub data BallotIndexes {
  stage: store.Index<Text>,  // "open" or "ended"
  class: store.Index<Text>,
  opening: store.Index<(Text, Moment)>,  // by whom, and when
}

pub BallotIndexes is store.Indexes<Int, Ballot> {
  fn add_keys(edit self, _number: Int, ballot: Ballot) {
    @stage.add(if ballot.status is :open { "open" } else { "ended" })
    @class.add(ballot.proposal.class_id)
    @opening.add((ballot.proposal.proposer_id, ballot.proposal.opened_at))
  }
}

pub type Boats = store.Table<Text, Boat, store.InMemory, BoatIndexes>

pub type State {
  // By user id. Show these to others, and not email addresses.
  pub names: store.Table<Text, UserName> = store.Table(),

  // Who last sent each invitation that hasn't been accepted, by the invitee's id. One that an
  // earlier release sent has no row.
  pub senders: store.Table<Text, Text> = store.Table(),
  pub boats: Boats = store.Table(),  // by id

  // By number, from 1.
  pub ballots: store.Table<Int, Ballot, store.InMemory, BallotIndexes> = store.Table(),

  // By ballot number and voter id. These would hurt most to leak outside the club.
  pub votes: store.Table<(Int, Text), Private<Choice>> = store.Table(),
  pub classes: Classes = only_general(Rulebook {}),
}

pub fn State.has_class(self, class_id: Str) -> Bool { @classes.by_id.has(class_id) }

// Two classes' names have to differ in more than case and outer spaces.
pub fn State.is_name_taken(self, name: Str, except_id: Str) -> Bool {
  key = unicode.name_key(name)
  @classes.by_id.any((id, class) => id != except_id and unicode.name_key(class.name) == key)
}

pub fn State.has_boats_in(self, class_id: Str) -> Bool {
  claim result == any id: Text { @boats.row(id)?.class_id == class_id }

  for row in @boats.all() {
    if row.read(boat => boat.class_id == class_id) { return true }
  }

  false
}

// Whether it's open, closed or withdrawn.
pub fn State.has_ballot_in(self, class_id: Str) -> Bool {
  claim result == any number: Int { @ballots.row(number)?.proposal.class_id == class_id }

  @ballots.count_by(it => it.class, class_id) > 0
}

// In all the classes together.
pub fn State.boats_owned(self, member_id: Str) -> Int {
  claim result
    == min(@boats.contents().filter((_, boat) => boat.owner_id == member_id).size(), 1 << 50)

  @boats.count_by(it => it.owner, member_id)
}

// The ballots that a member has opened and that are under 24 hours old, however they ended.
pub fn State.recent_ballots(self, member_id: Str, now: Now) -> Set<Int> {
  claim every number: Int {
    result.has(number)
      == (@ballots.row(number)?.proposal is some(proposal)
        and proposal.proposer_id == member_id
        and proposal.opened_at > now - 24h)
  }

  Set.of(@ballots.all_by(it => it.opening).after((member_id, now - 24h)).through(member_id).keys())
}

const no_limits = Rulebook {}

// A class has no limits before it's added, or after it's removed.
pub fn State.rulebook(self, class_id: Str) -> read Rulebook {
  if @classes.by_id.get(class_id) is some(class) { class.rulebook } else { no_limits }
}

pub spec fn State.may_race(self, boat_id: Text) -> Bool {
  @boats.row(boat_id) is some(boat)
    and @rulebook(boat.class_id).may_race(boat_id, boat.measurements)
}

// In any class, whether or not she's in it now.
pub fn State.holds_exemption(self, boat_id: Str) -> Bool {
  @classes.by_id.any((_, class) => class.rulebook.holds_exemption(boat_id))
}

// Every boat as she is now, by id.
pub fn State.fleet(self) -> Map<Text, Boat> {
  claim every id: Text { result.get(id) == @boats.row(id) }

  @boats.all().to_map()
}

pub fn State.fleet_of(self, class_id: Str) -> Map<Text, Boat> {
  claim every id: Text {
    result.get(id) == if @boats.row(id)?.class_id == class_id { @boats.row(id) } else { none }
  }

  @fleet().filter((_, boat) => boat.class_id == class_id)
}

// One ballot's votes, by voter id. A claim in main.stet limits who may call this.
pub fn State.votes_on(self, number: Int) -> Map<Text, Choice> {
  claim every voter_id: Text { result.get(voter_id) == @vote_of(number, voter_id) }

  var votes = Map<Text, Choice>()
  for row in @votes.all().under(number) {
    invariant every voter_id: Text {
      votes.get(voter_id)
        == if _rest.rows_left().has((number, voter_id)) { none } else { @vote_of(number, voter_id) }
    }

    vote = row.value()
    votes[row.key().1] = vote.read(private_rows.read_as(vote.owner)) else never
  }

  votes
}

// The choice that's saved for one member on one ballot.
pub spec fn State.vote_of(self, number: Int, voter_id: Text) -> Choice? {
  vote = try @votes.row((number, voter_id))
  vote.read(private_rows.read_as(vote.owner))
}

pub fn State.others_have_voted(self, number: Int, member_id: Str) -> Bool {
  claim result == any voter_id: Text { voter_id != member_id and @votes.has((number, voter_id)) }

  own_votes = if @votes.has((number, member_id)) { 1 } else { 0 }
  @votes.count_under(number) > own_votes
}

// What an open ballot proposes, without its fleet. This isn't saved.
pub data OpenBallot { number: Int, class_id: Text, limit: Limit }

fn if_open(number: Int, ballot: Ballot) -> OpenBallot? {
  if ballot.status is not :open { return none }
  OpenBallot { number, class_id: ballot.proposal.class_id, limit: ballot.proposal.limit }
}

// By ballot number.
pub fn State.open_ballots(self) -> Map<Int, OpenBallot> {
  claim every number: Int { result.get(number) == @ballot_if_open(number) }

  var found = Map<Int, OpenBallot>()
  for row in @ballots.all_with_key(it => it.stage, "open") {
    invariant every number: Int {
      found.get(number)
        == if _rest.rows_left().has(number) { none } else { @ballot_if_open(number) }
    }

    if row.read(ballot => if_open(row.key(), ballot)) is some(open) { found[row.key()] = open }
  }

  found
}

pub spec fn State.ballot_if_open(self, number: Int) -> OpenBallot? {
  ballot = try @ballots.row(number)
  Proposal { class_id, limit, .. } = ballot.proposal
  if ballot.status is :open { OpenBallot { number, class_id, limit } } else { none }
}

// Whether a boat holds an exemption, or could get one from a ballot that's open.
pub fn State.is_exempt_or_at_stake(self, boat_id: Str) -> Bool {
  claim result
    == (@holds_exemption(boat_id) or any number: Int {
      @ballots.row(number) is some(ballot) and @puts_at_stake(ballot, boat_id)
    })

  for row in @ballots.all_with_key(it => it.stage, "open") {
    invariant every number: Int {
      if @ballots.row(number) is some(ballot) and not _rest.rows_left().has(number) {
        not @puts_at_stake(ballot, boat_id)
      }
    }

    if row.read(ballot => @puts_at_stake(ballot, boat_id)) { return true }
  }

  @holds_exemption(boat_id)
}

fn State.puts_at_stake(self, ballot: Ballot, boat_id: Str) -> Bool {
  ballot.status is :open
    and counting.is_at_stake(@rulebook(ballot.proposal.class_id), ballot.proposal, boat_id)
}

// The classes took the place of the club's one rulebook.
pub State is store.Tables { classes as "rulebook" }

pub const database = saved_state.Database<State>.new()

// Users sign in with an email address that they've shown is theirs. Their session is in a cookie.
pub const store_options: saved_state.Options = saved_state.Options {
  members: members.Options {
    token_transport: :cookie,
    names: :confirmed_emails,
    // So that a measurer who leaves can be removed by another.
    top_role: Role.measurer.rank,
  },
}

pub State is saved_state.Stored {
  keeps_members = true
  keeps_jobs = true
  staff_role = Role.secretary.rank  // The lowest rank for an export that takes `Staff`.

  // This runs after every change, and saves nothing if a rule is broken. Each `proved require` also
  // has the prover show that no mutation breaks its rule, including any that's added later.
  fn rules(before: State, after: State, edit tx: saved_state.Tx) {
    // A new table won't compile until it's listed here, as a reminder to give it a rule.
    State { names: _, senders: _, boats: _, ballots: _, votes: _, classes: _ } = after

    own_names = rules.names_are_their_own(before, after, tx)
    tx.guard_rule("only staff can set someone else's name", own_names)

    senders = rules.invitations_name_their_senders(before, after, tx)
    kept_senders = tx.keeps_rule("an invitation is sent in its sender's own name", senders)
    proved require kept_senders

    // This one is only guarded, since the prover doesn't follow what's done to accounts.
    invitations = rules.invitations_end_with_the_right_to_send_them(after, tx)
    tx.guard_rule("no invitation outlasts its sender's right to send it", invitations)

    by_members = rules.only_members_act(before, after, tx)
    kept_by_members = tx.keeps_rule("only a member changes anything in the club", by_members)
    proved require kept_by_members

    classes = rules.only_measurers_change_classes(before, after, tx)
    kept_classes = tx.keeps_rule("only a measurer adds, renames or removes a class", classes)
    proved require kept_classes

    owners = rules.boats_start_with_their_owners(before, after, tx)
    kept_owners = tx.keeps_rule("a new boat belongs to whoever registered her", owners)
    proved require kept_owners

    few_boats = rules.members_register_up_to_100_boats(before, after, tx)
    kept_few_boats = tx.keeps_rule("only a measurer registers more than 100 boats", few_boats)
    proved require kept_few_boats

    handovers = rules.only_measurers_hand_boats_over(before, after, tx)
    kept_handovers = tx.keeps_rule(
      "only a measurer hands a boat over, and changes nothing else of hers",
      handovers,
    )
    proved require kept_handovers

    buyers = rules.boats_go_to_members(before, after, tx)
    kept_buyers = tx.keeps_rule("a boat is only handed to a member who has been let in", buyers)
    proved require kept_buyers

    edits = rules.boats_change_by_owner_or_measurer(before, after, tx)
    kept_edits = tx.keeps_rule("only her owner or a measurer changes a boat", edits)
    proved require kept_edits

    confirming = rules.only_measurers_confirm(before, after, tx)
    kept_confirming = tx.keeps_rule("only a measurer confirms a boat's figures", confirming)
    proved require kept_confirming

    dates = rules.figures_keep_their_dates(before, after, tx)
    kept_dates = tx.keeps_rule("a boat's figures are dated when they're entered", dates)
    proved require kept_dates

    names = rules.protected_boats_keep_their_names(before, after, tx)
    kept_names = tx.keeps_rule("only a measurer renames a boat that's exempt or at stake", names)
    proved require kept_names

    moves = rules.only_measurers_move_boats(before, after, tx)
    kept_moves =
      tx.keeps_rule("only a measurer moves a boat, and changes nothing else of hers", moves)
    proved require kept_moves

    // This one is only guarded, since the prover doesn't know that `tx.new_id` never repeats.
    new_ids = rules.new_boats_have_new_ids(before, after)
    tx.guard_rule("a new boat never takes an id that a ballot or an exemption has", new_ids)

    opening = rules.ballots_open_on_the_real_fleet(before, after, tx)
    kept_opening = tx.keeps_rule("a ballot opens on the fleet as it is", opening)
    proved require kept_opening

    settled = rules.ballots_open_on_settled_figures(before, after, tx)
    kept_settled = tx.keeps_rule("no ballot opens with fresh figures at stake", settled)
    proved require kept_settled

    few_ballots = rules.members_open_up_to_50_ballots_a_day(before, after, tx)
    kept_few_ballots =
      tx.keeps_rule("only a measurer opens more than 50 ballots in 24 hours", few_ballots)
    proved require kept_few_ballots

    frozen = rules.proposals_are_frozen(before, after)
    kept_frozen = tx.keeps_rule("a ballot's limit and measurements never change", frozen)
    proved require kept_frozen

    own_votes = rules.votes_are_their_own(before, after, tx)
    kept_own_votes = tx.keeps_rule("each member casts one vote, and only their own", own_votes)
    proved require kept_own_votes

    in_time = rules.votes_come_in_time(before, after)
    kept_in_time = tx.keeps_rule("votes only change while their ballot is open", in_time)
    proved require kept_in_time

    ending = rules.ballots_end_once_by_the_right_person(before, after, tx)
    kept_ending = tx.keeps_rule("a ballot ends once, and only a measurer closes one", ending)
    proved require kept_ending

    results = rules.results_follow_the_votes(before, after)
    kept_results = tx.keeps_rule("a ballot's result is what its votes say", results)
    proved require kept_results

    by_ballot = rules.rulebooks_change_by_their_own_ballots(before, after)
    kept_by_ballot =
      tx.keeps_rule("limits and exemptions only change by their class's ballots", by_ballot)
    proved require kept_by_ballot

    apart = rules.boats_and_ballots_change_apart(before, after)
    kept_apart = tx.keeps_rule("no change touches both a boat and a ballot", apart)
    proved require kept_apart

    // So no mutation breaks these invariants. Only tests skip proofs (see package.stet).
    if not tx.skips_proof {
      proved require if invariants.limits_hold(before) { invariants.limits_hold(after) }
      proved require if invariants.classes_exist(before) { invariants.classes_exist(after) }
    }
  }

  // This runs after every change too, and at a start on rows that another release saved.
  fn invariants(before: State, after: State, edit checks: saved_state.Checks) {
    (classes, open_ballots) = (after.classes.by_id, after.open_ballots())

    kinds = classes.all((_, class) => invariants.one_limit_of_each_kind(class.rulebook))
    checks.guard_rule("there's one limit of each kind at most", kinds)

    bounds = classes.all((_, class) => invariants.limits_can_all_be_met(class.rulebook))
    checks.guard_rule("a minimum never exceeds its maximum", bounds)

    measures = invariants.one_ballot_on_each_measure(open_ballots)
    checks.guard_rule("one ballot at most is open on a measurement", measures)

    proposals = invariants.proposals_can_be_met(after, open_ballots)
    checks.guard_rule("no open ballot contradicts a limit in force", proposals)

    has_class = classes.size > 0
    checks.guard_rule("the club has a class", has_class)

    boats = invariants.boats_have_classes(before, after)
    checks.guard_rule("every boat is in a class that exists", boats)

    ballots = invariants.ballots_have_classes(before, after)
    checks.guard_rule("every ballot is for a class that exists", ballots)

    // This one is only guarded, since the prover can't show that `unicode.name_key` returns.
    checks.guard_rule("no two classes have the same name", invariants.names_differ(after.classes))

    // The guards are enough to show that the rows are valid. `have_passed` covers each of them, but
    // the proof for a start isn't found unless they're named too.
    proof invariants.tests_are_exact(after, open_ballots)
    proved require if invariants.limits_hold(before)
        and checks.have_passed()
        and kinds
        and bounds
        and measures
        and proposals {
      invariants.limits_hold(after)
    }

    proved require if invariants.classes_exist(before)
        and checks.have_passed()
        and has_class
        and boats
        and ballots {
      invariants.classes_exist(after)
    }
  }
}
