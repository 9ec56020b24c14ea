// These tests break each rule in `State.rules` on purpose. The mutations never do, so nothing else
// would notice if a rule were weakened or removed.

import sim
import system { FakeDisk }
import ../share/limits { max_length, min_length, min_weight }
import ../share/rulebook { Exemption, Rule }
import ./helpers/rows { boat_of, proposal_of }

fn ballot_on(fleet: Map<Text, Boat>, limit: Limit = min_weight(4_500)) -> Ballot {
  Ballot { proposal: proposal_of(limit, fleet), status: :open }
}

// Ann has one boat, which open ballot 1 would exclude. Bo has voted for it. Ballot 3 has ended.
fn sample_state() -> State {
  var club = State {}
  club.boats.insert("osprey", confirmed_by("flo", boat_of("ann")))
  club.ballots.insert(1, ballot_on(club.fleet(), max_length(990)))
  club.ballots.insert(3, Ballot { ..ballot_on(club.fleet()), status: :withdrawn })
  put_vote(edit club, 1, "bo")
  club
}

// Returns the first rule that `user_id` would break by this edit. The tests name it, so that one
// rule can't go missing behind another that refuses the same edit.
fn broken_by(
  user_id: Str,
  role: Role = :member,
  before: State = sample_state(),
  make_edit: fn(edit State),
) -> Text? {
  var tx = saved_state.fake_tx(user_id, Moment.epoch(), role.rank)
  broken_within(edit tx, before, make_edit)
}

fn broken_within(edit tx: saved_state.Tx, before: State, make_edit: fn(edit State)) -> Text? {
  var after = copy before
  make_edit(edit after)
  saved_state.run_rules(before, after, edit tx)
  tx.broken_rule.map(broken => Text(broken.text()))
}

fn put_vote(edit club: State, number: Int, voter_id: Str, choice: Choice = :yes) {
  club.votes.put((number, voter_id), Private(voter_id, choice))
}

fn set_rulebook(edit club: State, rulebook: Rulebook, class_id: Str = general_id) {
  edit class = club.classes.by_id.get(class_id) else never
  class.rulebook = rulebook
}

fn edit_ballot(edit club: State, make_edit: fn(edit Ballot)) {
  _ = club.ballots.update(1, make_edit)
}

test "only staff can set someone else's name" {
  rule = "only staff can set someone else's name"
  expect broken_by("ann", club => club.names.put("ann", "Ann")) is none
  expect broken_by("bo", club => club.names.put("ann", "Ann")) == rule
  expect broken_by("bo", :secretary, club => club.names.put("ann", "Ann")) is none
}

test "a new boat belongs to whoever registered her" {
  rule = "a new boat belongs to whoever registered her"
  expect broken_by("bo", club => club.boats.put("tern", boat_of("bo"))) is none
  expect broken_by("bo", club => club.boats.put("tern", boat_of("ann"))) == rule
  expect broken_by("cy", :measurer, club => club.boats.put("tern", boat_of("ann"))) == rule
  expect broken_by("bo", club => club.boats.put("tern", handed(boat_of("ann"), "bo"))) == rule
}

test "only a measurer registers more than 100 boats" {
  (owned, role) = (each(99, 100), each(Role.member, :secretary, :measurer))
  var before = sample_state()
  for i in 0..owned { before.boats.put("{i}", boat_of("bo")) }
  expect broken_by("bo", role, before: before, club => club.boats.put("tern", boat_of("bo")))
    == if owned == 100 and role is not :measurer {
      some(Text("only a measurer registers more than 100 boats"))
    } else {
      none
    }
}

test "only her owner or a measurer changes a boat" {
  rule = "only her owner or a measurer changes a boat"
  expect broken_by("ann", club => club.boats.put("osprey", boat_of("ann", 900))) is none
  expect broken_by("cy", :measurer, club => club.boats.put("osprey", boat_of("ann", 900))) is none
  expect broken_by("cy", :secretary, club => club.boats.put("osprey", boat_of("ann", 900))) == rule
  expect broken_by("cy", :secretary, club => club.boats.remove("osprey")) == rule
}

fn confirmed_by(measurer_id: Str, boat: Boat, at: Moment = Moment.epoch()) -> Boat {
  Boat { ..boat, confirmation: Confirmation { measurer_id, at } }
}

test "only a measurer confirms a boat's figures, in their own name and at the time" {
  rule = "only a measurer confirms a boat's figures"
  osprey = boat_of("ann")
  expect broken_by("cy", :measurer, club => club.boats.put("osprey", confirmed_by("cy", osprey)))
    is none
  expect broken_by("ann", each(Role.member, Role.secretary), club => {
    club.boats.put(each("osprey", "tern"), confirmed_by(each("ann", "cy"), osprey))
  }) == rule

  forged = each(confirmed_by("di", osprey), confirmed_by("cy", osprey, at: Moment.epoch() + 1h))
  expect broken_by("cy", :measurer, club => club.boats.put("osprey", forged)) == rule
}

test "a confirmation doesn't carry over to other figures" {
  var before = State {}
  before.boats.put("osprey", confirmed_by("cy", boat_of("ann")))
  renamed = confirmed_by("cy", Boat { ..boat_of("ann"), name: "Tern" })
  expect broken_by("ann", before: before, club => club.boats.put("osprey", renamed)) is none
  expect broken_by("ann", before: before, club => {
    club.boats.put("osprey", confirmed_by("cy", boat_of("ann", 900)))
  }) == "only a measurer confirms a boat's figures"
}

fn dated(boat: Boat, age: Duration) -> Boat { Boat { ..boat, measured_at: Moment.epoch() - age } }

test "a boat's figures are dated when they're entered" {
  backdated = dated(boat_of("ann", each(900, 1_000)), 168h)
  expect broken_by("ann", club => club.boats.put(each("osprey", "tern"), backdated))
    == "a boat's figures are dated when they're entered"
}

// A club in which Ann's boat is saved under `id`, and ballot 1 on a minimum weight has `status`.
fn club_owning(
  id: Str,
  boat: Boat,
  limit: Limit = min_weight(4_000),
  status: Status = :open,
) -> State {
  var club = State { classes: only_general(exempting_osprey(1_000)) }
  club.boats.put(id, boat)
  club.ballots.put(1, Ballot {
    proposal: proposal_of(limit, club.fleet(), club.rulebook(general_id)),
    status,
  })

  club
}

fn rename_all(edit club: State, name: Str, sail_number: Str) {
  for id, boat in club.fleet() { club.boats.put(id, Boat { ..boat, name, sail_number }) }
}

test "only a measurer renames a boat that's exempt or at stake" {
  racing_on_it_or_not = boat_of("ann", each(990, 1_000, 1_001))
  listed_or_could_join = boat_of("ann", each(990, 991))
  before = each(
    club_owning("osprey", racing_on_it_or_not),
    club_owning("tern", listed_or_could_join, min_weight(4_001)),
  )

  (name, sail_number) = each(("Brand New", ""), ("Osprey", "9"))
  expect broken_by("ann", each(Role.member, Role.secretary), before: before, club => {
    rename_all(edit club, name, sail_number)
  }) == "only a measurer renames a boat that's exempt or at stake"

  expect broken_by(
    "cy",
    :measurer,
    before: before,
    club => rename_all(edit club, name, sail_number),
  ) is none
}

test "an owner renames any other boat" {
  tern = boat_of("ann", 990)
  before = each(club_owning("tern", tern), club_owning("tern", tern, min_weight(4_001), :withdrawn))
  expect broken_by("ann", before: before, club => rename_all(edit club, "Brand New", "9")) is none
}

test "a new boat never takes a removed boat's id" {
  rule = "a new boat never takes an id that a ballot or an exemption has"
  var on_a_ballot = sample_state()
  on_a_ballot.boats.remove("osprey")
  before = each(on_a_ballot, State { classes: only_general(exempting_osprey(1_000)) })
  expect broken_by("ann", before: before, club => club.boats.put("osprey", boat_of("ann"))) == rule
  expect broken_by("ann", before: before, club => club.boats.put("tern", boat_of("ann"))) is none
}

test "only a member changes anything in the club" {
  rule = "only a member changes anything in the club"
  expect broken_by("bo", :waiting, club => club.boats.put("tern", boat_of("bo"))) == rule
  expect broken_by("ann", :waiting, club => club.boats.remove("osprey")) == rule
  expect broken_by("ann", :waiting, club => put_vote(edit club, 1, "ann")) == rule
  expect broken_by("bo", :waiting, club => club.ballots.put(2, ballot_on(club.fleet()))) == rule
}

test "a ballot opens on the fleet as it is, in its proposer's name" {
  rule = "a ballot opens on the fleet as it is"
  expect broken_by("bo", club => club.ballots.put(2, ballot_on(club.fleet()))) is none
  expect broken_by("ann", club => club.ballots.put(2, ballot_on(club.fleet()))) == rule
  expect broken_by("bo", club => club.ballots.put(2, ballot_on(Map()))) == rule

  stretched = Map.of_pairs([(Text("osprey"), boat_of("ann", 1_200))])
  expect broken_by("bo", club => club.ballots.put(2, ballot_on(stretched))) == rule
}

// Bo opens a ballot on `limit`, in a club that has only `boat`, and a maximum length of 990 mm.
fn broken_by_opening(limit: Limit, boat: Boat) -> Text? {
  var before = State { classes: only_general(exempting_osprey(1_000)) }
  before.boats.put("tern", boat)
  proposal = proposal_of(limit, before.fleet(), before.rulebook(general_id))
  broken_by("bo", before: before, club => club.ballots.put(2, Ballot { proposal, status: :open }))
}

test "no ballot opens with fresh figures at stake" {
  listed_or_could_join = boat_of("ann", each(990, 991))
  expect broken_by_opening(
    min_weight(4_001),
    dated(listed_or_could_join, each(-1h, 0s, 168h - 1ms)),
  ) == "no ballot opens with fresh figures at stake"
  expect broken_by_opening(min_weight(4_001), dated(listed_or_could_join, 168h)) is none
  expect broken_by_opening(min_weight(4_001), confirmed_by("cy", listed_or_could_join)) is none
  expect broken_by_opening(min_weight(4_000), listed_or_could_join) is none

  // Only a ballot on length could let her back in, and none can open beside this one.
  expect broken_by_opening(max_length(900), boat_of("ann", 991)) is none
}

fn opened_ago(age: Duration, take ballot: Ballot) -> Ballot {
  ballot.proposal.opened_at = Moment.epoch() - age
  ballot
}

// Bo opens a ballot, having opened 50 that are this old.
fn broken_after_50(age: Duration, role: Role = :member) -> Text? {
  var before = State {}
  ended = opened_ago(age, Ballot { ..ballot_on(Map()), status: :withdrawn })
  for number in 1..=50 { before.ballots.put(number, ended) }
  broken_by("bo", role, before: before, club => club.ballots.put(51, ballot_on(Map())))
}

test "only a measurer opens more than 50 ballots in 24 hours" {
  rule = "only a measurer opens more than 50 ballots in 24 hours"
  expect broken_after_50(each(-1h, 0s, 24h - 1ms), each(Role.member, :secretary)) == rule
  expect broken_after_50(24h) is none and broken_after_50(0s, :measurer) is none
  expect broken_by("bo", club => club.ballots.put(2, opened_ago(24h, ballot_on(club.fleet()))))
    == rule
}

test "a ballot can't begin as one that has ended" {
  ended = Ballot { ..ballot_on(sample_state().fleet()), status: :withdrawn }
  expect broken_by("bo", club => club.ballots.put(2, ended))
    == "a ballot opens on the fleet as it is"
}

test "a ballot lists just the boats that it newly excludes when it opens" {
  rule = "a ballot opens on the fleet as it is"
  expect broken_by("bo", club => {
    var ballot = ballot_on(club.fleet())
    ballot.proposal.excluded_at_opening = each(Set<Text>(), Set.of([Text("osprey"), Text("tern")]))
    club.ballots.put(2, ballot)
  }) == rule
}

test "a ballot saves the limits that are in force when it opens" {
  expect broken_by("bo", club => {
    var ballot = ballot_on(club.fleet())
    ballot.proposal.rulebook = each(none, some(exempting_osprey(1_000)))
    club.ballots.put(2, ballot)
  }) == "a ballot opens on the fleet as it is"
}

test "a ballot's limit and measurements never change" {
  rule = "a ballot's limit and measurements never change"
  expect broken_by("bo", :measurer, club => club.ballots.remove(1)) == rule
  expect broken_by("bo", :measurer, club => {
    edit_ballot(edit club, ballot => { ballot.proposal.limit = max_length(900) })
  }) == rule

  expect broken_by("ann", :measurer, club => {
    edit_ballot(edit club, ballot => {
      ballot.proposal.fleet[each("osprey", "tern")] = boat_of("ann", 1_200)
    })
  }) == rule
}

test "each member casts one vote, and only their own" {
  rule = "each member casts one vote, and only their own"
  expect broken_by("ann", club => put_vote(edit club, 1, "ann")) is none
  expect broken_by("bo", club => put_vote(edit club, 1, "bo", :no)) is none
  expect broken_by("bo", :measurer, club => put_vote(edit club, 1, "ann")) == rule
  expect broken_by("ann", :measurer, club => club.votes.remove((1, "bo"))) == rule
  expect broken_by("bo", club => club.votes.put((1, "bo again"), Private("bo", Choice.yes))) == rule
  expect broken_by("bo", club => club.votes.put((1, "bo"), Private("ann", Choice.yes))) == rule
}

test "votes only change while their ballot is open" {
  rule = "votes only change while their ballot is open"
  expect broken_by("ann", club => put_vote(edit club, each(2, 3), "ann")) == rule
}

// Closes ballot 1 as it should be. It passes by Bo's vote, so Ann's boat is exempt.
fn close_first(edit club: State, measurer_id: Str) {
  count = Count { yes: 1, no: 0, abstentions: 0, boats: 1, owners: 1, owners_for: 0 }
  closing = Closing { at: Moment.epoch(), measurer_id, rulebook: Rulebook {}, count }
  edit_ballot(edit club, ballot => { ballot.status = :closed(closing) })
  set_rulebook(edit club, exempting_osprey(1_000))
}

fn exempting_osprey(figure: Int) -> Rulebook {
  exemptions = Map.of_pairs([(Text("osprey"), Exemption { figure, ballot: 1 })])
  limit = max_length(990)
  Rulebook { rules: [Rule { limit, ballot: 1, exemptions }], passed: [limit] }
}

fn withdraw_first(edit club: State) {
  edit_ballot(edit club, ballot => { ballot.status = :withdrawn })
}

test "a ballot ends once, and only a measurer closes one" {
  rule = "a ballot ends once, and only a measurer closes one"
  expect broken_by("cy", :measurer, club => close_first(edit club, "cy")) is none
  expect broken_by("cy", each(Role.member, Role.secretary), club => close_first(edit club, "cy"))
    == rule
  expect broken_by("cy", :measurer, club => close_first(edit club, "di")) == rule
  expect broken_by("bo", :measurer, club => club.ballots.put(3, ballot_on(club.fleet()))) == rule
}

test "only its proposer withdraws a ballot, and only until someone else has voted" {
  rule = "a ballot ends once, and only a measurer closes one"
  expect broken_by("bo", withdraw_first) is none
  expect broken_by("cy", :measurer, withdraw_first) == rule

  var contested = sample_state()
  put_vote(edit contested, 1, "ann", :no)
  expect broken_by("bo", before: contested, withdraw_first) == rule
}

test "a ballot's result is what its votes say" {
  rule = "a ballot's result is what its votes say"
  expect broken_by("cy", :measurer, club => {
    close_first(edit club, "cy")
    set_rulebook(edit club, each(Rulebook {}, exempting_osprey(1_200)))
  }) == rule

  expect broken_by("cy", :measurer, club => {
    close_first(edit club, "cy")
    edit_ballot(edit club, ballot => {
      if edit ballot.status is :closed(closing) { closing.rulebook = exempting_osprey(1_000) }
    })
  }) == rule

  var tied = sample_state()
  put_vote(edit tied, 1, "ann", :no)
  expect broken_by("cy", :measurer, before: tied, club => {
    close_first(edit club, "cy")
    set_rulebook(edit club, each(Rulebook {}, exempting_osprey(1_000)))
  }) == rule
}

test "limits and exemptions only change by their class's ballots" {
  rule = "limits and exemptions only change by their class's ballots"
  expect broken_by("cy", :measurer, club => set_rulebook(edit club, exempting_osprey(1_000)))
    == rule
}

test "one ballot at most is open on a measurement" {
  limit = each(max_length(900), min_length(500))
  expect broken_by("bo", club => club.ballots.put(2, ballot_on(club.fleet(), limit)))
    == "one ballot at most is open on a measurement"
}

// A club that was saved with these limits in force, as an earlier release might have left it.
fn club_with(limits: [Limit]) -> State {
  var club = sample_state()
  rules = limits.map(limit => Rule { limit, ballot: 3, exemptions: Map() })
  set_rulebook(edit club, Rulebook { rules })
  club
}

fn broken_in(club: State) -> Text? {
  broken_by("bo", before: club, _ => {})
}

test "there's one limit of each kind at most" {
  expect broken_in(club_with([max_length(1_200), min_length(500), min_weight(900)])) is none
  expect broken_in(club_with([max_length(1_200), min_weight(900), max_length(each(1_100, 1_200))]))
    == "there's one limit of each kind at most"
}

test "a minimum never exceeds its maximum" {
  expect broken_in(club_with([max_length(900), min_length(900)])) is none
  expect broken_in(club_with([max_length(900), min_length(901)]))
    == "a minimum never exceeds its maximum"
}

test "no open ballot contradicts a limit in force" {
  expect broken_in(club_with([min_length(990)])) is none
  expect broken_in(club_with([min_length(991)])) == "no open ballot contradicts a limit in force"
}

// ## Classes

fn put_class(edit club: State, id: Str, name: Str) { club.classes.by_id[id] = BoatClass { name } }

fn drop_class(edit club: State, id: Str) { _ = club.classes.by_id.swap_remove(id) }

fn with_dragon(take club: State = sample_state()) -> State {
  put_class(edit club, "dragon", "Dragon")
  club
}

test "only a measurer adds, renames or removes a class" {
  rule = "only a measurer adds, renames or removes a class"
  (role, id) = (each(Role.all), each("dragon", "vintage"))
  expected = if role is :measurer { none } else { some(Text(rule)) }
  expect broken_by("cy", role, before: with_dragon(), club => put_class(edit club, id, "Vintage"))
    == expected
  expect broken_by("cy", role, before: with_dragon(), club => drop_class(edit club, "dragon"))
    == expected
}

test "the club has a class, and no two have the same name" {
  expect broken_by("cy", :measurer, before: State {}, club => drop_class(edit club, general_id))
    == "the club has a class"
  expect broken_by("cy", :measurer, club => put_class(edit club, "other", " general "))
    == "no two classes have the same name"
}

test "every boat is in a class that exists" {
  rule = "every boat is in a class that exists"
  puffin = Boat { ..boat_of("ann"), class_id: "dragon" }
  expect broken_by("ann", club => club.boats.put("puffin", puffin)) == rule
  expect broken_by(
    "cy",
    :measurer,
    before: with_dragon(),
    club => drop_class(edit club, general_id),
  ) == rule
}

fn dragon_ballot(limit: Limit) -> Ballot {
  Ballot { proposal: Proposal { ..proposal_of(limit, Map()), class_id: "dragon" }, status: :open }
}

test "every ballot is for a class that exists" {
  rule = "every ballot is for a class that exists"
  expect broken_by("bo", club => club.ballots.put(2, dragon_ballot(max_length(900)))) == rule

  var before = with_dragon()
  before.ballots.put(2, Ballot { ..dragon_ballot(max_length(900)), status: :withdrawn })
  expect broken_by("cy", :measurer, before: before, club => drop_class(edit club, "dragon")) == rule
}

test "a ballot opens on the boats of its own class, beside another class's on that measurement" {
  var ballot = dragon_ballot(max_length(1_000))
  expect broken_by("bo", before: with_dragon(), club => club.ballots.put(2, ballot)) is none

  ballot.proposal.fleet = sample_state().fleet()
  expect broken_by("bo", before: with_dragon(), club => club.ballots.put(2, ballot))
    == "a ballot opens on the fleet as it is"
}

test "a ballot never changes another class's limits, and a new class has none" {
  rule = "limits and exemptions only change by their class's ballots"
  expect broken_by("cy", :measurer, before: with_dragon(), club => {
    close_first(edit club, "cy")
    set_rulebook(edit club, exempting_osprey(1_000), "dragon")
  }) == rule

  expect broken_by("cy", :measurer, club => {
    put_class(edit club, "dragon", "Dragon")
    set_rulebook(edit club, exempting_osprey(1_000), "dragon")
  }) == rule
}

// ## Moves

fn edit_osprey(edit club: State, change: fn(Boat) -> Boat) {
  club.boats.put("osprey", change(club.boats.get("osprey") else never))
}

fn move_osprey(edit club: State) { edit_osprey(edit club, boat => boat.moved_to("dragon")) }

test "only a measurer moves a boat, and changes nothing else of hers" {
  rule = "only a measurer moves a boat, and changes nothing else of hers"
  expect broken_by("cy", :measurer, before: with_dragon(), move_osprey) is none
  expect broken_by("ann", each(Role.member, Role.secretary), before: with_dragon(), move_osprey)
    == rule
  expect broken_by("cy", :measurer, before: with_dragon(), club => {
    edit_osprey(
      edit club,
      boat => each(
        Boat { ..boat.moved_to("dragon"), confirmation: none },
        boat_of("ann", 900).moved_to("dragon"),
        Boat { ..boat, class_id: "dragon" },
        Boat { ..boat, moves: 1 },
      ),
    )
  }) == rule
}

test "a move changes no exemption, and no ballot" {
  expect broken_by("cy", :measurer, before: with_dragon(), club => {
    move_osprey(edit club)
    set_rulebook(edit club, exempting_osprey(1_000), each("dragon", general_id))
  }) == "limits and exemptions only change by their class's ballots"

  expect broken_by("cy", :measurer, before: with_dragon(), club => {
    move_osprey(edit club)
    if each(true, false) { close_first(edit club, "cy") } else { put_vote(edit club, 1, "cy") }
  }) == "no change touches both a boat and a ballot"
}

// ## Handovers

fn handed(boat: Boat, buyer_id: Str) -> Boat {
  handover = Handover { seller_id: boat.owner_id, measurer_id: "cy", at: Moment.epoch() }
  Boat { ..boat, owner_id: buyer_id, handover }
}

type Account = active | waiting | invited | disabled

// Returns the id of a new account, which only `tx` knows of.
fn add_account(edit tx: saved_state.Tx, account: Account, role: Role = :member) -> Text {
  sim.fast_hashes()
  with Fs, Disk, FileInfo, FileControl = FakeDisk.new() {
    with saved_state.Store = database.open_in("data", store_options) {
      password = if account is :invited {
        members.no_password()
      } else {
        members.hash_password("a-password", database)
      }

      id = copy members.add_account(edit tx, "{account.name}@example.com", password, database).id
      rank = if account is :waiting { Role.waiting.rank } else { role.rank }
      members.set_role(edit tx, id, rank, members.allowed_by_app(), database)
      if account is :disabled {
        members.disable(edit tx, id, members.allowed_by_app(), database)
      }

      id
    }
  }
}

// Cy hands Osprey to Di, and makes a further edit in the same change.
fn broken_by_handover(
  role: Role = :measurer,
  account: Account = :active,
  make_edit: fn(edit State),
) -> Text? {
  var tx = saved_state.fake_tx("cy", Moment.epoch(), role.rank), before = with_dragon()
  edit_osprey(edit before, boat => Boat { ..boat, owner_id: "cy" })
  buyer_id = add_account(edit tx, account)
  broken_within(edit tx, before, club => {
    edit_osprey(edit club, boat => handed(boat, buyer_id))
    make_edit(edit club)
  })
}

test "only a measurer hands a boat over, and changes nothing else of hers" {
  rule = "only a measurer hands a boat over, and changes nothing else of hers"
  expect broken_by_handover(_ => {}) is none
  expect broken_by_handover(each(Role.member, Role.secretary), _ => {}) == rule
  expect broken_by(each("ann", "bo"), club => club.boats.put("osprey", boat_of("bo"))) == rule
  expect broken_by_handover(club => {
    edit_osprey(
      edit club,
      boat => each(
        boat.moved_to("dragon"),
        confirmed_by("cy", boat),
        Boat { ..boat, name: "Tern" },
        Boat { ..boat, measured_by_id: boat.owner_id },
        Boat { ..boat, measurements: boat_of("ann", 900).measurements, confirmation: none },
      ),
    )
  }) == rule
}

test "a handover is recorded truly, and nothing else changes that record" {
  rule = "only a measurer hands a boat over, and changes nothing else of hers"
  truth = Handover { seller_id: "cy", measurer_id: "cy", at: Moment.epoch() }
  handover = each(
    none,
    some(Handover { ..truth, seller_id: "bo" }),
    some(Handover { ..truth, measurer_id: "bo" }),
    some(Handover { ..truth, at: truth.at - 1h }),
  )

  expect broken_by_handover(club => edit_osprey(edit club, boat => Boat { ..boat, handover }))
    == rule
  expect broken_by("cy", :measurer, club => {
    edit_osprey(edit club, boat => Boat { ..boat, handover: truth })
  }) == rule
}

test "a boat is only handed to a member who has been let in" {
  rule = "a boat is only handed to a member who has been let in"
  expect broken_by_handover(account: each(Account.waiting, :invited, :disabled), _ => {}) == rule
  expect broken_by("cy", :measurer, club => edit_osprey(edit club, boat => handed(boat, "nobody")))
    == rule
}

test "a handover changes no limit, and nobody who counts on a ballot" {
  expect broken_by_handover(club => set_rulebook(edit club, exempting_osprey(1_000)))
    == "limits and exemptions only change by their class's ballots"
  expect broken_by_handover(club => {
    today = club.fleet()
    edit_ballot(edit club, ballot => { ballot.proposal.fleet = today })
  }) == "a ballot's limit and measurements never change"
}

// ## Invitations

test "an invitation is sent in its sender's own name" {
  expect broken_by("cy", :measurer, club => club.senders.put("ivy", "cy")) is none
  expect broken_by("cy", :measurer, club => club.senders.put("ivy", "bo"))
    == "an invitation is sent in its sender's own name"
}

// A change gives a sender this account and role, and leaves their invitation open.
fn broken_by_keeping(invitee: Role, sender: Role, account: Account = :active) -> Text? {
  var tx = saved_state.fake_tx("cy", Moment.epoch(), Role.measurer.rank), before = State {}
  invitee_id = add_account(edit tx, :invited, invitee)
  before.senders.put(invitee_id, add_account(edit tx, account, sender))
  broken_within(edit tx, before, _ => {})
}

test "no invitation outlasts its sender's right to send it" {
  rule = "no invitation outlasts its sender's right to send it"
  expect broken_by_keeping(:measurer, :measurer) is none
  expect broken_by_keeping(:member, :secretary) is none
  expect broken_by_keeping(:member, :measurer, :disabled) == rule
  expect broken_by_keeping(:member, :member) == rule
  expect broken_by_keeping(each(Role.secretary, :measurer), :secretary) == rule
}
