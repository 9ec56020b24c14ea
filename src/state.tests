// These tests break each rule in `State.rules` on purpose. The mutations never do, so nothing else
// would notice if a rule were weakened or removed.

import ../share/limits { max_length }
import ../share/rulebook { Exemption, Rule }
import ./counting

pub fn boat_of(owner_id: Str, length: Int = 1_000) -> Boat {
  Boat {
    owner_id,
    name: "Osprey",
    sail_number: "",
    measurements: Measurements { length, weight: 4_000, sail_area: 6_000 },
    measured_at: Moment.epoch(),
    measured_by_id: owner_id,
  }
}

// Bo's proposal, as it's saved if `book` is in force.
pub fn proposal_of(limit: Limit, fleet: Map<Text, Boat>, book: Rulebook = Rulebook {}) -> Proposal {
  listed_ids = counting.excluded_ids(book, limit, fleet)
  Proposal { proposer_id: "bo", limit, reason: "", opened_at: Moment.epoch(), fleet, listed_ids }
}

fn ballot_on(fleet: Map<Text, Boat>) -> Ballot {
  Ballot { proposal: proposal_of(max_length(990), fleet), status: :open }
}

// Ann has one boat, which open ballot 1 would exclude. Bo has voted for it. Ballot 3 has ended.
fn sample_club() -> State {
  var club = State {}
  club.boats.insert("osprey", boat_of("ann"))
  club.ballots.insert(1, ballot_on(club.fleet()))
  club.ballots.insert(3, Ballot { ..ballot_on(club.fleet()), status: :withdrawn })
  cast(edit club, 1, "bo")
  club
}

// Returns whether the rules let `user_id` make this edit.
fn is_allowed(
  user_id: Str,
  role: Role = :member,
  before: State = sample_club(),
  make_edit: fn(edit State),
) -> Bool {
  var after = copy before, tx = saved_state.fake_tx(user_id, Moment.epoch(), role.rank)
  make_edit(edit after)
  saved_state.run_rules(before, after, edit tx)
  tx.broken_rule is none
}

fn cast(edit club: State, number: Int, voter_id: Str, choice: Choice = :yes) {
  club.votes.put((number, voter_id), Private(voter_id, choice))
}

fn edit_ballot(edit club: State, make_edit: fn(edit Ballot)) {
  _ = club.ballots.update(1, make_edit)
}

test "only staff can set someone else's name" {
  expect is_allowed("ann", club => club.names.put("ann", "Ann"))
  expect not is_allowed("bo", club => club.names.put("ann", "Ann"))
  expect is_allowed("bo", :secretary, club => club.names.put("ann", "Ann"))
}

test "a boat belongs for good to whoever registered her" {
  expect is_allowed("bo", club => club.boats.put("tern", boat_of("bo")))
  expect not is_allowed("bo", club => club.boats.put("tern", boat_of("ann")))
  expect not is_allowed(each("ann", "bo"), club => club.boats.put("osprey", boat_of("bo")))
}

test "only her owner or a measurer changes a boat" {
  expect is_allowed("ann", club => club.boats.put("osprey", boat_of("ann", 900)))
  expect is_allowed("cy", :measurer, club => club.boats.put("osprey", boat_of("ann", 900)))
  expect not is_allowed("cy", :secretary, club => club.boats.put("osprey", boat_of("ann", 900)))
  expect not is_allowed("cy", :secretary, club => club.boats.remove("osprey"))
}

test "only a member changes anything in the club" {
  expect not is_allowed("bo", :waiting, club => club.boats.put("tern", boat_of("bo")))
  expect not is_allowed("ann", :waiting, club => club.boats.remove("osprey"))
  expect not is_allowed("ann", :waiting, club => cast(edit club, 1, "ann"))
  expect not is_allowed("bo", :waiting, club => club.ballots.put(2, ballot_on(club.fleet())))
}

test "a ballot opens on the fleet as it is, in its proposer's name" {
  expect is_allowed("bo", club => club.ballots.put(2, ballot_on(club.fleet())))
  expect not is_allowed("ann", club => club.ballots.put(2, ballot_on(club.fleet())))
  expect not is_allowed("bo", club => club.ballots.put(2, ballot_on(Map())))

  stretched = Map.of_pairs([(Text("osprey"), boat_of("ann", 1_200))])
  expect not is_allowed("bo", club => club.ballots.put(2, ballot_on(stretched)))
}

test "a ballot lists just the boats that it newly excludes when it opens" {
  expect not is_allowed("bo", club => {
    var ballot = ballot_on(club.fleet())
    ballot.proposal.listed_ids = each(Set<Text>(), Set.of([Text("osprey"), Text("tern")]))
    club.ballots.put(2, ballot)
  })
}

test "a ballot's limit and measurements never change" {
  expect not is_allowed("bo", :measurer, club => club.ballots.remove(1))
  expect not is_allowed("bo", :measurer, club => {
    edit_ballot(edit club, ballot => { ballot.proposal.limit = max_length(900) })
  })

  expect not is_allowed("ann", :measurer, club => {
    edit_ballot(edit club, ballot => {
      ballot.proposal.fleet[each("osprey", "tern")] = boat_of("ann", 1_200)
    })
  })
}

test "each member casts one vote, and only their own" {
  expect is_allowed("ann", club => cast(edit club, 1, "ann"))
  expect is_allowed("bo", club => cast(edit club, 1, "bo", :no))
  expect not is_allowed("bo", :measurer, club => cast(edit club, 1, "ann"))
  expect not is_allowed("ann", :measurer, club => club.votes.remove((1, "bo")))
  expect not is_allowed("bo", club => club.votes.put((1, "bo again"), Private("bo", Choice.yes)))
  expect not is_allowed("bo", club => club.votes.put((1, "bo"), Private("ann", Choice.yes)))
}

test "votes only change while their ballot is open" {
  expect not is_allowed("ann", club => cast(edit club, each(2, 3), "ann"))
}

// Closes ballot 1 as it should be. It passes by Bo's vote, so Ann's boat is exempt.
fn close_first(edit club: State, measurer_id: Str) {
  count = Count { yes: 1, no: 0, abstentions: 0, boats: 1, owners: 1, owners_for: 0 }
  closing = Closing { at: Moment.epoch(), measurer_id, rulebook: Rulebook {}, count }
  edit_ballot(edit club, ballot => { ballot.status = :closed(closing) })
  club.rulebook = exempting_osprey(1_000)
}

fn exempting_osprey(figure: Int) -> Rulebook {
  exemptions = Map.of_pairs([(Text("osprey"), Exemption { figure, ballot: 1 })])
  Rulebook { rules: [Rule { limit: max_length(990), ballot: 1, exemptions }] }
}

fn withdraw_first(edit club: State) {
  edit_ballot(edit club, ballot => { ballot.status = :withdrawn })
}

test "a ballot ends once, and only a measurer closes one" {
  expect is_allowed("cy", :measurer, club => close_first(edit club, "cy"))
  expect not is_allowed(
    "cy",
    each(Role.member, Role.secretary),
    club => close_first(edit club, "cy"),
  )
  expect not is_allowed("cy", :measurer, club => close_first(edit club, "di"))
  expect not is_allowed("bo", :measurer, club => club.ballots.put(3, ballot_on(club.fleet())))
}

test "only its proposer withdraws a ballot, and only until someone else has voted" {
  expect is_allowed("bo", withdraw_first)
  expect not is_allowed("cy", :measurer, withdraw_first)

  var contested = sample_club()
  cast(edit contested, 1, "ann", :no)
  expect not is_allowed("bo", before: contested, withdraw_first)
}

test "a ballot's result is what its votes say" {
  expect not is_allowed("cy", :measurer, club => {
    close_first(edit club, "cy")
    club.rulebook = each(Rulebook {}, exempting_osprey(1_200))
  })

  var tied = sample_club()
  cast(edit tied, 1, "ann", :no)
  expect not is_allowed("cy", :measurer, before: tied, club => {
    close_first(edit club, "cy")
    club.rulebook = each(Rulebook {}, exempting_osprey(1_000))
  })
}

test "limits and exemptions only change by a ballot" {
  expect not is_allowed("cy", :measurer, club => { club.rulebook = exempting_osprey(1_000) })
}
