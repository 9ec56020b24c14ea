// These tests break each rule in `State.rules` on purpose. The mutations never do, so nothing else
// would notice if a rule were weakened or removed.

import ../share/limits { max_length }

pub fn boat_of(owner_id: Str, length: Int = 1_000) -> Boat {
  Boat {
    owner_id,
    name: "Osprey",
    sail_number: "",
    measurements: Measurements { length, weight: 4_000, sail_area: 6_000 },
    measured_at: Moment.epoch(),
    measured_by_id: owner_id,
  }
}

// Bo's proposal of a maximum length of 990 mm.
fn ballot_on(fleet: Map<Text, Boat>, proposer_id: Str = "bo") -> Ballot {
  limit = max_length(990)
  proposal = Proposal { proposer_id, limit, reason: "", opened_at: Moment.epoch(), fleet }
  Ballot { proposal, status: :open }
}

// Ann has one boat, which open ballot 1 would exclude. Bo has voted for it. Ballot 3 has ended.
fn sample_club() -> State {
  var club = State {}
  club.boats.insert("osprey", boat_of("ann"))
  club.ballots.insert(1, ballot_on(club.fleet()))
  club.ballots.insert(3, Ballot { ..ballot_on(club.fleet()), status: :withdrawn })
  cast(edit club, 1, "bo")
  club
}

// Returns whether the rules let `user_id` make this edit to the sample club.
fn is_allowed(user_id: Str, role: Role = :member, make_edit: fn(edit State)) -> Bool {
  before = sample_club()
  var after = copy before, tx = saved_state.fake_tx(user_id, Moment.epoch(), role.rank)
  make_edit(edit after)
  saved_state.run_rules(before, after, edit tx)
  tx.broken_rule is none
}

fn cast(edit club: State, number: Int, voter_id: Str, choice: Choice = :yes) {
  club.votes.put((number, voter_id), Private(voter_id, choice))
}

fn edit_ballot(edit club: State, make_edit: fn(edit Ballot)) {
  _ = club.ballots.update(1, make_edit)
}

test "only staff can set someone else's name" {
  expect is_allowed("ann", club => club.names.put("ann", "Ann"))
  expect not is_allowed("bo", club => club.names.put("ann", "Ann"))
  expect is_allowed("bo", :secretary, club => club.names.put("ann", "Ann"))
}

test "a boat belongs for good to whoever registered her" {
  expect is_allowed("bo", club => club.boats.put("tern", boat_of("bo")))
  expect not is_allowed("bo", club => club.boats.put("tern", boat_of("ann")))
  expect not is_allowed(each("ann", "bo"), club => club.boats.put("osprey", boat_of("bo")))
}

test "only a member changes anything in the club" {
  expect not is_allowed("bo", :waiting, club => club.boats.put("tern", boat_of("bo")))
  expect not is_allowed("ann", :waiting, club => club.boats.remove("osprey"))
  expect not is_allowed("ann", :waiting, club => cast(edit club, 1, "ann"))
  expect not is_allowed("bo", :waiting, club => club.ballots.put(2, ballot_on(club.fleet())))
}

test "a ballot opens on the fleet as it is, in its proposer's name" {
  expect is_allowed("bo", club => club.ballots.put(2, ballot_on(club.fleet())))
  expect not is_allowed("ann", club => club.ballots.put(2, ballot_on(club.fleet())))
  expect not is_allowed("bo", club => club.ballots.put(2, ballot_on(Map())))

  stretched = Map.of_pairs([(Text("osprey"), boat_of("ann", 1_200))])
  expect not is_allowed("bo", club => club.ballots.put(2, ballot_on(stretched)))
}

test "a ballot's limit and measurements never change" {
  expect not is_allowed("bo", :measurer, club => club.ballots.remove(1))
  expect not is_allowed("bo", :measurer, club => {
    edit_ballot(edit club, ballot => { ballot.proposal.limit = max_length(900) })
  })

  expect not is_allowed("ann", :measurer, club => {
    edit_ballot(edit club, ballot => {
      ballot.proposal.fleet[each("osprey", "tern")] = boat_of("ann", 1_200)
    })
  })
}

test "each member casts one vote, and only their own" {
  expect is_allowed("ann", club => cast(edit club, 1, "ann"))
  expect is_allowed("bo", club => cast(edit club, 1, "bo", :no))
  expect not is_allowed("bo", :measurer, club => cast(edit club, 1, "ann"))
  expect not is_allowed("ann", :measurer, club => club.votes.remove((1, "bo")))
  expect not is_allowed("bo", club => club.votes.put((1, "bo again"), Private("bo", Choice.yes)))
  expect not is_allowed("bo", club => club.votes.put((1, "bo"), Private("ann", Choice.yes)))
}

test "votes only change while their ballot is open" {
  expect not is_allowed("ann", club => cast(edit club, each(2, 3), "ann"))
}
