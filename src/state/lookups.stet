// Ways to look things up in the State, for the rules, the claims and access.stet.
part of state

// ## Classes

pub fn State.has_class(self, class_id: Str) -> Bool { @classes.by_id.has(class_id) }

// Two classes' names have to differ in more than case and outer spaces.
pub fn State.is_name_taken(self, name: Str, except_id: Str) -> Bool {
  key = unicode.name_key(name)
  @classes.by_id.any((id, class) => id != except_id and unicode.name_key(class.name) == key)
}

pub fn State.has_boats_in(self, class_id: Str) -> Bool {
  claim result == any id: Text { @boats.row(id)?.class_id == class_id }

  for row in @boats.all() {
    if row.read(boat => boat.class_id == class_id) { return true }
  }

  false
}

// Whether it's open, closed or withdrawn.
pub fn State.has_ballot_in(self, class_id: Str) -> Bool {
  claim result == any number: Int { @ballots.row(number)?.proposal.class_id == class_id }

  @ballots.count_by(it => it.class, class_id) > 0
}

const no_limits = Rulebook {}

// A class has no limits before it's added, or after it's removed.
pub fn State.rulebook(self, class_id: Str) -> read Rulebook {
  if @classes.by_id.get(class_id) is some(class) { class.rulebook } else { no_limits }
}

// ## Boats

// Every boat as she is now, by id.
pub fn State.fleet(self) -> Map<Text, Boat> {
  claim every id: Text { result.get(id) == @boats.row(id) }

  @boats.all().to_map()
}

pub fn State.fleet_of(self, class_id: Str) -> Map<Text, Boat> {
  claim every id: Text {
    result.get(id) == if @boats.row(id)?.class_id == class_id { @boats.row(id) } else { none }
  }

  @fleet().filter((_, boat) => boat.class_id == class_id)
}

// In all the classes together.
pub fn State.boats_owned(self, member_id: Str) -> Int {
  // The store only promises that `count_by` is exact up to 1 << 50 (stet doc STORE-PROOFS).
  claim result
    == min(@boats.contents().filter((_, boat) => boat.owner_id == member_id).size(), 1 << 50)

  @boats.count_by(it => it.owner, member_id)
}

pub spec fn State.may_race(self, boat_id: Text) -> Bool {
  @boats.row(boat_id) is some(boat)
    and @rulebook(boat.class_id).may_race(boat_id, boat.measurements)
}

// In any class, whether or not she's in it now.
pub fn State.holds_exemption(self, boat_id: Str) -> Bool {
  @classes.by_id.any((_, class) => class.rulebook.holds_exemption(boat_id))
}

// Whether a boat holds an exemption, or could get one from a ballot that's open.
pub fn State.is_exempt_or_at_stake(self, boat_id: Str) -> Bool {
  claim result
    == (@holds_exemption(boat_id) or any number: Int {
      @ballots.row(number) is some(ballot) and @puts_at_stake(ballot, boat_id)
    })

  for row in @ballots.all_with_key(it => it.stage, "open") {
    invariant every number: Int {
      if @ballots.row(number) is some(ballot) and not _rest.rows_left().has(number) {
        not @puts_at_stake(ballot, boat_id)
      }
    }

    if row.read(ballot => @puts_at_stake(ballot, boat_id)) { return true }
  }

  @holds_exemption(boat_id)
}

fn State.puts_at_stake(self, ballot: Ballot, boat_id: Str) -> Bool {
  ballot.status is :open
    and counting.is_at_stake(@rulebook(ballot.proposal.class_id), ballot.proposal, boat_id)
}

// ## Ballots

// What an open ballot proposes, without its fleet. This isn't saved.
pub data OpenBallot { number: Int, class_id: Text, limit: Limit }

fn if_open(number: Int, ballot: Ballot) -> OpenBallot? {
  if ballot.status is not :open { return none }
  OpenBallot { number, class_id: ballot.proposal.class_id, limit: ballot.proposal.limit }
}

// By ballot number.
pub fn State.open_ballots(self) -> Map<Int, OpenBallot> {
  claim every number: Int { result.get(number) == @ballot_if_open(number) }

  var found = Map<Int, OpenBallot>()
  for row in @ballots.all_with_key(it => it.stage, "open") {
    invariant every number: Int {
      found.get(number)
        == if _rest.rows_left().has(number) { none } else { @ballot_if_open(number) }
    }

    if row.read(ballot => if_open(row.key(), ballot)) is some(open) { found[row.key()] = open }
  }

  found
}

pub spec fn State.ballot_if_open(self, number: Int) -> OpenBallot? {
  ballot = try @ballots.row(number)
  Proposal { class_id, limit, .. } = ballot.proposal
  if ballot.status is :open { OpenBallot { number, class_id, limit } } else { none }
}

// The ballots that a member has opened and that are under 24 hours old, however they ended.
pub fn State.recent_ballots(self, member_id: Str, now: Now) -> Set<Int> {
  claim every number: Int {
    result.has(number)
      == (@ballots.row(number)?.proposal is some(proposal)
        and proposal.proposer_id == member_id
        and proposal.opened_at > now - 24h)
  }

  Set.of(@ballots.all_by(it => it.opening).after((member_id, now - 24h)).through(member_id).keys())
}

// ## Votes

// One ballot's votes, by voter id. A claim in main.stet limits who may call this.
pub fn State.votes_on(self, number: Int) -> Map<Text, Choice> {
  claim every voter_id: Text { result.get(voter_id) == @vote_of(number, voter_id) }

  var votes = Map<Text, Choice>()
  for row in @votes.all().under(number) {
    invariant every voter_id: Text {
      votes.get(voter_id)
        == if _rest.rows_left().has((number, voter_id)) { none } else { @vote_of(number, voter_id) }
    }

    vote = row.value()
    votes[row.key().1] = vote.read(private_rows.read_as(vote.owner)) else never
  }

  votes
}

// The choice that's saved for one member on one ballot.
pub spec fn State.vote_of(self, number: Int, voter_id: Text) -> Choice? {
  vote = try @votes.row((number, voter_id))
  vote.read(private_rows.read_as(vote.owner))
}

pub fn State.others_have_voted(self, number: Int, member_id: Str) -> Bool {
  claim result == any voter_id: Text { voter_id != member_id and @votes.has((number, voter_id)) }

  own_votes = if @votes.has((number, member_id)) { 1 } else { 0 }
  @votes.count_under(number) > own_votes
}
