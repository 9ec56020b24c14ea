import ../share/limits { max_length }
import ./helpers/rows { boat_of, proposal_of }

// Ann has three boats over 1,000 mm, Bo, Cy and Di have one each, and Ed's is exactly on it.
fn sample_fleet() -> Fleet {
  boats: List<(Text, Boat)> = [
    ("ann 1", boat_of("ann", 1_010)),
    ("ann 2", boat_of("ann", 1_020)),
    ("ann 3", boat_of("ann", 1_030)),
    ("bo", boat_of("bo", 1_040)),
    ("cy", boat_of("cy", 1_050)),
    ("di", boat_of("di", 1_060)),
    ("ed", boat_of("ed", 1_000)),
  ]

  Map.of_pairs(boats)
}

fn votes(yes: [Str], no: [Str] = [], abstain: [Str] = []) -> Votes {
  var given = Votes()
  for voter in yes { given[voter] = :yes }
  for voter in no { given[voter] = :no }
  for voter in abstain { given[voter] = :abstain }
  given
}

// The rulebook after a club's first ballot, on a maximum length.
fn first_ballot(length: Int, fleet: Fleet, given: Votes) -> Rulebook {
  proposal = proposal_of(max_length(length), fleet)
  enact(Rulebook {}, 1, proposal, count(Rulebook {}, proposal, given))
}

// The boats that may race after a ballot on a maximum length of 1,000 mm.
fn racing_after(given: Votes) -> List<Text> {
  book = first_ballot(1_000, sample_fleet(), given)
  sample_fleet().filter((id, boat) => book.may_race(id, boat.measurements)).keys()
}

test "each owner counts once, and only if one of their boats is newly excluded" {
  given = votes(yes: ["ann", "ed", "flo"], no: ["bo"], abstain: ["cy", "gus"])
  expect count(Rulebook {}, proposal_of(max_length(1_000), sample_fleet()), given)
    == Count { yes: 3, no: 1, abstentions: 2, boats: 6, owners: 4, owners_for: 1 }
}

test "exactly half of the owners isn't enough, even if they own most of the boats" {
  expect racing_after(votes(yes: ["ann", "bo", "ed"])).size == 7
}

test "more than half of the owners put all the boats out, even if they own few of them" {
  expect racing_after(votes(yes: ["bo", "cy", "di"], no: ["ann"])) == ["ed"]
}

test "an owner who abstains or stays away hasn't voted yes" {
  expect racing_after(votes(yes: ["ann"], abstain: ["bo", "cy"])).size == 7
}

test "a tie changes nothing, and nor does a ballot with no votes" {
  given = each(votes(yes: []), votes(yes: ["bo", "cy", "di"], no: ["ann", "ed", "flo"]))
  expect first_ballot(1_000, sample_fleet(), given) == Rulebook {}
}

test "a limit can pass in a club with no boats" {
  expect count(Rulebook {}, proposal_of(max_length(1_000), Map()), votes(yes: ["ann"])).outcome()
    is :excludes_nobody
  expect first_ballot(1_000, Map(), votes(yes: ["ann"])).rules.size == 1
}

test "the owner of a boat that's out already has no say in the exemptions" {
  book = first_ballot(1_045, sample_fleet(), votes(yes: ["cy", "di"]))
  proposal = proposal_of(max_length(1_000), sample_fleet(), book)
  totals = count(book, proposal, votes(yes: ["ann", "cy", "di"]))
  expect (totals.boats, totals.owners, totals.owners_for) == (4, 2, 1)
  expect totals.outcome() is :boats_exempt
}
