// Helpers that open, vote on and close ballots.
import calls { ExportCall, Seen }
import server/scenarios { TestClient }
import ../../share/count { Choice, Count }
import ../../share/limits { Limit }
import ../ballots
import ../boats
import ../ending { Tally }
import ../proposing { Preview }
import ../state { general_id }
import ../voting
import ./account_calls { signed_in }
import ./class_calls { rulebook_of }

// The call from a page that shows `excluded_ids` as the boats that would be out.
pub fn proposal(
  limit: Limit,
  excluded_ids: List<Text> = [],
  reason: Str = "",
  class_id: Str = general_id,
) -> ExportCall<Int> {
  Server.proposing.propose(
    Seen.of(Preview { class_id, limit, excluded_ids: Set.of(excluded_ids) }),
    reason,
  )
}

// Proposes a limit as a page that's up to date would, and returns the ballot's number.
pub fn open_ballot(
  member: TestClient,
  limit: Limit,
  reason: Str = "",
  class_id: Str = general_id,
) -> Int {
  book = rulebook_of(member, class_id)
  excluded = member.send(Server.boats.fleet()).boats.filter(boat => {
    boat.class_id == class_id and book.newly_excludes(limit, boat.id, boat.details.measurements)
  })

  member.send(proposal(limit, excluded.map(boat => boat.id), reason, class_id))
}

pub fn cast(number: Int, choice: Choice, voters: [TestClient]) {
  for voter in voters { voter.send(Server.voting.vote(number, choice)) }
}

pub fn count_of(member: TestClient, number: Int) -> Count {
  member.send(Server.ballots.page(number)).ballot.count
}

// The call from a page that shows ballot `number` as `viewer` would see it now.
pub fn closing(viewer: TestClient, number: Int) -> ExportCall<()> {
  ballot = viewer.send(Server.ballots.page(number)).ballot
  Server.ending.close(Seen.of(Tally {
    number,
    count: ballot.count,
    excluded_ids: ballot.excluded_ids,
  }))
}

pub fn close_ballot(number: Int) {
  measurer = signed_in("measurer")
  measurer.send(closing(measurer, number))
}

// Closes a ballot once each of `voters` has voted yes.
pub fn pass_ballot(number: Int, voters: [TestClient]) {
  cast(number, :yes, voters)
  close_ballot(number)
}

// Only its proposer votes.
pub fn pass_limit(proposer: TestClient, limit: Limit, class_id: Str = general_id) {
  pass_ballot(open_ballot(proposer, limit, class_id: class_id), [copy proposer])
}
