// A ballot's count, and what it means, in words and bars.
import ../../share/count { Choice, Count, Outcome }
import ../../src/ballots { ShownBallot }

table outcome_title(outcome: Outcome) -> Str {
  :rejected        => "Rejected"
  :excludes_nobody => "Passed"
  :boats_exempt    => "Passed, boats exempt"
  :boats_out       => "Passed, boats out"
}

table outcome_tone(outcome: Outcome) -> Literal {
  :rejected        => ""
  :excludes_nobody => "success"
  :boats_exempt    => "warning"
  :boats_out       => "danger"
}

// A ballot that was withdrawn has no outcome.
pub view OutcomeBadge(outcome: Outcome?) {
  match outcome {
    some(result) => <span class="badge {outcome_tone(result)}">{outcome_title(result)}</span>
    none => <span class="badge">"Withdrawn"</span>
  }
}

// What closing the ballot now would do.
pub fn forecast(ballot: ShownBallot) -> Text {
  on_the_ballot = forecast_for(ballot.count)
  late = ballot.late_changes.count(change => change.is_unprotected)
  if late == 0 or not ballot.count.passes() { return on_the_ballot }
  "{on_the_ballot} It would put out {late.with_noun("boat", "boats")} added or changed since it opened."
}

fn forecast_for(count: Count) -> Text {
  boats = count.boats.with_noun("boat", "boats")
  match count.outcome() {
    :rejected => "It would be rejected, since it needs more yes votes than no."
    :excludes_nobody => "It would pass, and exclude no boat on the ballot."
    :boats_exempt => "It would pass, and {boats} would be exempt."
    :boats_out => "It would pass, and {boats} would be out with no exemption."
  }
}

// What closing the ballot on this count did, and why.
pub fn account_of(count: Count) -> Text {
  votes = "{count.yes.with_noun("vote", "votes")} to {count.no}"
  support =
    "Of {count.owners.with_noun("affected owner", "affected owners")}, {count.owners_for} voted yes"
  boats = count.boats.with_noun("boat was", "boats were")
  match count.outcome() {
    :rejected => "Rejected, with {count.yes} for and {count.no} against. The limits didn't change."
    :excludes_nobody => "Passed by {votes}. It excluded no boat on the ballot."
    :boats_exempt =>
      "Passed by {votes}. {support}, which isn't more than half, so {boats} exempted."
    :boats_out => "Passed by {votes}. {support}, which is more than half, so {boats} put out."
  }
}

pub view OutcomeAlert(count: Count) {
  <p class="alert outcome {outcome_tone(count.outcome())}">{account_of(count)}</p>
}

pub view ChoiceBadge(choice: Choice?, is_open: Bool) {
  match choice {
    some(:yes) => <span class="badge success">"Voted yes"</span>
    some(:no) => <span class="badge danger">"Voted no"</span>
    some(:abstain) => <span class="badge">"Abstained"</span>
    none => <span class="badge no-vote">
      if is_open { "Yet to vote" } else { "Didn't vote" }
    </span>
  }
}

pub view VoteBar(count: Count) {
  <div class="tally">
    <div class="vote-bar" aria-hidden="true">
      <span class="yes" style.flex-grow="{count.yes}"></span>
      <span class="no" style.flex-grow="{count.no}"></span>
    </div>
    <p><span>"{count.yes} yes "</span><span>"{count.no} no"</span></p>
  </div>
}

// One pip for each affected owner, which is filled if they've voted yes.
pub view OwnerSupport(count: Count) {
  <div class="support">
    <div class="pips" aria-hidden="true">
      for i in 0..count.owners { <span class.filled={i < count.owners_for}></span> }
    </div>
    <p>
      "{count.owners_for} of {count.owners} voted yes. "
      <span class="muted">"It takes {count.owners_needed()} to rule out exemptions."</span>
    </p>
  </div>
}
