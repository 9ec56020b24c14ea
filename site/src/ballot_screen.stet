// One ballot: whose boats it would exclude, how the vote stands, and the buttons that end it.
import calls { Seen }
import icons { Icon }
import locale
import widgets/dialog
import ../../src/ballots { ShownBallot, Vote }
import ../../src/ending { Tally }
import ../../src/voting
import ./affected { AffectedOwners }
import ./chart { BallotChart }
import ./late_changes_list { LateChanges }
import ./layout { Shell }
import ./lost_exemptions { LostExemptions }
import ./results { ChoiceBadge, OutcomeAlert, OutcomeBadge }
import ./vote_panel { TheCount, YourVote }

view BallotScreen(number: Int) at "/ballots/{number}" in Shell {
  live page = await Server.ballots.page(number)
  live electorate = await Server.voting.electorate()
  live ballot = @page.ballot
  live yet_to_vote = @electorate.filter(voter => not @page.votes.any(it => it.voter_id == voter.id))

  <title>"Ballot {number}: {@ballot.limit.title()} for {@ballot.class_name}"</title>
  <header>
    <Heading ballot={@ballot}/>
    <div class="row">
      if @page.may_withdraw { <WithdrawButton ballot={@ballot}/> }
      if @page.may_close {
        <CloseButton ballot={@ballot} yet_to_vote={@yet_to_vote.size}/>
      }
    </div>
  </header>
  if not @ballot.reason.is_blank() { <blockquote class="motive">{@ballot.reason}</blockquote> }
  if @ballot.stage is :closed(_) { <OutcomeAlert count={@ballot.count}/> }
  if @ballot.stage is :withdrawn {
    <p class="empty">"{@ballot.proposer} withdrew this before anyone else had voted."</p>
  } else {
    <div class="columns top">
      <div class="stack wide roomy">
        <div class="card">
          <BallotChart ballot={@ballot}/>
        </div>
        <Excluded ballot={@ballot} votes={@page.votes}/>
        <LostExemptions
          boats={@ballot.losing_exemptions}
          book={@ballot.rulebook}
          limit={@ballot.limit}
        />
        <LateChanges changes={@ballot.late_changes} measure={@ballot.limit.measure}/>
      </div>
      <div class="stack">
        if @ballot.stage is :open { <YourVote ballot={@ballot}/> }
        <TheCount ballot={@ballot} votes={@page.votes} yet_to_vote={@yet_to_vote}/>
      </div>
    </div>
  }
}

view Heading(ballot: ShownBallot) {
  <hgroup>
    <p class="eyebrow">
      "Ballot {ballot.number} "
      match ballot.stage {
        :open => <span class="badge primary">"Open"</span>
        :withdrawn => <OutcomeBadge outcome={none}/>
        :closed(_) => <OutcomeBadge outcome={ballot.count.outcome()}/>
      }
    </p>
    <h1>{ballot.limit.title()}</h1>
    <p class="ballot-class">"For {ballot.class_name}"</p>
    <p>
      "Proposed by {ballot.proposer}. Measurements frozen on {locale.date_time(ballot.opened_at)}."
    </p>
    if ballot.stage is :closed(closed) {
      <p>"Closed by {closed.measurer} on {locale.date_time(closed.at)}."</p>
    }
  </hgroup>
}

fn excluded_heading(ballot: ShownBallot) -> Text {
  count = ballot.count
  if count.boats == 0 { return "It excludes no boat on the ballot" }
  boats = affected.boats_and_owners(count.boats, count.owners)
  if ballot.stage is :open { return "{boats} would stop qualifying" }
  match count.outcome() {
    :boats_exempt => "{boats} got an exemption"
    :boats_out => "{boats} stopped qualifying"
    :rejected | :excludes_nobody => "{boats} would have stopped qualifying"
  }
}

view Excluded(ballot: ShownBallot, votes: List<Vote>) {
  <div class="stack tight">
    <h2>{excluded_heading(ballot)}</h2>
    <AffectedOwners boats={affected.on_ballot(ballot)} limit={ballot.limit} buyers={ballot.buyers}>
      view aside(owner_id) {
        <ChoiceBadge
          choice={votes.first_where(vote => vote.voter_id == owner_id)?.choice}
          is_open={ballot.stage is :open}
        />
      }
    </AffectedOwners>
  </div>
}

view CloseButton(ballot: ShownBallot, yet_to_vote: Int) {
  fn close() {
    // allow(unchecked-edit): the question below describes this very count.
    seen = Seen.of(Tally {
      number: ballot.number,
      count: ballot.count,
      excluded_ids: ballot.excluded_ids,
    })

    missing = yet_to_vote.with_noun("member has", "members have")
    turnout = if yet_to_vote == 0 { "Everyone has voted." } else { "{missing} yet to vote." }
    is_sure = await dialog.confirm(
      "Close {ballot.class_name} ballot {ballot.number} for good?",
      detail: "{results.forecast(ballot)} {turnout}",
      accept: "Close it",
    )

    if is_sure { await Server.ending.close(seen) }
  }

  <button class="primary" on.click={await close()}>
    <Icon name={icons.gavel}/>"Close the ballot"
  </button>
}

view WithdrawButton(ballot: ShownBallot) {
  <button
    on.click={
      if await dialog.confirm(
        "Withdraw {ballot.class_name} ballot {ballot.number}?",
        accept: "Withdraw it",
      ) {
        await Server.ending.withdraw(ballot.number)
      }
    }
  >
    "Withdraw"
  </button>
}
