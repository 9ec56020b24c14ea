// The first screen: the ballots that are open, the limits in force, and how they came to be.
import icons { Icon }
import extra/data_table { Query }
import ../../share/measurements { Measure }
import ../../share/rulebook { Rulebook }
import ../../src/ballots { ClassSummary, ShownBallot }
import ../../src/classes { ShownClass }
import ../../src/history
import ./affected
import ./boat_forms { RegisterBoat }
import ./chart { BallotChart }
import ./layout { Shell }
import ./past_ballots { PastBallots }
import ./results { ChoiceBadge, VoteBar }

view HomeScreen(
  edit sort: Text = "",
  edit page: Int = 1,
  edit page_size: Int = 25,
) at "/" in Shell {
  live overview = await Server.ballots.overview()
  live query = Query { sort: @sort, page: @page, page_size: @page_size }

  // An awaited query's arguments can only use the screen's parameters, so this can't pass `@query`.
  live past =
    await Server.history.past_ballots(Query { sort: @sort, page: @page, page_size: @page_size })

  <title>"Ballots"</title>
  <header>
    <h1>"Ballots"</h1>
    <a class="button" class.primary={@overview.has_boat} href="/propose">
      <Icon name={icons.ruler}/>"Propose a limit"
    </a>
  </header>
  <FirstBoat has_boat={@overview.has_boat} classes={@overview.classes.map(it => it.class)}/>
  if @overview.open.is_empty() {
    <p class="empty">"No ballot is open. Any member can propose a limit."</p>
  }
  for ballot in @overview.open { <OpenBallotCard ballot={ballot}/> }
  <section>
    <h2>"Limits in force"</h2>
    for summary in @overview.classes key summary.class.id { <ClassLimits summary={summary}/> }
  </section>
  if @past.total > 0 {
    <section>
      <h2>"Past ballots"</h2>
      <PastBallots
        found={@past}
        query={@query}
        on.query={(@sort, @page, @page_size) = (value.sort, value.page, value.page_size)}
      />
    </section>
  }
}

view FirstBoat(has_boat: Bool, classes: List<ShownClass>) {
  var is_registering = false

  if not has_boat {
    <div class="alert primary row first-boat">
      <p>
        "You have no boat on the register. A ballot can only exempt boats that were there when it opened."
      </p>
      <button class="primary" on.click={@is_registering = true}>"Register a boat"</button>
    </div>
  }
  if @is_registering {
    <RegisterBoat classes={classes} on.close={@is_registering = false}/>
  }
}

view OpenBallotCard(ballot: ShownBallot) {
  live excluded = affected.on_ballot(ballot)
  live late = ballot.late_changes.filter(change => change.is_unprotected)
  live losing = ballot.losing_exemptions
  live affects_me = affected.any_is_mine(@excluded, ballot.buyers)
    or affected.any_is_mine(@losing)
    or @late.any(change => change.owner.is_me)

  <article class="card open-ballot">
    <div class="stack">
      <hgroup>
        <p class="eyebrow">"Ballot {ballot.number}, proposed by {ballot.proposer}"</p>
        <h2>{ballot.limit.title()}</h2>
        <p class="ballot-class">"For {ballot.class_name}"</p>
      </hgroup>
      <p class="who">
        if @excluded.is_empty() {
          "No boat on the ballot would stop qualifying."
        } else {
          "Would stop qualifying: {affected.names_of(@excluded, ballot.buyers)}."
        }
      </p>
      if not @losing.is_empty() {
        <p class="who">"Would lose an exemption: {affected.names_of(@losing)}."</p>
      }
      if not @late.is_empty() {
        <p class="who">
          "Added or changed since it opened, and out if it passes: {@late.map(it => "{it.name} ({it.owner.name})").join(", ")}."
        </p>
      }
      <VoteBar count={ballot.count}/>
      <div class="row">
        <a class="button" href="/ballots/{ballot.number}">
          if ballot.my_vote is none {
            "Vote on ballot {ballot.number}"
          } else {
            "See ballot {ballot.number}"
          }
        </a>
        if ballot.my_vote is not none { <ChoiceBadge choice={ballot.my_vote} is_open={true}/> }
        if @affects_me {
          <span class="badge warning">"Affects your boat"</span>
        }
      </div>
    </div>
    <BallotChart ballot={ballot}/>
  </article>
}

view ClassLimits(summary: ClassSummary) {
  <div class="stack tight class-limits">
    <div class="row">
      <h3>{summary.class.name}</h3>
      <p class="muted">"{summary.racing} of {summary.boats.with_noun("boat", "boats")} may race"</p>
    </div>
    <dl class="stats in-force">
      for measure in Measure.all {
        <LimitsOn measure={measure} book={summary.class.rulebook}/>
      }
    </dl>
  </div>
}

view LimitsOn(measure: Measure, book: Rulebook) {
  live rules = book.rules.filter(rule => rule.limit.measure == measure)

  <div>
    <dt>{measure.title}</dt>
    if @rules.is_empty() { <dd class="muted">"No limit"</dd> }
    for rule in @rules.sorted_by(it => it.limit.bound is :maximum) key rule.ballot {
      <dd>
        "{rule.limit.amount_text()} "
        <a href="/ballots/{rule.ballot}">"{rule.limit.bound.name}, by ballot {rule.ballot}"</a>
      </dd>
    }
  </div>
}
