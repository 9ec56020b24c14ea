// The side of a ballot's screen: the member's own vote, the count, and who voted how.
import locale
import ../../share/count { Choice }
import ../../src/ballots { ShownBallot, Vote }
import ../../src/voting { Voter }
import ./affected
import ./lost_exemptions
import ./results { OwnerSupport, VoteBar }

pub view YourVote(ballot: ShownBallot) {
  <div class="card stack your-vote">
    <h2>"Your vote"</h2>
    <OwnersWarnings ballot={ballot}/>
    <WhoCounts ballot={ballot}/>
    <div class="choices" role="group" aria-label="Your vote">
      for choice in Choice.all {
        <button
          class={choice.name}
          aria-pressed={ballot.my_vote == choice}
          on.click={await Server.voting.vote(ballot.number, choice)}
        >
          {choice.title}
        </button>
      }
    </div>
    <p class="muted">"Members can see your vote, and you can change it until the ballot closes."</p>
  </div>
}

// What the ballot would do to the boats that the member owns today.
view OwnersWarnings(ballot: ShownBallot) {
  live changed = ballot.late_changes.filter(change => change.owner.is_me)
  live away = @changed.filter(change => {
    ballot.excluded_ids.has(change.id) and change.events.any(it => it is :moved_out(_))
  })

  live excluded = affected.on_ballot(ballot).filter(boat => {
    affected.present_owner(boat, ballot.buyers).is_me and not @away.any(it => it.id == boat.id)
  })

  if not @excluded.is_empty() {
    <p class="alert warning">
      "Your {locale.list(@excluded.map(boat => boat.name))} would stop qualifying. If most affected owners vote yes, there's no exemption."
    </p>
  }
  for change in @away {
    <p class="alert warning">
      "Your {change.name} has been moved out, but is still on the ballot. If most affected owners vote yes, she has no exemption to come back to."
    </p>
  }
  for boat in ballot.losing_exemptions if boat.is_mine {
    <p class="alert warning">
      "Your {boat.name} isn't on the ballot. If it passes, her exemption {lost_exemptions.extent(ballot.rulebook, ballot.limit, boat)} ends."
    </p>
  }
  for change in @changed if change.is_unprotected {
    <p class="alert danger">
      "Your {change.name} isn't on the ballot as she is now. If it passes, she's out with no exemption."
    </p>
  }
}

// Tells both the seller and the buyer of a listed boat that the seller still counts.
view WhoCounts(ballot: ShownBallot) {
  for change in ballot.late_changes if ballot.excluded_ids.has(change.id) {
    for i, happened in change.events key i {
      :handed_over(seller) = happened else continue
      if seller.is_me {
        <p class="alert">
          "You owned {change.name} when this ballot opened, so you still count as her owner on it."
        </p>
      } else if change.owner.is_me {
        <p class="alert">
          "{seller.name} owned {change.name} when this ballot opened, and still counts as her owner on it."
        </p>
      }
    }
  }
}

pub view TheCount(ballot: ShownBallot, votes: List<Vote>, yet_to_vote: List<Voter>) {
  <div class="card stack">
    <h2>
      if ballot.stage is :open { "If it closed now" } else { "The count" }
    </h2>
    if ballot.stage is :open {
      <p class="forecast" role="status">{results.forecast(ballot)}</p>
    }
    <div class="stack tight">
      <h3>"All members"</h3>
      <VoteBar count={ballot.count}/>
    </div>
    if ballot.count.owners > 0 {
      <div class="stack tight">
        <h3>"Affected owners"</h3>
        <OwnerSupport count={ballot.count}/>
      </div>
    }
    <dl class="roll">
      for choice in Choice.all {
        <Names
          title={choice.title}
          names={votes.filter(it => it.choice == choice).map(it => it.voter)}
        />
      }
      if ballot.stage is :open {
        <Names title="Yet to vote" names={yet_to_vote.map(it => it.name)}/>
      }
    </dl>
  </div>
}

view Names(title: Str, names: List<Text>) {
  if not names.is_empty() {
    <dt>{title}</dt>
    <dd>{names.sorted_by(name => name.lower_ascii()).join(", ")}</dd>
  }
}
