// Whether a boat may race, and why.
import ../../share/limits { Limit }
import ../../share/measurements { Measurements }
import ../../share/rulebook { Exemption, Rule, Rulebook, Standing, Verdict }

// A sentence about one limit, and the ballot that it comes from.
pub data Reason { text: Text, ballot: Int }

pub fn exemption_text(limit: Limit, held: Exemption) -> Text {
  if limit.admits(held.figure) {
    return "Holds an exemption, but the {limit.kind_text()} of {limit.amount_text()} now allows all that it did"
  }

  "Exempt from the {limit.kind_text()} of {limit.amount_text()}, {limit.bound.as_far_as} {limit.measure.text(held.figure)}"
}

pub fn reason_for(rule: Rule, boat_id: Str, boat: Measurements) -> Reason {
  limit = rule.limit
  named = "the {limit.kind_text()} of {limit.amount_text()}"
  excess = limit.excess_text(boat.get(limit.measure))
  match rule.verdict(boat_id, boat) {
    :meets => Reason { text: "Meets {named}", ballot: rule.ballot }
    :breaks => Reason { text: "{excess} {named}", ballot: rule.ballot }
    :exempt(held) => Reason { text: exemption_text(limit, held), ballot: held.ballot }
    :outgrown(held) => Reason {
      text: "{excess} {named}, and only exempt {limit.bound.as_far_as} {limit.measure.text(held.figure)}",
      ballot: held.ballot,
    }
  }
}

// The limits that keep a boat out, or else the exemptions that she races by.
pub fn deciding_reasons(book: Rulebook, boat_id: Str, boat: Measurements) -> List<Reason> {
  may_race = book.may_race(boat_id, boat)
  deciding = book.rules.filter(rule => {
    verdict = rule.verdict(boat_id, boat)
    verdict is not :meets and verdict.lets_race() == may_race
  })

  deciding.map(rule => reason_for(rule, boat_id, boat))
}

pub view StandingBadge(standing: Standing) {
  <span class="badge {standing.tone}">{standing.title}</span>
}

pub view ReasonText(reason: Reason) {
  <span class="reason">
    "{reason.text} "
    <a href="/ballots/{reason.ballot}">"(ballot {reason.ballot})"</a>
  </span>
}
