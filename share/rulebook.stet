// The limits that are in force and the exemptions from them, which together say who may race. The
// page shares this code with the server, so a preview can't disagree with a result.
import json { Json }
import ./limits { Limit }
import ./measurements { Amount, Measurements }

// `figure` is the boat's measurement as the ballot froze it.
pub data Exemption { figure: Amount, ballot: Int }

// A limit, the ballot that passed it, and its exemptions by boat id.
pub data Rule { limit: Limit, ballot: Int, exemptions: Map<Text, Exemption> }

// How a boat stands with one limit. `outgrown` is for one that has been remeasured beyond her
// exemption, unless the limit has since been loosened at least as far.
pub type Verdict = meets | exempt(Exemption) | outgrown(Exemption) | breaks

pub fn Verdict.lets_race(self) -> Bool { self is :meets | :exempt(_) }

fn judge(limit: Limit, exemption: Exemption?, boat: Measurements) -> Verdict {
  figure = boat.get(limit.measure)
  if limit.admits(figure) { return :meets }
  held = exemption else return :breaks
  if limit.admits(held.figure) { return :breaks }
  if limit.excess(figure) <= limit.excess(held.figure) { :exempt(held) } else { :outgrown(held) }
}

pub fn Rule.verdict(self, boat_id: Str, boat: Measurements) -> Verdict {
  claim (result is :meets) == is_within(boat, @limit, @limit.amount)
  claim if result is :exempt(held) | :outgrown(held) { @exemptions.get(boat_id) == held }

  // No edit takes a boat further outside a limit than her exemption's figure and leaves her racing.
  claim result.lets_race()
    == (@limit.admits(boat.get(@limit.measure))
      or (@exemptions.get(boat_id) is some(held)
        and Limit { ..@limit, amount: held.figure }.admits(boat.get(@limit.measure))))

  judge(@limit, @exemptions.get(boat_id), boat)
}

// The figure that a boat is told to keep within is just as far as she may go, so nobody alters her
// more than they have to. She's only told of an exemption if it goes further than the limit.
pub proof fn verdicts_give_the_furthest_figure(
  rule: Rule,
  boat_id: Str,
  boat: Measurements,
  altered: Measurements,
) {
  spec may_race = rule.verdict(boat_id, altered).lets_race()
  claim match rule.verdict(boat_id, boat) {
    :meets => true
    :breaks => may_race == is_within(altered, rule.limit, rule.limit.amount)
    :exempt(held) | :outgrown(held) =>
      may_race == is_within(altered, rule.limit, held.figure) and held.figure != rule.limit.amount
  }
}

// It has one rule of each kind at most, in the order that they were passed. Each limit that passes
// is also added to `passed`, and stays there once it has been replaced.
pub data Rulebook { rules: List<Rule> = [], passed: List<Limit> = [] }

// All of it is meant for every member, so it is sent as it is saved.
pub Rulebook is Json

pub fn Rulebook.may_race(self, boat_id: Str, boat: Measurements) -> Bool {
  // She is within every limit, or within the figure of her own exemption from it.
  claim result == every rule in @rules {
    is_within(boat, rule.limit, rule.limit.amount)
      or (rule.exemptions.get(boat_id) is some(held) and is_within(boat, rule.limit, held.figure))
  }

  @rules.all(rule => rule.verdict(boat_id, boat).lets_race())
}

// Whether a boat would meet a limit of this kind if it were set at `amount`. This is what the
// claims go by, so it mustn't call the code that they check.
pub spec fn is_within(boat: Measurements, kind: Limit, amount: Int) -> Bool {
  match (kind.measure, kind.bound) {
    (:length, :maximum) => boat.length <= amount
    (:length, :minimum) => boat.length >= amount
    (:weight, :maximum) => boat.weight <= amount
    (:weight, :minimum) => boat.weight >= amount
    (:sail_area, :maximum) => boat.sail_area <= amount
    (:sail_area, :minimum) => boat.sail_area >= amount
  }
}

pub table Standing | title: Str  | tone: Literal {
  qualifies        | "Qualifies" | "success"
  exempt           | "Exempt"    | "warning"
  out              | "Out"       | "danger"
}

pub fn standing_of(book: Rulebook, boat_id: Str, boat: Measurements) -> Standing {
  claim (result is :out) == not book.may_race(boat_id, boat)
  claim (result is :qualifies)
    == every rule in book.rules { is_within(boat, rule.limit, rule.limit.amount) }

  if not book.may_race(boat_id, boat) { return :out }
  if book.rules.all(rule => rule.verdict(boat_id, boat) is :meets) { :qualifies } else { :exempt }
}

// That's so whether or not she needs it at her present figures.
pub fn Rulebook.holds_exemption(self, boat_id: Str) -> Bool {
  @rules.any(rule => rule.exemptions.has(boat_id))
}

// The rule that `limit` would take the place of.
pub fn Rulebook.replaced_by(self, limit: Limit) -> Rule? {
  claim match result {
    some(rule) => @rules.has(rule) and rule.limit.is_same_kind(limit)
    none => every rule in @rules { not rule.limit.is_same_kind(limit) }
  }

  @rules.first_where(rule => rule.limit.is_same_kind(limit))
}

// Says why `limit` can't be put to a ballot, or returns none if it can.
pub fn Rulebook.objection_to(self, limit: Limit) -> Text? {
  claim (result is none)
    == every rule in @rules { rule.limit != limit and not limit.contradicts(rule.limit) }

  if @rules.any(rule => rule.limit == limit) { return "That limit is already in force." }
  opposite = (try @rules.first_where(rule => limit.contradicts(rule.limit))).limit
  "No boat could meet both that and the {opposite.kind_text()} of {opposite.amount_text()}."
}

// The rule that `limit` would become if it exempted nobody new. Exemptions carry over to a looser
// limit, and end at a tighter one.
pub fn Rulebook.rule_for(self, limit: Limit, ballot: Int = 0) -> Rule {
  var rule = Rule { limit, ballot, exemptions: Map() }
  if @replaced_by(limit) is some(earlier) and limit.loosens(earlier.limit) {
    rule.exemptions = earlier.exemptions
  }

  rule
}

// The exemption that a boat would lose if `limit` passed.
pub fn Rulebook.exemption_ended_by(self, limit: Limit, boat_id: Str) -> Exemption? {
  claim if result is not none { result == @replaced_by(limit)?.exemptions.get(boat_id) }

  earlier = try @replaced_by(limit)
  if limit.loosens(earlier.limit) { none } else { earlier.exemptions.get(boat_id) }
}

// Whether `limit` would end the exemption of a boat that its ballot doesn't list, and so has to
// warn of. She may be away in another class.
pub fn Rulebook.loses_exemption(self, limit: Limit, boat_id: Str, excluded_ids: Set<Text>) -> Bool {
  not excluded_ids.has(boat_id) and @exemption_ended_by(limit, boat_id) is not none
}

// The rulebook once `rule` has taken the place of the one of its kind.
pub fn Rulebook.amended(self, rule: Rule) -> Rulebook {
  claim every kind: Limit {
    if not kind.is_same_kind(rule.limit) { result.replaced_by(kind) == @replaced_by(kind) }
  }

  var rules = @rules.filter(other => not other.limit.is_same_kind(rule.limit))
  rules.push(rule)
  Rulebook { rules, passed: @passed + [rule.limit] }
}

// Whether each of these rules either lets a boat race, or has been loosened to admit her at some
// time before `later`. Limits that have come in or been tightened since don't count against her.
pub fn Rulebook.has_cleared(self, later: Rulebook, boat_id: Str, boat: Measurements) -> Bool {
  claim result == every rule in @rules {
    rule.verdict(boat_id, boat).lets_race() or later.has_admitted(self, rule.limit, boat)
  }

  @rules.all(rule => {
    rule.verdict(boat_id, boat).lets_race() or later.has_admitted(self, rule.limit, boat)
  })
}

// Whether a boat is within any limit of this kind that has passed since `earlier`.
pub fn Rulebook.has_admitted(self, earlier: Rulebook, kind: Limit, boat: Measurements) -> Bool {
  any i, limit in @passed {
    i >= earlier.passed.size and limit.is_same_kind(kind) and limit.admits(boat.get(kind.measure))
  }
}

// Whether a boat may race now, and couldn't under `limit` without a new exemption.
pub fn Rulebook.newly_excludes(self, limit: Limit, boat_id: Str, boat: Measurements) -> Bool {
  claim result
    == (@may_race(boat_id, boat) and not @amended(@rule_for(limit)).may_race(boat_id, boat))

  // A looser limit never puts a boat out.
  claim if @replaced_by(limit) is some(earlier) and limit.loosens(earlier.limit) { not result }

  @may_race(boat_id, boat) and not @rule_for(limit).verdict(boat_id, boat).lets_race()
}

// Like `newly_excludes`, but leaves aside the limits of other kinds, which she may or may not meet.
pub fn Rulebook.newly_bars(self, limit: Limit, boat_id: Str, boat: Measurements) -> Bool {
  claim @newly_excludes(limit, boat_id, boat) == (result and @may_race(boat_id, boat))
  claim result
    == (not is_within(boat, limit, limit.amount)
      and not (@replaced_by(limit) is some(earlier) and limit.loosens(earlier.limit))
      and every rule in @rules {
        if rule.limit.is_same_kind(limit) { rule.verdict(boat_id, boat).lets_race() }
      })

  @rules.all(rule => not rule.limit.is_same_kind(limit) or rule.verdict(boat_id, boat).lets_race())
    and not @rule_for(limit).verdict(boat_id, boat).lets_race()
}

// Whether a boat keeps a ballot on `limit` from opening, by being at stake with fresh figures.
pub fn Rulebook.is_fresh_and_at_stake(
  self,
  limit: Limit,
  boat_id: Str,
  boat: Measurements,
  fresh_until: Moment?,
  now: Moment,
) -> Bool {
  fresh_until is some(until) and now < until and @newly_bars(limit, boat_id, boat)
}

// What a proposed limit would do to a boat, before any new exemptions.
pub type Effect = newly_excluded | let_back_in | still_exempt | still_races | already_out

pub fn Rulebook.effect(self, limit: Limit, boat_id: Str, boat: Measurements) -> Effect {
  claim (result is :newly_excluded) == @newly_excludes(limit, boat_id, boat)

  if @newly_excludes(limit, boat_id, boat) { return :newly_excluded }
  if @may_race(boat_id, boat) {
    return if limit.admits(boat.get(limit.measure)) { :still_races } else { :still_exempt }
  }

  if @amended(@rule_for(limit)).may_race(boat_id, boat) { :let_back_in } else { :already_out }
}
