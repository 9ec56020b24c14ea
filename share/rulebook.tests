import ./limits { max_length, min_length, min_weight }

fn hull(length: Amount, weight: Amount = 4_000) -> Measurements {
  Measurements { length, weight, sail_area: 6_000 }
}

const osprey_exemption = Exemption { figure: 1_050, ballot: 1 }

// The maximum length is 1,000 mm, from which Osprey is exempt, and the minimum weight is 4,000 g.
fn sample() -> Rulebook {
  exemptions = Map.of_pairs([(Text("osprey"), osprey_exemption)])
  Rulebook {
    rules: [
      Rule { limit: max_length(1_000), ballot: 1, exemptions },
      Rule { limit: min_weight(4_000), ballot: 2, exemptions: Map() },
    ],
  }
}

test "with no limits, any boat may race" (boat: Measurements) {
  expect Rulebook {}.may_race("tern", boat)
}

test "an exemption covers one boat, up to her frozen figure" {
  rule = sample().rules[0]
  expect rule.verdict("osprey", hull(1_000)) is :meets
  expect rule.verdict("osprey", hull(each(1_001, 1_050))) == :exempt(osprey_exemption)
  expect rule.verdict("osprey", hull(1_051)) == :outgrown(osprey_exemption)
  expect rule.verdict("tern", hull(1_001)) is :breaks
}

test "an exemption from one limit doesn't excuse another" {
  expect sample().may_race("osprey", hull(1_050))
  expect not sample().may_race("osprey", hull(1_050, weight: 3_999))
}

test "a tighter limit newly excludes those who may race, by exemption too, and nobody else" {
  tighter = max_length(980)
  expect sample().effect(tighter, "tern", hull(980)) is :still_races
  expect sample().effect(tighter, "tern", hull(981)) is :newly_excluded
  expect sample().effect(tighter, "osprey", hull(1_050)) is :newly_excluded
  expect sample().effect(tighter, "tern", hull(1_050)) is :already_out
  expect sample().effect(tighter, "tern", hull(990, weight: 3_000)) is :already_out
}

test "a looser limit keeps its exemptions, and may let boats back in" {
  looser = max_length(1_020)
  expect sample().effect(looser, "osprey", hull(1_050)) is :still_exempt
  expect sample().effect(looser, "tern", hull(1_020)) is :let_back_in
  expect sample().effect(looser, "tern", hull(1_021)) is :already_out
  expect sample().effect(looser, "tern", hull(1_020, weight: 3_000)) is :already_out
}

test "a limit replaces only the one of its kind" {
  amended = sample().amended(sample().rule_for(max_length(980), ballot: 3))
  expect amended.rules.map(rule => rule.limit) == [min_weight(4_000), max_length(980)]
}

test "a limit can't be proposed if it's in force, or no boat could meet it" {
  expect sample().objection_to(max_length(1_000)) == "That limit is already in force."
  expect sample().objection_to(min_length(1_001))
    == "No boat could meet both that and the maximum length of 1,000 mm."
  expect sample().objection_to(each(min_length(1_000), max_length(999))) is none
}
