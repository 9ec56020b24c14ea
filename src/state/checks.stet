// Has the store run rules.stet and invariants.stet on every change.
part of state

pub State is saved_state.Stored {
  keeps_members = true
  keeps_jobs = true
  staff_role = Role.secretary.rank  // The lowest rank for an export that takes `Staff`.

  // This runs after every change, and saves nothing if a rule is broken. Each `proved require` also
  // has the prover show that no mutation breaks its rule, including any that's added later.
  fn rules(before: State, after: State, edit tx: saved_state.Tx) {
    // A new table won't compile until it's listed here, as a reminder to give it a rule.
    State { names: _, senders: _, boats: _, ballots: _, votes: _, classes: _ } = after

    // ## People

    tx.guard_rule(
      "only staff can set someone else's name",
      rules.names_are_their_own(before, after, tx),
    )

    var kept = tx.keeps_rule(
      "an invitation is sent in its sender's own name",
      rules.invitations_name_their_senders(before, after, tx),
    )
    proved require kept

    // This one is only guarded, since the prover doesn't follow what's done to accounts.
    tx.guard_rule(
      "no invitation outlasts its sender's right to send it",
      rules.invitations_end_with_the_right_to_send_them(after, tx),
    )

    kept = tx.keeps_rule(
      "only a member changes anything in the club",
      rules.only_members_act(before, after, tx),
    )
    proved require kept

    // ## Classes

    kept = tx.keeps_rule(
      "only a measurer adds, renames or removes a class",
      rules.only_measurers_change_classes(before, after, tx),
    )
    proved require kept

    // ## Boats

    kept = tx.keeps_rule(
      "a new boat belongs to whoever registered her",
      rules.boats_start_with_their_owners(before, after, tx),
    )
    proved require kept

    kept = tx.keeps_rule(
      "only a measurer registers more than 100 boats",
      rules.members_register_up_to_100_boats(before, after, tx),
    )
    proved require kept

    kept = tx.keeps_rule(
      "only a measurer hands a boat over, and changes nothing else of hers",
      rules.only_measurers_hand_boats_over(before, after, tx),
    )
    proved require kept

    kept = tx.keeps_rule(
      "a boat is only handed to a member who has been let in",
      rules.boats_go_to_members(before, after, tx),
    )
    proved require kept

    kept = tx.keeps_rule(
      "only her owner or a measurer changes a boat",
      rules.boats_change_by_owner_or_measurer(before, after, tx),
    )
    proved require kept

    kept = tx.keeps_rule(
      "only a measurer confirms a boat's figures",
      rules.only_measurers_confirm(before, after, tx),
    )
    proved require kept

    kept = tx.keeps_rule(
      "a boat's figures are dated when they're entered",
      rules.figures_keep_their_dates(before, after, tx),
    )
    proved require kept

    kept = tx.keeps_rule(
      "only a measurer renames a boat that's exempt or at stake",
      rules.protected_boats_keep_their_names(before, after, tx),
    )
    proved require kept

    kept = tx.keeps_rule(
      "only a measurer moves a boat, and changes nothing else of hers",
      rules.only_measurers_move_boats(before, after, tx),
    )
    proved require kept

    // This one is only guarded, since the prover doesn't know that `tx.new_id` never repeats.
    tx.guard_rule(
      "a new boat never takes an id that a ballot or an exemption has",
      rules.new_boats_have_new_ids(before, after),
    )

    // ## Opening a ballot

    kept = tx.keeps_rule(
      "a ballot opens on the fleet as it is",
      rules.ballots_open_on_the_real_fleet(before, after, tx),
    )
    proved require kept

    kept = tx.keeps_rule(
      "no ballot opens with fresh figures at stake",
      rules.ballots_open_on_settled_figures(before, after, tx),
    )
    proved require kept

    kept = tx.keeps_rule(
      "only a measurer opens more than 50 ballots in 24 hours",
      rules.members_open_up_to_50_ballots_a_day(before, after, tx),
    )
    proved require kept

    kept = tx.keeps_rule(
      "a ballot's limit and measurements never change",
      rules.proposals_are_frozen(before, after),
    )
    proved require kept

    // ## Votes

    kept = tx.keeps_rule(
      "each member casts one vote, and only their own",
      rules.votes_are_their_own(before, after, tx),
    )
    proved require kept

    kept = tx.keeps_rule(
      "votes only change while their ballot is open",
      rules.votes_come_in_time(before, after),
    )
    proved require kept

    // ## Results

    kept = tx.keeps_rule(
      "a ballot ends once, and only a measurer closes one",
      rules.ballots_end_once_by_the_right_person(before, after, tx),
    )
    proved require kept

    kept = tx.keeps_rule(
      "a ballot's result is what its votes say",
      rules.results_follow_the_votes(before, after),
    )
    proved require kept

    kept = tx.keeps_rule(
      "limits and exemptions only change by their class's ballots",
      rules.rulebooks_change_by_their_own_ballots(before, after),
    )
    proved require kept

    kept = tx.keeps_rule(
      "no change touches both a boat and a ballot",
      rules.boats_and_ballots_change_apart(before, after),
    )
    proved require kept

    // ## Invariants

    // So no mutation breaks these invariants. Only tests skip proofs (see package.stet).
    if not tx.skips_proof {
      proved require if invariants.limits_hold(before) { invariants.limits_hold(after) }
      proved require if invariants.classes_exist(before) { invariants.classes_exist(after) }
    }
  }

  // This runs after every change too, and at a start on rows that another release saved.
  fn invariants(before: State, after: State, edit checks: saved_state.Checks) {
    (classes, open_ballots) = (after.classes.by_id, after.open_ballots())

    kinds = classes.all((_, class) => invariants.one_limit_of_each_kind(class.rulebook))
    checks.guard_rule("there's one limit of each kind at most", kinds)

    bounds = classes.all((_, class) => invariants.limits_can_all_be_met(class.rulebook))
    checks.guard_rule("a minimum never exceeds its maximum", bounds)

    measures = invariants.one_ballot_on_each_measure(open_ballots)
    checks.guard_rule("one ballot at most is open on a measurement", measures)

    proposals = invariants.proposals_can_be_met(after, open_ballots)
    checks.guard_rule("no open ballot contradicts a limit in force", proposals)

    has_class = classes.size > 0
    checks.guard_rule("the club has a class", has_class)

    boats = invariants.boats_have_classes(before, after)
    checks.guard_rule("every boat is in a class that exists", boats)

    ballots = invariants.ballots_have_classes(before, after)
    checks.guard_rule("every ballot is for a class that exists", ballots)

    // This one is only guarded, since the prover can't show that `unicode.name_key` returns.
    checks.guard_rule("no two classes have the same name", invariants.names_differ(after.classes))

    // The guards are enough to show that the rows are valid. `have_passed` covers each of them, but
    // the proof for a start isn't found unless they're named too.
    proof invariants.tests_are_exact(after, open_ballots)
    proved require if invariants.limits_hold(before)
        and checks.have_passed()
        and kinds
        and bounds
        and measures
        and proposals {
      invariants.limits_hold(after)
    }

    proved require if invariants.classes_exist(before)
        and checks.have_passed()
        and has_class
        and boats
        and ballots {
      invariants.classes_exist(after)
    }
  }
}
