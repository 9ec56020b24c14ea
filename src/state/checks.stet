// Has the store run rules.stet and invariants.stet on every change.
part of state

pub State is saved_state.Stored {
  keeps_members = true
  keeps_jobs = true
  staff_role = Role.secretary.rank  // The lowest rank for an export that takes `Staff`.

  // This runs after every change, and saves nothing if a rule is broken. Each `proved require` also
  // has the prover show that no mutation breaks its rule, including any that's added later.
  fn rules(before: State, after: State, edit tx: saved_state.Tx) {
    // A new table won't compile until it's listed here, as a reminder to give it a rule.
    State { names: _, senders: _, boats: _, ballots: _, votes: _, classes: _ } = after

    own_names = rules.names_are_their_own(before, after, tx)
    tx.guard_rule("only staff can set someone else's name", own_names)

    senders = rules.invitations_name_their_senders(before, after, tx)
    kept_senders = tx.keeps_rule("an invitation is sent in its sender's own name", senders)
    proved require kept_senders

    // This one is only guarded, since the prover doesn't follow what's done to accounts.
    invitations = rules.invitations_end_with_the_right_to_send_them(after, tx)
    tx.guard_rule("no invitation outlasts its sender's right to send it", invitations)

    by_members = rules.only_members_act(before, after, tx)
    kept_by_members = tx.keeps_rule("only a member changes anything in the club", by_members)
    proved require kept_by_members

    classes = rules.only_measurers_change_classes(before, after, tx)
    kept_classes = tx.keeps_rule("only a measurer adds, renames or removes a class", classes)
    proved require kept_classes

    owners = rules.boats_start_with_their_owners(before, after, tx)
    kept_owners = tx.keeps_rule("a new boat belongs to whoever registered her", owners)
    proved require kept_owners

    few_boats = rules.members_register_up_to_100_boats(before, after, tx)
    kept_few_boats = tx.keeps_rule("only a measurer registers more than 100 boats", few_boats)
    proved require kept_few_boats

    handovers = rules.only_measurers_hand_boats_over(before, after, tx)
    kept_handovers = tx.keeps_rule(
      "only a measurer hands a boat over, and changes nothing else of hers",
      handovers,
    )
    proved require kept_handovers

    buyers = rules.boats_go_to_members(before, after, tx)
    kept_buyers = tx.keeps_rule("a boat is only handed to a member who has been let in", buyers)
    proved require kept_buyers

    edits = rules.boats_change_by_owner_or_measurer(before, after, tx)
    kept_edits = tx.keeps_rule("only her owner or a measurer changes a boat", edits)
    proved require kept_edits

    confirming = rules.only_measurers_confirm(before, after, tx)
    kept_confirming = tx.keeps_rule("only a measurer confirms a boat's figures", confirming)
    proved require kept_confirming

    dates = rules.figures_keep_their_dates(before, after, tx)
    kept_dates = tx.keeps_rule("a boat's figures are dated when they're entered", dates)
    proved require kept_dates

    names = rules.protected_boats_keep_their_names(before, after, tx)
    kept_names = tx.keeps_rule("only a measurer renames a boat that's exempt or at stake", names)
    proved require kept_names

    moves = rules.only_measurers_move_boats(before, after, tx)
    kept_moves =
      tx.keeps_rule("only a measurer moves a boat, and changes nothing else of hers", moves)
    proved require kept_moves

    // This one is only guarded, since the prover doesn't know that `tx.new_id` never repeats.
    new_ids = rules.new_boats_have_new_ids(before, after)
    tx.guard_rule("a new boat never takes an id that a ballot or an exemption has", new_ids)

    opening = rules.ballots_open_on_the_real_fleet(before, after, tx)
    kept_opening = tx.keeps_rule("a ballot opens on the fleet as it is", opening)
    proved require kept_opening

    settled = rules.ballots_open_on_settled_figures(before, after, tx)
    kept_settled = tx.keeps_rule("no ballot opens with fresh figures at stake", settled)
    proved require kept_settled

    few_ballots = rules.members_open_up_to_50_ballots_a_day(before, after, tx)
    kept_few_ballots =
      tx.keeps_rule("only a measurer opens more than 50 ballots in 24 hours", few_ballots)
    proved require kept_few_ballots

    frozen = rules.proposals_are_frozen(before, after)
    kept_frozen = tx.keeps_rule("a ballot's limit and measurements never change", frozen)
    proved require kept_frozen

    own_votes = rules.votes_are_their_own(before, after, tx)
    kept_own_votes = tx.keeps_rule("each member casts one vote, and only their own", own_votes)
    proved require kept_own_votes

    in_time = rules.votes_come_in_time(before, after)
    kept_in_time = tx.keeps_rule("votes only change while their ballot is open", in_time)
    proved require kept_in_time

    ending = rules.ballots_end_once_by_the_right_person(before, after, tx)
    kept_ending = tx.keeps_rule("a ballot ends once, and only a measurer closes one", ending)
    proved require kept_ending

    results = rules.results_follow_the_votes(before, after)
    kept_results = tx.keeps_rule("a ballot's result is what its votes say", results)
    proved require kept_results

    by_ballot = rules.rulebooks_change_by_their_own_ballots(before, after)
    kept_by_ballot =
      tx.keeps_rule("limits and exemptions only change by their class's ballots", by_ballot)
    proved require kept_by_ballot

    apart = rules.boats_and_ballots_change_apart(before, after)
    kept_apart = tx.keeps_rule("no change touches both a boat and a ballot", apart)
    proved require kept_apart

    // So no mutation breaks these invariants. Only tests skip proofs (see package.stet).
    if not tx.skips_proof {
      proved require if invariants.limits_hold(before) { invariants.limits_hold(after) }
      proved require if invariants.classes_exist(before) { invariants.classes_exist(after) }
    }
  }

  // This runs after every change too, and at a start on rows that another release saved.
  fn invariants(before: State, after: State, edit checks: saved_state.Checks) {
    (classes, open_ballots) = (after.classes.by_id, after.open_ballots())

    kinds = classes.all((_, class) => invariants.one_limit_of_each_kind(class.rulebook))
    checks.guard_rule("there's one limit of each kind at most", kinds)

    bounds = classes.all((_, class) => invariants.limits_can_all_be_met(class.rulebook))
    checks.guard_rule("a minimum never exceeds its maximum", bounds)

    measures = invariants.one_ballot_on_each_measure(open_ballots)
    checks.guard_rule("one ballot at most is open on a measurement", measures)

    proposals = invariants.proposals_can_be_met(after, open_ballots)
    checks.guard_rule("no open ballot contradicts a limit in force", proposals)

    has_class = classes.size > 0
    checks.guard_rule("the club has a class", has_class)

    boats = invariants.boats_have_classes(before, after)
    checks.guard_rule("every boat is in a class that exists", boats)

    ballots = invariants.ballots_have_classes(before, after)
    checks.guard_rule("every ballot is for a class that exists", ballots)

    // This one is only guarded, since the prover can't show that `unicode.name_key` returns.
    checks.guard_rule("no two classes have the same name", invariants.names_differ(after.classes))

    // The guards are enough to show that the rows are valid. `have_passed` covers each of them, but
    // the proof for a start isn't found unless they're named too.
    proof invariants.tests_are_exact(after, open_ballots)
    proved require if invariants.limits_hold(before)
        and checks.have_passed()
        and kinds
        and bounds
        and measures
        and proposals {
      invariants.limits_hold(after)
    }

    proved require if invariants.classes_exist(before)
        and checks.have_passed()
        and has_class
        and boats
        and ballots {
      invariants.classes_exist(after)
    }
  }
}
