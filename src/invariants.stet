// What's true of all the saved rows at all times, and the tests of it behind `State.invariants`.
import unicode
import ../share/limits { Limit }
import ../share/rulebook { Rulebook }
import ./state { Classes, OpenBallot, State }

// ## What holds

pub spec fn classes_exist(state: State) -> Bool {
  state.classes.by_id.size > 0
    and (every id: Text {
      if state.boats.row(id) is some(boat) { state.has_class(boat.class_id) }
    })
    and every number: Int {
      if state.ballots.row(number) is some(ballot) { state.has_class(ballot.proposal.class_id) }
    }
}

pub spec fn limits_hold(state: State) -> Bool {
  opaque
  (every _, class in state.classes.by_id {
    kinds_differ(class.rulebook)
      and every rule in class.rulebook.rules { fits(class.rulebook, rule.limit) }
  })
    and every number: Int {
      if state.ballot_if_open(number) is some(proposed) {
        fits(state.rulebook(proposed.class_id), proposed.limit) and every other: Int {
          if other != number and state.ballot_if_open(other) is some(rival) {
            rival.class_id != proposed.class_id or rival.limit.measure != proposed.limit.measure
          }
        }
      }
    }
}

pub spec fn kinds_differ(book: Rulebook) -> Bool {
  every i, a in book.rules {
    every j, b in book.rules {
      i == j or a.limit.measure != b.limit.measure or a.limit.bound != b.limit.bound
    }
  }
}

// A minimum doesn't exceed the maximum that's in force, and a maximum isn't below the minimum.
spec fn fits(book: Rulebook, limit: Limit) -> Bool {
  every rule in book.rules {
    if rule.limit.measure == limit.measure and rule.limit.bound != limit.bound {
      if limit.bound is :minimum {
        limit.amount <= rule.limit.amount
      } else {
        rule.limit.amount <= limit.amount
      }
    }
  }
}

pub proof fn new_state_is_valid() { claim classes_exist(State {}) and limits_hold(State {}) }

// ## The tests, in the order that state/checks.stet runs them

pub proof fn tests_are_exact(state: State, open_ballots: Map<Int, OpenBallot>) {
  require every number: Int { open_ballots.get(number) == state.ballot_if_open(number) }

  claim limits_hold(state)
    == (state.classes.by_id.all((_, class) => one_limit_of_each_kind(class.rulebook))
      and state.classes.by_id.all((_, class) => limits_can_all_be_met(class.rulebook))
      and one_ballot_on_each_measure(open_ballots)
      and proposals_can_be_met(state, open_ballots))
}

pub fn one_limit_of_each_kind(book: Rulebook) -> Bool {
  claim result == kinds_differ(book)

  rules = book.rules
  every i in 0..rules.size {
    every j in 0..i { not rules[i].limit.is_same_kind(rules[j].limit) }
  }
}

pub fn limits_can_all_be_met(book: Rulebook) -> Bool {
  book.rules.all(rule => can_be_met(book, rule.limit))
}

pub fn one_ballot_on_each_measure(open_ballots: Map<Int, OpenBallot>) -> Bool {
  open_ballots.all((number, open) => {
    open_ballots.all((other_number, other) => {
      other_number == number
        or other.limit.measure != open.limit.measure
        or other.class_id != open.class_id
    })
  })
}

// A proposal is only tested when it's made, so it has to stay possible until its ballot ends.
pub fn proposals_can_be_met(state: State, open_ballots: Map<Int, OpenBallot>) -> Bool {
  open_ballots.all((_, open) => can_be_met(state.rulebook(open.class_id), open.limit))
}

fn can_be_met(book: Rulebook, limit: Limit) -> Bool {
  claim result == fits(book, limit)

  book.rules.all(rule => not limit.contradicts(rule.limit))
}

// This can be broken by saving a boat, or by removing a class.
pub fn boats_have_classes(before: State, after: State) -> Bool {
  after.boats.all_new_values(before.boats, boat => boat.class_id, id => after.has_class(id))
    and before.classes.by_id.all((id, _) => after.has_class(id) or not after.has_boats_in(id))
}

pub fn ballots_have_classes(before: State, after: State) -> Bool {
  after.ballots.all_new_values(
    before.ballots,
    ballot => ballot.proposal.class_id,
    id => after.has_class(id),
  ) and before.classes.by_id.all((id, _) => after.has_class(id) or not after.has_ballot_in(id))
}

pub fn names_differ(classes: Classes) -> Bool {
  Set.of(classes.by_id.map((_, class) => unicode.name_key(class.name))).size == classes.by_id.size
}
