// What's true of all the saved rows at all times, and the tests of it behind `State.invariants`.
import ../share/limits { Limit }
import ../share/rulebook { Rulebook }
import ./state { State }

// ## What holds

pub spec fn hold(state: State) -> Bool {
  opaque
  kinds_differ(state.rulebook)
    and (every rule in state.rulebook.rules { fits(state.rulebook, rule.limit) })
    and every number: Int {
      if state.open_limit(number) is some(proposed) {
        fits(state.rulebook, proposed) and every other: Int {
          other == number or state.open_limit(other)?.measure != proposed.measure
        }
      }
    }
}

pub spec fn kinds_differ(book: Rulebook) -> Bool {
  every i, a in book.rules {
    every j, b in book.rules {
      i == j or a.limit.measure != b.limit.measure or a.limit.bound != b.limit.bound
    }
  }
}

// A minimum doesn't exceed the maximum that's in force, and a maximum isn't below the minimum.
spec fn fits(book: Rulebook, limit: Limit) -> Bool {
  every rule in book.rules {
    if rule.limit.measure == limit.measure and rule.limit.bound != limit.bound {
      if limit.bound is :minimum {
        limit.amount <= rule.limit.amount
      } else {
        rule.limit.amount <= limit.amount
      }
    }
  }
}

pub proof fn new_state_is_valid() { claim hold(State {}) }

// ## The tests

pub proof fn tests_are_exact(state: State, open_limits: Map<Int, Limit>) {
  require every number: Int { open_limits.get(number) == state.open_limit(number) }

  spec book = state.rulebook
  claim hold(state)
    == (one_limit_of_each_kind(book)
      and limits_can_all_be_met(book)
      and one_ballot_on_each_measure(open_limits)
      and proposals_can_be_met(book, open_limits))
}

pub fn one_limit_of_each_kind(book: Rulebook) -> Bool {
  claim result == kinds_differ(book)

  rules = book.rules
  every i in 0..rules.size {
    every j in 0..i { not rules[i].limit.is_same_kind(rules[j].limit) }
  }
}

pub fn limits_can_all_be_met(book: Rulebook) -> Bool {
  book.rules.all(rule => can_be_met(book, rule.limit))
}

pub fn one_ballot_on_each_measure(open_limits: Map<Int, Limit>) -> Bool {
  open_limits.all((number, limit) => {
    open_limits.all(
      (other_number, other) => other_number == number or other.measure != limit.measure
    )
  })
}

// A proposal is only tested when it's made, so it has to stay possible until its ballot ends.
pub fn proposals_can_be_met(book: Rulebook, open_limits: Map<Int, Limit>) -> Bool {
  open_limits.all((_, limit) => can_be_met(book, limit))
}

fn can_be_met(book: Rulebook, limit: Limit) -> Bool {
  claim result == fits(book, limit)

  book.rules.all(rule => not limit.contradicts(rule.limit))
}
