// A limit on one measurement, such as a maximum length of 1,000 mm.
import ./measurements { Amount, Measure }

pub table Bound | title: Str | beyond: Str | as_far_as: Str {
  maximum       | "Maximum"  | "over"      | "up to"
  minimum       | "Minimum"  | "under"     | "down to"
}

pub data Limit { measure: Measure, bound: Bound, amount: Amount }

// How far outside the limit a figure is. That's zero or less for one that meets it.
pub fn Limit.excess(self, figure: Amount) -> Int {
  if @bound is :maximum { figure - @amount } else { @amount - figure }
}

pub fn Limit.admits(self, figure: Amount) -> Bool {
  claim if @bound is :maximum { result == (figure <= @amount) }
  claim if @bound is :minimum { result == (figure >= @amount) }

  @excess(figure) <= 0
}

// A passed limit takes the place of the one of its kind.
pub fn Limit.is_same_kind(self, other: Limit) -> Bool {
  claim result == ((@measure, @bound) == (other.measure, other.bound))

  @measure == other.measure and @bound == other.bound
}

// Whether this is of the same kind as `other`, and admits all that `other` does.
pub fn Limit.loosens(self, other: Limit) -> Bool {
  claim result
    == (@is_same_kind(other) and every figure: Amount {
      if other.admits(figure) { @admits(figure) }
    })

  prove other.admits(other.amount)
  @is_same_kind(other) and @admits(other.amount)
}

// Whether no boat at all could meet both.
pub fn Limit.contradicts(self, other: Limit) -> Bool {
  claim result
    == (@measure == other.measure
      and every figure: Amount { not (@admits(figure) and other.admits(figure)) })

  // If any figure meets both, one of their own amounts does.
  prove other.admits(other.amount) and @admits(@amount)
  @measure == other.measure and @bound != other.bound and not @admits(other.amount)
}

// As in "maximum length".
pub fn Limit.kind_text(self) -> Text { "{@bound.name} {@measure.noun}" }

// As in "1,000 mm".
pub fn Limit.amount_text(self) -> Text { @measure.text(@amount) }

// As in "Maximum length 1,000 mm".
pub fn Limit.title(self) -> Text { "{@bound.title} {@measure.noun} {@amount_text()}" }

// As in "40 mm over".
pub fn Limit.excess_text(self, figure: Amount) -> Text {
  "{@measure.text(@excess(figure))} {@bound.beyond}"
}
