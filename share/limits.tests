pub fn max_length(amount: Amount) -> Limit { Limit { measure: :length, bound: :maximum, amount } }
pub fn min_length(amount: Amount) -> Limit { Limit { measure: :length, bound: :minimum, amount } }
pub fn min_weight(amount: Amount) -> Limit { Limit { measure: :weight, bound: :minimum, amount } }
pub fn max_weight(amount: Amount) -> Limit { Limit { measure: :weight, bound: :maximum, amount } }

pub fn max_sail_area(amount: Amount) -> Limit {
  Limit { measure: :sail_area, bound: :maximum, amount }
}

test "a boat that's exactly on a limit meets it" {
  expect max_length(1_000).admits(1_000) and not max_length(1_000).admits(1_001)
  expect min_weight(4_000).admits(4_000) and not min_weight(4_000).admits(3_999)
}

test "a higher maximum or a lower minimum is looser" {
  expect max_length(1_001).loosens(max_length(1_000))
  expect not max_length(999).loosens(max_length(1_000))
  expect min_weight(3_999).loosens(min_weight(4_000))
  expect not min_weight(4_001).loosens(min_weight(4_000))
  expect not max_length(5_000).loosens(each(min_length(1_000), min_weight(4_000)))
}

test "a minimum may equal the maximum, but not exceed it" {
  expect not min_length(1_000).contradicts(max_length(1_000))
  expect min_length(1_001).contradicts(max_length(1_000))
  expect max_length(1_000).contradicts(min_length(1_001))
  expect not min_weight(4_000).contradicts(max_length(1_000))
}

test "a limit is put into words" {
  expect max_length(1_000).title() == "Maximum length 1,000 mm"
  expect max_length(1_000).excess_text(1_040) == "40 mm over"
  expect min_weight(4_000).excess_text(2_900) == "1,100 g under"
}
