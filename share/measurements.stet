// The three things that the club measures on a boat.

// A length in millimeters, a weight in grams or a sail area in square centimeters. Whole numbers
// leave no doubt about which side of a limit a boat is on.
pub type Amount = Int where 1 <= it <= 99_999, "Enter a whole number from 1 to 99,999."

pub table Measure | title: Str  | noun: Str   | unit: Str {
  length          | "Length"    | "length"    | "mm"
  weight          | "Weight"    | "weight"    | "g"
  sail_area       | "Sail area" | "sail area" | "cm²"
}

// Writes an amount with its unit, as in "1,000 mm".
pub fn Measure.text(self, amount: Int) -> Text { "{amount.with_commas()} {@unit}" }

pub data Measurements { length: Amount, weight: Amount, sail_area: Amount }

pub fn Measurements.get(self, measure: Measure) -> Amount {
  claim if measure is :length { result == @length }
  claim if measure is :weight { result == @weight }
  claim if measure is :sail_area { result == @sail_area }

  match measure {
    :length => @length
    :weight => @weight
    :sail_area => @sail_area
  }
}

expect Measure.sail_area.text(2_226) == "2,226 cm²"

expect Measure.all.map(it => Measurements { length: 1, weight: 2, sail_area: 3 }.get(it))
  == [1, 2, 3]
