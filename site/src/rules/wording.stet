// How amounts are written for the class.

// A charge with its sign, as in "+3", "−3" or "0".
pub fn signed(units: Int) -> Text {
  if units > 0 { "+{units}" } else if units < 0 { "−{-units}" } else { "0" }
}

expect [3, -12, 0].map(signed) == ["+3", "−12", "0"]
