// How amounts are written for the class.

// A charge with its sign, as in "+3", "−3" or "0".
pub fn signed(units: Int) -> Text {
  if units > 0 { "+{units}" } else if units < 0 { "−{-units}" } else { "0" }
}

expect [3, -12, 0].map(signed) == ["+3", "−12", "0"]

// Compares the upward pull with a weight. The pull is rounded up, so that it reads as more than the
// weight exactly when it is.
pub fn contest(lift: F64, weight: Int) -> Text {
  pull = lift.ceil().to_int_clamped()
  if pull < 0 { return "push {-pull} + weight {weight}" }
  sign = if pull > weight { ">" } else if pull < weight { "<" } else { "≤" }
  "pull {pull} {sign} weight {weight}"
}

expect contest(18.5, 20) == "pull 19 < weight 20"
expect contest(19.5, 20) == "pull 20 ≤ weight 20"
expect contest(20.1, 20) == "pull 21 > weight 20"
expect contest(-0.4, 20) == "pull 0 < weight 20"
expect contest(-35.0, 20) == "push 35 + weight 20"
