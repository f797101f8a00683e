// How the cards, the totals and the timeline word what they show.
import ./frog { Frog }
import ./motion { tick }
import ./rod { Rod }

// What a frog is doing, in a word or three.
pub fn doing(frog: Frog, rod: Rod) -> Str {
  match frog.stance {
    :sitting(_) if frog.is_rearing() => "rearing"
    :sitting(:bank) => "on the bank"
    :sitting(:pond) => "in the pond"
    :sitting(:pad(_)) => "on foil"
    :flying if frog.end_touching(rod) is not none => "at the rod"
    :flying => "in the air"
    :clinging(_) => "clinging"
    :held => "carried"
  }
}

// A charge with its sign, as in "+3", "−3" or "0".
pub fn signed(units: Int) -> Text {
  if units > 0 { "+{units}" } else if units < 0 { "−{-units}" } else { "0" }
}

expect [3, -12, 0].map(signed) == ["+3", "−12", "0"]

// Compares the upward force with a weight. The force is rounded up, so that it reads as more than
// the weight exactly when it is. Either direction can come of attraction or of repulsion.
pub fn contest(lift: F64, weight: Int) -> Text {
  up = lift.ceil().to_int_clamped()
  if up < 0 { return "down {-up} + weight {weight}" }
  sign = if up > weight { ">" } else if up < weight { "<" } else { "≤" }
  "up {up} {sign} weight {weight}"
}

expect contest(18.5, 20) == "up 19 < weight 20"
expect contest(19.5, 20) == "up 20 ≤ weight 20"
expect contest(20.1, 20) == "up 21 > weight 20"
expect contest(-0.4, 20) == "up 0 < weight 20"
expect contest(-35.0, 20) == "down 35 + weight 20"

// The show's own time after so many ticks. Three places are enough for each tick to change it.
pub fn show_time(ticks: Int) -> Text { "{(F64(ticks) * tick).to_fixed(3)} s" }

expect [0, 1, 2, 1982, 86400].map(show_time)
  == ["0.000 s", "0.004 s", "0.008 s", "8.258 s", "360.000 s"]
