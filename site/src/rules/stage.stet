// Where the fixed things stand. The stage is seen from the side, and y points down.
import vectors { Vec2, vec2 }
import ./sites { Cloth, Pad, Spot, spot_count }

pub type Vector = Vec2<F64>

pub const width = 1200.0
pub const height = 680.0

// The dry bank is left of the shore, and the pond is right of it. The two are level. The
// shore is far enough from the low pad for the whole rod to lie in the water between them.
pub const floor = 596.0
pub const shore = 500.0

pub const spot_width = 32.0
pub const pad_width = spot_width * F64(spot_count)

pub const cloth_width = 136.0
pub const cloth_top = 44.0
pub const cloth_bottom = 204.0

pub table cloth_x(cloth: Cloth) -> F64 {
  :wool => 300.0
  :silk => 900.0
}

pub fn cloth_at(point: Vector) -> Cloth? {
  if not (cloth_top <= point.y <= cloth_bottom) { return none }
  Cloth.all.first_where(cloth => (point.x - cloth_x(cloth)).abs() <= cloth_width / 2.0)
}

// The middle of a pad's top. Each stands on a plastic straw, which keeps it apart from the pond.
pub table pad_center(pad: Pad) -> Vector {
  :low  => vec2(900.0, 516.0)
  :high => vec2(1110.0, 486.0)
}

pub fn spot_position(pad: Pad, spot: Spot) -> Vector {
  pad_center(pad) + vec2((F64(spot) + 0.5) * spot_width - pad_width / 2.0, 0.0)
}

pub fn nearest_spot(pad: Pad, x: F64) -> Spot {
  from_left = x - pad_center(pad).x + pad_width / 2.0
  (from_left / spot_width).floor().to_int_clamped(0, spot_count - 1)
}

pub fn distance_to_pad(pad: Pad, point: Vector) -> F64 {
  center = pad_center(pad)
  nearest = center + vec2((point.x - center.x).clamp(-pad_width / 2.0, pad_width / 2.0), 0.0)
  (point - nearest).length()
}

// Something that a frog or the rod can rest on.
pub type Perch = bank | pond | pad(Pad)

pub fn Perch.top(self) -> F64 {
  if self is :pad(pad) { pad_center(pad).y } else { floor }
}

// What a thing would come down on, if its underside is at `point` and runs `reach` to each side.
pub fn perch_under(point: Vector, reach: F64 = 0.0) -> Perch {
  for pad in [Pad.high, Pad.low] {
    center = pad_center(pad)
    is_over = (point.x - center.x).abs() <= pad_width / 2.0 + reach
    if is_over and point.y <= center.y { return :pad(pad) }
  }

  if point.x < shore { :bank } else { :pond }
}
