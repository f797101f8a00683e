// A frog, folded from tissue paper.
import browser
import vectors { vec2 }
import ../rules/frog { Frog }
import ../rules/sites { Name }
import ../rules/stage { Vector }
import ./pen { Pen, chalk, disc, fill_shape, ink, line, oval, stroke_shape }

pub data Tissue { light: Literal, middle: Literal, dark: Literal }

pub table tissue(name: Name) -> Tissue {
  :bruno => Tissue { light: "#ffd77a", middle: "#f2b23e", dark: "#c4841f" }
  :pip   => Tissue { light: "#dcf793", middle: "#b1e052", dark: "#7fb02c" }
  :moss  => Tissue { light: "#8be6b0", middle: "#45c283", dark: "#25905f" }
  :lily  => Tissue { light: "#fbd9f3", middle: "#eeaadf", dark: "#c078b8" }
}

// A leg's joints, from the body to the toe.
data Leg { folded: [Vector; 4], stretched: [Vector; 4], thickness: F64 }

const hind_leg = Leg {
  folded: [vec2(-28.0, -13.0), vec2(-2.0, -20.0), vec2(-32.0, -3.0), vec2(-12.0, -3.0)],
  stretched: [vec2(-30.0, -12.0), vec2(-44.0, 10.0), vec2(-70.0, 12.0), vec2(-82.0, 26.0)],
  thickness: 15.0,
}

const front_leg = Leg {
  folded: [vec2(20.0, -22.0), vec2(17.0, -12.0), vec2(24.0, -3.0), vec2(29.0, -3.0)],
  stretched: [vec2(20.0, -22.0), vec2(27.0, -9.0), vec2(40.0, -8.0), vec2(45.0, -11.0)],
  thickness: 8.0,
}

// How far off its perch the frog is, from 0 when it's down to 1 when it's well clear.
fn airiness(frog: Frog) -> F64 { min(frog.altitude() / 64.0, 1.0) }

// The outermost points of the body, the eyes and the folded legs, on the stage.
pub fn silhouette(frog: Frog) -> List<Vector> {
  on_body = [
    vec2(-46.0, -14.0), vec2(-31.0, -38.0), vec2(14.0, -70.0), vec2(42.0, -65.0), vec2(53.0, -41.0),
    vec2(39.0, 0.0), vec2(-35.0, 0.0),
  ]
  origin = frog.origin()
  on_body.map(point => origin + frog.turned(point))
}

pub fn draw_shadow(pen: Pen, frog: Frog) {
  under = vec2(frog.feet.x, stage.perch_under(frog.feet).top() + 3.0)
  oval(
    pen,
    "rgb(8 12 30 / {0.4 - airiness(frog) * 0.22})",
    under,
    42.0 - airiness(frog) * 18.0,
    4.0,
  )
}

pub fn draw(pen: Pen, frog: Frog, watching: Vector) {
  paper = tissue(frog.name)
  gaze = (watching - frog.position(:head)).normalize_or_zero()
  gaze_on_body = vec2(gaze.dot(frog.turned(vec2(1.0, 0.0))), gaze.dot(frog.turned(vec2(0.0, 1.0))))

  pen.save()
  pen.translate(frog.origin().x, frog.origin().y)
  pen.scale(frog.facing.sign, 1)
  pen.rotate(-frog.tilt)
  for leg in [hind_leg, front_leg] {
    draw_leg(pen, leg, paper.dark, paper.dark, airiness(frog) * 0.6)
  }

  draw_eye(pen, vec2(35.0, -57.0), paper.dark, gaze_on_body)
  draw_body(pen, paper)
  draw_mouth(pen, is_startled: frog.stance is not :sitting(_) or frog.is_rearing())
  draw_eye(pen, vec2(18.0, -60.0), paper.middle, gaze_on_body)
  for leg in [hind_leg, front_leg] { draw_leg(pen, leg, paper.middle, paper.dark, airiness(frog)) }
  pen.restore()
}

fn draw_body(pen: Pen, paper: Tissue) {
  outline = "M-46 -14 L-31 -38 L4 -54 L37 -55 L53 -41 L39 -23 L10 -7 L-30 -3 Z"
  fill_shape(pen, paper.middle, outline)
  fill_shape(
    pen,
    paper.light,
    "M-46 -14 L-31 -38 L4 -54 L-6 -32 Z M4 -54 L37 -55 L53 -41 L20 -38 Z",
  )
  fill_shape(pen, "rgb(255 250 225 / 0.55)", "M46 -32 L39 -23 L10 -7 L-30 -3 L8 -21 Z")
  stroke_shape(pen, "rgb(16 23 46 / 0.14)", 1.0, "M-31 -38 L-6 -32 L8 -21 L20 -38 L-6 -32")
  stroke_shape(pen, paper.dark, 1.5, outline)
}

fn draw_mouth(pen: Pen, is_startled: Bool = false) {
  if is_startled {
    fill_shape(pen, "#7a2440", "M52 -40 L27 -35 Q34 -26 44 -29 Z")
  } else {
    stroke_shape(pen, "rgb(16 23 46 / 0.75)", 1.8, "M51 -39 Q36 -29 22 -38")
  }
}

fn draw_eye(pen: Pen, center: Vector, lid: Str, gaze: Vector) {
  disc(pen, lid, center, 10.0)
  disc(pen, chalk, center, 7.5)
  disc(pen, ink, center + gaze * 3.0, 4.0)
  disc(pen, chalk, center + gaze * 3.0 - 1.2, 1.2)
}

fn draw_leg(pen: Pen, leg: Leg, color: Str, edge: Str, stretch: F64) {
  joints = List.filled_by(4, joint => leg.folded[joint].mix(leg.stretched[joint], stretch))
  pointing = (joints[3] - joints[2]).normalize_or_zero()
  for (shade, border) in [(edge, 2.5), (color, 0.0)] {
    line(pen, shade, 5.0 + border, joints[1..])
    line(pen, shade, leg.thickness + border, joints[..2])
    for spread in [-4.0, 0.0, 4.0] {
      toe = joints[3] + pointing * 9.0 + pointing.perpendicular() * spread
      line(pen, shade, 2.0 + border, [joints[3], toe])
    }
  }
}
