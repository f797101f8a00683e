// The parts of the picture that never move: a paper theater at dusk.
import browser
import vectors { vec2 }
import ../rules/stage { floor, height, shore, width }
import ./pen { Pen, blend, chalk, disc, fill_shape, line, scatter, stroke_shape, write }
import ./props

pub fn draw(pen: Pen) {
  draw_sky(pen)
  draw_hills(pen)
  for index, x in [22.0, 44.0, 514.0, 536.0, 562.0, 1160.0, 1184.0] { draw_reed(pen, x, index) }
  draw_pond(pen)
  draw_bank(pen)
  props.draw_cloths(pen)
  props.draw_pads(pen)
}

fn draw_sky(pen: Pen) {
  pen.fill_style =
    blend(pen, vec2(0.0, 0.0), vec2(0.0, 500.0), ["#121a3a", "#1d2b55", "#33406e", "#735f82"])
  pen.fill_rect(0, 0, width, height)
  for star in 1..=70 {
    at = vec2(scatter(star) * width, scatter(star + 100) * 340.0)
    disc(pen, "rgb(255 248 232 / {0.1 + scatter(star + 200) * 0.35})", at, 1.2)
  }

  fill_shape(pen, "#f3e6bd", "M1104 84 a38 38 0 1 0 34 56 a34 34 0 0 1 -34 -56 Z")
}

fn draw_hills(pen: Pen) {
  pen.save()
  pen.shadow_color = "rgb(8 12 30 / 0.4)"
  pen.shadow_blur = 16
  fill_shape(pen, "#363d69", "M0 420 Q150 350 330 418 T700 440 T1000 420 T1200 400 V680 H0 Z")
  fill_shape(pen, "#27365a", "M0 480 Q200 420 420 482 T820 476 T1200 470 V680 H0 Z")
  fill_shape(pen, "#1b2e48", "M0 520 Q130 560 340 528 T720 546 T1200 530 V680 H0 Z")
  pen.restore()
}

fn draw_reed(pen: Pen, x: F64, index: Int) {
  (lean, tall) = (scatter(index + 7) * 30.0 - 15.0, 90.0 + scatter(index + 3) * 70.0)
  tip = vec2(x + lean, floor - tall)
  stroke_shape(pen, "#142339", 3.0, "M{x} {floor} q0 {-tall / 2.0} {lean} {-tall}")
  line(pen, "#142339", 9.0, [tip + vec2(-lean * 0.12, 8.0), tip + vec2(-lean * 0.42, 30.0)])
  fill_shape(
    pen,
    "#142339",
    "M{x} {floor} q2 -40 {-lean * 2.0} -72 q{lean} 40 {lean * 2.0 - 7.0} 72 Z",
  )
}

fn draw_pond(pen: Pen) {
  pen.fill_style = blend(pen, vec2(0.0, floor), vec2(0.0, height), ["#23848c", "#123f57"])
  pen.fill_rect(shore, floor, width - shore, height - floor)
  line(pen, "#8fe0d8", 2.0, [vec2(shore, floor + 1.0), vec2(width, floor + 1.0)])
  for wave in 1..=22 {
    (x, y) =
      (shore + scatter(wave + 40) * (width - shore), floor + 10.0 + scatter(wave + 80) * 36.0)
    stroke_shape(pen, "rgb(180 240 235 / 0.16)", 2.0, "M{x} {y} q8 -5 16 0 t16 0")
  }

  write(pen, "#c9f3ee", 18, vec2(860.0, 661.0), "grounded pond")
  stroke_shape(pen, "#f0b27a", 3.5, "M1160 612 V652 M1142 652 h36 M1148 660 h24 M1155 668 h10")
  disc(pen, "#f0b27a", vec2(1160.0, 612.0), 5.0)
}

fn draw_bank(pen: Pen) {
  fill_shape(pen, "#40302f", "M0 {floor} H{shore} q4 50 44 84 H0 Z")
  fill_shape(pen, "#57403a", "M0 {floor} H{shore} q1 20 8 36 q-140 16 -280 2 T0 640 Z")
  fill_shape(pen, "#c9a06a", "M0 {floor} H{shore} v7" + " l-10 6 l-10 -6".repeat(25) + " Z")
  write(pen, chalk, 18, vec2(shore / 2.0, 661.0), "dry bank")
}
