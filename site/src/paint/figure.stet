// The diver. She's drawn in centimeters, facing right, with her hips at the origin.
import browser
import ../rules/diver { Diver }
import ../rules/geometry { Axes, Point }
import ../rules/pose { Leg, Pose }
import ./pen { Pen, glow, in_axes }
import ./sketch { Sketch, circle, oval }

const suit = "#101c2b"
const far_suit = "#0a131e"

const trunk: Sketch = [
  :line("#ffc93c", 14.0, "M7 -18 H38"),
  :line("#fff0b3", 2.5, "M6 -21 H38"),
  :line("#c9d6dc", 4.0, "M45 -18 H51"),
  :fill(suit, "M-6 -8 Q20 -13 50 -11 Q58 -2 51 9 Q36 17 20 10 Q4 14 -6 8 Z"),
  :line("#31465c", 3.5, "M12 -25 V10 M31 -25 V-11"),
  :line("#ff7a59", 2.0, "M-4 -3 Q4 -6 9 -5"),
]

const head: Sketch = [
  :line(suit, 9.0, "M50 -2 L60 -5"),
  :fill("#e2a983", circle(65, -7, 10)),
  :fill("#7a3420", "M71 -16 Q58 -23 53 -9 Q53 -1 60 1 Q60 -10 71 -16"),
  :line(suit, 2.5, "M55 -10 L68 -10"),
  :line("#ff7a59", 10.0, "M70 -10 H74"),
  :line("#d4f7ff", 6.0, "M70.5 -10 H74"),
  :line("#060b12", 2.0, "M51 -17 Q48 12 70 2"),
  :fill("#9fb1bd", circle(72, 0, 4)),
]

const arm: Sketch = [
  :line("#22364b", 7.5, "M48 1 L56 17 L72 15"),
  :fill("#dfe8ec", "M72 8 h11 v14 h-11 Z"),
  :line("#060b12", 4.0, "M84 11 V19"),
  :fill("#e2a983", circle(73, 16, 4)),
]

const lungs: Sketch = [
  :fill("#5fe0f5", oval(2, -2, 11, 6)),
  :fill("#d8fbff", oval(0, 2, 12, 7)),
]

// `fullness` goes from 0 for empty lungs to 1 for full ones.
pub fn paint(pen: Pen, diver: Diver, fullness: F64, time: F64) {
  pose = pose_at(diver, time)
  in_axes(pen, pose.trunk, () => paint_torch_beam(pen))
  for (axes, part) in legs(pose) { in_axes(pen, axes, () => sketch.paint(pen, part)) }
  in_axes(pen, pose.trunk, () => {
    sketch.paint(pen, trunk)
    paint_lungs(pen, fullness)
    paint_ponytail(pen, 3.0 * (time * 2.0).sin() - 9.0 * diver.velocity.y.clamp(-1.0, 1.0))
    sketch.paint(pen, head)
    sketch.paint(pen, arm)
  })
}

fn pose_at(diver: Diver, time: F64) -> Pose { Pose(diver, sway: 0.04 * (time * 1.3).sin()) }

fn paint_torch_beam(pen: Pen) {
  beam = pen.create_radial_gradient(85, 15, 0, 85, 15, 380)
  beam.add_color_stop(0, "rgb(255 244 200 / .13)")
  beam.add_color_stop(1, "rgb(255 244 200 / 0)")
  pen.fill_style = beam
  for spread in [70, 100, 130] { pen.fill(Path2D("M85 15 l380 -{spread} v{2 * spread} Z")) }
}

fn legs(pose: Pose) -> List<(Axes, Sketch)> {
  parts_of(pose.far_leg, far_suit, "#c9982a") + parts_of(pose.near_leg, suit, "#ffc93c")
}

fn parts_of(leg: Leg, color: Str, fin_color: Str) -> List<(Axes, Sketch)> {
  fin: Sketch = [
    :fill(fin_color, "M0 -5 Q-18 -5 -35 -9 Q-31 0 -35 7 Q-18 5 0 5 Z"),
    :line(color, 8.0, "M1 0 H-8"),
  ]

  [
    (leg.thigh, [:line(color, 15.0, "M-2 0 H-29")]),
    (leg.shin, [:line(color, 10.5, "M0 0 H-27")]),
    (leg.fin, fin),
  ]
}

// Her lungs shine through her suit, so that each breath can be seen without looking away.
fn paint_lungs(pen: Pen, fullness: F64) {
  pen.save()
  pen.translate(32, 0)
  pen.scale(0.35 + 0.85 * fullness, 0.35 + 0.85 * fullness)
  glow(pen, Point {}, 36.0, "110 235 255", 0.6)
  sketch.paint(pen, lungs)
  pen.restore()
}

fn paint_ponytail(pen: Pen, droop: F64) {
  sketch.paint(pen, [:fill("#8f3f26", "M60 -16 Q56 -34 36 {droop - 31.0} Q48 -24 55 -12 Z")])
}
