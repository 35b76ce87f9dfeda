// The things that break. Each is drawn in centimeters, with its base at the origin.
import browser
import ../rules/dive_site { Fragile, FragileKind }
import ../rules/geometry { Axes, Point }
import ./pen { Pen, close_up, in_axes, marks, scatter }
import ./sketch { Sketch, circle, oval }

const china = "#eef6f7"
const cobalt = "#3f6fc4"
const brass = "#d9ae54"

const sea_fan: Sketch = [
  :fill("rgb(255 120 150 / .18)", "M0 -25 C-110 -60 -85 -180 0 -180 C85 -180 110 -60 0 -25"),
  :line("#ff8fa3", 2.0, branches(Point(0.0, -12.0), 0.0, 42.0, 7)),
  :line("#e85d80", 4.5, "M0 0 V-12 " + branches(Point(0.0, -12.0), 0.0, 42.0, 3)),
]

fn branches(from: Point, angle: F64, length: F64, forks: Int) -> Text {
  if forks == 0 { return "" }
  to = from + Point(angle.sin() * 0.8, -angle.cos()) * length
  "M{from.x.round()} {from.y.round()} L{to.x.round()} {to.y.round()} "
    + branches(to, angle - 0.46, length * 0.78, forks - 1)
    + branches(to, angle + 0.4, length * 0.82, forks - 1)
}

const sponges: Sketch = [
  :line("#8257c4", 19.0, "M-8 -9 Q-28 -30 -29 -78 M10 -9 Q28 -30 29 -92"),
  :line("#a97fe8", 22.0, "M0 -10 Q-6 -70 1 -118 M10 -10 Q16 -25 15 -48"),
  :fill(
    "#3d2670",
    oval(1, -122, 8, 4) + oval(-29, -81, 6, 3) + oval(29, -95, 6, 3) + oval(15, -52, 7, 4),
  ),
]

const tea_table: Sketch = [
  :line("#7b5237", 7.0, "M0 -72 V-26 Q-8 -6 -36 -3 M0 -26 Q8 -6 36 -3"),
  :line("#a87850", 8.0, "M-61 -74 H61"),
  :line(china, 4.0, "M13 -88 Q26 -88 29 -104 M-14 -101 Q-33 -98 -14 -85"),
  :fill(china, oval(0, -93, 18, 15) + circle(0, -111, 4)),
  :fill(china, "M-56 -93 h20 q0 15 -10 15 t-10 -15 M37 -93 h20 q0 15 -10 15 t-10 -15"),
  :line(cobalt, 3.0, "M-15 -94 q5 -6 10 0 t10 0 t10 0 M-53 -88 h14 M40 -88 h14"),
]

const vase: Sketch = [
  :fill(
    china,
    "M-14 0 C-16 -25 -44 -62 -10 -84 Q-7 -100 -16 -110 H16 Q7 -100 10 -84 C44 -62 16 -25 14 0 Z",
  ),
  :line(cobalt, 3.0, "M-13 -8 H13 M-16 -77 H16 M-10 -103 H10 M-17 -28 q6 -7 11 0 t11 0 t11 0"),
  :fill(cobalt, circle(0, -62, 5) + circle(-8, -54, 5) + circle(8, -54, 5) + circle(0, -46, 5)),
]

const lantern: Sketch = [
  :fill("rgb(255 236 170 / .8)", oval(0, 74, 16, 20)),
  :line(brass, 2.5, "M0 0 V46 M-7 55 Q-12 74 -7 93 M7 55 Q12 74 7 93 M-16 74 H16"),
  :fill(brass, "M-14 58 L-5 42 H5 L14 58 Z M-12 91 H12 L15 100 H-15 Z"),
]

const chandelier: Sketch = [
  :line(brass, 1.5, "M0 8 Q-14 52 -54 66 M0 8 Q14 52 54 66"),
  :line(
    brass,
    4.0,
    "M0 0 V118 M-54 68 Q-48 118 0 96 Q48 118 54 68 M-26 66 Q-24 98 0 88 Q24 98 26 66",
  ),
  :line(china, 6.0, "M-54 64 v-16 M-26 62 v-16 M26 62 v-16 M54 64 v-16"),
  :fill("#c9f4ff", crystal(-52, 94) + crystal(-34, 108) + crystal(-16, 108) + crystal(0, 121)),
  :fill("#c9f4ff", crystal(52, 94) + crystal(34, 108) + crystal(16, 108)),
]

fn crystal(x: Int, y: Int) -> Text { "M{x} {y} l5 16 l-5 8 l-5 -8 Z " }

table sketch_of(kind: FragileKind) -> Sketch {
  :sea_fan    => sea_fan
  :sponges    => sponges
  :tea_table  => tea_table
  :vase       => vase
  :lantern    => lantern
  :chandelier => chandelier
}

table shard_color(kind: FragileKind) -> Str {
  :sea_fan => "#ff8fa3"
  :sponges => "#a97fe8"
  else     => china
}

fn axes_at(fragile: Fragile, time: F64) -> Axes {
  sways = fragile.kind.hangs or fragile.kind == :sea_fan
  Axes { origin: fragile.base }.turned(
    if sways { 0.03 * (time + fragile.base.x).sin() } else { 0.0 }
  )
}

pub fn paint_whole(pen: Pen, fragile: Fragile, time: F64) {
  in_axes(pen, axes_at(fragile, time), () => sketch.paint(pen, sketch_of(fragile.kind)))
}

// What's left is a stump. `age` is the seconds since it broke.
pub fn paint_broken(pen: Pen, fragile: Fragile, age: F64) {
  reach = 100.0 * (fragile.rect().center().y - fragile.base.y)
  close_up(pen, fragile.base, () => {
    pen.clip(Path2D("M-80 0 V{reach * 0.8} {"l9 -12 l7 12 ".repeat(10)} V0 Z"))
    pen.global_alpha = 0.6
    sketch.paint(pen, sketch_of(fragile.kind))
  })

  if age < shard_life {
    close_up(pen, fragile.rect().center(), () => paint_shards(pen, fragile.kind, age))
  }
}

const shard_life = 3.0

fn paint_shards(pen: Pen, kind: FragileKind, age: F64) {
  pen.global_alpha = 1.0 - age / shard_life
  spread = 170.0 - 100.0 * (-3.0 * age).exp()
  for shard in marks(1.0, 22.0, 1.0) {
    pen.save()
    pen.translate(
      (scatter(shard) - 0.5) * spread,
      (scatter(shard + 0.5) - 0.6) * spread + 14.0 * age,
    )
    pen.rotate(shard + age * 2.0)
    sketch.paint(pen, [:fill(shard_color(kind), "M-7 -4 L8 -1 L-2 7 Z")])
    pen.restore()
  }
}
