// The things that she photographs. Each is drawn in centimeters, about its own center.
import browser
import ../rules/dive_site { Subject }
import ./pen { Pen }
import ./sketch { Sketch, circle, oval }

const brass = "#e0b455"
const dull_brass = "#9c7530"
const wood = "#8f5a36"
const dark_wood = "#573522"
const ink = "#10202b"

const turtle: Sketch = [
  :fill("#6f9e6c", "M-22 4 Q-32 30 -12 46 Q-14 24 -6 8 Z"),
  :fill(
    "#9cc58a",
    "M-34 -6 Q-52 -20 -68 -12 Q-78 -4 -66 2 Q-50 4 -32 10 Z M36 4 Q58 4 68 20 Q48 22 30 12 Z",
  ),
  :fill("#e6dfa8", "M-42 2 Q0 28 50 4 Z"),
  :fill("#8a6238", "M-44 3 Q-34 -36 2 -34 Q38 -30 56 5 Q4 14 -44 3"),
  :line(
    "#d0a862",
    2.0,
    "M-40 -2 Q4 8 50 0 M-22 1 L-17 -15 L4 -18 L24 -13 L31 1 M-17 -15 L-22 -27 M4 4 V-33 M24 -13 L30 -23",
  ),
  :fill("#9cc58a", "M-30 6 Q-22 42 22 50 Q-2 30 -10 8 Z"),
  :fill(ink, circle(-62, -8, 2)),
]

const bell: Sketch = [
  :line(dull_brass, 6.0, "M0 -52 V36"),
  :fill(dull_brass, circle(0, 38, 8)),
  :fill(brass, "M-40 32 Q-26 18 -25 -12 Q-24 -38 0 -38 Q24 -38 25 -12 Q26 18 40 32 Z"),
  :line(dull_brass, 3.0, "M-23 -16 H23 M-30 20 H30"),
  :line("#fff0b8", 4.0, "M-15 -8 Q-16 6 -20 13"),
  :fill("#4fb39a", circle(21, 25, 6) + circle(29, 28, 4) + circle(15, -28, 5)),
]

const wheel: Sketch = [
  :fill(dull_brass, "M-9 0 H9 L13 128 L28 140 H-28 L-13 128 Z"),
  :line("#c98f56", 6.0, "M-64 0 H64 M0 -64 V64 M-45 -45 L45 45 M45 -45 L-45 45"),
  :line("#a86c3c", 11.0, circle(0, 0, 44)),
  :line(brass, 2.0, circle(0, 0, 44)),
  :fill(brass, circle(0, 0, 12)),
]

const gramophone: Sketch = [
  :line(dark_wood, 6.0, "M-26 56 Q-16 90 -32 118 M30 56 Q20 90 36 118 M-21 88 H25"),
  :fill(wood, "M-32 28 H36 V58 H-32 Z"),
  :line(ink, 4.0, "M-26 25 H20"),
  :line(dull_brass, 5.0, "M28 27 Q42 6 24 -8 M37 44 h9 v9 h7"),
  :fill(brass, "M28 -8 Q0 -22 -22 -72 L-38 2 Q-4 -16 24 -3 Z"),
  :fill("#f3d27e", oval(-32, -35, 21, 40)),
  :fill(dull_brass, oval(-29, -33, 12, 26)),
  :fill(dark_wood, oval(-26, -31, 5, 11)),
]

const clock: Sketch = [
  :fill(wood, "M-30 120 V92 H-22 V-8 H-32 V-56 Q0 -92 32 -56 V-8 H22 V92 H30 V120 Z"),
  :fill(dark_wood, "M-14 2 H14 V84 H-14 Z"),
  :fill(brass, circle(0, -40, 25) + circle(3, 62, 9)),
  :fill("#f4f0dc", circle(0, -40, 21)),
  :line(brass, 2.0, "M0 3 L3 60"),
  :line(ink, 2.5, "M-12 -52 L0 -40 L10 -35"),
  :fill("#4fb39a", circle(-26, -60, 7) + circle(-18, -67, 5) + circle(24, 92, 6)),
]

const seahorse: Sketch = [
  :fill(
    "#ffe0a0",
    "M-10 -6 L-28 -12 Q-32 2 -22 14 L-8 10 Z M-8 -40 L-10 -52 L-2 -46 L3 -54 L7 -42 Z",
  ),
  :line("#ffa63d", 7.0, "M6 -35 L27 -28 M-4 14 Q-12 34 -4 46 Q8 56 13 44 Q13 35 5 38"),
  :fill("#ffa63d", "M-13 -34 Q-10 -48 4 -45 Q18 -38 3 -24 Q30 -4 0 22 L-9 22 Q-18 -4 -13 -34"),
  :line("#d9772a", 1.6, "M-8 -16 H8 M-9 -8 H12 M-9 0 H11 M-8 8 H7 M-7 16 H1"),
  :fill(ink, circle(2, -37, 2)),
]

const octopus: Sketch = [
  :line("#c4524a", 7.0, "M-8 4 Q-34 40 -50 30 q-8 -10 3 -13 M10 4 Q36 42 54 32 q8 -10 -3 -13"),
  :line("#c4524a", 7.0, "M-2 4 Q-12 36 -4 56 M4 4 Q6 30 14 42"),
  :line("#f07860", 8.0, "M-12 2 Q-52 22 -58 -8 q2 -12 12 -6 M14 2 Q54 22 60 -10 q-2 -12 -12 -6"),
  :line("#f07860", 8.0, "M-6 6 Q-14 54 -32 52 q-8 -4 -2 -10 M8 6 Q20 58 38 54 q7 -5 1 -10"),
  :fill("#f07860", oval(5, -33, 25, 27) + oval(0, -4, 19, 14)),
  :fill("#ffb59a", circle(14, -44, 4) + circle(0, -49, 3) + circle(20, -31, 3)),
  :fill("#fff6dc", circle(-11, -9, 6) + circle(8, -8, 6)),
  :line(ink, 3.0, "M-14 -9 h5 M5 -8 h5"),
]

const motorcar: Sketch = [
  :fill("#27333c", "M-96 -6 Q-104 -62 -62 -66 H22 V-60 H-52 L-62 -6 Z"),
  :line(brass, 3.0, "M24 -12 L20 -60 M16 -8 L0 -28 m-7 6 l14 -12"),
  :fill("#b8483e", "M-98 -12 H-44 Q-40 6 -14 6 Q12 6 16 -14 H86 V38 H-86 Q-100 24 -98 -12"),
  :line("#7c2d2a", 2.0, "M44 -6 v14 M54 -6 v14 M64 -6 v14"),
  :fill(brass, "M84 -18 h8 v52 h-8 Z" + oval(99, -4, 6, 10)),
  :line("#d8cfa8", 2.0, "M-82 46 h44 m-22 -22 v44 m-15 -37 l30 30 m0 -30 l-30 30"),
  :line("#d8cfa8", 2.0, "M42 46 h44 m-22 -22 v44 m-15 -37 l30 30 m0 -30 l-30 30"),
  :line(ink, 7.0, circle(-60, 46, 21) + circle(64, 46, 21)),
  :line("#27333c", 5.0, "M-94 38 C-86 6 -38 6 -28 40 H32 C42 6 88 6 98 36"),
]

const ray: Sketch = [
  :line("#30507a", 3.0, "M30 0 Q70 -8 104 8"),
  :fill("#dce9f2", "M-70 4 Q-40 22 -24 24 L30 4 Z"),
  :fill(
    "#3f6496",
    "M-72 3 Q-66 -10 -46 -12 Q-26 -44 22 -58 Q6 -24 40 -1 Q12 20 30 56 Q-24 42 -44 12 Z",
  ),
  :fill(
    "#eaf6ff",
    circle(-20, -18, 3) + circle(-4, -34, 3) + circle(2, -14, 3) + circle(-26, 2, 3),
  ),
  :fill("#eaf6ff", circle(-8, 6, 3) + circle(16, 2, 3) + circle(-14, 22, 3) + circle(6, 32, 3)),
  :fill(ink, circle(-55, -1, 3)),
]

const pufferfish: Sketch = [
  :line(
    "#8a6a2c",
    2.5,
    "M0 -41 V41 M-20 -36 L20 36 M20 -36 L-20 36 M-36 -20 L36 20 M36 -20 L-36 20",
  ),
  :fill("#e0a53c", "M28 0 L54 -16 Q60 0 54 16 Z"),
  :fill("#fff4d0", circle(0, 0, 33)),
  :fill("#f2c651", "M-33 0 a33 33 0 0 1 66 0 Q0 16 -33 0"),
  :fill(
    "#c98a2c",
    "M2 6 L20 0 Q23 9 17 17 Z" + circle(4, -20, 3) + circle(17, -13, 3) + oval(-33, 6, 4, 5),
  ),
  :fill("#fff", circle(-16, -8, 9)),
  :fill(ink, circle(-18, -8, 5)),
]

const harp: Sketch = [
  :line(
    "#fdf6dc",
    1.2,
    "M-24 -72 V58 M-13 -72 V42 M-2 -64 V24 M9 -50 V6 M20 -42 V-10 M31 -42 V-26",
  ),
  :line(wood, 12.0, "M-28 68 L42 -42"),
  :line(brass, 9.0, "M-36 72 V-72 C0 -88 2 -28 42 -46"),
  :fill(brass, "M-52 80 V69 H-6 V80 Z" + circle(-36, -76, 9)),
  :fill("#e58c6a", circle(14, 4, 7) + circle(8, 14, 5) + circle(-39, 30, 5)),
]

const jellyfish: Sketch = [
  :line("rgb(255 225 245 / .8)", 1.5, "M-32 -8 q-8 20 0 36 t-2 34 M32 -8 q8 20 0 36 t2 34"),
  :line("rgb(255 225 245 / .8)", 1.5, "M-20 -8 q6 22 0 40 t2 40 M20 -8 q-6 22 0 40 t-2 40"),
  :line("#f59ad0", 6.0, "M-7 -10 q-9 14 0 26 t-1 30 M7 -10 q9 16 0 30 t1 34"),
  :fill("rgb(255 205 238 / .85)", "M-40 -10 C-42 -66 42 -66 40 -10 " + "q-10 9 -20 0 ".repeat(4)),
  :line("#e070b8", 3.0, circle(-13, -28, 6) + circle(13, -28, 6) + circle(0, -38, 5)),
]

table sketch_of(subject: Subject) -> Sketch {
  :turtle     => turtle
  :bell       => bell
  :wheel      => wheel
  :gramophone => gramophone
  :clock      => clock
  :seahorse   => seahorse
  :octopus    => octopus
  :motorcar   => motorcar
  :ray        => ray
  :pufferfish => pufferfish
  :harp       => harp
  :jellyfish  => jellyfish
}

pub fn paint(pen: Pen, subject: Subject, time: F64) {
  if subject.swims {
    pen.translate(0, 6.0 * (time * 0.9).sin())
    pen.rotate(0.05 * (time * 0.9).cos())
  }

  sketch.paint(pen, sketch_of(subject))
}
