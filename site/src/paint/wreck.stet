// The ship: her far side, her rooms, and the iron that the diver can run into.
import browser
import ../rules/dive_site { Scenery }
import ../rules/geometry { Point, Rect }
import ../rules/solid { Solid }
import ./pen { Pen, block, disc, glow, marks, scatter, shade }
import ./sketch

const growth_colors: List<Text> = ["#3fa58a", "#e58c6a", "#2c8578", "#c9b458", "#b06a9e"]

pub fn paint_scenery(pen: Pen, scenery: Scenery, seen: Rect) {
  sketch.paint(pen, [
    :line("rgb(8 48 72 / .55)", 0.05, scenery.rigging),
    :fill("rgb(10 58 82 / .85)", scenery.hull),
  ])

  // Only the part of a room that's near the view is painted.
  near = seen.grown(3.0)
  for room in scenery.rooms {
    if room.overlaps(seen) {
      paint_room(pen, Rect {
        ..room,
        left: max(room.left, near.left),
        right: min(room.right, near.right),
      })
    }
  }
}

fn paint_room(pen: Pen, room: Rect) {
  shade(pen, room, "#16485a", "#20626e")
  rail = room.bottom - 1.15
  block(pen, Rect { ..room, top: rail }, "rgb(8 30 42 / .35)")
  block(pen, Rect { ..room, top: rail, bottom: rail + 0.05 }, "rgb(150 200 190 / .2)")
  for x in marks(room.left + 0.45, room.right - 0.45, 0.9) {
    block(pen, Rect.around(Point(x, rail + 0.58), 0.66, 0.74), "rgb(8 30 42 / .22)")
    block(pen, Rect { ..room, left: x + 0.43, right: x + 0.47, bottom: rail }, "rgb(8 30 42 / .16)")
  }

  paint_stains(pen, room)
  for x in marks(room.left + 1.0, room.right - 1.6, 2.7) {
    paint_porthole(pen, Point(x, room.top + 1.35), room.bottom)
  }
}

// Rust has run down the far wall, and weed has crept up it.
fn paint_stains(pen: Pen, room: Rect) {
  for x in marks(room.left, room.right - 0.3, 0.37) {
    length = 0.2 + 2.0 * scatter(x).powi(3)
    strip = Rect { ..room, left: x, right: x + 0.06 + 0.24 * scatter(x + 0.1) }
    if scatter(x + 0.2) < 0.6 {
      shade(
        pen,
        Rect { ..strip, bottom: room.top + length },
        "rgb(150 84 50 / .45)",
        "rgb(150 84 50 / 0)",
      )
    } else {
      frond = "M{x} {room.bottom} q-0.2 {-length / 3.0} 0 {-length / 2.0} t0 {-length / 3.0}"
      sketch.paint(pen, [:line("rgb(60 150 120 / .3)", 0.05, frond)])
    }
  }
}

fn paint_porthole(pen: Pen, center: Point, floor: F64) {
  pen.save()
  pen.transform(1, 0, 0.4, 1, center.x, center.y)
  shaft = Rect { left: -0.28, right: 0.28, top: 0.0, bottom: floor - center.y }
  shade(pen, shaft, "rgb(150 235 240 / .16)", "rgb(150 235 240 / 0)")
  pen.restore()
  glow(pen, center, 0.9, "120 225 235", 0.2)
  disc(pen, center, 0.34, "#3f6d68")
  disc(pen, center, 0.28, "#143a48")
  disc(pen, center, 0.24, "#3aa3b8")
}

// The seabed and the hatches are painted elsewhere.
pub fn paint_solid(pen: Pen, solid: Solid, seen: Rect) {
  if not solid.rect.overlaps(seen) { return }
  match solid.part {
    :deck | :bulkhead | :beam => paint_iron(pen, solid.rect, seen)
    :crate => paint_crate(pen, solid.rect)
    :seabed | :hatch(_) => return
  }

  if solid.part == :deck { paint_growth(pen, solid.rect, seen) }
}

fn paint_iron(pen: Pen, rect: Rect, seen: Rect) {
  block(pen, rect, "#2e2222")
  shade(pen, rect.grown(-0.025), "#a4613f", "#5f3a30")
  for x in marks(
    max(seen.left - rect.left, 0.0),
    min(rect.right, seen.right) - rect.left - 0.2,
    0.4,
  ) {
    for y in marks(0.0, rect.height() - 0.22, 0.3) {
      disc(pen, Point(rect.left + 0.14 + x, rect.top + 0.16 + y), 0.022, "rgb(40 24 22 / .6)")
    }
  }
}

// The pale line is the silt that lies on every deck.
fn paint_growth(pen: Pen, deck: Rect, seen: Rect) {
  block(pen, Rect { ..deck, bottom: deck.top + 0.05 }, "#b3c0a2")
  for x in marks(max(deck.left + 0.1, seen.left), min(deck.right - 0.1, seen.right), 0.09) {
    if (x * 1.3 + deck.top).sin() + (x * 3.1).sin() < 0.7 { continue }
    color = growth_colors[(scatter(x) * 5.0).to_int_clamped(0, 4)]
    disc(pen, Point(x, deck.top + 0.12 * scatter(x + 0.02)), 0.03 + 0.06 * scatter(x + 0.04), color)
  }
}

fn paint_crate(pen: Pen, rect: Rect) {
  inside = rect.grown(-0.13)
  block(pen, rect, "#33291f")
  block(pen, rect.grown(-0.02), "#8c7651")
  block(pen, inside, "#5f5139")
  for y in marks(inside.top, inside.bottom - 0.02, 0.22) {
    block(pen, Rect { ..inside, top: y, bottom: y + 0.02 }, "#443a2a")
  }

  brace = "M{inside.left} {inside.bottom} L{inside.right} {inside.top}"
  sketch.paint(pen, [:line("#8c7651", 0.11, brace)])
}
