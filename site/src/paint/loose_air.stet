// Bubbles, the pockets that they gather in, and the hatches that they lift. Each is drawn at a size
// that comes from the room that its air takes.
import browser
import math { tau }
import ../rules/air { Air, Bubble }
import ../rules/ceiling { liters_per_square_meter }
import ../rules/gas
import ../rules/geometry { Point, Rect }
import ../rules/pocket { Pocket, full_swing }
import ../rules/solid { Solid, open_angle }
import ./pen { Pen, block, caption, disc, fill_area, marks, scatter, shade, tint }
import ./sketch

pub fn paint_pockets(pen: Pen, air: Air, solids: [Solid], time: F64) {
  for pocket in air.pockets {
    if pocket.hatch is not none { paint_hatch(pen, pocket, solids[pocket.ceiling.solid].rect) }
    if pocket.amount > 0 { paint_pocket(pen, pocket, air.pockets, time) }
  }
}

fn paint_pocket(pen: Pen, pocket: Pocket, pockets: [Pocket], time: F64) {
  space = pocket.ceiling.space
  thickness = pocket.liters() / liters_per_square_meter / space.width()
  ripple = min(thickness / 2.0, 0.012)
  pen.begin_path()
  pen.move_to(space.left, space.top)
  for x in [space.left] + marks(space.left, space.right, 0.1) + [space.right] {
    pen.line_to(x, space.top + thickness + ripple * (x * 9.0).sin() * (time * 4.0 + x).sin())
  }

  pen.line_to(space.right, space.top)
  pen.fill_style = "#dcf8ff"
  pen.fill()

  // Air that joins two bays goes on under the beam between them.
  for spill in pocket.ceiling.spills {
    if pocket.joined_at(spill, pockets) is none { continue }
    fill_area(pen, Rect {
      left: min(space.left, spill.x),
      right: max(space.right, spill.x),
      top: spill.y,
      bottom: space.top + thickness,
    })
  }
}

// A hatch turns on a hinge at its right end.
fn paint_hatch(pen: Pen, pocket: Pocket, rect: Rect) {
  lid = Rect { left: -rect.width(), right: 0.0, top: 0.0, bottom: rect.height() }
  opening = min(F64(pocket.swing()) / F64(full_swing), 1.0)
  pen.save()
  pen.translate(rect.right, rect.top)
  pen.rotate(open_angle * opening * opening)
  sketch.paint(pen, [:line("#c99a3c", 0.04, "M{lid.left + 0.25} 0 q0.15 -0.16 0.3 0")])
  block(pen, lid, "#4a3418")
  shade(pen, lid.grown(-0.02), "#f0c75e", "#a87826")
  disc(pen, Point {}, 0.08, "#f0c75e")
  pen.restore()
  if pocket.hatch is some(hatch) and not pocket.is_open() {
    // The weight is to one side of the leak.
    caption(pen, hatch.vent + Point(0.6, -0.25), "{hatch.grams / 1000} kg", "#ffe29a")
  }
}

// A bubble wobbles only in the picture, and has a few small ones in its wake. A leak's bubbles are
// only a pixel or two across on a phone, so they keep in line and have a bold rim.
pub fn paint_bubble(pen: Pen, bubble: Bubble) {
  radius = 0.17 * gas.liters(bubble.amount, bubble.at.y).cbrt()
  seed = F64(bubble.amount)
  wobble = (bubble.at.y * 2.5 + seed).sin()
  (sway, rim, opacity) = if bubble.has_leaked { (0.04, 0.024, 1.0) } else { (0.11, 0.013, 0.75) }
  center = bubble.at + Point(sway * wobble, 0.0)
  pen.begin_path()
  pen.ellipse(center.x, center.y, radius * 1.12, radius * 0.88, 0.3 * wobble, 0, tau)
  pen.fill_style = "rgb(215 248 255 / .2)"
  pen.fill()
  pen.stroke_style = tint("230 252 255", opacity)
  pen.line_width = rim
  pen.stroke()
  disc(pen, center - Point(0.35, 0.35) * radius, radius * 0.2, "rgb(255 255 255 / .85)")
  for share in [0.13, 0.22] {
    offset = Point(6.0 * scatter(seed + share) - 3.0, 1.0 + 2.0 * scatter(seed - share))
    disc(pen, center + offset * radius, radius * share, "rgb(230 252 255 / .55)")
  }
}
