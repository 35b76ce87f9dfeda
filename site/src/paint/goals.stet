// The rings to hover in, and the ascent line that leads home.
import browser
import math { tau }
import ../rules/dive { Dive }
import ../rules/geometry { Point, Rect }
import ../rules/photo { ring_radius }
import ./pen { Pen, block, caption, close_up, disc, glow }
import ./sketch
import ./subjects

const gold = "#ffe08a"
const green = "#8dffc4"

// The strobe's light fades over this many milliseconds.
const flash_time = 600

pub fn paint(pen: Pen, dive: Dive, time: F64) {
  paint_ascent_line(pen, dive.site.finish.x, dive.site.seabed())
  if dive.has_every_photo() { paint_ring(pen, dive.site.finish, green, "finish", time) }
  for photo in dive.photos {
    sight = photo.sight
    glow(pen, sight.at, 1.4, "255 240 190", 0.16)
    close_up(pen, sight.at, () => subjects.paint(pen, sight.subject, time))
    if photo.taken_ms is some(taken_ms) {
      fading = F64(dive.elapsed_ms - taken_ms) / F64(flash_time)
      if fading < 1.0 { glow(pen, sight.at, 3.5, "255 255 255", 1.0 - fading) }
    } else {
      paint_ring(pen, sight.ring, gold, "hover", time)
      paint_progress(pen, sight.ring, photo.progress())
    }
  }
}

fn paint_ascent_line(pen: Pen, x: F64, seabed: F64) {
  sketch.paint(pen, [:line("rgb(240 235 200 / .6)", 0.035, "M{x} 0 V{seabed}")])
  disc(pen, Point(x, -0.1), 0.3, "#ff7a59")
  block(pen, Rect.around(Point(x, seabed - 0.1), 0.4, 0.25), "#27353c")
}

fn paint_ring(pen: Pen, center: Point, color: Str, word: Str, time: F64) {
  disc(pen, center, ring_radius, "rgb(255 255 255 / .06)")
  pen.stroke_style = color
  pen.line_width = 0.03
  for dash in 0..14 {
    start = F64(dash) / 14.0 * tau + time * 0.25
    pen.begin_path()
    pen.arc(center.x, center.y, ring_radius, start, start + 0.24)
    pen.stroke()
  }

  caption(pen, center - Point(0.0, ring_radius + 0.22), word, color)
}

fn paint_progress(pen: Pen, center: Point, progress: F64) {
  if progress == 0.0 { return }
  pen.stroke_style = gold
  pen.line_width = 0.1
  pen.begin_path()
  pen.arc(center.x, center.y, ring_radius, -tau / 4.0, tau * (progress - 0.25))
  pen.stroke()
}

// An arrow points to the next ring while that's out of view.
pub fn paint_pointer(pen: Pen, goal: Point, seen: Rect) {
  if seen.overlaps(Rect.around(goal, 0.0, 0.0)) { return }
  at = Point(
    goal.x.clamp(seen.left + 0.4, seen.right - 0.4),
    goal.y.clamp(seen.top + 2.0, seen.bottom - 2.0),
  )
  close_up(pen, at, () => {
    pen.rotate((goal.y - at.y).atan2(goal.x - at.x))
    sketch.paint(pen, [:line(gold, 6.0, "M-6 -16 L10 0 L-6 16")])
  })
}
