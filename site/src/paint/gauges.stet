// The aids that are drawn in the water, where the player is already looking.
import browser
import math { tau }
import ../rules/breath { fullness }
import ../rules/dive { Dive }
import ../rules/geometry { Point, Rect }
import ./clearing
import ./pen { Pen, block, caption, caption_area, close_up, marks, shade, tint }
import ./sketch

// This is in centimeters.
const gauge_height = 90.0

// This is in milliseconds.
const ripple_time = 700

// The runaway line, and the red band above it, are this many meters thick.
const runaway_thickness = 0.025
const band_thickness = 0.9

// The gauge fills as her lungs do, and its notch is the level at which she would hover.
pub fn paint_lung_gauge(pen: Pen, dive: Dive) {
  level = gauge_height * fullness(dive.lung_volume())
  notch = gauge_height * fullness(breath.hovering_volume(dive.air, dive.depth()))
  close_up(pen, dive.diver.at + Point(-1.25 * dive.diver.heading, 0.45), () => {
    sketch.paint(pen, [
      :line("rgb(4 24 38 / .55)", 17.0, "M0 0 V{-gauge_height}"),
      :line("#7fe9fb", 9.0, "M0 0 V{-level}"),
      :line("#fff", 3.0, "M-13 {-notch - 4.0} h26"),
    ])
  })
}

// A ring spreads from her at each touch, since a bump leaves nothing else to see.
pub fn paint_touch_ripple(pen: Pen, dive: Dive) {
  touch = dive.log.touches.last() else return
  spread = F64(dive.elapsed_ms - touch.ms) / F64(ripple_time)
  if spread >= 1.0 { return }
  pen.stroke_style = tint("255 143 120", 1.0 - spread)
  pen.line_width = 0.06
  pen.begin_path()
  pen.ellipse(touch.at.x, touch.at.y, 1.0 + 0.6 * spread, 0.4 + 0.6 * spread, 0, 0, tau)
  pen.stroke()
}

pub fn paint_runaway_line(pen: Pen, dive: Dive, seen: Rect) {
  depth = breath.runaway_depth(dive.air)
  warning = "#ffd9cf"
  shade(
    pen,
    Rect { ..seen, top: depth - band_thickness, bottom: depth },
    "rgb(255 90 70 / 0)",
    "rgb(255 90 70 / .3)",
  )
  for x in marks(seen.left - 1.0, seen.right + 1.0, 0.4) {
    block(pen, Rect.around(Point(x, depth), 0.22, runaway_thickness), warning)
  }
}

// The caption keeps to the red band, as near the middle of the screen as the panels let it be.
pub fn paint_runaway_caption(pen: Pen, dive: Dive, seen: Rect, panels: [Rect]) {
  depth = breath.runaway_depth(dive.air)
  band = Rect {
    ..seen,
    top: max(depth - band_thickness, seen.top),
    bottom: min(depth - runaway_thickness / 2.0, seen.bottom),
  }

  if band.height() <= 0.0 { return }
  text = "no way back above here"
  usual = Point(seen.center().x, depth - 0.22)
  letters = caption_area(pen, usual, text)
  wanted = Rect { ..letters, left: letters.left - 0.1, right: letters.right + 0.1 }
  place = clearing.nearest(wanted, band, panels) else return
  caption(pen, usual + place.center() - wanted.center(), text, "#fff")
}
