// The aids that are drawn in the water, where the player is already looking.
import browser
import ../rules/breath { fullness }
import ../rules/dive { Dive }
import ../rules/geometry { Point, Rect }
import ./pen { Pen, block, caption, close_up, marks, shade }
import ./sketch

// This is in centimeters.
const gauge_height = 90.0

// The gauge fills as her lungs do, and its notch is the level at which she would hover.
pub fn paint_lung_gauge(pen: Pen, dive: Dive) {
  level = gauge_height * fullness(dive.lung_volume())
  notch = gauge_height * fullness(breath.hovering_volume(dive.air, dive.depth()))
  close_up(pen, dive.diver.at + Point(-1.25 * dive.diver.heading, 0.45), () => {
    sketch.paint(pen, [
      :line("rgb(4 24 38 / .55)", 17.0, "M0 0 V{-gauge_height}"),
      :line("#7fe9fb", 9.0, "M0 0 V{-level}"),
      :line("#fff", 3.0, "M-13 {-notch - 4.0} h26"),
    ])
  })
}

pub fn paint_runaway_line(pen: Pen, dive: Dive, seen: Rect) {
  depth = breath.runaway_depth(dive.air)
  warning = "#ffd9cf"
  shade(
    pen,
    Rect { ..seen, top: depth - 0.9, bottom: depth },
    "rgb(255 90 70 / 0)",
    "rgb(255 90 70 / .3)",
  )
  for x in marks(seen.left - 1.0, seen.right + 1.0, 0.4) {
    block(pen, Rect.around(Point(x, depth), 0.22, 0.025), warning)
  }

  for x in marks(seen.left - 3.0, seen.right + 3.0, 9.0) {
    caption(pen, Point(x, depth - 0.22), "no way back above here", "#fff")
  }
}
