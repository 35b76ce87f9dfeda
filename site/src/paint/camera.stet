// Chooses the part of a site that's on the screen.
import ../rules/dive_site { Site }
import ../rules/geometry { Point, Rect }
import ./clearing

// A screen of any shape shows at least this many meters each way.
const least_width = 8.5
const least_height = 9.5

// The view follows only this share of her rise and fall, so that she's seen to move.
const vertical_follow = 0.55
const headroom = 2.5

// She starts this far above the middle, so that the pads and the advice don't hide the floor.
const raise = 0.5

// However she tilts or kicks, she and her gauge are within this many meters of her depth.
const berth = 0.75

// The runaway line has to show when it's this near to her, with `runaway_margin` of water beyond
// it.
const runaway_reach = 1.0
const runaway_margin = 0.1

// The view that there would be with no panels. `aspect` is the screen's width over its height.
pub fn usual_view(site: Site, diver: Point, aspect: F64) -> Rect {
  height = max(least_height, least_width / aspect)
  width = height * aspect
  inset = min(width, site.width) / 2.0
  slack = height / 2.0 - headroom
  lagging = site.start.y + raise + (diver.y - site.start.y) * vertical_follow
  center =
    Point(diver.x.clamp(inset, site.width - inset), lagging.clamp(diver.y - slack, diver.y + slack))
  Rect.around(center, width, height)
}

// Moves a view up or down, just far enough that no panel is level with her, or with the runaway
// line near her. `panels` are the parts of that view that they would cover. If they leave no room
// at all, as in a tiny window, it stays where it is.
pub fn clear_of_panels(view: Rect, panels: [Rect], depth: F64, runaway_depth: F64) -> Rect {
  // A far runaway line counts as just in reach, so that the view doesn't jump as she nears it.
  runaway = runaway_depth.clamp(depth - runaway_reach, depth + runaway_reach)
  strip = Rect {
    ..view,
    top: min(depth - berth, runaway - runaway_margin),
    bottom: max(depth + berth, runaway + runaway_margin),
  }

  room = clearing.nearest(strip, view, panels) else return view
  shift = strip.top - room.top
  Rect { ..view, top: view.top + shift, bottom: view.bottom + shift }
}
