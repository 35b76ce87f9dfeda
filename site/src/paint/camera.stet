// Chooses the part of a site that's on the screen.
import ../rules/dive_site { Site }
import ../rules/geometry { Point, Rect }

// A screen of any shape shows at least this many meters each way.
const least_width = 8.5
const least_height = 9.5

// The view follows only this share of her rise and fall, so that she's seen to move.
const vertical_follow = 0.55
const headroom = 2.5

// She starts this far above the middle, so that the pads and the advice don't hide the floor.
const raise = 0.5

// `aspect` is the screen's width over its height.
pub fn view_of(site: Site, diver: Point, aspect: F64) -> Rect {
  height = max(least_height, least_width / aspect)
  width = height * aspect
  inset = min(width, site.width) / 2.0
  slack = height / 2.0 - headroom
  lagging = site.start.y + raise + (diver.y - site.start.y) * vertical_follow
  center =
    Point(diver.x.clamp(inset, site.width - inset), lagging.clamp(diver.y - slack, diver.y + slack))
  Rect.around(center, width, height)
}
