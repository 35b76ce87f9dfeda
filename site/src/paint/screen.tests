// The tests' one way to find a place on the screen. It's a model of the camera, in pixels, and it
// calls nothing in paint/. Keep it apart from that code, so that one slip can't change both.
import test_tabs { BoundingBox, BrowserTab, TestColor, css }
import ../rules/breath
import ../rules/dive { Dive }
import ../rules/dive_site { Site }
import ../rules/geometry { Point, Rect }

// The canvas's size, and what the page has in front of it.
pub data Screen { width: F64, height: F64, panels: List<BoundingBox> = [] }

// That's all that the page puts there during a dive or a replay.
const every_panel = "main :is(.glass, .practice, button, input), [role=tooltip]"

pub fn Screen.new(tab: BrowserTab, panels: Str = every_panel) -> Screen {
  canvas = tab.bounding_box(css("#sea"))
  Screen { width: canvas.width, height: canvas.height, panels: tab.bounding_boxes(css(panels)) }
}

pub fn Screen.covers(self, box: BoundingBox) -> Bool { @panels.any(panel => panel.overlaps(box)) }

// `corner` is the place at the screen's top left, and `scale` is in pixels to a meter.
pub data View { corner: Point, scale: F64 }

// The view of a dive that the page should have now, wherever its panels have moved it.
pub fn View.new(tab: BrowserTab, dive: Dive) -> View {
  Screen(tab).view(dive.site, dive.diver.at, breath.runaway_depth(dive.air))
}

pub fn View.pixel_at(self, place: Point) -> Point { (place - @corner) * @scale }

pub fn View.box_around(self, area: Rect) -> BoundingBox {
  Point { x, y } = @pixel_at(Point(area.left, area.top))
  BoundingBox { x, y, width: area.width() * @scale, height: area.height() * @scale }
}

pub fn View.area_behind(self, box: BoundingBox) -> Rect {
  middle = Point(box.x + box.width / 2.0, box.y + box.height / 2.0)
  Rect.around(@corner + middle / @scale, box.width / @scale, box.height / @scale)
}

pub fn View.color_at(self, tab: BrowserTab, place: Point) -> TestColor {
  Point { x, y } = @pixel_at(place)
  tab.color_at(css("#sea"), x, y)
}

// The view before any panel has moved it. It's at least 8.5 m by 9.5 m, and stops at the site's
// ends. She starts 0.5 m above its middle, goes 45% as far on the screen as in the water, and keeps
// 2.5 m from its top and bottom.
pub fn Screen.unmoved_view(self, site: Site, diver: Point) -> View {
  scale = min(@width / 8.5, @height / 9.5)
  (across, down) = (@width / scale, @height / scale)
  spare = site.width - across
  left = if spare < 0.0 { spare / 2.0 } else { (diver.x - across / 2.0).clamp(0.0, spare) }
  above_her = (down / 2.0 - 0.5 + 0.45 * (diver.y - site.start.y)).clamp(2.5, down - 2.5)
  View { corner: Point(left, diver.y - above_her), scale }
}

// The view moves as little as it can to put her in a gap between the panels. She needs 0.75 m each
// way, and 0.1 m beyond the runaway line, which counts as being no more than 1 m off.
pub fn Screen.view(self, site: Site, diver: Point, runaway_depth: F64) -> View {
  View { corner, scale } = @unmoved_view(site, diver)
  to_runaway = (runaway_depth - diver.y).clamp(-1.0, 1.0)
  (above, below) = (max(0.75, 0.1 - to_runaway) * scale, max(0.75, 0.1 + to_runaway) * scale)
  row = (diver.y - corner.y) * scale
  rows = @gaps()
    .filter(((top, bottom)) => top + above <= bottom - below)
    .map(((top, bottom)) => row.clamp(top + above, bottom - below))
  best = rows.min_by(other => (other - row).abs()) else row
  View { corner: Point(corner.x, diver.y - best / scale), scale }
}

// The top and bottom of each stretch of rows that no panel is level with.
fn Screen.gaps(self) -> List<(F64, F64)> {
  var gaps = List<(F64, F64)>(), top = 0.0
  for panel in @panels.sorted_by(panel => panel.y) {
    if panel.y > top { gaps.push((top, min(panel.y, @height))) }
    top = max(top, panel.y + panel.height)
  }

  gaps + [(top, @height)]
}
