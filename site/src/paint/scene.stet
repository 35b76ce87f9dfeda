// Paints one frame of a dive, from the back to the front.
import browser
import ../rules/breath
import ../rules/dive { Dive }
import ../rules/geometry { Point, Rect }
import ./camera
import ./figure
import ./fragiles
import ./gauges
import ./goals
import ./loose_air
import ./murk
import ./pen { Pen }
import ./sea
import ./wreck

// Every pixel is painted several times a frame, so a very large screen gets a softer picture.
const most_pixels = 3_500_000.0

// The view makes way for a dive's own panels, but not for the menu, the log or the log's tooltips.
const dive_panels = ".glass, .practice, .pads button, body:not(:has(dialog)) [role=tooltip]"
const all_panels = "{dive_panels}, .menu, dialog"

// `time` is in seconds, and moves only what's there for show.
pub fn paint(pen: Pen, dive: Dive, time: F64) {
  fit_to_screen(pen.canvas)
  seen = aim(pen, dive)
  seabed = dive.site.seabed()
  sea.paint_distance(pen, seen, seabed, time)
  sea.paint_sky(pen, seen, time)
  sea.paint_seabed(pen, seen, seabed, time)
  wreck.paint_scenery(pen, dive.site.scenery, seen)
  for solid in dive.site.solids { wreck.paint_solid(pen, solid, seen) }
  loose_air.paint_pockets(pen, dive.air, dive.site.solids, time)
  paint_fragiles(pen, dive, seen, time)
  goals.paint(pen, dive, time)
  murk.paint(pen, dive, seen)
  sea.paint_gloom(pen, seen, dive.diver.at + Point(1.5 * dive.diver.heading, 0.0))
  figure.paint(pen, dive.diver, breath.fullness(dive.lung_volume()), time)
  for bubble in dive.air.bubbles {
    if bubble.at.y > seen.top - 1.0 { loose_air.paint_bubble(pen, bubble) }
  }

  sea.paint_specks(pen, seen, time)
  gauges.paint_runaway_line(pen, dive, seen)
  gauges.paint_touch_ripple(pen, dive)
  gauges.paint_lung_gauge(pen, dive)
  goals.paint_pointer(pen, dive.next_ring(), seen)
  gauges.paint_runaway_caption(pen, dive, seen, panels_over(pen.canvas, seen, all_panels))
}

// The parts of the site that some of the page's elements are in front of.
fn panels_over(canvas: HTMLCanvasElement, seen: Rect, selector: Str) -> List<Rect> {
  screen = canvas.get_bounding_client_rect()
  scale = seen.width() / screen.width
  document.query_selector_all(selector).map(panel => {
    box = panel.get_bounding_client_rect()
    left = seen.left + (box.x - screen.x) * scale
    top = seen.top + (box.y - screen.y) * scale
    Rect { left, right: left + box.width * scale, top, bottom: top + box.height * scale }
  })
}

fn paint_fragiles(pen: Pen, dive: Dive, seen: Rect, time: F64) {
  for index, fragile in dive.site.fragiles {
    if not fragile.rect().grown(1.0).overlaps(seen) { continue }
    if dive.log.first_touch(:fragile(index)) is some(touch) {
      fragiles.paint_broken(pen, fragile, F64(dive.elapsed_ms - touch.ms) / 1000.0)
    } else {
      fragiles.paint_whole(pen, fragile, time)
    }
  }
}

fn fit_to_screen(canvas: HTMLCanvasElement) {
  area = F64(max(canvas.client_width * canvas.client_height, 1))
  ratio = min(window.device_pixel_ratio, (most_pixels / area).sqrt())
  width = (F64(canvas.client_width) * ratio).to_int_clamped(low: 1)
  height = (F64(canvas.client_height) * ratio).to_int_clamped(low: 1)
  if canvas.width != width { canvas.width = width }
  if canvas.height != height { canvas.height = height }
}

// Sets the pen to draw in meters, and returns the part of the site that's in view.
fn aim(pen: Pen, dive: Dive) -> Rect {
  width = F64(pen.canvas.width)
  usual = camera.view_of(dive.site, dive.diver.at, width / F64(pen.canvas.height))
  panels = panels_over(pen.canvas, usual, dive_panels)
  seen = camera.clear_of_panels(usual, panels, dive.depth(), breath.runaway_depth(dive.air))
  scale = width / seen.width()
  pen.set_transform(scale, 0, 0, scale, -seen.left * scale, -seen.top * scale)
  seen
}
