// Where things are on the screen. This measures the page, asks the camera what to show, and turns
// pixels into meters, so that the painting needn't.
import browser
import ../rules/breath
import ../rules/dive { Dive }
import ../rules/geometry { Rect }
import ./camera
import ./pen { Pen }

// Every pixel is painted several times a frame, so a very large screen gets a softer picture.
const most_pixels = 3_500_000.0

// The view makes way for a dive's own panels, but not for the menu, the log or the log's tooltips.
const dive_panels = ".glass, .practice, .pads button, body:not(:has(dialog)) [role=tooltip]"
const all_panels = "{dive_panels}, .menu, dialog"

// `seen` is the part of the site that's on the screen, and `covered` has the parts behind a panel.
pub data Viewport { seen: Rect, covered: List<Rect> }

// Fits the canvas to the screen, and sets its pen to draw a dive in meters.
pub fn aim(pen: Pen, dive: Dive) -> Viewport {
  canvas = pen.canvas
  fit_to_screen(canvas)
  width = F64(canvas.width)
  usual = camera.usual_view(dive.site, dive.diver.at, width / F64(canvas.height))
  panels = panels_over(canvas, usual, dive_panels)
  seen = camera.clear_of_panels(usual, panels, dive.depth(), breath.runaway_depth(dive.air))
  scale = width / seen.width()
  pen.set_transform(scale, 0, 0, scale, -seen.left * scale, -seen.top * scale)
  Viewport { seen, covered: panels_over(canvas, seen, all_panels) }
}

fn fit_to_screen(canvas: HTMLCanvasElement) {
  area = F64(max(canvas.client_width * canvas.client_height, 1))
  ratio = min(window.device_pixel_ratio, (most_pixels / area).sqrt())
  width = (F64(canvas.client_width) * ratio).to_int_clamped(low: 1)
  height = (F64(canvas.client_height) * ratio).to_int_clamped(low: 1)
  if canvas.width != width { canvas.width = width }
  if canvas.height != height { canvas.height = height }
}

// The parts of the site that some of the page's elements are in front of.
fn panels_over(canvas: HTMLCanvasElement, seen: Rect, selector: Str) -> List<Rect> {
  screen = canvas.get_bounding_client_rect()
  scale = seen.width() / screen.width
  document.query_selector_all(selector).map(panel => {
    box = panel.get_bounding_client_rect()
    left = seen.left + (box.x - screen.x) * scale
    top = seen.top + (box.y - screen.y) * scale
    Rect { left, right: left + box.width * scale, top, bottom: top + box.height * scale }
  })
}
