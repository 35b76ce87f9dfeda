// Small tools that all the painting shares. Unless a function says otherwise, the pen draws in
// meters.
import browser
import math { tau }
import ../rules/geometry { Axes, Point, Rect }

pub type Pen = CanvasRenderingContext2D

pub fn fill_area(pen: Pen, rect: Rect) {
  pen.fill_rect(rect.left, rect.top, rect.width(), rect.height())
}

pub fn block(pen: Pen, rect: Rect, color: Str) {
  pen.fill_style = color
  fill_area(pen, rect)
}

// Fills a rectangle with one color at its top, fading to another at its bottom.
pub fn shade(pen: Pen, rect: Rect, top: Str, bottom: Str) {
  gradient = pen.create_linear_gradient(0, rect.top, 0, rect.bottom)
  gradient.add_color_stop(0, top)
  gradient.add_color_stop(1, bottom)
  pen.fill_style = gradient
  fill_area(pen, rect)
}

pub fn disc(pen: Pen, center: Point, radius: F64, color: Str) {
  pen.fill_style = color
  pen.begin_path()
  pen.arc(center.x, center.y, radius, 0, tau)
  pen.fill()
}

// A disc that fades to nothing at its edge. `rgb` is three numbers, such as "255 240 200".
pub fn glow(pen: Pen, center: Point, radius: F64, rgb: Str, opacity: F64) {
  gradient = pen.create_radial_gradient(center.x, center.y, 0, center.x, center.y, radius)
  gradient.add_color_stop(0, tint(rgb, opacity))
  gradient.add_color_stop(1, tint(rgb, 0.0))
  pen.fill_style = gradient
  fill_area(pen, Rect.around(center, 2.0 * radius, 2.0 * radius))
}

pub fn tint(rgb: Str, opacity: F64) -> Text { "rgb({rgb} / {opacity.to_fixed(3)})" }

// Runs `paint` with the origin moved to a point, and with the pen drawing in centimeters.
pub fn close_up(pen: Pen, origin: Point, paint: fn()) { in_axes(pen, Axes { origin }, paint) }

pub fn in_axes(pen: Pen, axes: Axes, paint: fn()) {
  Axes { origin, across, down } = axes
  pen.save()
  pen.transform(across.x, across.y, down.x, down.y, origin.x, origin.y)
  paint()
  pen.restore()
}

pub fn caption(pen: Pen, center: Point, text: Str, color: Str) {
  close_up(pen, center, () => {
    use_caption_font(pen)
    pen.fill_style = color
    pen.fill_text(text, 0, 0)
  })
}

// What a caption's letters would cover.
pub fn caption_area(pen: Pen, center: Point, text: Str) -> Rect {
  pen.save()
  use_caption_font(pen)
  size = pen.measure_text(text)
  pen.restore()
  Rect {
    left: center.x - size.actual_bounding_box_left / 100.0,
    right: center.x + size.actual_bounding_box_right / 100.0,
    top: center.y - size.actual_bounding_box_ascent / 100.0,
    bottom: center.y + size.actual_bounding_box_descent / 100.0,
  }
}

fn use_caption_font(pen: Pen) {
  pen.font = "600 22px system-ui, sans-serif"
  pen.text_align = :center
  pen.text_baseline = :middle
}

// A number from 0 to 1 that looks random, but is the same for a seed in every frame.
pub fn scatter(seed: F64) -> F64 { ((seed * 12.9898).sin() * 43758.5453).floor_mod(1.0) }

// The multiples of `spacing` from `low` to `high`, which stay put as the view scrolls.
pub fn marks(low: F64, high: F64, spacing: F64) -> List<F64> {
  first = (low / spacing).ceil()
  count = ((high / spacing).floor() - first + 1.0).to_int_clamped(low: 0)
  List.filled_by(count, index => (first + F64(index)) * spacing)
}
