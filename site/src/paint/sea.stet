// The open water, and all that's in it only for the look of the thing. `time` is in seconds.
import browser
import ../rules/geometry { Point, Rect }
import ./pen { Pen, close_up, disc, fill_area, marks, scatter, shade, tint }
import ./sketch { Sketch }

const fish: Sketch = [
  :fill("rgb(190 235 240 / .3)", "M13 0 Q2 -7 -8 -1 L-14 -5 V5 L-8 1 Q2 7 13 0"),
]

pub fn paint_distance(pen: Pen, seen: Rect, seabed: F64, time: F64) {
  paint_water(pen, seen)
  paint_sunbeams(pen, seen, seabed, time)
  paint_ridge(pen, seen, seabed - 2.8, 0.3, "rgb(6 44 78 / .2)")
  paint_ridge(pen, seen, seabed - 1.2, 0.55, "rgb(5 36 64 / .3)")
  for home in marks(seen.left - 9.0, seen.right + 9.0, 13.0) {
    paint_shoal(pen, Point(home, seabed - 5.0 - 3.0 * scatter(home)), time)
  }
}

fn paint_water(pen: Pen, seen: Rect) {
  water = pen.create_linear_gradient(0, 0, 0, 40)
  water.add_color_stop(0.0, "#4fd0d2")
  water.add_color_stop(0.2, "#1c9cb6")
  water.add_color_stop(0.4, "#0d5f88")
  water.add_color_stop(0.65, "#0a4068")
  water.add_color_stop(1.0, "#041730")
  pen.fill_style = water
  fill_area(pen, seen)
}

fn paint_sunbeams(pen: Pen, seen: Rect, seabed: F64, time: F64) {
  slant = 0.3 * seabed
  light = pen.create_linear_gradient(0, 0, 0, seabed)
  light.add_color_stop(0, "rgb(220 255 245 / .26)")
  light.add_color_stop(1, "rgb(220 255 245 / 0)")
  pen.fill_style = light
  for source in marks(seen.left - slant - 3.0, seen.right + 1.0, 1.7) {
    x = source + 0.5 * (time * 0.25 + source).sin()
    width = 0.2 + scatter(source)
    pen.global_alpha = 0.4 + 0.35 * (time * 0.4 + source * 3.0).sin()
    pen.begin_path()
    pen.move_to(x, 0)
    pen.line_to(x + width * 0.5, 0)
    pen.line_to(x + slant + width * 2.0, seabed)
    pen.line_to(x + slant, seabed)
    pen.fill()
  }

  pen.global_alpha = 1
}

// A far reef, which scrolls at a share of the foreground's pace.
fn paint_ridge(pen: Pen, seen: Rect, depth: F64, pace: F64, color: Str) {
  shift = seen.left * (1.0 - pace)
  pen.fill_style = color
  pen.begin_path()
  pen.move_to(seen.left - 1.0, depth + 9.0)
  for x in marks(seen.left - shift - 1.0, seen.right - shift + 1.0, 0.15) {
    hills = 0.9 * (x * 0.42 + depth).sin() + 0.35 * (x * 1.1).sin()
    pen.line_to(x + shift, depth + hills - 0.2 * (x * 2.3 + (x * 0.9).sin()).sin().abs())
  }

  pen.line_to(seen.right + 1.0, depth + 9.0)
  pen.fill()
}

fn paint_shoal(pen: Pen, home: Point, time: F64) {
  for member in marks(1.0, 16.0, 1.0) {
    phase = time * 0.14 + home.x + 0.3 * scatter(member)
    place = Point(3.0 * scatter(member + 0.3), 1.3 * scatter(member + 0.6))
    close_up(pen, home + place + Point(5.0 * phase.sin(), 0.3 * (phase * 4.0).sin()), () => {
      pen.scale((phase.cos() * 6.0).clamp(-1.0, 1.0), 1)
      sketch.paint(pen, fish)
    })
  }
}

// Less daylight gets down to the deep sites, where she sees little beyond her own torch.
pub fn paint_gloom(pen: Pen, seen: Rect, torch: Point) {
  darkness = ((torch.y - 14.0) / 22.0).clamp(0.0, 0.75)
  if darkness == 0.0 { return }
  gloom = pen.create_radial_gradient(torch.x, torch.y, 1.8, torch.x, torch.y, 7.0)
  gloom.add_color_stop(0, tint("2 10 30", 0.0))
  gloom.add_color_stop(1, tint("2 10 30", darkness))
  pen.fill_style = gloom
  fill_area(pen, seen)
}

// These specks hang nearly still, which gives the eye something to judge her drift by.
pub fn paint_specks(pen: Pen, seen: Rect, time: F64) {
  for x in marks(seen.left - 1.5, seen.right, 1.3) {
    for y in marks(max(seen.top - 1.5, 0.2), seen.bottom, 1.3) {
      seed = x * 7.1 + y * 3.3
      sway = 0.08 * (time * 0.5 + seed).sin()
      at = Point(x + 1.3 * scatter(seed) + sway, y + 1.3 * scatter(seed + 1.0))
      disc(pen, at, 0.008 + 0.014 * scatter(seed + 2.0), "rgb(225 250 255 / .3)")
    }
  }
}

pub fn paint_sky(pen: Pen, seen: Rect, time: F64) {
  if seen.top > 0.2 { return }
  pen.save()
  pen.begin_path()
  pen.move_to(seen.left - 1.0, seen.top - 1.0)
  for x in marks(seen.left - 1.0, seen.right + 1.0, 0.2) {
    pen.line_to(x, 0.07 * (x * 1.4 + time * 1.3).sin() + 0.03 * (x * 3.7 - time * 2.0).sin())
  }

  pen.line_to(seen.right + 1.0, seen.top - 1.0)
  pen.stroke_style = "rgb(255 255 255 / .7)"
  pen.line_width = 0.12
  pen.stroke()
  pen.clip()
  shade(pen, Rect { ..seen, top: min(seen.top, -4.0), bottom: 0.2 }, "#8ccbf0", "#fdf3dc")
  pen.restore()
}

pub fn paint_seabed(pen: Pen, seen: Rect, seabed: F64, time: F64) {
  for x in marks(seen.left - 1.0, seen.right + 1.0, 0.11) {
    if (x * 0.9).sin() + (x * 2.3).sin() > 0.7 { paint_grass(pen, Point(x, seabed), time) }
  }

  shade(
    pen,
    Rect { ..seen, top: seabed, bottom: max(seen.bottom, seabed + 2.2) },
    "#7c9c94",
    "#12303f",
  )
  shade(pen, Rect { ..seen, top: seabed, bottom: seabed + 0.14 }, "#c3cfb0", "rgb(195 207 176 / 0)")
  for x in marks(seen.left - 1.0, seen.right + 1.0, 0.17) {
    pebble = Point(x, seabed + 0.15 + 1.6 * scatter(x))
    disc(pen, pebble, 0.015 + 0.04 * scatter(x + 0.05), tint("14 44 56", 0.3 * scatter(x + 0.1)))
  }
}

fn paint_grass(pen: Pen, root: Point, time: F64) {
  height = 0.2 + 0.5 * scatter(root.x)
  lean = height * (0.25 * (time + root.x).sin() + 0.5 * scatter(root.x + 0.5) - 0.25)
  pen.stroke_style = "#1f7a6e"
  pen.line_width = 0.035
  pen.begin_path()
  pen.move_to(root.x, root.y)
  pen.quadratic_curve_to(root.x, root.y - height * 0.6, root.x + lean, root.y - height)
  pen.stroke()
}
