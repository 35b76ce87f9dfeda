import test_tabs { BoundingBox, BrowserTab, css, wait }
import ../playing { dive_on_a_phone, hold, numbers }
import ../rules/breath
import ../rules/dive { Dive }
import ../rules/fixtures { sandy_bottom }
import ../sites/cargo_hold
import ../sites/wheelhouse

test "she's in view wherever she goes, on a screen of any shape" {
  diver = Point(each(0.85, 15.0, 29.15), each(0.3, 10.0, 30.0))
  seen = view_of(sandy_bottom, diver, each(0.4, 1.6, 5.0))
  expect seen.left < diver.x - 0.8 and diver.x + 0.8 < seen.right
  expect seen.top < diver.y - 2.0 and diver.y + 2.0 < seen.bottom
}

// All that the page puts in front of the canvas, during a dive or a replay.
pub fn panels_of(tab: BrowserTab) -> List<BoundingBox> {
  tab.bounding_boxes(css("main :is(.glass, .practice, button, input), [role=tooltip]"))
}

// Whether she and her gauge can be seen, and the dashed line beside them if it's within 1 m. This
// doesn't ask the camera how high she is, but looks for the foot of her gauge, 0.5 m below her.
// She mustn't have kicked.
fn is_in_plain_sight(tab: BrowserTab, site: Site) -> Bool {
  canvas = tab.bounding_box(css("#sea"))
  usual = view_of(site, site.start, canvas.width / canvas.height)
  scale = canvas.width / usual.width()
  x = (site.start.x - usual.left) * scale
  foot = List.filled_by(canvas.height.to_int_clamped(low: 0), row => F64(row)).last_where(row => {
    color = tab.color_at(css("#sea"), x - 1.25 * scale, row)
    110 < color.r < 145 and color.g > 215 and color.b > 235
  }) else return false

  to_line = breath.runaway_depth(Dive(site).air) - numbers(tab, "#depth dd")[0]
  (above, below) = if to_line.abs() <= 1.0 {
    (max(0.6, -to_line), max(0.6, to_line))
  } else {
    (0.6, 0.6)
  }

  needed = BoundingBox {
    x: x - 1.4 * scale,
    y: foot - (0.5 + above) * scale,
    width: 2.8 * scale,
    height: (above + below) * scale,
  }

  not panels_of(tab).any(panel => panel.overlaps(needed))
}

test "on a short phone, she's seen under the hold's dashed line, and in a replay and practice"
    with test_tabs {
  set_time_limit(240s)
  (width, height) = each((320, 568), (375, 667), (390, 664), (568, 320))
  tab = dive_on_a_phone(width, height, site: "The Hold")
  hold(tab, "space", 7800ms)
  for (pause, depth) in [(2s, 21.8), (4200ms, 20.7), (2s, 20.7), (2s, 20.7)] {
    wait(pause)
    expect numbers(tab, "#depth dd")[0].is_near(depth, 0.11)
    expect is_in_plain_sight(tab, cargo_hold.site)
  }

  tab.press("escape")
  tab.tap("Replay")
  tab.type("Timeline", "15000")
  wait(100ms)
  expect numbers(tab, "#depth dd") == [20.7] and is_in_plain_sight(tab, cargo_hold.site)
  tab.tap("Take over")
  wait(100ms)
  expect tab.is_visible("Practice") and is_in_plain_sight(tab, cargo_hold.site)
}

test "on the smallest phone, she's seen all the way to the surface" with test_tabs {
  set_time_limit(240s)
  tab = dive_on_a_phone(320, 568)
  tab.key_down("space")
  wait(800ms)
  for second in 1..=9 {
    wait(1s)
    expect (second, is_in_plain_sight(tab, wheelhouse.site)) == (second, true)
  }

  wait(200ms)
  expect tab.is_visible("Swept to the surface")
}
