import test_tabs { BoundingBox, BrowserTab, css, wait }
import ../playing {
  dive_on_a_phone, follow_guide, go_to_the_end, hold, numbers, open_replay, start_dive,
}
import ../rules/breath
import ../rules/dive { Dive }
import ../rules/diver { Diver }
import ../rules/fixtures { sandy_bottom }
import ../sites/cargo_hold
import ../sites/saloon
import ../sites/sites
import ../sites/wheelhouse
import ./figure
import ./screen { Screen, View }

test "she's in view wherever she goes, on a screen of any shape" {
  diver = Point(each(0.85, 15.0, 29.15), each(0.3, 10.0, 30.0))
  seen = usual_view(sandy_bottom, diver, each(0.4, 1.6, 5.0))
  expect seen.left < diver.x - 0.8 and diver.x + 0.8 < seen.right
  expect seen.top < diver.y - 2.0 and diver.y + 2.0 < seen.bottom
}

// What the camera itself makes of a screen, where the other tests ask their model of it.
fn camera_view(screen: Screen, site: Site, diver: Point, runaway_depth: F64) -> View {
  usual = usual_view(site, diver, screen.width / screen.height)
  covered = screen.panels.map(box => filling(screen, usual).area_behind(box))
  filling(screen, clear_of_panels(usual, covered, diver.y, runaway_depth))
}

fn filling(screen: Screen, seen: Rect) -> View {
  View { corner: Point(seen.left, seen.top), scale: screen.width / seen.width() }
}

fn are_alike(view: View, other: View) -> Bool {
  view.corner.distance_to(other.corner) < 1e-6 and view.scale.is_near(other.scale, 1e-6)
}

test "with no panels, the camera has the model's unmoved view, anywhere and in any window" {
  for (width, height) in windows {
    screen = Screen { width: F64(width), height: F64(height) }
    for site in sites.all {
      runaway_depth = breath.runaway_depth(Dive(site).air)
      for at in places_in(site, runaway_depth) + site.route {
        view = camera_view(screen, site, at, runaway_depth)
        expect (screen, at, are_alike(view, screen.unmoved_view(site, at))) == (screen, at, true)
      }
    }
  }
}

// Whether she and her gauge can be seen, and the runaway line beside them if it's within 1 m. This
// doesn't ask the camera or its model how high she is, but looks for the foot of her gauge, 0.5 m
// below her. She mustn't have kicked.
fn is_in_plain_sight(tab: BrowserTab, site: Site) -> Bool {
  screen = Screen(tab)
  view = screen.unmoved_view(site, site.start)
  (x, scale) = (view.pixel_at(site.start).x, view.scale)
  foot = List.filled_by(screen.height.to_int_clamped(low: 0), row => F64(row)).last_where(row => {
    color = tab.color_at(css("#sea"), x - 1.25 * scale, row)
    110 < color.r < 145 and color.g > 215 and color.b > 235
  }) else return false

  to_runaway = breath.runaway_depth(Dive(site).air) - numbers(tab, "#depth dd")[0]
  (above, below) = if to_runaway.abs() <= 1.0 {
    (max(0.6, -to_runaway), max(0.6, to_runaway))
  } else {
    (0.6, 0.6)
  }

  not screen.covers(BoundingBox {
    x: x - 1.4 * scale,
    y: foot - (0.5 + above) * scale,
    width: 2.8 * scale,
    height: (above + below) * scale,
  })
}

test "on a short phone, she's seen under the hold's runaway line, and in a replay and practice"
    with test_tabs {
  set_time_limit(240s)
  (width, height) = each((320, 568), (375, 667), (390, 664), (568, 320))
  tab = dive_on_a_phone(width, height, site: "The Hold")
  hold(tab, "space", 7800ms)
  for (pause, depth) in [(2s, 21.8), (4200ms, 20.7), (2s, 20.7), (2s, 20.7)] {
    wait(pause)
    expect numbers(tab, "#depth dd")[0].is_near(depth, 0.11)
    expect is_in_plain_sight(tab, cargo_hold.site)
  }

  open_replay(tab, by_finger: true)
  tab.type("Timeline", "15000")
  wait(100ms)
  expect numbers(tab, "#depth dd") == [20.7] and is_in_plain_sight(tab, cargo_hold.site)
  tab.tap("Take over")
  wait(100ms)
  expect tab.is_visible("Practice") and is_in_plain_sight(tab, cargo_hold.site)
}

test "on the smallest phone, she's seen all the way to the surface" with test_tabs {
  set_time_limit(240s)
  tab = dive_on_a_phone(320, 568)
  tab.key_down("space")
  wait(800ms)
  for second in 1..=9 {
    wait(1s)
    expect (second, is_in_plain_sight(tab, wheelhouse.site)) == (second, true)
  }

  wait(200ms)
  expect tab.is_visible("Swept to the surface")
}

test "a tooltip doesn't hide her either" with test_tabs {
  set_time_limit(120s)
  tab = start_dive()
  tab.resize(320, 568)
  hold(tab, "space", 8500ms)
  tab.hover(css(".air"))
  wait(500ms)
  expect tab.count(css("[role=tooltip]")) == 1 and is_in_plain_sight(tab, wheelhouse.site)
}

// The box round all that's drawn of her at the origin, however she tilts or kicks, and round her
// gauge on either side of her.
fn her_reach() -> Rect {
  var points: List<Point> = [Point(-1.4, -0.55), Point(1.4, 0.55)]
  edges = figure.traced_parts()
  for speed in [-4.0, 0.0, 2.0] {
    for step in 0..16 {
      diver = Diver { at: Point {}, velocity: Point(0.0, speed), kick_remaining: 0.03 * F64(step) }
      for time in [-1.2, 1.2] {
        for i, (axes, _) in figure.parts_at(diver, time) {
          points.append(edges[i].map(point => axes.place(point)))
        }
      }
    }
  }

  var reach = Rect.around(Point {}, 0.0, 0.0)
  for point in points { reach = stretched_to(reach, point) }
  reach
}

fn stretched_to(rect: Rect, point: Point) -> Rect {
  Rect {
    left: min(rect.left, point.x),
    right: max(rect.right, point.x),
    top: min(rect.top, point.y),
    bottom: max(rect.bottom, point.y),
  }
}

// Across a site, from the surface to the seabed, and just within 1 m of the runaway line.
fn places_in(site: Site, runaway_depth: F64) -> List<Point> {
  depths = List.filled_by(41, row => 0.3 + (site.seabed() - 0.55) * F64(row) / 40.0)
    + [runaway_depth - 0.999, runaway_depth + 0.999]
  depths.flat_map(y => [0.85, 3.0, site.width / 2.0, site.width - 0.85].map(x => Point(x, y)))
}

// The places in any site at which she, her gauge or the runaway line within 1 m of her would be
// behind a panel, or off the top or bottom of the screen. The model has to agree at each.
fn hiding_places(screen: Screen, reach: Rect) -> List<(Text, Point)> {
  sites.all.flat_map(site => {
    runaway_depth = breath.runaway_depth(Dive(site).air)
    places_in(site, runaway_depth).map(at => (site.name, at)).filter(((_, at)) => {
      view = camera_view(screen, site, at, runaway_depth)
      expect (at, are_alike(view, screen.view(site, at, runaway_depth))) == (at, true)
      to_runaway = runaway_depth - at.y
      needed = if to_runaway.abs() > 1.0 {
        reach
      } else {
        stretched_to(reach, Point(0.0, to_runaway * 1.02))
      }

      box = view.box_around(Rect.around(at + needed.center(), needed.width(), needed.height()))
      box.y < 0.0 or box.y + box.height > screen.height or screen.covers(box)
    })
  })
}

// These include both sides of each size at which a panel's layout changes.
const windows: List<(Int, Int)> = [
  (320, 568), (352, 568), (353, 568), (375, 667), (390, 844), (512, 568), (513, 568), (568, 568),
  (640, 700), (641, 700), (768, 1024), (568, 320), (568, 560), (600, 561), (736, 385), (737, 320),
  (737, 384), (737, 385), (1280, 720), (2200, 320),
]

fn expect_nowhere_to_hide(tab: BrowserTab, stage: Str, reach: Rect) {
  for (width, height) in windows {
    tab.resize(width, height)
    expect (stage, width, height, hiding_places(Screen(tab), reach).first())
      == (stage, width, height, none)
  }
}

// The panels are at their tallest under a hatch.
test "no panel hides her, her gauge or the runaway line beside her, anywhere and in any window"
    with test_tabs {
  set_time_limit(480s)
  reach = her_reach()
  has_fingers = each(true, false)
  tab = if has_fingers {
    dive_on_a_phone(320, 568, site: "The Saloon")
  } else {
    start_dive("The Saloon")
  }

  expect_nowhere_to_hide(tab, "at the start", reach)
  tab.resize(100, 100)
  _ = follow_guide(tab, saloon.site, dive => dive.hatch_overhead() is not none)
  expect tab.count(css("#hatch")) == 1
  expect_nowhere_to_hide(tab, "under a hatch", reach)

  open_replay(tab)
  go_to_the_end(tab)
  expect tab.count(css("#hatch")) == 1
  expect_nowhere_to_hide(tab, "in a replay", reach)

  tab.press("t")
  expect tab.count(css("#hatch, .practice, .advice [role=timer]")) == 3
  expect_nowhere_to_hide(tab, "in the count", reach)
}
