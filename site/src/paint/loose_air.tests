// These follow the guide to the winter garden's hatch, which lies at 5.4 m from x = 27.4 to 30.4.
import test_tabs { BrowserTab, TestColor, css, wait }
import ../playing { follow_guide, start_dive }
import ../rules/air { Bubble }
import ../rules/dive { Dive }
import ../rules/fixtures { exhale }
import ../rules/geometry { Point }
import ../rules/pocket { Pocket }
import ../sites/winter_garden
import ./camera

with test_tabs

fn color_at(tab: BrowserTab, dive: Dive, place: Point) -> TestColor {
  canvas = tab.bounding_box(css("#sea"))
  seen = camera.view_of(dive.site, dive.diver.at, canvas.width / canvas.height)
  scale = canvas.width / seen.width()
  tab.color_at(css("#sea"), (place.x - seen.left) * scale, (place.y - seen.top) * scale)
}

fn hatch_of(dive: Dive) -> Pocket {
  dive.air.pockets.first_where(pocket => pocket.hatch is not none) else panic("there's no hatch")
}

type Lid = shut | swinging | open

// A shut lid covers both ends of the hatchway, and an open one lies back beyond the deck's end.
fn lid_on_screen(tab: BrowserTab, dive: Dive) -> Lid? {
  is_brass = [Point(27.6, 5.46), Point(30.0, 5.46), Point(33.1, 5.23)].map(place => {
    color = color_at(tab, dive, place)
    color.r > color.b + 80
  })

  match is_brass {
    [true, true, false] => :shut
    [false, _, false] => :swinging
    [false, false, true] => :open
    else => none
  }
}

test "a hatch is drawn shut until its air lifts it, and open once it's open" {
  set_time_limit(240s)
  tab = start_dive("The Winter Garden")
  var shown = List<Lid>()
  _ = follow_guide(tab, winter_garden.site, dive => {
    if dive.diver.at.x < 26.0 { return false }
    hatch = hatch_of(dive)
    lid: Lid = if hatch.is_open() { :open } else if hatch.swing() > 0 { :swinging } else { :shut }
    expect lid_on_screen(tab, dive) == lid
    if shown.last() != lid { shown.push(lid) }
    dive.depth() < 6.2
  })

  expect shown == [:shut, :swinging, :open]
}

// The centimeters across a bubble's rim, which is the brightest thing on each side of its middle.
fn width_on_screen(tab: BrowserTab, dive: Dive, bubble: Bubble) -> Int {
  [-0.01, 0.01].sum(step => {
    brightness =
      List.filled_by(65, cm => color_at(tab, dive, bubble.at + Point(step * F64(cm), 0.0)).r)
    brightness.find_where(value => value == brightness.max()) else panic("there's no brightest")
  })
}

test "the bubble from a hatch is drawn larger as it rises, by Boyle's law" {
  set_time_limit(240s)
  tab = start_dive("The Winter Garden")
  var dive = follow_guide(tab, winter_garden.site, dive => hatch_of(dive).is_open())

  // This window has a pixel to a centimeter, and is tall enough to show the surface.
  tab.resize(850, 1700)
  var last_width = 0
  for (ms, depth) in [(500, 4.75), (1000, 3.25), (1500, 1.0)] {
    wait(Duration.from_ms(ms))
    dive.advance(exhale, ms)
    bubble = dive.air.bubbles.max_by(bubble => bubble.amount) else panic("there's no bubble")
    expect bubble.at.y.is_near(depth, 0.1)

    // A liter is drawn 37.5 cm wide. Its wobble and the pixels' edges are worth a centimeter each.
    liters = F64(bubble.amount) / 1000.0 / (1.0 + bubble.at.y / 10.0)
    width = width_on_screen(tab, dive, bubble)
    expect F64(width).is_near(37.5 * liters.cbrt(), 2.0) and width > last_width
    last_width = width
  }
}
