// Most of these follow the guide to the winter garden's hatch, which lies at 5.4 m from x = 27.4 to
// 30.4.
import test_tabs { BrowserTab, wait }
import ../playing { dive_on_a_phone, follow_guide, follow_guide_on, start_dive }
import ../rules/air { Bubble }
import ../rules/dive { Dive }
import ../rules/fixtures { exhale, hatch_of }
import ../rules/geometry { Point }
import ../rules/guide { Guide }
import ../sites/saloon
import ../sites/winter_garden
import ./screen { View }

with test_tabs

type Lid = shut | swinging | open

// A shut lid covers both ends of the hatchway, and an open one lies back beyond the deck's end.
fn lid_on_screen(tab: BrowserTab, dive: Dive) -> Lid? {
  view = View(tab, dive)
  is_brass = [Point(27.6, 5.46), Point(30.0, 5.46), Point(33.1, 5.23)].map(place => {
    color = view.color_at(tab, place)
    color.r > color.b + 80
  })

  match is_brass {
    [true, true, false] => :shut
    [false, _, false] => :swinging
    [false, false, true] => :open
    else => none
  }
}

test "a hatch is drawn shut until its air lifts it, and open once it's open" {
  set_time_limit(240s)
  tab = start_dive("The Winter Garden")
  var shown = List<Lid>()
  _ = follow_guide(tab, winter_garden.site, dive => {
    if dive.diver.at.x < 26.0 { return false }
    hatch = hatch_of(dive)
    lid: Lid = if hatch.is_open() { :open } else if hatch.swing() > 0 { :swinging } else { :shut }
    expect lid_on_screen(tab, dive) == lid
    if shown.last() != lid { shown.push(lid) }
    dive.depth() < 6.2
  })

  expect shown == [:shut, :swinging, :open]
}

// The centimeters across a bubble's rim, which is the brightest thing on each side of its middle.
fn width_on_screen(tab: BrowserTab, dive: Dive, bubble: Bubble) -> Int {
  view = View(tab, dive)
  [-0.01, 0.01].sum(step => {
    brightness =
      List.filled_by(65, cm => view.color_at(tab, bubble.at + Point(step * F64(cm), 0.0)).r)
    brightness.find_where(value => value == brightness.max()) else panic("there's no brightest")
  })
}

test "the bubble from a hatch is drawn larger as it rises, by Boyle's law" {
  set_time_limit(240s)
  tab = start_dive("The Winter Garden")
  var dive = follow_guide(tab, winter_garden.site, dive => hatch_of(dive).is_open())

  // This window has a pixel to a centimeter, and is tall enough to show the surface.
  tab.resize(850, 1700)
  var last_width = 0
  for (ms, depth) in [(500, 4.75), (1000, 3.25), (1500, 1.0)] {
    wait(Duration.from_ms(ms))
    dive.advance(exhale, ms)
    bubble = dive.air.bubbles.max_by(bubble => bubble.amount) else panic("there's no bubble")
    expect bubble.at.y.is_near(depth, 0.1)

    // A liter is drawn 37.5 cm wide. Its wobble and the pixels' edges are worth a centimeter each.
    liters = F64(bubble.amount) / 1000.0 / (1.0 + bubble.at.y / 10.0)
    width = width_on_screen(tab, dive, bubble)
    expect F64(width).is_near(37.5 * liters.cbrt(), 2.0) and width > last_width
    last_width = width
  }
}

// Of the 40 rows of pixels over the saloon's hatch, those with a bright one within 8 cm of `x`.
// That hatch's top is at 17.4 m, and its middle at x = 29.7. A pixel on the smallest phone is 2.66
// cm.
pub fn bright_rows_over_hatch(tab: BrowserTab, dive: Dive, x: F64) -> Int {
  view = View(tab, dive)
  List.filled_by(40, row => 17.35 - 0.0266 * F64(row)).count(y => {
    [-3, -2, -1, 0, 1, 2, 3].any(column => {
      view.color_at(tab, Point(x + 0.0266 * F64(column), y)).r > 130
    })
  })
}

test "on the smallest phone, a hatch that has air shows a thin string of bubbles, clear of its weight" {
  set_time_limit(240s)
  tab = dive_on_a_phone(320, 568, site: "The Saloon")
  var dive = Dive(saloon.site), guide = Guide()
  follow_guide_on(tab, edit dive, edit guide, so_far => so_far.diver.at.x > 27.0)
  expect hatch_of(dive).amount == 0 and bright_rows_over_hatch(tab, dive, 29.7) == 0

  follow_guide_on(tab, edit dive, edit guide, so_far => hatch_of(so_far).amount > 10_000)
  expect bright_rows_over_hatch(tab, dive, 29.7) >= 15
  expect [29.5, 29.9].all(x => bright_rows_over_hatch(tab, dive, x) == 0)
}
