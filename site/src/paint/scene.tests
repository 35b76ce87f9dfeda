// The test window shows 50 pixels to a meter. At the start its top left corner is 8.75 m down.
import test_tabs { BrowserTab, TestColor, css, open_tab, wait }
import ../playing { follow_guide, hold, sink_through_the_fan, start_dive }
import ../rules/fixtures { exhale, inhale }
import ../rules/geometry { Point }
import ../sites/sites
import ./screen { View }

with test_tabs

fn color(tab: BrowserTab, x: F64, y: F64) -> TestColor { tab.color_at(css("#sea"), x, y) }

test "the diver is drawn at her depth, with her yellow tank on her back" {
  // This is the foot of the tank, which the glow of her lungs doesn't reach.
  tank = color(start_dive(), 177.0, 204.0)
  expect (tank.r, tank.g, tank.b) == (255, 201, 60)
}

test "her gauge fills as she breathes in" {
  tab = start_dive()
  expect color(tab, 112.0, 220.0).g == 233 and color(tab, 112.0, 203.0).g < 120
  hold(tab, "space", 1s)
  expect color(tab, 112.0, 203.0).g == 233
}

// She kicks only while she's high above the silt, and too little to scroll the view sideways. Once
// she's on the seabed, the view is 89 pixels lower.
test "a sea fan that she sinks through is left as a stump" {
  tab = start_dive()
  expect color(tab, 310.0, 327.0).r > 45
  sink_through_the_fan(tab)
  expect color(tab, 310.0, 238.0).r < 30 and color(tab, 310.0, 273.0).r > 100
}

test "kicking along the seabed hides the blue water until the silt settles" {
  set_time_limit(120s)
  tab = start_dive()
  hold(tab, "space", 100ms)
  wait(7s)
  expect color(tab, 600.0, 150.0).b > 110
  hold(tab, "right", 2s)
  wait(1s)
  expect color(tab, 600.0, 150.0).b < 70
  wait(12s)
  expect color(tab, 600.0, 150.0).b > 110
}

// On the seabed her vest has shrunk to 6.1 liters, so she needs 4.6 in her lungs, which is 69%.
test "the notch on her gauge climbs as she sinks" {
  tab = start_dive()
  hold(tab, "space", 100ms)
  wait(8s)
  expect color(tab, 112.0, 275.0).r > 120 and color(tab, 112.0, 284.0).r < 40
}

// This view starts 2.25 m down.
test "in the winter garden, the runaway line is drawn at 2.49 m" {
  tab = start_dive("The Winter Garden")
  expect color(tab, 200.0, 11.0).r > 200 and color(tab, 200.0, 15.0).r < 150
}

// Even in the hold's gloom, iron, wood and brass have about as much red in them as green. The water
// and the rooms have less than half as much.
test "every solid that can stop her is drawn where it is" {
  site = sites.all[each(0..sites.all.size)]
  tab = start_dive(site.name)

  // This shows the whole of each site, apart from the hold's upper hatch.
  tab.resize(2200, 475)
  wait(100ms)
  view = View(tab, Dive(site))
  canvas = tab.bounding_box(css("#sea"))
  for solid in site.solids {
    if solid.part == :seabed or not view.box_around(solid.rect).overlaps(canvas) { continue }
    pixel = view.color_at(tab, solid.rect.center())
    expect pixel.r * 4 > pixel.g * 3
  }
}

// The guide takes her into the wheelhouse, where deep breaths fill both bays past their beam.
test "air that joins two bays is drawn level, and goes on under the beam between them" {
  set_time_limit(240s)
  tab = start_dive()
  tab.resize(380, 240)
  var dive = follow_guide(tab, sites.all[0], dive => dive.diver.at.x > 25.0)
  while dive.air.pockets.sum(pocket => pocket.amount) < 150_000 {
    hold(tab, "space", 1500ms)
    dive.advance(inhale, 1500)
    wait(1500ms)
    dive.advance(exhale, 1500)
  }

  tab.resize(760, 475)
  wait(1s)
  dive.advance(exhale, 1000)
  view = View(tab, dive)
  for x in [25.0, 26.52, 28.0] {
    expect view.color_at(tab, Point(x, 12.1)).r > 190
    expect view.color_at(tab, Point(x, 12.3)).r < 110
  }
}

test "the water darkens with depth" {
  tab = open_tab("/")
  wait(100ms)
  shallow = tab.color_at(css("#sea"), 640.0, 20.0)
  deep = tab.color_at(css("#sea"), 640.0, 600.0)
  expect shallow.b > deep.b and deep.b > deep.r
}
