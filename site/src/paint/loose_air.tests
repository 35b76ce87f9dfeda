// These follow the guide to the winter garden's hatch, which lies at 5.4 m from x = 27.4 to 30.4.
import test_tabs { BrowserTab, TestColor, css }
import ../playing { follow_guide, start_dive }
import ../rules/dive { Dive }
import ../sites/winter_garden
import ./camera

with test_tabs

fn color_at(tab: BrowserTab, dive: Dive, place: Point) -> TestColor {
  canvas = tab.bounding_box(css("#sea"))
  seen = camera.view_of(dive.site, dive.diver.at, canvas.width / canvas.height)
  scale = canvas.width / seen.width()
  tab.color_at(css("#sea"), (place.x - seen.left) * scale, (place.y - seen.top) * scale)
}

fn hatch_of(dive: Dive) -> Pocket {
  dive.air.pockets.first_where(pocket => pocket.hatch is not none) else panic("there's no hatch")
}

type Lid = shut | swinging | open

// A shut lid covers both ends of the hatchway, and an open one lies back beyond the deck's end.
fn lid_on_screen(tab: BrowserTab, dive: Dive) -> Lid? {
  is_brass = [Point(27.6, 5.46), Point(30.0, 5.46), Point(33.1, 5.23)].map(place => {
    color = color_at(tab, dive, place)
    color.r > color.b + 80
  })

  match is_brass {
    [true, true, false] => :shut
    [false, _, false] => :swinging
    [false, false, true] => :open
    else => none
  }
}

test "a hatch is drawn shut until its air lifts it, and open once it's open" {
  set_time_limit(240s)
  tab = start_dive("The Winter Garden")
  var shown = List<Lid>()
  _ = follow_guide(tab, winter_garden.site, dive => {
    if dive.diver.at.x < 26.0 { return false }
    hatch = hatch_of(dive)
    lid: Lid = if hatch.is_open() { :open } else if hatch.swing() > 0 { :swinging } else { :shut }
    expect lid_on_screen(tab, dive) == lid
    if shown.last() != lid { shown.push(lid) }
    dive.depth() < 6.2
  })

  expect shown == [:shut, :swinging, :open]
}
