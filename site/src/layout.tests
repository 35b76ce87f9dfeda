// Where the page's panels, figures and controls lie, in windows of many sizes.
import test_tabs { BoundingBox, BrowserTab, css, wait }
import ./paint/screen { Screen }
import ./playing { dive_on_a_phone, follow_guide, go_to_the_end, hold, open_replay, take_over_at }
import ./rules/dive_site { Site }
import ./rules/diver { Diver }
import ./rules/fixtures { hatches_in }
import ./rules/geometry { Point }
import ./sites/saloon
import ./sites/sites

with test_tabs

// The places at which the view has to move, or else a panel would be in front of some of her body.
// That nothing hides her once it has moved is tested in paint/camera.tests.
fn needing_a_move(places: [Point], site: Site, screen: Screen) -> List<Point> {
  places.filter(at => screen.covers(screen.unmoved_view(site, at).box_around(Diver { at }.body())))
}

test "on a phone on its side, the view needn't move to show her photographing the seahorse" {
  tab = dive_on_a_phone(640, 360, site: "The Saloon")
  expect needing_a_move([saloon.site.sights[2].ring], saloon.site, Screen(tab)) == []
}

const phones: List<(Int, Int)> = [
  (320, 568), (360, 640), (375, 667), (300, 740), (390, 844), (768, 1024),
]

// The hold's figures are the widest.
test "on any phone, either way up, the view needn't move to show her on the way through any site" {
  set_time_limit(120s)
  tab = dive_on_a_phone(360, 640, site: "The Hold")
  for (short, long) in phones {
    for (width, height) in [(short, long), (long, short)] {
      tab.resize(width, height)
      for site in sites.all {
        places = site.route + [site.start, site.finish]
        expect (width, needing_a_move(places, site, Screen(tab))) == (width, [])
      }

      expect not tab.overflows_horizontally(css(".instruments, .glass"))
    }
  }
}

// Whether the labels and figures that share a line stand 7 pixels apart, which is twice a space,
// and each fits its own place on the screen.
fn has_figures_apart(tab: BrowserTab) -> Bool {
  width = tab.bounding_box(css("main")).width
  boxes = tab.bounding_boxes(css("dt, dd"))
  not tab.overflows_horizontally(css("dt, dd, dl, .glass, dialog")) and boxes.all(box => {
    margins = BoundingBox {
      x: box.x - 7.0,
      y: box.y + 1.0,
      width: box.width + 14.0,
      height: box.height - 2.0,
    }

    box.x + box.width <= width and boxes.count(other => other.overlaps(margins)) == 1
  })
}

test "at 320 px, no label or figure touches its neighbor, in the hold or in its log" {
  tab = dive_on_a_phone(320, 568, site: "The Hold")
  if each(false, true) { tab.tap("Pause, and read the log") }
  expect tab.texts(css(".in-tank dd")) == ["1057 L"]
  expect has_figures_apart(tab)
}

// The widths include both sides of each one at which the layout changes.
const widths = [320, 340, 352, 353, 360, 390, 480, 540, 568, 640, 641, 736, 737, 1280]

test "from 320 px up, either way up, labels and figures stand apart and each keeps to one line" {
  set_time_limit(120s)
  tab = dive_on_a_phone(320, 568, site: "The Hold")

  // This gives her lift a sign.
  hold(tab, "space", 1s)
  if each(false, true) { tab.tap("Pause, and read the log") }
  for width in widths {
    for height in [min(width - 40, 400), width + 200] {
      tab.resize(width, height)
      expect (width, height, has_figures_apart(tab)) == (width, height, true)
      expect tab.bounding_boxes(css("dt, dd")).all(box => box.height < 26.0)
      expect not tab.overflows_horizontally(css(".instruments, dialog"))
    }
  }
}

// Whether each part of the replay's bar is on the screen, and 4 pixels from any other.
pub fn has_controls_apart(tab: BrowserTab) -> Bool {
  screen = tab.bounding_box(css("main"))
  boxes = tab.bounding_boxes(css("button, input, .lamp, .replay p, .hatch"))
  not tab.overflows_horizontally(css(".replay, .replay p, .buttons, button")) and boxes.all(box => {
    margins = BoundingBox {
      x: box.x - 4.0,
      y: box.y - 4.0,
      width: box.width + 8.0,
      height: box.height + 8.0,
    }

    box.x >= 0.0
      and box.x + box.width <= screen.width
      and box.y + box.height <= screen.height
      and boxes.count(other => other.overlaps(margins)) == 1
  })
}

// Across a site, from the surface down to the seabed.
fn everywhere(site: Site) -> List<Point> {
  depths = List.filled_by(21, row => 0.3 + (site.seabed() - 0.55) * F64(row) / 20.0)
  depths.flat_map(y => [0.85, 4.0, site.width / 2.0, site.width - 0.85].map(x => Point(x, y)))
}

// These include both sides of each size at which the bar's layout changes.
const replay_sides = [320, 360, 480, 512, 513, 560, 561, 568, 740, 1280]

test "from 320 px up, either way up, a replay's controls stand apart, and the view needn't move for them" {
  set_time_limit(240s)
  tab = dive_on_a_phone(320, 568)
  hold(tab, "space", 1s)
  open_replay(tab, by_finger: true)
  for width in replay_sides {
    for height in replay_sides {
      tab.resize(width, height)
      expect (width, height, has_controls_apart(tab)) == (width, height, true)
      for site in sites.all {
        places = needing_a_move(everywhere(site), site, Screen(tab, panels: ".replay, .tools"))
        expect (width, height, places) == (width, height, [])
      }
    }
  }
}

test "in a replay on a phone, the view needn't move for a hatch's gauge, anywhere under a hatch" {
  set_time_limit(240s)
  tab = dive_on_a_phone(320, 568, site: "The Saloon")
  _ = follow_guide(tab, saloon.site, dive => dive.hatch_overhead() is not none)
  open_replay(tab, by_finger: true)
  go_to_the_end(tab)
  for (short, long) in phones[..3] {
    for (width, height) in [(short, long), (long, short)] {
      tab.resize(width, height)
      expect has_controls_apart(tab)
      for site in sites.all {
        hatches = hatches_in(site).map(solid => solid.rect)
        places = hatches.flat_map(hatch => {
          [hatch.left - 0.7, hatch.right + 0.7].flat_map(x => {
            [0.3, 2.0, 3.5, 4.3].map(drop => Point(x, hatch.bottom + drop))
          })
        })

        expect (width, needing_a_move(places, site, Screen(tab, panels: ".hatch"))) == (width, [])
      }
    }
  }
}

test "on any phone, the view needn't move for the count or the mark of practice, on any site's route" {
  set_time_limit(120s)
  tab = dive_on_a_phone(360, 640)
  hold(tab, "space", 200ms)
  take_over_at(tab, 0, by_finger: true)
  wait(each(100ms, 2100ms))
  for (short, long) in phones {
    for (width, height) in [(short, long), (long, short)] {
      tab.resize(width, height)
      for site in sites.all {
        places = site.route + [site.start, site.finish]
        expect (width, needing_a_move(places, site, Screen(tab, panels: ".advice, .practice")))
          == (width, [])
      }

      mark = tab.bounding_box(css(".practice"))
      expect not tab.bounding_boxes(css("button")).any(button => button.overlaps(mark))
    }
  }
}
