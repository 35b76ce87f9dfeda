import test_tabs { BoundingBox, BrowserTab, css, wait }
import ../playing { follow_guide, start_dive }
import ../sites/winter_garden
import ./screen { Screen, View }

with test_tabs

// Where the white words are along one row of the canvas. A gap as wide as `space` parts two copies.
fn runs_of_white(tab: BrowserTab, y: F64, space: F64) -> List<BoundingBox> {
  var runs = List<BoundingBox>()
  for x in marks(0.0, tab.bounding_box(css("#sea")).width - 1.0, 1.0) {
    color = tab.color_at(css("#sea"), x, y.floor())
    if color.r < 215 or color.b < 215 { continue }
    if runs.last() is some(run) and x - run.x - run.width < space {
      runs[runs.size - 1].width = x - run.x
    } else {
      runs.push(BoundingBox { x, y, width: 0.0, height: 1.0 })
    }
  }

  runs
}

// Whether there's a caption over the runaway line, with water between its ends and any edge or
// panel. It's about 3 m long, by the font, and may sit as low as the line itself.
fn shows_whole_caption(tab: BrowserTab, dive: Dive) -> Bool {
  (screen, view) = (Screen(tab), View(tab, dive))
  scale = view.scale
  [0.22, 0.12].any(height => {
    y = view.pixel_at(Point(0.0, breath.runaway_depth(dive.air) - height)).y
    runs_of_white(tab, y, 0.4 * scale).any(run => {
      margins = BoundingBox { ..run, x: run.x - 0.08 * scale, width: run.width + 0.16 * scale }
      run.width > 2.4 * scale
        and margins.x > 0.0
        and margins.x + margins.width < screen.width
        and not screen.covers(margins)
    })
  })
}

test "on a phone, the whole of the runaway line's caption shows at the winter garden's start" {
  tab = start_dive("The Winter Garden")
  tab.resize(390, 800)
  wait(100ms)
  expect shows_whole_caption(tab, Dive(winter_garden.site))
}

// On the wide screens the runaway line is level with the instruments, and the only room is between
// them.
test "a whole caption shows on a screen of any shape" {
  set_time_limit(120s)
  tab = start_dive("The Winter Garden")
  for (width, height) in [(360, 800), (768, 1024), (900, 560), (1280, 720)] {
    tab.resize(width, height)
    wait(100ms)
    expect (width, shows_whole_caption(tab, Dive(winter_garden.site))) == (width, true)
  }
}

test "a whole caption shows wherever she is along the runaway line" {
  set_time_limit(240s)
  tab = start_dive("The Winter Garden")
  tab.resize(390, 900)
  wait(100ms)
  var next_look = 4.0
  _ = follow_guide(tab, winter_garden.site, dive => {
    if dive.diver.at.x < next_look { return false }
    expect (next_look, shows_whole_caption(tab, dive)) == (next_look, true)
    next_look += 1.5
    next_look > 13.0
  })
}
