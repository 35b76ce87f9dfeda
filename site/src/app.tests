import test_tabs { BrowserTab, css, open_blank_tab, open_tab, wait }
import ./playing { open_game, start_dive }

with test_tabs

test "the water darkens with depth" {
  tab = open_tab("/")
  wait(100ms)
  shallow = tab.color_at(css("#sea"), 640.0, 20.0)
  deep = tab.color_at(css("#sea"), 640.0, 600.0)
  expect shallow.b > deep.b and deep.b > deep.r
}

fn is_lit(tab: BrowserTab, pad: Str) -> Bool { tab.attribute(pad, "aria-pressed") == "true" }

test "each key lights its pad for as long as it's held" {
  tab = start_dive()
  pads = [("space", "Breathe in"), ("w", "Breathe in"), ("left", "Kick left"), ("d", "Kick right")]
  for (key, pad) in pads {
    tab.key_down(key)
    expect is_lit(tab, pad)
    tab.key_up(key)
    expect not is_lit(tab, pad)
  }
}

test "a pad is let go even if the pointer has slid off it" {
  tab = start_dive()
  tab.point_at("Breathe in", 10.0, 10.0)
  tab.pointer_down()
  tab.point_at(css("#sea"), 300.0, 200.0)
  expect is_lit(tab, "Breathe in")
  tab.pointer_up()
  expect not is_lit(tab, "Breathe in")
}

test "leaving the tab lets go of the keys" {
  tab = start_dive()
  tab.key_down("space")
  tab.hide()
  tab.show()
  expect not is_lit(tab, "Breathe in")
}

test "muting is remembered" {
  tab = start_dive()
  tab.press("m")
  tab.reload()
  tab.click("Dive")
  tab.click("Unmute")
  expect tab.is_visible("Mute")
}

test "on a phone, a finger breathes and everything fits" {
  tab = open_blank_tab()
  tab.add_touch_screen()
  tab.resize(360, 700)
  tab.set_frame_rate(10)
  tab.visit("/")
  tab.tap("Dive")
  wait(200ms)
  tab.finger_down("Breathe in", 20.0, 20.0)
  wait(1s)
  expect tab.texts(css("#lift dd")) == ["+1.2 kg"]
  tab.finger_up()
  expect not is_lit(tab, "Breathe in")
  expect not tab.overflows_horizontally(css(".pads"))
  expect not tab.overflows_horizontally(css(".instruments"))
}

test "clicking about at random breaks nothing" {
  set_time_limit(240s)
  expect open_game().run_random_steps(40) succeeds
}
