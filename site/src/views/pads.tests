import test_tabs { css, wait }
import ../playing { dive_on_a_phone, is_lit, start_dive }

with test_tabs

test "each key lights its pad for as long as it's held" {
  tab = start_dive()
  pads = [("space", "Breathe in"), ("w", "Breathe in"), ("left", "Kick left"), ("d", "Kick right")]
  for (key, pad) in pads {
    tab.key_down(key)
    expect is_lit(tab, pad)
    tab.key_up(key)
    expect not is_lit(tab, pad)
  }
}

test "a pad is let go even if the pointer has slid off it" {
  tab = start_dive()
  tab.point_at("Breathe in", 10.0, 10.0)
  tab.pointer_down()
  tab.point_at(css("#sea"), 300.0, 200.0)
  expect is_lit(tab, "Breathe in")
  tab.pointer_up()
  expect not is_lit(tab, "Breathe in")
}

test "on a phone, a finger breathes and everything fits" {
  tab = dive_on_a_phone(360, 700)
  tab.finger_down("Breathe in", 20.0, 20.0)
  wait(1s)
  expect tab.texts(css("#lift dd")) == ["+1.2 kg"]
  tab.finger_up()
  expect not is_lit(tab, "Breathe in")
  expect not tab.overflows_horizontally(css(".pads"))
  expect not tab.overflows_horizontally(css(".instruments"))
}
