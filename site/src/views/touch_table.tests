import test_tabs { becomes_true, css, wait }
import ../playing { dive_on_a_phone, hold, replay_time, sink_through_the_fan, start_dive }

with test_tabs

// She breaks the sea fan at 3.6 s, and lands at 5.3 s.
test "each touch opens the replay 3 s before it, however the list is sorted" {
  tab = start_dive()
  sink_through_the_fan(tab, until: 6s)
  tab.press("escape")
  tab.click("Time")
  tab.click("Sea fan")
  wait(500ms)
  expect replay_time(tab) == "0:00.6" and tab.texts(css("#touches dd")) == ["0"]
  tab.press("escape")
  tab.click("Seabed")
  expect replay_time(tab) == "0:02.3"
}

test "a touch in the first 3 s opens the replay at the start" {
  tab = start_dive("The Saloon")
  hold(tab, "right", 3s)
  tab.press("escape")
  tab.click("Tea service")
  expect replay_time(tab) == "0:00.0"
}

test "a tap that comes just too late for a dive doesn't choose a touch" {
  set_time_limit(120s)
  tab = start_dive("The Winter Garden")
  hold(tab, "left", 4s)
  tab.key_down("space")
  expect becomes_true(20s, () => tab.is_visible("Swept to the surface"))
  expect tab.count(css("[inert] .row-link")) > 0
  wait(1s)
  expect tab.count(css("[inert] .row-link")) == 0
}

// A porcelain vase has the longest name.
test "from 320 px up, all four columns show whole" {
  set_time_limit(240s)
  tab = dive_on_a_phone(320, 568, site: "The Saloon")
  hold(tab, "right", 14s)
  tab.press("escape")
  expect tab.is_visible("Porcelain vase")
  for width in [320, 360, 432, 433, 568] {
    tab.resize(width, 568)
    wait(100ms)
    footer = tab.bounding_box(css("footer"))
    cells = tab.bounding_boxes(css("th, td:nth-child(4)"))
    expect cells.all(cell => cell.x + cell.width <= footer.x + footer.width + 0.5)
    expect not tab.overflows_horizontally(css("td, th button, th span"))
  }
}
