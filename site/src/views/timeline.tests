import test_tabs { BrowserTab, css, wait }
import ../playing { replay_of_surfacing, replay_time, sink_through_the_fan, start_dive }

with test_tabs

// The pixels from the slider's left edge to a share of the way along its plot.
fn along(tab: BrowserTab, share: F64) -> F64 {
  plot = tab.bounding_box(css(".timeline svg"))
  plot.x - tab.bounding_box("Timeline").x + plot.width * share
}

// The log's own tests check its chart.
test "the timeline plots her depth and all her touches, whatever the time" {
  tab = start_dive()
  sink_through_the_fan(tab)
  tab.press("escape")
  profile = tab.attribute(css("figure polyline"), "points")
  dots = ["first", "last"].map(which => {
    dot = css("figure circle:{which}-of-type")
    "M{tab.attribute(dot, "cx") else ""} {tab.attribute(dot, "cy") else ""} h0"
  })

  tab.click("Replay")
  expect tab.attribute(css(".timeline polyline"), "points") == profile
  expect tab.count(css(".touch")) == 2
  expect dots.all(dot => tab.count(css(".touch[d='{dot}']")) == 1)
}

test "a mouse drags the timeline, which pauses it, and stops at either end" {
  tab = replay_of_surfacing()
  tab.press("space")
  tab.point_at("Timeline", along(tab, 3.0 / 9.9), 10.0)
  tab.pointer_down()
  wait(500ms)
  expect replay_time(tab) == "0:03.0" and tab.texts(css("#depth dd")) == ["11.9 m"]
  tab.point_at("Timeline", along(tab, 1.02), -50.0)
  expect replay_time(tab) == "0:09.9" and tab.texts(css("#depth dd")) == ["0.3 m"]
  tab.point_at("Timeline", -20.0, 10.0)
  tab.pointer_up()
  expect replay_time(tab) == "0:00.0"

  // The slider has the focus now, and an arrow still goes a whole second.
  tab.press("right")
  expect replay_time(tab) == "0:01.0" and tab.value("Timeline") == "1000"
  tab.press("space")
  wait(1s)
  expect tab.value("Timeline") == "2000"
}

test "a finger drags the timeline" {
  tab = replay_of_surfacing()
  tab.finger_down("Timeline", along(tab, 0.8), 10.0)
  tab.finger_move("Timeline", along(tab, 2.0 / 9.9), 20.0)
  expect replay_time(tab) == "0:02.0" and tab.texts(css("#depth dd")) == ["12.6 m"]
  tab.finger_up()
  expect replay_time(tab) == "0:02.0"
}
