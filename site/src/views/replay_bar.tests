import test_tabs { BrowserTab, css, wait }
import ../playing {
  depth_and_lift, held_lamps, hold, open_replay, replay_of_surfacing, replay_time, start_dive,
}

with test_tabs

test "the keys step through a replay, slow it and play it to its end" {
  set_time_limit(120s)
  tab = start_dive()

  // The pointer would otherwise rest where the log's air bar appears, and bring up its tooltip.
  tab.point_at(css("#sea"), 2.0, 200.0)
  hold(tab, "space", 12s)
  log = tab.screen()
  tab.click("Replay")
  wait(1s)
  expect tab.texts(css(".replay strong, [role=timer], #depth dd")) == ["13.0 m", "Replay", "0:00.0"]
  opened = tab.screen()
  tab.press("left")
  expect tab.screen() == opened and held_lamps(tab) == []

  for _ in 0..3 { tab.press("right") }
  expect tab.texts(css("#depth dd, .in-tank dd")) == ["11.9 m", "371 L"]
  expect held_lamps(tab) == ["Breathe in"]
  tab.press("left")
  expect tab.texts(css("#depth dd")) == ["12.6 m"]

  tab.press("s")
  tab.press("space")
  wait(4s)
  expect replay_time(tab) == "0:04.0"
  tab.press("s")
  wait(7s)
  expect replay_time(tab) == "0:09.9" and tab.is_visible("Play")
  tab.press("right")
  expect replay_time(tab) == "0:09.9"

  tab.press("escape")
  expect tab.screen() == log and tab.count(css("[inert]")) == 0
}

test "each key has a button, and Space doesn't press the one that was last clicked" {
  tab = replay_of_surfacing()
  for label in ["Forward 1 s", "Forward 1 s", "Back 1 s", "Half speed", "Play"] { tab.click(label) }
  wait(1s)
  tab.click("Pause")
  wait(500ms)
  expect replay_time(tab) == "0:01.5" and tab.attribute("Half speed", "aria-pressed") == "true"
  tab.click("Forward 1 s")
  tab.press("space")
  expect replay_time(tab) == "0:02.5" and tab.is_visible("Pause")
  tab.click("Back to the log")
  expect tab.is_visible("Swept to the surface")
}

test "a held arrow keeps stepping, and a held Space doesn't flicker" {
  tab = replay_of_surfacing()
  for key in ["right", "space"] {
    tab.key_down(key)
    tab.key_repeat(key)
    tab.key_up(key)
  }

  expect replay_time(tab) == "0:02.0" and tab.is_visible("Pause")
}

test "leaving the window pauses a replay" {
  tab = replay_of_surfacing()
  tab.press("space")
  tab.hide()
  tab.show()
  wait(500ms)
  expect replay_time(tab) == "0:00.0"
}

test "there's no replay until time has passed" {
  tab = start_dive()
  tab.press("escape")
  expect not tab.is_visible("Replay")
  tab.press("escape")
  hold(tab, "left", 100ms)
  tab.press("escape")
  expect tab.is_visible("Replay")
}

test "a paused dive goes on from where it was, whatever was pressed in its replay" {
  tab = start_dive()
  hold(tab, "space", 1s)
  tab.press("escape")
  log = tab.screen()
  tab.click("Replay")
  for key in ["space", "r", "w", "a", "d", "up"] { hold(tab, key, 100ms) }
  tab.press("escape")
  expect tab.screen() == log
  tab.click("Go on")
  wait(500ms)
  expect depth_and_lift(tab) == ["12.9 m", "+1.2 kg"]
}

// Some pixels from all over the canvas, and a row of them through her.
fn picture(tab: BrowserTab) -> List<Text> {
  List.filled_by(40, i => {
    x = F64(i)
    "{tab.color_at(css("#sea"), x * 19.0, x * 11.0).g} {tab.color_at(css("#sea"), 150.0 + x * 3.0, 208.0).g}"
  })
}

test "a replay paints a frame just as the dive did, and holds it still" {
  tab = start_dive()
  tab.key_down("right")
  hold(tab, "space", 1s)
  lived = picture(tab)
  wait(1s)
  expect picture(tab) != lived
  open_replay(tab)
  tab.press("right")
  wait(1s)
  expect picture(tab) == lived and held_lamps(tab) == ["Kick right", "Breathe in"]
}

test "after uneven frames, short taps and a pause, a replay has the figures and the picture" {
  set_time_limit(120s)
  tab = start_dive()
  tab.key_down("right")
  for rate in [10, 1000, 13, 60, 333, 11, 27] {
    tab.set_frame_rate(rate)
    wait(if rate > 100 { 30ms } else { 1s })
    tab.press("space")
  }

  tab.hide()
  wait(2s)
  tab.show()
  hold(tab, "left", 1500ms)
  lived = (picture(tab), tab.texts(css(".instruments dd")))
  expect tab.texts(css("#touches dd")) != ["0"]
  open_replay(tab)
  tab.press("space")
  tab.set_frame_rate(10)
  wait(8s)
  expect (picture(tab), tab.texts(css(".instruments dd"))) == lived
}
