// The page as a whole.
import test_tabs { becomes_true, css, wait }
import ./playing { count_shown, depth_and_lift, numbers, open_game, start_dive }

with test_tabs

// The player looks at her lift once in each `glance`.
test "the README's first dive goes as shown, for a quick player or a slow one" {
  set_time_limit(480s)
  (frame_rate, glance, kick_time) = each((10, 200ms, 3400ms), (60, 500ms, 4s))
  tab = start_dive()
  expect depth_and_lift(tab) == ["13.0 m", "0.0 kg"]

  // A tiny window is quick to paint.
  tab.resize(100, 100)
  tab.set_frame_rate(frame_rate)
  tab.key_down("right")
  var is_inhaling = false
  for glances in 0..8000 / glance.ms() {
    if glance * glances == kick_time { tab.key_up("right") }
    is_heavy = numbers(tab, "#lift dd")[0] <= 0.0
    if is_heavy and not is_inhaling { tab.key_down("space") }
    if is_inhaling and not is_heavy { tab.key_up("space") }
    is_inhaling = is_heavy
    wait(glance)
  }

  expect tab.texts(css("#photos dd, #touches dd")) == ["1 of 3", "0"]
  if not is_inhaling { tab.key_down("space") }
  expect becomes_true(12s, () => tab.count(css("dialog")) == 1)
  tab.key_up("space")
  tab.set_frame_rate(10)
  tab.resize(760, 475)
  wait(2s)
  expect tab.is_visible("Swept to the surface")

  tab.click(css("button.last-chance"))
  expect tab.is_visible("Play")
  tab.press("t")
  expect tab.is_visible("Practice") and count_shown(tab) == ["2"]
  depth = numbers(tab, "#depth dd")[0]
  wait(8s)
  expect numbers(tab, "#depth dd")[0] > depth
  tab.press("escape")
  tab.click("Dive again")
  expect not tab.is_visible("Practice") and depth_and_lift(tab) == ["13.0 m", "0.0 kg"]
}

test "clicking about at random breaks nothing" {
  set_time_limit(240s)
  expect open_game().run_random_steps(40) succeeds
}
