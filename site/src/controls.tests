// Which of the keys and fingers that are down steer her, as the screen changes.
import test_tabs { BrowserTab, css, wait }
import ./playing {
  depth_and_lift, dive_on_a_phone, hold, is_lit, open_replay, start_dive, tap_with_second_finger,
}

with test_tabs

test "in a real dive, a breath that's held through R counts only once its key repeats" {
  tab = start_dive()
  tab.key_down("space")
  wait(1s)
  tab.press("r")
  wait(2s)
  expect not is_lit(tab, "Breathe in") and depth_and_lift(tab) == ["13.0 m", "0.0 kg"]
  tab.key_repeat("space")
  expect is_lit(tab, "Breathe in")
  wait(1s)
  expect depth_and_lift(tab) == ["12.9 m", "+1.2 kg"]
}

fn logged_touches(tab: BrowserTab) -> List<Text> { tab.texts(css("tbody td:nth-child(-n + 4)")) }

test "of two kicks that are held through T, the later one wins" {
  (keys, first_touch) = each(
    (["a", "d"], "Sea fan, Broken, 0:03, 14.5 m"),
    (["d", "a"], "Tube sponges, Broken, 0:04, 15.3 m"),
  )
  tab = start_dive()
  hold(tab, "space", 1s)
  open_replay(tab)
  for key in keys { tab.key_down(key) }
  tab.press("t")
  expect is_lit(tab, "Kick left") and is_lit(tab, "Kick right")
  wait(4s)
  for key in keys { tab.key_up(key) }
  wait(8s)
  tab.press("escape")
  expect logged_touches(tab)[..4].join(", ") == first_touch
  expect logged_touches(tab)[4..].join(", ") == "Seabed, Bumped, 0:05, 16.2 m"
}

test "a finger that stays on a pad through Restart goes on breathing in practice" {
  tab = dive_on_a_phone(390, 844)
  hold(tab, "space", 2500ms)
  open_replay(tab, by_finger: true)
  tab.type("Timeline", "2000")
  tab.tap("Take over")
  wait(2s)
  tab.finger_down("Breathe in", 20.0, 20.0)
  wait(500ms)
  tap_with_second_finger(tab, "Restart")
  for _ in 0..4 {
    expect is_lit(tab, "Breathe in")
    wait(1s)
  }

  expect depth_and_lift(tab) == ["11.0 m", "+2.9 kg"]
}

test "a finger that stays on a pad through Restart counts for nothing in a real dive" {
  tab = dive_on_a_phone(390, 844)
  tab.finger_down("Breathe in", 20.0, 20.0)
  wait(500ms)
  tap_with_second_finger(tab, "Restart")
  wait(2s)
  expect not is_lit(tab, "Breathe in") and depth_and_lift(tab) == ["13.0 m", "0.0 kg"]
}
