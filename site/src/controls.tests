// Which of the keys and fingers that are down steer her, as the screen changes.
import random
import test_tabs { BrowserTab, css, wait }
import ./playing {
  count_shown, depth_and_lift, hold, is_lit, numbers, open_replay, practice_at, replay_of_surfacing,
  start_dive,
}

with test_tabs

test "in a real dive, a breath that's held through R counts only once its key repeats" {
  tab = start_dive()
  tab.key_down("space")
  wait(1s)
  tab.press("r")
  wait(2s)
  expect not is_lit(tab, "Breathe in") and depth_and_lift(tab) == ["13.0 m", "0.0 kg"]
  tab.key_repeat("space")
  expect is_lit(tab, "Breathe in")
  wait(1s)
  expect depth_and_lift(tab) == ["12.9 m", "+1.2 kg"]
}

fn logged_touches(tab: BrowserTab) -> List<Text> { tab.texts(css("tbody td:nth-child(-n + 4)")) }

test "of two kicks that are held through T, the later one wins" {
  (keys, first_touch) = each(
    (["a", "d"], "Sea fan, Broken, 0:03, 14.5 m"),
    (["d", "a"], "Tube sponges, Broken, 0:04, 15.3 m"),
  )
  tab = start_dive()
  hold(tab, "space", 1s)
  open_replay(tab)
  for key in keys { tab.key_down(key) }
  tab.press("t")
  expect is_lit(tab, "Kick left") and is_lit(tab, "Kick right")
  wait(4s)
  for key in keys { tab.key_up(key) }
  wait(8s)
  tab.press("escape")
  expect logged_touches(tab)[..4].join(", ") == first_touch
  expect logged_touches(tab)[4..].join(", ") == "Seabed, Bumped, 0:05, 16.2 m"
}

test "leaving the tab lets go of the keys" {
  tab = start_dive()
  tab.key_down("space")
  tab.hide()
  tab.show()
  expect not is_lit(tab, "Breathe in")
}

test "the log stops time, and a key that's let go behind it doesn't stick" {
  tab = start_dive()
  tab.key_down("space")
  wait(1s)
  tab.press("escape")
  tab.key_up("space")
  wait(3s)
  tab.click("Go on")
  expect tab.texts(css("#lift dd")) == ["+1.2 kg"]
  hold(tab, "right", 1s)
  expect numbers(tab, "#lift dd")[0] < 0.0
}

test "a tap that's over before the next frame is still a breath" {
  tab = start_dive()
  tab.press("space")
  wait(300ms)
  tab.click("Breathe in")
  wait(300ms)
  tab.press("escape")
  expect tab.texts(css(".summary dd"))[3] == "2"
}

test "a tap during the count neither cuts it short nor counts as a breath" {
  tab = practice_at(0)
  tab.press("space")
  wait(1900ms)
  expect count_shown(tab) == ["1"]
  wait(1100ms)
  tab.press("escape")
  expect tab.texts(css(".summary dd:is(:first-child > *, :nth-child(4) > *)")) == ["0:01", "0"]
}

test "a breath that's held through R is still held when the count ends" {
  tab = practice_at(0)
  tab.key_down("space")
  tab.press("r")
  wait(3s)
  expect tab.texts(css("#lift dd")) == ["+1.2 kg"]
}

// The replay of a dive on which Space was held until she surfaced, at 0:02, with ↑ held.
fn holding_up_in_a_replay() -> BrowserTab {
  tab = replay_of_surfacing()
  for _ in 0..2 { tab.press("right") }
  tab.key_down("up")
  tab
}

test "a breath that's held through T is lit for the count, and goes on after it" {
  set_time_limit(120s)
  tab = holding_up_in_a_replay()
  tab.press("t")
  wait(1s)
  expect is_lit(tab, "Breathe in")
  wait(3s)
  expect depth_and_lift(tab) == ["11.0 m", "+2.9 kg"]
}

test "a breath that's let go during the count, or in another window before T, doesn't count" {
  set_time_limit(120s)
  tab = holding_up_in_a_replay()
  is_away = each(false, true)

  // The page never hears of a key that's let go while it's away.
  if is_away {
    tab.hide()
    tab.show()
  }

  tab.press("t")
  wait(1s)
  if not is_away { tab.key_up("up") }
  wait(3s)
  expect depth_and_lift(tab) == ["11.9 m", "−0.9 kg"]
}

const pad_keys: List<(Text, Text)> = [
  ("space", "Breathe in"), ("up", "Breathe in"), ("w", "Breathe in"), ("left", "Kick left"),
  ("a", "Kick left"), ("right", "Kick right"), ("d", "Kick right"),
]

// Takes one step round the log, the replay and practice, by a key or a button.
fn wander(tab: BrowserTab, edit rng: random.Rng) {
  is_heads = rng.below(2) == 0
  if tab.count(css("dialog")) == 1 {
    tab.click(if rng.below(3) == 0 { "Go on" } else { "Replay" })
  } else if tab.count(css(".replay")) == 1 {
    tab.click("Forward 1 s")
    if is_heads { tab.press("t") } else { tab.click("Take over") }
  } else {
    tab.press(if is_heads { "r" } else { "escape" })
  }
}

// A key that's `unsure` was down when the window was left, so it counts only if it's heard to
// repeat.
test "a count has just the keys that are down, wherever they went down or came up" {
  set_time_limit(240s)
  tab = practice_at(1)
  var rng = random.new(each(0..3)), down = Set<Text>(), unsure = Set<Text>(), counts = 0
  for step in 0..100 {
    key = pad_keys[rng.below(pad_keys.size)].0
    match rng.below(20) {
      0 => {
        tab.hide()
        tab.show()
        for held in replace(edit down, Set()) { unsure.add(held) }
      }
      1..=9 => wander(tab, edit rng)
      _ if down.has(key) => {
        tab.key_up(key)
        _ = down.swap_remove(key)
      }
      else => {
        if unsure.swap_remove(key) { tab.key_repeat(key) } else { tab.key_down(key) }
        down.add(key)
      }
    }

    if count_shown(tab) == [] { continue }
    counts += 1
    for pad in ["Breathe in", "Kick left", "Kick right"] {
      is_down = pad_keys.any(((name, its_pad)) => its_pad == pad and down.has(name))
      expect (step, pad, is_lit(tab, pad)) == (step, pad, is_down)
    }
  }

  expect counts >= 10
}
