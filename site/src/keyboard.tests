import test_tabs { BrowserTab, css, role, wait }
import ./playing { depth_and_lift, hold, is_lit, open_replay, replay_time, start_dive }

with test_tabs

test control_for {
  "Space"      => :inhale
  "ArrowUp"    => :inhale
  "KeyW"       => :inhale
  "ArrowLeft"  => :kick(:left)
  "KeyA"       => :kick(:left)
  "ArrowRight" => :kick(:right)
  "KeyD"       => :kick(:right)
  "KeyR"       => none
}

fn has_tooltip(tab: BrowserTab) -> Bool { tab.count(role(:tooltip)) == 1 }

test "after a click on Mute or Restart, one Esc opens the log, which stays open" {
  tab = start_dive()
  tab.click(each("Mute", "Restart"))
  tab.point_at(css("#sea"), 2.0, 200.0)
  hold(tab, "space", 2s)
  tab.press("escape")
  wait(2s)
  expect tab.texts(css(".summary dd")) == ["0:02", "12.6 m", "13.0 m", "1", "0"]
}

test "one Esc opens the log while the pointer rests on Pause" {
  tab = start_dive()
  hold(tab, "space", 1s)
  tab.hover("Pause, and read the log")
  wait(500ms)
  expect has_tooltip(tab)
  tab.press("escape")
  expect tab.is_visible("The dive so far")
}

test "one Esc leaves a replay after a click on Play and a press of →" {
  tab = start_dive()
  hold(tab, "space", 3s)
  open_replay(tab)
  tab.click("Play")
  tab.point_at(css("#sea"), 2.0, 200.0)
  tab.press("right")
  wait(500ms)
  tab.press("escape")
  expect tab.is_visible("The dive so far")
}

type Screen = waiting | diving | counting | replaying

// Goes from the log to a screen of a new dive.
fn leave_log(tab: BrowserTab, screen: Screen) {
  tab.click("Dive again")
  if screen != :waiting { hold(tab, "space", 200ms) }
  if screen is :waiting | :diving { return }
  open_replay(tab)
  if screen == :counting { tab.press("t") }
}

fn expect_escape_to_pause(tab: BrowserTab) {
  expect tab.count(css("dialog")) == 0
  tab.key_down("escape")
  expect tab.is_visible("The dive so far")
  tab.key_repeat("escape")
  tab.key_up("escape")
  wait(100ms)
  expect tab.is_visible("The dive so far") and not has_tooltip(tab)
}

fn tips_on(screen: Screen) -> List<Text> {
  air = "Where the air is, in liters at surface pressure"
  if screen != :replaying { return [air, "Mute", "Restart", "Pause, and read the log"] }
  [air, "Back to the log", "Back 1 s", "Play", "Forward 1 s", "Half speed", "Practice from here"]
}

test "one Esc opens the log from every screen, whichever tooltip the pointer or the focus has" {
  set_time_limit(120s)
  screen = Screen.all[each(0..Screen.all.size)]
  tab = start_dive()
  tab.press("escape")
  for tip in tips_on(screen) {
    for is_by_pointer in [true, false] {
      leave_log(tab, screen)
      expect tab.count(css("[data-tip]")) == tips_on(screen).size
      target = css("[data-tip='{tip}']")
      if is_by_pointer {
        tab.hover(target)
      } else {
        tab.point_at(css("#sea"), 2.0, 200.0)
        tab.press("shift")
        tab.focus(target)
      }

      wait(400ms)
      expect has_tooltip(tab)
      expect_escape_to_pause(tab)
    }
  }
}

test "one Esc opens the log from every screen, whichever other key is down" {
  set_time_limit(120s)
  screen = Screen.all[each(0..Screen.all.size)]
  tab = start_dive()
  tab.press("escape")
  for key in ["space", "left", "tab", "shift", "ctrl", "alt"] {
    leave_log(tab, screen)
    tab.key_down(key)
    expect_escape_to_pause(tab)
    tab.key_up(key)
  }
}

test "a key that goes down under Ctrl, Alt or Meta is the browser's" {
  tab = start_dive()
  (modifier, key) = each(("ctrl", "space"), ("alt", "w"), ("meta", "up"))
  tab.key_down(modifier)
  tab.key_down(key)
  wait(1s)
  expect not is_lit(tab, "Breathe in") and depth_and_lift(tab) == ["13.0 m", "0.0 kg"]
}

test "a key breathes under Shift, and goes on until it's let go if Ctrl comes after it" {
  tab = start_dive()
  for key in each(["shift", "space"], ["space", "ctrl"]) { tab.key_down(key) }
  wait(1s)
  expect is_lit(tab, "Breathe in") and depth_and_lift(tab) == ["12.9 m", "+1.2 kg"]
  tab.key_up("space")
  expect not is_lit(tab, "Breathe in")
}

test "no shortcut works under Ctrl, Alt or Meta" {
  set_time_limit(120s)
  tab = start_dive()
  hold(tab, "space", 1s)
  modifiers = each("ctrl", "alt", "meta", "ctrl+alt")
  for key in ["r", "m"] { tab.press("{modifiers}+{key}") }
  expect depth_and_lift(tab) == ["12.9 m", "+1.2 kg"] and tab.is_visible("Mute")
  open_replay(tab)
  opened = tab.screen()
  for key in ["space", "right", "s", "t"] { tab.press("{modifiers}+{key}") }
  expect tab.screen() == opened
}

test "the log, a replay and a dive each hear only their own shortcuts" {
  tab = start_dive()
  hold(tab, "space", 3s)
  tab.press("escape")
  log = tab.screen()
  for key in ["m", "r"] { tab.press(key) }
  expect tab.screen() == log

  tab.click("Replay")
  for key in ["m", "s", "space"] { tab.press(key) }
  wait(2s)
  expect replay_time(tab) == "0:01.0"
  tab.press("escape")
  tab.click("Replay")
  wait(500ms)
  expect replay_time(tab) == "0:00.0" and tab.is_visible("Play")
  expect tab.attribute("Half speed", "aria-pressed") == "false"

  tab.press("escape")
  tab.click("Go on")
  for key in ["s", "t"] { tab.press(key) }
  wait(1s)
  expect depth_and_lift(tab)[0] == "11.9 m" and tab.is_visible("Paused. Take a breath to go on.")
  expect not tab.is_visible("Practice") and tab.is_visible("Mute")
}

test "Space breathes, and doesn't press the button that was last clicked" {
  tab = start_dive()
  tab.click("Restart")
  hold(tab, "space", 1s)
  expect tab.texts(css("#lift dd")) == ["+1.2 kg"]
}

test "a key doesn't steer her while the notice of a failed save has the focus" {
  tab = start_dive()
  tab.set_storage_full(true)
  tab.press("m")
  wait(500ms)
  tab.focus("Dismiss")
  hold(tab, "w", 1s)
  expect depth_and_lift(tab) == ["13.0 m", "0.0 kg"]
  tab.click("Dismiss")
  hold(tab, "w", 1s)
  expect depth_and_lift(tab) == ["12.9 m", "+1.2 kg"]
}
