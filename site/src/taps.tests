import test_tabs { BrowserTab, css, wait }
import ./playing {
  count_shown, depth_and_lift, dive_on_a_phone, hold, is_lit, land_on_the_seabed, numbers,
  open_replay, replay_time,
}

with test_tabs

fn tap_with_second_finger(tab: BrowserTab, target: Str) {
  tab.finger_down(target, 15.0, 15.0, finger: 2)
  tab.finger_up(finger: 2)
}

fn is_muted(tab: BrowserTab) -> Bool { tab.stored(:local, "muted") == "true" }

// A switch or a step that was pressed twice would show, as would a press on the next screen.
test "with a finger resting anywhere, a tap presses a button once, on every screen" {
  set_time_limit(120s)
  tab = dive_on_a_phone(390, 844)

  // A tiny window is quick to paint.
  tab.resize(100, 100)
  land_on_the_seabed(tab, until: 12s)
  tab.resize(390, 844)
  resting = each("Breathe in", "Kick left", "Kick right", css("#sea"), css("#depth"))
  tab.finger_down(resting, 5.0, 5.0)
  if each(false, true) { tab.finger_move(resting, 35.0, 35.0) }

  tap_with_second_finger(tab, "Mute")
  expect is_muted(tab)
  tap_with_second_finger(tab, "Unmute")
  expect not is_muted(tab)
  tap_with_second_finger(tab, "Pause, and read the log")
  tap_with_second_finger(tab, "Seabed")
  expect replay_time(tab) == "0:07.1"
  for label in ["Forward 1 s", "Forward 1 s", "Back 1 s", "Half speed", "Play"] {
    tap_with_second_finger(tab, label)
  }

  wait(1s)
  tap_with_second_finger(tab, "Pause")
  expect replay_time(tab) == "0:08.6" and tab.is_visible("Play")
  for label in ["Back to the log", "Replay", "Take over"] { tap_with_second_finger(tab, label) }
  wait(1500ms)
  tap_with_second_finger(tab, "Restart")
  expect count_shown(tab) == ["2"]
  for label in ["Pause, and read the log", "Go on", "Pause, and read the log", "Dive again"] {
    tap_with_second_finger(tab, label)
  }

  expect not tab.is_visible("Practice")
  for label in ["Pause, and read the log", "Choose a site", "The Saloon", "Dive"] {
    tap_with_second_finger(tab, label)
  }

  tab.finger_up()
  expect tab.texts(css("#depth dd")) == ["20.0 m"]
}

// These are all the orders in which two fingers can land and lift. The second one is on Mute.
test "a tap presses a button once, whenever another finger comes and goes" {
  tab = dive_on_a_phone(390, 844)
  order = each("1122", "1212", "1221", "2112", "2121", "2211")
  var down = Set<Int>()
  for digit in order.chars {
    (finger, target) = if digit == '1' { (1, "Breathe in") } else { (2, "Mute") }
    if down.has(finger) {
      tab.finger_up(finger: finger)
    } else {
      tab.finger_down(target, 20.0, 20.0, finger: finger)
      down.add(finger)
    }

    wait(100ms)
  }

  wait(500ms)
  expect is_muted(tab)
  tab.tap("Unmute")
  expect not is_muted(tab)
}

test "a tap on Pause isn't taken for half of a pinch" {
  tab = dive_on_a_phone(390, 844)
  tab.finger_down(css("#sea"), 100.0, 400.0)
  tab.finger_down("Pause, and read the log", 20.0, 20.0, finger: 2)
  tab.finger_move(css("#sea"), 50.0, 500.0)
  tab.finger_up(finger: 2)
  expect tab.is_visible("The dive so far")
}

test "a second finger that slides off a button, or onto one, presses neither" {
  tab = dive_on_a_phone(390, 844)
  tab.finger_down("Breathe in", 20.0, 20.0)
  tab.finger_down("Mute", 20.0, 20.0, finger: 2)
  tab.finger_move("Pause, and read the log", 20.0, 20.0, finger: 2)
  tab.finger_up(finger: 2)
  expect not is_muted(tab) and tab.is_visible("Breathe in")
}

test "a second finger pauses, and lifting the first presses nothing in the log" {
  tab = dive_on_a_phone(390, 844)
  tab.finger_down("Breathe in", 20.0, 20.0)
  wait(1s)
  tap_with_second_finger(tab, "Pause, and read the log")
  wait(500ms)
  expect tab.texts(css(".summary dd")) == ["0:01", "12.9 m", "13.0 m", "1", "0"]
  log = tab.screen()
  tab.finger_move("Go on", 20.0, 20.0)
  tab.finger_up()
  wait(500ms)
  expect tab.screen() == log
}

test "a second finger mutes while she goes on kicking, and restarts, and one finger mutes once" {
  tab = dive_on_a_phone(390, 844)
  tab.finger_down("Kick right", 20.0, 20.0)
  wait(1s)
  tap_with_second_finger(tab, "Mute")
  wait(1s)
  expect tab.is_visible("Unmute") and is_lit(tab, "Kick right")
  expect numbers(tab, "#depth dd")[0] > 13.2
  tap_with_second_finger(tab, "Restart")
  wait(500ms)
  expect tab.texts(css("#depth dd")) == ["13.0 m"]
  tab.finger_up()
  tab.tap("Unmute")
  wait(500ms)
  expect tab.is_visible("Mute")
}

test "a finger that stays on a pad through Restart goes on breathing in practice" {
  tab = dive_on_a_phone(390, 844)
  hold(tab, "space", 2500ms)
  open_replay(tab, by_finger: true)
  tab.type("Timeline", "2000")
  tab.tap("Take over")
  wait(2s)
  tab.finger_down("Breathe in", 20.0, 20.0)
  wait(500ms)
  tap_with_second_finger(tab, "Restart")
  for _ in 0..4 {
    expect is_lit(tab, "Breathe in")
    wait(1s)
  }

  expect depth_and_lift(tab) == ["11.0 m", "+2.9 kg"]
}

test "a finger that stays on a pad through Restart counts for nothing in a real dive" {
  tab = dive_on_a_phone(390, 844)
  tab.finger_down("Breathe in", 20.0, 20.0)
  wait(500ms)
  tap_with_second_finger(tab, "Restart")
  wait(2s)
  expect not is_lit(tab, "Breathe in") and depth_and_lift(tab) == ["13.0 m", "0.0 kg"]
}
