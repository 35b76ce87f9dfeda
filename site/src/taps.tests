import test_tabs { BrowserTab, css, wait }
import ./playing {
  count_shown, dive_on_a_phone, land_on_the_seabed, replay_time, tap_with_second_finger,
}

with test_tabs

fn is_muted(tab: BrowserTab) -> Bool { tab.stored(:local, "muted") == "true" }

// A switch or a step that was pressed twice would show, as would a press on the next screen.
test "with a finger resting anywhere, a tap presses a button once, on every screen" {
  set_time_limit(120s)
  tab = dive_on_a_phone(390, 844)

  // A tiny window is quick to paint.
  tab.resize(100, 100)
  land_on_the_seabed(tab, until: 12s)
  tab.resize(390, 844)
  resting = each("Breathe in", "Kick left", "Kick right", css("#sea"), css("#depth"))
  tab.finger_down(resting, 5.0, 5.0)
  if each(false, true) { tab.finger_move(resting, 35.0, 35.0) }

  tap_with_second_finger(tab, "Mute")
  expect is_muted(tab)
  tap_with_second_finger(tab, "Unmute")
  expect not is_muted(tab)
  tap_with_second_finger(tab, "Pause, and read the log")
  tap_with_second_finger(tab, "Seabed")
  expect replay_time(tab) == "0:07.1"
  for label in ["Forward 1 s", "Forward 1 s", "Back 1 s", "Half speed", "Play"] {
    tap_with_second_finger(tab, label)
  }

  wait(1s)
  tap_with_second_finger(tab, "Pause")
  expect replay_time(tab) == "0:08.6" and tab.is_visible("Play")
  for label in ["Back to the log", "Replay", "Take over"] { tap_with_second_finger(tab, label) }
  wait(1500ms)
  tap_with_second_finger(tab, "Restart")
  expect count_shown(tab) == ["2"]
  for label in ["Pause, and read the log", "Go on", "Pause, and read the log", "Dive again"] {
    tap_with_second_finger(tab, label)
  }

  expect not tab.is_visible("Practice")
  for label in ["Pause, and read the log", "Choose a site", "The Saloon", "Dive"] {
    tap_with_second_finger(tab, label)
  }

  tab.finger_up()
  expect tab.texts(css("#depth dd")) == ["20.0 m"]
}

// These are all the orders in which two fingers can land and lift. The second one is on Mute.
test "a tap presses a button once, whenever another finger comes and goes" {
  tab = dive_on_a_phone(390, 844)
  order = each("1122", "1212", "1221", "2112", "2121", "2211")
  var down = Set<Int>()
  for digit in order.chars {
    (finger, target) = if digit == '1' { (1, "Breathe in") } else { (2, "Mute") }
    if down.has(finger) {
      tab.finger_up(finger: finger)
    } else {
      tab.finger_down(target, 20.0, 20.0, finger: finger)
      down.add(finger)
    }

    wait(100ms)
  }

  wait(500ms)
  expect is_muted(tab)
  tab.tap("Unmute")
  expect not is_muted(tab)
}

test "a tap on Pause isn't taken for half of a pinch" {
  tab = dive_on_a_phone(390, 844)
  tab.finger_down(css("#sea"), 100.0, 400.0)
  tab.finger_down("Pause, and read the log", 20.0, 20.0, finger: 2)
  tab.finger_move(css("#sea"), 50.0, 500.0)
  tab.finger_up(finger: 2)
  expect tab.is_visible("The dive so far")
}

test "a second finger that slides off a button, or onto one, presses neither" {
  tab = dive_on_a_phone(390, 844)
  tab.finger_down("Breathe in", 20.0, 20.0)
  tab.finger_down("Mute", 20.0, 20.0, finger: 2)
  tab.finger_move("Pause, and read the log", 20.0, 20.0, finger: 2)
  tab.finger_up(finger: 2)
  expect not is_muted(tab) and tab.is_visible("Breathe in")
}
