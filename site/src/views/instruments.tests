import test_tabs { css, role, wait }
import ../playing { depth_and_lift, hold, numbers, start_dive }

with test_tabs

// At 13 m, her 10.75 liters of vest and lungs take 24.7 from the tank.
test "nothing moves until a control is pressed" {
  tab = start_dive()
  wait(2s)
  expect tab.texts(css(".readings dd")) == ["13.0 m", "0.0 kg", "0 of 3", "0"]
  expect tab.texts(css(".air dt")) == ["Tank", "Diver", "Bubbles", "Pockets", "Sky"]
  expect tab.texts(css(".air dd")) == ["375 L", "25 L", "0 L", "0 L", "0 L"]
}

// In a second she draws 51% of the 2.25 liters that she has room for.
test "a breath gives lift at once, and her body answers later" {
  tab = start_dive()
  hold(tab, "space", 1s)
  expect depth_and_lift(tab) == ["12.9 m", "+1.2 kg"]
  wait(1s)
  expect numbers(tab, "#lift dd")[0] < 0.0 and numbers(tab, "#depth dd")[0] < 12.9
  wait(3s)
  expect numbers(tab, "#depth dd")[0] > 13.5
}

test "her breath ends in the sky, and the figures add up all the way there" {
  tab = start_dive()
  hold(tab, "space", 1s)
  for second in 1..=12 {
    wait(1s)
    shares = numbers(tab, ".air dd")
    expect shares.sum() == 400.0 and shares[0] == 373.0
    expect (shares[4] > 0.0) == (second >= 9)
  }
}

test "the keyboard can find out what the air's figures mean" {
  tab = start_dive()
  tab.press("tab")
  wait(500ms)
  expect tab.texts(role(:tooltip)) == ["Where the air is, in liters at surface pressure"]
}

test "Tab reaches every tooltip, during a dive and in its log" {
  tab = start_dive()
  if each(false, true) { tab.press("escape") }
  var tips = Set<Text>()
  for _ in 0..8 {
    tab.press("tab")
    wait(400ms)
    for tip in tab.texts(role(:tooltip)) { tips.add(tip) }
  }

  expect tips.size == tab.count(css("[data-tip], [title]")) and tips.size > 0
}
