import test_tabs { BrowserTab, css, role, wait }
import ./playing { hold, start_dive }

with test_tabs

fn has_tooltip(tab: BrowserTab) -> Bool { tab.count(role(:tooltip)) == 1 }

test "after a click on Mute or Restart, one Esc opens the log, which stays open" {
  tab = start_dive()
  tab.click(each("Mute", "Restart"))
  tab.point_at(css("#sea"), 2.0, 200.0)
  hold(tab, "space", 2s)
  tab.press("escape")
  wait(2s)
  expect tab.texts(css(".summary dd")) == ["0:02", "12.6 m", "13.0 m", "1", "0"]
}

test "one Esc opens the log while the pointer rests on Pause" {
  tab = start_dive()
  hold(tab, "space", 1s)
  tab.hover("Pause, and read the log")
  wait(500ms)
  expect has_tooltip(tab)
  tab.press("escape")
  expect tab.is_visible("The dive so far")
}

test "one Esc leaves a replay after a click on Play and a press of →" {
  tab = start_dive()
  hold(tab, "space", 3s)
  tab.press("escape")
  tab.click("Replay")
  tab.click("Play")
  tab.point_at(css("#sea"), 2.0, 200.0)
  tab.press("right")
  wait(500ms)
  tab.press("escape")
  expect tab.is_visible("The dive so far")
}
