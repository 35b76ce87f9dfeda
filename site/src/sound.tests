import test_tabs
import ./playing { start_dive }

with test_tabs

test "muting is remembered" {
  tab = start_dive()
  tab.press("m")
  tab.reload()
  tab.click("Dive")
  tab.click("Unmute")
  expect tab.is_visible("Mute")
}
