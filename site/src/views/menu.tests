import test_tabs { css }
import ../playing { open_game }

with test_tabs

test "the stars and the mute that were saved are there when the page opens" {
  tab = open_game()
  tab.store(:local, "records", `{"stars_by_site":{"The Saloon":2,"The Hold":1}}`)
  tab.store(:local, "muted", "true")
  tab.reload()
  expect tab.texts(css(".stars")) == ["☆☆☆", "★★☆", "★☆☆", "☆☆☆"]
  tab.click("Dive")
  expect tab.is_visible("Unmute")
}
