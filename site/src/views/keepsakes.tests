import test_tabs { css, wait }
import ../playing { follow_guide, open_game, start_dive }
import ../sites/wheelhouse

with test_tabs

test "a clean dive earns its photographs and three stars, which outlast a reload" {
  set_time_limit(240s)
  tab = start_dive()
  _ = follow_guide(tab, wheelhouse.site, _ => false)
  expect tab.is_visible("Back at the line")
  expect tab.texts(css(".print")) == ["turtle", "ship’s bell", "helm"]
  expect tab.count(css(".earned")) == 3
  wait(1s)
  tab.click("Next site")
  expect tab.texts(css("#depth dd, #photos dd")) == ["20.0 m", "0 of 3"]
  tab.reload()
  expect tab.texts(css(".stars")) == ["★★★", "☆☆☆", "☆☆☆", "☆☆☆"]
}

test "an unfinished dive has nothing to show" {
  tab = start_dive()
  tab.press("escape")
  expect (tab.count(css(".missing")), tab.count(css(".earned"))) == (3, 0)
  expect not tab.is_visible("Next site")
}

test "the guide's dives earn the player nothing" {
  set_time_limit(240s)
  tab = open_game()
  wait(26s)
  expect tab.texts(css(".stars"))[0] == "☆☆☆"
}
