import test_tabs { css, wait }
import ../playing {
  follow_guide, follow_guide_on, hold, numbers, open_game, open_replay, start_dive, take_over_at,
}
import ../rules/dive { Dive }
import ../rules/guide { Guide }
import ../sites/wheelhouse

with test_tabs

test "a clean dive earns its photographs and three stars, which outlast a reload" {
  set_time_limit(240s)
  tab = start_dive()
  _ = follow_guide(tab, wheelhouse.site, _ => false)
  expect tab.is_visible("Back at the line")
  expect tab.texts(css(".print")) == ["turtle", "ship’s bell", "helm"]
  expect tab.count(css(".earned")) == 3
  wait(1s)
  tab.click("Next site")
  expect tab.texts(css("#depth dd, #photos dd")) == ["20.0 m", "0 of 3"]
  tab.reload()
  expect tab.texts(css(".stars")) == ["★★★", "☆☆☆", "☆☆☆", "☆☆☆"]
}

test "an unfinished dive has nothing to show" {
  tab = start_dive()
  tab.press("escape")
  expect (tab.count(css(".missing")), tab.count(css(".earned"))) == (3, 0)
  expect not tab.is_visible("Next site")
}

test "the guide's dives earn the player nothing" {
  set_time_limit(240s)
  tab = open_game()
  wait(26s)
  expect tab.texts(css(".stars"))[0] == "☆☆☆"
}

test "a clean practice from 0:00 earns nothing, and a real dive that was watched midway earns three" {
  set_time_limit(480s)
  tab = start_dive()
  hold(tab, "space", 1s)
  take_over_at(tab, 0)
  wait(2s)
  _ = follow_guide(tab, wheelhouse.site, _ => false)
  expect tab.is_visible("Back at the line") and tab.is_visible("She touched nothing at all.")
  expect tab.count(css(".print")) == 3 and numbers(tab, ".in-tank dd")[0] > 200.0
  expect tab.count(css(".earned")) == 0
  expect tab.is_visible("Practice earns no stars. Dive again to try for them.")
  expect tab.stored(:local, "records") is none

  // Another tab loads the page afresh, and leaves this one at its log.
  other = open_game()
  expect other.texts(css(".stars"))[0] == "☆☆☆"
  other.close()

  wait(1s)
  tab.click("Dive again")
  var dive = Dive(wheelhouse.site), guide = Guide()

  // She's about to breathe in at this pause, which starts time again.
  follow_guide_on(
    tab,
    edit dive,
    edit guide,
    so_far => so_far.elapsed_ms >= 20_000 and so_far.lung_volume() < 3.2,
  )
  open_replay(tab)
  tab.press("right")
  hold(tab, "space", 1s)
  tab.press("escape")
  tab.click("Go on")
  follow_guide_on(tab, edit dive, edit guide, _ => false)
  expect tab.count(css(".earned")) == 3 and not tab.is_visible("Practice")
  wait(1s)
  tab.click("Choose a site")
  expect tab.texts(css(".stars"))[0] == "★★★"
}
