import test_tabs { BrowserTab, becomes_true, css, wait }
import ../playing {
  dive_on_a_phone, follow_guide, hold, land_on_the_seabed, replay_time, sink_through_the_fan,
  start_dive, take_over_at,
}
import ../sites/winter_garden

with test_tabs

fn coordinate(tab: BrowserTab, selector: Str, name: Str) -> F64 {
  tab.attribute(css(selector), name)?.to_float() else panic("{selector} has no {name}")
}

// The fan's top is at 14.7 m, and her belly is 0.16 m below her depth. The seabed is at 16.5 m, and
// her box ends 0.25 m below her.
test "the log lists and plots all that she touched" {
  tab = start_dive()
  sink_through_the_fan(tab)
  expect tab.texts(css("#touches dd")) == ["2"]
  tab.press("escape")
  expect tab.texts(css(".summary dd")) == ["0:10", "13.0 m", "16.2 m", "0", "2"]
  expect tab.texts(css("tbody td")).filter(text => text != "")
    == ["Sea fan", "Broken", "0:03", "14.5 m", "Seabed", "Bumped", "0:05", "16.2 m"]
  expect tab.texts(css("svg text")) == ["13 m", "17 m", "0:00", "0:10"]
  expect coordinate(tab, "figure circle:first-of-type", "cy").is_near(46.2, 0.6)
  expect 180.0 < coordinate(tab, "figure circle:first-of-type", "cx") < 240.0
  profile = tab.attribute(css("figure polyline"), "points") else ""
  expect profile.starts_with("0,0 ") and profile.ends_with(" 600,97.5")
}

// She sinks to the saloon's deck, plows along it to the doorway's sill, and floats up from there.
test "the log lists each break and bump inside the wreck, in order" {
  set_time_limit(240s)
  tab = start_dive("The Saloon")
  hold(tab, "right", 17s)
  hold(tab, "space", 9s)
  tab.press("escape")
  expect tab.texts(css("tbody td:first-child"))
    == ["Tea service", "Deck", "Tea service", "Tea service", "Porcelain vase", "Bulkhead", "Deck"]
  expect tab.count(css("figure circle")) == 7

  // The list has no scrolling of its own, which could hide touches without a sign.
  expect becomes_true(1s, () => tab.is_visible("More below"))
  tab.scroll_by(css("dialog h2"), 0.0, 2000.0)
  expect becomes_true(5s, () => not tab.is_visible("More below"))
  expect shows_touch(tab, 6)

  // Nor does the keyboard go to one that's behind the buttons.
  tab.focus("Depth")
  for number in 0..7 {
    tab.press("tab")
    expect becomes_true(1s, () => shows_touch(tab, number))
  }
}

test "the log lists a landing on an open lid as a bump on the hatch" {
  set_time_limit(240s)
  tab = start_dive("The Winter Garden")
  _ = follow_guide(tab, winter_garden.site, dive => dive.has_every_photo())
  tab.press("right")
  wait(7s)
  expect tab.texts(css("#depth dd")) == ["4.9 m"]
  tab.press("escape")
  expect tab.texts(css("tbody td:nth-child(-n + 2)")) == ["Hatch", "Bumped"]
}

test "the list of touches doesn't cut a word short, on a wide screen or a phone" {
  tab = start_dive()
  sink_through_the_fan(tab)
  tab.press("escape")
  for width in [1280, 360] {
    tab.resize(width, 800)
    wait(100ms)
    expect not tab.overflows_horizontally(css("td", text: "Bumped"))
  }
}

test "the log counts and plots each breath, however long its key repeats" {
  tab = start_dive()
  hold(tab, "space", 1s)
  wait(1s)
  tab.key_down("space")
  wait(500ms)
  tab.key_repeat("space")
  wait(500ms)
  tab.key_up("space")
  wait(1s)
  tab.click("Pause, and read the log")
  expect tab.texts(css(".summary dd"))[3] == "2"
  expect coordinate(tab, ".breath + .breath", "x1").is_near(300.0, 4.0)
  expect tab.is_visible("She touched nothing at all.")
}

test "the log can be read before the dive has begun" {
  tab = start_dive()
  tab.press("escape")
  expect tab.texts(css(".summary dd")) == ["0:00", "13.0 m", "13.0 m", "0", "0"]
  tab.press("escape")
  expect tab.is_visible("Breathe in")
}

test "a held breath ends at the surface, and more taps of Space don't dismiss the log" {
  tab = start_dive()
  hold(tab, "space", 12s)
  tab.press("space")
  expect tab.is_visible("Swept to the surface") and not tab.is_visible("Go on")
  tab.press("escape")
  expect tab.is_visible("Dive")
}

test "the buttons wait a moment after a dive ends, in case the player is still tapping" {
  tab = sweep_to_the_surface()
  tab.key_up("space")
  expect tab.count(css("footer[inert]")) == 1
  wait(1s)
  tab.click("Dive again")
  expect tab.texts(css("#depth dd")) == ["6.5 m"]
}

// Space is still down afterward.
fn sweep_to_the_surface() -> BrowserTab {
  tab = start_dive("The Winter Garden")
  tab.key_down("space")
  expect becomes_true(10s, () => tab.is_visible("Swept to the surface"))
  tab
}

fn shows_headline(tab: BrowserTab) -> Bool {
  tab.count(css("dialog h2")) == 1 and tab.bounding_box(css("dialog h2")).y > 0.0
}

test "the breath that swept her to the surface doesn't scroll the lesson away" {
  set_time_limit(120s)
  tab = sweep_to_the_surface()
  for _ in 0..15 {
    tab.key_repeat("space")
    wait(100ms)
  }

  expect shows_headline(tab)

  // A new press is meant for the log.
  tab.key_up("space")
  tab.press("space")
  expect becomes_true(5s, () => not shows_headline(tab))
}

const dive_keys: List<Text> = ["space", "up", "w", "left", "a", "right", "d", "r", "m", "escape"]

test "no key that comes just too late for a dive takes its log away" {
  tab = sweep_to_the_surface()
  tab.key_up("space")
  for key in dive_keys { tab.press(key) }
  wait(1s)
  expect shows_headline(tab)
}

test "no key that's still down from a paused dive takes its log away" {
  set_time_limit(120s)
  tab = start_dive()
  for key in dive_keys {
    tab.key_down(key)
    if key != "escape" { tab.press("escape") }
    for _ in 0..5 {
      wait(100ms)
      tab.key_repeat(key)
    }

    expect shows_headline(tab)
    tab.key_up(key)
    tab.press("escape")
    expect tab.is_visible("Breathe in")
  }
}

test "the last chance is given, is marked on the chart and the timeline, and opens the replay" {
  (site, words, ms, end_ms, opening) = each(
    ("The Wheelhouse", "0:04, at 10.4 m", 4600.0, 9940.0, "0:01.6"),
    ("The Winter Garden", "0:03, at 5.1 m", 3300.0, 6720.0, "0:00.3"),
  )
  tab = start_dive(site)
  tab.key_down("space")
  expect becomes_true(11s, () => tab.is_visible("Swept to the surface"))
  expect tab.texts(css("button.last-chance[inert] span")) == ["Last chance to breathe out", words]
  expect coordinate(tab, "figure .chance", "x1").is_near(600.0 * ms / end_ms, 1.0)
  wait(1s)
  tab.click(css("button.last-chance"))
  expect replay_time(tab) == opening
  slider_ms = coordinate(tab, ".timeline input", "max")
  expect coordinate(tab, ".timeline .chance", "x1").is_near(600.0 * ms / slider_ms, 0.1)
}

test "the next dive doesn't have the last one's last chance" {
  tab = sweep_to_the_surface()
  tab.key_up("space")
  wait(1s)
  tab.click("Dive again")
  hold(tab, "space", 5s)
  tab.press("escape")
  expect tab.count(css(".last-chance, .chance")) == 0
}

// She's lost at 3.3 s, and drifts up slowly, with a kick key held all the way.
test "the log doesn't wait for a long search, and has its last chance a moment later" {
  set_time_limit(120s)
  tab = start_dive("The Winter Garden")
  tab.key_down("left")
  hold(tab, "space", 3400ms)
  expect becomes_true(30s, () => tab.is_visible("Swept to the surface"))
  expect tab.texts(css("button.last-chance:disabled span"))[1] == "…"
  wait(1s)
  expect tab.texts(css("button.last-chance:enabled span"))[1] == "0:03, at 5.1 m"
}

fn paused_on_a_phone() -> BrowserTab {
  tab = dive_on_a_phone(320, 568)
  land_on_the_seabed(tab)
  tab.tap("Pause, and read the log")
  tab
}

// The widths include both sides of each one at which the layout changes.
test "from 320 px up, the log's three or four buttons share one row, equally on a phone" {
  set_time_limit(120s)
  count = each(3, 4)
  tab = if count == 4 { paused_on_a_phone() } else { dive_on_a_phone(320, 568) }
  if count == 3 { tab.press("escape") }
  for width in [320, 360, 384, 385, 414, 480, 481, 568, 1280] {
    tab.resize(width, 568)
    footer = tab.bounding_box(css("footer"))
    buttons = tab.bounding_boxes(css("footer button"))
    expect buttons.size == count and buttons[0].x >= footer.x - 0.5
    expect not tab.overflows_horizontally(css("dialog, footer, footer button"))
    for button in buttons {
      expect (width, button.y, button.height) == (width, buttons[0].y, buttons[0].height)
      expect button.height >= 44.0 and (width > 480 or button.width.is_near(buttons[0].width, 0.5))
    }
  }
}

fn shows_touch(tab: BrowserTab, number: Int) -> Bool {
  box = tab.bounding_boxes(css(".row-link"))[number]
  box.y > 0.0 and box.y + box.height <= tab.bounding_box(css("footer")).y
}

test "the log says that there's more below until her touch is in view, and not if it all fits" {
  set_time_limit(120s)
  tab = paused_on_a_phone()
  expect becomes_true(1s, () => tab.is_visible("More below"))
  expect not shows_touch(tab, 0)
  sign = tab.bounding_box(css(".more"))
  expect tab.bounding_boxes(css("footer button")).all(button => sign.y + sign.height <= button.y)

  tab.scroll_by(css(".summary"), 0.0, 1000.0)
  expect becomes_true(5s, () => not tab.is_visible("More below"))
  expect shows_touch(tab, 0)
  tab.scroll_by(css(".summary"), 0.0, -60.0)
  expect becomes_true(5s, () => tab.is_visible("More below"))

  tab.resize(320, 900)
  expect becomes_true(5s, () => not tab.is_visible("More below"))
  tab.resize(568, 320)
  expect becomes_true(5s, () => tab.is_visible("More below"))
}

test "the log of a dive whose tank ran dry has no star and no last chance" {
  set_time_limit(480s)
  tab = start_dive()

  // A tiny window is quick to paint.
  tab.resize(100, 100)
  for _ in 0..73 {
    hold(tab, "space", 1s)
    wait(2s)
  }

  tab.resize(760, 475)
  expect tab.is_visible("The tank ran dry")
  summary = tab.texts(css(".summary dd"))
  expect summary[0] == "3:37" and summary[3..] == ["73", "1"]
  expect tab.texts(css("tbody td:nth-child(-n + 3)")) == ["Seabed", "Bumped", "0:11"]
  expect tab.texts(css(".air dd")) == ["0 L", "27 L", "17 L", "0 L", "356 L"]
  expect tab.count(css(".earned, .last-chance, .chance")) == 0
  expect tab.texts(css("footer button")) == ["Choose a site", "Dive again", "Replay"]
}

test "the last site's log offers no next one" {
  set_time_limit(240s)
  tab = start_dive("The Winter Garden")
  tab.resize(100, 100)
  _ = follow_guide(tab, winter_garden.site, _ => false)
  tab.resize(760, 475)
  expect tab.is_visible("Back at the line")
  expect tab.texts(css("footer button")) == ["Choose a site", "Dive again", "Replay"]
}

test "on the smallest phone, the log says what its liters are, with no need to tap or scroll" {
  tab = dive_on_a_phone(320, 568, site: "The Hold")
  tab.tap("Pause, and read the log")
  note = tab.bounding_box(css("dialog p", text: "Air, in liters at surface pressure"))
  expect note.y > 0.0 and note.y + note.height < tab.bounding_box(css("footer")).y
}

test "on the smallest phone, a last chance and practice still leave the log's liters in view" {
  set_time_limit(120s)
  tab = dive_on_a_phone(320, 568, site: "The Winter Garden")
  hold(tab, "space", 1s)
  take_over_at(tab, 0, by_finger: true)
  hold(tab, "space", 10s)
  expect tab.is_visible("Last chance to breathe out") and tab.is_visible("Practice")
  note = tab.bounding_box(css("dialog p", text: "Air, in liters at surface pressure"))
  expect note.y > 0.0 and note.y + note.height < tab.bounding_box(css("footer")).y
  expect not tab.overflows_horizontally(css("dialog, button"))
  expect not tab.bounding_box(css(".more")).overlaps(note)
}
