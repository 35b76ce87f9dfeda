// Helpers for the page tests.
import test_tabs { BrowserTab, css, open_blank_tab, wait }
import ./rules/dive { Dive }
import ./rules/dive_site { Site }
import ./rules/diver { Controls }
import ./rules/guide { Guide, reaction_time }

// A small window and few frames keep the tests quick.
pub fn open_game() -> BrowserTab {
  tab = open_blank_tab()
  tab.resize(760, 475)
  tab.set_frame_rate(10)
  tab.visit("/")
  tab
}

pub fn start_dive(site: Str = "The Wheelhouse") -> BrowserTab {
  tab = open_game()
  tab.click(site)
  tab.click("Dive")
  wait(200ms)
  tab
}

pub fn dive_on_a_phone(width: Int, height: Int, site: Str = "The Wheelhouse") -> BrowserTab {
  tab = open_blank_tab()
  tab.add_touch_screen()
  tab.resize(width, height)
  tab.set_frame_rate(10)
  tab.visit("/")
  tab.tap(site)
  tab.tap("Dive")
  wait(200ms)
  tab
}

pub fn hold(tab: BrowserTab, key: Str, time: Duration) {
  tab.key_down(key)
  wait(time)
  tab.key_up(key)
}

// The numbers that the matching elements start with.
pub fn numbers(tab: BrowserTab, selector: Str) -> List<F64> {
  tab.texts(css(selector))
    .map(text => text.cut(' ').0.replace("−", "-").to_float() else panic("{text}"))
}

// Plays the page by pressing the keys that the guide presses on a dive of her own, which is
// returned. No key is left down.
pub fn follow_guide(tab: BrowserTab, site: Site, until: fn(Dive) -> Bool) -> Dive {
  var dive = Dive(site), guide = Guide()
  follow_guide_on(tab, edit dive, edit guide, until)
  dive
}

// Does the same from wherever the guide has got to.
pub fn follow_guide_on(
  tab: BrowserTab,
  edit dive: Dive,
  edit guide: Guide,
  until: fn(Dive) -> Bool,
) {
  var down = Controls {}
  while dive.ending is none and not until(dive) {
    guide.lead(edit dive, reaction_time)
    change_keys(tab, down, guide.controls)
    down = guide.controls
    wait(Duration.from_ms(reaction_time))
  }

  change_keys(tab, down, Controls {})
}

fn change_keys(tab: BrowserTab, before: Controls, after: Controls) {
  change_key(tab, "space", before.is_inhaling, after.is_inhaling)
  change_key(tab, "left", before.kick == :left, after.kick == :left)
  change_key(tab, "right", before.kick == :right, after.kick == :right)
}

fn change_key(tab: BrowserTab, key: Str, was_down: Bool, is_down: Bool) {
  if is_down and not was_down { tab.key_down(key) }
  if was_down and not is_down { tab.key_up(key) }
}

// In the wheelhouse, she kicks over to the first sea fan without breathing in, and sinks through it
// to the seabed, by 5.3 s.
pub fn sink_through_the_fan(tab: BrowserTab, until: Duration = 10s) {
  hold(tab, "right", 2s)
  wait(until - 2s)
}

// In the wheelhouse, she takes one breath, and lands at 10.1 s.
pub fn land_on_the_seabed(tab: BrowserTab, until: Duration = 15s) {
  hold(tab, "space", 2s)
  wait(until - 2s)
}

// Goes from a dive to its replay, by way of the log.
pub fn open_replay(tab: BrowserTab, by_finger: Bool = false) {
  tab.press("escape")
  if by_finger { tab.tap("Replay") } else { tab.click("Replay") }
}

pub fn go_to_the_end(tab: BrowserTab) {
  tab.type("Timeline", tab.attribute("Timeline", "max") else "")
}

// Goes from a dive to the count for its practice.
pub fn take_over_at(tab: BrowserTab, seconds: Int, by_finger: Bool = false) {
  open_replay(tab, by_finger: by_finger)
  for _ in 0..seconds { tab.press("right") }
  tab.press("t")
}

// The count for practice in the wheelhouse, after Space was held for a little longer than that.
pub fn practice_at(seconds: Int) -> BrowserTab {
  tab = start_dive()
  hold(tab, "space", 1s * seconds + 500ms)
  take_over_at(tab, seconds)
  tab
}

// The replay of a dive in the wheelhouse on which Space was held from the start.
pub fn replay_of_surfacing() -> BrowserTab {
  tab = start_dive()
  hold(tab, "space", 11s)
  tab.click("Replay")
  tab
}

pub fn replay_time(tab: BrowserTab) -> Text { tab.texts(css(".replay [role=timer]"))[0] }

pub fn held_lamps(tab: BrowserTab) -> List<Text> {
  labels: List<Text> = ["Kick left", "Kick right", "Breathe in"]
  labels.filter(label => tab.count(css(".lamp.held[aria-label='{label}, held']")) == 1)
}

pub fn is_lit(tab: BrowserTab, pad: Str) -> Bool { tab.attribute(pad, "aria-pressed") == "true" }

pub fn depth_and_lift(tab: BrowserTab) -> List<Text> { tab.texts(css("#depth dd, #lift dd")) }

pub fn count_shown(tab: BrowserTab) -> List<Text> { tab.texts(css(".advice [role=timer]")) }
