// Practice, as it's played on the page.
import random
import test_tabs { BrowserTab, becomes_true, css, wait }
import ./rules/dive { Dive }
import ./rules/guide { Guide }
import ./sites/saloon
import ./playing {
  count_shown, follow_guide_on, held_lamps, hold, is_lit, land_on_the_seabed, numbers, practice_at,
  replay_of_surfacing, replay_time, start_dive,
}

with test_tabs

fn figures(tab: BrowserTab) -> List<Text> { tab.texts(css(".instruments dd")) }

test "taken over at 3 s, she waits for the count, then rises, sinks and lands, and R takes her back" {
  set_time_limit(120s)
  tab = replay_of_surfacing()
  for _ in 0..3 { tab.press("right") }
  shown = figures(tab)
  tab.click("Take over")
  expect tab.is_visible("Practice") and count_shown(tab) == ["2"]
  wait(1900ms)
  expect figures(tab) == shown and shown[0] == "11.9 m" and count_shown(tab) == ["1"]
  wait(12100ms)
  expect tab.is_visible("Practice") and count_shown(tab) == []

  tab.press("escape")
  expect tab.is_visible("Dive log · The Wheelhouse · Practice")
  expect tab.texts(css(".summary dd")) == ["0:15", "10.7 m", "16.2 m", "1", "1"]
  expect tab.texts(css("tbody td:nth-child(-n + 3)")) == ["Seabed", "Bumped", "0:13"]
  expect tab.count(css(".last-chance")) == 0

  tab.click("Go on")
  if each(false, true) { tab.click("Restart") } else { tab.press("r") }
  expect figures(tab) == shown and count_shown(tab) == ["2"]
  expect tab.is_visible("Get ready to go on from 0:03.0.")
}

test "taken over at 5 s, she surfaces, and her last chance is from before the takeover" {
  set_time_limit(120s)
  tab = practice_at(5)
  expect becomes_true(20s, () => tab.is_visible("Swept to the surface"))
  expect tab.is_visible("Practice") and tab.is_visible("0:04, at 10.4 m")
}

test "she can't be taken over at the moment when the dive ended" {
  set_time_limit(120s)
  tab = replay_of_surfacing()
  tab.focus("Take over")
  for _ in 0..10 { tab.press("right") }
  tab.press("t")
  expect tab.is_disabled("Take over") and replay_time(tab) == "0:09.9"
  tab.press("left")
  expect tab.is_enabled("Take over")
}

test "leaving the window stops the count, and she waits for a key" {
  tab = practice_at(each(0, 3))
  shown = figures(tab)
  wait(1s)
  tab.hide()
  tab.show()
  wait(3s)
  expect figures(tab) == shown and count_shown(tab) == []
  expect tab.is_visible("Paused. Take a breath to go on.") and tab.is_visible("Practice")
  hold(tab, "space", 500ms)
  expect figures(tab) != shown
}

test "a tap during the count neither cuts it short nor counts as a breath" {
  tab = practice_at(0)
  tab.press("space")
  wait(1900ms)
  expect count_shown(tab) == ["1"]
  wait(1100ms)
  tab.press("escape")
  expect tab.texts(css(".summary dd:is(:first-child > *, :nth-child(4) > *)")) == ["0:01", "0"]
}

test "a breath that's held through R is still held when the count ends" {
  tab = practice_at(0)
  tab.key_down("space")
  tab.press("r")
  wait(3s)
  expect tab.texts(css("#lift dd")) == ["+1.2 kg"]
}

// The replay of a dive on which Space was held until she surfaced, at 0:02, with ↑ held.
fn holding_up_in_a_replay() -> BrowserTab {
  tab = replay_of_surfacing()
  for _ in 0..2 { tab.press("right") }
  tab.key_down("up")
  tab
}

test "a breath that's held through T is lit for the count, and goes on after it" {
  set_time_limit(120s)
  tab = holding_up_in_a_replay()
  tab.press("t")
  wait(1s)
  expect is_lit(tab, "Breathe in")
  wait(3s)
  expect figures(tab)[..2] == ["11.0 m", "+2.9 kg"]
}

test "a breath that's let go during the count, or in another window before T, doesn't count" {
  set_time_limit(120s)
  tab = holding_up_in_a_replay()
  is_away = each(false, true)

  // The page never hears of a key that's let go while it's away.
  if is_away {
    tab.hide()
    tab.show()
  }

  tab.press("t")
  wait(1s)
  if not is_away { tab.key_up("up") }
  wait(3s)
  expect figures(tab)[..2] == ["11.9 m", "−0.9 kg"]
}

const pad_keys: List<(Text, Text)> = [
  ("space", "Breathe in"), ("up", "Breathe in"), ("w", "Breathe in"), ("left", "Kick left"),
  ("a", "Kick left"), ("right", "Kick right"), ("d", "Kick right"),
]

// Takes one step round the log, the replay and practice, by a key or a button.
fn wander(tab: BrowserTab, edit rng: random.Rng) {
  is_heads = rng.below(2) == 0
  if tab.count(css("dialog")) == 1 {
    tab.click(if rng.below(3) == 0 { "Go on" } else { "Replay" })
  } else if tab.count(css(".replay")) == 1 {
    tab.click("Forward 1 s")
    if is_heads { tab.press("t") } else { tab.click("Take over") }
  } else {
    tab.press(if is_heads { "r" } else { "escape" })
  }
}

// A key that's `unsure` was down when the window was left, so it counts only if it's heard to
// repeat.
test "a count has just the keys that are down, wherever they went down or came up" {
  set_time_limit(240s)
  tab = practice_at(1)
  var rng = random.new(each(0..3)), down = Set<Text>(), unsure = Set<Text>(), counts = 0
  for step in 0..100 {
    key = pad_keys[rng.below(pad_keys.size)].0
    match rng.below(20) {
      0 => {
        tab.hide()
        tab.show()
        for held in replace(edit down, Set()) { unsure.add(held) }
      }
      1..=9 => wander(tab, edit rng)
      _ if down.has(key) => {
        tab.key_up(key)
        _ = down.swap_remove(key)
      }
      else => {
        if unsure.swap_remove(key) { tab.key_repeat(key) } else { tab.key_down(key) }
        down.add(key)
      }
    }

    if count_shown(tab) == [] { continue }
    counts += 1
    for pad in ["Breathe in", "Kick left", "Kick right"] {
      is_down = pad_keys.any(((name, its_pad)) => its_pad == pad and down.has(name))
      expect (step, pad, is_lit(tab, pad)) == (step, pad, is_down)
    }
  }

  expect counts >= 10
}

test "Dive again and the menu start real dives, which R starts from the beginning" {
  tab = practice_at(3)
  tab.press("escape")
  for label in each(["Dive again"].list(), ["Choose a site", "Dive"].list()) { tab.click(label) }
  hold(tab, "space", 1s)
  tab.press("r")
  expect not tab.is_visible("Practice") and count_shown(tab) == [] and figures(tab)[0] == "13.0 m"
}

test "a touch is undone by taking over before it, and the practice's replay has both breaths" {
  set_time_limit(120s)
  tab = start_dive()
  land_on_the_seabed(tab)
  tab.press("escape")
  expect tab.texts(css(".in-sky dd")) == ["9 L"]
  tab.click("Seabed")
  expect replay_time(tab) == "0:07.1"
  expect tab.texts(css("#touches dd, .in-tank dd, .in-sky dd")) == ["0", "371 L", "0 L"]

  tab.press("t")
  tab.key_down("space")
  wait(5s)
  depth = numbers(tab, "#depth dd")[0]
  expect depth < 15.0 and numbers(tab, ".in-tank dd")[0].is_near(362.0, 1.0)

  // She has only just turned, so it takes a moment for her rise to show in the figure.
  wait(600ms)
  expect numbers(tab, "#depth dd")[0] < depth
  tab.press("escape")
  tab.key_up("space")
  expect tab.texts(css(".summary dd"))[3..] == ["2", "0"]

  tab.click("Replay")
  expect replay_time(tab) == "0:00.0"
  breathing = [100, 2000, 2100, 7000, 7100, 10_000].map(ms => {
    tab.type("Timeline", "{ms}")
    held_lamps(tab) == ["Breathe in"]
  })

  expect breathing == [true, true, false, false, true, true]
}

fn all_figures(tab: BrowserTab) -> List<Text> { tab.texts(css(".instruments dd, #hatch")) }

// The guide's hatch starts to lift at about 40.5 s.
test "a replay of the saloon has its hatch as it was, and practice finishes the swing once" {
  set_time_limit(480s)
  tab = start_dive("The Saloon")
  var model = Dive(saloon.site), leader = Guide(), lived = List<(Int, List<Text>)>()
  for ms in [30_000, 40_800, 50_100] {
    follow_guide_on(tab, edit model, edit leader, so_far => so_far.elapsed_ms >= ms)
    lived.push((ms, all_figures(tab)))
  }

  follow_guide_on(tab, edit model, edit leader, _ => false)
  expect tab.count(css(".earned")) == 3
  wait(1s)
  tab.click("Replay")
  for (ms, figures_then) in [lived[2], lived[0], lived[1]] {
    tab.type("Timeline", "{ms}")
    expect all_figures(tab) == figures_then
  }

  expect tab.count(css("#hatch")) == 1
  trapped = numbers(tab, ".in-pockets dd")[0]
  tab.press("t")
  wait(2500ms)
  expect tab.count(css("#hatch")) == 0

  // Eight kilograms of lift at 17.5 m is 22 liters.
  escaped = trapped - numbers(tab, ".in-pockets dd")[0]
  expect 21.0 <= escaped <= 24.0 and numbers(tab, ".air dd").sum() == 650.0
  tab.press("escape")
  tab.click("Choose a site")
  expect tab.texts(css(".stars"))[1] == "★★★"
}
