// Waiting, starting again and practice, as they're played on the page.
import test_tabs { BrowserTab, becomes_true, css, wait }
import ./layout { has_controls_apart }
import ./playing {
  count_shown, dive_on_a_phone, follow_guide_on, held_lamps, hold, land_on_the_seabed, numbers,
  practice_at, replay_of_surfacing, replay_time, sink_through_the_fan, start_dive,
}
import ./rules/dive { Dive }
import ./rules/guide { Guide }
import ./sites/saloon

with test_tabs

fn figures(tab: BrowserTab) -> List<Text> { tab.texts(css(".instruments dd")) }

test "taken over at 3 s, she waits for the count, then rises, sinks and lands, and R takes her back" {
  set_time_limit(120s)
  tab = replay_of_surfacing()
  for _ in 0..3 { tab.press("right") }
  shown = figures(tab)
  tab.click("Take over")
  expect tab.is_visible("Practice") and count_shown(tab) == ["2"]
  wait(1900ms)
  expect figures(tab) == shown and shown[0] == "11.9 m" and count_shown(tab) == ["1"]
  wait(12100ms)
  expect tab.is_visible("Practice") and count_shown(tab) == []

  tab.press("escape")
  expect tab.is_visible("Dive log · The Wheelhouse · Practice")
  expect tab.texts(css(".summary dd")) == ["0:15", "10.7 m", "16.2 m", "1", "1"]
  expect tab.texts(css("tbody td:nth-child(-n + 3)")) == ["Seabed", "Bumped", "0:13"]
  expect tab.count(css(".last-chance")) == 0

  tab.click("Go on")
  if each(false, true) { tab.click("Restart") } else { tab.press("r") }
  expect figures(tab) == shown and count_shown(tab) == ["2"]
  expect tab.is_visible("Get ready to go on from 0:03.0.")
}

test "taken over at 5 s, she surfaces, and her last chance is from before the takeover" {
  set_time_limit(120s)
  tab = practice_at(5)
  expect becomes_true(20s, () => tab.is_visible("Swept to the surface"))
  expect tab.is_visible("Practice") and tab.is_visible("0:04, at 10.4 m")
}

test "she can't be taken over at the moment when the dive ended" {
  set_time_limit(120s)
  tab = replay_of_surfacing()
  tab.focus("Take over")
  for _ in 0..10 { tab.press("right") }
  tab.press("t")
  expect tab.is_disabled("Take over") and replay_time(tab) == "0:09.9"
  tab.press("left")
  expect tab.is_enabled("Take over")
}

test "leaving the window stops the count, and she waits for a key" {
  tab = practice_at(each(0, 3))
  shown = figures(tab)
  wait(1s)
  tab.hide()
  tab.show()
  wait(3s)
  expect figures(tab) == shown and count_shown(tab) == []
  expect tab.is_visible("Paused. Take a breath to go on.") and tab.is_visible("Practice")
  hold(tab, "space", 500ms)
  expect figures(tab) != shown
}

test "Dive again and the menu start real dives, which R starts from the beginning" {
  tab = practice_at(3)
  tab.press("escape")
  for label in each(["Dive again"].list(), ["Choose a site", "Dive"].list()) { tab.click(label) }
  hold(tab, "space", 1s)
  tab.press("r")
  expect not tab.is_visible("Practice") and count_shown(tab) == [] and figures(tab)[0] == "13.0 m"
}

test "a touch is undone by taking over before it, and the practice's replay has both breaths" {
  set_time_limit(120s)
  tab = start_dive()
  land_on_the_seabed(tab)
  tab.press("escape")
  expect tab.texts(css(".in-sky dd")) == ["9 L"]
  tab.click("Seabed")
  expect replay_time(tab) == "0:07.1"
  expect tab.texts(css("#touches dd, .in-tank dd, .in-sky dd")) == ["0", "371 L", "0 L"]

  tab.press("t")
  tab.key_down("space")
  wait(5s)
  depth = numbers(tab, "#depth dd")[0]
  expect depth < 15.0 and numbers(tab, ".in-tank dd")[0].is_near(362.0, 1.0)

  // She has only just turned, so it takes a moment for her rise to show in the figure.
  wait(600ms)
  expect numbers(tab, "#depth dd")[0] < depth
  tab.press("escape")
  tab.key_up("space")
  expect tab.texts(css(".summary dd"))[3..] == ["2", "0"]

  tab.click("Replay")
  expect replay_time(tab) == "0:00.0"
  breathing = [100, 2000, 2100, 7000, 7100, 10_000].map(ms => {
    tab.type("Timeline", "{ms}")
    held_lamps(tab) == ["Breathe in"]
  })

  expect breathing == [true, true, false, false, true, true]
}

fn all_figures(tab: BrowserTab) -> List<Text> { tab.texts(css(".instruments dd, #hatch")) }

// The guide's hatch starts to lift at about 40.5 s.
test "a replay of the saloon has its hatch as it was, and practice finishes the swing once" {
  set_time_limit(480s)
  tab = start_dive("The Saloon")
  var model = Dive(saloon.site), leader = Guide(), lived = List<(Int, List<Text>)>()
  for ms in [30_000, 40_800, 50_100] {
    follow_guide_on(tab, edit model, edit leader, so_far => so_far.elapsed_ms >= ms)
    lived.push((ms, all_figures(tab)))
  }

  follow_guide_on(tab, edit model, edit leader, _ => false)
  expect tab.count(css(".earned")) == 3
  wait(1s)
  tab.click("Replay")
  for (ms, figures_then) in [lived[2], lived[0], lived[1]] {
    tab.type("Timeline", "{ms}")
    expect all_figures(tab) == figures_then
  }

  expect tab.count(css("#hatch")) == 1
  trapped = numbers(tab, ".in-pockets dd")[0]
  tab.press("t")
  wait(2500ms)
  expect tab.count(css("#hatch")) == 0

  // Eight kilograms of lift at 17.5 m is 22 liters.
  escaped = trapped - numbers(tab, ".in-pockets dd")[0]
  expect 21.0 <= escaped <= 24.0 and numbers(tab, ".air dd").sum() == 650.0
  tab.press("escape")
  tab.click("Choose a site")
  expect tab.texts(css(".stars"))[1] == "★★★"
}

test "a dive that's been left waits for a key" {
  tab = start_dive()
  hold(tab, "space", 1s)
  tab.hide()
  tab.show()
  wait(3s)
  expect tab.is_visible("Paused. Take a breath to go on.")
  expect tab.texts(css("#lift dd")) == ["+1.2 kg"]
  hold(tab, "space", 1s)
  expect numbers(tab, "#lift dd")[0] > 1.5
}

test "starting again mends the wreck and fills the tank" {
  tab = start_dive()
  sink_through_the_fan(tab)
  hold(tab, "space", 1s)
  tab.press("r")
  expect tab.texts(css("#depth dd, #touches dd, .in-tank dd")) == ["13.0 m", "0", "375 L"]
}

fn breathe_by_finger(tab: BrowserTab, time: Duration) {
  tab.finger_down("Breathe in", 20.0, 20.0)
  wait(time)
  tab.finger_up()
}

test "on the smallest phone, either way up, a finger can replay a touch and practice avoiding it" {
  set_time_limit(120s)
  (width, height) = each((320, 568), (568, 320))
  tab = dive_on_a_phone(width, height)
  breathe_by_finger(tab, 2s)
  wait(13s)
  tab.tap("Pause, and read the log")
  depth = tab.bounding_box(css("td", text: "16.2 m"))
  footer = tab.bounding_box(css("footer"))
  expect depth.x + depth.width <= footer.x + footer.width + 0.5
  tab.tap("Seabed")
  expect replay_time(tab) == "0:07.1" and has_controls_apart(tab)

  wait(1s)
  tab.tap("Take over")
  breathe_by_finger(tab, 5s)
  expect numbers(tab, "#depth dd")[0] < 15.0 and numbers(tab, ".in-tank dd")[0].is_near(362.0, 1.0)
  tab.tap("Pause, and read the log")
  expect tab.texts(css(".summary dd"))[3..] == ["2", "0"]
  tab.tap("Replay")
  expect replay_time(tab) == "0:00.0"
}
