import test_tabs { BrowserTab, css, wait }
import ../paint/loose_air { bright_rows_over_hatch }
import ../paint/screen { View }
import ../playing { count_shown, dive_on_a_phone, follow_guide, numbers, open_replay, start_dive }
import ../rules/dive { Dive }
import ../rules/fixtures { exhale }
import ../rules/geometry { Point }
import ../sites/saloon

with test_tabs

test "under a hatch, the page shows the lift of the air that's trapped there" {
  set_time_limit(240s)
  tab = start_dive("The Saloon")
  expect tab.count(css("#hatch")) == 0
  dive = follow_guide(tab, saloon.site, dive => (dive.hatch_overhead()?.amount else 0) > 12_000)
  trapped = dive.hatch_overhead()?.amount else panic("she should be under the hatch")

  // The hatch's underside is at 17.52 m, where the pressure is 2.752 atmospheres.
  expect tab.texts(css("#hatch")) == ["{trapped / 2752}.{trapped * 10 / 2752 % 10} of 8 kg"]
  expect tab.is_visible("The hatch leaks. Keep breathing here, until it lifts.")
  expect tab.texts(css("#photos dd")) == ["2 of 3"]
  in_pockets = F64(dive.air.pockets.sum(pocket => pocket.amount)) / 1000.0
  expect numbers(tab, ".in-pockets dd")[0].is_near(in_pockets, 1.0)

  // Those 4.4 liters make a white layer 10 cm thick.
  view = View(tab, dive)
  expect view.color_at(tab, Point(28.8, 17.56)).r > 190
  expect view.color_at(tab, Point(28.8, 17.68)).r < 110
}

// Lets the page and its model go on to a time, with nothing pressed. A tiny window is quick to
// paint.
fn idle_until(tab: BrowserTab, edit dive: Dive, ms: Int) {
  tab.resize(100, 100)
  wait(Duration.from_ms(ms - dive.elapsed_ms - 100))
  tab.resize(320, 568)
  wait(100ms)
  dive.advance(exhale, ms - dive.elapsed_ms)
}

fn readings(tab: BrowserTab) -> List<Text> {
  tab.texts(css("#hatch")) + tab.texts(css(".in-tank dd, .in-pockets dd"))
}

// The lifts are 3.50, 2.78 and 2.05 kg, and the gauge rounds down.
test "left alone, the saloon's hatch leaks until it's empty, and a replay and practice agree" {
  set_time_limit(480s)
  tab = dive_on_a_phone(320, 568, site: "The Saloon")
  var dive = follow_guide(tab, saloon.site, so_far => so_far.elapsed_ms >= 32_000)
  leaking: List<(Int, List<Text>)> = [
    (45_000, ["3.5 of 8 kg", "545 L", "76 L"]),
    (55_000, ["2.7 of 8 kg", "545 L", "74 L"]),
    (65_000, ["2.0 of 8 kg", "545 L", "72 L"]),
  ]

  for (ms, expected) in leaking {
    idle_until(tab, edit dive, ms)
    expect readings(tab) == expected and bright_rows_over_hatch(tab, dive, 29.7) >= 15
    expect tab.is_visible("The hatch leaks. Keep breathing here, until it lifts.")
  }

  for ms in [120_000, 140_000] {
    idle_until(tab, edit dive, ms)

    // The pockets have 66.48 L, which is rounded up so that the five figures make 650.
    expect readings(tab) == ["0.0 of 8 kg", "545 L", "67 L"]
    expect tab.texts(css(".in-bubbles dd, .in-sky dd")) == ["0 L", "12 L"]
    expect bright_rows_over_hatch(tab, dive, 29.7) == 0
  }

  open_replay(tab, by_finger: true)
  for (ms, expected) in [leaking[2], leaking[0], leaking[1]] {
    tab.type("Timeline", "{ms}")
    expect readings(tab) == expected
  }

  tab.tap("Take over")
  wait(1900ms)
  expect count_shown(tab) == ["1"] and readings(tab) == leaking[1].1
  wait(10100ms)
  expect readings(tab) == leaking[2].1
}
