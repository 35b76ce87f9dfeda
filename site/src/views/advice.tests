import test_tabs { css }
import ../paint/camera
import ../playing { follow_guide, numbers, start_dive }
import ../sites/saloon

with test_tabs

test "under a hatch, the page shows the lift of the air that's trapped there" {
  set_time_limit(240s)
  tab = start_dive("The Saloon")
  expect tab.count(css("#hatch")) == 0
  dive = follow_guide(tab, saloon.site, dive => (dive.hatch_overhead()?.amount else 0) > 12_000)
  trapped = dive.hatch_overhead()?.amount else panic("she should be under the hatch")

  // The hatch's underside is at 17.52 m, where the pressure is 2.752 atmospheres.
  expect tab.texts(css("#hatch")) == ["{trapped / 2752}.{trapped * 10 / 2752 % 10} of 8 kg"]
  expect tab.is_visible("Keep breathing here, until her bubbles outlift the hatch.")
  expect tab.texts(css("#photos dd")) == ["2 of 3"]
  in_pockets = F64(dive.air.pockets.sum(pocket => pocket.amount)) / 1000.0
  expect numbers(tab, ".in-pockets dd")[0].is_near(in_pockets, 1.0)

  // Those 4.4 liters make a white layer 10 cm thick, and the window has 50 pixels to a meter.
  seen = camera.view_of(dive.site, dive.diver.at, 1.6)
  x = (28.8 - seen.left) * 50.0
  expect tab.color_at(css("#sea"), x, (17.56 - seen.top) * 50.0).r > 190
  expect tab.color_at(css("#sea"), x, (17.68 - seen.top) * 50.0).r < 110
}
