import ../rules/air { Air, fill_pocket }
import ../rules/air_account { shares_of }
import ../rules/breath
import ../rules/dive { Dive }
import ../rules/diver { Controls }
import ../rules/fixtures { exhale, hatches_in, inhale, touched }
import ../rules/gas
import ../rules/geometry { Point, Rect }
import ../rules/guide { Guide }
import ../rules/solid { Solid }

fn guided(site: Site) -> Dive {
  var dive = Dive(site), guide = Guide()
  guide.lead(edit dive, 300_000)
  dive
}

test "the guide finishes each site, touching nothing and with half her air left" {
  dive = guided(all[each(0..all.size)])
  expect dive.log.touches == []
  expect dive.ending == :completed
  expect dive.air.tank * 2 > dive.air.total
}

test "the guide's dive in the wheelhouse takes just this time, and leaves the air just here" {
  dive = guided(wheelhouse.site)
  shares = shares_of(dive.air)
  expect (dive.elapsed_ms, dive.air.tank, dive.air.sky) == (38_960, 307_096, 35_195)
  expect (shares[0].liters, shares[3].liters) == (307, 25)
}

test "the guide's dives through the hatches take just this time, air and number of breaths" {
  (site, expected) = each(
    (saloon.site, (68_540, 487_572, 67)),
    (cargo_hold.site, (104_600, 775_481, 110)),
    (winter_garden.site, (68_200, 288_678, 66)),
  )
  dive = guided(site)
  expect (dive.elapsed_ms, dive.air.tank, dive.log.breaths.size) == expected
}

test "full lungs lift her off the bottom of each site" {
  dive = Dive(all[each(0..all.size)])
  for solid in dive.site.solids {
    expect breath.hovering_volume(dive.air, solid.rect.top) < breath.full_lungs - 0.5
  }
}

test "nothing can pin her where she's too light to sink" {
  dive = Dive(all[each(0..all.size)])
  for solid in dive.site.solids { expect solid.rect.top > breath.runaway_depth(dive.air) + 1.0 }
}

test "every hatch can trap enough air to lift it" {
  for pocket in Dive(all[each(0..all.size)]).air.pockets {
    expect pocket.ceiling.capacity() * 1000.0 > F64(pocket.hatch?.grams else 0)
  }
}

test "each site leads to the next, and the last to none" {
  expect all.map(site => after(site)?.name else "")
    == ["The Saloon", "The Hold", "The Winter Garden", ""]
}

// A hatch lets its air go straight up, and never by its spill point.
test "no ceiling spills into the inside of a solid" {
  site = all[each(0..all.size)]
  for pocket in Dive(site).air.pockets {
    if pocket.hatch is not none { continue }
    spill = Rect.around(pocket.ceiling.spills[0], 0.0, 0.0)
    expect not site.solids.any(solid => solid.rect.overlaps(spill))
  }
}

// The page draws a hatch once for each of its pockets, and gives its weight in whole kilograms.
test "each hatch has one pocket, as wide as itself, and weighs whole kilograms" {
  dive = Dive(all[each(0..all.size)])
  for index, solid in dive.site.solids {
    :hatch(grams) = solid.part else continue
    pockets = dive.air.pockets.filter(pocket => pocket.ceiling.solid == index)
    expect pockets.map(pocket => (pocket.ceiling.space.left, pocket.ceiling.space.right))
      == [(solid.rect.left, solid.rect.right)]
    expect grams > 0 and grams % 1000 == 0
  }
}

fn solid_at(point: Point, site: Site) -> Int? {
  site.solids.find_where(solid => solid.rect.overlaps(Rect.around(point, 0.0, 0.0)))
}

// Points all over the lowest ten meters of a site. The odd start keeps them off the solids' edges.
fn open_water(site: Site) -> List<Point> {
  var points = List<Point>()
  for column in 0..(site.width / 0.2).to_int_clamped() {
    for row in 0..7 {
      point = Point(0.013 + 0.2 * F64(column), site.seabed() - 0.713 - 1.5 * F64(row))
      if solid_at(point, site) is none { points.push(point) }
    }
  }

  points
}

// That's the nearest solid above it. If that's a hatch, it starts again from the middle of its top.
fn last_roof_over(point: Point, site: Site) -> Solid? {
  nearest = try site.solids
    .filter(solid => solid.rect.left < point.x < solid.rect.right and solid.rect.bottom < point.y)
    .max_by(solid => solid.rect.bottom)
  if nearest.part is not :hatch(_) { return nearest }
  last_roof_over(Point(nearest.rect.center().x, nearest.rect.top), site)
}

test "a bubble from anywhere stops at the nearest solid above it, and stays unless that's a hatch" {
  site = all[each(0..all.size)]
  points = open_water(site)
  var air = Air(points.size, site.solids)
  air.inhale(points.size)
  for point in points { air.exhale(1, point) }

  // A step is a quarter of a hatch's thickness, so a bubble that went straight through would show.
  hatches = hatches_in(site)
  for _ in 0..1200 {
    air.drift(20)
    for hatch in hatches {
      expect not air.bubbles.any(bubble => hatch.rect.overlaps(Rect.around(bubble.at, 0.0, 0.0)))
    }
  }

  roofs = points.map(point => last_roof_over(point, site))
  expect air.sky == roofs.count(roof => roof is none)
  for index, solid in site.solids {
    pockets = air.pockets.filter(pocket => pocket.ceiling.solid == index)
    expect pockets.sum(pocket => pocket.amount) == roofs.count(roof => roof == solid)
  }
}

test "she starts each site clear of everything" {
  dive = Dive(all[each(0..all.size)])
  surroundings = dive.diver.body().grown(0.3)
  expect not dive.site.solids.any(solid => solid.rect.overlaps(surroundings))
  expect not dive.site.fragiles.any(fragile => fragile.rect().overlaps(surroundings))
}

test "each seabed spans its site, and is shallow enough for the gas law" {
  site = all[each(0..all.size)]
  [seabed] = site.solids.filter(solid => solid.part == :seabed) else panic("expected one")
  expect seabed.rect.left <= 0.0 and seabed.rect.right >= site.width
  expect gas.liters(1000, seabed.rect.top - 0.001) > gas.liters(1000, seabed.rect.top)
}

// The lower hatch's air would go on to lift the upper one, so here that's far heavier.
test "in the hold, she passes through the open hatch and is stopped by the shut one" {
  var site = cargo_hold.site
  site.solids[2].part = :hatch(900_000)
  var dive = Dive(site), guide = Guide()
  while dive.ending is none and dive.air.pockets.all(pocket => not pocket.is_open()) {
    guide.lead(edit dive, 300)
  }

  expect dive.depth() > 30.45
  dive.advance(inhale, 20_000)
  expect dive.depth().is_near(25.92 + 0.25, 0.01)
  expect dive.log.touches.map(touch => touch.thing) == [:solid(2)]
}

// The two bays hold 98 liters down to their beam, and 262 down to the top of the left doorway.
test "air that overfills both bays of the wheelhouse gathers under its ceiling" {
  var air = Air(150_000, wheelhouse.site.solids)
  air.inhale(150_000)
  air.exhale(150_000, Point(25.0, 14.0))
  for _ in 0..500 { air.drift(20) }
  expect air.bubbles.map(bubble => bubble.amount) == []
  expect air.pockets.sum(pocket => pocket.amount) == 150_000
}

test "a whole tankful under any ceiling comes to rest, and none of it goes through a solid" {
  set_time_limit(120s)
  site = all[each(0..all.size)]
  for pocket in Air(0, site.solids).pockets {
    mouth = pocket.ceiling.space.center()
    if solid_at(mouth, site) is not none { continue }
    var air = Air(site.tank, site.solids)
    air.inhale(site.tank)
    for _ in 0..400 {
      air.exhale(site.tank / 100, mouth)
      air.drift(100)
      for solid in air.bubbles.filter_map(bubble => solid_at(bubble.at, site)) {
        expect air.pockets.any(hatch => hatch.ceiling.solid == solid and hatch.is_open())
      }
    }

    expect air.lungs == 0 and air.bubbles.is_empty()
  }
}

// What the log has after one step from a place where she's level, still and facing right.
fn touched_at(site: Site, start: Point) -> List<Text> {
  var dive = Dive(Site { ..site, start })
  dive.advance(exhale, 20)
  touched(dive)
}

test "a sea fan and a tea service stay whole with 30 cm of water between them and her fins" {
  expect touched_at(wheelhouse.site, each(Point(7.75, 14.5), Point(24.65, 14.55))) == []
}

test "a sea fan breaks with her belly in its crown" {
  expect touched_at(wheelhouse.site, Point(6.2, 14.9)) == ["Sea fan"]
}

test "a chandelier breaks when a kick sweeps her fin up among its crystals" {
  var dive = Dive(Site { ..saloon.site, start: Point(7.4, 19.57) })
  dive.advance(exhale, 20)
  expect touched(dive) == []
  dive.advance(Controls { kick: :right }, 20)
  dive.advance(exhale, 420)
  expect touched(dive) == ["Chandelier"]
}

test "in the winter garden, she sinks from the last ring onto the end of the open lid" {
  var dive = Dive(winter_garden.site), guide = Guide()
  while not dive.has_every_photo() { guide.lead(edit dive, 20) }
  dive.advance(Controls { kick: :right }, 20)
  dive.advance(exhale, 7000)
  expect touched(dive) == ["Hatch"]
  expect dive.diver.at.x.is_near(33.6, 0.2) and dive.depth().is_near(4.9, 0.05)
}

// So a dive that surfaced always has a last chance, if only at its start.
test "with nothing pressed from the start, she never surfaces" {
  var dive = Dive(all[each(0..all.size)])
  dive.advance(exhale, 30_000)
  expect dive.ending is none
}

fn pocket_under_hatch(air: Air, grams: Int) -> Int {
  air.pockets.find_where(pocket => pocket.hatch?.grams == grams) else panic("there's no such hatch")
}

test "10 liters under a hatch are 8 after 10 s, at any depth and any frame rate" {
  (site, grams) = each((saloon.site, 8000), (winter_garden.site, 10_000))
  frame_ms = each(1, 7, 100)
  var air = Air(10_000, site.solids)
  hatch = pocket_under_hatch(air, grams)
  fill_pocket(edit air, hatch, 10_000)
  for done in 0..10_000 by frame_ms { air.drift(min(frame_ms, 10_000 - done)) }
  expect air.pockets[hatch].amount == 8000
}

test "the hold's lower hatch leaks to the upper one, which leaks as fast, and both stay shut" {
  frame_ms = each(1, 7, 20, 100)
  var air = Air(20_000, cargo_hold.site.solids), most_above = 0
  (lower, upper) = (pocket_under_hatch(air, 9000), pocket_under_hatch(air, 15_000))
  fill_pocket(edit air, lower, 20_000)
  for done in 0..30_000 by frame_ms {
    air.drift(min(frame_ms, 30_000 - done))
    most_above = max(most_above, air.pockets[upper].amount)
  }

  expect air.pockets[lower].amount == 14_000 and 0 < most_above < 500
  expect air.pockets.all(pocket => pocket.swing() == 0) and air.sky > 1000
}
