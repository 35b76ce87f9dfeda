import ../rules/breath
import ../rules/dive { Dive }
import ../rules/geometry { Rect }
import ../rules/guide { Guide }

fn guided(site: Site) -> Dive {
  var dive = Dive(site), guide = Guide()
  guide.lead(edit dive, 300_000)
  dive
}

test "the guide finishes each site, touching nothing and with half her air left" {
  dive = guided(all[each(0..all.size)])
  expect dive.log.touches == []
  expect dive.ending == :completed
  expect dive.air.tank * 2 > dive.air.total
}

test "full lungs lift her off the bottom of each site" {
  dive = Dive(all[each(0..all.size)])
  for solid in dive.site.solids {
    expect breath.hovering_volume(dive.air, solid.rect.top) < breath.full_lungs - 0.5
  }
}

test "nothing can pin her where she's too light to sink" {
  dive = Dive(all[each(0..all.size)])
  for solid in dive.site.solids { expect solid.rect.top > breath.runaway_depth(dive.air) + 1.0 }
}

test "every hatch can trap enough air to lift it" {
  for pocket in Dive(all[each(0..all.size)]).air.pockets {
    expect pocket.ceiling.capacity() * 1000.0 > F64(pocket.hatch?.grams else 0)
  }
}

test "each site leads to the next, and the last to none" {
  expect all.map(site => after(site)?.name else "")
    == ["The Saloon", "The Hold", "The Winter Garden", ""]
}

// A hatch lets its air go straight up, and never by its spill point.
test "no ceiling spills into the inside of a solid" {
  site = all[each(0..all.size)]
  for pocket in Dive(site).air.pockets {
    if pocket.hatch is not none { continue }
    spill = Rect.around(pocket.ceiling.spill, 0.0, 0.0)
    expect not site.solids.any(solid => solid.rect.overlaps(spill))
  }
}
