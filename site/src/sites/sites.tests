import ../rules/breath
import ../rules/dive { Dive }
import ../rules/guide { Guide }

fn guided(site: Site) -> Dive {
  var dive = Dive(site), guide = Guide()
  guide.lead(edit dive, 300_000)
  dive
}

test "the guide finishes each site, touching nothing and with half her air left" {
  dive = guided(all[each(0..all.size)])
  expect dive.log.touches == []
  expect dive.ending == :completed
  expect dive.air.tank * 2 > dive.air.total
}

test "full lungs lift her off the bottom of each site" {
  dive = Dive(all[each(0..all.size)])
  for solid in dive.site.solids {
    expect breath.hovering_volume(dive.air, solid.rect.top) < breath.full_lungs - 0.5
  }
}
