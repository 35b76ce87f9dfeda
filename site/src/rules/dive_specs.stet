// The terms that dive.stet's claims use. None of this runs. Keep it apart from the code that it
// judges, however alike they look, so that one slip can't change both.
import ./air { Air }
import ./dive { Dive }
import ./dive_log { Thing, Touch, mentions }
import ./dive_site { Site }
import ./diver { is_in_contact, reaches_into }
import ./geometry { Point, Rect }
import ./outlines { is_brushing }
import ./pocket { full_swing, is_same_pocket_later }
import ./solid { Solid }

// Whether the solid at this position in the site's list is a hatch that has swung all the way.
pub spec fn has_opened(air: Air, solid: Int) -> Bool {
  any pocket in air.pockets {
    pocket.ceiling.solid == solid and pocket.swing() >= full_swing
  }
}

// Whether it's a hatch that has swung for half a second, and so has left its hatchway.
pub spec fn has_cleared(air: Air, solid: Int) -> Bool {
  any pocket in air.pockets { pocket.ceiling.solid == solid and pocket.swing() >= 500 }
}

// No hatch has swung back, or swung for more than `ms` milliseconds.
pub spec fn hatches_only_rise(before: Air, after: Air, ms: Int) -> Bool {
  after.pockets.size == before.pockets.size and every i, pocket in before.pockets {
    is_same_pocket_later(pocket, after.pockets[i])
      and after.pockets[i].swing() <= pocket.swing() + ms
  }
}

// Whether a move ends clear of every open lid, apart from one that it began in.
pub spec fn keeps_off_lids(solids: [Solid], air: Air, from: Point, to: Point) -> Bool {
  every index, solid in solids {
    if has_opened(air, index) and reaches_into(to, solid.open_lid()) {
      reaches_into(from, solid.open_lid())
    }
  }
}

// Whether a move may be refused. It has to go past an end of the site, or into a solid that's still
// in its place, or into an open lid that she wasn't in already.
pub spec fn is_barred(site: Site, air: Air, from: Point, to: Point) -> Bool {
  to.x - 0.85 < 0.0 or site.width < to.x + 0.85 or any index, solid in site.solids {
    if has_opened(air, index) {
      reaches_into(to, solid.open_lid()) and not reaches_into(from, solid.open_lid())
    } else {
      reaches_into(to, solid.rect) and not has_cleared(air, index)
    }
  }
}

// Whether the log has every solid, open lid and fragile thing that she's touching.
pub spec fn has_logged_contacts(dive: Dive) -> Bool {
  has_solids = every index, solid in dive.site.solids {
    if is_in_contact(dive.diver, solid.rect) and not has_cleared(dive.air, index) {
      mentions(dive.log.touches, :solid(index))
    }
  }

  has_lids = every index, solid in dive.site.solids {
    if is_in_contact(dive.diver, solid.open_lid()) and has_opened(dive.air, index) {
      mentions(dive.log.touches, :lid(index))
    }
  }

  has_solids and has_lids and every index, fragile in dive.site.fragiles {
    if is_brushing(dive.diver, fragile) { mentions(dive.log.touches, :fragile(index)) }
  }
}

// Where a thing stops her, unless it's fragile or isn't there.
pub spec fn place_of(dive: Dive, thing: Thing) -> Rect? {
  match thing {
    :solid(index) if has_cleared(dive.air, index) => none
    :solid(index) => dive.site.solids.get(index)?.rect
    :lid(index) if has_opened(dive.air, index) => dive.site.solids.get(index)?.open_lid()
    :lid(_) | :fragile(_) => none
  }
}

// Whether a list has every solid that's in its place and every open lid, and nothing else.
pub spec fn is_all_there_is(dive: Dive, things: [(Thing, Rect)]) -> Bool {
  has_solids = every index, solid in dive.site.solids {
    has_cleared(dive.air, index) or any listed in things {
      listed.0 == :solid(index) and identical(listed.1, solid.rect)
    }
  }

  has_lids = every index, solid in dive.site.solids {
    if has_opened(dive.air, index) {
      any listed in things {
        listed.0 == :lid(index) and identical(listed.1, solid.open_lid())
      }
    }
  }

  has_solids
    and has_lids
    and every listed in things { identical(place_of(dive, listed.0), some(listed.1)) }
}

// Whether a touch names something that she's touching now, and gives this time and her place.
pub spec fn is_happening(dive: Dive, touch: Touch) -> Bool {
  is_touched = if touch.thing is :fragile(index) {
    dive.site.fragiles.get(index) is some(fragile) and is_brushing(dive.diver, fragile)
  } else {
    place_of(dive, touch.thing) is some(rect) and is_in_contact(dive.diver, rect)
  }

  is_touched and touch.ms == dive.elapsed_ms and identical(touch.at, dive.diver.at)
}
