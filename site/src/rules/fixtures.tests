// What the tests of the rules share.
import ./dive { Dive }
import ./dive_site { Sight, Site }
import ./diver { Controls }
import ./geometry { Point }
import ./pocket { Pocket }
import ./solid { Solid }

pub const inhale = Controls { is_inhaling: true }
pub const exhale = Controls {}

// A small site, in which she starts at 10 m over a seabed at 14 m.
pub const sandy_bottom = Site {
  width: 30.0,
  tank: 500_000,
  start: Point(5.0, 10.0),
  finish: Point(25.0, 10.0),
  solids: [Solid(:seabed, (0.0, 30.0), (14.0, 15.0))],
  sights: [turtle_by(Point(15.0, 10.0))],
}

pub fn turtle_by(ring: Point) -> Sight {
  Sight { subject: :turtle, at: ring - Point(2.0, 0.0), ring }
}

pub fn touched(dive: Dive) -> List<Text> {
  dive.log.touches.map(touch => dive.label_of(touch.thing))
}

// The first of the site's hatches.
pub fn hatch_of(dive: Dive) -> Pocket {
  dive.air.pockets.first_where(pocket => pocket.hatch is not none) else panic("there's no hatch")
}

pub fn hatches_in(site: Site) -> List<Solid> {
  site.solids.filter(solid => solid.part is :hatch(_))
}
