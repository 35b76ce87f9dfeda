// A small site for the tests of the rules, in which she starts at 10 m over a seabed at 14 m.
import ./dive_site { Sight, Site }
import ./diver { Controls }
import ./geometry { Point }
import ./solid { Solid }

pub const inhale = Controls { is_inhaling: true }
pub const exhale = Controls {}

pub const sandy_bottom = Site {
  width: 30.0,
  tank: 500_000,
  start: Point(5.0, 10.0),
  line: Point(25.0, 10.0),
  solids: [Solid(:seabed, (0.0, 30.0), (14.0, 15.0))],
  sights: [turtle_by(Point(15.0, 10.0))],
}

pub fn turtle_by(ring: Point) -> Sight {
  Sight { subject: :turtle, at: ring - Point(2.0, 0.0), ring }
}
