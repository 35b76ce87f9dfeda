import ../rules/dive_site { Fragile, Scenery, Sight, Site }
import ../rules/geometry { Point, Rect }
import ../rules/solid { Solid }
import ./fittings { funnel, mast, railing }

const turtle = Sight { subject: :turtle, at: Point(10.6, 12.3), ring: Point(8.2, 12.6) }
const bell = Sight { subject: :bell, at: Point(18.3, 14.2), ring: Point(16.4, 14.1) }
const wheel = Sight { subject: :wheel, at: Point(28.2, 14.5), ring: Point(26.2, 14.2) }

pub const site = Site {
  name: "The Wheelhouse",
  blurb: "Open sand, and one room to pass through. Find your rhythm here.",
  width: 40.0,
  tank: 400_000,
  start: Point(3.5, 13.0),
  finish: Point(36.5, 12.6),
  solids: [
    Solid(:seabed, (0.0, 40.0), (16.5, 18.0)),
    Solid(:deck, (20.4, 32.6), (11.4, 11.7)),
    Solid(:deck, (20.6, 32.4), (15.9, 16.5)),
    Solid(:bulkhead, (21.0, 21.35), (11.7, 12.5)),
    Solid(:bulkhead, (21.0, 21.35), (15.2, 15.9)),
    Solid(:beam, (26.4, 26.65), (11.7, 12.0)),
    Solid(:bulkhead, (31.65, 32.0), (11.7, 12.6)),
    Solid(:bulkhead, (31.65, 32.0), (14.9, 15.9)),
  ],
  fragiles: [
    Fragile(:sponges, 1.6, 16.5),
    Fragile(:sea_fan, 6.2, 16.5),
    Fragile(:vase, 9.6, 16.5),
    Fragile(:sea_fan, 12.6, 16.5),
    Fragile(:sponges, 14.0, 16.5),
    Fragile(:lantern, 23.6, 11.7),
    Fragile(:lantern, 29.4, 11.7),
    Fragile(:tea_table, 23.2, 15.9),
    Fragile(:vase, 30.6, 15.9),
    Fragile(:sea_fan, 22.2, 11.4),
    Fragile(:sponges, 31.2, 11.4),
    Fragile(:sea_fan, 34.2, 16.5),
  ],
  sights: [turtle, bell, wheel],
  scenery: Scenery {
    hull: funnel(26.0, 11.4) + "M-1 16.5 Q-1.6 13 0.4 10.6 Q-0.9 13.4 -0.4 16.5 Z",
    rigging: railing(20.6, 32.4, 11.4)
      + mast(30.0, 11.4)
      + "M19.6 16.5 V13.6 Q19.6 12.7 18.3 12.8 V13.7",
    rooms: [Rect { left: 21.0, right: 32.0, top: 11.7, bottom: 15.9 }],
  },
  route: [turtle.ring, bell.ring, Point(23.0, 13.6), wheel.ring, Point(33.2, 13.7)],
}
