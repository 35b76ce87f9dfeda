import ../rules/dive_site { Fragile, Scenery, Sight, Site }
import ../rules/geometry { Point, Rect }
import ../rules/solid { Solid }
import ./fittings { funnel, mast, railing }

const gramophone = Sight { subject: :gramophone, at: Point(14.2, 21.0), ring: Point(12.2, 20.8) }
const clock = Sight { subject: :clock, at: Point(26.9, 21.0), ring: Point(25.0, 20.5) }
const seahorse = Sight { subject: :seahorse, at: Point(23.6, 15.6), ring: Point(25.5, 15.7) }

const stern = "M34 17.4 H36.6 Q36.6 19.8 34.5 20.2 H35.6 Q36.4 21.4 35.4 22.8 H34 Z "

pub const site = Site {
  name: "The Saloon",
  blurb: "Crystal above, china and silt below. The only way out is a hatch.",
  width: 42.0,
  tank: 650_000,
  start: Point(2.6, 20.0),
  finish: Point(38.8, 16.2),
  solids: [
    Solid(:seabed, (-30.0, 42.0), (22.8, 24.0)),
    Solid(:deck, (-30.0, 28.2), (17.4, 17.85)),
    Solid(:hatch(8000), (28.2, 31.2), (17.4, 17.52)),
    Solid(:deck, (31.2, 36.6), (17.4, 17.85)),
    Solid(:deck, (-30.0, 34.0), (22.2, 22.8)),
    Solid(:bulkhead, (0.0, 0.4), (17.85, 22.2)),
    Solid(:beam, (9.2, 9.45), (17.85, 18.15)),
    Solid(:beam, (14.6, 14.85), (17.85, 18.15)),
    Solid(:bulkhead, (20.4, 20.8), (17.85, 19.2)),
    Solid(:bulkhead, (20.4, 20.8), (21.2, 22.2)),
    Solid(:beam, (27.5, 27.75), (17.85, 18.15)),
    Solid(:bulkhead, (33.6, 34.0), (17.85, 22.2)),
  ],
  fragiles: [
    Fragile(:chandelier, 6.7, 17.85),
    Fragile(:chandelier, 12.1, 17.85),
    Fragile(:chandelier, 17.5, 17.85),
    Fragile(:tea_table, 5.6, 22.2),
    Fragile(:tea_table, 8.8, 22.2),
    Fragile(:tea_table, 17.2, 22.2),
    Fragile(:vase, 19.5, 22.2),
    Fragile(:vase, 21.8, 22.2),
    Fragile(:lantern, 23.0, 17.85),
    Fragile(:tea_table, 29.8, 22.2),
    Fragile(:vase, 32.6, 22.2),
    Fragile(:sea_fan, 22.6, 17.4),
    Fragile(:sponges, 20.9, 17.4),
    Fragile(:sea_fan, 4.0, 17.4),
    Fragile(:sponges, 35.4, 17.4),
  ],
  sights: [gramophone, clock, seahorse],
  scenery: Scenery {
    hull: stern + funnel(9.0, 17.4) + funnel(16.0, 17.4),
    rigging: railing(-30.0, 27.0, 17.4) + railing(32.5, 36.5, 17.4) + mast(34.0, 17.4),
    rooms: [
      Rect { left: -30.0, right: 0.0, top: 17.85, bottom: 22.2 },
      Rect { left: 0.0, right: 34.0, top: 17.5, bottom: 22.2 },
    ],
  },
  route: [
    Point(10.8, 20.1),
    gramophone.ring,
    Point(13.8, 20.1),
    Point(23.0, 20.2),
    clock.ring,
    Point(29.6, 19.2),
    Point(29.7, 16.0),
    seahorse.ring,
    Point(37.2, 15.2),
  ],
}
