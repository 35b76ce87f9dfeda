import ../rules/dive_site { Fragile, Scenery, Sight, Site }
import ../rules/geometry { Point, Rect }
import ../rules/solid { Solid }
import ./fittings { mast, railing }

const octopus = Sight { subject: :octopus, at: Point(22.9, 33.3), ring: Point(20.9, 33.2) }
const motorcar = Sight { subject: :motorcar, at: Point(17.2, 29.3), ring: Point(19.8, 28.4) }
const ray = Sight { subject: :ray, at: Point(37.8, 24.4), ring: Point(35.4, 24.3) }

const bow = "M3 24.6 Q6 25.7 10 25.8 V35.2 Q6.4 34.6 5.8 30.5 Q5.2 27 3 24.6 Z "
const anchor_chain = "M4.8 26.8 Q4.4 33.5 0.4 35.2 "

pub const site = Site {
  name: "The Hold",
  blurb: "Deep water is calm, but each breath costs dearly. One hatch feeds the next.",
  width: 44.0,
  tank: 1_100_000,
  start: Point(2.6, 30.2),
  finish: Point(40.6, 27.0),
  solids: [
    Solid(:seabed, (0.0, 44.0), (35.2, 37.0)),
    Solid(:deck, (9.0, 30.4), (25.8, 26.3)),
    Solid(:hatch(15_000), (30.4, 33.4), (25.8, 25.92)),
    Solid(:deck, (33.4, 37.0), (25.8, 26.3)),
    Solid(:deck, (10.0, 30.4), (30.0, 30.45)),
    Solid(:hatch(9000), (30.4, 33.4), (30.0, 30.12)),
    Solid(:deck, (33.4, 36.6), (30.0, 30.45)),
    Solid(:deck, (10.0, 37.0), (34.6, 35.2)),
    Solid(:bulkhead, (9.6, 10.0), (26.3, 31.3)),
    Solid(:bulkhead, (9.6, 10.0), (33.3, 35.2)),
    Solid(:bulkhead, (36.6, 37.0), (26.3, 34.6)),
    Solid(:beam, (19.6, 19.9), (30.45, 31.6)),
    Solid(:beam, (29.6, 29.85), (30.45, 30.8)),
    Solid(:beam, (23.4, 23.7), (26.3, 27.0)),
    Solid(:beam, (29.6, 29.85), (26.3, 26.65)),
    Solid(:crate, (13.6, 14.9), (33.4, 34.6)),
    Solid(:crate, (14.9, 16.7), (32.8, 34.6)),
    Solid(:crate, (25.6, 27.2), (33.5, 34.6)),
    Solid(:crate, (27.2, 28.2), (33.8, 34.6)),
    Solid(:crate, (11.0, 13.0), (28.4, 30.0)),
  ],
  fragiles: [
    Fragile(:sponges, 3.4, 35.2),
    Fragile(:sea_fan, 7.6, 35.2),
    Fragile(:lantern, 12.4, 30.45),
    Fragile(:vase, 12.6, 34.6),
    Fragile(:vase, 17.4, 34.6),
    Fragile(:vase, 26.0, 33.5),
    Fragile(:vase, 26.8, 33.5),
    Fragile(:vase, 27.7, 33.8),
    Fragile(:sponges, 32.0, 34.6),
    Fragile(:vase, 26.6, 30.0),
    Fragile(:tea_table, 24.6, 30.0),
    Fragile(:lantern, 18.4, 26.3),
    Fragile(:sea_fan, 28.6, 25.8),
  ],
  sights: [octopus, motorcar, ray],
  scenery: Scenery {
    hull: bow,
    rigging: anchor_chain + railing(9.0, 29.0, 25.8) + mast(15.0, 25.8) + mast(26.0, 25.8),
    rooms: [
      Rect { left: 9.6, right: 37.0, top: 25.9, bottom: 30.0 },
      Rect { left: 9.6, right: 37.0, top: 30.0, bottom: 34.6 },
    ],
  },
  route: [
    Point(6.6, 32.2),
    Point(12.6, 32.2),
    Point(17.4, 32.1),
    Point(19.0, 32.6),
    octopus.ring,
    Point(23.4, 31.5),
    Point(31.9, 31.6),
    Point(31.9, 28.0),
    Point(22.4, 27.9),
    motorcar.ring,
    Point(22.0, 27.9),
    Point(31.9, 27.7),
    Point(31.9, 24.5),
    ray.ring,
    Point(39.2, 24.6),
  ],
}
