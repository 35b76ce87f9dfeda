import ../rules/dive_site { Fragile, Scenery, Sight, Site }
import ../rules/geometry { Point }
import ../rules/solid { Solid }
import ./fittings { arcade, dome }

const pufferfish = Sight { subject: :pufferfish, at: Point(15.4, 7.3), ring: Point(13.6, 7.3) }
const harp = Sight { subject: :harp, at: Point(23.6, 9.2), ring: Point(21.6, 8.7) }
const jellyfish = Sight { subject: :jellyfish, at: Point(35.0, 3.6), ring: Point(33.0, 3.8) }

pub const site = Site {
  name: "The Winter Garden",
  blurb: "Bright, shallow and unforgiving. Air swells fastest just under the surface.",
  width: 41.0,
  tank: 380_000,
  start: Point(2.8, 6.5),
  finish: Point(37.8, 6.4),
  solids: [
    Solid(:seabed, (0.0, 41.0), (10.6, 12.0)),
    Solid(:deck, (7.4, 27.4), (5.4, 5.85)),
    Solid(:hatch(10_000), (27.4, 30.4), (5.4, 5.52)),
    Solid(:deck, (30.4, 32.6), (5.4, 5.85)),
    Solid(:deck, (7.4, 32.6), (10.0, 10.6)),
    Solid(:bulkhead, (7.7, 8.0), (5.85, 6.7)),
    Solid(:bulkhead, (7.7, 8.0), (8.9, 10.0)),
    Solid(:beam, (15.9, 16.15), (5.85, 6.2)),
    Solid(:beam, (25.9, 26.15), (5.85, 6.2)),
    Solid(:bulkhead, (32.0, 32.3), (5.85, 10.0)),
  ],
  fragiles: [
    Fragile(:sea_fan, 1.8, 10.6),
    Fragile(:sponges, 3.4, 10.6),
    Fragile(:sea_fan, 5.6, 10.6),
    Fragile(:sea_fan, 10.6, 10.0),
    Fragile(:tea_table, 13.2, 10.0),
    Fragile(:sponges, 15.0, 10.0),
    Fragile(:chandelier, 19.0, 5.85),
    Fragile(:vase, 18.2, 10.0),
    Fragile(:lantern, 22.0, 5.85),
    Fragile(:sea_fan, 26.2, 10.0),
    Fragile(:tea_table, 28.8, 10.0),
    Fragile(:sponges, 31.0, 10.0),
    Fragile(:sea_fan, 9.4, 5.4),
    Fragile(:sponges, 13.2, 5.4),
    Fragile(:sea_fan, 25.4, 5.4),
    Fragile(:sea_fan, 35.0, 10.6),
  ],
  sights: [pufferfish, harp, jellyfish],
  scenery: Scenery { rigging: arcade(8.0, 12, 5.85, 10.0) + dome(19.0, 5.4) },
  route: [
    Point(5.4, 7.6),
    Point(11.0, 7.3),
    pufferfish.ring,
    Point(16.6, 8.0),
    Point(20.0, 8.1),
    harp.ring,
    Point(23.6, 7.6),
    Point(28.9, 7.1),
    Point(28.9, 4.3),
    jellyfish.ring,
    Point(34.6, 4.2),
  ],
}
