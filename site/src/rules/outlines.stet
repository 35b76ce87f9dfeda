// Whether she's touching a fragile thing. Each outline follows a sketch in paint/, in that sketch's
// centimeters, and bridges its small gaps. The picture's sway uses most of the 10 cm that a
// touch may be out by, so an outline has to follow closely. paint/fragiles.tests checks that.
import ./dive_site { Fragile, FragileKind }
import ./diver { Diver }
import ./geometry { Axes }
import ./polygon { Polygon }
import ./pose { Pose }

// This has her tank, head, arm and camera, but not her hair.
const trunk = Polygon([
  (-6, -8), (0, -12), (0, -20), (5, -25), (32, -26), (42, -24), (52, -19), (66, -17), (76, -14),
  (79, -9), (77, 3), (86, 10), (86, 21), (54, 21), (47, 13), (34, 14), (20, 11), (8, 12), (-6, 8),
])

const thigh = Polygon([(2, -7), (-32, -7), (-36, 0), (-32, 7), (2, 7)])
const shin = Polygon([(2, -5), (-29, -5), (-29, 5), (2, 5)])
const fin = Polygon([(2, -5), (-16, -6), (-35, -9), (-33, 0), (-35, 7), (-16, 5), (2, 5)])

const sea_fan = Polygon([
  (2, 2), (2, -18), (8, -27), (29, -38), (50, -55), (65, -74), (71, -90), (78, -97), (80, -107),
  (80, -120), (71, -141), (51, -162), (43, -167), (24, -177), (0, -180), (-24, -177), (-43, -167),
  (-58, -153), (-68, -136), (-73, -116), (-73, -96), (-65, -74), (-50, -55), (-29, -38), (-8, -27),
  (-2, -18), (-2, 2),
])

const sponges = Polygon([
  (15, 0), (28, -22), (36, -55), (38, -94), (31, -101), (15, -105), (11, -123), (1, -129),
  (-9, -123), (-15, -92), (-31, -87), (-38, -80), (-37, -55), (-28, -23), (-13, 0),
])

const tea_table = Polygon([
  (0, -9), (38, 0), (38, -6), (15, -14), (4, -28), (4, -62), (12, -70), (63, -70), (65, -76),
  (58, -81), (57, -93), (38, -95), (30, -106), (13, -106), (0, -115), (-11, -106), (-22, -101),
  (-32, -94), (-56, -93), (-57, -81), (-65, -76), (-63, -70), (-12, -70), (-4, -62), (-4, -28),
  (-15, -14), (-38, -6), (-38, 0),
])

const vase =
  Polygon.mirrored([(16, -110), (11, -98), (13, -83), (23, -71), (27, -55), (23, -32), (14, 0)])

const lantern = Polygon.mirrored([(1, -1), (1, 34), (14, 58), (17, 74), (14, 88), (15, 100)])

const chandelier = Polygon.mirrored([
  (2, -2), (3, 15), (13, 35), (26, 43), (40, 49), (55, 45), (57, 50), (54, 90), (57, 110),
  (52, 118), (42, 122), (34, 131), (24, 130), (9, 134), (0, 144),
])

table outline_of(kind: FragileKind) -> Polygon {
  :sea_fan    => sea_fan
  :sponges    => sponges
  :tea_table  => tea_table
  :vase       => vase
  :lantern    => lantern
  :chandelier => chandelier
}

fn parts_of(pose: Pose) -> List<Polygon> {
  var parts: List<Polygon> = [trunk.placed(pose.trunk)]
  for leg in [pose.far_leg, pose.near_leg] {
    parts.extend([thigh.placed(leg.thigh), shin.placed(leg.shin), fin.placed(leg.fin)])
  }

  parts
}

// However she lies, her outline can't meet a thing's if their boxes are this many meters apart.
const out_of_reach = 1.0

pub fn is_brushing(diver: Diver, fragile: Fragile) -> Bool {
  if not diver.body().grown(out_of_reach).overlaps(fragile.rect()) { return false }
  outline = outline_of(fragile.kind).placed(Axes { origin: fragile.base })
  parts_of(Pose(diver)).any(part => part.overlaps(outline))
}
