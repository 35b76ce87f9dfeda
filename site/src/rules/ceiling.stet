// Finds the places where air can collect, from the shape of the wreck.
import ./geometry { Point, Rect }
import ./solid { Solid }

// The world is a thin slice, in which a square meter of the picture holds this many liters.
pub const liters_per_square_meter = 15.0

// Rust holds a film of air this thick, even where a ceiling ends in open water.
const film = 0.04

// Spilled air starts this far from the edge that it went round, so that it isn't caught again.
const clearance = 0.1

// A stretch of the underside of one solid, which is given by its position in the site's list. Air
// can fill `space`, and any more gets past an end to one of the `spills`, the shallower first.
pub data Ceiling { solid: Int, space: Rect, spills: List<Point> }

pub fn Ceiling.liters_down_to(self, depth: F64) -> F64 {
  @space.width() * (depth - @space.top) * liters_per_square_meter
}

pub fn Ceiling.capacity(self) -> F64 { @liters_down_to(@space.bottom) }

// Whether a ceiling is at the depth of the underside of the solid that it names.
pub spec fn is_an_underside(ceiling: Ceiling, solids: [Solid]) -> Bool {
  roof = solids.get(ceiling.solid) else return false
  identical(ceiling.space.top, roof.rect.bottom)
}

pub fn ceilings_of(solids: [Solid]) -> List<Ceiling> {
  claim every ceiling in result { is_an_underside(ceiling, solids) }

  var ceilings = List<Ceiling>()
  for index in 0..solids.size { ceilings.append(ceilings_under(index, solids)) }
  ceilings
}

// Whatever hangs from a solid's underside divides it into bays.
fn ceilings_under(index: Int, solids: [Solid]) -> List<Ceiling> {
  claim every ceiling in result { is_an_underside(ceiling, solids) }

  roof = solids[index].rect
  lips = solids.map(solid => solid.rect).filter(rect => hangs_from(rect, roof))

  var bays = List<Ceiling>()
  var left = End { x: roof.left, spill: Point(roof.left - clearance, roof.bottom + film) }
  for lip in lips.sorted_by(rect => rect.left) {
    right = End { x: lip.left, spill: Point(lip.right + clearance, lip.bottom) }
    bays.push(bay(index, roof.bottom, left, right))
    left = End { x: lip.right, spill: Point(lip.left - clearance, lip.bottom) }
  }

  open_end = End { x: roof.right, spill: Point(roof.right + clearance, roof.bottom + film) }
  bays.push(bay(index, roof.bottom, left, open_end))
  bays.filter(ceiling => ceiling.space.width() > 0.0)
}

fn hangs_from(lip: Rect, roof: Rect) -> Bool {
  lip.top <= roof.bottom < lip.bottom and lip.left <= roof.right and roof.left <= lip.right
}

// One end of a bay, and where air that got past it would go.
type End { x: F64, spill: Point }

fn bay(solid: Int, top: F64, left: End, right: End) -> Ceiling {
  spills: List<Point> = if left.spill.y < right.spill.y {
    [left.spill, right.spill]
  } else {
    [right.spill, left.spill]
  }

  Ceiling { solid, space: Rect { left: left.x, right: right.x, top, bottom: spills[0].y }, spills }
}
