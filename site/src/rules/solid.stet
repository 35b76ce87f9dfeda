// The parts of a wreck that neither a diver nor a bubble can pass through.
import ./geometry { Rect }

pub table Part       | label: Str {
  seabed             | "Seabed"
  deck               | "Deck"
  bulkhead           | "Bulkhead"
  beam               | "Beam"
  crate              | "Crate"
  hatch(grams: Size) | "Hatch"
}

pub data Solid { part: Part, rect: Rect }

// Each pair is where the solid starts and ends.
pub fn Solid.new(part: Part, across: (F64, F64), down: (F64, F64)) -> Solid {
  Solid { part, rect: Rect { left: across.0, right: across.1, top: down.0, bottom: down.1 } }
}

// A hatch's lid turns this many radians, on a hinge at its top right corner.
pub const open_angle = 3.1

// Where a hatch's lid lies once it's open. It slopes a little, and this box is level with it two
// thirds of the way along.
pub fn Solid.open_lid(self) -> Rect {
  bottom = @rect.top - @rect.width() * open_angle.sin() * 2.0 / 3.0
  Rect {
    left: @rect.right,
    right: @rect.right + @rect.width(),
    top: bottom - @rect.height(),
    bottom,
  }
}
