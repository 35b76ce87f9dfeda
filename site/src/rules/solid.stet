// The parts of a wreck that neither a diver nor a bubble can pass through.
import ./geometry { Rect }

pub table Part       | label: Str {
  seabed             | "Seabed"
  deck               | "Deck"
  bulkhead           | "Bulkhead"
  beam               | "Beam"
  crate              | "Crate"
  hatch(grams: Size) | "Hatch"
}

pub data Solid { part: Part, rect: Rect }

// Each pair is where the solid starts and ends.
pub fn Solid.new(part: Part, across: (F64, F64), down: (F64, F64)) -> Solid {
  Solid { part, rect: Rect { left: across.0, right: across.1, top: down.0, bottom: down.1 } }
}
