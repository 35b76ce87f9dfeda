// What a dive site is made of. None of it changes during a dive.
import ./gas { Amount }
import ./geometry { Point }
import ./solid { Solid }

pub table Subject | label: Str {
  turtle          | "turtle"
  bell            | "ship’s bell"
  wheel           | "helm"
}

// Something to photograph, by hovering in the ring beside it.
pub data Sight { subject: Subject, at: Point, ring: Point }

// She's trimmed to hover at `start`, and the dive ends at the ring on the ascent `line`.
pub data Site {
  width: F64,
  tank: Amount,
  start: Point,
  line: Point,
  solids: List<Solid> = [],
  sights: List<Sight> = [],
}
