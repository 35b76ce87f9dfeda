// The diver's lungs, and the lift that her air gives her. Volumes are in liters.
import ./air { Air }
import ./gas
import ./geometry { Point }

pub const empty_lungs = 1.5
pub const full_lungs = 6.0
const half_lungs = (empty_lungs + full_lungs) / 2.0

// Her vest is filled once and then sealed, so it swells and shrinks with every change of depth.
const vest_volume = 7.0

// She would weigh this many kilograms in the water if she had no air.
const ballast = vest_volume + half_lungs

// A breath starts quickly and tails off. It's about two thirds done after this many seconds.
const breath_time = 1.4

// Sets her up to hover at `depth` with her lungs half full.
pub fn trim(edit air: Air, depth: F64) {
  air.fill_vest(gas.amount_to_fill(vest_volume, depth))
  air.inhale(gas.amount_to_fill(half_lungs, depth))
}

pub fn breathe(edit air: Air, is_inhaling: Bool, mouth: Point, seconds: F64) {
  volume = gas.liters(air.lungs, mouth.y)
  goal = if is_inhaling { full_lungs } else { empty_lungs }
  eased = volume + (goal - volume) * (1.0 - (-seconds / breath_time).exp())

  // Her throat is always open, so air that swells past full lungs escapes even as she breathes in.
  change = min(eased, full_lungs) - volume
  if change < 0.0 {
    air.exhale(gas.amount_to_fill(-change, mouth.y), mouth)
  } else if is_inhaling {
    air.inhale(gas.amount_to_fill(change, mouth.y))
  }
}

// The kilograms that pull her up. It's negative when she's heavy.
pub fn lift(air: Air, depth: F64) -> F64 { gas.liters(air.lungs + air.vest, depth) - ballast }

// The volume of her lungs at which she would neither rise nor sink.
pub fn hovering_volume(air: Air, depth: F64) -> F64 { ballast - gas.liters(air.vest, depth) }

// Where a volume lies between empty lungs, at 0, and full ones, at 1.
pub fn fullness(volume: F64) -> F64 {
  ((volume - empty_lungs) / (full_lungs - empty_lungs)).clamp(0.0, 1.0)
}

// Above this depth her vest has swollen so much that she rises however far she breathes out. The
// dashed line that's drawn there is the runaway line.
pub fn runaway_depth(air: Air) -> F64 { gas.depth_where_it_fills(air.vest, ballast - empty_lungs) }
