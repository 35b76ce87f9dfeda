// Boyle's law and Archimedes' principle. They use whole numbers, so that no air is lost to rounding
// and their claims are about the very sums that the game does.

// An amount of air, as the milliliters that it would fill at the surface.
pub type Amount = Int where it >= 0

// A depth in millimeters. Every dive site is shallower than the limit.
pub type Depth = Int where 0 <= it <= deepest

const deepest = 60_000

// The atmosphere presses as hard as this many millimeters of water.
const atmosphere = 10_000

// Room is in nanoliters, which is fine enough that one unit of air swells in a rise of a
// millimeter.
const nanoliters_per_milliliter = 1_000_000

pub fn depth_at(meters: F64) -> Depth { (meters * 1000.0).round().to_int_clamped(0, deepest) }

// The nanoliters that some air fills at a depth.
pub fn room(amount: Amount, depth: Depth) -> Int {
  amount * nanoliters_per_milliliter * atmosphere / (atmosphere + depth)
}

pub proof fn air_swells_as_it_rises(amount: Amount, shallow: Depth, deep: Depth) {
  require amount > 0 and shallow < deep
  claim room(amount, shallow) > room(amount, deep)
}

// Whether the air has more lift than the weight. Each milliliter of water that it displaces lifts a
// gram, and a tie lifts nothing.
pub fn outlifts(amount: Amount, depth: Depth, grams: Int) -> Bool {
  // This says the same without dividing, so rounding never changes the answer.
  claim result == (amount * 10_000 > grams * (10_000 + depth))

  room(amount, depth) > grams * nanoliters_per_milliliter
}

// The liters that some air fills at a depth in meters, which is also its lift in kilograms.
pub fn liters(amount: Amount, meters: F64) -> F64 { F64(room(amount, depth_at(meters))) / 1e9 }

// The air that it takes to fill some liters at a depth in meters. It's 0 if they're negative.
pub fn amount_to_fill(volume: F64, meters: F64) -> Amount {
  pressure = F64(atmosphere + depth_at(meters)) / F64(atmosphere)
  (volume * 1000.0 * pressure).round().to_int_clamped(low: 0)
}

// The depth in meters at which some air fills just these liters.
pub fn depth_where_it_fills(amount: Amount, volume: F64) -> F64 {
  (liters(amount, 0.0) / volume - 1.0) * F64(atmosphere) / 1000.0
}
