// Air that's trapped under a ceiling, which may be a hatch.
import ./ceiling { Ceiling }
import ./gas { Amount }
import ./geometry { Point }

// A hatch is open once it has been lifted for this many milliseconds, and then it stays open.
pub const full_swing = 700

pub data Hatch { grams: Size, swing: Int = 0 }

pub data Pocket { ceiling: Ceiling, hatch: Hatch? = none, amount: Amount = 0 }

pub fn Pocket.depth(self) -> F64 { @ceiling.space.top }

pub fn Pocket.liters(self) -> F64 { gas.liters(@amount, @depth()) }

// How far the hatch has lifted. A plain ceiling never does.
pub fn Pocket.swing(self) -> Int { @hatch?.swing else 0 }

pub fn Pocket.is_open(self) -> Bool { @swing() >= full_swing }

// Whether this is a hatch whose air displaces more than its weight of water.
pub spec fn has_lift(pocket: Pocket) -> Bool {
  hatch = pocket.hatch else return false
  pocket.amount * 10_000 > hatch.grams * (10_000 + gas.depth_at(pocket.ceiling.space.top))
}

// A pocket keeps its place. Its hatch keeps its weight, never swings back, and stops when open.
pub spec fn is_same_pocket_later(before: Pocket, after: Pocket) -> Bool {
  identical(after.ceiling, before.ceiling)
    and after.hatch?.grams == before.hatch?.grams
    and after.swing() >= before.swing()
    and (after.hatch == before.hatch or before.swing() < full_swing)
}

// The rule for hatches, from one moment to the next.
pub spec fn obeys_hatch_rule(before: Pocket, after: Pocket) -> Bool {
  is_same_pocket_later(before, after) and (after.hatch == before.hatch or has_lift(before))
}

pub fn Pocket.push_on_hatch(edit self, ms: Size) {
  claim obeys_hatch_rule(old self, self)
  claim if old @amount == 0 { @hatch == old @hatch }

  // Enough air does lift it.
  claim if has_lift(old self) and old @swing() < full_swing { @swing() == old @swing() + ms }

  if @is_open() { return }
  depth = gas.depth_at(@depth())
  if edit @hatch is some(hatch) and gas.outlifts(@amount, depth, hatch.grams) { hatch.swing += ms }
}

// The air that there's no room for. A hatch lifts before its hatchway is full, so it keeps all of
// its air until it's open, and then none.
pub fn Pocket.excess(self) -> Amount {
  if @is_open() { return @amount }
  if @hatch is not none { return 0 }
  max(@amount - gas.amount_to_fill(@ceiling.capacity(), @depth()), 0)
}

// Whether a bubble meets this ceiling as it rises from `start` to the depth `end`.
pub fn Pocket.catches(self, start: Point, end: F64) -> Bool {
  space = @ceiling.space
  end <= space.top <= start.y and space.left <= start.x <= space.right and not @is_open()
}
