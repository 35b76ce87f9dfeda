// Air that's trapped under a ceiling, which may be a hatch.
import ./ceiling { Ceiling }
import ./gas { Amount }
import ./geometry { Point }

// A hatch is open once it has been lifted for this many milliseconds, and then it stays open.
pub const full_swing = 700

// After this many, its lid stands upright and is out of her way.
pub const upright_swing = 500

// Its leak comes out at `vent`.
pub data Hatch { grams: Size, vent: Point, swing: Int = 0 }

pub data Pocket { ceiling: Ceiling, hatch: Hatch? = none, amount: Amount = 0 }

pub fn Pocket.depth(self) -> F64 { @ceiling.space.top }

pub fn Pocket.liters(self) -> F64 { gas.liters(@amount, @depth()) }

// How far the hatch has lifted. A plain ceiling never does.
pub fn Pocket.swing(self) -> Int { @hatch?.swing else 0 }

pub fn Pocket.is_open(self) -> Bool { @swing() >= full_swing }

// Whether this is a hatch whose air displaces more than its weight of water.
pub spec fn has_lift(pocket: Pocket) -> Bool {
  hatch = pocket.hatch else return false
  pocket.amount * 10_000 > hatch.grams * (10_000 + gas.depth_at(pocket.ceiling.space.top))
}

// A pocket keeps its place. Its hatch keeps its weight and its vent, never swings back, and stops
// when open.
pub spec fn is_same_pocket_later(before: Pocket, after: Pocket) -> Bool {
  identical(after.ceiling, before.ceiling)
    and after.hatch?.grams == before.hatch?.grams
    and identical(after.hatch?.vent, before.hatch?.vent)
    and after.swing() >= before.swing()
    and (identical(after.hatch, before.hatch) or before.swing() < full_swing)
}

// The rule for hatches, from one moment to the next.
pub spec fn obeys_hatch_rule(before: Pocket, after: Pocket) -> Bool {
  is_same_pocket_later(before, after) and (identical(after.hatch, before.hatch) or has_lift(before))
}

// Whether it has lost no air, unless by spilling, which leaves it full to one of its ends.
pub spec fn has_stayed_tight(before: Pocket, after: Pocket) -> Bool {
  after.amount >= before.amount
    or any spill in after.ceiling.spills { after.amount_below(spill.y) >= 0 }
}

pub fn Pocket.push_on_hatch(edit self, ms: Size) {
  claim obeys_hatch_rule(old self, self)
  claim if old @amount == 0 { identical(@hatch, old @hatch) }

  // Enough air does lift it.
  claim if has_lift(old self) and old @swing() < full_swing { @swing() == old @swing() + ms }

  if @is_open() { return }
  depth = gas.depth_at(@depth())
  if edit @hatch is some(hatch) and gas.outlifts(@amount, depth, hatch.grams) { hatch.swing += ms }
}

// The air that lies below a depth. If the pocket doesn't reach that far, it's negative.
pub fn Pocket.amount_below(self, depth: F64) -> Int {
  @amount - gas.amount_to_fill(@ceiling.liters_down_to(depth), @depth())
}

// The position of the bay beyond one of this one's spills, if both are full to the beam between
// them. Their air is then one body.
pub fn Pocket.joined_at(self, spill: Point, pockets: [Pocket]) -> Int? {
  if @amount_below(spill.y) < 0 { return none }
  pockets.find_where(other => {
    other.ceiling.solid == @ceiling.solid
      and other.hatch is none
      and other.ceiling.space.left <= spill.x <= other.ceiling.space.right
      and other.amount_below(spill.y) >= 0
  })
}

// The air to give a bay that it's joined to below `depth`, if that one is to reach as far down.
pub fn Pocket.surplus_over(self, other: Pocket, depth: F64) -> Amount {
  width = @ceiling.space.width()
  shared = F64(@amount_below(depth) + other.amount_below(depth))
  kept = (shared * width / (width + other.ceiling.space.width())).ceil().to_int_clamped(low: 0)
  max(@amount_below(depth) - kept, 0)
}

// Whether a bubble meets this ceiling as it rises from `start` to the depth `end`.
pub fn Pocket.catches(self, start: Point, end: F64) -> Bool {
  space = @ceiling.space
  end <= space.top <= start.y and space.left <= start.x <= space.right and not @is_open()
}
