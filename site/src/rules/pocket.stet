// Air that's trapped under a ceiling, which may be a hatch.
import ./ceiling { Ceiling }
import ./gas { Amount }
import ./geometry { Point }

// A hatch is open once it has been lifted for this many milliseconds, and then it stays open.
pub const full_swing = 700

pub data Hatch { grams: Size, swing: Int = 0 }

pub data Pocket { ceiling: Ceiling, hatch: Hatch? = none, amount: Amount = 0 }

pub fn Pocket.depth(self) -> F64 { @ceiling.space.top }

pub fn Pocket.liters(self) -> F64 { gas.liters(@amount, @depth()) }

// How far the hatch has lifted. A plain ceiling never does.
pub fn Pocket.swing(self) -> Int { @hatch?.swing else 0 }

pub fn Pocket.is_open(self) -> Bool { @swing() >= full_swing }

// The rule for hatches, from one moment to the next. A hatch keeps its place and its weight, and
// one that has moved was holding air that displaced more than that weight of water.
pub spec fn obeys_hatch_rule(before: Pocket, after: Pocket) -> Bool {
  hatch = before.hatch else return after.hatch is none
  had_lift = gas.outlifts(before.amount, gas.depth_at(before.depth()), hatch.grams)
  identical(after.ceiling, before.ceiling)
    and after.hatch?.grams == hatch.grams
    and (after.hatch == hatch or had_lift)
}

pub fn Pocket.push_on_hatch(edit self, ms: Int) {
  claim obeys_hatch_rule(old self, self)
  claim if old @amount == 0 { @hatch == old @hatch }

  // Enough air does lift it.
  claim if old @hatch is some(hatch) and hatch.swing < full_swing {
    if gas.outlifts(@amount, gas.depth_at(@depth()), hatch.grams) { @swing() == hatch.swing + ms }
  }

  if @is_open() { return }
  depth = gas.depth_at(@depth())
  if edit @hatch is some(hatch) and gas.outlifts(@amount, depth, hatch.grams) { hatch.swing += ms }
}

// The air that there's no room for. A hatch lifts before its hatchway is full, so it keeps all of
// its air until it's open, and then none.
pub fn Pocket.excess(self) -> Amount {
  if @is_open() { return @amount }
  if @hatch is not none { return 0 }
  max(@amount - gas.amount_to_fill(@ceiling.capacity(), @depth()), 0)
}

// Whether a bubble meets this ceiling as it rises from `start` to the depth `end`.
pub fn Pocket.catches(self, start: Point, end: F64) -> Bool {
  space = @ceiling.space
  end <= space.top <= start.y and space.left <= start.x <= space.right and not @is_open()
}
