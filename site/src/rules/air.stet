// All the air on a dive. Only this file can move any, and it can only move it from place to place.
import ./ceiling
import ./gas { Amount }
import ./geometry { Point }
import ./pocket { Hatch, Pocket, full_swing, has_lift, has_stayed_tight, obeys_hatch_rule }
import ./solid { Solid }

// This is in meters a second.
const bubble_speed = 1.5

// New air joins any bubble that's this near, so a fast screen makes no more bubbles.
const joining_distance = 0.12

// A hatch takes this many milliseconds to leak one unit of air, which is 0.2 liters a second.
const leak_time = 5

// One that `has_leaked` from a hatch behaves as any other does, and is only drawn differently.
pub data Bubble { at: Point, amount: Amount, has_leaked: Bool = false }

// The diver's air is in her `lungs` and her `vest`. `total` is what the tank was filled with.
// `spare_ms` is the time that has passed toward the next unit's leak, so short steps lose none.
pub type Air {
  pub readonly total: Amount,
  pub readonly tank: Amount,
  pub readonly lungs: Amount = 0,
  pub readonly vest: Amount = 0,
  pub readonly bubbles: List<Bubble> = [],
  pub readonly pockets: List<Pocket>,
  pub readonly sky: Amount = 0,
  pub readonly spare_ms: Size = 0,
}
  claim @total == @tank + @lungs + @vest + in_bubbles(@bubbles) + in_pockets(@pockets) + @sky
  claim @spare_ms < 5
  // A hatch that's partway up has enough air under it to hold it there.
  claim every pocket in @pockets {
    pocket.swing() == 0 or pocket.swing() >= full_swing or has_lift(pocket)
  }
  // Air never goes back into the tank, or comes back from the sky.
  claim every method {
    @total == old @total and @tank <= old @tank and @sky >= old @sky
  }
  claim every method {
    @pockets.size == old @pockets.size
      and every i, before in old @pockets { obeys_hatch_rule(before, @pockets[i]) }
  }

pub spec fn in_bubbles(bubbles: [Bubble]) -> Int { bubbles.sum(bubble => bubble.amount) }
pub spec fn in_pockets(pockets: [Pocket]) -> Int { pockets.sum(pocket => pocket.amount) }

// The rule for leaks, over `ms` milliseconds. Until it's open, a hatch loses at most 200 units a
// second. The time that's spare at each end is counted, so this adds up over any number of steps.
pub spec fn obeys_leak_rule(before: Air, after: Air, ms: Int) -> Bool {
  after.pockets.size == before.pockets.size and every i, pocket in before.pockets {
    later = after.pockets[i]
    if pocket.hatch is none {
      has_stayed_tight(pocket, later)
    } else {
      later.is_open()
        or (pocket.amount - later.amount) * 1000 <= (ms + before.spare_ms - after.spare_ms) * 200
    }
  }
}

// A pocket lies under its own solid, and has a hatch only if that's a hatch, of just that weight.
pub spec fn fits_the_wreck(pocket: Pocket, solids: [Solid]) -> Bool {
  if not ceiling.is_an_underside(pocket.ceiling, solids) { return false }
  match solids[pocket.ceiling.solid].part {
    :hatch(grams) => pocket.hatch?.grams == grams
    else => pocket.hatch is none
  }
}

// A full tank, and an empty pocket under each ceiling.
pub fn Air.new(total: Amount, solids: [Solid]) -> Air {
  claim result.total == total and result.tank == total
  claim every pocket in result.pockets { pocket.swing() == 0 }
  claim every pocket in result.pockets { fits_the_wreck(pocket, solids) }

  var pockets = List<Pocket>()
  for found in ceiling.ceilings_of(solids) {
    roof = solids[found.solid]
    vent = Point(roof.rect.center().x, roof.rect.top)
    hatch = if roof.part is :hatch(grams) { some(Hatch { grams, vent }) } else { none }
    pockets.push(Pocket { ceiling: found, hatch })
  }

  Air { total, tank: total, pockets }
}

pub fn Air.fill_vest(edit self, wanted: Amount) {
  amount = min(wanted, @tank)
  @tank -= amount
  @vest += amount
}

pub fn Air.inhale(edit self, wanted: Amount) {
  claim @lungs == old @lungs + min(wanted, old @tank)

  amount = min(wanted, @tank)
  @tank -= amount
  @lungs += amount
}

pub fn Air.exhale(edit self, wanted: Amount, mouth: Point) {
  claim @lungs == max(old @lungs - wanted, 0)
  claim @tank == old @tank and @vest == old @vest and @sky == old @sky
  claim identical(@pockets, old @pockets) and @total == old @total

  amount = min(wanted, @lungs)
  @lungs -= amount
  release(edit @bubbles, Bubble { at: mouth, amount })
}

fn release(edit bubbles: List<Bubble>, added: Bubble) {
  claim in_bubbles(bubbles) == in_bubbles(old bubbles) + added.amount

  if added.amount == 0 { return }
  near = bubbles.find_last_where(bubble => bubble.at.distance_to(added.at) < joining_distance)
  if near is some(index) { bubbles[index].amount += added.amount } else { bubbles.push(added) }
}

// Lets the loose air act for some milliseconds.
pub fn Air.drift(edit self, ms: Size) {
  claim @tank == old @tank and @lungs == old @lungs and @vest == old @vest
  claim obeys_leak_rule(old self, self, ms)

  // Each hatch that has enough air swings for just that long, unless it's open already.
  claim every i, before in old @pockets {
    @pockets[i].swing() - before.swing()
      == if has_lift(before) and not before.is_open() { ms } else { 0 }
  }

  @push_on_hatches(ms)
  @leak_from_hatches(ms)
  @spill_pockets()
  @raise_bubbles(bubble_speed * F64(ms) / 1000.0)
}

// A bubble that's above every ceiling can only end in the sky, so this puts it there at once.
pub fn Air.hurry_free_bubbles(edit self) {
  claim @tank == old @tank and @lungs == old @lungs and @vest == old @vest
  claim identical(@pockets, old @pockets)

  highest = @pockets.map(pocket => pocket.depth()).min() else return
  rising = replace(edit @bubbles, [])
  for done, bubble in rising {
    invariant @sky + in_bubbles(@bubbles) == old @sky + in_bubbles(rising[..done])

    if bubble.at.y < highest { @sky += bubble.amount } else { @bubbles.push(bubble) }
  }
}

fn Air.push_on_hatches(edit self, ms: Size) {
  claim every i, before in old @pockets { @pockets[i].amount == before.amount }

  for edit pocket in @pockets { pocket.push_on_hatch(ms) }
}

// A hatch that has begun to lift doesn't leak, or it could be left halfway with too little air.
fn Air.leak_from_hatches(edit self, ms: Size) {
  // Each shut hatch does leak at the full rate until it's empty, and all of that becomes bubbles.
  claim every i, before in old @pockets {
    lost = before.amount - @pockets[i].amount
    if before.hatch?.swing == 0 {
      lost * 1000 == min((ms + old @spare_ms - @spare_ms) * 200, before.amount * 1000)
    } else {
      lost == 0
    }
  }

  claim in_bubbles(@bubbles) + in_pockets(@pockets)
    == old (in_bubbles(@bubbles) + in_pockets(@pockets))

  due = (@spare_ms + ms) / leak_time
  @spare_ms = (@spare_ms + ms) % leak_time
  for index in 0..@pockets.size {
    pocket = @pockets[index]
    if pocket.hatch is some(hatch) and hatch.swing == 0 {
      @let_out(index, Bubble { at: hatch.vent, amount: min(due, pocket.amount), has_leaked: true })
    }
  }
}

// A hatch lifts before its hatchway is full, so it spills none of its air until it's open, and then
// all of it.
fn Air.spill_pockets(edit self) {
  claim obeys_leak_rule(old self, self, 0)

  for index in 0..@pockets.size {
    pocket = @pockets[index]
    if pocket.amount == 0 { continue }
    if pocket.is_open() {
      @let_out(index, Bubble { at: pocket.ceiling.space.center(), amount: pocket.amount })
    } else if pocket.hatch is none {
      for spill in pocket.ceiling.spills { @overflow(index, spill) }
    }
  }
}

// Air that gets past the end of a bay rises from there, unless the next bay is full too.
fn Air.overflow(edit self, index: Int, spill: Point) {
  require @pockets[index].hatch is none

  pocket = @pockets[index]
  if pocket.joined_at(spill, @pockets) is some(other) {
    amount = pocket.surplus_over(@pockets[other], spill.y)
    @pockets[index].amount -= amount
    @pockets[other].amount += amount
  } else {
    @let_out(index, Bubble { at: spill, amount: max(pocket.amount_below(spill.y), 0) })
  }
}

fn Air.let_out(edit self, index: Int, bubble: Bubble) {
  require @pockets[index].swing() == 0 or @pockets[index].is_open()

  @pockets[index].amount -= bubble.amount
  release(edit @bubbles, bubble)
}

fn Air.raise_bubbles(edit self, meters: F64) {
  claim every i, before in old @pockets { @pockets[i].amount >= before.amount }

  rising = replace(edit @bubbles, [])
  for done, bubble in rising {
    invariant @sky + in_bubbles(@bubbles) + in_pockets(@pockets)
      == old @sky + in_bubbles(rising[..done]) + in_pockets(old @pockets)

    depth = bubble.at.y - meters
    if @pockets.find_where(pocket => pocket.catches(bubble.at, depth)) is some(index) {
      @pockets[index].amount += bubble.amount
    } else if depth <= 0.0 {
      @sky += bubble.amount
    } else {
      @bubbles.push(Bubble { ..bubble, at: Point(bubble.at.x, depth) })
    }
  }
}
