// The record of a dive. Times are milliseconds from its start, and depths are meters.
import ./geometry { Point }

const sample_interval = 250

pub data Sample { ms: Int, depth: F64 }

// Something that she can touch, by its position in one of the site's lists. A hatch that has opened
// is a `lid`.
pub type Thing = solid(Int) | lid(Int) | fragile(Int)

pub data Touch { ms: Int, at: Point, thing: Thing }

// `breaths` has the time at which each breath in began, and `in_contact` what she's touching now.
pub type DiveLog {
  pub readonly profile: List<Sample>,
  pub readonly shallowest: F64,
  pub readonly deepest: F64,
  pub readonly breaths: List<Int> = [],
  pub readonly touches: List<Touch> = [],
  was_inhaling: Bool = false,
  in_contact: List<Thing> = [],
}
  claim every thing in @in_contact { mentions(@touches, thing) }

pub spec fn mentions(touches: [Touch], thing: Thing) -> Bool {
  any touch in touches { touch.thing == thing }
}

// Whether every earlier touch is still there, unchanged and in its place.
pub spec fn keeps_touches(before: [Touch], after: [Touch]) -> Bool {
  after.size >= before.size and every i, touch in before { identical(after[i], touch) }
}

pub fn DiveLog.new(depth: F64) -> DiveLog {
  DiveLog { profile: [Sample { ms: 0, depth }], shallowest: depth, deepest: depth }
}

pub fn DiveLog.note_depth(edit self, ms: Int, depth: F64) {
  @shallowest = min(@shallowest, depth)
  @deepest = max(@deepest, depth)
  if ms >= @profile.size * sample_interval { @profile.push(Sample { ms, depth }) }
}

pub fn DiveLog.note_breath(edit self, ms: Int, is_inhaling: Bool) {
  if is_inhaling and not @was_inhaling { @breaths.push(ms) }
  @was_inhaling = is_inhaling
}

// A touch is written down once, however long it lasts.
pub fn DiveLog.note_touch(edit self, touch: Touch) {
  claim mentions(@touches, touch.thing)
  claim keeps_touches(old @touches, @touches)

  if @in_contact.has(touch.thing) { return }
  @touches.push(touch)
  @in_contact.push(touch.thing)
}

// After this, touching the thing again counts as a new touch.
pub fn DiveLog.note_clear_of(edit self, thing: Thing) {
  @in_contact.retain(other => other != thing)
}

pub fn DiveLog.first_touch(self, thing: Thing) -> Touch? {
  @touches.first_where(touch => touch.thing == thing)
}
