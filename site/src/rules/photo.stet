// Taking a photograph, which is the game's test of a steady hover.
import ./dive_site { Sight }
import ./geometry { Point }

pub const ring_radius = 0.7

// She has to stay in a ring for this many milliseconds, which is longer than swimming through
// takes.
const exposure = 2500

pub data Photo { sight: Sight, steady_ms: Int = 0, taken_ms: Int? = none }

pub fn is_in_ring(diver: Point, ring: Point) -> Bool { diver.distance_to(ring) <= ring_radius }

pub fn Photo.is_taken(self) -> Bool { @taken_ms is not none }

pub fn Photo.progress(self) -> F64 { min(F64(@steady_ms) / F64(exposure), 1.0) }

// Progress drains twice as fast as it builds, so a brief wobble doesn't lose it all.
pub fn Photo.expose(edit self, is_steady: Bool, ms: Int, now_ms: Int) {
  if @is_taken() { return }
  @steady_ms = if is_steady { @steady_ms + ms } else { max(@steady_ms - 2 * ms, 0) }
  if @steady_ms >= exposure { @taken_ms = now_ms }
}
