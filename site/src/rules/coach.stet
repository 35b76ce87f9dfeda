// Chooses the one sentence that would help the player most.
import ./breath
import ./dive { Dive }
import ./photo { is_in_ring }

// A touch is mentioned for this many milliseconds.
const notice_time = 2500

// This is in meters a second.
const alarming_rise = 0.9

pub fn advice(dive: Dive) -> Text { warning(dive) else direction(dive) }

fn warning(dive: Dive) -> Text? {
  if dive.depth() < breath.runaway_depth(dive.air) {
    return "Her air has swollen too far to stop her now."
  }

  if dive.log.touches.last() is some(touch) and dive.elapsed_ms - touch.ms < notice_time {
    verb = if touch.thing is :fragile(_) { "broke" } else { "bumped" }
    return "She {verb} the {dive.label_of(touch.thing).lower_ascii()}."
  }

  if -dive.diver.velocity.y > alarming_rise {
    return "Her air swells as she rises. Let go, and breathe out!"
  }

  if dive.is_blinded() {
    return "Her fins stirred up the silt. Let it settle, and glide when you’re low."
  }

  if dive.air.tank * 10 < dive.air.total { return "The tank is nearly empty." }
  none
}

fn direction(dive: Dive) -> Text {
  if dive.hatch_overhead() is not none {
    return "The hatch leaks. Keep breathing here, until it lifts."
  }

  next = dive.next_photo() else return "That’s every photograph. Swim to the ring on the line."
  if dive.photos.any(
    photo => not photo.is_taken() and is_in_ring(dive.diver.at, photo.sight.ring)
  ) {
    return "Steady now. Keep her in the ring with small breaths."
  }

  if dive.photo_count() == 0 {
    return "Breathe gently around the notch on her gauge, and kick to the ring."
  }

  "Next, photograph the {next.sight.subject.label}."
}
