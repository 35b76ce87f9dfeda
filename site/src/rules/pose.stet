// Where each part of her is, as she turns, tilts and kicks. Her picture and her outline both hang
// on this, so they move together.
import math { tau }
import ./diver { Diver }
import ./geometry { Axes, Point }

// Each part's axes have their origin at a joint, and she faces along their x.
pub data Leg { thigh: Axes, shin: Axes, fin: Axes }
pub data Pose { trunk: Axes, far_leg: Leg, near_leg: Leg }

// `sway` is a little more of a kick's stroke, in radians, which is only for show.
pub fn Pose.new(diver: Diver, sway: F64 = 0.0) -> Pose {
  tilt = (diver.velocity.y * 0.14).clamp(-0.4, 0.2)
  trunk = Axes { origin: diver.at, across: Point(0.01 * diver.heading, 0.0) }.turned(tilt)
  stroke = 0.3 * (diver.kick_progress() * tau).sin() + sway
  Pose { trunk, far_leg: leg(trunk, -stroke - 0.1), near_leg: leg(trunk, stroke) }
}

// Each joint bends a little further than the one before it.
fn leg(hips: Axes, stroke: F64) -> Leg {
  thigh = hips.turned(stroke * 0.6 - 0.08)
  shin = thigh.moved(-31.0).turned(0.5 + stroke * 0.6)
  Leg { thigh, shin, fin: shin.moved(-27.0).turned(stroke - 0.35) }
}
