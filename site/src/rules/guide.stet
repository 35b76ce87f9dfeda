// A diver who knows the way. She has only the player's controls, and changes them only a few
// times a second, so her dives show that each site can be done.
import ./breath
import ./dive { Dive }
import ./diver { Controls, Side }
import ./geometry { Point }

// She makes up her mind once in this many milliseconds.
pub const reaction_time = 300

// `leg` is the position in the site's route of the point that she's making for.
pub type Guide { leg: Int = 0, pub readonly controls: Controls = Controls {} }

pub fn Guide.new() -> Guide { Guide {} }

pub fn Guide.lead(edit self, edit dive: Dive, ms: Int) {
  end = dive.elapsed_ms + ms
  while dive.elapsed_ms < end and dive.ending is none {
    since_decision = dive.elapsed_ms % reaction_time
    if since_decision == 0 { @decide(dive) }
    dive.advance(@controls, min(reaction_time - since_decision, end - dive.elapsed_ms))
  }
}

fn Guide.decide(edit self, dive: Dive) {
  if dive.site.route.get(@leg) is some(stop) and is_done_at(stop, dive) { @leg += 1 }
  goal = dive.site.route.get(@leg) else dive.site.finish
  @controls = Controls { is_inhaling: needs_air(dive, goal), kick: kick_toward(dive, goal) }
}

fn is_done_at(stop: Point, dive: Dive) -> Bool {
  owes_photo = dive.photos.any(photo => photo.sight.ring == stop and not photo.is_taken())
  dive.diver.at.distance_to(stop) < 0.5 and not owes_photo and dive.hatch_overhead() is none
}

// She steers by her speed and not her depth, which is the whole knack.
fn needs_air(dive: Dive, goal: Point) -> Bool {
  wanted_speed = ((goal.y - dive.depth()) * 0.8).clamp(-0.45, 0.45)
  correction = 2.4 * wanted_speed + 3.0 * (wanted_speed - dive.diver.velocity.y)
  dive.lung_volume() < breath.hovering_volume(dive.air, dive.depth()) - correction
}

// She kicks only if her glide would end short.
fn kick_toward(dive: Dive, goal: Point) -> Side? {
  shortfall = goal.x - dive.diver.at.x - dive.diver.velocity.x
  if shortfall > 0.4 { :right } else if shortfall < -0.4 { :left } else { none }
}
