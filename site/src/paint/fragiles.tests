import math { tau }
import random
import ../rules/dive { breaks }
import ../rules/diver { Diver }
import ./figure
import ./tracing { Area }

// The moments at which her legs have swayed furthest each way, and those at which a thing at the
// origin has. In time, each pair comes together.
const leg_times = [-tau / 4.0 / 1.3, tau / 4.0 / 1.3]
const thing_times = [-tau / 4.0, tau / 4.0]

// For each way that they sway, whether any of her is drawn in an area of a thing's sketch.
fn drawn_in(area: Area, fragile: Fragile, diver: Diver, edges: [List<Point>]) -> List<Bool> {
  var found = List<Bool>()
  for leg_time in leg_times {
    var points = List<Point>()
    for i, (axes, _) in figure.parts_at(diver, leg_time) {
      for point in edges[i] { points.push(axes.place(point)) }
    }

    for thing_time in thing_times {
      axes = axes_at(fragile, thing_time)
      found.push(points.any(point => area.has(within(axes, point))))
    }
  }

  found
}

fn within(axes: Axes, point: Point) -> Point {
  (x, y) = (point.x - axes.origin.x, point.y - axes.origin.y)
  Point(x * axes.across.x + y * axes.across.y, x * axes.down.x + y * axes.down.y) * 10_000.0
}

fn any_pose(edit rng: random.Rng) -> Diver {
  Diver {
    at: Point {},
    heading: (4.0 * rng.float() - 2.0).clamp(-1.0, 1.0),
    velocity: Point(0.0, 6.0 * rng.float() - 4.0),
    kick_remaining: max(0.6 * rng.float() - 0.15, 0.0),
  }
}

type Seed = Int where 0 <= it < 8

// She's brought up to each thing from all sides, to find the very place at which it breaks.
test "a thing breaks within 10 cm of where she's drawn to meet it, however she lies" (seed: Seed) {
  set_time_limit(120s)
  fragile = Fragile(FragileKind.all[each(0..FragileKind.all.size)], 0.0, 0.0)

  // A gap that's under 30 cm wide is part of the thing.
  outline = Area.painted_by(sketch_of(fragile.kind)).grown(15.0).shrunk(15.0)
  (near, deep) = (outline.grown(10.0), outline.shrunk(10.0))
  targets = tracing.edges(sketch_of(fragile.kind))
  edges = figure.traced_parts()
  var rng = random.new(seed)
  for _ in 0..50 {
    pose = any_pose(edit rng)
    angle = tau * rng.float()
    var inner = Diver { ..pose, at: targets[rng.below(targets.size)] / 100.0 }
    var outer = Diver { ..pose, at: inner.at + Point(angle.cos(), angle.sin()) * 4.0 }
    expect not breaks(outer, fragile)

    // Her hips are on its very edge, which she can miss only while she's end-on in a turn.
    expect breaks(inner, fragile) or pose.heading.abs() < 0.5
    while inner.at.distance_to(outer.at) > 0.001 {
      between = Diver { ..pose, at: (inner.at + outer.at) / 2.0 }
      if breaks(between, fragile) { inner = between } else { outer = between }
    }

    for diver in [inner, outer] {
      is_fair = if breaks(diver, fragile) {
        not drawn_in(near, fragile, diver, edges).has(false)
      } else {
        not drawn_in(deep, fragile, diver, edges).has(true)
      }

      expect (diver, is_fair) == (diver, true)
    }
  }
}
