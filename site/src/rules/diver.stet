// How the diver's body moves. Her lift only accelerates her, which is why she answers a breath
// late.
import ./geometry { Point, Rect }

const length = 1.7
const thickness = 0.5

// Each kilogram of lift gives this acceleration. It's several times a real diver's, to suit a game.
const response = 0.4

// The water takes away this share of her speed each second.
const drag = 0.95

// A kick pushes with this acceleration, and once it has begun it lasts for this many seconds.
const kick_thrust = 1.2
const kick_time = 0.45

const turn_time = 0.1

pub table Side | sign: F64 {
  left         | -1.0
  right        | 1.0
}

pub data Controls { is_inhaling: Bool = false, kick: Side? = none }

// `heading` follows the sign of `facing` as her body comes round. `kick_remaining` is in seconds,
// and `blocked_moves` has the places that she was kept out of in the latest step.
pub data Diver {
  at: Point,
  velocity: Point = Point {},
  facing: Side = :right,
  heading: F64 = 1.0,
  kick_remaining: F64 = 0.0,
  blocked_moves: List<Point> = [],
}

// Whether her body, which is 1.7 m by 0.5 m, would reach into a rectangle from a place.
pub spec fn reaches_into(at: Point, rect: Rect) -> Bool {
  at.x - 0.85 < rect.right
    and rect.left < at.x + 0.85
    and at.y - 0.25 < rect.bottom
    and rect.top < at.y + 0.25
}

// She touches whatever she's in, and whatever she has just been kept out of.
pub spec fn is_in_contact(diver: Diver, rect: Rect) -> Bool {
  reaches_into(diver.at, rect) or any at in diver.blocked_moves { reaches_into(at, rect) }
}

fn body_at(at: Point) -> Rect { Rect.around(at, length, thickness) }

pub fn Diver.body(self) -> Rect { body_at(@at) }
pub fn Diver.mouth(self) -> Point { Point(@at.x + 0.7 * @heading, @at.y) }
pub fn Diver.fins(self) -> Point { Point(@at.x - 0.7 * @facing.sign, @at.y) }
pub fn Diver.is_kicking(self) -> Bool { @kick_remaining > 0.0 }
pub fn Diver.kick_progress(self) -> F64 { 1.0 - @kick_remaining / kick_time }

// She never gets inside anything solid, so trying to counts as touching it.
pub fn Diver.is_touching(self, rect: Rect) -> Bool {
  claim result == is_in_contact(self, rect)

  @body().overlaps(rect) or @blocked_moves.any(at => body_at(at).overlaps(rect))
}

// Returns false if she's still finishing a kick toward that side.
pub fn Diver.begin_kick(edit self, side: Side) -> Bool {
  if @is_kicking() and side == @facing { return false }
  @facing = side
  @kick_remaining = kick_time
  true
}

pub fn Diver.turn_toward(edit self, target: Point) {
  if not @is_kicking() {
    @facing = if target.x < @at.x { :left } else { :right }
  }
}

// She moves along one axis at a time, so that she slides along whatever stops her.
pub fn Diver.swim(edit self, lift: F64, obstacles: [Rect], seconds: F64) {
  claim every obstacle in obstacles {
    if reaches_into(@at, obstacle) { reaches_into(old @at, obstacle) }
  }

  claim every at in @blocked_moves {
    any obstacle in obstacles { reaches_into(at, obstacle) }
  }

  thrust = if @is_kicking() { kick_thrust * @facing.sign } else { 0.0 }
  @kick_remaining = max(@kick_remaining - seconds, 0.0)
  @heading += (@facing.sign - @heading) * seconds / turn_time
  @velocity += (Point(thrust, -lift * response) - @velocity * drag) * seconds

  @blocked_moves.clear()
  if not @move_by(Point(@velocity.x * seconds, 0.0), obstacles) { @velocity.x = 0.0 }
  if not @move_by(Point(0.0, @velocity.y * seconds), obstacles) { @velocity.y = 0.0 }
}

// Returns false, and leaves her where she was, if there's something in the way.
fn Diver.move_by(edit self, offset: Point, obstacles: [Rect]) -> Bool {
  goal = @at + offset
  body = body_at(goal)
  is_blocked = obstacles.any(obstacle => obstacle.overlaps(body))
  if is_blocked { @blocked_moves.push(goal) } else { @at = goal }
  not is_blocked
}

// Unless she ends up touching an obstacle, she moves just as she would in open water.
pub proof fn nothing_stops_her_untouched(diver: Diver, lift: F64, obstacles: [Rect], seconds: F64) {
  spec after = after_swimming(diver, lift, obstacles, seconds)
  claim identical(after, after_swimming(diver, lift, [], seconds))
    or any obstacle in obstacles { is_in_contact(after, obstacle) }
}

fn after_swimming(take diver: Diver, lift: F64, obstacles: [Rect], seconds: F64) -> Diver {
  diver.swim(lift, obstacles, seconds)
  diver
}
