// How the diver's body moves. Her lift only accelerates her, which is why she answers a breath
// late.
import ./geometry { Point, Rect }

const length = 1.7
const thickness = 0.5

// Each kilogram of lift gives this acceleration. It's several times a real diver's, to suit a game.
const response = 0.4

// The water takes away this share of her speed each second.
const drag = 0.95

// A kick pushes with this acceleration, and once it has begun it lasts for this many seconds.
const kick_thrust = 1.2
const kick_time = 0.45

pub table Side | sign: F64 {
  left         | -1.0
  right        | 1.0
}

pub data Controls { is_inhaling: Bool = false, kick: Side? = none }

// `kick_remaining` is in seconds.
pub data Diver {
  at: Point,
  velocity: Point = Point {},
  facing: Side = :right,
  kick_remaining: F64 = 0.0,
}

pub fn Diver.body(self) -> Rect { Rect.around(@at, length, thickness) }
pub fn Diver.mouth(self) -> Point { Point(@at.x + 0.7 * @facing.sign, @at.y) }
pub fn Diver.fins(self) -> Point { Point(@at.x - 0.7 * @facing.sign, @at.y) }
pub fn Diver.is_kicking(self) -> Bool { @kick_remaining > 0.0 }

// Returns false if she's still finishing a kick toward that side.
pub fn Diver.begin_kick(edit self, side: Side) -> Bool {
  if @is_kicking() and side == @facing { return false }
  @facing = side
  @kick_remaining = kick_time
  true
}

pub fn Diver.turn_toward(edit self, target: Point) {
  if not @is_kicking() {
    @facing = if target.x < @at.x { :left } else { :right }
  }
}

// She moves along one axis at a time, so that she slides along whatever stops her.
pub fn Diver.swim(edit self, lift: F64, obstacles: [Rect], seconds: F64) {
  thrust = if @is_kicking() { kick_thrust * @facing.sign } else { 0.0 }
  @kick_remaining = max(@kick_remaining - seconds, 0.0)
  @velocity += (Point(thrust, -lift * response) - @velocity * drag) * seconds

  across = Point(@at.x + @velocity.x * seconds, @at.y)
  if fits(across, obstacles) { @at = across } else { @velocity.x = 0.0 }

  down = Point(@at.x, @at.y + @velocity.y * seconds)
  if fits(down, obstacles) { @at = down } else { @velocity.y = 0.0 }
}

fn fits(at: Point, obstacles: [Rect]) -> Bool {
  body = Diver { at }.body()
  not obstacles.any(obstacle => obstacle.overlaps(body))
}
