// The clouds that a fin kick lifts from the floor below it.
import ./geometry { Point, Rect }

// A kick stirs any floor that's less than this many meters below the fins.
const reach = 1.9

// A cloud has settled after this many seconds.
const settling_time = 12.0

// She can't take a photograph through more murk than this.
pub const blinding_murk = 0.45

// `drift` is how far the cloud will roll along the floor, and `age` is in seconds.
pub data Cloud { source: Point, drift: F64, strength: F64, age: F64 = 0.0 }

// This goes from 0 toward 1, quickly at first.
fn Cloud.spread(self) -> F64 { 1.0 - (-@age / 1.3).exp() }

pub fn Cloud.center(self) -> Point { @source + Point(@drift, -1.0) * @spread() }
pub fn Cloud.radius(self) -> F64 { 0.4 + 2.4 * @spread() }
pub fn Cloud.density(self) -> F64 { @strength * (1.0 - @age / settling_time) }

pub data Silt { clouds: List<Cloud> = [] }

// Her wake draws the cloud after her, so it catches up when she stops.
pub fn Silt.stir(edit self, fins: Point, heading: F64, floors: [Rect]) {
  below = floors.filter(rect => rect.left <= fins.x <= rect.right and rect.top >= fins.y)
  floor = below.map(rect => rect.top).min() else return
  strength = 1.0 - (floor - fins.y) / reach
  if strength > 0.0 {
    @clouds.push(Cloud { source: Point(fins.x, floor), drift: 1.5 * heading, strength })
  }
}

pub fn Silt.settle(edit self, seconds: F64) {
  for edit cloud in @clouds { cloud.age += seconds }
  @clouds.retain(cloud => cloud.age < settling_time)
}

// How hard it is to see at a point, from 0 in clear water to 1.
pub fn Silt.murk_at(self, point: Point) -> F64 {
  var murk = 0.0
  for cloud in @clouds {
    remoteness = point.distance_to(cloud.center()) / cloud.radius()
    murk += cloud.density() * max(1.0 - remoteness * remoteness, 0.0)
  }

  min(murk, 1.0)
}
