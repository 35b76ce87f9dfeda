// Lays a dive's depths out on a plot, with time running right and depth running down.
import ./dive { Dive }
import ./dive_log { Sample }

pub const width = 600.0
pub const height = 120.0

// The plot spans whole meters, and at least a second.
pub data Chart { top: F64, bottom: F64, end_ms: Int }

pub fn Chart.new(dive: Dive) -> Chart {
  Chart {
    top: dive.log.shallowest.floor(),
    bottom: dive.log.deepest.floor() + 1.0,
    end_ms: max(dive.elapsed_ms, 1000),
  }
}

pub fn Chart.x(self, ms: Int) -> F64 { (width * F64(ms) / F64(@end_ms)).round_to(1) }
pub fn Chart.y(self, depth: F64) -> F64 { (height * (depth - @top) / (@bottom - @top)).round_to(1) }

// The points of an SVG polyline, which ends where she is now.
pub fn Chart.profile(self, dive: Dive) -> Text {
  samples = dive.log.profile + [Sample { ms: dive.elapsed_ms, depth: dive.depth() }]
  samples.map(sample => "{@x(sample.ms)},{@y(sample.depth)}").join(" ")
}
