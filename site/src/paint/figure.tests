import ./tracing

// The edges of all the parts of her that count in a touch, each in its own centimeters.
pub fn traced_parts() -> List<List<Point>> {
  parts_at(Diver { at: Point {} }, 0.0).map(((_, part)) => tracing.edges(part))
}

// Those same parts, and where each is drawn.
pub fn parts_at(diver: Diver, time: F64) -> List<(Axes, Sketch)> {
  pose = pose_at(diver, time)
  legs(pose) + [(pose.trunk, trunk + head + arm)]
}
