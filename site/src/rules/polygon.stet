// A shape with straight edges, which may have hollows.
import ./geometry { Axes, Point }

pub data Polygon { corners: List<Point> }

pub fn Polygon.new(corners: [(Int, Int)]) -> Polygon {
  Polygon { corners: corners.map(((x, y)) => Point(F64(x), F64(y))) }
}

// A shape whose left half is the mirror image of its right.
pub fn Polygon.mirrored(right_half: [(Int, Int)]) -> Polygon {
  Polygon(right_half + right_half.reversed().map(((x, y)) => (-x, y)))
}

pub fn Polygon.placed(self, axes: Axes) -> Polygon {
  Polygon { corners: @corners.map(corner => axes.place(corner)) }
}

// If no edges cross, two shapes overlap only when one is wholly inside the other.
pub fn Polygon.overlaps(self, other: Polygon) -> Bool {
  (edges, other_edges) = (@edges(), other.edges())
  edges.any(edge => other_edges.any(rival => edge.parts(rival) and rival.parts(edge)))
    or encloses(edges, other.corners[0])
    or encloses(other_edges, @corners[0])
}

type Edge { from: Point, to: Point }

fn Polygon.edges(self) -> List<Edge> {
  count = @corners.size
  List.filled_by(count, i => Edge { from: @corners[i], to: @corners[(i + 1) % count] })
}

fn Edge.has_on_its_right(self, point: Point) -> Bool {
  (@to.x - @from.x) * (point.y - @from.y) > (@to.y - @from.y) * (point.x - @from.x)
}

// Whether the other edge's ends are on opposite sides of this one's line.
fn Edge.parts(self, other: Edge) -> Bool {
  @has_on_its_right(other.from) != @has_on_its_right(other.to)
}

// A level line from a point that's inside crosses an odd number of edges.
fn encloses(edges: [Edge], point: Point) -> Bool {
  crossings = edges.count(edge => {
    ends_below = edge.to.y > point.y
    ends_below != (edge.from.y > point.y) and ends_below == edge.has_on_its_right(point)
  })

  crossings % 2 == 1
}
