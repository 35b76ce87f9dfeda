// Everything is measured in meters. x runs to the right, and y is the depth below the surface.

pub data Point { x: F64 = 0.0, y: F64 = 0.0 }
pub Point is vector

pub fn Point.new(x: F64, y: F64) -> Point { Point { x, y } }

pub fn Point.distance_to(self, other: Point) -> F64 { (@x - other.x).hypot(@y - other.y) }

pub data Rect { left: F64, right: F64, top: F64, bottom: F64 }

pub fn Rect.around(center: Point, width: F64, height: F64) -> Rect {
  Rect {
    left: center.x - width / 2.0,
    right: center.x + width / 2.0,
    top: center.y - height / 2.0,
    bottom: center.y + height / 2.0,
  }
}

pub fn Rect.width(self) -> F64 { @right - @left }
pub fn Rect.height(self) -> F64 { @bottom - @top }
pub fn Rect.center(self) -> Point { Point((@left + @right) / 2.0, (@top + @bottom) / 2.0) }

pub fn Rect.grown(self, margin: F64) -> Rect {
  Rect.around(@center(), @width() + 2.0 * margin, @height() + 2.0 * margin)
}

// Rectangles that only share an edge don't overlap.
pub fn Rect.overlaps(self, other: Rect) -> Bool {
  @left < other.right and other.left < @right and @top < other.bottom and other.top < @bottom
}

// Where a shape that's given in centimeters lies in the site. `across` and `down` are the steps
// that a centimeter of its x and of its y take.
pub data Axes { origin: Point, across: Point = Point(0.01, 0.0), down: Point = Point(0.0, 0.01) }

pub fn Axes.place(self, point: Point) -> Point { @origin + @across * point.x + @down * point.y }

pub fn Axes.moved(self, x: F64) -> Axes { Axes { ..self, origin: @place(Point(x, 0.0)) } }

pub fn Axes.turned(self, angle: F64) -> Axes {
  (sin, cos) = (angle.sin(), angle.cos())
  Axes { ..self, across: @across * cos + @down * sin, down: @down * cos - @across * sin }
}
