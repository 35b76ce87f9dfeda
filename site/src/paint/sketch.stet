// A drawing as data: layers of SVG paths, each of which is filled or stroked in one color.
import browser
import ./pen { Pen }

pub type Layer = fill(color: Text, path: Text) | line(color: Text, width: F64, path: Text)
pub type Sketch = List<Layer>

pub fn oval(x: Int, y: Int, across: Int, down: Int) -> Text {
  arc = "a{across} {down} 0 1 0"
  "M{x - across} {y} {arc} {2 * across} 0 {arc} {-2 * across} 0 "
}

pub fn circle(x: Int, y: Int, radius: Int) -> Text { oval(x, y, radius, radius) }

pub fn paint(pen: Pen, layers: [Layer]) {
  pen.line_cap = :round
  pen.line_join = :round
  for layer in layers {
    match layer {
      :fill(color, path) => {
        pen.fill_style = color
        pen.fill(Path2D(path))
      }
      :line(color, width, path) => {
        pen.stroke_style = color
        pen.line_width = width
        pen.stroke(Path2D(path))
      }
    }
  }
}
