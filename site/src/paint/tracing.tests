// Measures a sketch without a canvas, in its own centimeters.
import math { tau }
import ../rules/geometry { Point }
import ./sketch { Layer }

// Points along a Bézier curve of any order, no more than 2 cm apart.
fn along(controls: [Point]) -> List<Point> {
  longest = List.filled_by(controls.size - 1, i => controls[i].distance_to(controls[i + 1])).max()
  steps = ((longest else 0.0) * F64(controls.size - 1) / 2.0).ceil().to_int_clamped(low: 1)
  List.filled_by(steps + 1, step => blend(controls, F64(step) / F64(steps)))
}

fn blend(points: [Point], share: F64) -> Point {
  if points.size == 1 { return points[0] }
  blend(points[..points.size - 1], share) * (1.0 - share) + blend(points[1..], share) * share
}

// Each command of an SVG path, with its numbers.
fn commands(path: Str) -> List<(Text, List<F64>)> {
  var found = List<(Text, List<F64>)>()
  for word in path.words() {
    is_command = word[0] is 'A'..='Z' | 'a'..='z'
    if is_command { found.push((word[..1], [])) }
    digits = if is_command { word[1..] } else { word }
    if digits != "" {
      found[found.size - 1].1.push(digits.to_float() else panic("{word}"))
    }
  }

  found
}

// The points along each stroke of a path. It knows only the commands that the sketches use.
fn strokes(path: Str) -> List<List<Point>> {
  var found = List<List<Point>>(), at = Point {}, control = Point {}
  for (command, numbers) in commands(path) {
    origin = if command == command.lower_ascii() { at } else { Point {} }
    given =
      List.filled_by(numbers.size / 2, i => origin + Point(numbers[2 * i], numbers[2 * i + 1]))
    if command == "M" { found.push([]) }
    edit stroke = found[found.size - 1]
    stroke.append(match command {
      "M" => given
      "L" | "l" | "Q" | "q" | "C" => along([at] + given)
      "t" => along([at, at * 2.0 - control, given[0]])
      "H" | "h" => along([at, Point(origin.x + numbers[0], at.y)])
      "V" | "v" => along([at, Point(at.x, origin.y + numbers[0])])
      "Z" => along([at, stroke[0]])
      "a" => half_oval(at, numbers[5] / 2.0, numbers[1].copysign(numbers[5]))
      else => panic("can't trace {command}")
    })

    control = if command == "t" { at * 2.0 - control } else { given.first() else at }
    at = stroke[stroke.size - 1]
  }

  found
}

fn half_oval(from: Point, across: F64, down: F64) -> List<Point> {
  List.filled_by(33, step => {
    angle = tau * F64(step) / 64.0
    from + Point(across * (1.0 - angle.cos()), down * angle.sin())
  })
}

// Points all round the edge of each layer.
pub fn edges(layers: [Layer]) -> List<Point> {
  around = List.filled_by(12, i => Point((tau * F64(i) / 12.0).cos(), (tau * F64(i) / 12.0).sin()))
  layers.flat_map(layer => match layer {
    :fill(_, path) =>
      strokes(path).flat_map(stroke => stroke + along([stroke[stroke.size - 1], stroke[0]]))
    :line(_, width, path) => strokes(path)
      .flat_map(stroke => stroke.flat_map(point => around.map(way => point + way * (width / 2.0))))
  })
}

// A part of the plane, as the whole centimeters that lie in it.
pub type Area { cells: Set<(Int, Int)> = Set() }

fn nearest(x: F64) -> Int { x.round().to_int_clamped() }

pub fn Area.has(self, point: Point) -> Bool { @cells.has((nearest(point.x), nearest(point.y))) }

pub fn Area.painted_by(layers: [Layer]) -> Area {
  var area = Area {}
  for layer in layers {
    match layer {
      :fill(_, path) => for stroke in strokes(path) { area.fill(stroke) }
      :line(_, width, path) => for stroke in strokes(path) {
        for point in stroke { area.add_disc(point, width / 2.0) }
      }
    }
  }

  area
}

fn Area.add_disc(edit self, center: Point, radius: F64) {
  for x in nearest(center.x - radius)..=nearest(center.x + radius) {
    for y in nearest(center.y - radius)..=nearest(center.y + radius) {
      if center.distance_to(Point(F64(x), F64(y))) <= radius { @cells.add((x, y)) }
    }
  }
}

fn Area.fill(edit self, stroke: [Point]) {
  for point in stroke { @add_disc(point, 0.71) }
  var crossings = Map<Int, List<Int>>()
  for i, from in stroke {
    to = stroke[(i + 1) % stroke.size]
    for y in nearest(min(from.y, to.y).ceil())..nearest(max(from.y, to.y).ceil()) {
      x = from.x + (to.x - from.x) * (F64(y) - from.y) / (to.y - from.y)
      crossings.get_or_insert(y, []).push(nearest(x.ceil()))
    }
  }

  for y, xs in crossings {
    for span in xs.sorted().chunks(2) {
      for x in span[0]..span[1] { @cells.add((x, y)) }
    }
  }
}

// All that's within a distance of its boundary, on either side.
fn Area.fringe(self, distance: F64) -> Area {
  var fringe = Area {}
  for (x, y) in @cells {
    for (right, down) in [(1, 0), (-1, 0), (0, 1), (0, -1)] {
      if @cells.has((x + right, y + down)) { continue }
      fringe.add_disc(Point(F64(x) + F64(right) / 2.0, F64(y) + F64(down) / 2.0), distance)
    }
  }

  fringe
}

pub fn Area.grown(self, distance: F64) -> Area {
  var area = @fringe(distance)
  for cell in @cells { area.cells.add(cell) }
  area
}

pub fn Area.shrunk(self, distance: F64) -> Area {
  fringe = @fringe(distance)
  var area = Area {}
  for cell in @cells {
    if not fringe.cells.has(cell) { area.cells.add(cell) }
  }

  area
}

test "a traced disc and a traced bar are where they'd be painted" {
  area = Area.painted_by([
    :fill("", "M-20 0 a20 20 0 1 0 40 0 a20 20 0 1 0 -40 0"),
    :line("", 8.0, "M50 0 v30"),
  ])
  expect area.has(Point(0.0, -19.0))
    and area.has(Point(0.0, 19.0))
    and not area.has(Point(16.0, 16.0))
  expect area.has(Point(53.0, 15.0)) and not area.has(Point(55.0, 15.0))
  expect area.grown(10.0).has(Point(0.0, 29.0)) and not area.grown(10.0).has(Point(0.0, 31.0))
  expect area.shrunk(10.0).has(Point(9.0, 0.0)) and not area.shrunk(10.0).has(Point(11.0, 0.0))
}
