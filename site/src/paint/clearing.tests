type Mark = Int where 0 <= it <= 8
data Box { x: Mark, y: Mark, width: Mark, height: Mark }

fn rect_of(box: Box) -> Rect {
  (left, top) = (F64(box.x), F64(box.y))
  Rect {
    left,
    top,
    right: left + 1.0 + F64(box.width / 2),
    bottom: top + 1.0 + F64(box.height / 2),
  }
}

test "it finds the nearest room whenever there is any" (wanted: Box, boxes: List<Box>) {
  within = Rect { left: 1.0, right: 8.0, top: 2.0, bottom: 7.0 }
  panels = boxes.map(rect_of)
  goal = rect_of(wanted)
  var distances = List<F64>()
  for x in 1..8 {
    for y in 2..7 {
      place = rect_of(Box { ..wanted, x, y })
      if place.right > 8.0 or place.bottom > 7.0 { continue }
      if not panels.any(panel => panel.overlaps(place)) {
        distances.push(place.center().distance_to(goal.center()))
      }
    }
  }

  found = nearest(goal, within, panels)
  expect found.map(place => place.center().distance_to(goal.center())) == distances.min()
  if found is some(place) {
    expect (place.width(), place.height()) == (goal.width(), goal.height())
  }
}
