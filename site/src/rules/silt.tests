const floors: List<Rect> = [
  Rect { left: 0.0, right: 20.0, top: 14.0, bottom: 15.0 },
  Rect { left: 0.0, right: 10.0, top: 10.0, bottom: 10.5 },
]

fn after_a_kick(fins: Point) -> Silt {
  var silt = Silt {}
  silt.stir(fins, 1.0, floors)
  silt.settle(2.0)
  silt
}

test "a kick stirs the nearest floor below it, and more when it's nearer" {
  low = after_a_kick(Point(5.0, 9.5))
  high = after_a_kick(Point(5.0, 8.5))
  expect low.clouds.map(cloud => cloud.source) == [Point(5.0, 10.0)]
  expect low.murk_at(Point(6.0, 9.0)) > blinding_murk
  expect 0.0 < high.murk_at(Point(6.0, 9.0)) < blinding_murk
  expect low.murk_at(Point(10.0, 9.0)) == 0.0
}

test "a kick stirs nothing from high above a deck, under it or beside it" {
  expect after_a_kick(each(Point(5.0, 8.0), Point(5.0, 11.0), Point(11.0, 9.5))).clouds.is_empty()
}

test "silt settles" {
  var silt = after_a_kick(Point(5.0, 9.5))
  silt.settle(10.0)
  expect silt.clouds.is_empty()
}
