fn swim_for(edit diver: Diver, ms: Int, lift: F64 = 0.0, obstacles: [Rect] = []) {
  for _ in 0..ms / 20 { diver.swim(lift, obstacles, 0.02) }
}

test "she goes on rising for a moment after she turns heavy" {
  var diver = Diver { at: Point(0.0, 10.0) }
  swim_for(edit diver, 2000, lift: 1.0)
  turned_at = diver.at.y
  swim_for(edit diver, 500, lift: -1.0)
  expect diver.at.y < turned_at and diver.velocity.y < 0.0
  swim_for(edit diver, 500, lift: -1.0)
  expect diver.velocity.y > 0.0
}

test "one kick glides her about half a meter, and not up or down" {
  var diver = Diver { at: Point(0.0, 10.0) }
  expect diver.begin_kick(:left)
  expect not diver.begin_kick(:left)
  swim_for(edit diver, 10_000)
  expect diver.at.x.is_near(-0.58, 0.02) and diver.at.y == 10.0
}

test "she slides along a floor without going through it" {
  var diver = Diver { at: Point(0.0, 10.0) }
  floor = Rect { left: -5.0, right: 5.0, top: 11.0, bottom: 11.1 }
  swim_for(edit diver, 5000, lift: -3.0, obstacles: [floor])
  _ = diver.begin_kick(:right)
  swim_for(edit diver, 5000, lift: -3.0, obstacles: [floor])
  expect diver.at.y.is_near(10.75, 0.01) and diver.at.x > 0.5
}
