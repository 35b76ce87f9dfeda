import ./geometry { Point }
import ./solid { Solid }

test "shares that would each round up still add up to the tankful" {
  var air = Air(20_000, [Solid(:deck, (0.0, 9.0), (0.5, 1.0))])
  air.fill_vest(1000)
  air.inhale(11_400)
  air.exhale(2600, Point(4.0, 2.0))
  air.exhale(1600, Point(12.0, 2.0))
  air.exhale(3600, Point(12.0, 20.0))
  for _ in 0..100 { air.drift(20) }
  expect shares_of(air).map(share => share.liters) == [8, 4, 4, 2, 2]
  expect shares_of(air).map(share => share.place) == Place.all
}
