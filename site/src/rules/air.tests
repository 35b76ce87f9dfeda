// The hatch's underside is at 10 m, where 16 liters from the surface just match its 8 kg.
const hatchway: List<Solid> = [
  Solid(:hatch(8000), (4.0, 6.0), (9.8, 10.0)),
  Solid(:deck, (0.0, 4.0), (9.8, 10.5)),
  Solid(:deck, (6.0, 9.0), (9.8, 10.5)),
]

fn blow(edit air: Air, amount: Amount, at: Point, seconds: Int = 20) {
  air.inhale(amount)
  air.exhale(amount, at)
  for _ in 0..seconds * 50 { air.drift(20) }
}

test "a bubble in open water ends in the sky" {
  var air = Air(50_000, hatchway)
  blow(edit air, 3000, Point(12.0, 12.0), seconds: 7)
  expect air.bubbles.size == 1 and air.sky == 0
  blow(edit air, 0, Point(12.0, 12.0), seconds: 2)
  expect (air.tank, air.lungs, air.bubbles.size, air.sky) == (47_000, 0, 0, 3000)
}

test "she can't breathe more than there is" {
  var air = Air(1000, [])
  air.fill_vest(300)
  air.inhale(5000)
  expect (air.tank, air.vest, air.lungs) == (0, 300, 700)
  air.exhale(5000, Point(0.0, 5.0))
  expect air.bubbles.map(bubble => bubble.amount) == [700]
}

test "a full pocket spills the rest" {
  var air = Air(50_000, [Solid(:deck, (0.0, 5.0), (9.0, 10.0))])
  blow(edit air, 20_000, Point(2.0, 12.0))
  expect (air.pockets[0].amount, air.sky) == (6000, 14_000)
}

test "a hatch stays shut on a tie, opens with one more unit, and lets its air go" {
  var air = Air(50_000, hatchway)
  blow(edit air, 16_000, Point(5.0, 12.0))
  expect (air.pockets[0].amount, air.pockets[0].swing()) == (16_000, 0)
  blow(edit air, 1, Point(5.0, 12.0))
  expect air.pockets[0].is_open()
  expect (air.pockets[0].amount, air.sky) == (0, 16_001)
}

test "even a great gulp of air goes up through the hatchway, and not along the deck" {
  var air = Air(50_000, hatchway)
  blow(edit air, 40_000, Point(5.0, 12.0), seconds: 3)
  expect air.bubbles.map(bubble => (bubble.at.x, bubble.amount)) == [(5.0, 40_000)]
}

test "the air from one hatch swells enough to lift a heavier one above it" {
  upper = [
    Solid(:hatch(10_000), (4.0, 6.0), (4.8, 5.0)),
    Solid(:deck, (0.0, 4.0), (4.8, 5.5)),
    Solid(:deck, (6.0, 9.0), (4.8, 5.5)),
  ]
  var air = Air(50_000, hatchway + upper)
  blow(edit air, 16_001, Point(5.0, 12.0))
  expect air.pockets.count(pocket => pocket.is_open()) == 2
}
