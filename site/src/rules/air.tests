// The hatch's underside is at 10 m, where 16 liters from the surface just match its 8 kg.
const hatchway: List<Solid> = [
  Solid(:hatch(8000), (4.0, 6.0), (9.8, 10.0)),
  Solid(:deck, (0.0, 4.0), (9.8, 10.5)),
  Solid(:deck, (6.0, 9.0), (9.8, 10.5)),
]

fn blow(edit air: Air, amount: Amount, at: Point, seconds: Int = 20) {
  air.inhale(amount)
  air.exhale(amount, at)
  for _ in 0..seconds * 50 { air.drift(20) }
}

test "a bubble in open water ends in the sky" {
  var air = Air(50_000, hatchway)
  blow(edit air, 3000, Point(12.0, 12.0), seconds: 7)
  expect air.bubbles.size == 1 and air.sky == 0
  blow(edit air, 0, Point(12.0, 12.0), seconds: 2)
  expect (air.tank, air.lungs, air.bubbles.size, air.sky) == (47_000, 0, 0, 3000)
}

test "she can't breathe more than there is" {
  var air = Air(1000, [])
  air.fill_vest(300)
  air.inhale(5000)
  expect (air.tank, air.vest, air.lungs) == (0, 300, 700)
  air.exhale(5000, Point(0.0, 5.0))
  expect air.bubbles.map(bubble => bubble.amount) == [700]
}

test "a full pocket spills the rest" {
  var air = Air(50_000, [Solid(:deck, (0.0, 5.0), (9.0, 10.0))])
  blow(edit air, 20_000, Point(2.0, 12.0))
  expect (air.pockets[0].amount, air.sky) == (6000, 14_000)
}

// The air is in the pocket when this returns, and none of it has leaked yet.
pub fn fill_pocket(edit air: Air, index: Int, amount: Amount) {
  space = air.pockets[index].ceiling.space
  air.inhale(amount)
  air.exhale(amount, Point(space.center().x, space.top))
  air.drift(0)
}

test "a hatch stays shut on a tie, opens with one more unit, and lets its air go" {
  (amount, swing, left) = each((16_000, 0, 12_000), (16_001, 700, 0))
  var air = Air(50_000, hatchway)
  fill_pocket(edit air, 0, amount)
  expect air.pockets[0].amount == amount
  for _ in 0..1000 { air.drift(20) }
  expect (air.pockets[0].amount, air.pockets[0].swing()) == (left, swing)
  expect air.sky + air.bubbles.sum(bubble => bubble.amount) == amount - left
  expect air.bubbles.is_empty() == (left == 0)
}

test "a hatch that has begun to lift keeps its air, so it's never left halfway" {
  var air = Air(50_000, hatchway)
  fill_pocket(edit air, 0, 16_001)
  for _ in 0..699 { air.drift(1) }
  expect (air.pockets[0].amount, air.pockets[0].swing()) == (16_001, 699)
}

test "over any steps, a hatch leaks a unit in 5 ms until it's empty, and a deck leaks none" (
  amount: u8,
  steps: List<u8>,
) {
  var air = Air(50_000, hatchway), elapsed_ms = 0
  fill_pocket(edit air, 0, amount)
  fill_pocket(edit air, 1, 1000)
  for ms in steps {
    air.drift(ms)
    elapsed_ms += ms
    expect air.pockets.map(pocket => pocket.amount)
      == [max(Int(amount) - elapsed_ms / 5, 0), 1000, 0]
  }
}

test "a hatch that has stood empty makes no bubbles, and leaks no faster afterward" {
  var air = Air(50_000, hatchway)
  for _ in 0..500 { air.drift(20) }
  expect air.bubbles.is_empty()
  fill_pocket(edit air, 0, 1000)
  air.drift(20)
  expect air.pockets[0].amount == 996
}

test "a leak rises from the middle of the hatch's top, and gathers under the deck above" {
  ms = each(1, 7, 20)
  var air = Air(50_000, hatchway + [Solid(:deck, (0.0, 9.0), (6.0, 6.8))])
  fill_pocket(edit air, 0, 2000)
  for _ in 0..5000 / ms { air.drift(ms) }

  // Those 3 m take 2 s, and a bubble leaves about every 12 cm.
  expect 20 <= air.bubbles.size <= 26
  expect air.bubbles.all(bubble => bubble.at.x == 5.0 and 6.8 < bubble.at.y < 9.8)
  expect air.bubbles.any(bubble => bubble.at.y > 9.6)
  for _ in 0..8000 / ms { air.drift(ms) }
  expect air.pockets.map(pocket => pocket.amount) == [0, 0, 0, 2000] and air.bubbles.is_empty()
}

test "even a great gulp of air goes up through the hatchway, and not along the deck" {
  var air = Air(50_000, hatchway)
  blow(edit air, 40_000, Point(5.0, 12.0), seconds: 3)
  expect air.bubbles.map(bubble => (bubble.at.x, bubble.amount)) == [(5.0, 40_000)]
}

test "the air from one hatch swells enough to lift a heavier one above it" {
  upper = [
    Solid(:hatch(10_000), (4.0, 6.0), (4.8, 5.0)),
    Solid(:deck, (0.0, 4.0), (4.8, 5.5)),
    Solid(:deck, (6.0, 9.0), (4.8, 5.5)),
  ]
  var air = Air(50_000, hatchway + upper)
  blow(edit air, 16_001, Point(5.0, 12.0))
  expect air.pockets.count(pocket => pocket.is_open()) == 2
}

type Decimeters = Int where 1 <= it <= 6

// A deck whose underside is at 10 m, with a beam of each length hanging from it, a meter apart.
fn ribbed_deck(beams: [Decimeters]) -> List<Solid> {
  var solids: List<Solid> = [Solid(:deck, (0.0, 1.25 * F64(beams.size) + 1.0), (9.5, 10.0))]
  for index, length in beams {
    left = 1.25 * F64(index) + 1.0
    solids.push(Solid(:beam, (left, left + 0.25), (10.0, 10.0 + F64(length) / 10.0)))
  }

  solids
}

// Air is trapped down to the longest beam on a bay's left or the longest on its right, whichever is
// shorter. Each decimeter of a bay holds 3 liters from the surface, and a film holds 1.2.
fn brimful(beams: [Decimeters], bay: Int) -> Int {
  max(3000 * min(beams[..bay].max() else 0, beams[bay..].max() else 0), 1200)
}

test "under any beams, air fills its bay to the brim and comes to rest" (
  lengths: List<Decimeters>,
  choice: u8,
) {
  // Six beams can't trap all of this air.
  beams = lengths[..min(lengths.size, 6)]
  bay = Int(choice) % (beams.size + 1)
  var air = Air(120_000, ribbed_deck(beams))
  mouth = Point(1.25 * F64(bay) + 0.5, 11.0)
  for _ in 0..11 { blow(edit air, 10_000, mouth, seconds: 1) }
  blow(edit air, 10_000, mouth)

  expect air.bubbles.size == 0 and air.sky > 0
  for other in 0..=beams.size {
    expect air.pockets[other].amount < brimful(beams, other) + 10
  }

  expect air.pockets[bay].amount > brimful(beams, bay) - 10
}

// Half a second's breath is a column 75 cm tall, which is six or seven bubbles.
test "pockets that are spilling don't break her breath into more bubbles" {
  var air = Air(50_000, ribbed_deck([3, 2]))
  blow(edit air, 10_000, Point(2.0, 11.0))
  air.inhale(10_000)
  for _ in 0..1000 {
    air.drift(4)
    air.exhale(10, Point(2.0, 10.75))
  }

  expect 6 <= air.bubbles.count(bubble => bubble.at.x == 2.0) <= 7
}

type StepLength = Int where 2 <= it <= 20

test "however fast the screen, and whatever is spilling, bubbles are over a decimeter apart" (
  lengths: List<Decimeters>,
  choice: u8,
  ms: StepLength,
) {
  beams = lengths[..min(lengths.size, 6)]
  mouth = Point(1.25 * F64(Int(choice) % (beams.size + 1)) + 0.5, 11.0)
  var air = Air(120_000, ribbed_deck(beams))
  air.inhale(120_000)
  for _ in 0..3000 / ms {
    air.drift(ms)
    air.exhale(40 * ms, mouth)
  }

  expect air.bubbles.size > 5
  for index, bubble in air.bubbles {
    expect air.bubbles[..index].all(other => other.at.distance_to(bubble.at) > 0.1)
  }
}
