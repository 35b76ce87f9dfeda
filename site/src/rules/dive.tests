import ../sites/saloon
import ../sites/sites
import ./dive_site { Fragile }
import ./diver { Side }
import ./fixtures { exhale, hatches_in, inhale, sandy_bottom, touched, turtle_by }
import ./geometry { Point }
import ./solid { Part, Solid }

fn sip_air(edit dive: Dive, seconds: Int, kick: Side? = none) {
  for _ in 0..seconds * 5 {
    dive.advance(Controls { is_inhaling: true, kick }, 100)
    dive.advance(Controls { kick }, 100)
  }
}

test "small even breaths hold her depth" {
  var dive = Dive(sandy_bottom)
  sip_air(edit dive, 5)
  expect dive.depth().is_near(10.0, 0.1)
}

test "on full lungs she rises faster every second, until she surfaces" {
  var dive = Dive(Site { ..sandy_bottom, start: Point(5.0, 13.0) })
  var speed = 0.0
  while dive.ending is none {
    dive.advance(inhale, 1000)
    expect -dive.diver.velocity.y > speed
    speed = -dive.diver.velocity.y
  }

  expect dive.ending == :surfaced and speed > 2.5
}

test "a dive ends when the tank is empty, and then nothing moves" {
  var dive = Dive(Site { ..sandy_bottom, tank: 23_000 })
  dive.advance(inhale, 1000)
  expect dive.ending == :out_of_air
  ended = copy dive
  dive.advance(exhale, 1000)
  expect dive == ended
}

test "hovering in a ring turns her to the subject and takes its photograph" {
  var dive = Dive(Site { ..sandy_bottom, sights: [turtle_by(sandy_bottom.start)] })
  sip_air(edit dive, 3)
  expect dive.photos[0].taken_ms == 2500 and dive.diver.facing == :left
}

test "swimming straight through a ring takes no photograph" {
  var dive = Dive(Site { ..sandy_bottom, sights: [turtle_by(Point(8.0, 10.0))] })
  sip_air(edit dive, 4, kick: :right)
  expect dive.photos[0].progress() > 0.3
  sip_air(edit dive, 2, kick: :right)
  expect dive.photos[0].progress() == 0.0
}

test "a kick near the seabed blinds her, and the photograph waits for the silt to settle" {
  var dive = Dive(Site {
    ..sandy_bottom,
    solids: [Solid(:seabed, (0.0, 30.0), (10.6, 12.0))],
    sights: [turtle_by(Point(5.5, 10.2))],
  })

  dive.advance(Controls { kick: :right }, 100)
  dive.advance(exhale, 2900)
  expect dive.is_blinded() and not dive.has_every_photo()
  dive.advance(exhale, 5000)
  expect dive.has_every_photo()
}

test "the finish ends the dive only once she has every photograph" {
  start = sandy_bottom.start
  var dive = Dive(Site { ..sandy_bottom, finish: start, sights: [turtle_by(start)] })
  sip_air(edit dive, 2)
  expect dive.ending is none
  sip_air(edit dive, 1)
  expect dive.ending == :completed
}

test "the finish doesn't end the dive with one photograph missing, or from outside its ring" {
  start = sandy_bottom.start
  var dive = Dive(
    each(
      Site {
        ..sandy_bottom,
        finish: start,
        sights: [turtle_by(start), turtle_by(Point(5.8, 10.0))],
      },
      Site { ..sandy_bottom, finish: Point(5.0, 9.1), sights: [turtle_by(start)] },
    )
  )

  sip_air(edit dive, 4)
  expect dive.photo_count() == 1 and dive.ending is none
}

test "she surfaces in the step that takes her to 0.3 m" {
  var dive = Dive(sandy_bottom)
  while dive.ending is none {
    expect dive.depth() > 0.3
    dive.advance(inhale, 20)
  }

  expect dive.ending == :surfaced and dive.depth() <= 0.3
}

test "a kick stirs the silt on a deck too, under her fins" {
  deck = Solid(:deck, (0.0, 30.0), (10.6, 11.0))
  var dive = Dive(Site { ..sandy_bottom, solids: sandy_bottom.solids + [deck] })
  dive.advance(Controls { kick: :right }, 100)
  expect dive.silt.clouds.map(cloud => cloud.source) == [Point(4.3, 10.6)]
}

test "with her face against a wall, her bubbles stay on her side of it" {
  wall = Solid(:bulkhead, (6.0, 6.3), (1.0, 14.0))
  var dive = Dive(Site { ..sandy_bottom, solids: [wall] })
  sip_air(edit dive, 3, kick: :right)
  expect dive.air.bubbles.size > 10 and dive.air.bubbles.all(bubble => bubble.at.x < 6.0)
}

test "she can't swim off either end of the site" {
  var dive = Dive(sandy_bottom)
  sip_air(edit dive, 8, kick: :left)
  expect dive.diver.body().left.is_near(0.0, 0.01)

  dive = Dive(Site { ..sandy_bottom, start: Point(25.0, 10.0) })
  sip_air(edit dive, 8, kick: :right)
  expect dive.diver.body().right.is_near(30.0, 0.01)
}

test "a fast screen and a slow one give nearly the same dive" {
  frame_ms = each(4, 8, 16)
  var fast = Dive(sandy_bottom), slow = Dive(sandy_bottom)
  for controls in [inhale, exhale, exhale, inhale] {
    slow.advance(controls, 1600)
    for _ in 0..1600 / frame_ms { fast.advance(controls, frame_ms) }
  }

  expect fast.depth().is_near(slow.depth(), 0.05)
}

test "lying on the seabed is one touch, and landing again is another" {
  var dive = Dive(sandy_bottom)
  dive.advance(exhale, 20_000)
  expect dive.log.touches.map(touch => touch.thing) == [:solid(0)]
  dive.advance(inhale, 6000)
  dive.advance(exhale, 20_000)
  expect dive.log.touches.map(touch => touch.thing) == [:solid(0), :solid(0)]
}

// Her camera hangs 0.37 m below her as she sinks, and meets the nearer vase's shoulder at 13.25 m.
test "a fragile thing breaks once, and one that she just misses doesn't" {
  fragiles: List<Fragile> = [Fragile(:vase, 6.15, 14.0), Fragile(:vase, 6.0, 14.0)]
  var dive = Dive(Site { ..sandy_bottom, fragiles })
  dive.advance(exhale, 20_000)
  dive.advance(inhale, 8000)
  expect dive.depth() < 12.0
  dive.advance(exhale, 20_000)
  expect dive.log.touches.map(touch => touch.thing) == [:fragile(1), :solid(0), :solid(0)]
  expect dive.log.touches[0].at.y.is_near(12.88, 0.03)
}

const named_parts: List<(Part, Text)> = [
  (:seabed, "Seabed"), (:deck, "Deck"), (:bulkhead, "Bulkhead"), (:beam, "Beam"), (:crate, "Crate"),
  (:hatch(900_000), "Hatch"),
]

// A place above her, below her and on each side, with the controls that take her there.
const approaches: List<(Rect, Controls)> = [
  (Rect { left: 3.0, right: 7.0, top: 9.0, bottom: 9.4 }, inhale),
  (Rect { left: 3.0, right: 7.0, top: 10.6, bottom: 11.0 }, exhale),
  (Rect { left: 3.4, right: 3.8, top: 8.0, bottom: 14.0 }, Controls { kick: :left }),
  (Rect { left: 6.2, right: 6.6, top: 8.0, bottom: 14.0 }, Controls { kick: :right }),
]

test "a bump on any part of the wreck, from any side, is logged once and by name" {
  (part, name) = named_parts[each(0..named_parts.size)]
  (rect, controls) = approaches[each(0..approaches.size)]
  var dive = Dive(Site { ..sandy_bottom, solids: sandy_bottom.solids + [Solid { part, rect }] })
  dive.advance(controls, 500)
  expect touched(dive) == []
  dive.advance(controls, 2500)
  expect touched(dive) == [name]
}

// Both end at 9 m, over her tank, which tilts up to 0.28 m above her as she rises.
test "two things that she meets in the same instant are both logged" {
  fragiles: List<Fragile> = [Fragile(:lantern, 5.2, 8.0), Fragile(:chandelier, 5.3, 7.56)]
  var dive = Dive(Site { ..sandy_bottom, fragiles })
  dive.advance(inhale, 3000)
  expect touched(dive) == ["Lantern", "Chandelier"]
  expect dive.log.touches[0].ms == dive.log.touches[1].ms
  expect dive.log.touches[0].at.y.is_near(9.28, 0.02)
}

test "a small bounce on the seabed is still one touch" {
  var dive = Dive(sandy_bottom)
  dive.advance(exhale, 20_000)
  while dive.depth() > 13.72 { dive.advance(inhale, 20) }
  dive.advance(exhale, 10_000)
  expect dive.depth().is_near(13.75, 0.001) and touched(dive) == ["Seabed"]
}

test "the log agrees with someone who watches every step" (moves: List<(Controls, u8)>) {
  var dive = Dive(sandy_bottom)
  var depths: List<F64> = [10.0], breaths = List<Int>(), was_inhaling = false
  for (controls, steps) in moves {
    for _ in 0..steps {
      if dive.ending is not none { break }
      dive.advance(controls, 20)
      if controls.is_inhaling and not was_inhaling { breaths.push(depths.size * 20) }
      was_inhaling = controls.is_inhaling
      depths.push(dive.diver.at.y)
    }
  }

  expect dive.log.breaths == breaths
  expect depths.min() == dive.log.shallowest and depths.max() == dive.log.deepest
  expect dive.log.profile.size == dive.elapsed_ms / 250 + 1
  expect dive.log.profile.all(sample => sample.depth == depths[sample.ms / 20])
}

const cabin = Site {
  ..sandy_bottom,
  solids: [
    Solid(:hatch(4000), (3.0, 7.0), (8.8, 9.0)),
    Solid(:deck, (0.0, 3.0), (8.8, 9.3)),
    Solid(:deck, (7.0, 9.0), (8.8, 9.3)),
    Solid(:bulkhead, (8.8, 9.0), (9.3, 11.0)),
    Solid(:seabed, (0.0, 30.0), (11.0, 12.0)),
  ],
}

test "pushing on a hatch doesn't open it, but breathing under it does" {
  var dive = Dive(cabin)
  dive.advance(inhale, 20_000)
  expect dive.depth().is_near(9.25, 0.01)

  // It takes 7.6 liters, and the leak leaves only 7.2 of one breath.
  dive.advance(exhale, 5000)
  expect dive.air.pockets[0].swing() == 0
  dive.advance(inhale, 5000)
  dive.advance(exhale, 5000)
  dive.advance(inhale, 20_000)
  expect dive.ending == :surfaced
}

test "however she swims, she's never inside the wreck" (moves: List<(Controls, u8)>) {
  var dive = Dive(cabin)
  for (controls, length) in moves {
    dive.advance(controls, Int(length) * 8)
    expect not dive.obstacles(dive.things()).any(obstacle => obstacle.overlaps(dive.diver.body()))
    expect dive.lung_volume() < breath.full_lungs + 0.1
  }
}

// The proof says that no step ends inside a solid, but not that no step jumps over one.
test "a thin hatch stops her at the end of the fastest rise, however long a frame is" {
  depth = each(1.0, 1.2, 1.4, 1.6, 1.8)
  lid = Solid(:hatch(900_000), (0.0, 30.0), (depth - 0.1, depth))
  var dive = Dive(Site { ..sandy_bottom, start: Point(5.0, 35.0), solids: [lid] })
  dive.advance(inhale, 60_000)
  expect dive.depth().is_near(depth + 0.25, 0.01)
}

// Whether a dive would log a fragile thing, if a step left her just so.
pub fn breaks(diver: Diver, fragile: Fragile) -> Bool {
  var dive = Dive(Site { ..sandy_bottom, solids: [], fragiles: [fragile] })
  dive.diver = diver
  dive.write_log(exhale, dive.things())
  not dive.log.touches.is_empty()
}

// Every hatch of the game, with its site.
fn all_hatches() -> List<(Site, Solid)> {
  sites.all.flat_map(site => hatches_in(site).map(hatch => (site, hatch)))
}

// She's hovering at `start`, and the hatch has been lifting for `swing` milliseconds.
fn with_lifting(hatch: Solid, site: Site, start: Point, swing: Int) -> Dive {
  var dive = Dive(Site { ..site, start, fragiles: [], sights: [turtle_by(Point {})] })
  dive.air.inhale(60_000)
  dive.air.exhale(60_000, Point(hatch.rect.center().x, hatch.rect.bottom))
  for _ in 0..=swing { dive.air.drift(1) }
  dive
}

// Where an open lid's underside is drawn, at some meters from its hinge. It's 3 m by 12 cm.
fn lid_underside(hatch: Solid, along: F64) -> F64 {
  hatch.rect.top - 0.0416 * along.clamp(0.0, 3.0)
}

type Percent = Int where 0 <= it <= 100

test "an open lid stops her where it's drawn, from above or below" (share: Percent) {
  (site, hatch) = all_hatches()[each(0..all_hatches().size)]
  along = -0.8 + 0.046 * F64(share)
  is_rising = each(false, true)
  start = Point(hatch.rect.right + along, hatch.rect.top + if is_rising { 0.8 } else { -1.0 })
  var dive = with_lifting(hatch, Site { ..site, solids: [hatch] }, start, 700)
  dive.advance(Controls { is_inhaling: is_rising }, 4000)
  expect touched(dive) == ["Hatch"]
  if is_rising {
    expect dive.diver.body().top.is_near(lid_underside(hatch, along - 0.85), 0.1)
  } else {
    expect dive.diver.body().bottom.is_near(lid_underside(hatch, along + 0.85) - 0.12, 0.1)
  }
}

test "an open lid stops her at each of its ends" {
  (site, hatch) = all_hatches()[each(0..all_hatches().size)]
  (kick, from, to) = each((Side.right, -1.5, -0.85), (Side.left, 4.5, 3.85))
  start = Point(hatch.rect.right + from, hatch.rect.top - 0.12)
  var dive = with_lifting(hatch, Site { ..site, solids: [hatch] }, start, 700)
  sip_air(edit dive, 2, kick: kick)
  expect touched(dive) == ["Hatch"] and dive.diver.at.x.is_near(hatch.rect.right + to, 0.1)
}

test "at every site she lands on the open lid, and not on the deck under it" {
  (site, hatch) = all_hatches()[each(0..all_hatches().size)]
  var dive = with_lifting(hatch, site, Point(hatch.rect.right + 1.5, hatch.rect.top - 1.0), 700)
  dive.advance(exhale, 4000)
  expect touched(dive) == ["Hatch"]
}

const loose_hatch = Solid(:hatch(8000), (4.0, 7.0), (10.0, 10.12))
const by_a_hatch = Site { ..sandy_bottom, solids: [loose_hatch] }

test "a swinging lid doesn't strike her, though it sweeps right through her" {
  var dive = with_lifting(loose_hatch, by_a_hatch, Point(each(6.0, 7.0, 8.0), 8.0), 0)
  sip_air(edit dive, 1)
  expect dive.air.pockets[0].is_open() and touched(dive) == []
}

test "a lid that comes to rest on her is one touch, and she can leave it any way she likes" {
  var dive = with_lifting(loose_hatch, by_a_hatch, Point(8.5, 9.8), 600)
  dive.advance(inhale, 80)
  expect touched(dive) == []
  dive.advance(exhale, 20)
  expect touched(dive) == ["Hatch"]
  match each(0..4) {
    0 => dive.advance(inhale, 2500)
    1 => dive.advance(exhale, 2500)
    2 => sip_air(edit dive, 4, kick: :left)
    else => sip_air(edit dive, 4, kick: :right)
  }

  expect touched(dive) == ["Hatch"] and not dive.diver.is_touching(loose_hatch.open_lid())
}

test "once she's out of a lid that came to rest on her, it stops her like any other" {
  var dive = with_lifting(loose_hatch, by_a_hatch, Point(8.5, 9.8), 700)
  dive.advance(inhale, 1500)
  dive.advance(exhale, 8000)
  expect touched(dive) == ["Hatch", "Hatch"] and dive.depth().is_near(9.55, 0.01)
}

test "bubbles rise through an open lid, and a kick stirs the floor below it" {
  floor = Solid(:deck, (0.0, 30.0), (10.8, 11.0))
  site = Site { ..by_a_hatch, solids: [loose_hatch, floor] }
  var above = with_lifting(loose_hatch, site, Point(9.0, 9.3), 700)
  above.advance(Controls { kick: :right }, 20)
  expect above.silt.clouds.map(cloud => cloud.source.y) == [10.8]

  var below = with_lifting(loose_hatch, site, Point(8.0, 10.4), 700)
  below.advance(exhale, 20_000)
  expect below.air.pockets.all(pocket => pocket.amount == 0) and below.air.sky > 64_000
}

test "a kick over a hatchway stirs its silt until the lid is fully open" {
  (swing, floors) = each((0, 1), (600, 1), (700, 0))
  var dive = with_lifting(loose_hatch, by_a_hatch, Point(6.0, 9.3), swing)
  dive.advance(Controls { kick: :right }, 20)
  expect dive.silt.clouds.size == floors
}

// She's rising in the middle of a hatchway, and has just reached the hatch at this time in its
// swing.
fn reaching(hatch: Solid, site: Site, swing: Int) -> Dive {
  start = Point(hatch.rect.center().x, hatch.rect.bottom + 0.2501)
  var dive = with_lifting(hatch, site, start, swing - 1)
  dive.diver.velocity.y = -0.5
  dive.advance(inhale, 1)
  dive
}

test "the saloon's hatch stops her 0.3 s into its swing, and lets her by at 0.6 s" {
  (swing, expected) = each((300, 1), (600, 0))
  var dive = reaching(saloon.site.solids[2], saloon.site, swing)
  dive.advance(inhale, 3000)
  expect touched(dive) == List.filled(expected, "Hatch") and dive.depth() < 17.0
}

test "every hatchway stops her until its lid is upright at 0.5 s, and never after" {
  for (site, hatch) in all_hatches() {
    for swing in [1, 499, 500, 501, 699, 700] + List.filled_by(26, i => 30 * i + 15) {
      dive = reaching(hatch, site, swing)
      is_stopped = dive.diver.body().top >= hatch.rect.bottom
      expect (swing, is_stopped) == (swing, swing < 500)
      expect touched(dive) == List.filled(if is_stopped { 1 } else { 0 }, "Hatch")
    }
  }
}
