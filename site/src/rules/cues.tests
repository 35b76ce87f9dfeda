import ./dive_site { Fragile, Site }
import ./diver { Controls }
import ./fixtures { exhale, inhale, sandy_bottom }
import ./solid { Solid }

test "sinking through a vase is one smash and then one thud" {
  var dive = Dive(Site { ..sandy_bottom, fragiles: [Fragile(:vase, 5.0, 14.0)] })
  var heard = List<Cue>()
  for _ in 0..100 {
    before = Snapshot(dive)
    dive.advance(exhale, 100)
    heard.append(before.cues_until(dive))
    expect before.breath_until(dive) <= 0.0
  }

  expect heard == [:smash, :thud]
}

test "a hatch creaks once, as it starts to lift" {
  var dive = Dive(Site { ..sandy_bottom, solids: [Solid(:hatch(1500), (4.0, 7.0), (8.8, 9.0))] })
  var swings_heard = List<Int>()
  for _ in 0..500 {
    before = Snapshot(dive)
    dive.advance(exhale, 20)
    if before.cues_until(dive).has(:creak) { swings_heard.push(dive.air.pockets[0].swing()) }
  }

  expect swings_heard == [20]
}

test "bumping an open lid is a thud" {
  var dive = Dive(Site { ..sandy_bottom, solids: [Solid(:hatch(300), (3.0, 6.0), (8.8, 9.0))] })
  dive.advance(Controls { kick: :right }, 2000)
  before = Snapshot(dive)
  dive.advance(inhale, 8000)
  expect dive.log.touches.map(touch => touch.thing) == [:lid(0)]
  expect before.cues_until(dive) == [:thud]
}
