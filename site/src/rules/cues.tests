import ./dive_site { Fragile, Site }
import ./fixtures { exhale, sandy_bottom }

test "sinking through a vase is one smash and then one thud" {
  var dive = Dive(Site { ..sandy_bottom, fragiles: [Fragile(:vase, 5.0, 14.0)] })
  var heard = List<Cue>()
  for _ in 0..100 {
    before = Snapshot(dive)
    dive.advance(exhale, 100)
    heard.append(before.cues_until(dive))
    expect before.breath_until(dive) <= 0.0
  }

  expect heard == [:smash, :thud]
}
