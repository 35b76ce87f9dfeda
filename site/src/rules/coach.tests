import ./dive_site { Fragile, Sight, Site }
import ./diver { Controls }
import ./fixtures { exhale, inhale, sandy_bottom, turtle_by }
import ./solid { Solid }
import ./geometry { Point }

// The first three words of each thing that the coach says in ten seconds.
fn heard(site: Site, controls: Controls) -> List<Text> {
  var dive = Dive(site), openings = List<Text>()
  for _ in 0..100 {
    opening = advice(dive).split(' ').list()[..3].join(" ")
    if openings.last() != opening { openings.push(opening) }
    dive.advance(controls, 100)
  }

  openings
}

test "the coach warns of a fast rise before it's too late" {
  expect heard(sandy_bottom, inhale) == ["Breathe gently around", "Her air swells", "Her air has"]
}

test "the coach tells a break from a bump, and then moves on" {
  site = Site { ..sandy_bottom, fragiles: [Fragile(:vase, 5.0, 14.0)] }
  expect heard(site, exhale)[1..] == ["She broke the", "She bumped the", "Breathe gently around"]
}

test "the coach leads from a ring to the finish" {
  site = Site {
    ..sandy_bottom,
    solids: [],
    sights: [turtle_by(sandy_bottom.start + Point(0.0, 0.5))],
  }

  expect heard(site, exhale) == ["Steady now. Keep", "That’s every photograph."]
}

test "the coach mentions a hatch only while it's near and her bubbles can reach it" {
  hatch = Solid(:hatch(9000), (4.0, 7.0), (6.0, 6.2))
  deck = Solid(:deck, (0.0, 9.0), (8.0, 8.2))
  expect heard(Site { ..sandy_bottom, solids: [hatch] }, exhale)
    == ["The hatch leaks.", "Breathe gently around"]
  expect heard(Site { ..sandy_bottom, solids: [hatch, deck] }, exhale) == ["Breathe gently around"]
}

test "the coach names the first photograph that's still to take" {
  harp = Sight { ..turtle_by(Point(20.0, 10.0)), subject: :harp }
  sights: List<Sight> = [turtle_by(Point(5.0, 10.5)), harp, turtle_by(Point(25.0, 10.0))]
  var dive = Dive(Site { ..sandy_bottom, sights })
  dive.advance(exhale, 3000)
  expect advice(dive) == "Next, photograph the harp." and dive.next_ring() == harp.ring
}

// Trimming her takes 21.5 liters.
test "the coach warns when less than a tenth of the tank is left" {
  expect heard(Site { ..sandy_bottom, tank: 23_800 }, exhale)[0] == "The tank is"
  expect heard(Site { ..sandy_bottom, tank: 23_900 }, exhale)[0] == "Breathe gently around"
}

test "the coach explains the silt once it blinds her" {
  expect heard(sandy_bottom, Controls { kick: :right }).last() == "Her fins stirred"
}
