import ./dive_site { Fragile, Site }
import ./fixtures { sandy_bottom, turtle_by }
import ./replay { Replay }
import ./solid { Solid }

// She starts at the finish here, with nothing to photograph.
const doorstep = Site { ..sandy_bottom, name: "Doorstep", sights: [], finish: sandy_bottom.start }

fn dived(site: Site) -> Recording {
  var recording = Recording(site)
  recording.advance([], 100, 0.0)
  recording
}

fn earned(site: Site) -> List<Award> { Award.all.filter(award => award.is_earned(dived(site))) }

test "each award has its own condition, and all need a finished dive" {
  expect earned(doorstep) == [:finished, :thrifty, :untouched]
  expect earned(Site { ..doorstep, tank: 43_000 }) == [:finished, :thrifty, :untouched]
  expect earned(Site { ..doorstep, tank: 42_999 }) == [:finished, :untouched]
  expect earned(Site { ..doorstep, fragiles: [Fragile(:vase, 5.0, 10.5)] }) == [:finished, :thrifty]
  expect earned(sandy_bottom) == []
}

test "a bump costs a star, just as a break does" {
  var recording = Recording(Site {
    ..doorstep,
    solids: [Solid(:crate, (4.0, 6.0), (10.3, 11.0))],
    sights: [turtle_by(doorstep.start)],
  })

  for _ in 0..30 { recording.advance([], 100, 0.0) }
  expect Award.all.filter(award => award.is_earned(recording)) == [:finished, :thrifty]
}

test "a site keeps its best dive" {
  var records = Records {}
  records.note(dived(Site { ..doorstep, tank: 30_000, fragiles: [Fragile(:vase, 5.0, 10.5)] }))
  expect records.stars_at("Doorstep") == 1
  records.note(dived(Site { ..doorstep, tank: 30_000 }))
  expect records.stars_at("Doorstep") == 2
  records.note(dived(doorstep))
  records.note(dived(Site { ..doorstep, tank: 30_000 }))
  expect (records.stars_at("Doorstep"), records.stars_at("Elsewhere")) == (3, 0)
}

test "practice earns nothing, even if it's taken over at the start, or started again" {
  var practice = Replay(dived(doorstep), 0).take_over() else panic("she hasn't finished yet")
  if each(false, true) { practice = practice.restarted() }
  practice.advance([], 100, 0.0)
  expect practice.dive == dived(doorstep).dive
  var records = Records {}
  records.note(practice)
  expect records == Records {} and not Award.all.any(award => award.is_earned(practice))
}
