import ./dive_site { Fragile, Site }
import ./fixtures { exhale, sandy_bottom, turtle_by }
import ./solid { Solid }

// She starts at the line here, with nothing to photograph.
const doorstep = Site { ..sandy_bottom, name: "Doorstep", sights: [], line: sandy_bottom.start }

fn dived(site: Site) -> Dive {
  var dive = Dive(site)
  dive.advance(exhale, 100)
  dive
}

fn earned(site: Site) -> List<Award> { Award.all.filter(award => award.is_earned(dived(site))) }

test "each award has its own condition, and all need a finished dive" {
  expect earned(doorstep) == [:finished, :thrifty, :untouched]
  expect earned(Site { ..doorstep, tank: 43_000 }) == [:finished, :thrifty, :untouched]
  expect earned(Site { ..doorstep, tank: 42_999 }) == [:finished, :untouched]
  expect earned(Site { ..doorstep, fragiles: [Fragile(:vase, 5.0, 10.5)] }) == [:finished, :thrifty]
  expect earned(sandy_bottom) == []
}

test "a bump costs a star, just as a break does" {
  var dive = Dive(Site {
    ..doorstep,
    solids: [Solid(:crate, (4.0, 6.0), (10.3, 11.0))],
    sights: [turtle_by(doorstep.start)],
  })

  dive.advance(exhale, 3000)
  expect Award.all.filter(award => award.is_earned(dive)) == [:finished, :thrifty]
}

test "a site keeps its best dive" {
  var records = Records {}
  records.note(dived(Site { ..doorstep, tank: 30_000, fragiles: [Fragile(:vase, 5.0, 10.5)] }))
  expect records.stars_at("Doorstep") == 1
  records.note(dived(Site { ..doorstep, tank: 30_000 }))
  expect records.stars_at("Doorstep") == 2
  records.note(dived(doorstep))
  records.note(dived(Site { ..doorstep, tank: 30_000 }))
  expect (records.stars_at("Doorstep"), records.stars_at("Elsewhere")) == (3, 0)
}
