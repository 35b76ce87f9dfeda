import ./dive_site { Fragile, Site }
import ./fixtures { exhale, sandy_bottom }

// She starts at the line here, with nothing to photograph.
const doorstep = Site { ..sandy_bottom, name: "Doorstep", sights: [], line: sandy_bottom.start }

fn dived(site: Site) -> Dive {
  var dive = Dive(site)
  dive.advance(exhale, 100)
  dive
}

fn earned(site: Site) -> List<Award> { Award.all.filter(award => award.is_earned(dived(site))) }

test "each award has its own condition, and all need a finished dive" {
  expect earned(doorstep) == [:finished, :thrifty, :untouched]
  expect earned(Site { ..doorstep, tank: 43_000 }) == [:finished, :thrifty, :untouched]
  expect earned(Site { ..doorstep, tank: 42_999 }) == [:finished, :untouched]
  expect earned(Site { ..doorstep, fragiles: [Fragile(:vase, 5.0, 10.5)] }) == [:finished, :thrifty]
  expect earned(sandy_bottom) == []
}

test "a site keeps its best dive" {
  var records = Records {}
  records.note(dived(Site { ..doorstep, tank: 30_000 }))
  expect records.stars_at("Doorstep") == 2
  records.note(dived(doorstep))
  records.note(dived(Site { ..doorstep, tank: 30_000 }))
  expect (records.stars_at("Doorstep"), records.stars_at("Elsewhere")) == (3, 0)
}
