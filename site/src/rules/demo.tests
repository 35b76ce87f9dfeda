import ../sites/wheelhouse

test "it's joined 15 s in, and again after the guide has finished" {
  var demo = Demo(wheelhouse.site)
  demo.tick(100)
  joined = copy demo.dive
  expect joined.elapsed_ms == 15_000
  demo.tick(100)
  expect demo.dive.elapsed_ms == 15_100
  while demo.dive.ending is none { demo.tick(100) }
  demo.tick(100)
  expect demo.dive == joined
}
