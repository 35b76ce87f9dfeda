test "a breath is counted when it begins" {
  var log = DiveLog(10.0)
  for second, is_inhaling in [true, true, false, false, true, false] {
    log.note_breath(second * 1000, is_inhaling)
  }

  expect log.breaths == [0, 4000]
}

test "depth is sampled four times a second, but the extremes miss nothing" {
  var log = DiveLog(10.0)
  for index, depth in [12.0, 7.0, 9.0, 8.0, 11.0] { log.note_depth((index + 1) * 100, depth) }
  expect log.profile.map(sample => (sample.ms, sample.depth))
    == [(0, 10.0), (300, 9.0), (500, 11.0)]
  expect (log.shallowest, log.deepest) == (7.0, 12.0)
}
