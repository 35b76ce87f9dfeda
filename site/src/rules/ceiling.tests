fn ceilings_of_first(solids: [Solid]) -> List<Ceiling> {
  ceilings_of(solids).filter(ceiling => ceiling.solid == 0)
}

test "a bare plate holds only a film of air" {
  [ceiling] = ceilings_of([Solid(:deck, (0.0, 5.0), (9.0, 10.0))]) else panic("expected one")
  expect ceiling.capacity().is_near(3.0, 0.001)
  expect ceiling.spills[0].x > 5.0
}

test "a beam divides a ceiling into bays, which spill under the beam and not the walls" {
  bays = ceilings_of_first([
    Solid(:deck, (0.0, 10.0), (9.0, 10.0)),
    Solid(:bulkhead, (9.0, 10.0), (10.0, 13.0)),
    Solid(:beam, (4.0, 4.5), (10.0, 10.5)),
    Solid(:bulkhead, (0.0, 1.0), (10.0, 13.0)),
  ])
  expect bays.map(ceiling => ceiling.space) == [
    Rect { left: 1.0, right: 4.0, top: 10.0, bottom: 10.5 },
    Rect { left: 4.5, right: 9.0, top: 10.0, bottom: 10.5 },
  ]
  expect bays.map(ceiling => ceiling.spills[0]) == [Point(4.6, 10.5), Point(3.9, 10.5)]
}

test "the deck on each side of a hatch traps air under it" {
  bays = ceilings_of_first([
    Solid(:hatch(8000), (4.0, 6.0), (9.0, 9.25)),
    Solid(:deck, (0.0, 4.0), (9.0, 9.75)),
    Solid(:deck, (6.0, 9.0), (9.0, 9.75)),
  ])
  expect bays.map(ceiling => ceiling.capacity()) == [15.0]
}
