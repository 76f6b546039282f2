import ./samples { at, calm_port, cargo_of, coaster }

fn delayed(delays: [Delay]) -> Vessel {
  with_delays(calm_port([("A", coaster(earliest: 20))]), delays).vessels["A"]
}

fn stop(at_minute: Minutes, minutes: Minutes) -> Delay {
  :stoppage(Stoppage { vessel: "A", at_minute, minutes })
}

test "being late never lets a ship come earlier" {
  expect delayed([:late(Late { vessel: "A", until: at(50) })]) == coaster(earliest: 50)
  expect delayed([:late(Late { vessel: "A", until: at(10) })]) == coaster(earliest: 20)
}

test "a stoppage holds the cargo where it is, at any point of the work or after it" {
  expect delayed([stop(0, 30)]).cargo == cargo_of([(0, 0), (30, 0), (130, 1000)])
  expect delayed([stop(25, 30)]).cargo == cargo_of([(0, 0), (25, 250), (55, 250), (130, 1000)])
  expect delayed([stop(100, 30)]).cargo == cargo_of([(0, 0), (100, 1000), (130, 1000)])
  expect delayed([stop(120, 30)]).cargo == cargo_of([(0, 0), (100, 1000), (120, 1000), (150, 1000)])
  expect delayed([stop(25, 0)]).cargo == coaster().cargo
}

test "a second stoppage counts the minutes of the first" {
  expect delayed([stop(0, 30), stop(80, 5)]).cargo
    == cargo_of([(0, 0), (30, 0), (80, 500), (85, 500), (135, 1000)])
}

test "a delay that can't apply is refused" {
  expect delayed([:late(Late { vessel: "B", until: at(50) })]) fails :unknown_vessel("B")
  expect delayed([stop(0, 4_223_371_679)]) fails :endless("A")
}
