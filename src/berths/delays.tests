import random
import ./checker { problems_alone }
import ./model
import ./samples {
  arrived, at, booking_of, calm_port, cargo_of, coaster, drafts_of, late, quay_of, stop, tide_of,
}

fn vessel_after(delays: [Delay], vessel: Vessel = coaster(earliest: 20)) -> Vessel {
  with_delays(calm_port([("A", vessel)]), delays).vessels["A"]
}

test "being late never lets a ship come earlier" {
  expect vessel_after([late("A", 50)]) == coaster(earliest: 50)
  expect vessel_after([late("A", 10)]) == coaster(earliest: 20)
}

test "a stoppage holds the cargo where it is, at any point of the work or after it" {
  expect vessel_after([stop("A", 0, 30)]).cargo == cargo_of([(0, 0), (30, 0), (130, 1000)])
  expect vessel_after([stop("A", 25, 30)]).cargo
    == cargo_of([(0, 0), (25, 250), (55, 250), (130, 1000)])
  expect vessel_after([stop("A", 100, 30)]).cargo == cargo_of([(0, 0), (100, 1000), (130, 1000)])
  expect vessel_after([stop("A", 120, 30)]).cargo
    == cargo_of([(0, 0), (100, 1000), (120, 1000), (150, 1000)])
  expect vessel_after([stop("A", 25, 0)]).cargo == coaster().cargo
}

test "the weight during a stoppage is rounded up, whether the ship is loading or unloading" {
  vessel = Vessel { ..coaster(), cargo: cargo_of([(0, 0), (3, 1000), (6, 0)]) }
  expect vessel_after([stop("A", 1, 10)], vessel).cargo
    == cargo_of([(0, 0), (1, 333.334), (11, 333.334), (13, 1000), (16, 0)])
  expect vessel_after([stop("A", 5, 10)], vessel).cargo
    == cargo_of([(0, 0), (3, 1000), (5, 333.334), (15, 333.334), (16, 0)])
}

test "rounding the weight up can't hide a grounding, where more cargo means less draft" {
  // It stops with 333.333… t aboard, and so draws a little over 5 m as the tide falls to 5 m.
  vessel = Vessel {
    ..coaster(),
    cargo: cargo_of([(0, 0), (3, 1000)]),
    drafts: drafts_of([(0, 6), (333.334, 5), (1000, 5)]),
  }

  port = Scenario {
    ..calm_port([]),
    quay: quay_of([(0, 200, 5.5)]),
    tide: tide_of([(0, 2), (4, 2), (5, 0), (6, 2), (100, 2)]),
  }

  expect problems_alone(port, vessel_after([stop("A", 1, 10)], vessel), booking_of(5, 0, 13))
    is [:too_shallow(_)]
}

test "a draft table is deepened only if it falls somewhere, and a weight was rounded" {
  rising = Vessel { ..coaster(), cargo: cargo_of([(0, 0), (3, 1000)]) }
  expect vessel_after([stop("A", 1, 10)], rising).drafts == rising.drafts

  falling = Vessel { ..rising, drafts: drafts_of([(0, 4), (500, 7), (1000, 6)]) }
  expect vessel_after([stop("A", 3, 10)], falling).drafts == falling.drafts
  expect vessel_after([stop("A", 1, 10)], falling).drafts
    == drafts_of([(0, 4.001), (500, 7.001), (1000, 6.001)])

  absurd = Vessel { ..rising, drafts: drafts_of([(0, 1_000_000), (1000, 0)]) }
  expect vessel_after([stop("A", 1, 10)], absurd) fails :bottomless("A")
}

test "a second stoppage counts the minutes of the first" {
  expect vessel_after([stop("A", 0, 30), stop("A", 80, 5)]).cargo
    == cargo_of([(0, 0), (30, 0), (80, 500), (85, 500), (135, 1000)])
}

test "an arrival is kept wherever it is in the list, and may be repeated but not changed" {
  lateness = late("A", 50)
  expected = Vessel { ..vessel_after([lateness, stop("A", 25, 30)]), arrived: at(10) }
  expect vessel_after([arrived("A", 10), lateness, stop("A", 25, 30)]) == expected
  expect vessel_after([stop("A", 25, 30), arrived("A", 10), lateness, arrived("A", 10)]) == expected

  changed = arrived("A", each(9, 11))
  expect vessel_after([arrived("A", 10), lateness, changed]) fails :arrived_twice("A")
  expect vessel_after([arrived("A", 11)], expected) fails :arrived_twice("A")
}

test "a delayed scenario keeps its arrivals when it's saved" {
  port = with_delays(calm_port([("A", coaster())]), [arrived("A", 10)])
  expect json.decode_strict<Scenario>(json.encode(port)) == port
}

test "a delay that can't apply is refused" {
  expect vessel_after([late("B", 50)]) fails :unknown_vessel("B")
  expect vessel_after([arrived("B", 50)]) fails :unknown_vessel("B")
  expect vessel_after([stop("A", 0, 4_223_371_679)]) fails :endless("A")
}

test "delays leave the scenario that the model's do" (seed: u64) {
  var rng = random.new(seed)
  port = model.random_port(edit rng)
  delays = model.random_delays(edit rng, port)
  found = with_delays(port, delays)
  expect found == model.delayed(port, delays)
  expect found.vessels.keys() == port.vessels.keys()
}

test "a list is refused just if a stoppage starts too soon, and its ship is named" (seed: u64) {
  var rng = random.new(seed)
  port = model.random_port(edit rng)
  var delays = List<Delay>(), culprit: Text? = none
  for _ in 0..4 {
    for delay in model.careless_delays(edit rng, port) {
      if delay is :stoppage(stoppage) and model.starts_too_soon(stoppage, delays) {
        culprit = culprit else stoppage.vessel
      }

      delays.push(delay)
    }

    if culprit is some(name) {
      expect with_delays(port, delays) fails :out_of_order(named) and named == name
    } else {
      expect with_delays(port, delays) == model.delayed(port, delays)
    }
  }
}

test "only the stoppages in one list are compared" {
  expect vessel_after([stop("A", 25, 30), stop("A", 25, 30)]) fails :out_of_order("A")
  expect vessel_after([stop("A", 25, 30)], vessel_after([stop("A", 25, 30)])).work_minutes() == 160
}
