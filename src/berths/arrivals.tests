// Examples of what a replan does with the ships that have arrived.

import ./delays { with_delays }
import ./samples {
  arrived, at, booking_of, calm_port, coaster, deep, falling_tide, first_turn, fourth_turn, plan_of,
  replan_three, second_turn, stop, third_turn, three_in_line,
}

test "a ship that overruns stays where it is, and only the one in its way moves" {
  expect replan_three(stop("A", 1, 30), now: 50)
    == plan_of([("A", booking_of(5, 0, 130)), ("C", third_turn), ("B", fourth_turn)])
}

test "a ship that ties up out of turn keeps its place, and the one that was due there moves" {
  port = with_delays(three_in_line(), [arrived("C", 0)])
  previous = plan_of([("A", booking_of(5, 50, 150)), ("B", third_turn), ("C", fourth_turn)])
  expect replan(port, previous, at(each(0, 49)), push: 0)
    == plan_of([("C", first_turn), ("A", second_turn), ("B", third_turn)])

  // By then A is taken to have come too.
  expect replan(port, previous, at(50), push: 0) fails UnsafeAlongside {
    findings: [Finding { problem: :overlaps(_), .. }],
  }
}

test "a ship stays for its booked length if early, to its departure if late, or for its work" {
  port = with_delays(calm_port([("A", coaster())]), [arrived("A", 10)])
  expect replan(port, plan_of([("A", booking_of(50, 500, 650))]), at(10), push: 0)
    == plan_of([("A", booking_of(50, 10, 160))])
  expect replan(port, plan_of([("A", booking_of(50, 9, 159))]), at(10), push: 0)
    == plan_of([("A", booking_of(50, 10, 159))])
  expect replan(port, plan_of([("A", booking_of(50, 0, 1))]), at(900), push: 0)
    == plan_of([("A", booking_of(50, 10, 110))])
  expect replan(
    port,
    plan_of([("A", booking_of(50, 0, 4_223_371_679))]),
    at(10),
    push: 0,
  ) fails UnsafeAlongside { findings: [Finding { problem: :beyond_tide_data, .. }] }
}

test "an arrival that can't be true is reported before any ship that isn't safe" {
  port = with_delays(three_in_line(), [stop("A", 1, 4_223_371_579), arrived("B", 60)])
  expect replan(
    port,
    plan_of([("A", first_turn), ("B", third_turn)]),
    at(59),
    push: 0,
  ) fails ArrivalError.after_now("B", _)
  expect replan(
    port,
    plan_of([("A", second_turn)]),
    at(150),
    push: 0,
  ) fails ArrivalError.no_booking("B")
}

test "a ship alongside that would now ground is reported, and isn't moved" {
  port = with_delays(falling_tide([("deep", deep(0))]), [stop("deep", 1, 60)])
  expect replan(port, plan_of([("deep", first_turn)]), at(50), push: 0) fails UnsafeAlongside {
    findings: [Finding { problem: :too_shallow(_), .. }],
  }
}

test "a ship alongside whose work would outlast the tide data is reported" {
  expect replan_three(stop("A", 1, 901), now: 50) fails UnsafeAlongside {
    findings: [Finding { problem: :beyond_tide_data, .. }],
  }

  expect replan_three(stop("C", 1, 4_223_371_579), now: 250) fails UnsafeAlongside {
    findings: [Finding { problem: :beyond_tide_data, .. }],
  }
}

test "a ship that's no longer in the scenario is dropped, unless it's still alongside" {
  previous = plan_of([("gone", second_turn)])
  expect replan(calm_port([]), previous, at(each(100, 202)), push: 0) == plan_of([])
  expect replan(calm_port([]), previous, at(each(101, 201)), push: 0) fails UnsafeAlongside {
    findings: [Finding { problem: :unknown_vessel, .. }],
  }
}
