// Ships that would rather wait for their usual positions.

import random
import ./checker { check_plan }
import ./model
import ./planner { make_plan, replan }
import ./random_days { each_round }
import ./samples {
  at, clock, crowded_port, drafts_of, late, moves, plain_bookings, plan_of, port_with, quay_of,
  stay, tide_of,
}
import ./scenario { Scenario }

fn closing_at(time: Str, port: Scenario) -> Scenario {
  Scenario { ..port, tide: tide_of([(clock("00:00"), 0), (clock(time), 0)]) }
}

expect make_plan(port_with([])) == plan_of(plain_bookings())

test "a ship is booked at its usual position, and the others fit around it" {
  expect make_plan(port_with([("A", 110)]))
    == plan_of([stay("A", "02:00", position: 110), stay("B", "02:00"), stay("C", "06:01")])
  expect make_plan(port_with([("A", 60.5)])) == plan_of([
    stay("A", "02:00", position: 60.5),
    stay("B", "06:01"),
    stay("C", "06:01", position: 110),
  ])
}

test "a ship waits for another to leave its usual position" {
  expect make_plan(port_with([("B", 10)]))
    == plan_of([stay("A", "02:00"), stay("C", "02:00", position: 110), stay("B", "06:01")])
}

test "a ship takes its usual position, though it could come sooner or lie in shallower water" {
  var port = port_with([], ["A"])
  port.quay = quay_of([(0, 100, 9), (100, 200, 10)])
  for edit prediction in port.tide[6..] { prediction.height = 1 }
  port.vessels["A"].usual_position = 110
  expect make_plan(port) == plan_of([stay("A", "02:00", position: 110)])

  port.vessels["A"].drafts = drafts_of([(0, 9), (1000, 9)])
  port.vessels["A"].usual_position = 10
  expect make_plan(port) == plan_of([stay("A", "05:30")])

  port.vessels["A"].usual_position = none
  expect make_plan(port) == plan_of([stay("A", "02:00", position: 100)])
}

test "a booking elsewhere is no fault, and a replan keeps it" {
  port = port_with([("B", 10)])
  expect check_plan(port, plan_of(plain_bookings())) == []
  expect moves(port, [], each(0, 60), booked: plain_bookings()) == []
}

test "a ship that loses a booking elsewhere goes to its usual position, unless it keeps its turn" {
  port = port_with([("B", 10)])
  expect moves(port, [late("B", clock("03:00"))], 0, booked: plain_bookings())
    == [stay("B", "10:02")]
  expect moves(port, [late("B", clock("03:00"))], 60, booked: plain_bookings())
    == [stay("B", "03:00", position: 110)]
}

test "a ship is pushed at its booked position, even if its usual one is free" {
  expect moves(port_with([("C", 110)]), [late("A", clock("03:00"))], 60, booked: plain_bookings())
    == [stay("A", "03:00"), stay("C", "07:01")]
}

test "ships may share a usual position, and a push is weighed against the wait for it" {
  port = port_with([("A", 10), ("B", 10)], ["A", "B"])
  expect make_plan(port) == plan_of([stay("A", "02:00"), stay("B", "06:01")])
  expect moves(port, [late("A", clock("03:00"))], 0) == [stay("A", "10:02")]
  expect moves(port, [late("A", clock("03:00"))], 60) == [stay("A", "03:00"), stay("B", "07:01")]
}

test "a new ship waits for its usual position, and nobody else moves" {
  port = port_with([("D", 10)], ["A", "B", "C", "D"])
  expect moves(port, [], each(0, 60), booked: plain_bookings()) == [stay("D", "10:02")]
}

test "a ship goes elsewhere if its usual position is off the quay" {
  expect make_plan(port_with([("A", each(0, 9.999, 110.001, 1_000_000))]))
    == plan_of(plain_bookings())
}

test "a ship goes elsewhere if its usual position is never deep enough" {
  port = Scenario { ..port_with([("A", 10)], ["A"]), quay: quay_of([(0, 100, 5), (100, 200, 10)]) }
  expect make_plan(port) == plan_of([stay("A", "02:00", position: 100)])
}

test "a ship goes elsewhere if its usual position is taken for too long, and moves nobody" {
  port = port_with([("B", 10)], ["A", "B"])
  expect make_plan(closing_at("10:01", port)) == plan_of([stay("A", "02:00"), stay("B", "06:01")])
  expect make_plan(closing_at("10:00", port))
    == plan_of([stay("A", "02:00"), stay("B", "02:00", position: 110)])
}

test "a ship that jumps the queue takes its usual position, as does the one that's moved aside" {
  var port = port_with([("B", 110), ("C", 110)])
  for edit prediction in port.tide[7..] { prediction.height = -1 }
  port.vessels["C"].drafts = drafts_of([(0, 9.5), (1000, 9.5)])
  expect make_plan(port) == plan_of([
    stay("A", "02:00"),
    stay("C", "02:00", position: 110),
    stay("B", "06:01", position: 110),
  ])
}

test "a ship whose usual position has no free room keeps its turn, before it goes elsewhere" {
  port = closing_at("12:00", port_with([("A", 10), ("B", 10)], ["A", "B"]))
  expect moves(port, [late("A", clock("03:00"))], 60) == [stay("A", "03:00"), stay("B", "07:01")]
  expect moves(port, [late("A", clock("03:00"))], each(0, 59))
    == [stay("A", "03:00", position: 110)]
}

test "a ship that can't jump the queue at its usual position tries as it would with none" {
  expect make_plan(crowded_port())
    == plan_of([stay("A", "02:00", position: 110), stay("C", "02:00"), stay("B", "06:01")])
}

test "a ship that a plan refuses would also be refused with no usual position" (seed: u64) {
  var rng = random.new(seed)
  for _ in 0..20 {
    var port = model.busy_port(edit rng)
    model.give_usual_positions(edit rng, edit port)
    plan = make_plan(port)
    for name, _ in plan.refused {
      expect make_plan(model.without_usual_position(port, name)) == plan
    }
  }
}

test "a ship that a replan refuses would also be refused with no usual position" (seed: u64) {
  each_round(seed, round => {
    for name, _ in round.plan.refused {
      if round.port.vessels[name].usual_position is none { continue }
      port = model.without_usual_position(round.port, name)
      expect replan(port, round.previous, at(round.now), round.push) == round.plan
    }
  })
}
