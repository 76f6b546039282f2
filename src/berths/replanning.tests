// Which bookings a replan keeps and where the other ships go, by examples and against the slow
// models.

import random
import ./delays { with_delays }
import ./model
import ./random_days { each_round }
import ./replan_model { Round, arrived_bookings }
import ./samples {
  at, booking_of, coaster, falling_tide, fourth_turn, late, plan_of, replan_three, second_turn,
  third_turn, three_in_line,
}

test "a late ship takes the next free berth, and the others keep theirs" {
  expect replan_three(late("A", 60), now: 50)
    == plan_of([("B", second_turn), ("C", third_turn), ("A", fourth_turn)])
}

test "a ship that has lost its berth goes before one that had none, and neither in the past" {
  plan = replan(
    with_delays(three_in_line(), [late("B", 110)]),
    plan_of([("B", second_turn)]),
    at(202),
    push: 0,
  )
  expect plan.bookings["B"] == third_turn and plan.bookings["A"] == fourth_turn
}

test "of two bookings that clash, the earlier stands, or in a tie the first listed" {
  port = falling_tide([("A", coaster()), ("B", coaster())])
  expect replan(
    port,
    plan_of([("A", booking_of(5, 250, 350)), ("B", third_turn)]),
    at(150),
    push: 0,
  ) == plan_of([("B", third_turn), ("A", fourth_turn)])
  expect replan(port, plan_of([("B", third_turn), ("A", third_turn)]), at(150), push: 0)
    == plan_of([("B", third_turn), ("A", fourth_turn)])
}

test "with no delay, replanning changes no booking" (seed: u64) {
  var rng = random.new(seed)
  port = model.random_port(edit rng)
  previous = make_plan(port)
  plan = replan(port, previous, at(rng.below(40)), push: 0)
  expect previous.bookings.all((name, booking) => plan.bookings.get(name) == booking)
}

test "the model allows each new plan, and agrees with each refusal or failure" (seed: u64) {
  var rng = random.new(seed)
  port = model.random_port(edit rng)
  previous = make_plan(port)
  delays = model.random_delays(edit rng, port)
  delayed = model.delayed(port, delays)
  now = rng.below(30)
  alongside = arrived_bookings(delayed, previous, now)
  if not model.allows_all(delayed, alongside) {
    expect replan(with_delays(port, delays), previous, at(now), push: 0) fails UnsafeAlongside {
      ..,
    }

    return
  }

  plan = replan(with_delays(port, delays), previous, at(now), push: 0)
  expect model.allows_all(delayed, plan.bookings)
  expect alongside.all((name, booking) => plan.bookings.get(name) == booking)
  expect plan.bookings.all((name, booking) => alongside.has(name) or booking.arrival.minute >= now)
  for name, refusal in plan.refused {
    expect refusal == model.refusal(delayed, delayed.vessels[name], plan.bookings, now)
  }
}

test "each plan is safe, leaves the past alone, and refuses only for a true reason" (seed: u64) {
  each_round(seed, round => {
    Round { port, previous, now, plan, .. } = round
    alongside = arrived_bookings(port, previous, now)
    expect model.allows_all(port, plan.bookings)
    expect alongside.all((name, booking) => plan.bookings.get(name) == booking)
    expect plan.bookings.all(
      (name, booking) => alongside.has(name) or booking.arrival.minute >= now
    )
    expect plan.refused.keys().sorted()
      == port.vessels.keys().filter(name => not plan.bookings.has(name)).sorted()
    for name, refusal in plan.refused {
      expect refusal == model.refusal(port, port.vessels[name], plan.bookings, now)
    }
  })
}

test "a safe booking is never lost, and only moves by a push or if a ship would otherwise be refused" (
  seed: u64,
) {
  each_round(seed, round => {
    expect round.standing().all((name, _) => round.plan.bookings.has(name))
    if round.without_jumping() is some(bookings) {
      expect bookings.all((name, booking) => round.plan.bookings.get(name) == booking)
    }
  })
}

test "with no further delay, replanning a new plan changes no booking" (seed: u64) {
  each_round(seed, round => {
    expect replan(round.port, round.plan, at(round.now), round.push) == round.plan
    expect replan(round.port, round.plan, at(round.now + 5), round.push).bookings
      == round.plan.bookings
  })
}

test "a ship that had a booking never loses it to one that had none" (seed: u64) {
  each_round(seed, round => {
    var without_them = copy round.port
    without_them.vessels.retain((name, _) => round.previous.bookings.has(name))
    for name, _ in replan(without_them, round.previous, at(round.now), round.push).bookings {
      expect round.plan.bookings.has(name)
    }
  })
}
