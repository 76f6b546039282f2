// Replans on random days, against the slow model.

import ./model
import ./random_days { each_round }
import ./replan_model { Round, arrived_bookings }
import ./samples { at }

test "each plan is safe, leaves the past alone, and refuses only for a true reason" (seed: u64) {
  each_round(seed, round => {
    Round { port, previous, now, plan, .. } = round
    alongside = arrived_bookings(port, previous, now)
    expect model.allows_all(port, plan.bookings)
    expect alongside.all((name, booking) => plan.bookings.get(name) == booking)
    expect plan.bookings.all(
      (name, booking) => alongside.has(name) or booking.arrival.minute >= now
    )
    expect plan.refused.keys().sorted()
      == port.vessels.keys().filter(name => not plan.bookings.has(name)).sorted()
    for name, refusal in plan.refused {
      expect refusal == model.refusal(port, port.vessels[name], plan.bookings, now)
    }
  })
}

test "a safe booking is never lost, and only moves by a push or if a ship would otherwise be refused" (
  seed: u64,
) {
  each_round(seed, round => {
    expect round.standing().all((name, _) => round.plan.bookings.has(name))
    if round.without_jumping() is some(bookings) {
      expect bookings.all((name, booking) => round.plan.bookings.get(name) == booking)
    }
  })
}

test "with no further delay, replanning a new plan changes no booking" (seed: u64) {
  each_round(seed, round => {
    expect replan(round.port, round.plan, at(round.now), round.push) == round.plan
    expect replan(round.port, round.plan, at(round.now + 5), round.push).bookings
      == round.plan.bookings
  })
}

test "a ship that had a booking never loses it to one that had none" (seed: u64) {
  each_round(seed, round => {
    var without_them = copy round.port
    without_them.vessels.retain((name, _) => round.previous.bookings.has(name))
    for name, _ in replan(without_them, round.previous, at(round.now), round.push).bookings {
      expect round.plan.bookings.has(name)
    }
  })
}

test "a ship that a replan refuses would also be refused with no usual position" (seed: u64) {
  each_round(seed, round => {
    for name, _ in round.plan.refused {
      if round.port.vessels[name].usual_position is none { continue }
      port = model.without_usual_position(round.port, name)
      expect replan(port, round.previous, at(round.now), round.push) == round.plan
    }
  })
}
