part of planner

spec fn is_listed_rightly(
  scenario: Scenario,
  previous: Plan,
  now: Time,
  name: Text,
  listed: Booking?,
) -> Bool {
  was = previous.bookings.get(name) else return listed is none
  vessel = scenario.vessels.get(name)
    else return (listed is not none) == (was.arrival.minute <= now.minute <= was.departure.minute)
  if has_arrived(vessel, was, now) {
    listed is some(booking) and stays_on(vessel, was, booking)
  } else {
    listed is none
  }
}

proof fn undisturbed_booking_stands(
  scenario: Scenario,
  previous: Plan,
  now: Time,
  start: Board,
  board: Board,
  name: Text,
  was: Booking,
) {
  require previous.bookings.get(name) == was,
    board.is_sound(scenario),
    board.adds_to(start),
    board.now == now.minute
  require every other: Text {
    is_listed_rightly(scenario, previous, now, other, start.booking(other))
  }

  require every other: Text {
    if not start.has(other) and board.booking(other) is some(kept) {
      previous.bookings.get(other) == kept and kept.arrival.minute <= was.arrival.minute
    }
  }

  claim if is_undisturbed(scenario, previous, now, name, was) {
    if board.has(name) {
      board.booking(name) == was
    } else {
      board.has_room_for(scenario, name, was)
    }
  }

  if is_undisturbed(scenario, previous, now, name, was) {
    prove is_listed_rightly(scenario, previous, now, name, start.booking(name))
  }
}

proof fn allowed_bookings_are_undisturbed(scenario: Scenario, previous: Plan, now: Time) {
  claim if is_allowed(scenario, previous.bookings) {
    every name, was in previous.bookings { is_undisturbed(scenario, previous, now, name, was) }
  }
}
