part of planner

spec fn is_listed_rightly(
  scenario: Scenario,
  previous: Plan,
  now: Time,
  name: Text,
  listed: Booking?,
) -> Bool {
  was = previous.bookings.get(name) else return listed is none
  vessel = scenario.vessels.get(name)
    else return (listed is not none) == (was.arrival.minute <= now.minute <= was.departure.minute)
  if has_arrived(vessel, was, now) {
    listed is some(booking) and stays_on(vessel, was, booking)
  } else {
    listed is none
  }
}

proof fn undisturbed_booking_stands(
  scenario: Scenario,
  previous: Plan,
  now: Time,
  start: Board,
  board: Board,
  name: Text,
  was: Booking,
) {
  require previous.bookings.get(name) == was,
    board.is_sound(scenario),
    board.adds_to(start),
    board.now == now.minute
  require every other: Text {
    is_listed_rightly(scenario, previous, now, other, start.booking(other))
  }

  require every other: Text {
    if not start.has(other) and board.booking(other) is some(kept) {
      previous.bookings.get(other) == kept and kept.arrival.minute <= was.arrival.minute
    }
  }

  claim if is_undisturbed(scenario, previous, now, name, was) {
    if board.has(name) {
      board.booking(name) == was
    } else {
      board.has_room_for(scenario, name, was)
    }
  }

  if is_undisturbed(scenario, previous, now, name, was) {
    prove is_listed_rightly(scenario, previous, now, name, start.booking(name))
  }
}

// Every booking can be lengthened. Each ship on the board has that booking, and each other one is
// yet to come and has a booking that's too short.
spec fn awaits_lengthening(scenario: Scenario, previous: Plan, board: Board) -> Bool {
  only_needs_lengthening(scenario, previous)
    and (every name: Text {
      if board.has(name) { previous.bookings.has(name) }
    })
    and every name, was in previous.bookings {
      if board.has(name) {
        board.booking(name) == lengthened(scenario, name, was)
      } else {
        was.arrival.minute >= board.now and lengthened(scenario, name, was) != was
      }
    }
}

proof fn only_short_bookings_are_left(
  scenario: Scenario,
  previous: Plan,
  now: Time,
  start: Board,
  board: Board,
) {
  require board.is_sound(scenario), board.adds_to(start), board.now == now.minute
  require every name: Text {
    is_listed_rightly(scenario, previous, now, name, start.booking(name))
  }

  require every name: Text {
    if not start.has(name) and board.has(name) {
      board.booking(name) == previous.bookings.get(name)
    }
  }

  require every name, was in previous.bookings {
    if is_undisturbed(scenario, previous, now, name, was) { board.booking(name) == was }
  }

  claim if only_needs_lengthening(scenario, previous) {
    awaits_lengthening(scenario, previous, board)
  }
}

proof fn is_too_short_if_left(scenario: Scenario, previous: Plan, board: Board, name: Text) {
  claim if awaits_lengthening(scenario, previous, board)
      and not board.has(name)
      and previous.bookings.get(name) is some(was) {
    scenario.vessels.get(name) is some(vessel)
      and Minutes.of(was.arrival.minute + vessel.work_minutes()) is some(minute)
      and minute > was.departure.minute
  }
}

proof fn longer_booking_stands(
  scenario: Scenario,
  previous: Plan,
  board: Board,
  name: Text,
  longer: Booking,
) {
  require not board.has(name),
    previous.bookings.get(name) is some(was) and lengthened(scenario, name, was) == longer
  claim if awaits_lengthening(scenario, previous, board) {
    board.has_room_for(scenario, name, longer)
  }
}
