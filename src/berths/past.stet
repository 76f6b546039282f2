// What a replan owes to the old plan: the ships that have arrived stay, undisturbed bookings stand,
// and lengthening and pushing change a booking only so far. These definitions are for claims alone,
// and share no code with the planner.

import ./allowed { is_allowed, is_allowed_alone }
import ./plan { Booking, Plan }
import ./safety { are_apart }
import ./scenario { Scenario, Vessel }
import ./units { Minutes, PushLimit, Time }

pub spec fn has_arrived(vessel: Vessel, was: Booking, now: Time) -> Bool {
  vessel.arrived is not none or vessel.earliest_arrival.minute <= was.arrival.minute <= now.minute
}

// Each ship that's reported to have tied up had a booking, and came by now.
pub spec fn are_reports_possible(scenario: Scenario, previous: Plan, now: Time) -> Bool {
  every name, vessel in scenario.vessels {
    if vessel.arrived is some(time) { previous.bookings.has(name) and time.minute <= now.minute }
  }
}

// The same place, from the reported arrival or else the booked one. A ship that's late stays until
// its booked departure, and any other for as long as it was booked, unless its work takes longer.
pub spec fn stays_on(vessel: Vessel, was: Booking, booking: Booking) -> Bool {
  work = vessel.cargo[vessel.cargo.size - 1].minute
  booking.position == was.position
    and booking.arrival == (vessel.arrived else was.arrival)
    and if booking.arrival.minute > was.arrival.minute {
      booking.departure.minute == max(was.departure.minute, booking.arrival.minute + work)
    } else {
      booking.departure.minute - booking.arrival.minute
        == max(was.departure.minute - was.arrival.minute, work)
    }
}

// The rule: each ship that has arrived stays on. One that has been taken out of the scenario can't,
// so it mustn't be alongside.
pub spec fn keeps_arrived(
  scenario: Scenario,
  previous: Plan,
  bookings: Map<Text, Booking>,
  now: Time,
) -> Bool {
  every name, was in previous.bookings {
    if scenario.vessels.get(name) is some(vessel) {
      if has_arrived(vessel, was, now) {
        bookings.get(name) is some(booking) and stays_on(vessel, was, booking)
      }
    } else {
      not (was.arrival.minute <= now.minute <= was.departure.minute)
    }
  }
}

// The plan says of no ship that it came before now, unless a report or the old plan said so too.
pub spec fn invents_no_past(
  scenario: Scenario,
  previous: Plan,
  bookings: Map<Text, Booking>,
  now: Time,
) -> Bool {
  every name, booking in bookings {
    if booking.arrival.minute < now.minute {
      previous.bookings.get(name) is some(was)
        and scenario.vessels.get(name) is some(vessel)
        and booking.arrival == (vessel.arrived else was.arrival)
        and was.position == booking.position
    }
  }
}

// The harm: a ship is sent to a place where the old plan has another lying now, before that one was
// to leave. The only excuses are that the other couldn't have come when it was booked to, or is
// reported to have come at another time, which `respects_reports` covers.
pub spec fn sends_none_into_a_ship(
  scenario: Scenario,
  previous: Plan,
  bookings: Map<Text, Booking>,
  now: Time,
) -> Bool {
  every name, was in previous.bookings {
    if was.arrival.minute <= now.minute <= was.departure.minute {
      scenario.vessels.get(name) is some(vessel)
        and ((if vessel.arrived is some(time) {
          time != was.arrival
        } else {
          vessel.earliest_arrival.minute > was.arrival.minute
        })
          or every other_name, other in bookings {
            if other_name != name {
              scenario.vessels.get(other_name) is some(other_vessel)
                and are_apart(vessel, was, other_vessel, other)
            }
          })
    }
  }
}

// The harm: a ship that's known to be at the quay is booked for another place or time, or another
// is sent into it.
pub spec fn respects_reports(
  scenario: Scenario,
  previous: Plan,
  bookings: Map<Text, Booking>,
) -> Bool {
  every name, vessel in scenario.vessels {
    if vessel.arrived is some(time) {
      previous.bookings.get(name) is some(was)
        and bookings.get(name) is some(booking)
        and booking.position == was.position
        and booking.arrival == time
        and every other_name, other in bookings {
          if other_name != name {
            scenario.vessels.get(other_name) is some(other_vessel)
              and are_apart(vessel, booking, other_vessel, other)
          }
        }
    }
  }
}

// The harm: a ship that tied up late is held past its booked departure with no work left to do.
pub spec fn holds_no_late_ship(
  scenario: Scenario,
  previous: Plan,
  bookings: Map<Text, Booking>,
) -> Bool {
  every name, vessel in scenario.vessels {
    if vessel.arrived is some(time)
        and previous.bookings.get(name) is some(was)
        and time.minute > was.arrival.minute {
      bookings.get(name) is some(booking)
        and (booking.departure.minute <= was.departure.minute
          or any load in vessel.cargo { booking.departure.minute <= time.minute + load.minute })
    }
  }
}

// The booking is still allowed, and so is no other that clashes with it and begins as early. A ship
// that has arrived counts for as long as it stays on, and a reported one whenever it was booked
// for.
pub spec fn is_undisturbed(
  scenario: Scenario,
  previous: Plan,
  now: Time,
  name: Text,
  was: Booking,
) -> Bool {
  scenario.vessels.get(name) is some(vessel)
    and is_allowed_alone(scenario, vessel, was)
    and every other_name, other in previous.bookings {
      if other_name != name
          and scenario.vessels.get(other_name) is some(other_vessel)
          and (other.arrival.minute <= was.arrival.minute or other_vessel.arrived is not none) {
        if has_arrived(other_vessel, other, now) {
          every held: Booking {
            if stays_on(other_vessel, other, held) { are_apart(vessel, was, other_vessel, held) }
          }
        } else {
          not is_allowed_alone(scenario, other_vessel, other)
            or are_apart(vessel, was, other_vessel, other)
        }
      }
    }
}

// Each ship whose booking is undisturbed still has a berth, though it may have been moved.
pub spec fn keeps_undisturbed(
  scenario: Scenario,
  previous: Plan,
  bookings: Map<Text, Booking>,
  now: Time,
) -> Bool {
  every name, was in previous.bookings {
    if is_undisturbed(scenario, previous, now, name, was) { bookings.has(name) }
  }
}

pub spec fn no_ship_is_new(scenario: Scenario, previous: Plan) -> Bool {
  every name, _ in scenario.vessels { previous.bookings.has(name) or previous.refused.has(name) }
}

// The same place and arrival, until the booked departure or the end of the work if that's later.
pub spec fn lengthened(scenario: Scenario, name: Text, was: Booking) -> Booking? {
  vessel = try scenario.vessels.get(name)
  done = try Minutes.of(was.arrival.minute + vessel.cargo[vessel.cargo.size - 1].minute)
  Booking { ..was, departure: Time { minute: max(was.departure.minute, done) } }
}

// The old plan would be allowed if each ship just stayed on until its work was done.
pub spec fn only_needs_lengthening(scenario: Scenario, previous: Plan) -> Bool {
  opaque
  every name, was in previous.bookings {
    scenario.vessels.get(name) is some(vessel)
      and lengthened(scenario, name, was) is some(booking)
      and is_allowed_alone(scenario, vessel, booking)
      and every other_name, other_was in previous.bookings {
        if other_name != name
            and scenario.vessels.get(other_name) is some(other_vessel)
            and lengthened(scenario, other_name, other_was) is some(other) {
          are_apart(vessel, booking, other_vessel, other)
        }
      }
  }
}

// No ship is moved or called in at another time, and none stays longer but to finish its work.
pub spec fn only_lengthens(
  scenario: Scenario,
  previous: Plan,
  bookings: Map<Text, Booking>,
) -> Bool {
  every name, was in previous.bookings { bookings.get(name) == lengthened(scenario, name, was) }
}

// So what `replan` claims of lengthening also says that, if the old bookings are all still allowed
// and no ship is new, none of them changes.
pub proof fn allowed_bookings_need_no_change(scenario: Scenario, previous: Plan) {
  require is_allowed(scenario, previous.bookings)
  claim only_needs_lengthening(scenario, previous)
  claim every name, was in previous.bookings { lengthened(scenario, name, was) == was }
}

// All that pushing may do to the booking that a ship holds: put it back, in the same place and for
// as long, to within both limits of its arrival in the old plan.
pub spec fn is_fair_push(
  vessel: Vessel,
  was: Booking,
  push: PushLimit,
  held: Booking,
  booking: Booking,
) -> Bool {
  wait = booking.arrival.minute - was.arrival.minute
  booking.position == held.position
    and booking.arrival.minute > held.arrival.minute
    and booking.departure.minute - booking.arrival.minute
      == held.departure.minute - held.arrival.minute
    and wait <= push
    and if vessel.max_push is some(limit) { wait <= limit }
}
