// Which ships have arrived by the time of a replan, and how long each of them stays.

part of planner

// Ships that have already arrived aren't safe, so no plan can be. That's for a person to resolve.
pub data UnsafeAlongside { findings: List<Finding> }

// Fails if a ship is reported to have tied up after now, or with no booking to say where.
fn check_reports(scenario: Scenario, previous: Plan, now: Time) fails ArrivalError {
  claim succeeds == are_reports_possible(scenario, previous, now)

  for name, vessel in scenario.vessels {
    time = vessel.arrived else continue
    if time.minute > now.minute { fail :after_now(name, time) }
    if not previous.bookings.has(name) { fail :no_booking(name) }
  }
}

// With no report of when it tied up, a ship is taken to have come as it was booked to, unless the
// scenario now says that it couldn't.
fn arrived_ships(scenario: Scenario, previous: Plan, now: Time) -> Map<Text, Booking> {
  claim if succeeds {
    every name: Text {
      is_listed_rightly(scenario, previous, now, name, result.get(name))
    }
  }

  claim every bookings: Map<Text, Booking> {
    if keeps_arrived(scenario, previous, bookings, now) { succeeds }
  }

  var arrived = Map<Text, Booking>()
  for name, booking in previous.bookings {
    vessel = scenario.vessels.get(name) else {
      // If it's still there, the checker has to report it, since nothing says what room it takes.
      if booking.arrival.minute <= now.minute <= booking.departure.minute {
        arrived[name] = booking
      }

      continue
    }

    was_due = vessel.earliest_arrival.minute <= booking.arrival.minute <= now.minute
    if vessel.arrived is none and not was_due { continue }
    arrival = vessel.arrived else booking.arrival
    departure = departure_after(vessel, booking, arrival)
      else fail UnsafeAlongside { findings: [Finding { vessel: name, problem: :beyond_tide_data }] }
    arrived[name] = Booking { ..booking, arrival, departure }
  }

  arrived
}

// When a ship that tied up at `arrival` leaves, or none if that's after the last time there is.
//
// One that's early keeps its booked length of stay, since coming early gives it no right to more
// time at the quay. One that's late keeps its booked departure, so that any spare time in its
// booking absorbs the delay, and the next ship isn't held up. Neither leaves with work undone.
fn departure_after(vessel: Vessel, booked: Booking, arrival: Time) -> Time? {
  minutes_early = max(booked.arrival.minute - arrival.minute, 0)
  due_out = booked.departure.minute - minutes_early
  work_ends = arrival.minute + vessel.work_minutes()
  Time { minute: try Minutes.of(max(due_out, work_ends)) }
}
