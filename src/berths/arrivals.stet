// Which ships have arrived by the time of a replan, and how long each of them stays.

part of planner

// Ships that have already arrived aren't safe, so no plan can be. That's for a person to resolve.
pub data UnsafeAlongside { findings: List<Finding> }

fn check_reports(scenario: Scenario, previous: Plan, now: Time) fails ArrivalError {
  claim succeeds == are_reports_possible(scenario, previous, now)

  for name, vessel in scenario.vessels {
    time = vessel.arrived else continue
    if time.minute > now.minute { fail :after_now(name, time) }
    if not previous.bookings.has(name) { fail :no_booking(name) }
  }
}

// With no report of when it tied up, a ship is taken to have come as it was booked to, unless the
// scenario now says that it couldn't.
fn arrived_ships(scenario: Scenario, previous: Plan, now: Time) -> Map<Text, Booking> {
  claim if succeeds {
    every name: Text {
      is_listed_rightly(scenario, previous, now, name, result.get(name))
    }
  }

  claim every bookings: Map<Text, Booking> {
    if keeps_arrived(scenario, previous, bookings, now) { succeeds }
  }

  var arrived = Map<Text, Booking>()
  for name, booking in previous.bookings {
    vessel = scenario.vessels.get(name) else {
      // If it's still there, the checker has to report it, since nothing says what room it takes.
      if booking.arrival.minute <= now.minute <= booking.departure.minute {
        arrived[name] = booking
      }

      continue
    }

    was_due = vessel.earliest_arrival.minute <= booking.arrival.minute <= now.minute
    if vessel.arrived is none and not was_due { continue }
    arrival = vessel.arrived else booking.arrival
    minutes_early = max(booking.arrival.minute - arrival.minute, 0)
    due_out = booking.departure.minute - minutes_early
    departure = Minutes.of(max(due_out, arrival.minute + vessel.work_minutes()))
      else fail UnsafeAlongside { findings: [Finding { vessel: name, problem: :beyond_tide_data }] }
    arrived[name] = Booking { ..booking, arrival, departure: Time { minute: departure } }
  }

  arrived
}
