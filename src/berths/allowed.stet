// Which bookings the port allows. These definitions are for claims alone, and none of them runs.
//
// safety.stet says what must never be let through, and this says what must never be turned away.
// The two differ only in that water is judged here a minute at a time, rounded to the safe side.

import ./curve { value_at, whole }
import ./plan { Booking }
import ./safety { are_apart, has_data, has_time }
import ./scenario { Scenario, Vessel }
import ./space { Footprint }
import ./units { Height, Minutes }

pub spec fn is_allowed(scenario: Scenario, bookings: Map<Text, Booking>) -> Bool {
  every name, booking in bookings {
    scenario.vessels.get(name) is some(vessel)
      and is_allowed_alone(scenario, vessel, booking)
      and every other_name, other in bookings {
        if name != other_name and scenario.vessels.get(other_name) is some(other_vessel) {
          are_apart(vessel, booking, other_vessel, other)
        }
      }
  }
}

pub spec fn is_allowed_alone(scenario: Scenario, vessel: Vessel, booking: Booking) -> Bool {
  has_time(vessel, booking)
    and has_data(scenario, vessel, booking)
    and clears_bottom(scenario, vessel, booking)
}

pub spec fn clears_bottom(scenario: Scenario, vessel: Vessel, booking: Booking) -> Bool {
  every section in scenario.quay {
    if section.from < booking.position + vessel.length and booking.position < section.to {
      clears(
        scenario, vessel, booking.arrival.minute, section.depth, booking.arrival.minute,
        booking.departure.minute,
      )
    }
  }
}

// A booking that a ship could still be given, among others that stay where they are.
pub spec fn is_open(
  scenario: Scenario,
  vessel: Vessel,
  taken: [Footprint],
  now: Minutes,
  booking: Booking,
) -> Bool {
  now <= booking.arrival.minute
    and is_allowed_alone(scenario, vessel, booking)
    and every ship in taken { not ship.overlaps(Footprint(vessel, booking)) }
}

// Whether the depth is enough for each minute between two times.
pub spec fn clears(
  scenario: Scenario,
  vessel: Vessel,
  arrival: Int,
  depth: Height,
  from: Int,
  to: Int,
) -> Bool {
  every minute in from..to {
    depth_in_minute(scenario, vessel, arrival, minute) <= depth.units
  }
}

// The same for a stay that ends as soon as the work does.
pub spec fn clears_work(scenario: Scenario, vessel: Vessel, arrival: Int, depth: Height) -> Bool {
  clears(scenario, vessel, arrival, depth, arrival, arrival + vessel.work_minutes())
}

// The depth that a ship needs in the minute that starts at this time, in millimetres.
pub spec fn depth_in_minute(scenario: Scenario, vessel: Vessel, arrival: Int, minute: Int) -> Int {
  lowest_tide = min(
    value_at(scenario.tide, whole(minute)).down(),
    value_at(scenario.tide, whole(minute + 1)).down(),
  )
  draft_in_minute(vessel, minute - arrival) + scenario.margin.units - lowest_tide
}

// The deepest draft at any whole kilogram from the minute's lightest weight to its heaviest.
pub spec fn draft_in_minute(vessel: Vessel, elapsed: Int) -> Int {
  opaque
  before = value_at(vessel.cargo, whole(elapsed))
  after = value_at(vessel.cargo, whole(elapsed + 1))
  deepest_between(vessel, min(before.down(), after.down()), max(before.up(), after.up()))
}

pub spec fn deepest_between(vessel: Vessel, lightest: Int, heaviest: Int) -> Int {
  decreases heaviest - lightest
  claim every kilograms in lightest..=heaviest {
    value_at(vessel.drafts, whole(kilograms)).up() <= result
  }

  claim if lightest <= heaviest {
    any kilograms in lightest..=heaviest {
      value_at(vessel.drafts, whole(kilograms)).up() == result
    }
  }

  draft = value_at(vessel.drafts, whole(heaviest)).up()
  if heaviest <= lightest {
    draft
  } else {
    max(draft, deepest_between(vessel, lightest, heaviest - 1))
  }
}
