// What a safe plan is. These definitions are for claims alone, and none of them runs.

import ./curve { Ratio }
import ./plan { Booking }
import ./scenario { Scenario, Vessel }
import ./space { Footprint }
import ./units { Metres, Minutes }
import ./water { has_water }

pub spec fn is_safe(scenario: Scenario, bookings: Map<Text, Booking>) -> Bool {
  (every name, booking in bookings {
    scenario.vessels.get(name) is some(vessel) and is_safe_alone(scenario, vessel, booking)
  })
    and (every name, booking in bookings {
      every other_name, other in bookings {
        if name != other_name
            and scenario.vessels.get(name) is some(vessel)
            and scenario.vessels.get(other_name) is some(other_vessel) {
          are_apart(vessel, booking, other_vessel, other)
        }
      }
    })
}

pub spec fn is_safe_alone(scenario: Scenario, vessel: Vessel, booking: Booking) -> Bool {
  has_time(vessel, booking)
    and has_data(scenario, vessel, booking)
    and has_hourly_tide(scenario)
    and stays_afloat(scenario, vessel, booking)
}

// The ship comes when it was reported to have, or else not before it can, and stays for all of its
// cargo schedule.
pub spec fn has_time(vessel: Vessel, booking: Booking) -> Bool {
  comes_in_time = if vessel.arrived is some(time) {
    booking.arrival == time
  } else {
    vessel.earliest_arrival.minute <= booking.arrival.minute
  }

  comes_in_time and every load in vessel.cargo {
    booking.arrival.minute + load.minute <= booking.departure.minute
  }
}

// The stay is within the tide data, the ship and its clearances are within the quay, and each
// weight is within the draft table.
pub spec fn has_data(scenario: Scenario, vessel: Vessel, booking: Booking) -> Bool {
  scenario.tide[0].time.minute <= booking.arrival.minute
    and booking.departure.minute <= scenario.tide[scenario.tide.size - 1].time.minute
    and scenario.quay[0].from <= booking.position - vessel.stern_clearance
    and booking.position + vessel.length + vessel.bow_clearance
      <= scenario.quay[scenario.quay.size - 1].to
    and every load in vessel.cargo {
      vessel.drafts[0].tonnes <= load.tonnes <= vessel.drafts[vessel.drafts.size - 1].tonnes
    }
}

// A longer line between two predictions could pass over a low water.
pub spec fn has_hourly_tide(scenario: Scenario) -> Bool {
  every i in 1..scenario.tide.size {
    scenario.tide[i].time.minute - scenario.tide[i - 1].time.minute <= 60
  }
}

// Each section under the hull has enough water at each moment of the stay, and not just on the
// minute.
pub spec fn stays_afloat(scenario: Scenario, vessel: Vessel, booking: Booking) -> Bool {
  every section in scenario.quay {
    every moment: Ratio {
      if section.from < booking.position + vessel.length
          and booking.position < section.to
          and moment.is_within(booking.arrival.minute, booking.departure.minute) {
        has_water(scenario, vessel, booking.arrival.minute, section.depth, moment)
      }
    }
  }
}

// No millimetre of the quay is ever taken by both ships.
pub spec fn are_apart(
  vessel: Vessel,
  booking: Booking,
  other_vessel: Vessel,
  other: Booking,
) -> Bool {
  every minute: Minutes {
    every mark: Metres {
      not (takes(vessel, booking, minute, mark) and takes(other_vessel, other, minute, mark))
    }
  }
}

// The code compares footprints, which comes to the same.
pub proof fn apart_unless_overlapping(
  vessel: Vessel,
  booking: Booking,
  other_vessel: Vessel,
  other: Booking,
) {
  claim are_apart(vessel, booking, other_vessel, other)
    == not Footprint(vessel, booking).overlaps(Footprint(other_vessel, other))

  spec minute = max(booking.arrival.minute, other.arrival.minute)
  spec mark = max(Footprint(vessel, booking).from, Footprint(other_vessel, other).from)
  prove if Footprint(vessel, booking).overlaps(Footprint(other_vessel, other)) {
    takes(vessel, booking, minute, mark) and takes(other_vessel, other, minute, mark)
  }
}

// Whether the ship or its clearances take the millimetre that starts at this mark.
spec fn takes(vessel: Vessel, booking: Booking, minute: Minutes, mark: Metres) -> Bool {
  booking.arrival.minute <= minute <= booking.departure.minute
    and booking.position - vessel.stern_clearance
      <= mark
      < booking.position + vessel.length + vessel.bow_clearance
}
