// What makes a refusal true. These definitions are for claims alone, and none of them runs.

import ./allowed { is_allowed_alone }
import ./plan { Booking, Plan, Refusal }
import ./safety { are_apart }
import ./scenario { Scenario, Vessel }
import ./units { Minutes }

// Each ship is either booked or refused, and not both.
pub spec fn forgets_no_ship(scenario: Scenario, plan: Plan) -> Bool {
  every name, _ in scenario.vessels { plan.bookings.has(name) != plan.refused.has(name) }
}

pub spec fn refuses_truly(scenario: Scenario, plan: Plan, now: Minutes) -> Bool {
  every name, refusal in plan.refused {
    scenario.vessels.get(name) is some(vessel)
      and has_no_berth(scenario, vessel, plan.bookings, now)
      and is_true_reason(scenario, vessel, now, refusal)
  }
}

// Whatever booking the ship could have on an empty quay, one of these is in its way.
pub spec fn has_no_berth(
  scenario: Scenario,
  vessel: Vessel,
  bookings: Map<Text, Booking>,
  now: Minutes,
) -> Bool {
  every booking: Booking {
    if could_have(scenario, vessel, now, booking) {
      any name, other in bookings {
        scenario.vessels.get(name) is some(other_vessel)
          and not are_apart(vessel, booking, other_vessel, other)
      }
    }
  }
}

pub spec fn could_have(scenario: Scenario, vessel: Vessel, now: Minutes, booking: Booking) -> Bool {
  now <= booking.arrival.minute and is_allowed_alone(scenario, vessel, booking)
}

pub spec fn is_true_reason(
  scenario: Scenario,
  vessel: Vessel,
  now: Minutes,
  refusal: Refusal,
) -> Bool {
  opaque
  fits_quay = vessel.stern_clearance + vessel.length + vessel.bow_clearance
    <= scenario.quay[scenario.quay.size - 1].to - scenario.quay[0].from
  has_drafts = every load in vessel.cargo {
    vessel.drafts[0].tonnes <= load.tonnes <= vessel.drafts[vessel.drafts.size - 1].tonnes
  }

  soonest = max(now, max(vessel.earliest_arrival.minute, scenario.tide[0].time.minute))
  has_tides = soonest + vessel.cargo[vessel.cargo.size - 1].minute
    <= scenario.tide[scenario.tide.size - 1].time.minute
  fits_empty_quay = any booking: Booking { could_have(scenario, vessel, now, booking) }
  match refusal {
    :too_long => not fits_quay
    :draft_unknown => not has_drafts
    :beyond_tide_data => not has_tides
    :too_deep => fits_quay and has_drafts and has_tides and not fits_empty_quay
    :no_room => fits_empty_quay
  }
}
