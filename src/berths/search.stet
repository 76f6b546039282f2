// Finds a berth for one ship, among others that stay where they are.

import ./plan { Booking, Refusal }
import ./scenario { Scenario, Vessel }
import ./space { Footprint, Spot, free_spots }
import ./units { Minutes, Time }
import ./water { first_afloat_arrival, first_shortfall, knows_draft }

// Returns the earliest safe booking from `now` on, if there's any.
pub fn find_berth(
  scenario: Scenario,
  vessel: Vessel,
  taken: [Footprint],
  now: Minutes,
) -> Booking? {
  if not knows_draft(vessel) { return none }
  var arrival: Int = first_arrival(scenario, vessel, now)
  latest = last_arrival(scenario, vessel)
  coming = taken.filter(ship => ship.departure >= arrival).sorted_by(ship => ship.arrival)
  var present = List<Footprint>(), seen = 0

  while arrival <= latest {
    while coming.get(seen) is some(ship) and ship.arrival <= arrival + vessel.work_minutes() {
      present.push(ship)
      seen += 1
    }

    present.retain(ship => ship.departure >= arrival)
    spots = free_spots(scenario.quay, vessel, present)

    // No better spot can open until a ship has left, so till then only the tide can help.
    until = min(latest, present.min_by(ship => ship.departure)?.departure else latest)
    if spots.last() is some(deepest)
        and first_afloat_arrival(scenario, vessel, deepest.depth, arrival, until) is some(afloat) {
      if afloat == arrival { return book_shallowest(scenario, vessel, spots, arrival) }
      arrival = afloat  // More ships may be in the way by then.
    } else {
      arrival = until + 1
    }
  }

  none
}

// Takes the shallowest spot that's deep enough, which leaves deep water for the ships that need it.
fn book_shallowest(scenario: Scenario, vessel: Vessel, spots: [Spot], arrival: Minutes) -> Booking {
  departure = arrival + vessel.work_minutes()
  too_shallow = spots.partition_point(
    spot => first_shortfall(scenario, vessel, arrival, spot.depth, arrival, departure) is not none
  )
  Booking {
    position: spots[too_shallow].position,
    arrival: Time { minute: arrival },
    departure: Time { minute: departure },
  }
}

// Says why `find_berth` found nothing.
pub fn explain_refusal(scenario: Scenario, vessel: Vessel, now: Minutes) -> Refusal {
  if free_spots(scenario.quay, vessel, []).is_empty() { return :too_long }
  if not knows_draft(vessel) { return :draft_unknown }
  if first_arrival(scenario, vessel, now) > last_arrival(scenario, vessel) {
    return :beyond_tide_data
  }

  if find_berth(scenario, vessel, [], now) is none { :too_deep } else { :no_room }
}

fn first_arrival(scenario: Scenario, vessel: Vessel, now: Minutes) -> Minutes {
  max(now, max(vessel.earliest_arrival.minute, scenario.tide_start().minute))
}

fn last_arrival(scenario: Scenario, vessel: Vessel) -> Int {
  scenario.tide_end().minute - vessel.work_minutes()
}
