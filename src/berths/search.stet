// Finds a berth for one ship, among others that stay where they are.

import ./allowed { clears, clears_work, is_open }
import ./curve
import ./plan { Booking, Refusal }
import ./refusals { could_have, is_true_reason }
import ./scenario { Scenario, Vessel }
import ./space { Footprint, Spot, free_spots, has_its_depth, is_free, is_matched, least_depth }
import ./units { Distance, Minutes, Time }
import ./water { first_afloat_arrival, first_shortfall, knows_draft }

part proofs/search

// Returns the earliest allowed booking from `now` on at the ship's usual position. Failing that,
// it's the earliest anywhere, since a ship mustn't be refused while there's a safe berth for it.
pub fn find_berth(
  scenario: Scenario,
  vessel: Vessel,
  taken: [Footprint],
  now: Minutes,
) -> Booking? {
  proved require vessel.arrived is none  // A ship that has tied up is never given a fresh berth.
  claim if result is some(found) { is_open(scenario, vessel, taken, now, found) }

  // A ship never waits but for its usual position, and never goes without a berth because of it.
  claim every booking: Booking {
    if is_open(scenario, vessel, taken, now, booking) {
      result is some(found)
        and (found.arrival.minute <= booking.arrival.minute
          or vessel.usual_position == found.position)
    }
  }

  // It's never sent elsewhere if it could lie there, however late.
  claim every booking: Booking {
    if vessel.usual_position == booking.position
        and is_open(scenario, vessel, taken, now, booking) {
      result is some(found)
        and found.position == booking.position
        and found.arrival.minute <= booking.arrival.minute
    }
  }

  find_first_choice(scenario, vessel, taken, now)
    else find_last_resort(scenario, vessel, taken, now)
}

// Returns the berth that a ship wants: the earliest at its usual position, or if it has none, the
// earliest anywhere.
pub fn find_first_choice(
  scenario: Scenario,
  vessel: Vessel,
  taken: [Footprint],
  now: Minutes,
) -> Booking? {
  proved require vessel.arrived is none

  if vessel.usual_position is none {
    find_earliest_berth(scenario, vessel, taken, now)
  } else {
    find_usual_berth(scenario, vessel, taken, now)
  }
}

// Returns what's left for a ship that can't have its first choice. One with no usual position has
// already looked everywhere.
pub fn find_last_resort(
  scenario: Scenario,
  vessel: Vessel,
  taken: [Footprint],
  now: Minutes,
) -> Booking? {
  proved require vessel.arrived is none

  if vessel.usual_position is none { return none }
  find_earliest_berth(scenario, vessel, taken, now)
}

// Returns the earliest allowed booking from `now` on at the ship's usual position, if it has one.
pub fn find_usual_berth(
  scenario: Scenario,
  vessel: Vessel,
  taken: [Footprint],
  now: Minutes,
) -> Booking? {
  proved require vessel.arrived is none

  find_time(scenario, vessel, taken, Slot {
    position: try vessel.usual_position,
    stay: vessel.work_minutes(),
    earliest: now,
    latest: scenario.tide_end().minute,
  })
}

// Returns the earliest allowed booking from `now` on, if there's any.
pub fn find_earliest_berth(
  scenario: Scenario,
  vessel: Vessel,
  taken: [Footprint],
  now: Minutes,
) -> Booking? {
  proved require vessel.arrived is none
  claim if result is some(found) { is_open(scenario, vessel, taken, now, found) }
  claim every booking: Booking {
    if is_open(scenario, vessel, taken, now, booking) {
      result is some(found) and found.arrival.minute <= booking.arrival.minute
    }
  }

  if not knows_draft(vessel) { return none }
  var arrival: Int = first_arrival(scenario, vessel, now)
  latest = last_arrival(scenario, vessel)
  coming = taken.filter(ship => ship.departure >= arrival).sorted_by(ship => ship.arrival)
  var present = List<Footprint>(), seen = 0

  while arrival <= latest {
    invariant arrival >= first_arrival(scenario, vessel, now) and 0 <= seen <= coming.size
    invariant none_before(scenario, vessel, taken, now, arrival)

    // Only ships that come before this stay would end are counted as present.
    invariant every ship in present {
      taken.has(ship) and ship.arrival <= arrival + vessel.work_minutes()
    }

    invariant every ship in coming[..seen] { ship.departure < arrival or present.has(ship) }

    while coming.get(seen) is some(ship) and ship.arrival <= arrival + vessel.work_minutes() {
      invariant every other in present {
        taken.has(other) and other.arrival <= arrival + vessel.work_minutes()
      }

      present.push(ship)
      seen += 1
    }

    present.retain(ship => ship.departure >= arrival)
    prove every ship in coming {
      if ship.arrival <= arrival + vessel.work_minutes() and ship.departure >= arrival {
        present.has(ship)
      }
    }

    spots = free_spots(scenario.quay, vessel, present)

    // No better spot can open until a ship has left, so till then only the tide can help.
    until = min(latest, present.min_by(ship => ship.departure)?.departure else latest)
    if spots.last() is some(deepest)
        and first_afloat_arrival(
          scenario,
          vessel,
          deepest.depth,
          vessel.work_minutes(),
          arrival,
          until,
        ) is some(afloat) {
      if afloat == arrival {
        booking = book_shallowest(scenario, vessel, spots, arrival)
        proof spot_is_open(scenario, vessel, taken, now, present, spots, booking)
        return booking
      }

      proof none_is_skipped(scenario, vessel, taken, now, present, spots, arrival, afloat)
      arrival = afloat  // More ships may be in the way by then.
    } else {
      proof none_is_skipped(scenario, vessel, taken, now, present, spots, arrival, until + 1)
      arrival = until + 1
    }
  }

  none
}

// Takes the shallowest spot that's deep enough, which leaves deep water for the ships that need it.
fn book_shallowest(scenario: Scenario, vessel: Vessel, spots: [Spot], arrival: Minutes) -> Booking {
  proved require spots.last() is some(deepest)
    and clears_work(scenario, vessel, arrival, deepest.depth)
  proved require every j in 0..spots.size {
    every i in 0..j { spots[i].depth <= spots[j].depth }
  }

  claim result.arrival.minute == arrival
    and result.departure.minute == arrival + vessel.work_minutes()
  claim any spot in spots {
    spot.position == result.position
      and clears_work(scenario, vessel, arrival, spot.depth)
      and every other in spots {
        other.depth >= spot.depth or not clears_work(scenario, vessel, arrival, other.depth)
      }
  }

  departure = arrival + vessel.work_minutes()
  var first = 0, enough = spots.size - 1
  while first < enough {
    invariant 0 <= first <= enough < spots.size

    // The spot at `enough` will do, and none before `first` will.
    invariant clears_work(scenario, vessel, arrival, spots[enough].depth)
    invariant every i in 0..first { not clears_work(scenario, vessel, arrival, spots[i].depth) }

    middle = (first + enough) / 2
    shortfall = first_shortfall(scenario, vessel, arrival, spots[middle].depth, arrival, departure)
    if shortfall is none { enough = middle } else { first = middle + 1 }
  }

  Booking {
    position: spots[enough].position,
    arrival: Time { minute: arrival },
    departure: Time { minute: departure },
  }
}

// A position and a length of stay, and the first and last minutes at which the stay may begin.
pub data Slot { position: Distance, stay: Minutes, earliest: Minutes, latest: Minutes }
  where stay > 0

pub spec fn Slot.holds(self, booking: Booking) -> Bool {
  booking.position == @position
    and booking.departure.minute == booking.arrival.minute + @stay
    and @earliest <= booking.arrival.minute <= @latest
}

// Returns the earliest allowed booking in the slot, if there's any.
pub fn find_time(scenario: Scenario, vessel: Vessel, taken: [Footprint], slot: Slot) -> Booking? {
  proved require vessel.arrived is none
  claim if result is some(found) {
    slot.holds(found) and is_open(scenario, vessel, taken, 0, found)
  }

  claim every booking: Booking {
    if slot.holds(booking) and is_open(scenario, vessel, taken, 0, booking) {
      result is some(found) and found.arrival.minute <= booking.arrival.minute
    }
  }

  Slot { position, stay, .. } = slot
  from = position - vessel.stern_clearance
  to = position + vessel.length + vessel.bow_clearance
  if from < scenario.quay_start() or to > scenario.quay_end() or not knows_draft(vessel) {
    return none
  }

  depth = try least_depth(scenario.quay, position, position + vessel.length)
  earliest = first_arrival(scenario, vessel, slot.earliest)
  latest = min(slot.latest, scenario.tide_end().minute - stay)
  if earliest > latest or stay < vessel.work_minutes() { return none }

  var arrival = try first_afloat_arrival(scenario, vessel, depth, stay, earliest, latest)
  in_the_way = taken
    .filter(ship => ship.departure >= earliest and ship.from < to and from < ship.to)
    .sorted_by(ship => ship.arrival)
  for done, ship in in_the_way {
    invariant earliest <= arrival <= latest
    invariant clears(scenario, vessel, arrival, depth, arrival, arrival + stay)
    invariant every passed in in_the_way[..done] { passed.departure < arrival }
    invariant every booking: Booking {
      if slot.holds(booking) and is_open(scenario, vessel, taken, 0, booking) {
        arrival <= booking.arrival.minute
      }
    }

    if ship.arrival > arrival + stay { break }
    if ship.departure < arrival { continue }
    if ship.departure >= latest { return none }
    arrival = try first_afloat_arrival(scenario, vessel, depth, stay, ship.departure + 1, latest)
  }

  Booking {
    position,
    arrival: Time { minute: arrival },
    departure: Time { minute: arrival + stay },
  }
}

// Says why `find_berth` found nothing.
pub fn explain_refusal(scenario: Scenario, vessel: Vessel, now: Minutes) -> Refusal {
  proved require vessel.arrived is none
  claim is_true_reason(scenario, vessel, now, result)
  claim if result != :no_room {
    every booking: Booking { not could_have(scenario, vessel, now, booking) }
  }

  quay_length = scenario.quay_end() - scenario.quay_start()
  if vessel.stern_clearance + vessel.length + vessel.bow_clearance > quay_length {
    return :too_long
  }

  if not knows_draft(vessel) { return :draft_unknown }
  if first_arrival(scenario, vessel, now) > last_arrival(scenario, vessel) {
    return :beyond_tide_data
  }

  found = find_berth(scenario, vessel, [], now)
  if found is none { :too_deep } else { :no_room }
}

fn first_arrival(scenario: Scenario, vessel: Vessel, now: Minutes) -> Minutes {
  max(now, max(vessel.earliest_arrival.minute, scenario.tide_start().minute))
}

fn last_arrival(scenario: Scenario, vessel: Vessel) -> Int {
  scenario.tide_end().minute - vessel.work_minutes()
}
