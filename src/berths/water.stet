// Whether a ship stays afloat, as the tide moves and its cargo changes.

import ./allowed { clears, depth_in_minute, draft_in_minute }
import ./curve { Ratio, bounds_at, bounds_over, covers, first_reaching, value_at }
import ./scenario { Scenario, Vessel }
import ./units { Height, Metres, Minutes }

// The rule, in exact fractions: at this moment, the tide and the depth cover the ship's draft and
// the margin.
pub spec fn has_water(
  scenario: Scenario,
  vessel: Vessel,
  arrival: Minutes,
  depth: Height,
  moment: Ratio,
) -> Bool {
  tide = value_at(scenario.tide, moment)
  weight = value_at(vessel.cargo, moment.plus(-arrival))
  draft = value_at(vessel.drafts, weight)
  draft.plus(scenario.margin.units).is_at_most(tide.plus(depth.units))
}

// Returns the ship's deepest draft between two times, counted in minutes after it arrives.
pub fn deepest_draft(vessel: Vessel, from: Int, to: Int) -> Height {
  require from <= to
  claim every elapsed: Ratio {
    if elapsed.is_within(from, to) {
      value_at(vessel.drafts, value_at(vessel.cargo, elapsed)).is_at_most(curve.whole(result.units))
    }
  }

  claim every elapsed in from..to { draft_in_minute(vessel, elapsed) <= result.units }
  claim if to == from + 1 { result.units == draft_in_minute(vessel, from) }

  weight = bounds_over(vessel.cargo, from, to)
  Metres.units(bounds_over(vessel.drafts, weight.low, weight.high).high)
}

// Returns a depth that's enough between two times, even if the deepest draft meets the lowest tide.
pub fn depth_needed(
  scenario: Scenario,
  vessel: Vessel,
  arrival: Minutes,
  from: Minutes,
  to: Minutes,
) -> Metres {
  require from <= to
  claim every depth: Height {
    every moment: Ratio {
      if depth >= result and moment.is_within(from, to) {
        has_water(scenario, vessel, arrival, depth, moment)
      }
    }
  }

  claim every minute in from..to {
    depth_in_minute(scenario, vessel, arrival, minute) <= result.units
  }

  claim if to == from + 1 {
    result.units == depth_in_minute(scenario, vessel, arrival, from)
  }

  lowest_tide = Metres.units(bounds_over(scenario.tide, from, to).low)
  deepest_draft(vessel, from - arrival, to - arrival) + scenario.margin - lowest_tide
}

// Returns the start of the first minute between two times for which the depth isn't enough.
//
// A span that has room to spare is passed whole, and any other is halved, so the work depends on
// how close the ship comes to the bottom, and not on how long it stays.
pub fn first_shortfall(
  scenario: Scenario,
  vessel: Vessel,
  arrival: Minutes,
  depth: Height,
  from: Minutes,
  to: Minutes,
) -> Minutes? {
  require from < to
  decreases to - from
  claim if result is none {
    every moment: Ratio {
      if moment.is_within(from, to) { has_water(scenario, vessel, arrival, depth, moment) }
    }
  }

  claim if result is some(minute) {
    from <= minute < to and depth < depth_needed(scenario, vessel, arrival, minute, minute + 1)
  }

  claim clears(scenario, vessel, arrival, depth, from, result else to)
  claim if result is some(minute) {
    depth.units < depth_in_minute(scenario, vessel, arrival, minute)
  }

  if depth >= depth_needed(scenario, vessel, arrival, from, to) { return none }
  if to - from == 1 { return from }
  middle = (from + to) / 2
  first_shortfall(scenario, vessel, arrival, depth, from, middle)
    else first_shortfall(scenario, vessel, arrival, depth, middle, to)
}

// Whether the draft table reaches every weight in the cargo schedule.
pub fn knows_draft(vessel: Vessel) -> Bool {
  vessel.cargo.all(load => covers(vessel.drafts, load.tonnes.units, load.tonnes.units))
}

// Returns the first arrival between two times that keeps the ship afloat for a stay this long.
pub fn first_afloat_arrival(
  scenario: Scenario,
  vessel: Vessel,
  depth: Height,
  stay: Minutes,
  earliest: Minutes,
  latest: Minutes,
) -> Minutes? {
  require stay > 0, earliest <= latest, covers(scenario.tide, earliest, latest + stay)
  claim if result is some(found) {
    earliest <= found <= latest and clears(scenario, vessel, found, depth, found, found + stay)
  }

  claim every sooner in earliest..(result else latest + 1) {
    not clears(scenario, vessel, sooner, depth, sooner, sooner + stay)
  }

  var arrival = earliest
  loop {
    // No arrival that's skipped would have done.
    invariant every sooner in earliest..arrival {
      not clears(scenario, vessel, sooner, depth, sooner, sooner + stay)
    }

    minute =
      first_shortfall(scenario, vessel, arrival, depth, arrival, arrival + stay) else return arrival

    // That minute of the work stays short of water until it's put off to a tide that's high enough.
    elapsed = minute - arrival
    level = (deepest_draft(vessel, elapsed, elapsed + 1) + scenario.margin - depth).units
    too_low = if bounds_at(scenario.tide, minute + 1).low < level { minute + 1 } else { minute }
    high_enough = first_reaching(scenario.tide, level, too_low, too_low + latest - arrival)

    arrival += (try high_enough) - too_low
  }
}
