// Whether a ship stays afloat, as the tide moves and its cargo changes.

import ./curve { Ratio, bounds_over, covers, value_at }
import ./scenario { Scenario, Vessel }
import ./units { Height, Metres, Minutes }

// The rule, in exact fractions: at this moment, the tide and the depth cover the ship's draft and
// the margin.
pub spec fn has_water(
  scenario: Scenario,
  vessel: Vessel,
  arrival: Minutes,
  depth: Height,
  moment: Ratio,
) -> Bool {
  tide = value_at(scenario.tide, moment)
  weight = value_at(vessel.cargo, moment.plus(-arrival))
  draft = value_at(vessel.drafts, weight)
  draft.plus(scenario.margin.units).is_at_most(tide.plus(depth.units))
}

// Returns the ship's deepest draft between two times, counted in minutes after it arrives.
pub fn deepest_draft(vessel: Vessel, from: Int, to: Int) -> Height {
  require from <= to
  claim every elapsed: Ratio {
    if elapsed.is_within(from, to) {
      value_at(vessel.drafts, value_at(vessel.cargo, elapsed)).is_at_most(curve.whole(result.units))
    }
  }

  weight = bounds_over(vessel.cargo, from, to)
  Metres.units(bounds_over(vessel.drafts, weight.low, weight.high).high)
}

// Returns a depth that's enough between two times, even if the deepest draft meets the lowest tide.
pub fn depth_needed(
  scenario: Scenario,
  vessel: Vessel,
  arrival: Minutes,
  from: Minutes,
  to: Minutes,
) -> Metres {
  require from <= to
  claim every depth: Height {
    every moment: Ratio {
      if depth >= result and moment.is_within(from, to) {
        has_water(scenario, vessel, arrival, depth, moment)
      }
    }
  }

  lowest_tide = Metres.units(bounds_over(scenario.tide, from, to).low)
  deepest_draft(vessel, from - arrival, to - arrival) + scenario.margin - lowest_tide
}

// Returns the start of the first minute between two times for which the depth isn't enough.
//
// A span that has room to spare is passed whole, and any other is halved, so the work depends on
// how close the ship comes to the bottom, and not on how long it stays.
pub fn first_shortfall(
  scenario: Scenario,
  vessel: Vessel,
  arrival: Minutes,
  depth: Height,
  from: Minutes,
  to: Minutes,
) -> Minutes? {
  require from < to
  decreases to - from
  claim if result is none {
    every moment: Ratio {
      if moment.is_within(from, to) { has_water(scenario, vessel, arrival, depth, moment) }
    }
  }

  claim if result is some(minute) {
    from <= minute < to and depth < depth_needed(scenario, vessel, arrival, minute, minute + 1)
  }

  if depth >= depth_needed(scenario, vessel, arrival, from, to) { return none }
  if to - from == 1 { return from }
  middle = (from + to) / 2
  first_shortfall(scenario, vessel, arrival, depth, from, middle)
    else first_shortfall(scenario, vessel, arrival, depth, middle, to)
}

// Whether the draft table reaches every weight in the cargo schedule.
pub fn knows_draft(vessel: Vessel) -> Bool {
  vessel.cargo.all(load => covers(vessel.drafts, load.tonnes.units, load.tonnes.units))
}
