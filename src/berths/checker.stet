// Checks a plan against a scenario, and says all that's wrong with it.

import ./allowed { clears_bottom, is_allowed, is_allowed_alone }
import ./curve { covers }
import ./plan { Booking, Plan }
import ./safety { is_safe, is_safe_alone, stays_afloat }
import ./scenario { Scenario, Vessel }
import ./space { Footprint, least_depth }
import ./units { Height, Metres, Time }
import ./water { depth_needed, first_shortfall, knows_draft }

pub data Finding { vessel: Text, problem: Problem }

pub type Problem =
  | unknown_vessel
  | left_out
  | booked_and_refused
  | too_early(earliest: Time)
  | already_arrived(Time)
  | too_short(missing_minutes: Int)
  | off_quay
  | beyond_tide_data
  | draft_unknown
  | too_shallow(Shortfall)
  | overlaps(other: Text)

// The first minute in which a ship lacks water. Both depths are below the datum.
pub data Shortfall { time: Time, needed: Metres, depth: Height }

pub Finding is Shown {
  fn text(self) -> Text {
    what = match @problem {
      :unknown_vessel => "isn't in the scenario"
      :left_out => "is neither booked nor refused"
      :booked_and_refused => "is both booked and refused"
      :too_early(earliest) => "can't arrive before {earliest}"
      :already_arrived(time) => "tied up at {time}, and isn't booked to arrive then"
      :too_short(minutes) =>
        "leaves {minutes.with_noun("minute", "minutes")} before its cargo work is done"
      :off_quay => "reaches past an end of the quay, clearances included"
      :beyond_tide_data => "stays at a time that the tide data doesn't cover"
      :draft_unknown => "carries a weight that its draft table doesn't reach"
      :too_shallow(lack) => "first lacks water at {lack.time}: it needs a depth of {lack.needed} m, and has {lack.depth} m"
      :overlaps(other) => "overlaps {other}, clearances included"
    }

    "{@vessel} {what}"
  }
}

// Returns nothing only if the plan is safe, and books or refuses every vessel. It finds no fault
// with such a plan if each booking is allowed, and no ship that has tied up is refused.
pub fn check_plan(scenario: Scenario, plan: Plan) -> List<Finding> {
  claim if result.is_empty() { is_safe(scenario, plan.bookings) }
  claim if result.is_empty() {
    every name, _ in scenario.vessels { plan.bookings.has(name) != plan.refused.has(name) }
  }

  claim if result.is_empty() {
    every name, vessel in scenario.vessels {
      if vessel.arrived is some(time) { plan.bookings.get(name)?.arrival == time }
    }
  }

  claim if is_allowed(scenario, plan.bookings)
      and (every name, _ in scenario.vessels { plan.bookings.has(name) != plan.refused.has(name) })
      and every name, _ in plan.refused {
        scenario.vessels.get(name) is some(vessel) and vessel.arrived is none
      } {
    result.is_empty()
  }

  check_bookings(scenario, plan.bookings) + check_names(scenario, plan)
}

// Checks just these bookings, which may be a part of a plan.
pub fn check_bookings(scenario: Scenario, bookings: Map<Text, Booking>) -> List<Finding> {
  claim if result.is_empty() { is_safe(scenario, bookings) }
  claim result.is_empty() == is_allowed(scenario, bookings)

  var findings = List<Finding>(), earlier = List<(Text, Footprint)>()
  for name, booking in bookings {
    invariant if findings.is_empty() {
      every done, its_booking in bookings {
        _rest.has(done)
          or (scenario.vessels.get(done) is some(its_vessel)
            and is_safe_alone(scenario, its_vessel, its_booking)
            and is_allowed_alone(scenario, its_vessel, its_booking)
            and earlier.has((done, Footprint(its_vessel, its_booking))))
      }
    }

    invariant if findings.is_empty() { are_clear(earlier) }
    invariant if is_allowed(scenario, bookings) { findings.is_empty() }
    invariant every ship in earlier {
      not _rest.has(ship.0)
        and bookings.has(ship.0)
        and scenario.vessels.has(ship.0)
        and ship.1 == Footprint(scenario.vessels[ship.0], bookings[ship.0])
    }

    vessel = scenario.vessels.get(name) else {
      findings.push(Finding { vessel: name, problem: :unknown_vessel })
      continue
    }

    footprint = Footprint(vessel, booking)
    prove every ship in earlier {
      if is_allowed(scenario, bookings) { not footprint.overlaps(ship.1) }
    } by {
      safety.apart_unless_overlapping(vessel, booking, scenario.vessels[ship.0], bookings[ship.0])
    }

    problems = problems_alone(scenario, vessel, booking) + overlaps_with(earlier, footprint)
    findings += problems.map(problem => Finding { vessel: name, problem })
    earlier.push((name, footprint))
  }

  findings
}

spec fn are_clear(ships: [(Text, Footprint)]) -> Bool {
  every j in 0..ships.size {
    every i in 0..j { not ships[j].1.overlaps(ships[i].1) }
  }
}

fn overlaps_with(others: [(Text, Footprint)], footprint: Footprint) -> List<Problem> {
  claim result.is_empty() == every other in others { not footprint.overlaps(other.1) }

  others.filter(other => footprint.overlaps(other.1)).map(other => Problem.overlaps(other.0))
}

fn check_names(scenario: Scenario, plan: Plan) -> List<Finding> {
  claim result.is_empty()
    == ((every name, _ in scenario.vessels { plan.bookings.has(name) != plan.refused.has(name) })
      and every name, _ in plan.refused {
        scenario.vessels.get(name) is some(vessel) and vessel.arrived is none
      })

  var findings = List<Finding>()
  for name, _ in scenario.vessels {
    if plan.bookings.has(name) == plan.refused.has(name) {
      problem: Problem = if plan.bookings.has(name) { :booked_and_refused } else { :left_out }
      findings.push(Finding { vessel: name, problem })
    }
  }

  for name, _ in plan.refused {
    vessel = scenario.vessels.get(name) else {
      findings.push(Finding { vessel: name, problem: :unknown_vessel })
      continue
    }

    if vessel.arrived is some(time) and not plan.bookings.has(name) {
      findings.push(Finding { vessel: name, problem: :already_arrived(time) })
    }
  }

  findings
}

// Returns what would be wrong with a booking even if no other ship were there.
pub fn problems_alone(scenario: Scenario, vessel: Vessel, booking: Booking) -> List<Problem> {
  claim if result.is_empty() { is_safe_alone(scenario, vessel, booking) }
  claim result.is_empty() == is_allowed_alone(scenario, vessel, booking)

  var problems = List<Problem>()
  footprint = Footprint(vessel, booking)
  if vessel.arrived is some(time) {
    if booking.arrival != time { problems.push(:already_arrived(time)) }
  } else if footprint.arrival < vessel.earliest_arrival.minute {
    problems.push(:too_early(vessel.earliest_arrival))
  }

  missing_minutes = footprint.arrival + vessel.work_minutes() - footprint.departure
  if missing_minutes > 0 { problems.push(:too_short(missing_minutes)) }
  if footprint.from < scenario.quay_start() or footprint.to > scenario.quay_end() {
    problems.push(:off_quay)
  }

  if not covers(scenario.tide, footprint.arrival, footprint.departure) {
    problems.push(:beyond_tide_data)
  }

  if not knows_draft(vessel) {
    problems.push(:draft_unknown)
  } else if shortfall(scenario, vessel, booking) is some(lack) {
    problems.push(:too_shallow(lack))
  }

  problems
}

// Looks at as much of the stay as the tide data covers.
fn shortfall(scenario: Scenario, vessel: Vessel, booking: Booking) -> Shortfall? {
  claim if result is none
      and covers(scenario.tide, booking.arrival.minute, booking.departure.minute) {
    stays_afloat(scenario, vessel, booking)
  }

  claim if covers(scenario.tide, booking.arrival.minute, booking.departure.minute) {
    (result is none) == clears_bottom(scenario, vessel, booking)
  }

  arrival = booking.arrival.minute
  from = max(arrival, scenario.tide_start().minute)
  to = min(booking.departure.minute, scenario.tide_end().minute)
  if from >= to { return none }
  depth = try least_depth(scenario.quay, booking.position, booking.position + vessel.length)
  minute = try first_shortfall(scenario, vessel, arrival, depth, from, to)
  Shortfall {
    time: Time { minute },
    needed: depth_needed(scenario, vessel, arrival, minute, minute + 1),
    depth,
  }
}
