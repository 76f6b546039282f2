// Gives ships a place and a time along a tidal quay. This is all that other projects can use, and
// the work is done in src/berths/.

pub module

import ./src/berths/changes
import ./src/berths/checker
import ./src/berths/curve
import ./src/berths/delays as delaying
import ./src/berths/plan
import ./src/berths/planner
import ./src/berths/scenario
import ./src/berths/units

// Books each ship, or refuses it with the reason. It fails if one has already tied up.
pub fn make_plan(scenario: Scenario) -> Plan fails ArrivalError {
  claim same as planner.make_plan

  planner.make_plan(scenario)
}

// Returns what's wrong with a plan, which is nothing only if it's safe and leaves out no ship.
pub fn check_plan(scenario: Scenario, plan: Plan) -> List<Finding> {
  claim same as checker.check_plan

  checker.check_plan(scenario, plan)
}

// Returns the scenario that these delays leave, applied in order. It fails if a stoppage starts
// before the end of one that this list has earlier for the same ship.
pub fn with_delays(take scenario: Scenario, delays: [Delay]) -> Scenario fails DelayError {
  claim same as delaying.with_delays

  delaying.with_delays(scenario, delays)
}

// Mends a plan for a scenario that has changed, and leaves the ships that have arrived where they
// are. A ship may be put back by up to `push` minutes, to let one that's ahead of it keep its turn.
pub fn replan(scenario: Scenario, previous: Plan, now: Time, push: PushLimit = 0) -> Plan
    fails UnsafeAlongside | ArrivalError {
  claim same as planner.replan

  planner.replan(scenario, previous, now, push)
}

// Returns each ship whose booking or refusal differs, in order of name by character code.
pub fn changes_between(before: Plan, after: Plan) -> List<Change> fails BookedAndRefused {
  claim same as changes.changes_between

  changes.changes_between(before, after)
}

// Returns the first two neighbours that are over 60 minutes apart, which a Tide can't have.
pub fn first_gap(tide: [Prediction]) -> Gap? {
  claim same as scenario.first_gap

  scenario.first_gap(tide)
}

pub type Scenario = scenario.Scenario
pub type Quay = scenario.Quay
pub type Section = scenario.Section
pub type Tide = scenario.Tide
pub type Prediction = scenario.Prediction
pub type Gap = scenario.Gap
pub type Vessel = scenario.Vessel
pub type Length = scenario.Length
pub type Schedule = scenario.Schedule
pub type Load = scenario.Load
pub type DraftRow = scenario.DraftRow
pub type Curve<P: curve.Point> = curve.Curve<P>

pub type Plan = plan.Plan
pub type Booking = plan.Booking
pub type Refusal = plan.Refusal

pub type Change = changes.Change
pub type Outcome = changes.Outcome
pub type BookedAndRefused = changes.BookedAndRefused

pub type Finding = checker.Finding
pub type Problem = checker.Problem
pub type Shortfall = checker.Shortfall
pub type UnsafeAlongside = planner.UnsafeAlongside
pub type ArrivalError = planner.ArrivalError

pub type Delay = delaying.Delay
pub type Late = delaying.Late
pub type Stoppage = delaying.Stoppage
pub type Arrived = delaying.Arrived
pub type DelayError = delaying.DelayError

pub type Metres = units.Metres
pub type Distance = units.Distance
pub type Height = units.Height
pub type Tonnes = units.Tonnes
pub type Weight = units.Weight
pub type Minutes = units.Minutes
pub type PushLimit = units.PushLimit
pub type Time = units.Time
