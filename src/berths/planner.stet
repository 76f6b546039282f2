// Makes plans. This file makes a fresh one: first come, first served, each ship as early as it can
// be. replanning.stet mends an old one, with the help of arrivals.stet and keeping.stet.

import ./allowed { is_allowed, is_allowed_alone }
import ./board { Board, by_earliest_arrival, has_no_repeats, settled_board_is_a_true_plan }
import ./checker { Finding, check_bookings, check_plan }
import ./curve
import ./past {
  are_reports_possible, has_arrived, holds_no_late_ship, invents_no_past, is_undisturbed,
  keeps_arrived, keeps_undisturbed, lengthened, no_ship_is_new, only_lengthens,
  only_needs_lengthening, respects_reports, sends_none_into_a_ship, stays_on,
}
import ./plan { Booking, Plan, Refusal }
import ./refusals { forgets_no_ship, refuses_truly }
import ./safety { is_safe }
import ./scenario { Scenario, Vessel }
import ./units { Minutes, PushLimit, Time }

part arrivals, keeping, replanning, proofs/planner

// A ship is said to have tied up, but there's no telling where, or that time hasn't come.
pub type ArrivalError = no_booking(Text) | after_now(Text, Time)

pub ArrivalError is Shown {
  fn text(self) -> Text {
    match self {
      :no_booking(name) => "{name} has tied up, but has no booking to say where"
      :after_now(name, time) => "{name} can't have tied up at {time}, which is after now"
    }
  }
}

// A ship that has tied up can't be given a fresh berth, so a scenario with one needs `replan`.
pub fn make_plan(scenario: Scenario) -> Plan fails ArrivalError {
  claim succeeds == every _, vessel in scenario.vessels { vessel.arrived is none }
  claim if succeeds { is_safe(scenario, result.bookings) }
  claim if succeeds { forgets_no_ship(scenario, result) }
  claim if succeeds { refuses_truly(scenario, result, 0) }

  for name, vessel in scenario.vessels {
    if vessel.arrived is not none { fail ArrivalError.no_booking(name) }
  }

  var board = Board(scenario, Map(), 0), refused = Map<Text, Refusal>()
  board.serve(scenario, by_earliest_arrival(scenario, scenario.vessels.keys()), edit refused)
  checked(scenario, board, refused)
}

// The plans' safety is claimed by way of the checker, which is proved to find nothing here.
fn checked(scenario: Scenario, board: Board, refused: Map<Text, Refusal>) -> Plan {
  proved require board.is_settled(scenario, refused)
  proved require every name, _ in scenario.vessels { board.has(name) or refused.has(name) }
  claim is_safe(scenario, result.bookings)
  claim forgets_no_ship(scenario, result)
  claim refuses_truly(scenario, result, board.now)
  claim every name: Text { result.bookings.get(name) == board.booking(name) }

  plan = Plan { bookings: board.bookings(), refused }
  proof settled_board_is_a_true_plan(scenario, board, plan)
  findings = check_plan(scenario, plan)

  // So the panic below can't happen.
  prove findings.is_empty()
  if not findings.is_empty() { panic("the planner made a plan that's wrong") }
  plan
}
