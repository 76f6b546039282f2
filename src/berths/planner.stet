// Plans all of a scenario's ships: first come, first served, each as early as it can be.

import ./checker { check_plan }
import ./plan { Booking, Plan, Refusal }
import ./safety { is_safe }
import ./scenario { Scenario }
import ./search { explain_refusal, find_berth }
import ./space { Footprint }
import ./units { Minutes }

pub fn make_plan(scenario: Scenario) -> Plan {
  claim is_safe(scenario, result.bookings)
  claim every name, _ in scenario.vessels { result.bookings.has(name) != result.refused.has(name) }

  var board = Board { now: 0 }
  refused = board.place_all(scenario, scenario.vessels.keys())
  checked(scenario, board.bookings(), refused)
}

// The search is only tested, so no plan leaves without passing the checker, which is proved.
fn checked(scenario: Scenario, bookings: Map<Text, Booking>, refused: Map<Text, Refusal>) -> Plan {
  claim is_safe(scenario, result.bookings)
  claim every name, _ in scenario.vessels { result.bookings.has(name) != result.refused.has(name) }

  plan = Plan { bookings, refused }
  if not check_plan(scenario, plan).is_empty() { panic("the planner made a plan that's wrong") }
  plan
}

// A plan in the making.
type Board { now: Minutes, placed: Map<Text, Placed> = Map() }

data Placed { booking: Booking, footprint: Footprint }

// Places the ships in the order that they can arrive, and returns those that it couldn't.
fn Board.place_all(edit self, scenario: Scenario, names: [Text]) -> Map<Text, Refusal> {
  var refused = Map<Text, Refusal>()
  for name in names.sorted_by(name => scenario.vessels[name].earliest_arrival.minute) {
    if not @place(scenario, name) {
      refused[name] = explain_refusal(scenario, scenario.vessels[name], @now)
    }
  }

  refused
}

fn Board.place(edit self, scenario: Scenario, name: Text) -> Bool {
  vessel = scenario.vessels[name]
  taken = @placed.map((_, ship) => ship.footprint)
  booking = find_berth(scenario, vessel, taken, @now) else return false
  @placed[name] = Placed { booking, footprint: Footprint(vessel, booking) }
  true
}

// Returns the bookings in order of arrival.
fn Board.bookings(self) -> Map<Text, Booking> {
  pairs = @placed.map((name, ship) => (name, ship.booking))
  Map.of_pairs(pairs.sorted_by(pair => pair.1.arrival.minute))
}
