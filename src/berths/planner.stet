// Plans all of a scenario's ships: first come, first served, each as early as it can be. A ship
// only jumps the queue if it would otherwise be refused.

import ./checker { check_plan }
import ./plan { Booking, Plan, Refusal }
import ./safety { is_safe }
import ./scenario { Scenario }
import ./search { explain_refusal, find_berth }
import ./space { Footprint }
import ./units { Minutes }

pub fn make_plan(scenario: Scenario) -> Plan {
  claim is_safe(scenario, result.bookings)
  claim every name, _ in scenario.vessels { result.bookings.has(name) != result.refused.has(name) }

  var board = Board { now: 0 }
  refused = board.place_all(scenario, scenario.vessels.keys())
  checked(scenario, board.bookings(), refused)
}

// The search is only tested, so no plan leaves without passing the checker, which is proved.
fn checked(scenario: Scenario, bookings: Map<Text, Booking>, refused: Map<Text, Refusal>) -> Plan {
  claim is_safe(scenario, result.bookings)
  claim every name, _ in scenario.vessels { result.bookings.has(name) != result.refused.has(name) }

  plan = Plan { bookings, refused }
  if not check_plan(scenario, plan).is_empty() { panic("the planner made a plan that's wrong") }
  plan
}

// A plan in the making.
type Board { now: Minutes, placed: Map<Text, Placed> = Map() }

data Placed { booking: Booking, footprint: Footprint }

// Places the ships in the order that they can arrive, and returns those that it couldn't.
fn Board.place_all(edit self, scenario: Scenario, names: [Text]) -> Map<Text, Refusal> {
  var refused = Map<Text, Refusal>()
  for name in by_earliest_arrival(scenario, names) {
    if not @place(scenario, name) {
      refused[name] = explain_refusal(scenario, scenario.vessels[name], @now)
    }
  }

  // Moving ships for one may open a berth for another, so this goes on until a round changes
  // nothing.
  loop {
    before = refused.size
    refused.retain((name, refusal) => refusal != :no_room or not @make_room_for(scenario, name))
    if refused.size == before { return refused }
    refused.retain((name, refusal) => refusal != :no_room or not @place(scenario, name))
  }
}

// Gives a ship the berth that it would have if it went first, provided that all the ships in its
// way can go elsewhere. So nobody loses a berth by it, though some may wait longer.
fn Board.make_room_for(edit self, scenario: Scenario, name: Text) -> Bool {
  var trial = Board { now: @now }
  if not trial.place(scenario, name) { return false }
  wanted = trial.placed[name].footprint

  var displaced = List<Text>()
  for other, ship in @placed {
    if ship.footprint.overlaps(wanted) { displaced.push(other) } else { trial.placed[other] = ship }
  }

  for other in by_earliest_arrival(scenario, displaced) {
    if not trial.place(scenario, other) { return false }
  }

  self = trial
  true
}

fn by_earliest_arrival(scenario: Scenario, names: [Text]) -> List<Text> {
  names.sorted_by(name => scenario.vessels[name].earliest_arrival.minute)
}

fn Board.place(edit self, scenario: Scenario, name: Text) -> Bool {
  vessel = scenario.vessels[name]
  taken = @placed.map((_, ship) => ship.footprint)
  booking = find_berth(scenario, vessel, taken, @now) else return false
  @placed[name] = Placed { booking, footprint: Footprint(vessel, booking) }
  true
}

// Returns the bookings in order of arrival.
fn Board.bookings(self) -> Map<Text, Booking> {
  pairs = @placed.map((name, ship) => (name, ship.booking))
  Map.of_pairs(pairs.sorted_by(pair => pair.1.arrival.minute))
}
