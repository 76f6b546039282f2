// A plan in the making, on which ships are placed and moved.

import ./checker { problems_alone }
import ./plan { Booking, Refusal }
import ./scenario { Scenario, Vessel }
import ./search { explain_refusal, find_berth }
import ./space { Footprint }
import ./units { Minutes }

internal type Board {
  now: Minutes,                      // No ship is placed before this.
  fixed: Map<Text, Placed> = Map(),  // The ships that have arrived, and so can't be moved.
  placed: Map<Text, Placed> = Map(),
}

data Placed { booking: Booking, footprint: Footprint }

fn Placed.new(vessel: Vessel, booking: Booking) -> Placed {
  Placed { booking, footprint: Footprint(vessel, booking) }
}

internal fn Board.new(scenario: Scenario, arrived: Map<Text, Booking>, now: Minutes) -> Board {
  fixed = arrived.map((name, booking) => (name, Placed(scenario.vessels[name], booking)))
  Board { now, fixed: Map.of_pairs(fixed) }
}

// Puts a ship where it's already booked, unless that's unsafe.
internal fn Board.keep(edit self, scenario: Scenario, name: Text, booking: Booking) -> Bool {
  vessel = scenario.vessels[name]
  ship = Placed(vessel, booking)
  if not problems_alone(scenario, vessel, booking).is_empty() { return false }
  if @taken().any(other => other.overlaps(ship.footprint)) { return false }
  @placed[name] = ship
  true
}

// Places the ships in the order given, and returns those that it couldn't.
internal fn Board.place_all(edit self, scenario: Scenario, queue: [Text]) -> Map<Text, Refusal> {
  var refused = Map<Text, Refusal>()
  for name in queue {
    if not @place(scenario, name) {
      refused[name] = explain_refusal(scenario, scenario.vessels[name], @now)
    }
  }

  refused
}

// Moves placed ships to let in those that were refused, and returns the ones that are still left.
internal fn Board.make_room(
  edit self,
  scenario: Scenario,
  take refused: Map<Text, Refusal>,
) -> Map<Text, Refusal> {
  // Moving ships for one may open a berth for another, so this goes on until a round changes
  // nothing.
  loop {
    before = refused.size
    refused.retain((name, refusal) => refusal != :no_room or not @make_room_for(scenario, name))
    if refused.size == before { return refused }
    refused.retain((name, refusal) => refusal != :no_room or not @place(scenario, name))
  }
}

// Gives a ship the berth that it would have if it went first, provided that all the ships in its
// way can go elsewhere. So nobody loses a berth by it, though some may wait longer.
fn Board.make_room_for(edit self, scenario: Scenario, name: Text) -> Bool {
  var trial = Board { now: @now, fixed: @fixed }
  if not trial.place(scenario, name) { return false }
  wanted = trial.placed[name].footprint

  var displaced = List<Text>()
  for other, ship in @placed {
    if ship.footprint.overlaps(wanted) { displaced.push(other) } else { trial.placed[other] = ship }
  }

  for other in by_earliest_arrival(scenario, displaced) {
    if not trial.place(scenario, other) { return false }
  }

  // A move that was made for another ship may have opened a berth, and then nobody need move.
  if not @place(scenario, name) { self = trial }
  true
}

internal fn by_earliest_arrival(scenario: Scenario, names: [Text]) -> List<Text> {
  names.sorted_by(name => scenario.vessels[name].earliest_arrival.minute)
}

fn Board.place(edit self, scenario: Scenario, name: Text) -> Bool {
  vessel = scenario.vessels[name]
  booking = find_berth(scenario, vessel, @taken(), @now) else return false
  @placed[name] = Placed(vessel, booking)
  true
}

fn Board.taken(self) -> List<Footprint> {
  @fixed.map((_, ship) => ship.footprint) + @placed.map((_, ship) => ship.footprint)
}

// Returns the bookings in order of arrival.
internal fn Board.bookings(self) -> Map<Text, Booking> {
  pairs = @fixed.map((name, ship) => (name, ship.booking))
    + @placed.map((name, ship) => (name, ship.booking))
  Map.of_pairs(pairs.sorted_by(pair => pair.1.arrival.minute))
}
