// A plan in the making, on which ships are placed and moved.

import ./checker { problems_alone }
import ./plan { Booking, Refusal }
import ./scenario { Scenario, Vessel }
import ./search { explain_refusal, find_berth }
import ./space { Footprint }
import ./units { Minutes }

internal type Board {
  now: Minutes,                      // No ship is placed before this.
  fixed: Map<Text, Placed> = Map(),  // The ships that have arrived, and so can't be moved.
  placed: Map<Text, Placed> = Map(),
}
  claim every name, ship in @placed { not @fixed.has(name) and ship.booking.arrival.minute >= @now }
  claim every method { @now == old @now and identical(@fixed, old @fixed) }

data Placed { booking: Booking, footprint: Footprint }

fn Placed.new(vessel: Vessel, booking: Booking) -> Placed {
  Placed { booking, footprint: Footprint(vessel, booking) }
}

internal fn Board.new(scenario: Scenario, arrived: Map<Text, Booking>, now: Minutes) -> Board {
  claim result.now == now and result.placed.is_empty()
  claim every name: Text { result.fixed.get(name)?.booking == arrived.get(name) }

  fixed = arrived.map((name, booking) => (name, Placed(scenario.vessels[name], booking)))
  Board { now, fixed: Map.of_pairs(fixed) }
}

fn Board.has(self, name: Text) -> Bool { @fixed.has(name) or @placed.has(name) }

// Puts a ship where it's already booked, unless that's unsafe or in the past.
internal fn Board.keep(edit self, scenario: Scenario, name: Text, booking: Booking) -> Bool {
  proved require not @fixed.has(name)

  if booking.arrival.minute < @now { return false }
  vessel = scenario.vessels[name]
  ship = Placed(vessel, booking)
  if not problems_alone(scenario, vessel, booking).is_empty() { return false }
  if @taken().any(other => other.overlaps(ship.footprint)) { return false }
  @placed[name] = ship
  true
}

// Places the ships in the order given, and refuses those that it can't. A ship that has been dealt
// with already is passed over.
internal fn Board.place_all(
  edit self,
  scenario: Scenario,
  queue: [Text],
  edit refused: Map<Text, Refusal>,
) {
  proved require every name, _ in refused { not @has(name) }
  claim every name, _ in refused { not @has(name) }

  for name in queue {
    if @has(name) or refused.has(name) { continue }
    if not @place(scenario, name) {
      refused[name] = explain_refusal(scenario, scenario.vessels[name], @now)
    }
  }
}

// Moves placed ships to let in those that were refused.
internal fn Board.make_room(edit self, scenario: Scenario, edit refused: Map<Text, Refusal>) {
  proved require every name, _ in refused { not @has(name) }
  claim every name, _ in refused { not @has(name) }

  // Moving ships for one may open a berth for another, so this goes on until a round changes
  // nothing.
  while @retry(scenario, edit refused, :jumping_the_queue) {
    _ = @retry(scenario, edit refused, :in_free_room)
  }
}

type Way = in_free_room | jumping_the_queue

// Tries once more for each ship that lacked room, and returns whether any got in.
fn Board.retry(edit self, scenario: Scenario, edit refused: Map<Text, Refusal>, way: Way) -> Bool {
  proved require every name, _ in refused { not @has(name) }
  claim every name, _ in refused { not @has(name) }

  var left = Map<Text, Refusal>(), has_changed = false
  for name, refusal in refused {
    invariant every other, _ in refused {
      if _rest.has(other) or left.has(other) { not @has(other) }
    }

    invariant every other, _ in left { refused.has(other) and not _rest.has(other) }

    got_in = refusal == :no_room and match way {
      :in_free_room => @place(scenario, name)
      :jumping_the_queue => @make_room_for(scenario, name)
    }

    if got_in { has_changed = true } else { left[name] = refusal }
  }

  refused = left
  has_changed
}

// Gives a ship the berth that it would have if it went first, provided that all the ships in its
// way can go elsewhere. So nobody loses a berth by it, though some may wait longer.
fn Board.make_room_for(edit self, scenario: Scenario, name: Text) -> Bool {
  proved require not @has(name)
  claim every other: Text {
    @has(other) == ((old self).has(other) or (result and other == name))
  }

  var trial = Board { now: @now, fixed: @fixed }
  if not trial.place(scenario, name) { return false }
  wanted = trial.placed[name].footprint

  var displaced = List<Text>()
  for other, ship in @placed {
    invariant trial.now == @now and identical(trial.fixed, @fixed)
    invariant every each: Text {
      (trial.placed.has(each) or displaced.has(each))
        == (each == name or (@placed.has(each) and not _rest.has(each)))
    }

    if ship.footprint.overlaps(wanted) { displaced.push(other) } else { trial.placed[other] = ship }
  }

  queue = by_earliest_arrival(scenario, displaced)
  for done, other in queue {
    invariant trial.now == @now and identical(trial.fixed, @fixed)
    invariant every each: Text {
      (trial.placed.has(each) or queue[done..].has(each)) == (each == name or @placed.has(each))
    }

    if not trial.place(scenario, other) { return false }
  }

  // A move that was made for another ship may have opened a berth, and then nobody need move.
  if not @place(scenario, name) { self = trial }
  true
}

internal fn by_earliest_arrival(scenario: Scenario, names: [Text]) -> List<Text> {
  claim every name: Text { result.has(name) == names.has(name) }

  names.sorted_by(name => scenario.vessels[name].earliest_arrival.minute)
}

fn Board.place(edit self, scenario: Scenario, name: Text) -> Bool {
  proved require not @fixed.has(name)
  claim every other: Text {
    @has(other) == ((old self).has(other) or (result and other == name))
  }

  vessel = scenario.vessels[name]
  booking = find_berth(scenario, vessel, @taken(), @now) else return false
  @placed[name] = Placed(vessel, booking)
  true
}

fn Board.taken(self) -> List<Footprint> {
  @fixed.map((_, ship) => ship.footprint) + @placed.map((_, ship) => ship.footprint)
}

// Returns the bookings in order of arrival.
internal fn Board.bookings(self) -> Map<Text, Booking> {
  claim every name: Text {
    result.get(name) == (@fixed.get(name) else @placed.get(name))?.booking
  }

  pairs = @fixed.map((name, ship) => (name, ship.booking))
    + @placed.map((name, ship) => (name, ship.booking))
  Map.of_pairs(pairs.sorted_by(pair => pair.1.arrival.minute))
}
