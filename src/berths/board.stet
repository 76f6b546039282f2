// A plan in the making. This file puts ships in free room. There are two ways to move one that's
// already there: jumping.stet for a ship that would be refused, and pushing.stet for one that would
// lose its turn.

import ./allowed { is_allowed, is_allowed_alone, is_open }
import ./checker { problems_alone }
import ./past { is_fair_push }
import ./plan { Booking, Plan, Refusal }
import ./refusals { could_have, is_true_reason, refuses_truly }
import ./safety
import ./scenario { Scenario, Vessel }
import ./search {
  Slot, explain_refusal, find_berth, find_earliest_berth, find_first_choice, find_last_resort,
  find_time, find_usual_berth,
}
import ./space { Footprint }
import ./units { Minutes, PushLimit }

part jumping, pushing, proofs/board, proofs/pushing

internal type Board {
  pub readonly now: Minutes,  // No ship is placed before this.
  // The ships that have arrived, and so can't be moved.
  pub readonly fixed: Map<Text, Placed> = Map(),
  placed: Map<Text, Placed> = Map(),
}
  claim every name, ship in @placed { not @fixed.has(name) and ship.booking.arrival.minute >= @now }
  claim every method { @now == old @now and identical(@fixed, old @fixed) }

internal data Placed { booking: Booking, footprint: Footprint }

fn Placed.new(vessel: Vessel, booking: Booking) -> Placed {
  Placed { booking, footprint: Footprint(vessel, booking) }
}

internal fn Board.new(scenario: Scenario, arrived: Map<Text, Booking>, now: Minutes) -> Board {
  proved require is_allowed(scenario, arrived)
  proved require every name, vessel in scenario.vessels {
    vessel.arrived is none or arrived.has(name)
  }

  claim result.is_sound(scenario)
  claim result.now == now and result.placed.is_empty()
  claim every name: Text { result.fixed.get(name)?.booking == arrived.get(name) }

  prove every name, booking in arrived {
    every other_name, other in arrived {
      if name != other_name {
        not Footprint(scenario.vessels[name], booking)
          .overlaps(Footprint(scenario.vessels[other_name], other))
      }
    }
  } by {
    safety.apart_unless_overlapping(
      scenario.vessels[name],
      booking,
      scenario.vessels[other_name],
      other,
    )
  }

  fixed = arrived.map((name, booking) => (name, Placed(scenario.vessels[name], booking)))
  Board { now, fixed: Map.of_pairs(fixed) }
}

internal fn Board.has(self, name: Text) -> Bool { @fixed.has(name) or @placed.has(name) }

// Puts a ship where it's already booked, unless that's unsafe or in the past.
internal fn Board.keep(edit self, scenario: Scenario, name: Text, booking: Booking) -> Bool {
  proved require not @has(name), @is_sound(scenario)
  claim @is_sound(scenario) and @adds_to(old self)
  claim if (old self).has_room_for(scenario, name, booking) { result }
  claim every other: Text {
    @booking(other) == if result and other == name { booking } else { (old self).booking(other) }
  }

  if booking.arrival.minute < @now { return false }
  vessel = scenario.vessels[name]
  ship = Placed(vessel, booking)
  if not problems_alone(scenario, vessel, booking).is_empty() { return false }
  prove every other: Text {
    if @has_room_for(scenario, name, booking) and @ship(other) is some(there) {
      not there.footprint.overlaps(ship.footprint)
    }
  } by {
    safety.apart_unless_overlapping(
      vessel,
      booking,
      scenario.vessels[other],
      @ship(other)?.booking else booking,
    )
  }

  if @taken().any(other => other.overlaps(ship.footprint)) { return false }
  @placed[name] = ship
  true
}

// Places the ships in the order given, and then lets those that found no room jump the queue.
internal fn Board.serve(
  edit self,
  scenario: Scenario,
  queue: [Text],
  edit refused: Map<Text, Refusal>,
) {
  proved require @is_settled(scenario, refused), @is_waiting(queue, refused)
  claim @is_settled(scenario, refused)
  claim if queue.is_empty() { identical(self, old self) }
  claim every name: Text {
    (@has(name) or refused.has(name))
      == ((old self).has(name) or (old refused).has(name) or queue.has(name))
  }

  claim every name: Text {
    if (old self).has(name) { @has(name) }
  }

  // With nobody to place, the ships that were refused earlier would only try again in vain.
  if queue.is_empty() { return }
  @place_all(scenario, queue, edit refused)
  @jump_queue(scenario, edit refused)
}

// Places the ships in the order given, and refuses those that it can't.
internal fn Board.place_all(
  edit self,
  scenario: Scenario,
  queue: [Text],
  edit refused: Map<Text, Refusal>,
) {
  proved require @is_settled(scenario, refused), @is_waiting(queue, refused)
  claim @is_settled(scenario, refused) and @adds_to(old self)
  claim every name: Text {
    (@has(name) or refused.has(name))
      == ((old self).has(name) or (old refused).has(name) or queue.has(name))
  }

  for done, name in queue {
    invariant @is_settled(scenario, refused) and @adds_to(old self)
    invariant every other: Text {
      (@has(other) or refused.has(other))
        == ((old self).has(other) or (old refused).has(other) or queue[..done].has(other))
    }

    if not @place(scenario, name) {
      refused[name] = explain_refusal(scenario, scenario.vessels[name], @now)
    }
  }
}

internal fn by_earliest_arrival(scenario: Scenario, names: [Text]) -> List<Text> {
  claim every name: Text { result.has(name) == names.has(name) }
  claim if has_no_repeats(names) { has_no_repeats(result) }

  names.sorted_by(name => scenario.vessels[name].earliest_arrival.minute)
}

// Puts a ship in free room, and returns whether there was any.
fn Board.place(edit self, scenario: Scenario, name: Text) -> Bool {
  proved require not @fixed.has(name), @is_sound(scenario)
  claim @is_sound(scenario)
  claim result or (identical(self, old self) and @is_full_for(scenario, name))
  claim if not (old self).has(name) {
    @adds_to(old self) and every other: Text {
      if (old self).is_full_for(scenario, other) { @is_full_for(scenario, other) }
    }
  }

  claim every other: Text {
    @has(other) == ((old self).has(other) or (result and other == name))
  }

  vessel = scenario.vessels[name]
  booking = find_berth(scenario, vessel, @taken(), @now) else return false
  @placed[name] = Placed(vessel, booking)
  proof if not (old self).has(name) { stays_full(scenario, old self, self) }
  true
}

fn Board.taken(self) -> List<Footprint> {
  claim every name: Text {
    if @ship(name) is some(ship) { result.has(ship.footprint) }
  }

  claim every footprint in result {
    any name: Text { @ship(name)?.footprint == footprint }
  }

  @taken_by_arrived() + @placed.map((_, ship) => ship.footprint)
}

// The room that's taken by the ships that have arrived.
fn Board.taken_by_arrived(self) -> List<Footprint> { @fixed.map((_, ship) => ship.footprint) }

// Returns the bookings in order of arrival.
internal fn Board.bookings(self) -> Map<Text, Booking> {
  claim every name: Text { result.get(name) == @booking(name) }

  pairs = @fixed.map((name, ship) => (name, ship.booking))
    + @placed.map((name, ship) => (name, ship.booking))
  Map.of_pairs(pairs.sorted_by(pair => pair.1.arrival.minute))
}
