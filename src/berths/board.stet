// A plan in the making, on which ships are placed and moved.

import ./allowed { is_allowed, is_allowed_alone, is_open }
import ./checker { problems_alone }
import ./past { is_fair_push }
import ./plan { Booking, Plan, Refusal }
import ./refusals { could_have, is_true_reason, refuses_truly }
import ./safety
import ./scenario { Scenario, Vessel }
import ./search {
  Slot, explain_refusal, find_berth, find_earliest_berth, find_time, find_usual_berth,
}
import ./space { Footprint }
import ./units { Minutes, PushLimit }

part pushing, proofs/board, proofs/pushing

internal type Board {
  pub readonly now: Minutes,  // No ship is placed before this.
  // The ships that have arrived, and so can't be moved.
  pub readonly fixed: Map<Text, Placed> = Map(),
  placed: Map<Text, Placed> = Map(),
}
  claim every name, ship in @placed { not @fixed.has(name) and ship.booking.arrival.minute >= @now }
  claim every method { @now == old @now and identical(@fixed, old @fixed) }

internal data Placed { booking: Booking, footprint: Footprint }

fn Placed.new(vessel: Vessel, booking: Booking) -> Placed {
  Placed { booking, footprint: Footprint(vessel, booking) }
}

internal fn Board.new(scenario: Scenario, arrived: Map<Text, Booking>, now: Minutes) -> Board {
  proved require is_allowed(scenario, arrived)
  proved require every name, vessel in scenario.vessels {
    vessel.arrived is none or arrived.has(name)
  }

  claim result.is_sound(scenario)
  claim result.now == now and result.placed.is_empty()
  claim every name: Text { result.fixed.get(name)?.booking == arrived.get(name) }

  prove every name, booking in arrived {
    every other_name, other in arrived {
      if name != other_name {
        not Footprint(scenario.vessels[name], booking)
          .overlaps(Footprint(scenario.vessels[other_name], other))
      }
    }
  } by {
    safety.apart_unless_overlapping(
      scenario.vessels[name],
      booking,
      scenario.vessels[other_name],
      other,
    )
  }

  fixed = arrived.map((name, booking) => (name, Placed(scenario.vessels[name], booking)))
  Board { now, fixed: Map.of_pairs(fixed) }
}

internal fn Board.has(self, name: Text) -> Bool { @fixed.has(name) or @placed.has(name) }

// Puts a ship where it's already booked, unless that's unsafe or in the past.
internal fn Board.keep(edit self, scenario: Scenario, name: Text, booking: Booking) -> Bool {
  proved require not @has(name), @is_sound(scenario)
  claim @is_sound(scenario) and @adds_to(old self)
  claim if (old self).has_room_for(scenario, name, booking) { result }
  claim every other: Text {
    @booking(other) == if result and other == name { booking } else { (old self).booking(other) }
  }

  if booking.arrival.minute < @now { return false }
  vessel = scenario.vessels[name]
  ship = Placed(vessel, booking)
  if not problems_alone(scenario, vessel, booking).is_empty() { return false }
  prove every other: Text {
    if @has_room_for(scenario, name, booking) and @ship(other) is some(there) {
      not there.footprint.overlaps(ship.footprint)
    }
  } by {
    safety.apart_unless_overlapping(
      vessel,
      booking,
      scenario.vessels[other],
      @ship(other)?.booking else booking,
    )
  }

  if @taken().any(other => other.overlaps(ship.footprint)) { return false }
  @placed[name] = ship
  true
}

// Places the ships in the order given, and then lets those that found no room jump the queue.
internal fn Board.serve(
  edit self,
  scenario: Scenario,
  queue: [Text],
  edit refused: Map<Text, Refusal>,
) {
  proved require @is_settled(scenario, refused), @is_waiting(queue, refused)
  claim @is_settled(scenario, refused)
  claim if queue.is_empty() { identical(self, old self) }
  claim every name: Text {
    (@has(name) or refused.has(name))
      == ((old self).has(name) or (old refused).has(name) or queue.has(name))
  }

  claim every name: Text {
    if (old self).has(name) { @has(name) }
  }

  // With nobody to place, the ships that were refused earlier would only try again in vain.
  if queue.is_empty() { return }
  @place_all(scenario, queue, edit refused)
  @make_room(scenario, edit refused)
}

// Places the ships in the order given, and refuses those that it can't.
internal fn Board.place_all(
  edit self,
  scenario: Scenario,
  queue: [Text],
  edit refused: Map<Text, Refusal>,
) {
  proved require @is_settled(scenario, refused), @is_waiting(queue, refused)
  claim @is_settled(scenario, refused) and @adds_to(old self)
  claim every name: Text {
    (@has(name) or refused.has(name))
      == ((old self).has(name) or (old refused).has(name) or queue.has(name))
  }

  for done, name in queue {
    invariant @is_settled(scenario, refused) and @adds_to(old self)
    invariant every other: Text {
      (@has(other) or refused.has(other))
        == ((old self).has(other) or (old refused).has(other) or queue[..done].has(other))
    }

    if not @place(scenario, name) {
      refused[name] = explain_refusal(scenario, scenario.vessels[name], @now)
    }
  }
}

// Moves placed ships to let in those that were refused.
fn Board.make_room(edit self, scenario: Scenario, edit refused: Map<Text, Refusal>) {
  proved require @is_settled(scenario, refused)
  claim @is_settled(scenario, refused)
  claim if (old refused).is_empty() { identical(self, old self) }
  claim every name: Text {
    (@has(name) or refused.has(name)) == ((old self).has(name) or (old refused).has(name))
  }

  claim every name: Text {
    if (old self).has(name) { @has(name) }
  }

  // Moving ships for one may open a berth for another, so this goes on until a round changes
  // nothing.
  while @retry(scenario, edit refused, :jumping_the_queue) {
    _ = @retry(scenario, edit refused, :in_free_room)
  }
}

type Way = in_free_room | jumping_the_queue

// Tries once more for each ship that lacked room, and returns whether any got in.
fn Board.retry(edit self, scenario: Scenario, edit refused: Map<Text, Refusal>, way: Way) -> Bool {
  proved require @is_sound(scenario),
    every name, refusal in refused { @has_reason(scenario, name, refusal) }
  claim @is_sound(scenario)
    and every name, refusal in refused { @has_reason(scenario, name, refusal) }
  claim if way == :in_free_room { @is_settled(scenario, refused) }
  claim if result { not (old refused).is_empty() }
  claim if not result { identical(self, old self) and refused == old refused }
  claim every name: Text {
    (@has(name) or refused.has(name)) == ((old self).has(name) or (old refused).has(name))
  }

  claim every name: Text {
    if (old self).has(name) { @has(name) }
  }

  var left = Map<Text, Refusal>(), has_changed = false
  for name, refusal in refused {
    invariant @is_sound(scenario) and @now == old @now
    invariant every other, reason in left { refused.get(other) == reason and not _rest.has(other) }
    invariant every other: Text {
      @has(other)
        == ((old self).has(other)
          or (refused.has(other) and not _rest.has(other) and not left.has(other)))
    }

    invariant if way == :in_free_room {
      every other, _ in left { @is_full_for(scenario, other) }
    }

    invariant has_changed
      or (identical(self, old self)
        and every other, _ in refused { _rest.has(other) or left.has(other) })

    got_in = refusal == :no_room and match way {
      :in_free_room => @place(scenario, name)
      :jumping_the_queue => @make_room_for(scenario, name)
    }

    if got_in { has_changed = true } else { left[name] = refusal }
  }

  refused = left
  has_changed
}

// Gives a ship the berth that it would have if it went first. If it can't have that at its usual
// position, it gets the try that it would have with none.
fn Board.make_room_for(edit self, scenario: Scenario, name: Text) -> Bool {
  proved require not @has(name), @is_sound(scenario)
  claim @is_sound(scenario) and (result or identical(self, old self))

  // Nobody is moved for a ship that has a berth open to it.
  claim @adds_to(old self) or (old self).is_full_for(scenario, name)
  claim every other: Text {
    @has(other) == ((old self).has(other) or (result and other == name))
  }

  vessel = scenario.vessels[name]
  arrived = @footprints_of([])
  usual = find_usual_berth(scenario, vessel, arrived, @now)
  if usual is some(booking) and @jump_to(scenario, name, booking) { return true }
  earliest = find_earliest_berth(scenario, vessel, arrived, @now) else return false
  earliest != usual and @jump_to(scenario, name, earliest)
}

// Gives a ship this booking, provided that all the ships in its way can go elsewhere. So nobody
// loses a berth by it, though some may wait longer.
fn Board.jump_to(edit self, scenario: Scenario, name: Text, booking: Booking) -> Bool {
  proved require not @has(name), @is_sound(scenario)
  proved require scenario.vessels.get(name) is some(vessel)
    and could_have(scenario, vessel, @now, booking)
    and every _, ship in @fixed { not ship.footprint.overlaps(Footprint(vessel, booking)) }
  claim @is_sound(scenario) and (result or identical(self, old self))
  claim @adds_to(old self) or (old self).is_full_for(scenario, name)
  claim every other: Text {
    @has(other) == ((old self).has(other) or (result and other == name))
  }

  var trial = Board { now: @now, fixed: @fixed }
  trial.placed[name] = Placed(scenario.vessels[name], booking)
  wanted = trial.placed[name].footprint

  var displaced = List<Text>()
  for other, ship in @placed {
    invariant trial.is_sound(scenario) and trial.now == @now and identical(trial.fixed, @fixed)
    invariant every each: Text {
      (trial.placed.has(each) or displaced.has(each))
        == (each == name or (@placed.has(each) and not _rest.has(each)))
    }

    invariant trial.placed[name].footprint == wanted
    invariant every each, kept in trial.placed { each == name or @placed.get(each) == kept }
    invariant every each in displaced { not trial.placed.has(each) and not _rest.has(each) }

    if ship.footprint.overlaps(wanted) { displaced.push(other) } else { trial.placed[other] = ship }
  }

  queue = by_earliest_arrival(scenario, displaced)
  for done, other in queue {
    invariant trial.is_sound(scenario) and trial.now == @now and identical(trial.fixed, @fixed)
    invariant every each: Text {
      (trial.placed.has(each) or queue[done..].has(each)) == (each == name or @placed.has(each))
    }

    if not trial.place(scenario, other) { return false }
  }

  // A move that was made for another ship may have opened a berth, and then nobody need move.
  if not @place(scenario, name) { self = trial }
  true
}

internal fn by_earliest_arrival(scenario: Scenario, names: [Text]) -> List<Text> {
  claim every name: Text { result.has(name) == names.has(name) }
  claim if has_no_repeats(names) { has_no_repeats(result) }

  names.sorted_by(name => scenario.vessels[name].earliest_arrival.minute)
}

fn Board.place(edit self, scenario: Scenario, name: Text) -> Bool {
  proved require not @fixed.has(name), @is_sound(scenario)
  claim @is_sound(scenario)
  claim result or (identical(self, old self) and @is_full_for(scenario, name))
  claim if not (old self).has(name) {
    @adds_to(old self) and every other: Text {
      if (old self).is_full_for(scenario, other) { @is_full_for(scenario, other) }
    }
  }

  claim every other: Text {
    @has(other) == ((old self).has(other) or (result and other == name))
  }

  vessel = scenario.vessels[name]
  booking = find_berth(scenario, vessel, @taken(), @now) else return false
  @placed[name] = Placed(vessel, booking)
  proof if not (old self).has(name) { stays_full(scenario, old self, self) }
  true
}

fn Board.taken(self) -> List<Footprint> {
  claim every name: Text {
    if @ship(name) is some(ship) { result.has(ship.footprint) }
  }

  claim every footprint in result {
    any name: Text { @ship(name)?.footprint == footprint }
  }

  @fixed.map((_, ship) => ship.footprint) + @placed.map((_, ship) => ship.footprint)
}

// Returns the bookings in order of arrival.
internal fn Board.bookings(self) -> Map<Text, Booking> {
  claim every name: Text { result.get(name) == @booking(name) }

  pairs = @fixed.map((name, ship) => (name, ship.booking))
    + @placed.map((name, ship) => (name, ship.booking))
  Map.of_pairs(pairs.sorted_by(pair => pair.1.arrival.minute))
}
