// A slow and plain model of a replan, up to where a ship would jump the queue. It borrows only the
// library's search for free room anywhere, which search.tests compares with model.tests.

import ./model
import ./plan { Booking, Plan }
import ./samples { at, booking_of }
import ./scenario { Scenario, Vessel }
import ./search { find_berth }
import ./space { Footprint }
import ./units { Minutes, PushLimit }

// One call of `replan` that succeeded. The port is the one that the model's delays leave.
pub data Round { port: Scenario, previous: Plan, now: Minutes, push: PushLimit, plan: Plan }

// The stay of each ship that has arrived by now.
pub fn arrived_bookings(port: Scenario, previous: Plan, now: Minutes) -> Map<Text, Booking> {
  var found = Map<Text, Booking>()
  for name, was in previous.bookings {
    vessel = port.vessels[name]
    if vessel.arrived is some(time) and time.minute > was.arrival.minute {
      done = time.minute + model.work_of(vessel)
      found[name] = Booking { ..was, arrival: time, departure: at(max(done, was.departure.minute)) }
    } else if vessel.arrived is some(time) {
      length = max(was.departure.minute - was.arrival.minute, model.work_of(vessel))
      found[name] = Booking { ..was, arrival: time, departure: at(time.minute + length) }
    } else if vessel.earliest_arrival.minute <= was.arrival.minute <= now {
      done = was.arrival.minute + model.work_of(vessel)
      found[name] = Booking { ..was, departure: at(max(done, was.departure.minute)) }
    }
  }

  found
}

// The ships that have arrived, and then each booking that's safe among those that come before it.
// Last come those that are too short, if they're safe until the work is done.
pub fn Round.standing(self) -> Map<Text, Booking> {
  var standing = arrived_bookings(@port, @previous, @now)
  for may_lengthen in [false, true] {
    for minute in 0..=model.last_minute {
      for name, was in @previous.bookings {
        if was.arrival.minute != minute or standing.has(name) { continue }
        vessel = @port.vessels[name]
        done = minute + model.work_of(vessel)
        is_lengthened = may_lengthen and was.departure.minute < done
        booking = if is_lengthened { booking_of(was.position, minute, done) } else { was }
        if model.allows(@port, vessel, booking, standing) { standing[name] = booking }
      }
    }
  }

  standing
}

// The bookings if no ship jumps the queue, or none if that leaves out a displaced or a new ship.
pub fn Round.without_jumping(self) -> Map<Text, Booking>? {
  var bookings = @standing()
  by_arrival = @previous.bookings.keys().sorted_by(name => @previous.bookings[name].arrival.minute)
  displaced = by_arrival.filter(name => not bookings.has(name))
  added = @port.vessels.keys()
    .filter(name => not @previous.bookings.has(name) and not @previous.refused.has(name))
  if @push > 0 {
    for name in displaced.sorted_by(name => @port.vessels[name].earliest_arrival.minute) {
      if @in_turn(name, bookings) is some(tried) {
        bookings = tried
      } else if @in_free_room(name, bookings) is some(booking) {
        bookings[name] = booking
      }
    }
  }

  for group in [displaced.filter(name => not bookings.has(name)), added] {
    for name in group.sorted_by(name => @port.vessels[name].earliest_arrival.minute) {
      if @in_free_room(name, bookings) is some(booking) {
        bookings[name] = booking
      } else if model.refusal(@port, @port.vessels[name], bookings, @now) == :no_room {
        return none
      }
    }
  }

  bookings
}

fn Round.in_free_room(self, name: Text, bookings: Map<Text, Booking>) -> Booking? {
  taken = bookings.map((other, booking) => Footprint(@port.vessels[other], booking))
  vessel = @port.vessels[name]
  model.usual_berth(@port, vessel, bookings, @now)
    else find_berth(@port, Vessel { ..vessel, usual_position: none }, taken, @now)
}

fn Round.is_ahead(self, name: Text, other: Text) -> Bool {
  (was, other_was) = (@previous.bookings[name].arrival, @previous.bookings[other].arrival)
  first_listed = @previous.bookings.keys().first_where(each => each == name or each == other)
  arrived_bookings(@port, @previous, @now).has(name)
    or was.minute < other_was.minute
    or (was == other_was and first_listed != other)
}

fn Round.ahead_of(self, name: Text, take bookings: Map<Text, Booking>) -> Map<Text, Booking> {
  bookings.retain((other, _) => @is_ahead(other, name))
  bookings
}

// The bookings once a ship has kept its turn, or none if that doesn't stand.
fn Round.in_turn(self, name: Text, bookings: Map<Text, Booking>) -> Map<Text, Booking>? {
  (vessel, was) = (@port.vessels[name], @previous.bookings[name])
  from = max(was.arrival.minute, @now)
  wanted = booking_of(was.position, from, from + model.work_of(vessel))
  var tried = copy bookings
  tried[name] = try model.put_back(@port, vessel, wanted, @ahead_of(name, bookings))

  behind = bookings.keys().filter(other => not @is_ahead(other, name))
  for other in behind.sorted_by(other => @ahead_of(other, bookings).size) {
    its_vessel = @port.vessels[other]
    tried[other] = try model.put_back(@port, its_vessel, bookings[other], @ahead_of(other, tried))
    wait = tried[other].arrival.minute - @previous.bookings[other].arrival.minute
    is_too_long = wait > @push or (its_vessel.max_push is some(limit) and wait > limit)
    if tried[other] != bookings[other] and is_too_long { return none }
  }

  if vessel.usual_position is not none
      and model.usual_berth(@port, vessel, bookings, @now) is none {
    return tried
  }

  free = @in_free_room(name, bookings) else return tried
  added = bookings.map((other, held) => tried[other].arrival.minute - held.arrival.minute).sum()
  if added < free.arrival.minute - tried[name].arrival.minute { tried } else { none }
}
