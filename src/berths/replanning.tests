// Days in the life of a port: delays, arrivals and new ships keep coming, and each plan is made
// from the last.

import random { Rng }
import ./delays { Delay, with_delays }
import ./model
import ./plan { Booking, Plan }
import ./planner { UnsafeAlongside, make_plan, replan }
import ./samples { arrived, at, booking_of }
import ./scenario { Scenario, Vessel }
import ./search { find_berth }
import ./space { Footprint }
import ./units { Minutes, PushLimit }

// One call of `replan` that succeeded. The port is the one that the model's delays leave.
data Round { port: Scenario, previous: Plan, now: Minutes, push: PushLimit, plan: Plan }

// Starts from the planner's plan or from a careless one, and replans until a ship is in trouble.
fn rounds(
  edit rng: Rng,
  reports_arrivals: Bool,
  pushes: Bool,
  has_regulars: Bool = false,
) -> List<Round> {
  var port = if pushes { model.queueing_port(edit rng) } else { model.busy_port(edit rng) }
  if has_regulars { model.give_usual_positions(edit rng, edit port) }
  var delays = List<Delay>(), now = 0, played = List<Round>()
  var previous = if rng.chance(0.5) { make_plan(port) } else { careless_plan(edit rng, port) }
  for round in 0..4 {
    delays += model.random_delays(edit rng, port, so_far: delays)
      .filter(delay => has_not_come(previous, delay, now) or rng.chance(0.3))
    for i in 0..rng.below(3) {
      port.vessels["new {round}.{i}"] = model.small_vessel(edit rng)
    }

    if has_regulars and rng.chance(0.3) { model.give_usual_positions(edit rng, edit port) }
    if reports_arrivals {
      delays += random_arrivals(edit rng, model.delayed(port, delays), previous, now)
    }

    push = if pushes { rng.below(30) } else { 0 }
    delayed = model.delayed(port, delays)
    if not model.allows_all(delayed, arrived_bookings(delayed, previous, now)) {
      expect replan(with_delays(port, delays), previous, at(now), push) fails UnsafeAlongside { .. }

      break
    }

    plan = replan(with_delays(port, delays), previous, at(now), push)
    played.push(Round { port: delayed, previous, now, push, plan })
    previous = plan
    now += rng.below(8)
  }

  played
}

fn has_not_come(plan: Plan, delay: Delay, now: Minutes) -> Bool {
  plan.bookings.get(delay.vessel()) is not some(booking) or booking.arrival.minute > now
}

// Ships tie up before or after their bookings, late or not. Most that wouldn't be safe are left
// out, since they end the day.
fn random_arrivals(
  edit rng: Rng,
  take port: Scenario,
  previous: Plan,
  now: Minutes,
) -> List<Delay> {
  var reports = List<Delay>()
  for vessel, was in previous.bookings {
    chance = if was.arrival.minute < now { 0.9 } else { 0.3 }
    if port.vessels[vessel].arrived is not none or not rng.chance(chance) { continue }
    report = arrived(vessel, max(0, now - rng.below(4)))
    reported = model.delayed(port, [report])
    if model.allows_all(reported, arrived_bookings(reported, previous, now)) or rng.chance(0.05) {
      reports.push(report)
      port = reported
    }
  }

  reports
}

// Each booking is safe by itself, but they're made without regard to each other, and in no order.
fn careless_plan(edit rng: Rng, port: Scenario) -> Plan {
  var plan = Plan { bookings: Map() }
  for name, vessel in port.vessels {
    if model.earliest_berth(port, vessel, Map(), 1 + rng.below(30)) is some(booking) {
      plan.bookings[name] = Booking {
        ..booking,
        departure: at(booking.departure.minute + rng.below(2)),
      }
    }
  }

  plan
}

fn arrived_bookings(port: Scenario, previous: Plan, now: Minutes) -> Map<Text, Booking> {
  var found = Map<Text, Booking>()
  for name, was in previous.bookings {
    vessel = port.vessels[name]
    if vessel.arrived is some(time) and time.minute > was.arrival.minute {
      done = time.minute + model.work_of(vessel)
      found[name] = Booking { ..was, arrival: time, departure: at(max(done, was.departure.minute)) }
    } else if vessel.arrived is some(time) {
      length = max(was.departure.minute - was.arrival.minute, model.work_of(vessel))
      found[name] = Booking { ..was, arrival: time, departure: at(time.minute + length) }
    } else if vessel.earliest_arrival.minute <= was.arrival.minute <= now {
      done = was.arrival.minute + model.work_of(vessel)
      found[name] = Booking { ..was, departure: at(max(done, was.departure.minute)) }
    }
  }

  found
}

// The ships that have arrived, and then each booking that's safe among those that come before it.
// Last come those that are too short, if they're safe until the work is done.
fn Round.standing(self) -> Map<Text, Booking> {
  var standing = arrived_bookings(@port, @previous, @now)
  for may_lengthen in [false, true] {
    for minute in 0..=model.last_minute {
      for name, was in @previous.bookings {
        if was.arrival.minute != minute or standing.has(name) { continue }
        vessel = @port.vessels[name]
        done = minute + model.work_of(vessel)
        is_lengthened = may_lengthen and was.departure.minute < done
        booking = if is_lengthened { booking_of(was.position, minute, done) } else { was }
        if model.allows(@port, vessel, booking, standing) { standing[name] = booking }
      }
    }
  }

  standing
}

// The bookings if no ship jumps the queue, or none if that leaves out a displaced or a new ship.
fn Round.without_jumping(self) -> Map<Text, Booking>? {
  var bookings = @standing()
  by_arrival = @previous.bookings.keys().sorted_by(name => @previous.bookings[name].arrival.minute)
  displaced = by_arrival.filter(name => not bookings.has(name))
  added = @port.vessels.keys()
    .filter(name => not @previous.bookings.has(name) and not @previous.refused.has(name))
  if @push > 0 {
    for name in displaced.sorted_by(name => @port.vessels[name].earliest_arrival.minute) {
      if @in_turn(name, bookings) is some(tried) {
        bookings = tried
      } else if @in_free_room(name, bookings) is some(booking) {
        bookings[name] = booking
      }
    }
  }

  for group in [displaced.filter(name => not bookings.has(name)), added] {
    for name in group.sorted_by(name => @port.vessels[name].earliest_arrival.minute) {
      if @in_free_room(name, bookings) is some(booking) {
        bookings[name] = booking
      } else if model.refusal(@port, @port.vessels[name], bookings, @now) == :no_room {
        return none
      }
    }
  }

  bookings
}

fn Round.in_free_room(self, name: Text, bookings: Map<Text, Booking>) -> Booking? {
  taken = bookings.map((other, booking) => Footprint(@port.vessels[other], booking))
  vessel = @port.vessels[name]
  model.usual_berth(@port, vessel, bookings, @now)
    else find_berth(@port, Vessel { ..vessel, usual_position: none }, taken, @now)
}

fn Round.is_ahead(self, name: Text, other: Text) -> Bool {
  (was, other_was) = (@previous.bookings[name].arrival, @previous.bookings[other].arrival)
  first_listed = @previous.bookings.keys().first_where(each => each == name or each == other)
  arrived_bookings(@port, @previous, @now).has(name)
    or was.minute < other_was.minute
    or (was == other_was and first_listed != other)
}

fn Round.ahead_of(self, name: Text, take bookings: Map<Text, Booking>) -> Map<Text, Booking> {
  bookings.retain((other, _) => @is_ahead(other, name))
  bookings
}

// The bookings once a ship has kept its turn, or none if that doesn't stand.
fn Round.in_turn(self, name: Text, bookings: Map<Text, Booking>) -> Map<Text, Booking>? {
  (vessel, was) = (@port.vessels[name], @previous.bookings[name])
  from = max(was.arrival.minute, @now)
  wanted = booking_of(was.position, from, from + model.work_of(vessel))
  var tried = copy bookings
  tried[name] = try model.put_back(@port, vessel, wanted, @ahead_of(name, bookings))

  behind = bookings.keys().filter(other => not @is_ahead(other, name))
  for other in behind.sorted_by(other => @ahead_of(other, bookings).size) {
    its_vessel = @port.vessels[other]
    tried[other] = try model.put_back(@port, its_vessel, bookings[other], @ahead_of(other, tried))
    wait = tried[other].arrival.minute - @previous.bookings[other].arrival.minute
    is_too_long = wait > @push or (its_vessel.max_push is some(limit) and wait > limit)
    if tried[other] != bookings[other] and is_too_long { return none }
  }

  if vessel.usual_position is not none
      and model.usual_berth(@port, vessel, bookings, @now) is none {
    return tried
  }

  free = @in_free_room(name, bookings) else return tried
  added = bookings.map((other, held) => tried[other].arrival.minute - held.arrival.minute).sum()
  if added < free.arrival.minute - tried[name].arrival.minute { tried } else { none }
}

fn each_round(seed: u64, check: fn(Round)) {
  var rng = random.new(seed)
  for day in 0..12 {
    for round in rounds(edit rng, reports_arrivals: day % 6 >= 3, pushes: day >= 6) { check(round) }
  }

  for day in 0..6 {
    played = rounds(edit rng, reports_arrivals: day % 2 == 1, pushes: day >= 2, has_regulars: true)
    for round in played { check(round) }
  }
}

test "each plan is safe, leaves the past alone, and refuses only for a true reason" (seed: u64) {
  each_round(seed, round => {
    Round { port, previous, now, plan, .. } = round
    alongside = arrived_bookings(port, previous, now)
    expect model.allows_all(port, plan.bookings)
    expect alongside.all((name, booking) => plan.bookings.get(name) == booking)
    expect plan.bookings.all(
      (name, booking) => alongside.has(name) or booking.arrival.minute >= now
    )
    expect plan.refused.keys().sorted()
      == port.vessels.keys().filter(name => not plan.bookings.has(name)).sorted()
    for name, refusal in plan.refused {
      expect refusal == model.refusal(port, port.vessels[name], plan.bookings, now)
    }
  })
}

test "a safe booking is never lost, and only moves by a push or if a ship would otherwise be refused" (
  seed: u64,
) {
  each_round(seed, round => {
    expect round.standing().all((name, _) => round.plan.bookings.has(name))
    if round.without_jumping() is some(bookings) {
      expect bookings.all((name, booking) => round.plan.bookings.get(name) == booking)
    }
  })
}

test "with no further delay, replanning a new plan changes no booking" (seed: u64) {
  each_round(seed, round => {
    expect replan(round.port, round.plan, at(round.now), round.push) == round.plan
    expect replan(round.port, round.plan, at(round.now + 5), round.push).bookings
      == round.plan.bookings
  })
}

test "a ship that had a booking never loses it to one that had none" (seed: u64) {
  each_round(seed, round => {
    var without_them = copy round.port
    without_them.vessels.retain((name, _) => round.previous.bookings.has(name))
    for name, _ in replan(without_them, round.previous, at(round.now), round.push).bookings {
      expect round.plan.bookings.has(name)
    }
  })
}

test "a ship that a replan refuses would also be refused with no usual position" (seed: u64) {
  each_round(seed, round => {
    for name, _ in round.plan.refused {
      if round.port.vessels[name].usual_position is none { continue }
      port = model.without_usual_position(round.port, name)
      expect replan(port, round.previous, at(round.now), round.push) == round.plan
    }
  })
}
