// Days in the life of a port: delays, arrivals and new ships keep coming, and each plan is made
// from the last.

import random { Rng }
import ./delays { Delay, with_delays }
import ./model
import ./plan { Booking, Plan }
import ./planner { UnsafeAlongside, make_plan, replan }
import ./replan_model { Round, arrived_bookings }
import ./samples { arrived, at }
import ./scenario { Scenario }
import ./units { Minutes }

// What happens on a day, besides delays and new ships.
data Day {
  reports_arrivals: Bool = false,
  pushes: Bool = false,        // Its port has a long queue, and its replans may push.
  has_regulars: Bool = false,  // Some ships have usual positions.
}

// How many days of each kind a seed plays, in this order. Every mix is here, and of those with
// usual positions, the two that push come round twice.
const days: List<(Int, Day)> = [
  (3, Day {}),
  (3, Day { reports_arrivals: true }),
  (3, Day { pushes: true }),
  (3, Day { pushes: true, reports_arrivals: true }),
  (1, Day { has_regulars: true }),
  (1, Day { has_regulars: true, reports_arrivals: true }),
  (1, Day { has_regulars: true, pushes: true }),
  (1, Day { has_regulars: true, pushes: true, reports_arrivals: true }),
  (1, Day { has_regulars: true, pushes: true }),
  (1, Day { has_regulars: true, pushes: true, reports_arrivals: true }),
]

pub fn each_round(seed: u64, check: fn(Round)) {
  var rng = random.new(seed)
  for (count, day) in days {
    for _ in 0..count {
      for round in rounds(edit rng, day) { check(round) }
    }
  }
}

// Starts from the planner's plan or from a careless one, and replans until a ship is in trouble.
fn rounds(edit rng: Rng, day: Day) -> List<Round> {
  Day { reports_arrivals, pushes, has_regulars } = day
  var port = if pushes { model.queueing_port(edit rng) } else { model.busy_port(edit rng) }
  if has_regulars { model.give_usual_positions(edit rng, edit port) }
  var delays = List<Delay>(), now = 0, played = List<Round>()
  var previous = if rng.chance(0.5) { make_plan(port) } else { careless_plan(edit rng, port) }
  for round in 0..4 {
    delays += model.random_delays(edit rng, port, so_far: delays)
      .filter(delay => has_not_come(previous, delay, now) or rng.chance(0.3))
    for i in 0..rng.below(3) {
      port.vessels["new {round}.{i}"] = model.small_vessel(edit rng)
    }

    if has_regulars and rng.chance(0.3) { model.give_usual_positions(edit rng, edit port) }
    if reports_arrivals {
      delays += random_arrivals(edit rng, model.delayed(port, delays), previous, now)
    }

    push = if pushes { rng.below(30) } else { 0 }
    delayed = model.delayed(port, delays)
    if not model.allows_all(delayed, arrived_bookings(delayed, previous, now)) {
      expect replan(with_delays(port, delays), previous, at(now), push) fails UnsafeAlongside { .. }

      break
    }

    plan = replan(with_delays(port, delays), previous, at(now), push)
    played.push(Round { port: delayed, previous, now, push, plan })
    previous = plan
    now += rng.below(8)
  }

  played
}

fn has_not_come(plan: Plan, delay: Delay, now: Minutes) -> Bool {
  plan.bookings.get(delay.vessel()) is not some(booking) or booking.arrival.minute > now
}

// Ships tie up before or after their bookings, late or not. Most that wouldn't be safe are left
// out, since they end the day.
fn random_arrivals(
  edit rng: Rng,
  take port: Scenario,
  previous: Plan,
  now: Minutes,
) -> List<Delay> {
  var reports = List<Delay>()
  for vessel, was in previous.bookings {
    chance = if was.arrival.minute < now { 0.9 } else { 0.3 }
    if port.vessels[vessel].arrived is not none or not rng.chance(chance) { continue }
    report = arrived(vessel, max(0, now - rng.below(4)))
    reported = model.delayed(port, [report])
    if model.allows_all(reported, arrived_bookings(reported, previous, now)) or rng.chance(0.05) {
      reports.push(report)
      port = reported
    }
  }

  reports
}

// Each booking is safe by itself, but they're made without regard to each other, and in no order.
fn careless_plan(edit rng: Rng, port: Scenario) -> Plan {
  var plan = Plan { bookings: Map() }
  for name, vessel in port.vessels {
    if model.earliest_berth(port, vessel, Map(), 1 + rng.below(30)) is some(booking) {
      plan.bookings[name] = Booking {
        ..booking,
        departure: at(booking.departure.minute + rng.below(2)),
      }
    }
  }

  plan
}
