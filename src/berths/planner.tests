// Fresh plans, and that no input makes the planner panic.

import random
import ./delays { Delay, Stoppage, with_delays }
import ./model
import ./samples { arrived, at, booking_of, calm_port, coaster, late }
import ./scenario { Prediction }
import ./units { Height }

expect make_plan(calm_port([])) == Plan { bookings: Map() }

test "ships are served in the order that they can arrive, and a tie goes to the first listed" {
  port = calm_port([("late", coaster(10)), ("Z", coaster(5)), ("A", coaster(5))])
  expect make_plan(port).bookings.map((name, booking) => (name, booking)) == [
    ("Z", booking_of(5, 5, 105)),
    ("A", booking_of(105, 5, 105)),
    ("late", booking_of(5, 106, 206)),
  ]
}

test "a refused ship doesn't hold up the others" {
  plan = make_plan(calm_port([("long", Vessel { ..coaster(), length: 300 }), ("A", coaster())]))
  expect plan.bookings == Map.of_pairs([("A", booking_of(5, 0, 100))])
  expect plan.refused == Map.of_pairs([("long", :too_long)])
}

test "a ship that has tied up is never given a fresh berth" {
  port = calm_port([("A", coaster()), ("B", Vessel { ..coaster(), arrived: at(0) })])
  expect make_plan(port) fails :no_booking("B")
}

test "the model allows each plan, and agrees with each refusal" (seed: u64) {
  var rng = random.new(seed)
  port = model.random_port(edit rng)
  plan = make_plan(port)
  expect model.allows_all(port, plan.bookings)
  for name, vessel in port.vessels {
    expect plan.bookings.has(name) != plan.refused.has(name)
    if plan.refused.get(name) is some(refusal) {
      expect refusal == model.refusal(port, vessel, plan.bookings, 0)
    }
  }
}

type Step = Int where 1 <= it <= 60

// A generated tide has only a few predictions, since few lists happen to have no gap.
fn with_more_tide(port: Scenario, more: [(Step, Height)]) -> Scenario {
  var tide: List<Prediction> = port.tide
  for (step, height) in more {
    minute = Minutes.of(tide[tide.size - 1].time.minute + step) else break
    tide.push(Prediction { time: at(minute), height })
  }

  Scenario { ..port, tide }
}

// The proofs only cover calls that return. These inputs reach the ends of each type's range.
test "no scenario, plan or delay makes the planner panic" (
  drawn: Scenario,
  more_tide: List<(Step, Height)>,
  booking: Booking,
  until: Minutes,
  tied_up: Minutes,
  stoppage: Stoppage,
  now: Time,
  push: PushLimit,
) {
  var port = with_more_tide(drawn, more_tide)

  // The first plan is made before any.
  for _, edit vessel in port.vessels { vessel.arrived = none }
  var previous = make_plan(port), delays = List<Delay>()
  if port.vessels.keys().first() is some(name) {
    delays.push(:stoppage(Stoppage { ..stoppage, vessel: name }))
    if each(false, true) { delays.push(late(name, until)) }
    if each(false, true) { delays.push(arrived(name, min(tied_up, now.minute))) }
    if each(false, true) { previous.bookings[name] = booking }
  }

  delayed = with_delays(port, delays) catch _ { return }
  plan = replan(delayed, previous, now, each(0, push)) catch _ { return }
  expect check_plan(delayed, plan) == []
}
