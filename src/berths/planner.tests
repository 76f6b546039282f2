import random
import ./model
import ./samples { booking_of, calm_port, coaster }
import ./scenario { Vessel }

expect make_plan(calm_port([])) == Plan { bookings: Map() }

test "ships are served in the order that they can arrive, and a tie goes to the first listed" {
  port = calm_port([("late", coaster(10)), ("Z", coaster(5)), ("A", coaster(5))])
  expect make_plan(port).bookings.map((name, booking) => (name, booking)) == [
    ("Z", booking_of(5, 5, 105)),
    ("A", booking_of(105, 5, 105)),
    ("late", booking_of(5, 106, 206)),
  ]
}

test "a refused ship doesn't hold up the others" {
  plan = make_plan(calm_port([("long", Vessel { ..coaster(), length: 300 }), ("A", coaster())]))
  expect plan.bookings == Map.of_pairs([("A", booking_of(5, 0, 100))])
  expect plan.refused == Map.of_pairs([("long", :too_long)])
}

test "the model allows each plan, and agrees with each refusal" (seed: u64) {
  var rng = random.new(seed)
  port = model.random_port(edit rng)
  plan = make_plan(port)
  expect model.allows_all(port, plan.bookings)
  for name, vessel in port.vessels {
    expect plan.bookings.has(name) != plan.refused.has(name)
    if plan.refused.get(name) is some(refusal) {
      expect refusal == model.refusal(port, vessel, plan.bookings, 0)
    }
  }
}
