import random
import ./model
import ./samples { booking_of, calm_port, coaster, drafts_of, quay_of, tide_of }
import ./scenario { Vessel }

expect make_plan(calm_port([])) == Plan { bookings: Map() }

test "ships are served in the order that they can arrive, and a tie goes to the first listed" {
  port = calm_port([("late", coaster(10)), ("Z", coaster(5)), ("A", coaster(5))])
  expect make_plan(port).bookings.map((name, booking) => (name, booking)) == [
    ("Z", booking_of(5, 5, 105)),
    ("A", booking_of(105, 5, 105)),
    ("late", booking_of(5, 106, 206)),
  ]
}

test "a refused ship doesn't hold up the others" {
  plan = make_plan(calm_port([("long", Vessel { ..coaster(), length: 300 }), ("A", coaster())]))
  expect plan.bookings == Map.of_pairs([("A", booking_of(5, 0, 100))])
  expect plan.refused == Map.of_pairs([("long", :too_long)])
}

// One ship fits at a time, and only the first 150 minutes have water for a deep one.
fn falling_tide(vessels: [(Text, Vessel)]) -> Scenario {
  Scenario {
    ..calm_port(vessels),
    quay: quay_of([(0, 100, 7)]),
    tide: tide_of([(0, 3), (150, 3), (151, 0), (1000, 0)]),
  }
}

fn deep(earliest: Minutes) -> Vessel {
  Vessel { ..coaster(earliest), drafts: drafts_of([(0, 8), (1000, 9)]) }
}

test "a ship that can wait gives way to one that would miss its only tide" {
  plan = make_plan(falling_tide([("shallow", coaster()), ("deep", deep(10))]))
  expect plan == Plan {
    bookings: Map.of_pairs([
      ("deep", booking_of(5, 10, 110)),
      ("shallow", booking_of(5, 111, 211)),
    ]),
  }
}

test "a ship never loses its berth to one that came later" {
  plan = make_plan(falling_tide([("second", deep(10)), ("first", deep(0))]))
  expect plan.bookings == Map.of_pairs([("first", booking_of(5, 0, 100))])
  expect plan.refused == Map.of_pairs([("second", :no_room)])
}

test "the model allows each plan, and agrees with each refusal" (seed: u64) {
  var rng = random.new(seed)
  port = model.random_port(edit rng)
  plan = make_plan(port)
  expect model.allows_all(port, plan.bookings)
  for name, vessel in port.vessels {
    expect plan.bookings.has(name) != plan.refused.has(name)
    if plan.refused.get(name) is some(refusal) {
      expect refusal == model.refusal(port, vessel, plan.bookings, 0)
    }
  }
}
