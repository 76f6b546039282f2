// Examples of a ship that jumps the queue, since it would otherwise be refused.

import ./delays { with_delays }
import ./planner { make_plan, replan }
import ./samples {
  at, booking_of, cargo_of, clock, coaster, deep, drafts_of, falling_tide, first_turn, late, moves,
  plan_of, second_turn, small_port, stay, tide_of,
}

test "a ship that can wait gives way to one that would miss its only tide" {
  plan = make_plan(falling_tide([("shallow", coaster()), ("deep", deep(10))]))
  expect plan == Plan {
    bookings: Map.of_pairs([
      ("deep", booking_of(5, 10, 110)),
      ("shallow", booking_of(5, 111, 211)),
    ]),
  }
}

test "a ship never loses its berth to one that came later" {
  plan = make_plan(falling_tide([("second", deep(10)), ("first", deep(0))]))
  expect plan.bookings == Map.of_pairs([("first", booking_of(5, 0, 100))])
  expect plan.refused == Map.of_pairs([("second", :no_room)])
}

test "a booking is moved for a new ship that needs its tide, but not for one already refused" {
  port = falling_tide([("A", coaster()), ("deep", deep(0))])
  previous = plan_of([("A", second_turn)])
  expect replan(port, previous, at(10), push: 0)
    == plan_of([("deep", booking_of(5, 10, 110)), ("A", booking_of(5, 111, 211))])

  with_refusal = Plan { ..previous, refused: Map.of_pairs([("deep", :no_room)]) }
  expect replan(port, with_refusal, at(10), push: 0) == with_refusal
  expect replan(port, with_refusal, at(0), push: 0)
    == plan_of([("deep", first_turn), ("A", second_turn)])
}

test "a new ship doesn't take the room that's needed to let a delayed one back in" {
  // There's time for two of the three, and A has to move if the deep one is to have its tide.
  port = Scenario {
    ..falling_tide([("new", coaster()), ("A", coaster()), ("deep", deep(0))]),
    tide: tide_of([(0, 3), (150, 3), (151, 0), (303, 0)]),
  }

  expect replan(
    with_delays(port, [late("deep", 10)]),
    plan_of([("deep", first_turn), ("A", second_turn)]),
    at(5),
    push: 0,
  )
    == Plan {
      bookings: Map.of_pairs([("deep", booking_of(5, 10, 110)), ("A", booking_of(5, 111, 211))]),
      refused: Map.of_pairs([("new", :no_room)]),
    }
}

test "no booking is moved for a ship that can have a berth which another move has opened" {
  // Only the first 400 minutes have water for a deep ship, and only the last 250 for the deepest.
  port = Scenario {
    ..falling_tide([
      ("A", coaster()),
      ("B", coaster()),
      ("slow", Vessel { ..coaster(), cargo: cargo_of([(0, 0), (400, 1000)]) }),
      ("deepest", Vessel { ..coaster(), drafts: drafts_of([(0, 11), (1000, 11)]) }),
      ("deep", deep(0)),
    ]),
    tide: tide_of([(0, 3), (149, 3), (150, 5), (400, 5), (401, 0), (2000, 0)]),
  }

  previous = plan_of([
    ("A", booking_of(5, 1, 101)),
    ("slow", booking_of(5, 102, 502)),
    ("B", booking_of(5, 503, 603)),
  ])
  expect replan(port, previous, at(0), push: 0) == plan_of([
    ("A", booking_of(5, 1, 101)),
    ("deepest", booking_of(5, 150, 250)),
    ("deep", booking_of(5, 251, 351)),
    ("B", booking_of(5, 503, 603)),
    ("slow", booking_of(5, 604, 1004)),
  ])
}

test "a ship that would be refused still jumps the queue, whatever the limits" {
  var port = small_port()
  for edit prediction in port.tide[9..] { prediction.height = -1 }
  port.vessels["A"].drafts = drafts_of([(0, 9.5), (1000, 9.5)])
  port.vessels["B"].max_push = 0
  expect moves(port, [late("A", clock("03:00"))], 60) == [stay("A", "03:00"), stay("B", "20:01")]
}
