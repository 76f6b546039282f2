import random
import ./delays { Delay, Stoppage, with_delays }
import ./model
import ./replan_model { arrived_bookings }
import ./samples {
  arrived, at, booking_of, calm_port, cargo_of, coaster, drafts_of, late, plan_of, quay_of, stop,
  tide_of,
}
import ./scenario { Prediction, Vessel }
import ./units { Height }

expect make_plan(calm_port([])) == Plan { bookings: Map() }

test "ships are served in the order that they can arrive, and a tie goes to the first listed" {
  port = calm_port([("late", coaster(10)), ("Z", coaster(5)), ("A", coaster(5))])
  expect make_plan(port).bookings.map((name, booking) => (name, booking)) == [
    ("Z", booking_of(5, 5, 105)),
    ("A", booking_of(105, 5, 105)),
    ("late", booking_of(5, 106, 206)),
  ]
}

test "a refused ship doesn't hold up the others" {
  plan = make_plan(calm_port([("long", Vessel { ..coaster(), length: 300 }), ("A", coaster())]))
  expect plan.bookings == Map.of_pairs([("A", booking_of(5, 0, 100))])
  expect plan.refused == Map.of_pairs([("long", :too_long)])
}

test "a ship that has tied up is never given a fresh berth" {
  port = calm_port([("A", coaster()), ("B", Vessel { ..coaster(), arrived: at(0) })])
  expect make_plan(port) fails :no_booking("B")
}

// One ship fits at a time, and only the first 150 minutes have water for a deep one.
fn falling_tide(vessels: [(Text, Vessel)]) -> Scenario {
  Scenario {
    ..calm_port(vessels),
    quay: quay_of([(0, 100, 7)]),
    tide: tide_of([(0, 3), (150, 3), (151, 0), (1000, 0)]),
  }
}

fn deep(earliest: Minutes) -> Vessel {
  Vessel { ..coaster(earliest), drafts: drafts_of([(0, 8), (1000, 9)]) }
}

test "a ship that can wait gives way to one that would miss its only tide" {
  plan = make_plan(falling_tide([("shallow", coaster()), ("deep", deep(10))]))
  expect plan == Plan {
    bookings: Map.of_pairs([
      ("deep", booking_of(5, 10, 110)),
      ("shallow", booking_of(5, 111, 211)),
    ]),
  }
}

test "a ship never loses its berth to one that came later" {
  plan = make_plan(falling_tide([("second", deep(10)), ("first", deep(0))]))
  expect plan.bookings == Map.of_pairs([("first", booking_of(5, 0, 100))])
  expect plan.refused == Map.of_pairs([("second", :no_room)])
}

test "the model allows each plan, and agrees with each refusal" (seed: u64) {
  var rng = random.new(seed)
  port = model.random_port(edit rng)
  plan = make_plan(port)
  expect model.allows_all(port, plan.bookings)
  for name, vessel in port.vessels {
    expect plan.bookings.has(name) != plan.refused.has(name)
    if plan.refused.get(name) is some(refusal) {
      expect refusal == model.refusal(port, vessel, plan.bookings, 0)
    }
  }
}

test "a ship that a plan refuses would also be refused with no usual position" (seed: u64) {
  var rng = random.new(seed)
  for _ in 0..20 {
    var port = model.busy_port(edit rng)
    model.give_usual_positions(edit rng, edit port)
    plan = make_plan(port)
    for name, _ in plan.refused {
      expect make_plan(model.without_usual_position(port, name)) == plan
    }
  }
}

fn three_in_line() -> Scenario {
  falling_tide([("A", coaster()), ("B", coaster()), ("C", coaster())])
}

const first = booking_of(5, 0, 100)
const second = booking_of(5, 101, 201)
const third = booking_of(5, 202, 302)
const last = booking_of(5, 303, 403)

fn after(delay: Delay, now: Minutes) -> Plan {
  replan(
    with_delays(three_in_line(), [delay]),
    plan_of([("A", first), ("B", second), ("C", third)]),
    at(now),
    push: 0,
  )
}

test "a late ship takes the next free berth, and the others keep theirs" {
  expect after(late("A", 60), now: 50) == plan_of([("B", second), ("C", third), ("A", last)])
}

test "a ship that overruns stays where it is, and only the one in its way moves" {
  expect after(stop("A", 1, 30), now: 50)
    == plan_of([("A", booking_of(5, 0, 130)), ("C", third), ("B", last)])
}

test "a ship that ties up out of turn keeps its place, and the one that was due there moves" {
  port = with_delays(three_in_line(), [arrived("C", 0)])
  previous = plan_of([("A", booking_of(5, 50, 150)), ("B", third), ("C", last)])
  expect replan(port, previous, at(each(0, 49)), push: 0)
    == plan_of([("C", first), ("A", second), ("B", third)])

  // By then A is taken to have come too.
  expect replan(port, previous, at(50), push: 0) fails UnsafeAlongside {
    findings: [Finding { problem: :overlaps(_), .. }],
  }
}

test "a ship stays for its booked length if early, to its departure if late, or for its work" {
  port = with_delays(calm_port([("A", coaster())]), [arrived("A", 10)])
  expect replan(port, plan_of([("A", booking_of(50, 500, 650))]), at(10), push: 0)
    == plan_of([("A", booking_of(50, 10, 160))])
  expect replan(port, plan_of([("A", booking_of(50, 9, 159))]), at(10), push: 0)
    == plan_of([("A", booking_of(50, 10, 159))])
  expect replan(port, plan_of([("A", booking_of(50, 0, 1))]), at(900), push: 0)
    == plan_of([("A", booking_of(50, 10, 110))])
  expect replan(
    port,
    plan_of([("A", booking_of(50, 0, 4_223_371_679))]),
    at(10),
    push: 0,
  ) fails UnsafeAlongside { findings: [Finding { problem: :beyond_tide_data, .. }] }
}

test "an arrival that can't be true is reported before any ship that isn't safe" {
  port = with_delays(three_in_line(), [stop("A", 1, 4_223_371_579), arrived("B", 60)])
  expect replan(
    port,
    plan_of([("A", first), ("B", third)]),
    at(59),
    push: 0,
  ) fails ArrivalError.after_now("B", _)
  expect replan(port, plan_of([("A", second)]), at(150), push: 0) fails ArrivalError.no_booking("B")
}

test "a ship that has lost its berth goes before one that had none, and neither in the past" {
  plan = replan(
    with_delays(three_in_line(), [late("B", 110)]),
    plan_of([("B", second)]),
    at(202),
    push: 0,
  )
  expect plan.bookings["B"] == third and plan.bookings["A"] == last
}

test "of two bookings that clash, the earlier stands, or in a tie the first listed" {
  port = falling_tide([("A", coaster()), ("B", coaster())])
  expect replan(port, plan_of([("A", booking_of(5, 250, 350)), ("B", third)]), at(150), push: 0)
    == plan_of([("B", third), ("A", last)])
  expect replan(port, plan_of([("B", third), ("A", third)]), at(150), push: 0)
    == plan_of([("B", third), ("A", last)])
}

test "a ship alongside that would now ground is reported, and isn't moved" {
  port = with_delays(falling_tide([("deep", deep(0))]), [stop("deep", 1, 60)])
  expect replan(port, plan_of([("deep", first)]), at(50), push: 0) fails UnsafeAlongside {
    findings: [Finding { problem: :too_shallow(_), .. }],
  }
}

test "a ship alongside whose work would outlast the tide data is reported" {
  expect after(stop("A", 1, 901), now: 50) fails UnsafeAlongside {
    findings: [Finding { problem: :beyond_tide_data, .. }],
  }

  expect after(stop("C", 1, 4_223_371_579), now: 250) fails UnsafeAlongside {
    findings: [Finding { problem: :beyond_tide_data, .. }],
  }
}

test "a ship that's no longer in the scenario is dropped, unless it's still alongside" {
  previous = plan_of([("gone", second)])
  expect replan(calm_port([]), previous, at(each(100, 202)), push: 0) == plan_of([])
  expect replan(calm_port([]), previous, at(each(101, 201)), push: 0) fails UnsafeAlongside {
    findings: [Finding { problem: :unknown_vessel, .. }],
  }
}

test "a booking is moved for a new ship that needs its tide, but not for one already refused" {
  port = falling_tide([("A", coaster()), ("deep", deep(0))])
  previous = plan_of([("A", second)])
  expect replan(port, previous, at(10), push: 0)
    == plan_of([("deep", booking_of(5, 10, 110)), ("A", booking_of(5, 111, 211))])

  with_refusal = Plan { ..previous, refused: Map.of_pairs([("deep", :no_room)]) }
  expect replan(port, with_refusal, at(10), push: 0) == with_refusal
  expect replan(port, with_refusal, at(0), push: 0) == plan_of([("deep", first), ("A", second)])
}

test "a new ship doesn't take the room that's needed to let a delayed one back in" {
  // There's time for two of the three, and A has to move if the deep one is to have its tide.
  port = Scenario {
    ..falling_tide([("new", coaster()), ("A", coaster()), ("deep", deep(0))]),
    tide: tide_of([(0, 3), (150, 3), (151, 0), (303, 0)]),
  }

  expect replan(
    with_delays(port, [late("deep", 10)]),
    plan_of([("deep", first), ("A", second)]),
    at(5),
    push: 0,
  )
    == Plan {
      bookings: Map.of_pairs([("deep", booking_of(5, 10, 110)), ("A", booking_of(5, 111, 211))]),
      refused: Map.of_pairs([("new", :no_room)]),
    }
}

test "no booking is moved for a ship that can have a berth which another move has opened" {
  // Only the first 400 minutes have water for a deep ship, and only the last 250 for the deepest.
  port = Scenario {
    ..falling_tide([
      ("A", coaster()),
      ("B", coaster()),
      ("slow", Vessel { ..coaster(), cargo: cargo_of([(0, 0), (400, 1000)]) }),
      ("deepest", Vessel { ..coaster(), drafts: drafts_of([(0, 11), (1000, 11)]) }),
      ("deep", deep(0)),
    ]),
    tide: tide_of([(0, 3), (149, 3), (150, 5), (400, 5), (401, 0), (2000, 0)]),
  }

  previous = plan_of([
    ("A", booking_of(5, 1, 101)),
    ("slow", booking_of(5, 102, 502)),
    ("B", booking_of(5, 503, 603)),
  ])
  expect replan(port, previous, at(0), push: 0) == plan_of([
    ("A", booking_of(5, 1, 101)),
    ("deepest", booking_of(5, 150, 250)),
    ("deep", booking_of(5, 251, 351)),
    ("B", booking_of(5, 503, 603)),
    ("slow", booking_of(5, 604, 1004)),
  ])
}

test "with no delay, replanning changes no booking" (seed: u64) {
  var rng = random.new(seed)
  port = model.random_port(edit rng)
  previous = make_plan(port)
  plan = replan(port, previous, at(rng.below(40)), push: 0)
  expect previous.bookings.all((name, booking) => plan.bookings.get(name) == booking)
}

test "the model allows each new plan, and agrees with each refusal or failure" (seed: u64) {
  var rng = random.new(seed)
  port = model.random_port(edit rng)
  previous = make_plan(port)
  delays = model.random_delays(edit rng, port)
  delayed = model.delayed(port, delays)
  now = rng.below(30)
  alongside = arrived_bookings(delayed, previous, now)
  if not model.allows_all(delayed, alongside) {
    expect replan(with_delays(port, delays), previous, at(now), push: 0) fails UnsafeAlongside {
      ..,
    }

    return
  }

  plan = replan(with_delays(port, delays), previous, at(now), push: 0)
  expect model.allows_all(delayed, plan.bookings)
  expect alongside.all((name, booking) => plan.bookings.get(name) == booking)
  expect plan.bookings.all((name, booking) => alongside.has(name) or booking.arrival.minute >= now)
  for name, refusal in plan.refused {
    expect refusal == model.refusal(delayed, delayed.vessels[name], plan.bookings, now)
  }
}

type Step = Int where 1 <= it <= 60

// A generated tide has only a few predictions, since few lists happen to have no gap.
fn with_more_tide(port: Scenario, more: [(Step, Height)]) -> Scenario {
  var tide: List<Prediction> = port.tide
  for (step, height) in more {
    minute = Minutes.of(tide[tide.size - 1].time.minute + step) else break
    tide.push(Prediction { time: at(minute), height })
  }

  Scenario { ..port, tide }
}

// The proofs only cover calls that return. These inputs reach the ends of each type's range.
test "no scenario, plan or delay makes the planner panic" (
  drawn: Scenario,
  more_tide: List<(Step, Height)>,
  booking: Booking,
  until: Minutes,
  tied_up: Minutes,
  stoppage: Stoppage,
  now: Time,
  push: PushLimit,
) {
  var port = with_more_tide(drawn, more_tide)

  // The first plan is made before any.
  for _, edit vessel in port.vessels { vessel.arrived = none }
  var previous = make_plan(port), delays = List<Delay>()
  if port.vessels.keys().first() is some(name) {
    delays.push(:stoppage(Stoppage { ..stoppage, vessel: name }))
    if each(false, true) { delays.push(late(name, until)) }
    if each(false, true) { delays.push(arrived(name, min(tied_up, now.minute))) }
    if each(false, true) { previous.bookings[name] = booking }
  }

  delayed = with_delays(port, delays) catch _ { return }
  plan = replan(delayed, previous, now, each(0, push)) catch _ { return }
  expect check_plan(delayed, plan) == []
}
