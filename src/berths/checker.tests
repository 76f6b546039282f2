import random
import ./model
import ./samples { at, booking_of, calm_port, coaster, drafts_of, plan_of, quay_of, tide_of }

fn problems(port: Scenario, booking: Booking, vessel: Vessel = coaster()) -> List<Problem> {
  problems_alone(port, vessel, booking)
}

fn overlap(first: Booking, second: Booking) -> Bool {
  port = calm_port([("A", coaster()), ("B", coaster())])
  findings = check_plan(port, plan_of([("A", first), ("B", second)]))
  expect findings == [] or findings == [Finding { vessel: "B", problem: :overlaps("A") }]
  not findings.is_empty()
}

test "clearances may touch, but not overlap" {
  expect not overlap(booking_of(5, 0, 100), booking_of(105, 0, 100))
  expect overlap(booking_of(5, 0, 100), booking_of(104.999, 0, 100))
  expect overlap(booking_of(104.999, 0, 100), booking_of(5, 0, 100))
}

test "a place is free a minute after a ship departs" {
  expect not overlap(booking_of(5, 0, 100), booking_of(5, 101, 201))
  expect overlap(booking_of(5, 0, 100), booking_of(5, 100, 200))
  expect overlap(booking_of(5, 100, 200), booking_of(5, 0, 100))
  expect overlap(booking_of(5, 0, 500), booking_of(5, 200, 300))
}

test "a ship and its clearances have to be on the quay" {
  expect problems(calm_port([]), booking_of(each(4.999, 105.001, 900), 0, 100)) == [:off_quay]
}

test "a shoal counts under any part of the hull, but not under a clearance" {
  port = Scenario { ..calm_port([]), quay: quay_of([(0, 100, 10), (100, 101, 6), (101, 200, 10)]) }
  expect problems(port, booking_of(each(15, 101), 0, 100)) == []
  expect problems(port, booking_of(each(15.001, 60, 100.999), 0, 100))
    == [:too_shallow(Shortfall { time: at(75), needed: 6.02, depth: 6 })]
}

test "times beyond the tide data aren't safe, however deep the water is" {
  port = Scenario { ..calm_port([]), tide: tide_of([(200, 50), (300, 50)]) }
  expect problems(port, booking_of(5, 200, 300)) == []
  arrival = each(0, 199, 201, 300, 900)
  expect problems(port, booking_of(5, arrival, arrival + 100)) == [:beyond_tide_data]
}

test "each problem of a booking is reported" {
  vessel = Vessel { ..coaster(earliest: 30), drafts: drafts_of([(0, 4), (500, 5)]) }
  expect problems(calm_port([]), booking_of(0, 29, 128), vessel)
    == [:too_early(at(30)), :too_short(1), :off_quay, :draft_unknown]
}

test "a ship that has tied up has to be booked for that minute, even before its earliest arrival" {
  vessel = Vessel { ..coaster(earliest: 30), arrived: at(20) }
  expect problems(calm_port([]), booking_of(5, 20, 120), vessel) == []
  expect problems(calm_port([]), booking_of(5, each(19, 21, 30), 200), vessel)
    == [:already_arrived(at(20))]

  port = calm_port([("A", vessel)])
  expect check_plan(port, Plan { bookings: Map(), refused: Map.of_pairs([("A", :no_room)]) })
    == [Finding { vessel: "A", problem: :already_arrived(at(20)) }]
  expect check_plan(port, Plan { bookings: Map() }) == [Finding { vessel: "A", problem: :left_out }]
}

test "a plan has to name each vessel once, and no others" {
  plan = Plan {
    bookings: Map.of_pairs([("A", booking_of(5, 0, 100)), ("X", booking_of(5, 0, 100))]),
    refused: Map.of_pairs([("A", :no_room), ("Y", :no_room)]),
  }

  expect check_plan(calm_port([("A", coaster()), ("B", coaster())]), plan).map(found => "{found}")
    == [
      "X isn't in the scenario",
      "A is both booked and refused",
      "B is neither booked nor refused",
      "Y isn't in the scenario",
    ]
}

test "the checker accepts just the bookings that the model does" (seed: u64) {
  var rng = random.new(seed), accepted = Map<Text, Booking>()
  var port = model.random_port(edit rng)
  for _, edit vessel in port.vessels {
    if rng.chance(0.2) { vessel.arrived = at(rng.below(30)) }
  }

  for name, vessel in port.vessels {
    for _ in 0..30 {
      booking = model.random_booking(edit rng)
      var tried = copy accepted
      tried[name] = booking
      is_allowed = model.allows(port, vessel, booking, accepted)
      expect check_bookings(port, tried).is_empty() == is_allowed
      if is_allowed {
        accepted = tried
        break
      }
    }
  }
}

test "usual positions change no finding" (seed: u64) {
  var rng = random.new(seed)
  var port = model.random_port(edit rng), plan = Plan { bookings: Map() }
  for name, _ in port.vessels { plan.bookings[name] = model.random_booking(edit rng) }
  findings = check_plan(port, plan)
  model.give_usual_positions(edit rng, edit port)
  expect check_plan(port, plan) == findings
}
