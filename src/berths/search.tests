import random
import ./model
import ./samples { at, booking_of, calm_port, coaster, drafts_of, quay_of, tide_of }

fn among(port: Scenario, others: [Booking]) -> Booking? {
  find_berth(port, coaster(), others.map(other => Footprint(coaster(), other)), 0)
}

test "a ship lies beside another if it can, and otherwise waits" {
  expect among(calm_port([]), []) == booking_of(5, 0, 100)
  expect among(calm_port([]), [booking_of(5, 0, 100)]) == booking_of(105, 0, 100)
  expect among(calm_port([]), [booking_of(5.001, 0, 100)]) == booking_of(5, 101, 201)
}

test "a ship goes ahead of a later booking only if it will be gone in time" {
  expect among(calm_port([]), [booking_of(50, 101, 300)]) == booking_of(5, 0, 100)
  expect among(calm_port([]), [booking_of(50, 100, 300)]) == booking_of(5, 301, 401)
}

test "a ship waits out a low tide that would fall midway through its loading" {
  port = Scenario { ..calm_port([]), tide: tide_of([(0, 0), (49, 0), (50, -9), (51, 0), (999, 0)]) }
  expect among(port, []) == booking_of(5, 51, 151)
}

test "deep water is left free if shallower water will do" {
  port = Scenario { ..calm_port([]), quay: quay_of([(0, 100, 12), (100, 200, 7), (200, 300, 6)]) }
  expect among(port, []) == booking_of(100, 0, 100)
}

test "a ship that's listed beyond the quay's end opens no berth there" {
  port = Scenario { ..calm_port([]), quay: quay_of([(0, 100, 10)]) }
  expect among(port, [booking_of(5, 0, 100), booking_of(500, 0, 100)]) == booking_of(5, 101, 201)
}

fn refusal(port: Scenario, vessel: Vessel) -> Refusal {
  taken = [Footprint(coaster(), booking_of(50, 0, 900))]
  expect find_berth(port, vessel, taken, 0) is none
  explain_refusal(port, vessel, 0)
}

test "each refusal has its reason" {
  port = calm_port([])
  expect refusal(port, Vessel { ..coaster(), length: 185.001 }) == :too_long
  expect refusal(port, Vessel { ..coaster(), drafts: drafts_of([(0, 4), (9, 5)]) })
    == :draft_unknown
  expect refusal(port, coaster(earliest: 901)) == :beyond_tide_data
  expect refusal(Scenario { ..port, margin: 4.001 }, coaster()) == :too_deep
  expect refusal(port, coaster(earliest: 900)) == :no_room
}

test "the search finds a safe berth as early as the model does, or neither finds one" (seed: u64) {
  var rng = random.new(seed), others = Map<Text, Booking>()
  port = model.random_port(edit rng)
  for name, vessel in port.vessels {
    now = rng.below(25)
    taken = others.map((other, booking) => Footprint(port.vessels[other], booking))
    found = find_berth(port, vessel, taken, now)
    expect found?.arrival == model.earliest_berth(port, vessel, others, now)?.arrival
    if found is some(booking) {
      expect model.allows(port, vessel, booking, others)
      others[name] = booking
    }
  }
}

test "a ship gets its usual position when the model does, or else is placed like any other" (
  seed: u64,
) {
  var rng = random.new(seed), others = Map<Text, Booking>()
  var port = if rng.chance(0.5) { model.random_port(edit rng) } else { model.busy_port(edit rng) }
  model.give_usual_positions(edit rng, edit port)
  for name, vessel in port.vessels {
    now = rng.below(25)
    taken = others.map((other, booking) => Footprint(port.vessels[other], booking))
    found = find_berth(port, vessel, taken, now)
    anywhere = find_berth(port, Vessel { ..vessel, usual_position: none }, taken, now)
    expect found == (model.usual_berth(port, vessel, others, now) else anywhere)
    if found is some(booking) { others[name] = booking }
  }
}

test "a reason that wouldn't hold for an earlier arrival says so" (seed: u64) {
  var rng = random.new(seed), others = Map<Text, Booking>()
  port = model.busy_port(edit rng)
  for name, vessel in port.vessels {
    now = rng.below(60)
    taken = others.map((other, booking) => Footprint(port.vessels[other], booking))
    if find_berth(port, vessel, taken, now) is some(booking) {
      others[name] = booking
      continue
    }

    given = explain_refusal(port, vessel, now)
    if given != model.refusal(port, Vessel { ..vessel, earliest_arrival: at(0) }, others, 0) {
      expect given.reason.contains("from when it can come")
    }
  }
}

fn in_slot(port: Scenario, others: [Booking], latest: Minutes = 1000) -> Booking? {
  taken = others.map(other => Footprint(coaster(), other))
  find_time(port, coaster(), taken, Slot { position: 5, stay: 150, earliest: 10, latest })
}

test "a ship waits for its slot's position, until the slot's last minute" {
  expect in_slot(calm_port([]), [booking_of(105, 0, 100)]) == booking_of(5, 10, 160)
  expect in_slot(calm_port([]), [booking_of(5, 0, 100)], latest: 101) == booking_of(5, 101, 251)
  expect in_slot(calm_port([]), [booking_of(5, 0, 100)], latest: 100) is none
}

test "a ship waits out a low tide that falls after its work, but within its slot's stay" {
  tide = tide_of([(0, 0), (139, 0), (140, -9), (141, 0), (999, 0)])
  expect in_slot(Scenario { ..calm_port([]), tide }, []) == booking_of(5, 141, 291)
}

test "the search finds the same time in a slot as the model does" (seed: u64) {
  var rng = random.new(seed), others = Map<Text, Booking>()
  port = if rng.chance(0.5) { model.random_port(edit rng) } else { model.busy_port(edit rng) }
  for name, vessel in port.vessels {
    wanted = model.random_booking(edit rng)
    slot = Slot {
      position: wanted.position,
      stay: wanted.departure.minute - wanted.arrival.minute,
      earliest: wanted.arrival.minute,
      latest: rng.below(model.last_minute),
    }

    taken = others.map((other, booking) => Footprint(port.vessels[other], booking))
    found = find_time(port, vessel, taken, slot)
    if model.put_back(port, vessel, wanted, others) is some(booking)
        and booking.arrival.minute <= slot.latest {
      expect found == booking
      others[name] = booking
    } else {
      expect found is none
    }
  }
}
