part of search

spec fn none_before(
  scenario: Scenario,
  vessel: Vessel,
  taken: [Footprint],
  now: Minutes,
  minute: Int,
) -> Bool {
  every booking: Booking {
    if is_open(scenario, vessel, taken, now, booking) { minute <= booking.arrival.minute }
  }
}

// While the same ships are in the way, an open booking would have to float in the deepest spot.
proof fn none_is_skipped(
  scenario: Scenario,
  vessel: Vessel,
  taken: [Footprint],
  now: Minutes,
  present: [Footprint],
  spots: [Spot],
  from: Int,
  to: Int,
) {
  require none_before(scenario, vessel, taken, now, from)
  require every ship in present {
    taken.has(ship) and ship.arrival <= from + vessel.work_minutes() and to <= ship.departure + 1
  }

  require every position: Distance {
    if is_free(scenario.quay, vessel, present, position) {
      is_matched(scenario.quay, vessel, spots, position)
    }
  }

  require if spots.last() is some(deepest) {
    (every spot in spots { spot.depth <= deepest.depth })
      and every arrival in from..to { not clears_work(scenario, vessel, arrival, deepest.depth) }
  }

  claim none_before(scenario, vessel, taken, now, to)
}

proof fn spot_is_open(
  scenario: Scenario,
  vessel: Vessel,
  taken: [Footprint],
  now: Minutes,
  present: [Footprint],
  spots: [Spot],
  booking: Booking,
) {
  spec arrival = booking.arrival.minute

  require vessel.arrived is none,
    knows_draft(vessel),
    booking.departure.minute == arrival + vessel.work_minutes()
  require first_arrival(scenario, vessel, now) <= arrival <= last_arrival(scenario, vessel)
  require every ship in taken {
    if ship.arrival <= booking.departure.minute and ship.departure >= arrival { present.has(ship) }
  }

  require every spot in spots {
    is_free(scenario.quay, vessel, present, spot.position)
      and has_its_depth(scenario.quay, vessel, spot)
  }

  require any spot in spots {
    spot.position == booking.position and clears_work(scenario, vessel, arrival, spot.depth)
  }

  claim is_open(scenario, vessel, taken, now, booking)
}
