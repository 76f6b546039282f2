// A slow and plain model of the rules, which calls none of the library's logic, and small random
// ports to try it on. Lengths are whole metres there, so trying each whole metre misses no berth.

import random { Rng }
import ./delays { Arrived, Delay, Late, Stoppage }
import ./plan { Booking, Refusal }
import ./samples { at, booking_of, quay_of, tide_of }
import ./scenario { DraftRow, Load, Prediction, Scenario, Section, Vessel }
import ./units { Height, Metres, Minutes, Tonnes }

const last_mark = 20
pub const last_minute = 90

pub fn random_port(edit rng: Rng) -> Scenario {
  var quay = List<Section>(), mark = rng.below(3)
  for _ in 0..=rng.below(4) {
    end = mark + 2 + rng.below(3)
    quay.push(Section { from: Metres(mark), to: Metres(end), depth: Metres(2 + rng.below(4)) })
    mark = end
  }

  var tide = List<Prediction>(), minute = rng.below(5)
  for _ in 0..2 + rng.below(8) {
    tide.push(Prediction { time: at(minute), height: Metres.units(rng.below(4000) - 1000) })
    minute += 1 + rng.below(10)
  }

  vessels = Map.of_pairs(List.filled_by(rng.below(8), i => ("ship {i}", random_vessel(edit rng))))
  Scenario { quay, tide, margin: Metres.units(rng.below(500)), vessels }
}

// A short quay, with more ships than it can serve, some of which need a high tide.
pub fn busy_port(edit rng: Rng) -> Scenario {
  Scenario {
    quay: quay_of([(0, 3, Metres(3 + rng.below(2))), (3, Metres(4 + rng.below(4)), 4)]),
    tide: tide_of(
      List.filled_by(5 + rng.below(3), i => (Minutes(10 * i), Height(Metres(rng.below(4)))))
    ),
    margin: 0.5,
    vessels: Map.of_pairs(
      List.filled_by(4 + rng.below(5), i => ("ship {i}", small_vessel(edit rng)))
    ),
  }
}

// The same quay with more time and water, so that its ships form a long queue. Some limit pushing.
pub fn queueing_port(edit rng: Rng) -> Scenario {
  var port = busy_port(edit rng)
  port.tide = tide_of(List.filled_by(10, i => (Minutes(10 * i), Height(Metres(1 + rng.below(4))))))
  for _, edit vessel in port.vessels {
    if rng.chance(0.25) { vessel.max_push = rng.below(10) }
  }

  port
}

// Some of these positions are too shallow, and some are off the quay.
pub fn give_usual_positions(edit rng: Rng, edit port: Scenario) {
  for _, edit vessel in port.vessels {
    if rng.chance(0.5) { vessel.usual_position = Metres(rng.below(5)) }
  }
}

pub fn without_usual_position(take port: Scenario, name: Text) -> Scenario {
  port.vessels[name].usual_position = none
  port
}

pub fn small_vessel(edit rng: Rng) -> Vessel {
  Vessel { ..random_vessel(edit rng), length: Metres(2 + rng.below(2)), bow_clearance: 0 }
}

fn random_vessel(edit rng: Rng) -> Vessel {
  var cargo = List<Load>(), minute = 0
  for _ in 0..2 + rng.below(3) {
    cargo.push(Load { minute, tonnes: Tonnes.units(rng.below(102)) })
    minute += 1 + rng.below(5)
  }

  Vessel {
    length: Metres(1 + rng.below(5)),
    stern_clearance: Metres(rng.below(2)),
    bow_clearance: Metres(rng.below(3)),
    earliest_arrival: at(rng.below(20)),
    cargo,
    drafts: [0, 1 + rng.below(99), 100].map(kilograms => DraftRow {
      tonnes: Tonnes.units(kilograms),
      draft: Metres.units(1000 + 20 * kilograms + rng.below(2500)),
    }),
  }
}

pub fn random_booking(edit rng: Rng) -> Booking {
  arrival = rng.below(30)
  booking_of(Metres(rng.below(10)), arrival, arrival + 1 + rng.below(15))
}

// A ship may have several delays, in any order. A stoppage falls anywhere in the work, or after it.
pub fn careless_delays(edit rng: Rng, port: Scenario) -> List<Delay> {
  var delays = List<Delay>()
  for vessel, _ in port.vessels {
    if rng.chance(0.3) {
      delays.push(:late(Late { vessel, until: at(rng.below(40)) }))
    }

    for _ in 0..2 {
      if rng.chance(0.25) {
        delays.push(:stoppage(Stoppage {
          vessel,
          at_minute: rng.below(12),
          minutes: rng.below(10),
        }))
      }
    }
  }

  rng.shuffle(edit delays)
  delays
}

// The same, but a stoppage that would start too soon is put back until those before it have ended.
pub fn random_delays(edit rng: Rng, port: Scenario, so_far: [Delay] = []) -> List<Delay> {
  var delays = List<Delay>()
  for delay in careless_delays(edit rng, port) {
    if delay is :stoppage(drawn) {
      var stoppage = copy drawn
      while starts_too_soon(stoppage, so_far) or starts_too_soon(stoppage, delays) {
        stoppage.at_minute += 1 + rng.below(3)
      }

      delays.push(:stoppage(stoppage))
    } else {
      delays.push(delay)
    }
  }

  delays
}

pub fn starts_too_soon(stoppage: Stoppage, earlier: [Delay]) -> Bool {
  stoppage.minutes > 0
    and earlier.any(
      delay => delay is :stoppage(other)
        and other.vessel == stoppage.vessel
        and other.minutes > 0
        and stoppage.at_minute < other.at_minute + other.minutes
    )
}

pub fn delayed(take port: Scenario, delays: [Delay]) -> Scenario {
  for delay in delays {
    match delay {
      :late(Late { vessel, until }) => {
        edit earliest = port.vessels[vessel].earliest_arrival
        earliest = at(max(earliest.minute, until.minute))
      }
      :stoppage(Stoppage { vessel, at_minute, minutes }) =>
        port.vessels[vessel] = after_stoppage(port.vessels[vessel], at_minute, minutes)
      :arrived(Arrived { vessel, time }) => port.vessels[vessel].arrived = time
    }
  }

  port
}

// Runs a clock through the stay, and notes the weight wherever the work changes its pace.
fn after_stoppage(vessel: Vessel, from: Int, minutes: Int) -> Vessel {
  if minutes == 0 { return vessel }
  planned = vessel.cargo.map(row => (Int(row.minute), row.tonnes.units))
  var cargo = List<Load>(), minute = 0
  for worked in 0..=max(work_of(vessel), from) {
    (_, high) = interpolate(planned, min(worked, work_of(vessel))) else panic("it's in the work")
    if worked == from {
      cargo.push(Load { minute, tonnes: Tonnes.units(high) })
      minute += minutes
    }

    if worked == from or planned.any(row => row.0 == worked) {
      cargo.push(Load { minute, tonnes: Tonnes.units(high) })
    }

    minute += 1
  }

  (low, high) = interpolate(planned, from) else (0, 0)
  extra = Metres.units(if low == high { 0 } else { millimetres_per_kilogram_less(vessel) })
  Vessel {
    ..vessel,
    cargo,
    drafts: vessel.drafts.map(row => DraftRow { ..row, draft: row.draft + extra }),
  }
}

// The most that a kilogram less could add to the draft, found by trying each millimetre.
fn millimetres_per_kilogram_less(vessel: Vessel) -> Int {
  var extra = 0
  for light in vessel.drafts {
    for heavy in vessel.drafts.filter(row => row.tonnes > light.tonnes) {
      while heavy.draft.units + extra * (heavy.tonnes - light.tonnes).units < light.draft.units {
        extra += 1
      }
    }
  }

  extra
}

// The value at x, rounded down and up, or none beyond the points.
fn interpolate(points: [(Int, Int)], x: Int) -> (Int, Int)? {
  for i in 1..points.size {
    (x0, y0) = points[i - 1]
    (x1, y1) = points[i]
    if x0 <= x <= x1 {
      weighted = y0 * (x1 - x) + y1 * (x - x0)
      return (weighted.floor_div(x1 - x0), weighted.ceil_div(x1 - x0))
    }
  }

  none
}

pub fn work_of(vessel: Vessel) -> Int {
  vessel.cargo.map(load => load.minute).max() else panic("empty")
}

// In each minute, the deepest draft is set against the lowest tide. It's none if data is missing.
fn millimetres_needed(port: Scenario, vessel: Vessel, arrival: Int, departure: Int) -> Int? {
  tide = port.tide.map(row => (Int(row.time.minute), row.height.units))
  cargo = vessel.cargo.map(row => (Int(row.minute), row.tonnes.units))
  drafts = vessel.drafts.map(row => (row.tonnes.units, row.draft.units))
  var needed = List<Int>()
  for minute in arrival..departure {
    water = min((try interpolate(tide, minute)).0, (try interpolate(tide, minute + 1)).0)
    before = try interpolate(cargo, min(minute - arrival, work_of(vessel)))
    after = try interpolate(cargo, min(minute + 1 - arrival, work_of(vessel)))
    for weight in min(before.0, after.0)..=max(before.1, after.1) {
      needed.push((try interpolate(drafts, weight)).1 + port.margin.units - water)
    }
  }

  needed.max()
}

// The start of each metre that the ship and its clearances take.
fn metres_taken(vessel: Vessel, position: Metres) -> List<Metres> {
  length = vessel.stern_clearance + vessel.length + vessel.bow_clearance
  List.filled_by(length.to_int(:down), i => position - vessel.stern_clearance + Metres(i))
}

fn fits(
  port: Scenario,
  vessel: Vessel,
  booking: Booking,
  needed: Int,
  others: Map<Text, Booking>,
) -> Bool {
  for mark in metres_taken(vessel, booking.position) {
    section = port.quay.first_where(section => section.from <= mark < section.to) else return false
    is_under_hull = booking.position <= mark < booking.position + vessel.length
    if is_under_hull and section.depth.units < needed { return false }
    for name, other in others {
      is_there = max(booking.arrival.minute, other.arrival.minute)
        <= min(booking.departure.minute, other.departure.minute)
      if is_there and metres_taken(port.vessels[name], other.position).has(mark) { return false }
    }
  }

  true
}

pub fn allows(
  port: Scenario,
  vessel: Vessel,
  booking: Booking,
  others: Map<Text, Booking>,
) -> Bool {
  (arrival, departure) = (booking.arrival.minute, booking.departure.minute)
  (if vessel.arrived is some(time) {
    arrival == time.minute
  } else {
    arrival >= vessel.earliest_arrival.minute
  })
    and departure - arrival >= work_of(vessel)
    and millimetres_needed(port, vessel, arrival, departure) is some(needed)
    and fits(port, vessel, booking, needed, others)
}

pub fn allows_all(port: Scenario, bookings: Map<Text, Booking>) -> Bool {
  var earlier = Map<Text, Booking>()
  for name, booking in bookings {
    if not allows(port, port.vessels[name], booking, earlier) { return false }
    earlier[name] = booking
  }

  true
}

// Tries every minute and every metre.
pub fn earliest_berth(
  port: Scenario,
  vessel: Vessel,
  others: Map<Text, Booking>,
  now: Int,
) -> Booking? {
  for arrival in max(now, vessel.earliest_arrival.minute)..=last_minute {
    needed = millimetres_needed(port, vessel, arrival, arrival + work_of(vessel)) else continue
    for mark in 0..=last_mark {
      booking = booking_of(Metres(mark), arrival, arrival + work_of(vessel))
      if fits(port, vessel, booking, needed, others) { return booking }
    }
  }

  none
}

// Puts a booking back a minute at a time, until it's allowed.
pub fn put_back(
  port: Scenario,
  vessel: Vessel,
  wanted: Booking,
  others: Map<Text, Booking>,
) -> Booking? {
  for wait in 0..=last_minute {
    booking =
      booking_of(wanted.position, wanted.arrival.minute + wait, wanted.departure.minute + wait)
    if allows(port, vessel, booking, others) { return booking }
  }

  none
}

// The first minute that's safe and free at the ship's usual position.
pub fn usual_berth(
  port: Scenario,
  vessel: Vessel,
  others: Map<Text, Booking>,
  now: Int,
) -> Booking? {
  put_back(port, vessel, booking_of(try vessel.usual_position, now, now + work_of(vessel)), others)
}

// Returns the first reason that applies, or none if there's a berth for the ship.
pub fn refusal(port: Scenario, vessel: Vessel, others: Map<Text, Booking>, now: Int) -> Refusal? {
  if metres_taken(vessel, 0).size
      > port.quay.sum(section => section.to - section.from).to_int(:down) {
    return :too_long
  }

  if vessel.cargo.any(load => load.tonnes > 0.1) { return :draft_unknown }
  first = max(max(now, vessel.earliest_arrival.minute), port.tide[0].time.minute)
  if port.tide.all(row => row.time.minute < first + work_of(vessel)) { return :beyond_tide_data }
  if earliest_berth(port, vessel, Map(), now) is none { return :too_deep }
  if earliest_berth(port, vessel, others, now) is none { :no_room } else { none }
}
