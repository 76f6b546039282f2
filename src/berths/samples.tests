// Short ways for tests to build scenarios, plans and delays, and the ports that several of them
// share. A time is minutes since 1970, or if it's a text, a time on 6 January 2027.

import ./curve { Curve }
import ./delays { Arrived, Delay, Late, Stoppage, with_delays }
import ./plan { Booking, Plan }
import ./planner { make_plan, replan }
import ./scenario { DraftRow, Load, Prediction, Quay, Scenario, Schedule, Section, Tide, Vessel }
import ./units { Distance, Height, Metres, Minutes, PushLimit, Time, Weight }

pub fn at(minute: Minutes) -> Time { Time { minute } }

// Where two of these are over an hour apart, it adds hourly predictions on the line between them.
pub fn tide_of(heights: [(Minutes, Height)]) -> Tide {
  var tide = List<Prediction>()
  for (minute, height) in heights {
    while tide.last() is some(last) and minute - last.time.minute > 60 {
      rise = (height - last.height).units * 60 / (minute - last.time.minute)
      next = Prediction {
        time: at(last.time.minute + 60),
        height: last.height + Metres.units(rise),
      }

      tide.push(next)
    }

    tide.push(Prediction { time: at(minute), height })
  }

  tide
}

pub fn quay_of(sections: [(Distance, Distance, Height)]) -> Quay {
  sections.map(((from, to, depth)) => Section { from, to, depth })
}

pub fn cargo_of(loads: [(Minutes, Weight)]) -> Schedule {
  loads.map(((minute, tonnes)) => Load { minute, tonnes })
}

pub fn drafts_of(rows: [(Weight, Distance)]) -> Curve<DraftRow> {
  rows.map(((tonnes, draft)) => DraftRow { tonnes, draft })
}

// A ship that takes up 100 m with its clearances, and goes from a draft of 4 m to 6 m in 100
// minutes.
pub fn coaster(earliest: Minutes = 0) -> Vessel {
  Vessel {
    length: 85,
    stern_clearance: 5,
    bow_clearance: 10,
    earliest_arrival: at(earliest),
    cargo: cargo_of([(0, 0), (100, 1000)]),
    drafts: drafts_of([(0, 4), (1000, 6)]),
  }
}

// A 200 m quay with 10 m of water, and no tide for 1,000 minutes.
pub fn calm_port(vessels: [(Text, Vessel)]) -> Scenario {
  Scenario {
    quay: quay_of([(0, 200, 10)]),
    tide: tide_of([(0, 0), (1000, 0)]),
    margin: 0.5,
    vessels: Map.of_pairs(vessels),
  }
}

pub fn booking_of(position: Distance, arrival: Minutes, departure: Minutes) -> Booking {
  Booking { position, arrival: at(arrival), departure: at(departure) }
}

pub fn plan_of(bookings: [(Text, Booking)]) -> Plan { Plan { bookings: Map.of_pairs(bookings) } }

pub fn late(vessel: Text, until: Minutes) -> Delay { :late(Late { vessel, until: at(until) }) }

pub fn stop(vessel: Text, at_minute: Minutes, minutes: Minutes) -> Delay {
  :stoppage(Stoppage { vessel, at_minute, minutes })
}

pub fn arrived(vessel: Text, minute: Minutes) -> Delay {
  :arrived(Arrived { vessel, time: at(minute) })
}

// One ship fits at a time, and only the first 150 minutes have water for a deep one.
pub fn falling_tide(vessels: [(Text, Vessel)]) -> Scenario {
  Scenario {
    ..calm_port(vessels),
    quay: quay_of([(0, 100, 7)]),
    tide: tide_of([(0, 3), (150, 3), (151, 0), (1000, 0)]),
  }
}

pub fn deep(earliest: Minutes) -> Vessel {
  Vessel { ..coaster(earliest), drafts: drafts_of([(0, 8), (1000, 9)]) }
}

pub fn three_in_line() -> Scenario {
  falling_tide([("A", coaster()), ("B", coaster()), ("C", coaster())])
}

// The stays of coasters that follow each other in one place.
pub const first_turn = booking_of(5, 0, 100)
pub const second_turn = booking_of(5, 101, 201)
pub const third_turn = booking_of(5, 202, 302)
pub const fourth_turn = booking_of(5, 303, 403)

// Replans those three ships, booked in the first three turns, after one delay.
pub fn replan_three(delay: Delay, now: Minutes) -> Plan {
  replan(
    with_delays(three_in_line(), [delay]),
    plan_of([("A", first_turn), ("B", second_turn), ("C", third_turn)]),
    at(now),
    push: 0,
  )
}

// A time on 6 January 2027.
pub fn clock(time: Str) -> Minutes {
  Time.read("2027-01-06T{time}:00Z")?.minute else panic("that's a time")
}

// A ship that takes up 100 m with its clearances, draws 5 m and works for 240 minutes.
pub fn ship(earliest: Str) -> Vessel {
  Vessel {
    length: 80,
    stern_clearance: 10,
    bow_clearance: 10,
    earliest_arrival: at(clock(earliest)),
    cargo: cargo_of([(0, 0), (240, 1000)]),
    drafts: drafts_of([(0, 5), (1000, 5)]),
  }
}

// One ship fits at a time.
pub fn small_port() -> Scenario {
  Scenario {
    ..calm_port([
      ("A", ship("02:00")),
      ("B", ship("02:00")),
      ("C", ship("02:00")),
      ("D", ship("16:00")),
    ]),
    quay: quay_of([(0, 100, 10)]),
    tide: tide_of([(clock("00:00"), 0), (clock("00:00") + 48 * 60, 0)]),
  }
}

pub fn stay(
  name: Text,
  from: Str,
  minutes: Minutes = 240,
  position: Distance = 10,
) -> (Text, Booking) {
  (name, booking_of(position, clock(from), clock(from) + minutes))
}

// Half an hour more for ship A.
pub const overrun = stop("A", 60, 30)

// Two ships fit at a time.
pub fn port_with(usual: [(Text, Distance)], names: [Text] = ["A", "B", "C"]) -> Scenario {
  var vessels = Map.of(names, name => (name, ship("02:00")))
  for (name, position) in usual { vessels[name].usual_position = position }
  Scenario { ..small_port(), quay: quay_of([(0, 200, 10)]), vessels }
}

// The plan if no ship has a usual position.
pub fn plain_bookings() -> List<(Text, Booking)> {
  [stay("A", "02:00"), stay("B", "02:00", position: 110), stay("C", "06:01")]
}

// A and C float only until 07:00, and C's usual position is in the way of both the others.
pub fn crowded_port() -> Scenario {
  var port = port_with([("A", 110), ("C", 60)])
  for edit prediction in port.tide[7..] { prediction.height = -1 }
  for name in ["A", "C"] {
    port.vessels[name].drafts = drafts_of([(0, 9.5), (1000, 9.5)])
  }

  port
}

// Replans the port's own plan unless it's given another, and returns the bookings that changed.
pub fn moves(
  port: Scenario,
  delays: [Delay],
  push: PushLimit,
  now: Str = "01:00",
  booked: [(Text, Booking)] = [],
) -> List<(Text, Booking)> {
  previous = if booked.is_empty() { make_plan(port) } else { plan_of(booked) }
  plan = replan(with_delays(port, delays), previous, at(clock(now)), push)
  expect plan.refused.is_empty()
  plan.bookings
    .map((name, booking) => (name, booking))
    .filter(((name, booking)) => previous.bookings.get(name) != booking)
}
