// Short ways for tests to build scenarios. Times are minutes since 1970.

import ./curve { Curve }
import ./plan { Booking }
import ./scenario { DraftRow, Load, Prediction, Quay, Scenario, Schedule, Section, Tide, Vessel }
import ./units { Distance, Height, Metres, Minutes, Time, Weight }

pub fn at(minute: Minutes) -> Time { Time { minute } }

// Where two of these are over an hour apart, it adds hourly predictions on the line between them.
pub fn tide_of(heights: [(Minutes, Height)]) -> Tide {
  var tide = List<Prediction>()
  for (minute, height) in heights {
    while tide.last() is some(last) and minute - last.time.minute > 60 {
      rise = (height - last.height).units * 60 / (minute - last.time.minute)
      next = Prediction {
        time: at(last.time.minute + 60),
        height: last.height + Metres.units(rise),
      }

      tide.push(next)
    }

    tide.push(Prediction { time: at(minute), height })
  }

  tide
}

pub fn quay_of(sections: [(Distance, Distance, Height)]) -> Quay {
  sections.map(((from, to, depth)) => Section { from, to, depth })
}

pub fn cargo_of(loads: [(Minutes, Weight)]) -> Schedule {
  loads.map(((minute, tonnes)) => Load { minute, tonnes })
}

pub fn drafts_of(rows: [(Weight, Distance)]) -> Curve<DraftRow> {
  rows.map(((tonnes, draft)) => DraftRow { tonnes, draft })
}

// A ship that takes up 100 m with its clearances, and goes from a draft of 4 m to 6 m in 100
// minutes.
pub fn coaster(earliest: Minutes = 0) -> Vessel {
  Vessel {
    length: 85,
    stern_clearance: 5,
    bow_clearance: 10,
    earliest_arrival: at(earliest),
    cargo: cargo_of([(0, 0), (100, 1000)]),
    drafts: drafts_of([(0, 4), (1000, 6)]),
  }
}

// A 200 m quay with 10 m of water, and no tide for 1,000 minutes.
pub fn calm_port(vessels: [(Text, Vessel)]) -> Scenario {
  Scenario {
    quay: quay_of([(0, 200, 10)]),
    tide: tide_of([(0, 0), (1000, 0)]),
    margin: 0.5,
    vessels: Map.of_pairs(vessels),
  }
}

pub fn booking_of(position: Distance, arrival: Minutes, departure: Minutes) -> Booking {
  Booking { position, arrival: at(arrival), departure: at(departure) }
}
