// The room that a ship takes along the quay, and the depth that it finds there.

import ./plan { Booking }
import ./scenario { Quay, Vessel }
import ./units { Height, Metres, Minutes }

// The stretch of quay that a ship and its clearances take, and for how long.
pub data Footprint { from: Metres, to: Metres, arrival: Minutes, departure: Minutes }

pub fn Footprint.new(vessel: Vessel, booking: Booking) -> Footprint {
  Footprint {
    from: booking.position - vessel.stern_clearance,
    to: booking.position + vessel.length + vessel.bow_clearance,
    arrival: booking.arrival.minute,
    departure: booking.departure.minute,
  }
}

// Two stretches may touch, but two stays may not, since a ship is still there as it departs.
pub fn Footprint.overlaps(self, other: Footprint) -> Bool {
  @arrival <= other.departure
    and other.arrival <= @departure
    and @from < other.to
    and other.from < @to
}

// Returns the least depth between two marks, or none if there's no quay between them.
pub fn least_depth(quay: Quay, from: Metres, to: Metres) -> Height? {
  claim every section in quay {
    if section.from < to and from < section.to { result is some(depth) and depth <= section.depth }
  }

  prove every j in 0..quay.size {
    every i in 0..j { quay[i].to <= quay[j].from }
  }

  first = quay.partition_point(section => section.to <= from)
  end = quay.partition_point(section => section.from < to)
  if first >= end { return none }
  quay[first..end].min_by(section => section.depth)?.depth
}
