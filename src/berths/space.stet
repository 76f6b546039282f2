// The room that a ship takes along the quay, and the depth that it finds there.

import ./plan { Booking }
import ./scenario { Quay, Vessel }
import ./units { Distance, Height, Metres, Minutes }

// The stretch of quay that a ship and its clearances take, and for how long.
pub data Footprint { from: Metres, to: Metres, arrival: Minutes, departure: Minutes }

pub fn Footprint.new(vessel: Vessel, booking: Booking) -> Footprint {
  Footprint {
    from: booking.position - vessel.stern_clearance,
    to: booking.position + vessel.length + vessel.bow_clearance,
    arrival: booking.arrival.minute,
    departure: booking.departure.minute,
  }
}

// Two stretches may touch, but two stays may not, since a ship is still there as it departs.
pub fn Footprint.overlaps(self, other: Footprint) -> Bool {
  @arrival <= other.departure
    and other.arrival <= @departure
    and @from < other.to
    and other.from < @to
}

// Returns the least depth between two marks, or none if there's no quay between them.
pub fn least_depth(quay: Quay, from: Metres, to: Metres) -> Height? {
  claim every section in quay {
    if section.from < to and from < section.to { result is some(depth) and depth <= section.depth }
  }

  claim if from < to and result is some(depth) {
    any section in quay {
      section.from < to and from < section.to and section.depth == depth
    }
  }

  prove every j in 0..quay.size {
    every i in 0..j { quay[i].to <= quay[j].from }
  }

  first = quay.partition_point(section => section.to <= from)
  end = quay.partition_point(section => section.from < to)
  if first >= end { return none }
  quay[first..end].min_by(section => section.depth)?.depth
}

// A position for a ship's stern, and the least depth under its hull there.
pub data Spot { position: Distance, depth: Height }

// Returns the spots that are worth trying among these ships, from the shallowest to the deepest.
//
// A ship in any other spot could slide astern, with no loss of depth, until it met a neighbour, the
// start of the quay or the start of a section.
pub fn free_spots(quay: Quay, vessel: Vessel, present: [Footprint]) -> List<Spot> {
  var spots = List<Spot>(), free_from: Metres = quay[0].from
  for ship in present.sorted_by(ship => ship.from) {
    spots += spots_in_gap(quay, vessel, free_from, ship.from)
    free_from = max(free_from, ship.to)
  }

  spots += spots_in_gap(quay, vessel, free_from, quay[quay.size - 1].to)
  spots.sort_by(spot => spot.depth)
  spots
}

fn spots_in_gap(quay: Quay, vessel: Vessel, from: Metres, to: Metres) -> List<Spot> {
  first = from + vessel.stern_clearance
  last = to - vessel.bow_clearance - vessel.length
  if first > last { return [] }

  var spots: List<Spot> = [spot_at(quay, vessel, first)]
  for section in quay[quay.partition_point(section => section.from <= first)..] {
    if section.from > last { break }
    spots.push(spot_at(quay, vessel, section.from))
  }

  spots
}

fn spot_at(quay: Quay, vessel: Vessel, position: Distance) -> Spot {
  depth = least_depth(quay, position, position + vessel.length) else panic("a gap is on the quay")
  Spot { position, depth }
}
