// The room that a ship takes along the quay, and the depth that it finds there.

import ./plan { Booking }
import ./scenario { Quay, Vessel }
import ./units { Distance, Height, Metres, Minutes }

// The stretch of quay that a ship and its clearances take, and for how long.
pub data Footprint { from: Metres, to: Metres, arrival: Minutes, departure: Minutes }

pub fn Footprint.new(vessel: Vessel, booking: Booking) -> Footprint {
  Footprint {
    from: booking.position - vessel.stern_clearance,
    to: booking.position + vessel.length + vessel.bow_clearance,
    arrival: booking.arrival.minute,
    departure: booking.departure.minute,
  }
}

// Two stretches may touch, but two stays may not, since a ship is still there as it departs.
pub fn Footprint.overlaps(self, other: Footprint) -> Bool {
  @arrival <= other.departure
    and other.arrival <= @departure
    and @from < other.to
    and other.from < @to
}

// Returns the least depth between two marks, or none if there's no quay between them.
pub fn least_depth(quay: Quay, from: Metres, to: Metres) -> Height? {
  claim every section in quay {
    if section.from < to and from < section.to { result is some(depth) and depth <= section.depth }
  }

  claim if from < to and result is some(depth) {
    any section in quay {
      section.from < to and from < section.to and section.depth == depth
    }
  }

  proof sections_are_sorted(quay)
  first = quay.partition_point(section => section.to <= from)
  end = quay.partition_point(section => section.from < to)
  if first >= end { return none }
  quay[first..end].min_by(section => section.depth)?.depth
}

// A position for a ship's stern, and the least depth under its hull there.
pub data Spot { position: Distance, depth: Height }

// The ship and its clearances lie between two marks.
spec fn lies_between(vessel: Vessel, position: Distance, from: Metres, to: Metres) -> Bool {
  from <= position - vessel.stern_clearance
    and position + vessel.length + vessel.bow_clearance <= to
}

pub spec fn is_clear_of(vessel: Vessel, position: Distance, ship: Footprint) -> Bool {
  ship.to <= position - vessel.stern_clearance
    or position + vessel.length + vessel.bow_clearance <= ship.from
}

pub spec fn is_free(quay: Quay, vessel: Vessel, present: [Footprint], position: Distance) -> Bool {
  lies_between(vessel, position, quay[0].from, quay[quay.size - 1].to)
    and every ship in present { is_clear_of(vessel, position, ship) }
}

// Some of the hull lies over water that's no deeper than this.
pub spec fn has_at_most(quay: Quay, vessel: Vessel, position: Distance, depth: Height) -> Bool {
  any section in quay {
    section.from < position + vessel.length and position < section.to and section.depth <= depth
  }
}

pub spec fn has_its_depth(quay: Quay, vessel: Vessel, spot: Spot) -> Bool {
  every section in quay {
    if section.from < spot.position + vessel.length and spot.position < section.to {
      spot.depth <= section.depth
    }
  }
}

// One of the spots is at least as deep as this position.
pub spec fn is_matched(quay: Quay, vessel: Vessel, spots: [Spot], position: Distance) -> Bool {
  any spot in spots { has_at_most(quay, vessel, position, spot.depth) }
}

// Returns the spots that are worth trying among these ships, from the shallowest to the deepest.
//
// A ship in any other spot could slide astern, with no loss of depth, until it met a neighbour, the
// start of the quay or the start of a section.
pub fn free_spots(quay: Quay, vessel: Vessel, present: [Footprint]) -> List<Spot> {
  claim every spot in result {
    is_free(quay, vessel, present, spot.position) and has_its_depth(quay, vessel, spot)
  }

  claim every position: Distance {
    if is_free(quay, vessel, present, position) { is_matched(quay, vessel, result, position) }
  }

  claim every j in 0..result.size {
    every i in 0..j { result[i].depth <= result[j].depth }
  }

  quay_end = quay[quay.size - 1].to
  in_order = present.sorted_by(ship => ship.from)
  var spots = List<Spot>(), free_from: Metres = quay[0].from
  for done, ship in in_order {
    invariant quay[0].from <= free_from
      and every passed in in_order[..done] { passed.to <= free_from }
    invariant every spot in spots {
      is_free(quay, vessel, in_order, spot.position) and has_its_depth(quay, vessel, spot)
    }

    invariant every position: Distance {
      if is_free(quay, vessel, in_order, position)
          and position - vessel.stern_clearance < free_from {
        is_matched(quay, vessel, spots, position)
      }
    }

    spots += spots_in_gap(quay, vessel, free_from, min(ship.from, quay_end))
    free_from = max(free_from, ship.to)
  }

  spots += spots_in_gap(quay, vessel, free_from, quay_end)
  spots.sort_by(spot => spot.depth)
  spots
}

fn spots_in_gap(quay: Quay, vessel: Vessel, from: Metres, to: Metres) -> List<Spot> {
  require quay[0].from <= from, to <= quay[quay.size - 1].to
  claim every spot in result {
    lies_between(vessel, spot.position, from, to) and has_its_depth(quay, vessel, spot)
  }

  claim every position: Distance {
    if lies_between(vessel, position, from, to) { is_matched(quay, vessel, result, position) }
  }

  first = from + vessel.stern_clearance
  last = to - vessel.bow_clearance - vessel.length
  if first > last { return [] }

  proof sections_are_sorted(quay)
  var spots: List<Spot> = [spot_at(quay, vessel, first)]
  start = quay.partition_point(section => section.from <= first)
  for i in start..quay.size {
    invariant every position: Distance {
      if first <= position < quay[i - 1].to { is_matched(quay, vessel, spots, position) }
    }

    if quay[i].from > last { break }
    spots.push(spot_at(quay, vessel, quay[i].from))
  }

  spots
}

proof fn sections_are_sorted(quay: Quay) {
  claim every j in 0..quay.size {
    every i in 0..j { quay[i].to <= quay[j].from }
  }
}

fn spot_at(quay: Quay, vessel: Vessel, position: Distance) -> Spot {
  claim result.position == position and has_its_depth(quay, vessel, result)

  // Sliding ahead brings no more depth while the stern is over the same section.
  claim every section in quay {
    every ahead: Distance {
      if section.from <= position <= ahead < section.to {
        has_at_most(quay, vessel, ahead, result.depth)
      }
    }
  }

  depth = least_depth(quay, position, position + vessel.length) else panic("a gap is on the quay")
  Spot { position, depth }
}
