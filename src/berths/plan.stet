// A plan, whether it was found by the planner or made by hand.

import json { Json }
import ./units { Distance, Time }

// Both maps are by the vessel's name.
pub data Plan is Json { bookings: Map<Text, Booking>, refused: Map<Text, Refusal> = Map() }

// The position is the mark on the quay where the stern lies. The ship is there at both times.
pub data Booking { position: Distance, arrival: Time, departure: Time }
  where arrival.minute < departure.minute, "must depart after it arrives"

pub table Refusal  | reason: Str {
  too_long         | "with its clearances, it's longer than the quay"
  draft_unknown    | "its draft table doesn't reach every weight in its cargo schedule"
  beyond_tide_data | "from when it can come, its stay can't fit within the tide data"
  too_deep         | "from when it can come until the tide data ends, no place keeps it afloat, even on an empty quay"
  no_room          | "from when it can come until the tide data ends, other ships take every place that's safe for it"
}
