// Lengths, weights and times. All are exact, and their ranges only keep arithmetic from
// overflowing.

import time

// A length, to the millimetre.
pub type Metres = Decimal(3)
pub type Distance = Metres where 0 <= it <= 1_000_000
pub type Height = Metres where -1_000_000 <= it <= 1_000_000

// A weight, to the kilogram.
pub type Tonnes = Decimal(3)
pub type Weight = Tonnes where 0 <= it <= 1_000_000

// The last minute of the year 9999, counted from the start of 1970.
const last_minute = 4_223_371_679

pub type Minutes = Int where 0 <= it <= last_minute

// The most minutes that a ship may be put back for another.
pub type PushLimit = Int where it >= 0

// A whole minute, which is read and written as in 2027-01-06T08:30:00Z.
pub data Time { minute: Minutes }

pub Time is Shown, FromText {
  misfit = "must be a whole minute from 1970 on, with its zone, such as 2027-01-06T08:30:00Z"

  fn text(self) -> Text { "{time.Timestamp.of(Moment.from_seconds(@minute * 60))}" }

  fn read(text: Str) -> Time? {
    moment = try time.parse(text)
    if moment != moment.round_down(1m) { return none }
    Time { minute: try Minutes.of(moment.seconds() / 60) }
  }
}
