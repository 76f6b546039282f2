// Delays, and the scenario that they leave.

import json { Json }
import ./curve { bounds_at }
import ./scenario { Load, Scenario, Schedule, Vessel }
import ./units { Minutes, Time, Tonnes }

pub type Delay = late(Late) | stoppage(Stoppage)
pub Delay is Json { tag = :member("type") }

// The ship hasn't come, and can't until this time.
pub data Late { vessel: Text, until: Time }

// The cargo work stops at this minute of its schedule, and later goes on where it left off. One at
// the schedule's last minute just holds the ship at its berth.
pub data Stoppage { vessel: Text, at_minute: Minutes, minutes: Minutes }

pub type DelayError = unknown_vessel(Text) | endless(Text)

pub DelayError is Shown {
  fn text(self) -> Text {
    match self {
      :unknown_vessel(name) => "{name} isn't in the scenario"
      :endless(name) => "{name} would work for over 8,000 years"
    }
  }
}

pub fn Delay.vessel(self) -> Str {
  match self {
    :late(late) => late.vessel
    :stoppage(stoppage) => stoppage.vessel
  }
}

// Applies the delays in order, so a stoppage counts its minute in the schedule that the earlier
// ones left.
pub fn with_delays(take scenario: Scenario, delays: [Delay]) -> Scenario {
  for delay in delays {
    edit vessel =
      scenario.vessels.get(delay.vessel()) else fail DelayError.unknown_vessel(delay.vessel())
    match delay {
      :late(late) => if late.until.minute > vessel.earliest_arrival.minute {
        vessel.earliest_arrival = late.until
      }
      :stoppage(stoppage) => vessel.cargo = paused(vessel, stoppage)
    }
  }

  scenario
}

fn paused(vessel: Vessel, stoppage: Stoppage) -> Schedule {
  Stoppage { at_minute, minutes, .. } = stoppage
  if minutes == 0 { return vessel.cargo }
  if Minutes.of(max(at_minute, vessel.work_minutes()) + minutes) is none {
    fail DelayError.endless(stoppage.vessel)
  }

  tonnes = Tonnes.units(bounds_at(vessel.cargo, at_minute).high)
  before = vessel.cargo.filter(load => load.minute < at_minute)
  after = vessel.cargo.filter(load => load.minute > at_minute)
  before
    + [Load { minute: at_minute, tonnes }, Load { minute: at_minute + minutes, tonnes }]
    + after.map(load => Load { ..load, minute: load.minute + minutes })
}
