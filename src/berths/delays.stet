// Delays, and the scenario that they leave.

import json { Json }
import ./curve { Ratio, bounds_at, value_at, whole }
import ./scenario { Load, Scenario, Schedule, Vessel }
import ./units { Minutes, Time, Tonnes }

part proofs/delays

pub type Delay = late(Late) | stoppage(Stoppage)
pub Delay is Json { tag = :member("type") }

// The ship hasn't come, and can't until this time.
pub data Late { vessel: Text, until: Time }

// The cargo work stops at this minute of its schedule, and later goes on where it left off. One at
// the schedule's last minute just holds the ship at its berth.
pub data Stoppage { vessel: Text, at_minute: Minutes, minutes: Minutes }

pub type DelayError = unknown_vessel(Text) | endless(Text)

pub DelayError is Shown {
  fn text(self) -> Text {
    match self {
      :unknown_vessel(name) => "{name} isn't in the scenario"
      :endless(name) => "{name} would work for over 8,000 years"
    }
  }
}

pub fn Delay.vessel(self) -> Str {
  match self {
    :late(late) => late.vessel
    :stoppage(stoppage) => stoppage.vessel
  }
}

// How far the work has come at some time after the ship arrives, in minutes of the schedule that it
// had before this stoppage.
spec fn progress(stoppage: Stoppage, elapsed: Ratio) -> Ratio {
  stop = whole(stoppage.at_minute)
  if not stop.is_at_most(elapsed) { return elapsed }
  resumed = elapsed.plus(-stoppage.minutes)
  if stop.is_at_most(resumed) { resumed } else { stop }
}

// The same after all of a ship's stoppages, in minutes of the schedule that it began with.
spec fn progress_after(delays: [Delay], name: Text, elapsed: Ratio) -> Ratio {
  last = delays.last() else return elapsed
  before_last = if last is :stoppage(stoppage) and stoppage.vessel == name {
    progress(stoppage, elapsed)
  } else {
    elapsed
  }

  progress_after(delays[..delays.size - 1], name, before_last)
}

spec fn earliest_after(delays: [Delay], name: Text, earliest: Int) -> Int {
  last = delays.last() else return earliest
  before_last = earliest_after(delays[..delays.size - 1], name, earliest)
  if last is :late(late) and late.vessel == name {
    max(before_last, late.until.minute)
  } else {
    before_last
  }
}

// What the delays make of a ship. Its schedule is never lighter than the exact weight, and each of
// its stoppages adds a kilogram at most. It doesn't end before the work is really done.
spec fn is_delayed(delays: [Delay], name: Text, planned: Vessel, vessel: Vessel) -> Bool {
  stoppages = delays.count(delay => delay is :stoppage(stoppage) and stoppage.vessel == name)
  vessel == Vessel { ..planned, earliest_arrival: vessel.earliest_arrival, cargo: vessel.cargo }
    and vessel.earliest_arrival.minute
      == earliest_after(delays, name, planned.earliest_arrival.minute)
    and every elapsed: Ratio {
      if elapsed.top >= 0 {
        value_at(vessel.cargo, elapsed)
            .is_just_over(value_at(planned.cargo, progress_after(delays, name, elapsed)), stoppages)
          and if whole(vessel.work_minutes()).is_at_most(elapsed) {
            whole(planned.work_minutes()).is_at_most(progress_after(delays, name, elapsed))
          }
      }
    }
}

// Applies the delays in order, so a stoppage counts its minute in the schedule that the earlier
// ones left.
pub fn with_delays(take scenario: Scenario, delays: [Delay]) -> Scenario {
  claim if succeeds {
    result == Scenario { ..old scenario, vessels: result.vessels }
  }

  claim if succeeds { result.vessels.keys() == old scenario.vessels.keys() }
  claim if succeeds {
    every name, planned in old scenario.vessels {
      result.vessels.get(name) is some(vessel) and is_delayed(delays, name, planned, vessel)
    }
  }

  for done, delay in delays {
    invariant every name, planned in old scenario.vessels {
      scenario.vessels.get(name) is some(vessel)
        and is_delayed(delays[..done], name, planned, vessel)
    }

    spec before = scenario.vessels
    edit vessel =
      scenario.vessels.get(delay.vessel()) else fail DelayError.unknown_vessel(delay.vessel())
    apply(edit vessel, delay)
    prove every name, planned in old scenario.vessels {
      scenario.vessels.get(name) is some(now) and is_delayed(delays[..done + 1], name, planned, now)
    } by {
      one_more_delay(delays[..done + 1], name, planned, before[name], scenario.vessels[name])
    }
  }

  scenario
}

fn apply(edit vessel: Vessel, delay: Delay) {
  claim if succeeds { is_applied(delay, old vessel, vessel) }

  match delay {
    :late(late) => if late.until.minute > vessel.earliest_arrival.minute {
      vessel.earliest_arrival = late.until
    }
    :stoppage(stoppage) => vessel.cargo = paused(vessel, stoppage)
  }
}

fn paused(vessel: Vessel, stoppage: Stoppage) -> Schedule {
  claim if succeeds { is_paused(vessel.cargo, stoppage, result) }

  Stoppage { at_minute, minutes, .. } = stoppage
  proof curve.points_are_sorted(vessel.cargo)
  if minutes == 0 { return vessel.cargo }
  if Minutes.of(max(at_minute, vessel.work_minutes()) + minutes) is none {
    fail DelayError.endless(stoppage.vessel)
  }

  tonnes = Tonnes.units(bounds_at(vessel.cargo, at_minute).high)
  before = vessel.cargo.filter(load => load.minute < at_minute)
  after = vessel.cargo.filter(load => load.minute > at_minute)
  cargo: Schedule = before
    + [Load { minute: at_minute, tonnes }, Load { minute: at_minute + minutes, tonnes }]
    + after.map(load => Load { ..load, minute: load.minute + minutes })

  prove whole(tonnes.units).is_just_over(value_at(vessel.cargo, whole(at_minute)), 1)
  prove every load in cargo { is_close(vessel.cargo, stoppage, load) } by {
    kept_load_is_close(vessel.cargo, stoppage, load)
  }

  proof close_at_loads_is_enough(vessel.cargo, stoppage, cargo)
  cargo
}
