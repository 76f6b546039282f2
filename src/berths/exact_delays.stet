// What delays really do to a ship, in exact fractions. These definitions are for claims alone.

import ./curve { Ratio, value_at, whole }
import ./delays { Delay, Stoppage }
import ./scenario { Vessel }
import ./units { Time }

// How far the work has come at some time after the ship arrives, in minutes of the schedule that it
// had before this stoppage.
pub spec fn progress(stoppage: Stoppage, elapsed: Ratio) -> Ratio {
  stop = whole(stoppage.at_minute)
  if not stop.is_at_most(elapsed) { return elapsed }
  resumed = elapsed.plus(-stoppage.minutes)
  if stop.is_at_most(resumed) { resumed } else { stop }
}

// The same after all of a ship's stoppages, in minutes of the schedule that it began with.
pub spec fn progress_after(delays: [Delay], name: Text, elapsed: Ratio) -> Ratio {
  last = delays.last() else return elapsed
  before_last = if last is :stoppage(stoppage) and stoppage.vessel == name {
    progress(stoppage, elapsed)
  } else {
    elapsed
  }

  progress_after(delays[..delays.size - 1], name, before_last)
}

// Each of the ship's stoppages starts no sooner than the end of every one that's listed before it.
// Otherwise it would shift that one, and the ship would seem to have another weight than it will.
pub spec fn stops_in_order(delays: [Delay], name: Text) -> Bool {
  every j in 0..delays.size {
    every i in 0..j {
      if delays[i] is :stoppage(earlier)
          and delays[j] is :stoppage(later)
          and earlier.vessel == name
          and later.vessel == name
          and earlier.minutes > 0
          and later.minutes > 0 {
        earlier.at_minute + earlier.minutes <= later.at_minute
      }
    }
  }
}

pub spec fn earliest_after(delays: [Delay], name: Text, earliest: Int) -> Int {
  last = delays.last() else return earliest
  before_last = earliest_after(delays[..delays.size - 1], name, earliest)
  if last is :late(late) and late.vessel == name {
    max(before_last, late.until.minute)
  } else {
    before_last
  }
}

pub spec fn is_reported(delays: [Delay], name: Text, time: Time) -> Bool {
  delays.any(
    delay => delay is :arrived(arrived) and arrived.vessel == name and arrived.time == time
  )
}

pub spec fn draft_at(vessel: Vessel, elapsed: Ratio) -> Ratio {
  value_at(vessel.drafts, value_at(vessel.cargo, elapsed))
}

// No weight drops out of the schedule, and the draft table reaches no further than it did.
pub spec fn keeps_weights(planned: Vessel, vessel: Vessel) -> Bool {
  (every load in planned.cargo { vessel.cargo.any(kept => kept.tonnes == load.tonnes) })
    and vessel.drafts.size == planned.drafts.size
    and every i, row in planned.drafts { vessel.drafts[i].tonnes == row.tonnes }
}

// The harm that delays must never do, which is to make a ship seem to sit higher than it will.
pub spec fn hides_no_draft(delays: [Delay], name: Text, planned: Vessel, vessel: Vessel) -> Bool {
  keeps_weights(planned, vessel) and every elapsed: Ratio {
    if elapsed.top >= 0 {
      draft_at(planned, progress_after(delays, name, elapsed)).is_at_most(draft_at(vessel, elapsed))
    }
  }
}

// What the delays make of a ship. Its schedule is never lighter than the exact weight, and each of
// its stoppages adds a kilogram at most. It doesn't end before the work is really done. It has
// arrived at each time that's reported, so there can only be one.
pub spec fn is_delayed(delays: [Delay], name: Text, planned: Vessel, vessel: Vessel) -> Bool {
  stoppages = delays.count(delay => delay is :stoppage(stoppage) and stoppage.vessel == name)
  vessel == Vessel {
    ..planned,
    earliest_arrival: vessel.earliest_arrival,
    cargo: vessel.cargo,
    drafts: vessel.drafts,
    arrived: vessel.arrived,
  }
    and (every time: Time {
      (vessel.arrived == time) == (planned.arrived == time or is_reported(delays, name, time))
    })
    and (stoppages > 0 or vessel.drafts == planned.drafts)
    and vessel.earliest_arrival.minute
      == earliest_after(delays, name, planned.earliest_arrival.minute)
    and every elapsed: Ratio {
      if elapsed.top >= 0 {
        value_at(vessel.cargo, elapsed)
            .is_just_over(value_at(planned.cargo, progress_after(delays, name, elapsed)), stoppages)
          and if whole(vessel.work_minutes()).is_at_most(elapsed) {
            whole(planned.work_minutes()).is_at_most(progress_after(delays, name, elapsed))
          }
      }
    }
}
