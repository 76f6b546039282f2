// Delays, and the scenario that they leave.

import json { Json }
import ./curve { Curve, Ratio, bounds_at, steepest_fall, value_at, whole }
import ./exact_delays {
  draft_at, hides_no_draft, is_delayed, keeps_weights, progress, progress_after, stops_in_order,
}
import ./scenario { DraftRow, Load, Scenario, Schedule, Vessel }
import ./units { Distance, Metres, Minutes, Time, Tonnes }

part proofs/delays

pub type Delay = late(Late) | stoppage(Stoppage) | arrived(Arrived)
pub Delay is Json { tag = :member("type") }

// The ship hasn't come, and can't until this time.
pub data Late { vessel: Text, until: Time }

// The cargo work stops at this minute of its schedule, and later goes on where it left off. One at
// the schedule's last minute just holds the ship at its berth.
pub data Stoppage { vessel: Text, at_minute: Minutes, minutes: Minutes }

// The ship tied up at this time, at the position of its booking.
pub data Arrived { vessel: Text, time: Time }

pub type DelayError =
  | unknown_vessel(Text)
  | endless(Text)
  | bottomless(Text)
  | arrived_twice(Text)
  | out_of_order(Text)

pub DelayError is Shown {
  fn text(self) -> Text {
    match self {
      :unknown_vessel(name) => "{name} isn't in the scenario"
      :endless(name) => "{name} would work for over 8,000 years"
      :bottomless(name) => "{name} would have a draft of over 1,000 km"
      :arrived_twice(name) => "{name} can't have arrived at two different times"
      :out_of_order(name) =>
        "{name} has a stoppage that starts before the end of one listed earlier"
    }
  }
}

pub fn Delay.vessel(self) -> Str {
  match self {
    :late(late) => late.vessel
    :stoppage(stoppage) => stoppage.vessel
    :arrived(arrived) => arrived.vessel
  }
}

// Applies the delays in order, so a stoppage counts its minute in the schedule that the earlier
// ones left. It mustn't start before the end of any of those.
pub fn with_delays(take scenario: Scenario, delays: [Delay]) -> Scenario {
  claim if succeeds {
    result == Scenario { ..old scenario, vessels: result.vessels }
  }

  claim if succeeds { result.vessels.keys() == old scenario.vessels.keys() }
  claim if succeeds {
    every name, planned in old scenario.vessels {
      result.vessels.get(name) is some(vessel)
        and is_delayed(delays, name, planned, vessel)
        and hides_no_draft(delays, name, planned, vessel)
    }
  }

  claim if succeeds {
    every name: Text { stops_in_order(delays, name) }
  }

  claim if fails DelayError.out_of_order(name) { not stops_in_order(delays, name) }

  check_order(delays)
  for done, delay in delays {
    invariant every name, planned in old scenario.vessels {
      scenario.vessels.get(name) is some(vessel)
        and is_right_after(delays[..done], name, planned, vessel)
    }

    spec before = scenario.vessels
    edit vessel =
      scenario.vessels.get(delay.vessel()) else fail DelayError.unknown_vessel(delay.vessel())
    apply(edit vessel, delay)
    prove every name, planned in old scenario.vessels {
      scenario.vessels.get(name) is some(now)
        and is_right_after(delays[..done + 1], name, planned, now)
    } by {
      one_more_delay(delays[..done + 1], name, planned, before[name], scenario.vessels[name])
    }
  }

  scenario
}

fn check_order(delays: [Delay]) fails DelayError {
  claim if succeeds {
    every name: Text { stops_in_order(delays, name) }
  }

  claim if fails DelayError.out_of_order(name) { not stops_in_order(delays, name) }

  var resumes_at = Map<Text, Int>()
  for done, delay in delays {
    // The stoppages so far are in order, and `resumes_at` has the latest end of each ship's.
    invariant every name: Text { stops_in_order(delays[..done], name) }
    invariant every seen in delays[..done] {
      if seen is :stoppage(stoppage) and stoppage.minutes > 0 {
        resumes_at.get(stoppage.vessel) is some(end)
          and stoppage.at_minute + stoppage.minutes <= end
      }
    }

    invariant every name, end in resumes_at {
      any i in 0..done {
        delays[i] is :stoppage(stoppage)
          and stoppage.vessel == name
          and stoppage.minutes > 0
          and stoppage.at_minute + stoppage.minutes == end
      }
    }

    :stoppage(Stoppage { vessel, at_minute, minutes }) = delay else continue
    if minutes == 0 { continue }
    if resumes_at.get(vessel) is some(end) and at_minute < end { fail :out_of_order(vessel) }
    resumes_at[vessel] = at_minute + minutes
  }
}

fn apply(edit vessel: Vessel, delay: Delay) {
  claim if succeeds { is_applied(delay, old vessel, vessel) }

  match delay {
    :late(late) => if late.until.minute > vessel.earliest_arrival.minute {
      vessel.earliest_arrival = late.until
    }
    :arrived(arrived) => {
      if vessel.arrived is some(time) and time != arrived.time {
        fail DelayError.arrived_twice(arrived.vessel)
      }

      vessel.arrived = arrived.time
    }
    :stoppage(stoppage) => if stoppage.minutes > 0 {
      spec planned = vessel
      held = bounds_at(vessel.cargo, stoppage.at_minute)
      vessel.cargo = paused(vessel, stoppage)
      if held.low < held.high {
        vessel.drafts =
          allowing_for_a_kilogram(vessel.drafts) else fail DelayError.bottomless(stoppage.vessel)
      }

      prove every elapsed: Ratio {
        if elapsed.top >= 0 {
          draft_at(planned, progress(stoppage, elapsed)).is_at_most(draft_at(vessel, elapsed))
        }
      } by {
        spec exact = value_at(planned.cargo, progress(stoppage, elapsed))
        spec rounded = value_at(vessel.cargo, elapsed)
        prove rounded.is_just_over(exact, rounding(planned.cargo, stoppage))
        if held.low >= held.high {
          curve.falls_no_faster(planned.drafts, steepest_fall(planned.drafts), 0, exact, rounded)
        }
      }
    }
  }
}

// A weight that's rounded up is on the safe side only if more cargo never means less draft. So a
// table that falls somewhere is deepened by the most that a kilogram could take off.
fn allowing_for_a_kilogram(drafts: Curve<DraftRow>) -> Curve<DraftRow>? {
  claim if result is some(deeper) {
    deeper.size == drafts.size and every i, row in drafts { deeper[i].tonnes == row.tonnes }
  }

  claim if result is some(deeper) {
    every exact: Ratio {
      every rounded: Ratio {
        if rounded.is_just_over(exact, 1) {
          value_at(drafts, exact).is_at_most(value_at(deeper, rounded))
        }
      }
    }
  }

  extra = Metres.units(steepest_fall(drafts))
  if drafts.any(row => Distance.of(row.draft + extra) is none) { return none }
  deeper: Curve<DraftRow> = drafts.map(row => DraftRow { ..row, draft: row.draft + extra })
  prove every exact: Ratio {
    every rounded: Ratio {
      if rounded.is_just_over(exact, 1) {
        value_at(drafts, exact).is_at_most(value_at(deeper, rounded))
      }
    }
  } by {
    curve.falls_no_faster(drafts, extra.units, 1, exact, rounded)
    curve.rises_with_its_points(drafts, deeper, extra.units, rounded)
  }

  deeper
}

fn paused(vessel: Vessel, stoppage: Stoppage) -> Schedule {
  require stoppage.minutes > 0
  claim if succeeds { is_paused(vessel.cargo, stoppage, result) }
  claim if succeeds {
    every load in vessel.cargo { result.any(kept => kept.tonnes == load.tonnes) }
  }

  Stoppage { at_minute, minutes, .. } = stoppage
  proof curve.points_are_sorted(vessel.cargo)
  if Minutes.of(max(at_minute, vessel.work_minutes()) + minutes) is none {
    fail DelayError.endless(stoppage.vessel)
  }

  tonnes = Tonnes.units(bounds_at(vessel.cargo, at_minute).high)
  before = vessel.cargo.filter(load => load.minute < at_minute)
  after = vessel.cargo.filter(load => load.minute > at_minute)
  cargo: Schedule = before
    + [Load { minute: at_minute, tonnes }, Load { minute: at_minute + minutes, tonnes }]
    + after.map(load => Load { ..load, minute: load.minute + minutes })

  proof kept_loads_are_close(vessel.cargo, stoppage)
  prove is_close(vessel.cargo, stoppage, at_minute, tonnes.units)
  prove is_close(vessel.cargo, stoppage, at_minute + minutes, tonnes.units)
  prove every i, load in vessel.cargo {
    if load.minute == at_minute { load.tonnes == tonnes }
  } by {
    curve.rounds_to_point(vessel.cargo, i)
  }

  proof close_at_loads_is_enough(vessel.cargo, stoppage, cargo)
  cargo
}
