part of delays

// The most that's added to the exact weight, in kilograms.
spec fn rounding(planned: Schedule, stoppage: Stoppage) -> Int {
  claim 0 <= result <= 1

  exact = value_at(planned, whole(stoppage.at_minute))
  if stoppage.minutes > 0 and exact.down() < exact.up() { 1 } else { 0 }
}

spec fn is_paused(planned: Schedule, stoppage: Stoppage, cargo: Schedule) -> Bool {
  opaque
  every elapsed: Ratio {
    if elapsed.top >= 0 {
      value_at(cargo, elapsed)
          .is_just_over(value_at(planned, progress(stoppage, elapsed)), rounding(planned, stoppage))
        and if whole(cargo[cargo.size - 1].minute).is_at_most(elapsed) {
          whole(planned[planned.size - 1].minute).is_at_most(progress(stoppage, elapsed))
        }
    }
  }
}

spec fn is_applied(delay: Delay, before: Vessel, after: Vessel) -> Bool {
  match delay {
    :late(late) => after == Vessel { ..before, earliest_arrival: after.earliest_arrival }
      and after.earliest_arrival.minute == max(before.earliest_arrival.minute, late.until.minute)
    :arrived(arrived) => after == Vessel { ..before, arrived: arrived.time }
      and (before.arrived is none or before.arrived == arrived.time)
    :stoppage(stoppage) => after == Vessel { ..before, cargo: after.cargo, drafts: after.drafts }
      and is_paused(before.cargo, stoppage, after.cargo)
      and keeps_weights(before, after)
      and every elapsed: Ratio {
        if elapsed.top >= 0 {
          draft_at(before, progress(stoppage, elapsed)).is_at_most(draft_at(after, elapsed))
        }
      }
  }
}

spec fn is_right_after(delays: [Delay], name: Text, planned: Vessel, vessel: Vessel) -> Bool {
  is_delayed(delays, name, planned, vessel) and hides_no_draft(delays, name, planned, vessel)
}

proof fn one_more_delay(
  delays: [Delay],
  name: Text,
  planned: Vessel,
  before: Vessel,
  after: Vessel,
) {
  require delays.size > 0, is_right_after(delays[..delays.size - 1], name, planned, before)
  require if delays[delays.size - 1].vessel() == name {
    is_applied(delays[delays.size - 1], before, after)
  } else {
    after == before
  }

  claim is_right_after(delays, name, planned, after)

  spec earlier = delays[..delays.size - 1]
  spec count = earlier.count(delay => delay is :stoppage(stoppage) and stoppage.vessel == name)
  if delays[delays.size - 1] is :stoppage(stoppage) and stoppage.vessel == name {
    prove every elapsed: Ratio {
      if elapsed.top >= 0 {
        value_at(after.cargo, elapsed)
          .is_just_over(value_at(planned.cargo, progress_after(delays, name, elapsed)), count + 1)
      }
    } by {
      spec worked = progress(stoppage, elapsed)
      curve.just_over_chains(
        value_at(planned.cargo, progress_after(earlier, name, worked)),
        value_at(before.cargo, worked),
        value_at(after.cargo, elapsed),
        count,
        rounding(before.cargo, stoppage),
      )
      spec exact = value_at(planned.cargo, progress_after(earlier, name, worked))
      curve.at_most_chains(
        value_at(after.cargo, elapsed),
        exact.plus(count + rounding(before.cargo, stoppage)),
        exact.plus(count + 1),
      )
    }

    prove every elapsed: Ratio {
      if elapsed.top >= 0 {
        draft_at(planned, progress_after(delays, name, elapsed))
          .is_at_most(draft_at(after, elapsed))
      }
    }
  }
}

proof fn kept_loads_are_close(planned: Schedule, stoppage: Stoppage) {
  claim every load in planned {
    if load.minute < stoppage.at_minute { is_close(planned, stoppage, load.minute, load.y()) }
  }

  claim every load in planned {
    if load.minute > stoppage.at_minute {
      is_close(planned, stoppage, load.minute + stoppage.minutes, load.y())
    }
  }

  prove every i in 0..planned.size {
    value_at(planned, whole(planned[i].minute)).equals(whole(planned[i].y()))
  } by {
    curve.passes_through(planned, i)
  }
}

proof fn close_at_loads_is_enough(planned: Schedule, stoppage: Stoppage, cargo: Schedule) {
  require stoppage.minutes > 0, has_every_turn(planned, stoppage, cargo)
  require every load in cargo { is_close(planned, stoppage, load.minute, load.y()) }
  claim is_paused(planned, stoppage, cargo)

  curve.points_are_sorted(cargo)
  spec end = cargo[cargo.size - 1].minute
  prove end >= stoppage.at_minute + stoppage.minutes
  prove every elapsed: Ratio {
    if elapsed.top >= 0 {
      value_at(cargo, elapsed)
        .is_just_over(value_at(planned, progress(stoppage, elapsed)), rounding(planned, stoppage))
    }
  } by {
    close_between_loads(planned, stoppage, cargo, elapsed)
  }
}

spec fn is_close(planned: Schedule, stoppage: Stoppage, minute: Int, kilograms: Int) -> Bool {
  opaque
  whole(kilograms)
    .is_just_over(value_at(planned, progress(stoppage, whole(minute))), rounding(planned, stoppage))
}

// The new schedule has an entry wherever the work changes its pace.
spec fn has_every_turn(planned: Schedule, stoppage: Stoppage, cargo: Schedule) -> Bool {
  cargo.any(load => load.minute == stoppage.at_minute)
    and cargo.any(load => load.minute == stoppage.at_minute + stoppage.minutes)
    and every turn in planned {
      cargo.any(
        load => load.minute
          == turn.minute + if turn.minute > stoppage.at_minute { stoppage.minutes } else { 0 }
      )
    }
}

proof fn close_between_loads(
  planned: Schedule,
  stoppage: Stoppage,
  cargo: Schedule,
  elapsed: Ratio,
) {
  require elapsed.top >= 0, stoppage.minutes > 0, has_every_turn(planned, stoppage, cargo)
  require every load in cargo { is_close(planned, stoppage, load.minute, load.y()) }
  claim value_at(cargo, elapsed)
    .is_just_over(value_at(planned, progress(stoppage, elapsed)), rounding(planned, stoppage))

  spec stop = stoppage.at_minute
  spec shift = stoppage.minutes
  curve.points_are_sorted(cargo)
  if cargo.find_where(load => elapsed.top < load.x() * elapsed.bottom) is some(next) {
    spec left = cargo[next - 1]
    spec right = cargo[next]
    prove every load in cargo { not (left.minute < load.minute < right.minute) }
    prove is_close(planned, stoppage, left.minute, left.y())
      and is_close(planned, stoppage, right.minute, right.y())
    prove elapsed.is_within(left.x(), right.x())
    prove value_at(cargo, elapsed)
      == curve.line_at(left.x(), left.y(), right.x(), right.y(), elapsed)
    if right.minute <= stop {
      curve.chord_stays_just_over(
        planned,
        left.x(),
        left.y(),
        right.x(),
        right.y(),
        rounding(planned, stoppage),
        elapsed,
      )
    } else if left.minute >= stop + shift {
      curve.chord_stays_just_over(
        planned,
        left.x() - shift,
        left.y(),
        right.x() - shift,
        right.y(),
        rounding(planned, stoppage),
        elapsed.plus(-shift),
      )
    } else {
      mul_monotonic(stop, left.minute, elapsed.bottom)
      prove progress(stoppage, elapsed) == whole(stop)
      spec held = value_at(planned, whole(stop))
      spec low = min(left.y(), right.y())
      spec high = max(left.y(), right.y())
      curve.at_most_chains(held, whole(low), value_at(cargo, elapsed))
      curve.at_most_chains(
        value_at(cargo, elapsed),
        whole(high),
        held.plus(rounding(planned, stoppage)),
      )
    }
  } else {
    spec last = cargo[cargo.size - 1]
    mul_monotonic(stop, last.minute, elapsed.bottom)
    curve.is_level_after_end(planned, whole(last.minute - shift))
  }
}
