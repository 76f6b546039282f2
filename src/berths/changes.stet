// What differs between two plans.

import ./plan { Booking, Plan, Refusal }

// What a plan says of one ship.
pub type Outcome = booked(Booking) | refused(Refusal) | absent

pub Outcome is Shown {
  fn text(self) -> Text {
    match self {
      :booked(booking) => "{booking.position} m, {booking.arrival} to {booking.departure}"
      :refused(refusal) => "refused ({refusal.name})"
      :absent => "absent"
    }
  }
}

pub data Change { vessel: Text, before: Outcome, after: Outcome }

// It's negative if the ship comes sooner, and none unless both plans book it.
pub fn Change.minutes_later(self) -> Int? {
  (:booked(before), :booked(after)) = (@before, @after) else return none
  after.arrival.minute - before.arrival.minute
}

pub Change is Shown {
  fn text(self) -> Text {
    shift = match @minutes_later() {
      some(minutes) if minutes > 0 => " (+{minutes} min)"
      some(minutes) if minutes < 0 => " ({minutes} min)"
      else => ""
    }

    "{@vessel}: {@before} -> {@after}{shift}"
  }
}

// One of the plans both books and refuses this ship.
pub type BookedAndRefused = in_old_plan(Text) | in_new_plan(Text)

pub BookedAndRefused is Shown {
  fn text(self) -> Text {
    match self {
      :in_old_plan(name) => "{name} is both booked and refused in the old plan"
      :in_new_plan(name) => "{name} is both booked and refused in the new plan"
    }
  }
}

// Returns each ship whose booking or refusal differs, in order of name by character code.
pub fn changes_between(before: Plan, after: Plan) -> List<Change> fails BookedAndRefused {
  claim succeeds == (is_unambiguous(before) and is_unambiguous(after))
  claim if succeeds {
    every name: Text {
      (any change in result { change.vessel == name })
        == (before.bookings.get(name) != after.bookings.get(name)
          or before.refused.get(name) != after.refused.get(name))
    }
  }

  claim if succeeds {
    every change in result {
      says(before, change.vessel, change.before) and says(after, change.vessel, change.after)
    }
  }

  claim if succeeds {
    every i in 1..result.size { result[i - 1].vessel < result[i].vessel }
  }

  if booked_and_refused(before) is some(name) { fail :in_old_plan(name) }
  if booked_and_refused(after) is some(name) { fail :in_new_plan(name) }

  names_in(before, after)
    .map(name => Change {
      vessel: name,
      before: outcome(before, name),
      after: outcome(after, name),
    })
    .filter(change => change.before != change.after)
}

spec fn is_unambiguous(plan: Plan) -> Bool {
  every name, _ in plan.refused { not plan.bookings.has(name) }
}

spec fn says(plan: Plan, name: Text, said: Outcome) -> Bool {
  match said {
    :booked(booking) => plan.bookings.get(name) == booking
    :refused(refusal) => plan.refused.get(name) == refusal
    :absent => not plan.bookings.has(name) and not plan.refused.has(name)
  }
}

fn booked_and_refused(plan: Plan) -> Text? {
  plan.refused.keys().first_where(name => plan.bookings.has(name))
}

fn names_in(before: Plan, after: Plan) -> List<Text> {
  claim every name: Text {
    result.has(name) or (says(before, name, :absent) and says(after, name, :absent))
  }

  claim every j in 0..result.size {
    every i in 0..j { result[i] < result[j] }
  }

  booked = before.bookings.keys() + after.bookings.keys()
  Set.of(booked + before.refused.keys() + after.refused.keys()).keys().sorted()
}

fn outcome(plan: Plan, name: Text) -> Outcome {
  if plan.bookings.get(name) is some(booking) { return :booked(booking) }
  if plan.refused.get(name) is some(refusal) { :refused(refusal) } else { :absent }
}
