// Mends a plan after delays, one stage at a time.

part of planner

// Mends a plan for a scenario that has changed, as it does by `delays.with_delays`.
//
// A ship that has arrived stays where it is until its work is done. The other bookings stand if
// they're still safe, and then those that are too short are lengthened if there's room. Ships that
// lost theirs are placed next, then new ones, and last those that were refused before.
//
// So that a ship which lost its booking can keep its turn, those behind it may be put back by up to
// `push` minutes from their arrivals in the previous plan.
pub fn replan(scenario: Scenario, previous: Plan, now: Time, push: PushLimit) -> Plan
    fails UnsafeAlongside | ArrivalError {
  // The new plan is as sound as a fresh one.
  claim if succeeds { is_safe(scenario, result.bookings) }
  claim if succeeds { forgets_no_ship(scenario, result) }
  claim if succeeds { refuses_truly(scenario, result, now.minute) }

  // It leaves the past alone.
  claim if succeeds { keeps_arrived(scenario, previous, result.bookings, now) }
  claim if succeeds { respects_reports(scenario, previous, result.bookings) }
  claim if succeeds { holds_no_late_ship(scenario, previous, result.bookings) }
  claim if succeeds { invents_no_past(scenario, previous, result.bookings, now) }
  claim if succeeds {
    sends_none_into_a_ship(scenario, previous, result.bookings, now)
  }

  // It spares the bookings that no delay has touched.
  claim if succeeds { keeps_undisturbed(scenario, previous, result.bookings, now) }
  claim if succeeds
      and only_needs_lengthening(scenario, previous)
      and no_ship_is_new(scenario, previous) {
    only_lengthens(scenario, previous, result.bookings)
  }

  // It fails for a report that can't be true, and otherwise only if no plan at all could leave the
  // ships that have arrived where they are.
  claim (fails ArrivalError(_)) == not are_reports_possible(scenario, previous, now)
  claim every bookings: Map<Text, Booking> {
    if are_reports_possible(scenario, previous, now)
        and is_allowed(scenario, bookings)
        and keeps_arrived(scenario, previous, bookings, now) {
      succeeds
    }
  }

  check_reports(scenario, previous, now)
  arrived = arrived_ships(scenario, previous, now)
  findings = check_bookings(scenario, arrived)
  if not findings.is_empty() { fail UnsafeAlongside { findings } }

  var board = Board(scenario, arrived, now.minute)
  displaced = keep_bookings(edit board, scenario, previous, now)

  // Room is made for these before any new ship is placed, or it could take the room that's needed.
  var refused = Map<Text, Refusal>()
  spec kept = board
  queue = by_earliest_arrival(scenario, displaced)
  if push > 0 { board.keep_turns(scenario, previous, queue, push) }
  board.place_all(scenario, queue, edit refused)
  prove if displaced.is_empty() { refused.is_empty() }
  board.make_room(scenario, edit refused)

  unbooked = by_earliest_arrival(scenario, scenario.vessels.keys())
    .filter(name => not previous.bookings.has(name))
  added = unbooked.filter(name => not previous.refused.has(name))
  prove every name in added {
    scenario.vessels.has(name)
      and not previous.bookings.has(name)
      and not previous.refused.has(name)
  }

  prove if displaced.is_empty() { board.adds_to(kept) }
  if not added.is_empty() {
    prove scenario.vessels.has(added[0])
    board.place_all(scenario, added, edit refused)
    board.make_room(scenario, edit refused)
  }

  // No booking is moved for a ship that was already refused, or plans would change with no delay.
  board.place_all(scenario, unbooked, edit refused)
  prove if displaced.is_empty() and added.is_empty() { board.adds_to(kept) }
  checked(scenario, board, refused)
}
