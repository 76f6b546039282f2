// Mends a plan after delays, one stage at a time.

part of planner

// Mends a plan for a scenario that has changed, as it does by `delays.with_delays`.
//
// A ship that has arrived stays where it is until its work is done. The other bookings stand if
// they're still safe, and then those that are too short are lengthened if there's room. The ships
// that lost theirs, which are called displaced, are placed next. Then come new ones, and last those
// that were refused before.
//
// So that a displaced ship can keep its turn, those behind it may be put back by up to `push`
// minutes from their arrivals in the previous plan.
pub fn replan(scenario: Scenario, previous: Plan, now: Time, push: PushLimit) -> Plan
    fails UnsafeAlongside | ArrivalError {
  // The new plan is as sound as a fresh one.
  claim if succeeds { is_safe(scenario, result.bookings) }
  claim if succeeds { forgets_no_ship(scenario, result) }
  claim if succeeds { refuses_truly(scenario, result, now.minute) }

  // It leaves the past alone.
  claim if succeeds { keeps_arrived(scenario, previous, result.bookings, now) }
  claim if succeeds { respects_reports(scenario, previous, result.bookings) }
  claim if succeeds { holds_no_late_ship(scenario, previous, result.bookings) }
  claim if succeeds { invents_no_past(scenario, previous, result.bookings, now) }
  claim if succeeds {
    sends_none_into_a_ship(scenario, previous, result.bookings, now)
  }

  // It spares the bookings that no delay has touched.
  claim if succeeds { keeps_undisturbed(scenario, previous, result.bookings, now) }
  claim if succeeds
      and only_needs_lengthening(scenario, previous)
      and no_ship_is_new(scenario, previous) {
    only_lengthens(scenario, previous, result.bookings)
  }

  // It fails for a report that can't be true, and otherwise only if no plan at all could leave the
  // ships that have arrived where they are.
  claim (fails ArrivalError(_)) == not are_reports_possible(scenario, previous, now)
  claim every bookings: Map<Text, Booking> {
    if are_reports_possible(scenario, previous, now)
        and is_allowed(scenario, bookings)
        and keeps_arrived(scenario, previous, bookings, now) {
      succeeds
    }
  }

  check_reports(scenario, previous, now)
  arrived = arrived_ships(scenario, previous, now)
  findings = check_bookings(scenario, arrived)
  if not findings.is_empty() { fail UnsafeAlongside { findings } }

  var board = Board(scenario, arrived, now.minute), refused = Map<Text, Refusal>()
  not_kept = keep_safe_bookings(edit board, scenario, previous, now)
  displaced = lengthen_bookings(edit board, scenario, previous, not_kept)

  // This comes before any new ship is placed, or one could take the room that these need.
  rebook(edit board, scenario, previous, displaced, push, edit refused)
  board.serve(scenario, new_ships(scenario, previous), edit refused)

  // These only get free room. If bookings were moved for them, plans would change with no delay.
  board.place_all(scenario, refused_before(scenario, previous), edit refused)
  checked(scenario, board, refused)
}

// Finds new berths for the ships that lost their bookings, and refuses those that get none.
fn rebook(
  edit board: Board,
  scenario: Scenario,
  previous: Plan,
  displaced: [Text],
  push: PushLimit,
  edit refused: Map<Text, Refusal>,
) {
  proved require board.is_sound(scenario), refused.is_empty(), board.is_waiting(displaced, refused)
  proved require every name: Text {
    if board.has(name) or displaced.has(name) { previous.bookings.has(name) }
  }

  claim board.is_settled(scenario, refused)
  claim board.now == old board.now and identical(board.fixed, old board.fixed)
  claim if displaced.is_empty() { identical(board, old board) }
  claim every name: Text {
    if (old board).has(name) { board.has(name) }
  }

  claim every name in displaced { board.has(name) or refused.has(name) }
  claim every name: Text {
    if board.has(name) or refused.has(name) { previous.bookings.has(name) }
  }

  queue = by_earliest_arrival(scenario, displaced)
  unplaced = if push > 0 {
    board.place_all_with_pushing(scenario, previous, queue, push)
  } else {
    queue
  }

  board.serve(scenario, unplaced, edit refused)
}

// The ships that the old plan neither booked nor refused, in the order that they're served.
fn new_ships(scenario: Scenario, previous: Plan) -> List<Text> {
  claim has_no_repeats(result)
  claim if no_ship_is_new(scenario, previous) { result.is_empty() }

  by_earliest_arrival(scenario, scenario.vessels.keys())
    .filter(name => not previous.bookings.has(name) and not previous.refused.has(name))
}

// The ships that the old plan refused and didn't also book, in the order that they're served.
fn refused_before(scenario: Scenario, previous: Plan) -> List<Text> {
  claim has_no_repeats(result)

  by_earliest_arrival(scenario, scenario.vessels.keys())
    .filter(name => not previous.bookings.has(name) and previous.refused.has(name))
}
