// Plans all of a scenario's ships: first come, first served, each as early as it can be. A ship
// only jumps the queue if it would otherwise be refused.

import ./allowed { is_allowed, is_allowed_alone }
import ./board { Board, by_earliest_arrival, settled_board_is_a_true_plan }
import ./checker { Finding, check_bookings, check_plan }
import ./curve
import ./past {
  are_reports_possible, has_arrived, holds_no_late_ship, invents_no_past, is_undisturbed,
  keeps_arrived, lengthened, only_needs_lengthening, respects_reports, sends_none_into_a_ship,
  stays_on,
}
import ./plan { Booking, Plan, Refusal }
import ./refusals { refuses_truly }
import ./safety { is_safe }
import ./scenario { Scenario }
import ./units { Minutes, PushLimit, Time }

part proofs/planner

// A ship is said to have tied up, but there's no telling where, or that time hasn't come.
pub type ArrivalError = no_booking(Text) | after_now(Text, Time)

pub ArrivalError is Shown {
  fn text(self) -> Text {
    match self {
      :no_booking(name) => "{name} has tied up, but has no booking to say where"
      :after_now(name, time) => "{name} can't have tied up at {time}, which is after now"
    }
  }
}

// A ship that has tied up can't be given a fresh berth, so a scenario with one needs `replan`.
pub fn make_plan(scenario: Scenario) -> Plan fails ArrivalError {
  claim succeeds == every _, vessel in scenario.vessels { vessel.arrived is none }
  claim if succeeds { is_safe(scenario, result.bookings) }
  claim if succeeds {
    every name, _ in scenario.vessels { result.bookings.has(name) != result.refused.has(name) }
  }

  claim if succeeds { refuses_truly(scenario, result, 0) }

  for name, vessel in scenario.vessels {
    if vessel.arrived is not none { fail ArrivalError.no_booking(name) }
  }

  var board = Board(scenario, Map(), 0), refused = Map<Text, Refusal>()
  board.place_all(scenario, by_earliest_arrival(scenario, scenario.vessels.keys()), edit refused)
  board.make_room(scenario, edit refused)
  checked(scenario, board, refused)
}

// Ships that have already arrived aren't safe, so no plan can be. That's for a person to resolve.
pub data UnsafeAlongside { findings: List<Finding> }

// Mends a plan for a scenario that has changed, as it does by `delays.with_delays`.
//
// A ship that has arrived stays where it is until its work is done. The other bookings stand if
// they're still safe, and then those that are too short are lengthened if there's room. Ships that
// lost theirs are placed next, then new ones, and last those that were refused before.
//
// So that a ship which lost its booking can keep its turn, those behind it may be put back by up to
// `push` minutes from their arrivals in the previous plan.
pub fn replan(scenario: Scenario, previous: Plan, now: Time, push: PushLimit) -> Plan
    fails UnsafeAlongside | ArrivalError {
  claim if succeeds { is_safe(scenario, result.bookings) }
  claim if succeeds {
    every name, _ in scenario.vessels { result.bookings.has(name) != result.refused.has(name) }
  }

  claim if succeeds { refuses_truly(scenario, result, now.minute) }
  claim if succeeds { keeps_arrived(scenario, previous, result.bookings, now) }
  claim if succeeds { respects_reports(scenario, previous, result.bookings) }
  claim if succeeds { holds_no_late_ship(scenario, previous, result.bookings) }
  claim if succeeds { invents_no_past(scenario, previous, result.bookings, now) }
  claim if succeeds {
    sends_none_into_a_ship(scenario, previous, result.bookings, now)
  }

  claim if succeeds {
    every name, was in previous.bookings {
      if is_undisturbed(scenario, previous, now, name, was) { result.bookings.has(name) }
    }
  }

  // If the old bookings are all still allowed, and no ship is new, none of them changes.
  claim if succeeds
      and is_allowed(scenario, previous.bookings)
      and every name, _ in scenario.vessels {
        previous.bookings.has(name) or previous.refused.has(name)
      } {
    every name, was in previous.bookings { result.bookings.get(name) == was }
  }

  // Nor is a ship moved or called in at another time, if each can finish its work where it's
  // booked.
  claim if succeeds
      and only_needs_lengthening(scenario, previous)
      and every name, _ in scenario.vessels {
        previous.bookings.has(name) or previous.refused.has(name)
      } {
    every name, was in previous.bookings {
      result.bookings.get(name) == lengthened(scenario, name, was)
    }
  }

  claim (fails ArrivalError(_)) == not are_reports_possible(scenario, previous, now)

  // Otherwise it only gives up if no plan at all could leave those ships where they are.
  claim every bookings: Map<Text, Booking> {
    if are_reports_possible(scenario, previous, now)
        and is_allowed(scenario, bookings)
        and keeps_arrived(scenario, previous, bookings, now) {
      succeeds
    }
  }

  check_reports(scenario, previous, now)
  arrived = arrived_ships(scenario, previous, now)
  findings = check_bookings(scenario, arrived)
  if not findings.is_empty() { fail UnsafeAlongside { findings } }

  var board = Board(scenario, arrived, now.minute)
  displaced = keep_bookings(edit board, scenario, previous, now)

  proof allowed_bookings_are_undisturbed(scenario, previous, now)

  // Room is made for these before any new ship is placed, or it could take the room that's needed.
  var refused = Map<Text, Refusal>()
  spec kept = board
  prove if is_allowed(scenario, previous.bookings) { displaced.is_empty() }
  queue = by_earliest_arrival(scenario, displaced)
  if push > 0 { board.keep_turns(scenario, previous, queue, push) }
  board.place_all(scenario, queue, edit refused)
  prove if displaced.is_empty() { refused.is_empty() }
  board.make_room(scenario, edit refused)

  unbooked = by_earliest_arrival(scenario, scenario.vessels.keys())
    .filter(name => not previous.bookings.has(name))
  added = unbooked.filter(name => not previous.refused.has(name))
  prove every name in added {
    scenario.vessels.has(name)
      and not previous.bookings.has(name)
      and not previous.refused.has(name)
  }

  prove if displaced.is_empty() { board.adds_to(kept) }
  if not added.is_empty() {
    prove scenario.vessels.has(added[0])
    board.place_all(scenario, added, edit refused)
    board.make_room(scenario, edit refused)
  }

  // No booking is moved for a ship that was already refused, or plans would change with no delay.
  board.place_all(scenario, unbooked, edit refused)
  prove if displaced.is_empty() and added.is_empty() { board.adds_to(kept) }
  checked(scenario, board, refused)
}

// Puts back each booking that's still safe, the earliest first, and then those that only need to be
// longer. It returns the other ships.
fn keep_bookings(edit board: Board, scenario: Scenario, previous: Plan, now: Time) -> List<Text> {
  proved require board.is_sound(scenario), board.now == now.minute
  proved require every name: Text {
    is_listed_rightly(scenario, previous, now, name, board.booking(name))
  }

  claim board.is_sound(scenario) and board.adds_to(old board)
  claim board.now == old board.now and identical(board.fixed, old board.fixed)
  claim every name, _ in previous.bookings {
    board.has(name) or result.has(name) or not scenario.vessels.has(name)
  }

  claim every name, was in previous.bookings {
    if is_undisturbed(scenario, previous, now, name, was) { board.booking(name) == was }
  }

  claim every name: Text {
    if board.has(name) { previous.bookings.has(name) }
  }

  claim if only_needs_lengthening(scenario, previous) {
    result.is_empty() and every name, was in previous.bookings {
      board.has(name) and board.booking(name) == lengthened(scenario, name, was)
    }
  }

  claim every name in result {
    previous.bookings.get(name) is some(was)
      and not is_undisturbed(scenario, previous, now, name, was)
  }

  var displaced = List<Text>()
  booked = previous.bookings.entry_list().sorted_by(entry => entry.value.arrival.minute)
  for done, entry in booked {
    invariant board.is_sound(scenario) and board.adds_to(old board)
    invariant board.now == old board.now and identical(board.fixed, old board.fixed)
    invariant every name in displaced {
      previous.bookings.get(name) is some(was)
        and not is_undisturbed(scenario, previous, now, name, was)
    }

    invariant every seen in booked[..done] {
      board.has(seen.key) or displaced.has(seen.key) or not scenario.vessels.has(seen.key)
    }

    invariant every seen in booked[..done] {
      if is_undisturbed(scenario, previous, now, seen.key, seen.value) {
        board.booking(seen.key) == seen.value
      }
    }

    invariant every name: Text {
      if not (old board).has(name) and board.booking(name) is some(kept) {
        previous.bookings.get(name) == kept
          and every later in booked[done..] { kept.arrival.minute <= later.value.arrival.minute }
      }
    }

    (name, booking) = (entry.key, entry.value)
    proof undisturbed_booking_stands(scenario, previous, now, old board, board, name, booking)
    if board.has(name) or not scenario.vessels.has(name) { continue }
    if not board.keep(scenario, name, booking) { displaced.push(name) }
  }

  proof only_short_bookings_are_left(scenario, previous, now, old board, board)
  lengthen_bookings(edit board, scenario, previous, displaced)
  displaced.filter(name => not board.has(name))
}

// Gives each of these ships its old position and arrival until its work is done, if its booking
// was too short and there's room for that.
fn lengthen_bookings(edit board: Board, scenario: Scenario, previous: Plan, names: [Text]) {
  proved require board.is_sound(scenario), every name in names { previous.bookings.has(name) }
  claim board.is_sound(scenario) and board.adds_to(old board)
  claim board.now == old board.now and identical(board.fixed, old board.fixed)
  claim every name: Text {
    if board.has(name) { (old board).has(name) or names.has(name) }
  }

  claim if awaits_lengthening(scenario, previous, old board) {
    awaits_lengthening(scenario, previous, board) and every name in names { board.has(name) }
  }

  for done, name in names {
    invariant board.is_sound(scenario) and board.adds_to(old board)
    invariant board.now == old board.now and identical(board.fixed, old board.fixed)
    invariant every other: Text {
      if board.has(other) { (old board).has(other) or names.has(other) }
    }

    invariant if awaits_lengthening(scenario, previous, old board) {
      awaits_lengthening(scenario, previous, board)
        and every seen in names[..done] { board.has(seen) }
    }

    was = previous.bookings[name]
    proof is_too_short_if_left(scenario, previous, board, name)
    minute = Minutes.of(was.arrival.minute + scenario.vessels[name].work_minutes()) else continue
    if board.has(name) or minute <= was.departure.minute { continue }
    longer = Booking { ..was, departure: Time { minute } }
    proof longer_booking_stands(scenario, previous, board, name, longer)
    _ = board.keep(scenario, name, longer)
  }
}

fn check_reports(scenario: Scenario, previous: Plan, now: Time) fails ArrivalError {
  claim succeeds == are_reports_possible(scenario, previous, now)

  for name, vessel in scenario.vessels {
    time = vessel.arrived else continue
    if time.minute > now.minute { fail :after_now(name, time) }
    if not previous.bookings.has(name) { fail :no_booking(name) }
  }
}

// With no report of when it tied up, a ship is taken to have come as it was booked to, unless the
// scenario now says that it couldn't.
fn arrived_ships(scenario: Scenario, previous: Plan, now: Time) -> Map<Text, Booking> {
  claim if succeeds {
    every name: Text {
      is_listed_rightly(scenario, previous, now, name, result.get(name))
    }
  }

  claim every bookings: Map<Text, Booking> {
    if keeps_arrived(scenario, previous, bookings, now) { succeeds }
  }

  var arrived = Map<Text, Booking>()
  for name, booking in previous.bookings {
    vessel = scenario.vessels.get(name) else {
      // If it's still there, the checker has to report it, since nothing says what room it takes.
      if booking.arrival.minute <= now.minute <= booking.departure.minute {
        arrived[name] = booking
      }

      continue
    }

    was_due = vessel.earliest_arrival.minute <= booking.arrival.minute <= now.minute
    if vessel.arrived is none and not was_due { continue }
    arrival = vessel.arrived else booking.arrival
    minutes_early = max(booking.arrival.minute - arrival.minute, 0)
    due_out = booking.departure.minute - minutes_early
    departure = Minutes.of(max(due_out, arrival.minute + vessel.work_minutes()))
      else fail UnsafeAlongside { findings: [Finding { vessel: name, problem: :beyond_tide_data }] }
    arrived[name] = Booking { ..booking, arrival, departure: Time { minute: departure } }
  }

  arrived
}

// The plans' safety is claimed by way of the checker, which is proved to find nothing here.
fn checked(scenario: Scenario, board: Board, refused: Map<Text, Refusal>) -> Plan {
  proved require board.is_settled(scenario, refused)
  proved require every name, _ in scenario.vessels { board.has(name) or refused.has(name) }
  claim is_safe(scenario, result.bookings)
  claim every name, _ in scenario.vessels { result.bookings.has(name) != result.refused.has(name) }
  claim refuses_truly(scenario, result, board.now)
  claim every name: Text { result.bookings.get(name) == board.booking(name) }

  plan = Plan { bookings: board.bookings(), refused }
  proof settled_board_is_a_true_plan(scenario, board, plan)
  findings = check_plan(scenario, plan)

  // So the panic below can't happen.
  prove findings.is_empty()
  if not findings.is_empty() { panic("the planner made a plan that's wrong") }
  plan
}
