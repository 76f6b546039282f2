// Which of an old plan's bookings stand in a replan, either as they are or made longer.

part of planner

// Puts back each booking that's still safe as it is, the earliest first. It returns the other
// ships, in that order.
fn keep_safe_bookings(
  edit board: Board,
  scenario: Scenario,
  previous: Plan,
  now: Time,
) -> List<Text> {
  proved require board.is_sound(scenario), board.now == now.minute
  proved require every name: Text {
    is_listed_rightly(scenario, previous, now, name, board.booking(name))
  }

  claim board.is_sound(scenario) and board.adds_to(old board)
  claim board.now == old board.now and identical(board.fixed, old board.fixed)
  claim every name, _ in previous.bookings {
    board.has(name) or result.has(name) or not scenario.vessels.has(name)
  }

  claim every name, was in previous.bookings {
    if is_undisturbed(scenario, previous, now, name, was) { board.booking(name) == was }
  }

  claim every name: Text {
    if board.has(name) { previous.bookings.has(name) }
  }

  claim if only_needs_lengthening(scenario, previous) {
    awaits_lengthening(scenario, previous, board)
  }

  claim has_no_repeats(result)
  claim every name in result {
    previous.bookings.get(name) is some(was)
      and not is_undisturbed(scenario, previous, now, name, was)
  }

  var not_kept = List<Text>()
  booked = previous.bookings.entry_list().sorted_by(entry => entry.value.arrival.minute)
  for done, entry in booked {
    invariant board.is_sound(scenario) and board.adds_to(old board)
    invariant board.now == old board.now and identical(board.fixed, old board.fixed)
    invariant has_no_repeats(not_kept)
    invariant every name in not_kept {
      every later in booked[done..] { later.key != name }
    }

    invariant every name in not_kept {
      previous.bookings.get(name) is some(was)
        and not is_undisturbed(scenario, previous, now, name, was)
    }

    invariant every seen in booked[..done] {
      board.has(seen.key) or not_kept.has(seen.key) or not scenario.vessels.has(seen.key)
    }

    invariant every seen in booked[..done] {
      if is_undisturbed(scenario, previous, now, seen.key, seen.value) {
        board.booking(seen.key) == seen.value
      }
    }

    invariant every name: Text {
      if not (old board).has(name) and board.booking(name) is some(kept) {
        previous.bookings.get(name) == kept
          and every later in booked[done..] { kept.arrival.minute <= later.value.arrival.minute }
      }
    }

    (name, booking) = (entry.key, entry.value)
    proof undisturbed_booking_stands(scenario, previous, now, old board, board, name, booking)
    if board.has(name) or not scenario.vessels.has(name) { continue }
    if not board.keep(scenario, name, booking) { not_kept.push(name) }
  }

  proof only_short_bookings_are_left(scenario, previous, now, old board, board)
  not_kept
}

// Gives each of these ships its old position and arrival until its work is done, if its booking
// was too short and there's room for that. It returns the others, which have lost their bookings.
fn lengthen_bookings(
  edit board: Board,
  scenario: Scenario,
  previous: Plan,
  names: [Text],
) -> List<Text> {
  proved require board.is_sound(scenario), every name in names { previous.bookings.has(name) }
  claim board.is_sound(scenario) and board.adds_to(old board)
  claim board.now == old board.now and identical(board.fixed, old board.fixed)
  claim every name: Text {
    if board.has(name) { (old board).has(name) or names.has(name) }
  }

  claim if has_no_repeats(names) { has_no_repeats(result) }
  claim every name: Text {
    result.has(name) == (names.has(name) and not board.has(name))
  }

  claim if awaits_lengthening(scenario, previous, old board) {
    awaits_lengthening(scenario, previous, board) and result.is_empty()
  }

  for done, name in names {
    invariant board.is_sound(scenario) and board.adds_to(old board)
    invariant board.now == old board.now and identical(board.fixed, old board.fixed)
    invariant every other: Text {
      if board.has(other) { (old board).has(other) or names.has(other) }
    }

    invariant if awaits_lengthening(scenario, previous, old board) {
      awaits_lengthening(scenario, previous, board)
        and every seen in names[..done] { board.has(seen) }
    }

    was = previous.bookings[name]
    proof is_too_short_if_left(scenario, previous, board, name)
    minute = Minutes.of(was.arrival.minute + scenario.vessels[name].work_minutes()) else continue
    if board.has(name) or minute <= was.departure.minute { continue }
    longer = Booking { ..was, departure: Time { minute } }
    proof longer_booking_stands(scenario, previous, board, name, longer)
    _ = board.keep(scenario, name, longer)
  }

  names.filter(name => not board.has(name))
}
