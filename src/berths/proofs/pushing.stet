part of board

// Each ship on the earlier board still has a berth, which is the same one or a fair push from it.
internal spec fn Board.only_pushes(
  self,
  earlier: Board,
  scenario: Scenario,
  previous: Plan,
  push: PushLimit,
) -> Bool {
  every name: Text {
    if earlier.booking(name) is some(held) {
      @booking(name) is some(booking)
        and (booking == held or may_push(scenario, previous, push, name, held, booking))
    }
  }
}

spec fn may_push(
  scenario: Scenario,
  previous: Plan,
  push: PushLimit,
  name: Text,
  held: Booking,
  booking: Booking,
) -> Bool {
  scenario.vessels.get(name) is some(vessel)
    and previous.bookings.get(name) is some(was)
    and is_fair_push(vessel, was, push, held, booking)
}

// No ship is in the line twice, and each on the board is in it.
spec fn Board.is_lined_up(self, line: [Text]) -> Bool {
  has_no_repeats(line) and every name, _ in @placed { line.has(name) }
}

// Each move would be allowed if no other ship were there.
spec fn Board.allows_alone(self, scenario: Scenario, moves: Map<Text, Placed>) -> Bool {
  every name, ship in moves {
    not @fixed.has(name)
      and scenario.vessels.get(name) is some(vessel)
      and ship.footprint == Footprint(vessel, ship.booking)
      and could_have(scenario, vessel, @now, ship.booking)
  }
}

// After the moves, a ship that has moved clashes with none but those that are yet to be gone
// through.
spec fn Board.is_clear_after(self, moves: Map<Text, Placed>, waiting: [Text]) -> Bool {
  every name, ship in moves {
    every other: Text {
      if other != name and (moves.get(other) else @ship(other)) is some(there) {
        not there.footprint.overlaps(ship.footprint) or (@placed.has(other) and waiting.has(other))
      }
    }
  }
}

// Each move is a fair push, but for that of the ship whose turn it is.
spec fn Board.pushes_for(
  self,
  scenario: Scenario,
  previous: Plan,
  push: PushLimit,
  name: Text,
  moves: Map<Text, Placed>,
) -> Bool {
  every other, ship in moves {
    other == name
      or (@placed.get(other) is some(held)
        and may_push(scenario, previous, push, other, held.booking, ship.booking))
  }
}
