part of board

internal spec fn Board.booking(self, name: Text) -> Booking? { @ship(name)?.booking }

spec fn Board.ship(self, name: Text) -> Placed? { @fixed.get(name) else @placed.get(name) }

// Each booking on the board is allowed, no two overlap, and each ship that has tied up is fixed.
internal spec fn Board.is_sound(self, scenario: Scenario) -> Bool {
  (every name, vessel in scenario.vessels { vessel.arrived is none or @fixed.has(name) })
    and every name: Text {
      if @ship(name) is some(ship) {
        scenario.vessels.get(name) is some(vessel)
          and ship.footprint == Footprint(vessel, ship.booking)
          and is_allowed_alone(scenario, vessel, ship.booking)
          and every other_name: Text {
            if other_name != name and @ship(other_name) is some(other) {
              not other.footprint.overlaps(ship.footprint)
            }
          }
      }
    }
}

// No ship that was on the earlier board has moved.
internal spec fn Board.adds_to(self, earlier: Board) -> Bool {
  every name: Text {
    if earlier.ship(name) is some(ship) { @ship(name) == ship }
  }
}

internal spec fn Board.has_room_for(
  self,
  scenario: Scenario,
  name: Text,
  booking: Booking,
) -> Bool {
  scenario.vessels.get(name) is some(vessel)
    and could_have(scenario, vessel, @now, booking)
    and every other: Text {
      if @booking(other) is some(held) and scenario.vessels.get(other) is some(other_vessel) {
        safety.are_apart(vessel, booking, other_vessel, held)
      }
    }
}

spec fn Board.blocks(self, footprint: Footprint) -> Bool {
  any name: Text {
    @ship(name) is some(ship) and ship.footprint.overlaps(footprint)
  }
}

spec fn Board.is_full_for(self, scenario: Scenario, name: Text) -> Bool {
  opaque
  scenario.vessels.get(name) is some(vessel) and every booking: Booking {
    if could_have(scenario, vessel, @now, booking) { @blocks(Footprint(vessel, booking)) }
  }
}

// The ship isn't on the board, and its reason is true. If that's a lack of room, there may be some
// by now.
spec fn Board.has_reason(self, scenario: Scenario, name: Text, refusal: Refusal) -> Bool {
  not @has(name)
    and scenario.vessels.get(name) is some(vessel)
    and is_true_reason(scenario, vessel, @now, refusal)
    and (refusal == :no_room or never_fits(scenario, vessel, @now))
}

spec fn Board.has_reasons(self, scenario: Scenario, refused: Map<Text, Refusal>) -> Bool {
  every name, refusal in refused { @has_reason(scenario, name, refusal) }
}

// The same ships are booked or refused as before, and each that had a berth still has one.
spec fn Board.only_lets_in(
  self,
  refused: Map<Text, Refusal>,
  earlier: Board,
  refused_earlier: Map<Text, Refusal>,
) -> Bool {
  every name: Text {
    (@has(name) or refused.has(name)) == (earlier.has(name) or refused_earlier.has(name))
      and if earlier.has(name) { @has(name) }
  }
}

spec fn never_fits(scenario: Scenario, vessel: Vessel, now: Minutes) -> Bool {
  opaque
  every booking: Booking { not could_have(scenario, vessel, now, booking) }
}

// The board is sound, and each of these refusals is true of it.
internal spec fn Board.is_settled(self, scenario: Scenario, refused: Map<Text, Refusal>) -> Bool {
  @is_sound(scenario) and every name, refusal in refused {
    @has_reason(scenario, name, refusal) and @is_full_for(scenario, name)
  }
}

internal spec fn has_no_repeats(names: [Text]) -> Bool {
  opaque
  every j in 0..names.size {
    every i in 0..j { names[i] != names[j] }
  }
}

// Each of these ships is named once, and is yet to be either placed or refused.
internal spec fn Board.is_waiting(self, queue: [Text], refused: Map<Text, Refusal>) -> Bool {
  has_no_repeats(queue) and every name in queue { not @has(name) and not refused.has(name) }
}

proof fn stays_full(scenario: Scenario, earlier: Board, later: Board) {
  require later.adds_to(earlier), later.now == earlier.now
  claim every name: Text {
    if earlier.is_full_for(scenario, name) { later.is_full_for(scenario, name) }
  }
}

internal proof fn settled_board_is_a_true_plan(scenario: Scenario, board: Board, plan: Plan) {
  require board.is_settled(scenario, plan.refused)
  require every name: Text { plan.bookings.get(name) == board.booking(name) }
  claim is_allowed(scenario, plan.bookings)
  claim refuses_truly(scenario, plan, board.now)

  prove every name, _ in plan.refused {
    refusals.has_no_berth(scenario, scenario.vessels[name], plan.bookings, board.now)
  } by {
    spec vessel = scenario.vessels[name]
    prove every booking: Booking {
      if could_have(scenario, vessel, board.now, booking) {
        board.blocks(Footprint(vessel, booking))
      }
    }

    prove every booking: Booking {
      every other_name, other in plan.bookings {
        safety.are_apart(vessel, booking, scenario.vessels[other_name], other)
          == not Footprint(scenario.vessels[other_name], other).overlaps(Footprint(vessel, booking))
      }
    } by {
      safety.apart_unless_overlapping(vessel, booking, scenario.vessels[other_name], other)
    }
  }
}
