// Lets a ship that found no room jump the queue: it takes the berth that it would have had if it
// went first, and the ships in its way are moved aside to any free room.

part of board

// Lets in as many of the refused ships as it can, and takes them out of `refused`.
fn Board.jump_queue(edit self, scenario: Scenario, edit refused: Map<Text, Refusal>) {
  proved require @is_settled(scenario, refused)
  claim @is_settled(scenario, refused)
  claim if (old refused).is_empty() { identical(self, old self) }
  claim @only_lets_in(refused, old self, old refused)

  // Moving ships for one may open a berth for another, so this goes on until a round changes
  // nothing.
  while @let_each_jump(scenario, edit refused) { @fill_opened_room(scenario, edit refused) }
}

// Gives each ship that lacked room one turn at jumping the queue, and returns whether any got in.
fn Board.let_each_jump(edit self, scenario: Scenario, edit refused: Map<Text, Refusal>) -> Bool {
  proved require @is_sound(scenario), @has_reasons(scenario, refused)
  claim @is_sound(scenario) and @has_reasons(scenario, refused)
  claim if result { not (old refused).is_empty() }
  claim if not result { identical(self, old self) and refused == old refused }
  claim @only_lets_in(refused, old self, old refused)

  var any_got_in = false
  for name, refusal in refused {
    invariant @is_sound(scenario) and @now == old @now
    invariant every other: Text {
      if (old self).has(other) {
        @has(other)
      } else if @has(other) {
        refused.has(other) and not _rest.has(other)
      }
    }

    if refusal == :no_room and @try_jumping(scenario, name) { any_got_in = true }
  }

  refused.retain((name, _) => not @has(name))
  any_got_in
}

// Gives any free room to the ships that lacked it, and moves nobody.
fn Board.fill_opened_room(edit self, scenario: Scenario, edit refused: Map<Text, Refusal>) {
  proved require @is_sound(scenario), @has_reasons(scenario, refused)
  claim @is_settled(scenario, refused)
  claim @only_lets_in(refused, old self, old refused)

  for name, refusal in refused {
    invariant @is_sound(scenario) and @now == old @now
    invariant every other: Text {
      if (old self).has(other) {
        @has(other)
      } else if @has(other) {
        refused.has(other) and not _rest.has(other)
      }
    }

    invariant every other, _ in refused {
      _rest.has(other) or @has(other) or @is_full_for(scenario, other)
    }

    if refusal == :no_room { _ = @place(scenario, name) }
  }

  refused.retain((name, _) => not @has(name))
}

// Chooses the berth that one ship would have if it went first, and tries to clear it. If that fails
// at its usual position, it gets the try that it would have with none.
fn Board.try_jumping(edit self, scenario: Scenario, name: Text) -> Bool {
  proved require not @has(name), @is_sound(scenario)
  claim @is_sound(scenario) and (result or identical(self, old self))

  // Nobody is moved for a ship that has a berth open to it.
  claim @adds_to(old self) or (old self).is_full_for(scenario, name)
  claim every other: Text {
    @has(other) == ((old self).has(other) or (result and other == name))
  }

  vessel = scenario.vessels[name]
  arrived = @taken_by_arrived()
  usual = find_usual_berth(scenario, vessel, arrived, @now)
  if usual is some(booking) and @move_aside_for(scenario, name, booking) { return true }
  earliest = find_earliest_berth(scenario, vessel, arrived, @now) else return false
  earliest != usual and @move_aside_for(scenario, name, earliest)
}

// Gives a ship this booking, and moves aside those in its way, provided that they can all go
// elsewhere. So nobody loses a berth by it, though some may wait longer.
fn Board.move_aside_for(edit self, scenario: Scenario, name: Text, booking: Booking) -> Bool {
  proved require not @has(name), @is_sound(scenario)
  proved require scenario.vessels.get(name) is some(vessel)
    and could_have(scenario, vessel, @now, booking)
    and every _, ship in @fixed { not ship.footprint.overlaps(Footprint(vessel, booking)) }
  claim @is_sound(scenario) and (result or identical(self, old self))
  claim @adds_to(old self) or (old self).is_full_for(scenario, name)
  claim every other: Text {
    @has(other) == ((old self).has(other) or (result and other == name))
  }

  var trial = Board { now: @now, fixed: @fixed }
  trial.placed[name] = Placed(scenario.vessels[name], booking)
  wanted = trial.placed[name].footprint

  var in_the_way = List<Text>()
  for other, ship in @placed {
    invariant trial.is_sound(scenario) and trial.now == @now and identical(trial.fixed, @fixed)
    invariant every each: Text {
      (trial.placed.has(each) or in_the_way.has(each))
        == (each == name or (@placed.has(each) and not _rest.has(each)))
    }

    invariant trial.placed[name].footprint == wanted
    invariant every each, kept in trial.placed { each == name or @placed.get(each) == kept }
    invariant every each in in_the_way { not trial.placed.has(each) and not _rest.has(each) }

    if ship.footprint.overlaps(wanted) {
      in_the_way.push(other)
    } else {
      trial.placed[other] = ship
    }
  }

  queue = by_earliest_arrival(scenario, in_the_way)
  for done, other in queue {
    invariant trial.is_sound(scenario) and trial.now == @now and identical(trial.fixed, @fixed)
    invariant every each: Text {
      (trial.placed.has(each) or queue[done..].has(each)) == (each == name or @placed.has(each))
    }

    if not trial.place(scenario, other) { return false }
  }

  // A move that was made for another ship may have opened a berth, and then nobody need move.
  if not @place(scenario, name) { self = trial }
  true
}
