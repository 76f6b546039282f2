// Lets a ship that lost its booking keep its turn, by pushing back the ships behind it.

part of board

// Places the ships in the order given, each in its old turn if that stands, and else in free room.
// It returns those that got neither, which aren't refused yet, since a later push may open room for
// them.
internal fn Board.place_all_with_pushing(
  edit self,
  scenario: Scenario,
  previous: Plan,
  queue: [Text],
  push: PushLimit,
) -> List<Text> {
  proved require @is_sound(scenario), every name in queue { previous.bookings.has(name) }
  proved require has_no_repeats(queue), every name in queue { not @has(name) }
  proved require every name: Text {
    if @has(name) { previous.bookings.has(name) }
  }

  claim @is_sound(scenario) and @only_pushes(old self, scenario, previous, push)
  claim if queue.is_empty() { identical(self, old self) and result.is_empty() }
  claim has_no_repeats(result)
  claim every name: Text { result.has(name) == (queue.has(name) and not @has(name)) }
  claim every name: Text {
    if @has(name) { previous.bookings.has(name) }
  }

  // Each ship is ahead of those that follow it here.
  line = previous.bookings.keys().sorted_by(name => previous.bookings[name].arrival.minute)
  for done, name in queue {
    invariant @is_sound(scenario) and @is_lined_up(line)
    invariant @only_pushes(old self, scenario, previous, push)
    invariant if queue.is_empty() { identical(self, old self) }
    invariant every other: Text {
      if @has(other) { (old self).has(other) or queue[..done].has(other) }
    }

    @place_with_pushing(scenario, previous, line, name, push)
  }

  queue.filter(name => not @has(name))
}

// Puts one ship in its old turn if that stands, and else in any free room.
fn Board.place_with_pushing(
  edit self,
  scenario: Scenario,
  previous: Plan,
  line: [Text],
  name: Text,
  push: PushLimit,
) {
  proved require @is_sound(scenario), @is_lined_up(line), line.has(name), not @has(name)
  claim @is_sound(scenario) and @is_lined_up(line)
  claim @only_pushes(old self, scenario, previous, push)
  claim every other: Text {
    if @has(other) { (old self).has(other) or other == name }
  }

  vessel = scenario.vessels[name]
  taken = @taken()

  // Its turn only has to beat its first choice of free room, and comes before its last resort.
  first_choice = find_first_choice(scenario, vessel, taken, @now)
  if @try_turn(scenario, previous, line, name, push, first_choice) is some(moves) {
    @move_all(scenario, moves)
    return
  }

  booking = first_choice else find_last_resort(scenario, vessel, taken, @now) else return
  @placed[name] = Placed(vessel, booking)
}

fn Board.move_all(edit self, scenario: Scenario, moves: Map<Text, Placed>) {
  proved require @is_sound(scenario), @allows_alone(scenario, moves), @is_clear_after(moves, [])
  claim every name: Text { @ship(name) == (moves.get(name) else (old self).ship(name)) }
  claim @is_sound(scenario)

  for name, ship in moves {
    invariant every each: Text {
      @ship(each)
        == if moves.has(each) and not _rest.has(each) {
          moves.get(each)
        } else {
          (old self).ship(each)
        }
    }

    @placed[name] = ship
  }
}

// Returns where the ship and those that it pushes would go. It's none if one of them finds no time
// within its limit, or the pushes aren't worth it.
fn Board.try_turn(
  self,
  scenario: Scenario,
  previous: Plan,
  line: [Text],
  name: Text,
  push: PushLimit,
  first_choice: Booking?,
) -> Map<Text, Placed>? {
  proved require @is_sound(scenario), @is_lined_up(line), not @has(name)
  claim if result is some(moves) {
    @allows_alone(scenario, moves) and @is_clear_after(moves, [])
  }

  claim if result is some(moves) { @pushes_for(scenario, previous, push, name, moves) }

  turn = line.find(name) else panic("it had a booking")
  var ahead = @taken_ahead(line[..turn])
  vessel = scenario.vessels[name]
  was = previous.bookings[name]
  booking = try find_time(scenario, vessel, ahead, Slot {
    position: was.position,
    stay: vessel.work_minutes(),
    earliest: max(@now, was.arrival.minute),
    latest: scenario.tide_end().minute,
  })

  var moves = Map.of_pairs([(name, Placed(vessel, booking))]), added_minutes = 0
  ahead.push(moves[name].footprint)
  for at in turn + 1..line.size {
    invariant @allows_alone(scenario, moves) and @is_clear_after(moves, line[at..])
    invariant @pushes_for(scenario, previous, push, name, moves)
    invariant every each, _ in moves { not line[at..].has(each) }
    invariant every each: Text {
      if (moves.get(each) else @ship(each)) is some(there) {
        ahead.has(there.footprint) or (@placed.has(each) and line[at..].has(each))
      }
    }

    other = line[at]
    var ship = @placed.get(other) else continue

    // It was clear of every ship before, so it can only clash with one that has moved.
    if moves.any((_, moved) => moved.footprint.overlaps(ship.footprint)) {
      its_vessel = scenario.vessels[other]
      later = try pushed(scenario, its_vessel, previous.bookings[other], ship.booking, ahead, push)
      added_minutes += later.arrival.minute - ship.booking.arrival.minute
      ship = Placed(its_vessel, later)
      moves[other] = ship

      // Further pushes could only add more, and they might run through the whole plan.
      if not is_worth_it(booking, first_choice, added_minutes) { return none }
    }

    ahead.push(ship.footprint)
  }

  if is_worth_it(booking, first_choice, added_minutes) { moves } else { none }
}

// The room that's taken ahead of a ship: by those that have arrived, and by any that hold a berth
// among `names`, which come before it in the line.
fn Board.taken_ahead(self, names: [Text]) -> List<Footprint> {
  claim every name: Text {
    if @ship(name) is some(ship) and (@fixed.has(name) or names.has(name)) {
      result.has(ship.footprint)
    }
  }

  @taken_by_arrived() + names.filter_map(name => @placed.get(name)?.footprint)
}

// Puts back the booking that a ship holds. Its limit counts from the one in the old plan.
fn pushed(
  scenario: Scenario,
  vessel: Vessel,
  was: Booking,
  held: Booking,
  ahead: [Footprint],
  push: PushLimit,
) -> Booking? {
  proved require vessel.arrived is none
  claim if result is some(later) {
    is_fair_push(vessel, was, push, held, later) and is_open(scenario, vessel, ahead, 0, later)
  }

  limit = min(push, vessel.max_push else push)
  find_time(scenario, vessel, ahead, Slot {
    position: held.position,
    stay: held.departure.minute - held.arrival.minute,
    earliest: held.arrival.minute + 1,
    latest: was.arrival.minute + min(limit, scenario.tide_end().minute - was.arrival.minute),
  })
}

// The pushes have to add fewer minutes than the ship gains over its first choice of free room. If
// that can't be had, any pushes are worth it.
fn is_worth_it(in_turn: Booking, first_choice: Booking?, added_minutes: Int) -> Bool {
  otherwise = first_choice else return true
  added_minutes < otherwise.arrival.minute - in_turn.arrival.minute
}
