// Lets a ship that lost its booking keep its turn, by pushing back the ships behind it.

part of board

// Places the ships in the order given, each in its old turn if that stands, and else in free room.
// It returns those that got neither, which aren't refused yet, since a later push may open room for
// them.
internal fn Board.keep_turns(
  edit self,
  scenario: Scenario,
  previous: Plan,
  queue: [Text],
  push: PushLimit,
) -> List<Text> {
  proved require @is_sound(scenario), every name in queue { previous.bookings.has(name) }
  proved require has_no_repeats(queue), every name in queue { not @has(name) }
  proved require every name: Text {
    if @has(name) { previous.bookings.has(name) }
  }

  claim @is_sound(scenario) and @only_pushes(old self, scenario, previous, push)
  claim if queue.is_empty() { identical(self, old self) and result.is_empty() }
  claim has_no_repeats(result)
  claim every name: Text { result.has(name) == (queue.has(name) and not @has(name)) }
  claim every name: Text {
    if @has(name) { previous.bookings.has(name) }
  }

  // Each ship is ahead of those that follow it here.
  line = previous.bookings.keys().sorted_by(name => previous.bookings[name].arrival.minute)
  for done, name in queue {
    invariant @is_sound(scenario) and @is_lined_up(line)
    invariant @only_pushes(old self, scenario, previous, push)
    invariant if queue.is_empty() { identical(self, old self) }
    invariant every other: Text {
      if @has(other) { (old self).has(other) or queue[..done].has(other) }
    }

    @keep_turn(scenario, previous, line, name, push)
  }

  queue.filter(name => not @has(name))
}

fn Board.keep_turn(
  edit self,
  scenario: Scenario,
  previous: Plan,
  line: [Text],
  name: Text,
  push: PushLimit,
) {
  proved require @is_sound(scenario), @is_lined_up(line), line.has(name), not @has(name)
  claim @is_sound(scenario) and @is_lined_up(line)
  claim @only_pushes(old self, scenario, previous, push)
  claim every other: Text {
    if @has(other) { (old self).has(other) or other == name }
  }

  vessel = scenario.vessels[name]
  in_free_room = find_berth(scenario, vessel, @taken(), @now)

  // Room away from its usual position is a last resort, so the turn isn't weighed against that.
  is_elsewhere = vessel.usual_position is some(usual) and in_free_room?.position != usual
  to_beat = if is_elsewhere { none } else { in_free_room }
  if @try_turn(scenario, previous, line, name, push, to_beat) is some(moves) {
    @move_all(scenario, moves)
  } else if in_free_room is some(booking) {
    @placed[name] = Placed(vessel, booking)
  }
}

fn Board.move_all(edit self, scenario: Scenario, moves: Map<Text, Placed>) {
  proved require @is_sound(scenario), @allows_alone(scenario, moves), @is_clear_after(moves, [])
  claim every name: Text { @ship(name) == (moves.get(name) else (old self).ship(name)) }
  claim @is_sound(scenario)

  for name, ship in moves {
    invariant every each: Text {
      @ship(each)
        == if moves.has(each) and not _rest.has(each) {
          moves.get(each)
        } else {
          (old self).ship(each)
        }
    }

    @placed[name] = ship
  }
}

// Returns where the ship and those that it pushes would go, or none if that doesn't stand.
fn Board.try_turn(
  self,
  scenario: Scenario,
  previous: Plan,
  line: [Text],
  name: Text,
  push: PushLimit,
  in_free_room: Booking?,
) -> Map<Text, Placed>? {
  proved require @is_sound(scenario), @is_lined_up(line), not @has(name)
  claim if result is some(moves) {
    @allows_alone(scenario, moves) and @is_clear_after(moves, [])
  }

  claim if result is some(moves) { @pushes_for(scenario, previous, push, name, moves) }

  turn = line.find(name) else panic("it had a booking")
  var ahead = @footprints_of(line[..turn])
  vessel = scenario.vessels[name]
  was = previous.bookings[name]
  booking = try find_time(scenario, vessel, ahead, Slot {
    position: was.position,
    stay: vessel.work_minutes(),
    earliest: max(@now, was.arrival.minute),
    latest: scenario.tide_end().minute,
  })

  var moves = Map.of_pairs([(name, Placed(vessel, booking))]), added_minutes = 0
  ahead.push(moves[name].footprint)
  for at in turn + 1..line.size {
    invariant @allows_alone(scenario, moves) and @is_clear_after(moves, line[at..])
    invariant @pushes_for(scenario, previous, push, name, moves)
    invariant every each, _ in moves { not line[at..].has(each) }
    invariant every each: Text {
      if (moves.get(each) else @ship(each)) is some(there) {
        ahead.has(there.footprint) or (@placed.has(each) and line[at..].has(each))
      }
    }

    other = line[at]
    var ship = @placed.get(other) else continue

    // It was clear of every ship before, so it can only clash with one that has moved.
    if moves.any((_, moved) => moved.footprint.overlaps(ship.footprint)) {
      its_vessel = scenario.vessels[other]
      later = try pushed(scenario, its_vessel, previous.bookings[other], ship.booking, ahead, push)
      added_minutes += later.arrival.minute - ship.booking.arrival.minute
      ship = Placed(its_vessel, later)
      moves[other] = ship

      // Further pushes could only add more, and they might run through the whole plan.
      if not is_worth_it(booking, in_free_room, added_minutes) { return none }
    }

    ahead.push(ship.footprint)
  }

  if is_worth_it(booking, in_free_room, added_minutes) { moves } else { none }
}

// The room that's taken by the ships that have arrived, and by any of these that hold a berth.
fn Board.footprints_of(self, names: [Text]) -> List<Footprint> {
  claim every name: Text {
    if @ship(name) is some(ship) and (@fixed.has(name) or names.has(name)) {
      result.has(ship.footprint)
    }
  }

  @taken_by_arrived() + names.filter_map(name => @placed.get(name)?.footprint)
}

// Puts back the booking that a ship holds. Its limit counts from the one in the old plan.
fn pushed(
  scenario: Scenario,
  vessel: Vessel,
  was: Booking,
  held: Booking,
  ahead: [Footprint],
  push: PushLimit,
) -> Booking? {
  proved require vessel.arrived is none
  claim if result is some(later) {
    is_fair_push(vessel, was, push, held, later) and is_open(scenario, vessel, ahead, 0, later)
  }

  limit = min(push, vessel.max_push else push)
  find_time(scenario, vessel, ahead, Slot {
    position: held.position,
    stay: held.departure.minute - held.arrival.minute,
    earliest: held.arrival.minute + 1,
    latest: was.arrival.minute + min(limit, scenario.tide_end().minute - was.arrival.minute),
  })
}

fn is_worth_it(in_turn: Booking, in_free_room: Booking?, added_minutes: Int) -> Bool {
  otherwise = in_free_room else return true
  added_minutes < otherwise.arrival.minute - in_turn.arrival.minute
}
