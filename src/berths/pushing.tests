// Examples of a delayed ship that keeps its turn by pushing back those behind it.

import ./changes { changes_between }
import ./delays { with_delays }
import ./planner { make_plan, replan }
import ./samples {
  at, cargo_of, clock, drafts_of, late, moves, overrun, quay_of, ship, small_port, stay, tide_of,
}

expect make_plan(small_port()).bookings
  == Map.of_pairs([stay("A", "02:00"), stay("B", "06:01"), stay("C", "10:02"), stay("D", "16:00")])

test "a late ship pushes those behind it, and only their limits matter" {
  var port = small_port()
  if each(false, true) {
    for name in ["A", "D"] { port.vessels[name].max_push = 0 }
  }

  expect moves(port, [late("A", clock("03:00"))], each(60, Int.max_value()))
    == [stay("A", "03:00"), stay("B", "07:01"), stay("C", "11:02")]
}

test "nobody is pushed if one ship would pass the smaller of its limits" {
  (own_limit, push) = each((59, 600), (600, 59))
  var port = small_port()
  port.vessels["C"].max_push = own_limit
  expect moves(port, [late("A", clock("03:00"))], push) == [stay("A", "20:01")]
}

test "nobody is pushed for a ship that can come as soon in free room" {
  previous = make_plan(small_port()).bookings.map((name, booking) => (name, booking))
  port = Scenario { ..small_port(), quay: quay_of([(0, 200, 10)]) }
  expect moves(port, [late("A", clock("03:00"))], 600, booked: previous)
    == [stay("A", "03:00", position: 110)]
}

test "a push has to save more minutes than it adds" {
  var port = small_port()
  port.vessels.retain((name, _) => name != "D")
  expect moves(port, [late("A", clock("06:00"))], 600)
    == [stay("A", "06:00"), stay("B", "10:01"), stay("C", "14:02")]
  expect moves(port, [late("A", clock("06:01"))], 600) == [stay("A", "14:03")]
}

test "a ship that's displaced by an overrun keeps its turn" {
  expect moves(small_port(), [overrun], 30, now: "03:00")
    == [stay("A", "02:00", 270), stay("B", "06:31"), stay("C", "10:32")]
  expect moves(small_port(), [overrun], 29, now: "03:00")
    == [stay("A", "02:00", 270), stay("B", "20:01")]
}

test "the changes show who was pushed, and how far" {
  previous = make_plan(small_port())
  plan = replan(with_delays(small_port(), [overrun]), previous, at(clock("03:00")), 30)
  expect changes_between(previous, previous) == []
  expect changes_between(previous, plan).map(change => "{change}") == [
    "A: 10.000 m, 2027-01-06T02:00:00Z to 2027-01-06T06:00:00Z -> 10.000 m, 2027-01-06T02:00:00Z to 2027-01-06T06:30:00Z",
    "B: 10.000 m, 2027-01-06T06:01:00Z to 2027-01-06T10:01:00Z -> 10.000 m, 2027-01-06T06:31:00Z to 2027-01-06T10:31:00Z (+30 min)",
    "C: 10.000 m, 2027-01-06T10:02:00Z to 2027-01-06T14:02:00Z -> 10.000 m, 2027-01-06T10:32:00Z to 2027-01-06T14:32:00Z (+30 min)",
  ]
}

test "two late ships each keep their turn, however long their own wait" {
  expect moves(small_port(), [late("A", clock("03:00")), late("C", clock("12:30"))], 60)
    == [stay("A", "03:00"), stay("B", "07:01"), stay("C", "12:30"), stay("D", "16:31")]
}

test "a pushed ship waits for the tide, if its limit allows" {
  var port = small_port()
  port.tide[16].height = -1
  port.vessels["C"].drafts = drafts_of([(0, 9.5), (1000, 9.5)])
  expect moves(port, [late("A", clock("03:00"))], 418)
    == [stay("A", "03:00"), stay("B", "07:01"), stay("C", "17:00"), stay("D", "21:01")]
  expect moves(port, [late("A", clock("03:00"))], 417) == [stay("A", "20:01")]
}

test "a push saves a ship from refusal, unless it takes another beyond the tide data" {
  port = Scenario { ..small_port(), tide: tide_of([(clock("00:00"), 0), (clock("20:00"), 0)]) }
  expect moves(port, [late("A", clock("03:00"))], 60)
    == [stay("A", "03:00"), stay("B", "07:01"), stay("C", "11:02")]

  (until, push) = each(("03:00", 0), ("04:00", 600))
  expect replan(
    with_delays(port, [late("A", clock(until))]),
    make_plan(port),
    at(clock("01:00")),
    push,
  )
    == Plan {
      bookings: Map.of_pairs([stay("B", "06:01"), stay("C", "10:02"), stay("D", "16:00")]),
      refused: Map.of_pairs([("A", :no_room)]),
    }
}

test "a pushed ship keeps a longer stay, and the delayed one stays for its work" {
  booked = [
    stay("A", "02:00", 300),
    stay("B", "07:01", 300),
    stay("C", "12:02"),
    stay("D", "18:00"),
  ]
  expect moves(small_port(), [late("A", clock("04:00"))], 60, booked: booked)
    == [stay("A", "04:00"), stay("B", "08:01", 300), stay("C", "13:02")]
}

test "two pushes in one replan count toward the same limit" {
  delays = [late("A", clock("06:30")), late("B", clock("07:00"))]
  expect moves(small_port(), delays, 270)
    == [stay("A", "06:30"), stay("B", "10:31"), stay("C", "14:32"), stay("D", "18:33")]
  expect moves(small_port(), delays, 269)
    == [stay("A", "06:30"), stay("C", "10:31"), stay("B", "20:01")]
}

test "nobody is pushed for a new ship, or one that was refused before" {
  var port = small_port(), previous = make_plan(port)
  port.vessels["E"] = ship("14:03")
  if each(false, true) { previous.refused["E"] = :no_room }
  changes = changes_between(previous, replan(port, previous, at(clock("01:00")), 600))
  expect changes.map(change => change.after) == [:booked(stay("E", "20:01").1)]
}

test "a ship that found no berth gets the room that a later push opens" {
  var port = small_port()
  port.tide = tide_of([(clock("00:00"), 0), (clock("21:01") + 240, 0)])
  port.tide[16].height = -1
  port.vessels["C"].drafts = drafts_of([(0, 9.5), (1000, 9.5)])
  others = make_plan(port).bookings.map((name, booking) => (name, booking))

  // E is taken first. Its booking is off the quay, and its work is too long for any gap.
  port.vessels["E"] = Vessel { ..ship("02:00"), cargo: cargo_of([(0, 0), (330, 1000)]) }
  expect moves(
    port,
    [late("A", clock("03:00"))],
    418,
    booked: others + [stay("E", "02:00", 330, 110)],
  )
    == [
      stay("A", "03:00"),
      stay("B", "07:01"),
      stay("E", "11:02", 330),
      stay("C", "17:00"),
      stay("D", "21:01"),
    ]
}
