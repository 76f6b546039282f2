// Examples of a booking that's too short for its ship's work.

import ./samples { clock, drafts_of, late, moves, overrun, small_port, stay, stop }
import ./scenario { Scenario }

fn two_ships() -> Scenario {
  var port = small_port()
  port.vessels.retain((name, _) => name == "A" or name == "B")
  port
}

test "a booking is lengthened only if it stays clear of one that's kept" {
  expect moves(two_ships(), [overrun], 0, booked: [stay("A", "10:00"), stay("B", "14:31")])
    == [stay("A", "10:00", 270)]
  expect moves(two_ships(), [overrun], 0, booked: [stay("A", "10:00"), stay("B", "14:30")])
    == [stay("A", "02:00", 270)]
}

test "a booking isn't lengthened into low water, or if the ship can't come by then" {
  var port = two_ships()
  booked = [stay("A", "10:00"), stay("B", "19:00")]
  expect moves(port, [overrun, late("A", clock("10:01"))], 0, booked: booked)
    == [stay("A", "10:01", 270)]

  port.tide[15].height = -1
  port.vessels["A"].drafts = drafts_of([(0, 9.5), (1000, 9.5)])
  expect moves(port, [overrun], 0, booked: booked) == [stay("A", "02:00", 270)]
}

test "of two longer stays that clash, the earlier stands, or in a tie the first listed" {
  delays = [overrun, stop("B", 60, 30)]
  expect moves(two_ships(), delays, 0, booked: [stay("A", "14:01"), stay("B", "10:00")])
    == [stay("A", "02:00", 270), stay("B", "10:00", 270)]
  expect moves(two_ships(), delays, 0, booked: [stay("B", "10:00"), stay("A", "10:00")])
    == [stay("A", "02:00", 270), stay("B", "10:00", 270)]
}

test "a booking is lengthened before any ship is placed, and may then be pushed" {
  delays = [late("A", clock("06:00")), stop("B", 60, 30)]
  booked = [stay("A", "02:00"), stay("B", "10:00")]
  expect moves(two_ships(), delays, 0, booked: booked)
    == [stay("B", "10:00", 270), stay("A", "14:31")]
  expect moves(two_ships(), delays, 1, booked: booked)
    == [stay("A", "06:00"), stay("B", "10:01", 270)]
}
