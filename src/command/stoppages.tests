// The order of stoppages, and how they lengthen a stay.

import server/scenarios { write_file }
import ../berths/samples { cargo_of, drafts_of, plain_bookings, port_with, ship, stay, stop }
import ./tool { rejected, replan_at, run_with, stays, with_plain_plan, with_port }

const out_of_order = "news: A has a stoppage that starts before the end of one listed earlier"

test "stoppages in the wrong order are refused, and so can't hide a grounding" with scenarios {
  var port = port_with([], [])
  port.tide[4].height = -2.4
  port.vessels["A"] = ship("00:00")
  port.vessels["A"].cargo = cargo_of([(0, 1000), (240, 0)])
  port.vessels["A"].drafts = drafts_of([(0, 5), (1000, 9)])
  (first, second) = (stop("A", 60, 120), stop("A", 200, 120))
  with_port(port, [stay("A", "00:00", 480)], () => {
    checked = run_with([first, second], "check port plan")
    expect checked.exit_code == 1
    expect checked.stdout.starts_with("A first lacks water at 2027-01-06T03:45:00Z")

    command = each("check port plan", "plan port", "replan port plan --now 2027-01-06T03:30:00Z")
    expect run_with([second, first], command) == rejected(out_of_order)
  })
}

test "a stoppage that's listed twice is refused, and so can't hide a grounding" with scenarios {
  var port = port_with([], [])
  port.tide[5].height = -1
  port.vessels["A"] = ship("00:00")
  port.vessels["A"].drafts = drafts_of([(0, 5), (1000, 9)])
  stoppage = stop("A", 60, 60)
  with_port(port, [stay("A", "00:00", 480)], () => {
    expect run_with([stoppage], "check port plan").exit_code == 1
    expect run_with([stoppage, stoppage], "check port plan") == rejected(out_of_order)
  })
}

test "a stoppage may start as the last one ends, and one of 0 minutes is ignored" with scenarios {
  (first, second) = (stop("A", 60, 60), stop("A", 120, 30))
  with_port(port_with([]), plain_bookings(), () => {
    mended = replan_at("01:00", [first, second])
    expect mended.exit_code == 0
    expect stays(mended)
      == ["B 110 06T02:00 06T06:00", "C 10 06T06:01 06T10:01", "A 110 06T06:01 06T11:31"]
    expect replan_at("01:00", [first, second, stop("A", 10, 0)]) == mended

    too_soon = stop("A", 119, 30)
    expect replan_at("01:00", [first, too_soon]) == rejected(out_of_order)
    expect replan_at("01:00", [first, stop("B", 0, 5), too_soon]) == rejected(out_of_order)
  })
}

test "a ship with a minute more of work just leaves a minute later" with scenarios {
  command = "replan port plan --now 2027-01-06T03:00:00Z" + each("", " --push 60")
  with_port(port_with([], ["A"]), [stay("A", "20:00", position: 110)], () => {
    mended = run_with([stop("A", 100, 1)], command)
    expect mended.exit_code == 0
    expect stays(mended) == ["A 110 06T20:00 07T00:01"]
  })
}

test "correcting a stoppage shortens the stay only in a replan from the older plan" with scenarios {
  with_plain_plan(() => {
    mistyped = replan_at("03:00", [stop("A", 60, 600)])
    expect stays(mistyped)
      == ["A 10 06T02:00 06T16:00", "B 110 06T02:00 06T06:00", "C 110 06T06:01 06T10:01"]
    expect stays(replan_at("03:00", [stop("A", 60, 60)]))
      == ["A 10 06T02:00 06T07:00", "B 110 06T02:00 06T06:00", "C 110 06T06:01 06T10:01"]

    write_file("plan", mistyped.stdout)
    expect replan_at("03:00", [stop("A", 60, 60)]) == mistyped
  })
}
