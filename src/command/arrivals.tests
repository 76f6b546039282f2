// Ships that are reported to have tied up, or are taken to have.

import berths { Delay, Plan, Scenario }
import json
import server/scenarios { CommandResult, run_command, write_file }
import ../berths/samples {
  arrived, clock, drafts_of, late, plain_bookings, plan_of, port_with, quay_of, stay, stop,
}
import ./tool {
  around_aurora, goliath_refused, no_plan_because, port_file, rejected, replan_at, run_with, stays,
  with_first_plan, with_plain_plan, with_port, with_tool,
}

test "an arrival is read as README.md shows it" {
  expect json.decode<Delay>(
    `{"type": "arrived", "vessel": "Aurora", "time": "2027-01-06T03:00:00Z"}`
  ) == arrived("Aurora", clock("03:00"))
}

test "an arrival is refused for an unknown ship, at two times, or in a scenario" with scenarios {
  with_first_plan(() => {
    command = each("plan port", "check port plan", "replan port plan --now 2027-01-06T06:00:00Z")
    expect run_with([arrived("Aurore", clock("03:00"))], command)
      == rejected("news: Aurore isn't in the scenario")
    expect run_with([arrived("Aurora", clock("03:00")), arrived("Aurora", clock("03:10"))], command)
      == rejected("news: Aurora can't have arrived at two different times")

    write_file(
      "port",
      port_file.replace(`"length": 190`, `"arrived": "2027-01-06T03:00:00Z", "length": 190`),
    )
    expect run_command(command) == rejected("port: vessels.Aurora.arrived: belongs in the delays")
  })
}

test "check reports a ship that tied up at another time than it's booked for" with scenarios {
  lateness = late("Aurora", clock("04:00"))
  with_first_plan(() => {
    expect run_with([lateness, arrived("Aurora", clock("03:00"))], "check port plan")
      == CommandResult {
        exit_code: 1,
        stdout: "Aurora tied up at 2027-01-06T03:00:00Z, and isn't booked to arrive then\n",
      }

    expect run_with([lateness, arrived("Aurora", clock("02:46"))], "check port plan")
      == CommandResult { stdout: "The plan is safe: 4 booked, 1 refused.\n" }
  })
}

test "plan says to use replan if a ship has tied up" with scenarios {
  with_tool(() => {
    expect run_with([arrived("Aurora", clock("03:00"))], "plan port") == rejected(
      "Aurora has tied up, but has no booking to say where: use `replan`, with the plan that booked it"
    )
  })
}

test "replan keeps a ship where it tied up, however late it was said to be" with scenarios {
  (lateness, arrival) = (late("Aurora", clock("04:00")), arrived("Aurora", clock("03:00")))
  orders: List<List<Delay>> = [
    [lateness, arrival],
    [arrival, lateness],
    [arrival, lateness, arrival],
  ]
  with_first_plan(() => {
    delays = orders[each(0..3)]
    mended = replan_at("06:00", delays)
    expect stays(mended) == around_aurora
    expect mended.exit_code == 1 and mended.stderr == goliath_refused

    write_file("plan", mended.stdout)
    expect replan_at("07:00", delays) == mended
    expect run_with(delays, "check port plan")
      == CommandResult { stdout: "The plan is safe: 4 booked, 1 refused.\n" }
  })
}

test "a late ship that was booked for tomorrow is brought back once it has tied up" with scenarios {
  (lateness, arrival) = (late("Aurora", clock("03:00")), arrived("Aurora", clock("03:00")))
  with_first_plan(() => {
    put_off = replan_at("06:00", [lateness])
    expect stays(put_off).has("Aurora 160 07T03:36 07T12:36")

    write_file("plan", put_off.stdout)
    expect stays(replan_at("06:00", [lateness, arrival])) == around_aurora
  })
}

test "a stoppage counts from when the ship tied up" with scenarios {
  stoppage = stop("Aurora", 120, 30)
  with_first_plan(() => {
    expect stays(replan_at("06:00", [arrived("Aurora", clock("03:00")), stoppage])) == [
      "Bittern 10 06T01:00 06T08:00",
      "Aurora 160 06T03:00 06T12:30",
      "Corvus 160 06T12:31 06T22:31",
      "Dunlin 355 06T12:31 06T18:31",
    ]
  })
}

test "a ship may tie up early, but replan prints no plan if it isn't safe" with scenarios {
  with_first_plan(() => {
    expect stays(replan_at("02:15", [arrived("Bittern", clock("00:30"))])) == [
      "Bittern 10 06T00:30 06T07:30",
      "Aurora 160 06T02:46 06T11:46",
      "Corvus 160 06T11:47 06T21:47",
      "Dunlin 355 06T11:47 06T17:47",
    ]

    aground = replan_at("02:15", [arrived("Aurora", clock("02:00"))])
    expect aground.exit_code == 4 and aground.stdout == ""
    expect aground.stderr.contains("Aurora first lacks water at 2027-01-06T08:05:00Z")
  })
}

test "replan refuses an arrival that's after now, or that has no booking" with scenarios {
  with_first_plan(() => {
    expect replan_at("06:00", [arrived("Aurora", clock("06:01"))])
      == rejected("Aurora can't have tied up at 2027-01-06T06:01:00Z, which is after now")
    expect replan_at("06:00", [arrived("Goliath", clock("05:00"))])
      == rejected("Goliath has tied up, but has no booking to say where")
  })
}

test "spare time absorbs a late arrival, and an early ship stays as long as booked" with scenarios {
  var port = port_with([], ["A"])
  port.tide[11].height = -2
  port.vessels["A"].drafts = drafts_of([(0, 9), (1000, 9)])
  (time, expected) = each(("02:30", "A 10 06T02:30 06T10:00"), ("01:00", "A 10 06T01:00 06T09:00"))
  with_port(port, [stay("A", "02:00", 480)], () => {
    mended = replan_at("03:00", [arrived("A", clock(time))])
    expect mended.exit_code == 0
    expect stays(mended) == [expected]
  })
}

test "a ship that ties up late holds up the next only if its work needs it" with scenarios {
  port = Scenario { ..port_with([], ["A", "B"]), quay: quay_of([(0, 100, 10)]) }
  with_port(port, [stay("A", "02:00", 300), stay("B", "07:01")], () => {
    expect stays(replan_at("04:00", [arrived("A", clock("02:30"))]))
      == ["A 10 06T02:30 06T07:00", "B 10 06T07:01 06T11:01"]
    expect stays(replan_at("04:00", [arrived("A", clock("03:30"))]))
      == ["A 10 06T03:30 06T07:30", "B 10 06T07:31 06T11:31"]
  })
}

test "ships that have left block a replan once their tide is dropped, until they're taken out"
    with scenarios {
  var port = port_with([])
  port.tide = copy port.tide[6..]
  with_port(port, plain_bookings(), () => {
    expect replan_at("07:00", []) == no_plan_because([
      "A stays at a time that the tide data doesn't cover",
      "B stays at a time that the tide data doesn't cover",
    ])

    write_file("port", json.encode(Scenario { ..port_with([], ["C"]), tide: port.tide }))
    mended = replan_at("07:00", [])
    expect mended.exit_code == 0
    expect json.decode<Plan>(mended.stdout) == plan_of([stay("C", "06:01")])
  })
}

test "a ship that's only taken to have arrived can block a replan, until it's reported late"
    with scenarios {
  stoppage = stop("A", 60, 60)
  with_plain_plan(() => {
    expect replan_at("06:10", [stoppage]) == no_plan_because(["C overlaps A, clearances included"])

    mended = replan_at("06:10", [stoppage, late("C", clock("06:10"))])
    expect mended.exit_code == 0
    expect stays(mended)
      == ["A 10 06T02:00 06T07:00", "B 110 06T02:00 06T06:00", "C 110 06T06:10 06T10:10"]
  })
}

test "a ship that never came has to be taken out of both the scenario and the plan" with scenarios {
  others = plan_of(plain_bookings()[1..])
  with_port(port_with([], ["B", "C"]), plain_bookings(), () => {
    expect replan_at("03:00", []) == no_plan_because(["A isn't in the scenario"])

    write_file("plan", json.encode(others))
    mended = replan_at("03:00", [])
    expect mended.exit_code == 0 and json.decode<Plan>(mended.stdout) == others
  })
}
