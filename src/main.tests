// These tests run the real main on a simulated machine.
import berths { Booking, Refusal, Tide }
import random
import server/scenarios { CommandResult, run_command, write_file }
import ./berths/model
import ./berths/samples {
  arrived, cargo_of, clock, crowded_port, drafts_of, late, plain_bookings, plan_of, port_with,
  quay_of, ship, stay, stop,
}

const port_file: Str = embed "../examples/scenario.json"
const handmade_file: Str = embed "../examples/handmade.json"
const delays_file: Str = embed "../examples/delays.json"

fn with_tool(scene: fn()) {
  files = [
    ("port", port_file.bytes),
    ("handmade", handmade_file.bytes),
    ("delays", delays_file.bytes),
  ]
  scenarios.run(main, autostart: false, files: files, scene)
}

fn rejected(message: Str) -> CommandResult {
  CommandResult { exit_code: 2, stderr: "berth: {message}\n" }
}

test "check lists what's wrong with a handmade plan" with scenarios {
  findings = """
    Aurora first lacks water at 2027-01-06T07:24:00Z: it needs a depth of 10.513 m, and has 10.500 m
    Dunlin overlaps Aurora, clearances included
    Dunlin overlaps Bittern, clearances included
    Dunlin overlaps Corvus, clearances included

    """
  with_tool(() => {
    expect run_command("check port handmade") == CommandResult { exit_code: 1, stdout: findings }
  })
}

test "a file that can't be used is named, with the place of the mistake" with scenarios {
  with_tool(() => {
    expect run_command("check x handmade") == rejected("x: no such file or folder")

    write_file("twice", handmade_file.replace("Corvus", "Aurora"))
    expect run_command("check port twice") == rejected("twice: bookings.Aurora: appears twice")

    write_file("backward", handmade_file.replace("T10:00", "T01:00"))
    expect run_command("check port backward")
      == rejected("backward: bookings.Aurora: must depart after it arrives")
  })
}

const goliath_refused = "berth: Goliath is refused: from when it can come until the tide data ends, no place keeps it afloat, even on an empty quay\n"

test "plan prints a plan that check accepts, and says why a ship is refused" with scenarios {
  with_tool(() => {
    planned = run_command("plan port")
    expect planned.exit_code == 1 and planned.stderr == goliath_refused
    expect json.decode<Plan>(planned.stdout).bookings.keys()
      == ["Bittern", "Aurora", "Corvus", "Dunlin"]

    write_file("plan", planned.stdout)
    expect run_command("check port plan")
      == CommandResult { stdout: "The plan is safe: 4 booked, 1 refused.\n" }
  })
}

test "plan exits with 0 if every ship has a berth" with scenarios {
  with_tool(() => {
    write_file("lighter", port_file.replace("90000", "9000"))
    planned = run_command("plan lighter")
    expect planned.exit_code == 0 and planned.stderr == ""
  })
}

test "check shows what delays do to a plan" with scenarios {
  findings = """
    Aurora leaves 90 minutes before its cargo work is done
    Dunlin can't arrive before 2027-01-06T15:00:00Z

    """
  with_tool(() => {
    write_file("plan", run_command("plan port").stdout)
    expect run_command("check port plan --delays delays")
      == CommandResult { exit_code: 1, stdout: findings }

    write_file("typo", delays_file.replace("Dunlin", "Dunlim"))
    expect run_command("check port plan --delays typo")
      == rejected("typo: Dunlim isn't in the scenario")
  })
}

test "an option that's given twice is refused, so no file of delays is dropped" with scenarios {
  with_tool(() => {
    write_file("plan", run_command("plan port").stdout)
    write_file("later", "[]")
    command = each("plan port", "check port plan", "replan port plan --now 2027-01-06T06:00:00Z")
    twice = rejected("--delays was given twice (see --help)")
    expect run_command("{command} --delays delays --delays later") == twice
    expect run_command("--delays delays {command} --delays later") == twice
    expect run_command("replan port plan --now 2027-01-06T06:00:00Z --now 2027-01-06T00:00:00Z")
      == rejected("--now was given twice (see --help)")
  })
}

test "replan prints a plan that's safe with the delays" with scenarios {
  with_tool(() => {
    write_file("plan", run_command("plan port").stdout)
    mended = run_command("replan port plan --delays delays --now 2027-01-06T06:00:00Z")
    expect mended.exit_code == 1 and mended.stderr == goliath_refused
    expect json.decode<Plan>(mended.stdout).bookings
        .map((name, booking) => "{name} {booking.arrival}")
      == [
        "Bittern 2027-01-06T01:00:00Z",
        "Aurora 2027-01-06T02:46:00Z",
        "Corvus 2027-01-06T13:17:00Z",
        "Dunlin 2027-01-06T15:00:00Z",
      ]

    write_file("mended", mended.stdout)
    expect run_command("check port mended --delays delays").exit_code == 0
  })
}

test "a ship that has missed its last tide isn't told that no tide would ever do" with scenarios {
  with_tool(() => {
    write_file("plan", run_command("plan port").stdout)
    write_file("late", `[{"type": "late", "vessel": "Aurora", "until": "2027-01-07T12:00:00Z"}]`)
    mended = run_command("replan port plan --delays late --now 2027-01-06T01:00:00Z")
    expect mended.stderr.lines()[0]
      == "berth: Aurora is refused: from when it can come until the tide data ends, no place keeps it afloat, even on an empty quay"
  })
}

test "replan prints no plan if a ship alongside isn't safe" with scenarios {
  stderr = """
    berth: no plan is safe, because of ships that have already arrived
    berth: Aurora first lacks water at 2027-01-06T07:24:00Z: it needs a depth of 10.513 m, and has 10.500 m

    """
  with_tool(() => {
    expect run_command("replan port handmade --now 2027-01-06T02:00:00Z")
      == CommandResult { exit_code: 4, stderr }
  })
}

fn gap_in(file: Str, from: Str, to: Str) -> CommandResult {
  rejected(
    "{file}: tide: must have predictions at most 60 minutes apart, but has none between {from} and {to}"
  )
}

test "no command gives an answer if predictions are missing from the tide data" with scenarios {
  missing = List.filled_by(9, i => `{"time": "2027-01-06T` + (4 + i).zero_pad(2))
  lines = port_file.lines().filter(line => not missing.any(start => line.contains(start)))
  with_tool(() => {
    write_file("plan", run_command("plan port").stdout)
    write_file("gap", lines.join("\n"))
    command = each("plan gap", "check gap plan", "replan gap plan --now 2027-01-06T06:00:00Z")
    expect run_command(command) == gap_in("gap", "2027-01-06T03:00:00Z", "2027-01-06T13:00:00Z")
  })
}

// Each booking as "name position arrival departure", with its times from the day of the month on.
fn stays(printed: CommandResult) -> List<Text> {
  json.decode<Plan>(printed.stdout).bookings.map((name, stay) => {
    "{name} {stay.position} {stay.arrival} {stay.departure}"
      .replace(".000", "")
      .replace("2027-01-", "")
      .replace(":00Z", "")
  })
}

test "predictions may be 60 minutes apart, but not 61, even where no ship stays" with scenarios {
  with_tool(() => {
    expect stays(run_command("plan port")) == [
      "Bittern 10 06T01:00 06T08:00",
      "Aurora 160 06T02:46 06T11:46",
      "Corvus 160 06T11:47 06T21:47",
      "Dunlin 355 06T11:47 06T17:47",
    ]

    write_file("gap", port_file.replace("2027-01-08T00:00", "2027-01-08T00:01"))
    expect run_command("plan gap") == gap_in("gap", "2027-01-07T23:00:00Z", "2027-01-08T00:01:00Z")
  })
}

test "the library makes no tide of predictions with a gap" {
  tide = [0, 60, 121].map(minute => Prediction { time: Time { minute }, height: 0 })
  expect Tide.of(copy tide[..2]) is not none
  expect Tide.of(tide) is none
}

type Step = Int where 1 <= it <= 70

test "tide data is refused just if it has a gap, and the first is named" (
  first: Step,
  rest: List<Step>,
) with scenarios {
  var times: List<Time> = [Time { minute: 0 }], expected: CommandResult? = none
  for step in [first] + rest {
    from = times[times.size - 1]
    to = Time { minute: from.minute + step }
    if step > 60 and expected is none { expected = gap_in("drawn", "{from}", "{to}") }
    times.push(to)
  }

  tide = times.map(time => `{"height": 0, "time": ` + json.encode(time) + `}`).join(", ")
  port = `{"quay": [{"from": 0, "to": 1, "depth": 1}], "margin": 0, "vessels": {}, "tide": [TIDE]}`.replace(
    "TIDE",
    tide,
  )
  expect (json.try_decode<Scenario>(port) is none) == (expected is not none)
  with_tool(() => {
    write_file("drawn", port)
    planned = run_command("plan drawn")
    if expected is some(refusal) {
      expect planned == refusal
    } else {
      expect planned.exit_code == 0
    }
  })
}

fn run_with(delays: [Delay], command: Str) -> CommandResult {
  write_file("news", json.encode(delays))
  run_command("{command} --delays news")
}

fn with_first_plan(scene: fn()) {
  with_tool(() => {
    write_file("plan", run_command("plan port").stdout)
    scene()
  })
}

test "an arrival is read as README.md shows it" {
  expect json.decode<Delay>(
    `{"type": "arrived", "vessel": "Aurora", "time": "2027-01-06T03:00:00Z"}`
  ) == arrived("Aurora", clock("03:00"))
}

test "an arrival is refused for an unknown ship, at two times, or in a scenario" with scenarios {
  with_first_plan(() => {
    command = each("plan port", "check port plan", "replan port plan --now 2027-01-06T06:00:00Z")
    expect run_with([arrived("Aurore", clock("03:00"))], command)
      == rejected("news: Aurore isn't in the scenario")
    expect run_with([arrived("Aurora", clock("03:00")), arrived("Aurora", clock("03:10"))], command)
      == rejected("news: Aurora can't have arrived at two different times")

    write_file(
      "port",
      port_file.replace(`"length": 190`, `"arrived": "2027-01-06T03:00:00Z", "length": 190`),
    )
    expect run_command(command) == rejected("port: vessels.Aurora.arrived: belongs in the delays")
  })
}

test "check reports a ship that tied up at another time than it's booked for" with scenarios {
  lateness = late("Aurora", clock("04:00"))
  with_first_plan(() => {
    expect run_with([lateness, arrived("Aurora", clock("03:00"))], "check port plan")
      == CommandResult {
        exit_code: 1,
        stdout: "Aurora tied up at 2027-01-06T03:00:00Z, and isn't booked to arrive then\n",
      }

    expect run_with([lateness, arrived("Aurora", clock("02:46"))], "check port plan")
      == CommandResult { stdout: "The plan is safe: 4 booked, 1 refused.\n" }
  })
}

test "plan says to use replan if a ship has tied up" with scenarios {
  with_tool(() => {
    expect run_with([arrived("Aurora", clock("03:00"))], "plan port") == rejected(
      "Aurora has tied up, but has no booking to say where: use `replan`, with the plan that booked it"
    )
  })
}

fn replan_at(time: Str, delays: [Delay]) -> CommandResult {
  run_with(delays, "replan port plan --now 2027-01-06T{time}:00Z")
}

const around_aurora: List<Text> = [
  "Bittern 10 06T01:00 06T08:00",
  "Aurora 160 06T03:00 06T12:00",
  "Corvus 160 06T12:01 06T22:01",
  "Dunlin 355 06T12:01 06T18:01",
]

test "replan keeps a ship where it tied up, however late it was said to be" with scenarios {
  (lateness, arrival) = (late("Aurora", clock("04:00")), arrived("Aurora", clock("03:00")))
  orders: List<List<Delay>> = [
    [lateness, arrival],
    [arrival, lateness],
    [arrival, lateness, arrival],
  ]
  with_first_plan(() => {
    delays = orders[each(0..3)]
    mended = replan_at("06:00", delays)
    expect stays(mended) == around_aurora
    expect mended.exit_code == 1 and mended.stderr == goliath_refused

    write_file("plan", mended.stdout)
    expect replan_at("07:00", delays) == mended
    expect run_with(delays, "check port plan")
      == CommandResult { stdout: "The plan is safe: 4 booked, 1 refused.\n" }
  })
}

test "a late ship that was booked for tomorrow is brought back once it has tied up" with scenarios {
  (lateness, arrival) = (late("Aurora", clock("03:00")), arrived("Aurora", clock("03:00")))
  with_first_plan(() => {
    put_off = replan_at("06:00", [lateness])
    expect stays(put_off).has("Aurora 160 07T03:36 07T12:36")

    write_file("plan", put_off.stdout)
    expect stays(replan_at("06:00", [lateness, arrival])) == around_aurora
  })
}

test "a stoppage counts from when the ship tied up" with scenarios {
  stoppage = stop("Aurora", 120, 30)
  with_first_plan(() => {
    expect stays(replan_at("06:00", [arrived("Aurora", clock("03:00")), stoppage])) == [
      "Bittern 10 06T01:00 06T08:00",
      "Aurora 160 06T03:00 06T12:30",
      "Corvus 160 06T12:31 06T22:31",
      "Dunlin 355 06T12:31 06T18:31",
    ]
  })
}

test "a ship may tie up early, but replan prints no plan if it isn't safe" with scenarios {
  with_first_plan(() => {
    expect stays(replan_at("02:15", [arrived("Bittern", clock("00:30"))])) == [
      "Bittern 10 06T00:30 06T07:30",
      "Aurora 160 06T02:46 06T11:46",
      "Corvus 160 06T11:47 06T21:47",
      "Dunlin 355 06T11:47 06T17:47",
    ]

    aground = replan_at("02:15", [arrived("Aurora", clock("02:00"))])
    expect aground.exit_code == 4 and aground.stdout == ""
    expect aground.stderr.contains("Aurora first lacks water at 2027-01-06T08:05:00Z")
  })
}

test "replan refuses an arrival that's after now, or that has no booking" with scenarios {
  with_first_plan(() => {
    expect replan_at("06:00", [arrived("Aurora", clock("06:01"))])
      == rejected("Aurora can't have tied up at 2027-01-06T06:01:00Z, which is after now")
    expect replan_at("06:00", [arrived("Goliath", clock("05:00"))])
      == rejected("Goliath has tied up, but has no booking to say where")
  })
}

fn pushing(option: Str) -> CommandResult {
  run_with(
    [late("Aurora", clock("03:00"))],
    "replan port plan --now 2027-01-06T02:00:00Z {option}".trim(),
  )
}

const aurora_put_off: List<Text> = [
  "Bittern 10 06T01:00 06T08:00",
  "Corvus 160 06T11:47 06T21:47",
  "Dunlin 355 06T11:47 06T17:47",
  "Aurora 160 07T03:36 07T12:36",
]

test "a late ship keeps its turn if --push is enough, and replanning again changes nothing"
    with scenarios {
  option = each("--push 14", "--push 9223372036854775807")
  with_first_plan(() => {
    mended = pushing(option)
    expect stays(mended) == around_aurora
    expect mended.exit_code == 1 and mended.stderr == goliath_refused

    write_file("plan", mended.stdout)
    expect pushing(option) == mended
  })
}

test "only the late ship moves if --push is too small, or isn't given" with scenarios {
  with_first_plan(() => {
    expect stays(pushing(each("--push 13", "--push 0", ""))) == aurora_put_off
  })
}

fn limit_corvus(max_push: Str) {
  write_file("port", port_file.replace(`"Corvus": {`, `"Corvus": {"max_push": ` + max_push + ","))
}

test "a vessel's max_push limits a replan, and changes no plan or check" with scenarios {
  with_first_plan(() => {
    (planned, checked) = (run_command("plan port"), run_command("check port handmade"))
    limit_corvus("14")
    expect stays(pushing("--push 600")) == around_aurora

    limit_corvus(each("0", "13"))
    expect stays(pushing("--push 600")) == aurora_put_off
    expect run_command("plan port") == planned and run_command("check port handmade") == checked
  })
}

test "a limit on pushing has to be whole minutes, 0 or more" with scenarios {
  limit = each("-1", "1.5")
  with_first_plan(() => {
    by_option = pushing("--push {limit}")
    expect by_option.exit_code == 2 and by_option.stderr.starts_with("berth: --push")

    limit_corvus(limit)
    by_file = pushing("--push 14")
    expect by_file.exit_code == 2
      and by_file.stderr.starts_with("berth: port: vessels.Corvus.max_push")
  })
}

fn give_bittern(usual_position: Str) {
  field = `"usual_position": ` + usual_position
  write_file("port", port_file.replace(`"Bittern": {`, `"Bittern": {` + field + ","))
}

test "a usual position is written like a booking's, and changes no check" with scenarios {
  with_first_plan(() => {
    checked = run_command("check port handmade")
    give_bittern(each("10.001", `"10.001"`))
    expect stays(run_command("plan port")).has("Bittern 10.001 06T01:00 06T08:00")
    expect run_command("check port plan").exit_code == 0
    expect run_command("check port handmade") == checked
  })
}

test "a usual position of null is none, and any other value is bad input" with scenarios {
  with_tool(() => {
    planned = run_command("plan port")
    give_bittern("null")
    expect run_command("plan port") == planned

    give_bittern(each("-1", "10.0001", `"north"`, "1000000.001", "true"))
    refused = run_command("plan port")
    expect refused.exit_code == 2 and refused.stdout == ""
    expect refused.stderr.starts_with("berth: port: vessels.Bittern.usual_position")
  })
}

test "any plan reads back as it was printed" (plan: Plan) {
  expect json.decode_strict<Plan>(json.pretty(json.encode(plan))) == plan
}

test "changes prints a line for each ship that differs, or says that none does" with scenarios {
  stdout = """
    E: absent -> refused (too_long)
    F: refused (no_room) -> refused (too_deep)

    """
  with_tool(() => {
    write_file("old", `{"bookings": {}, "refused": {"F": "no_room"}}`)
    write_file("new", `{"bookings": {}, "refused": {"F": "too_deep", "E": "too_long"}}`)
    expect run_command("changes old new") == CommandResult { exit_code: 1, stdout }
    expect run_command("changes handmade handmade") == CommandResult { stdout: "No changes.\n" }
  })
}

test "a ship's name can't add a line to the changes" with scenarios {
  with_tool(() => {
    write_file("old", `{"bookings": {}, "refused": {"E\nF": "no_room"}}`)
    write_file("new", `{"bookings": {}}`)
    expect run_command("changes old new").stdout == "E\u{FFFD}F: refused (no_room) -> absent\n"
  })
}

test "changes refuses a bad file, a ship that's booked and refused, and delays" with scenarios {
  with_first_plan(() => {
    expect run_command("changes x plan") == rejected("x: no such file or folder")
    write_file("backward", handmade_file.replace("T10:00", "T01:00"))
    expect run_command("changes plan backward")
      == rejected("backward: bookings.Aurora: must depart after it arrives")

    write_file("both", run_command("plan port").stdout.replace("Goliath", "Aurora"))
    expect run_command("changes both plan")
      == rejected("Aurora is both booked and refused in the old plan")
    expect run_command("changes plan both")
      == rejected("Aurora is both booked and refused in the new plan")

    command = each("changes plan plan --delays delays", "--delays delays changes plan plan")
    expect run_command(command) == rejected("`changes` doesn't take --delays")
  })
}

fn with_port(port: Scenario, bookings: [(Text, Booking)], scene: fn()) {
  with_tool(() => {
    write_file("port", json.encode(port))
    write_file("plan", json.encode(plan_of(bookings)))
    scene()
  })
}

const out_of_order = "news: A has a stoppage that starts before the end of one listed earlier"

test "stoppages in the wrong order are refused, and so can't hide a grounding" with scenarios {
  var port = port_with([], [])
  port.tide[4].height = -2.4
  port.vessels["A"] = ship("00:00")
  port.vessels["A"].cargo = cargo_of([(0, 1000), (240, 0)])
  port.vessels["A"].drafts = drafts_of([(0, 5), (1000, 9)])
  (first, second) = (stop("A", 60, 120), stop("A", 200, 120))
  with_port(port, [stay("A", "00:00", 480)], () => {
    checked = run_with([first, second], "check port plan")
    expect checked.exit_code == 1
    expect checked.stdout.starts_with("A first lacks water at 2027-01-06T03:45:00Z")

    command = each("check port plan", "plan port", "replan port plan --now 2027-01-06T03:30:00Z")
    expect run_with([second, first], command) == rejected(out_of_order)
  })
}

test "a stoppage that's listed twice is refused, and so can't hide a grounding" with scenarios {
  var port = port_with([], [])
  port.tide[5].height = -1
  port.vessels["A"] = ship("00:00")
  port.vessels["A"].drafts = drafts_of([(0, 5), (1000, 9)])
  stoppage = stop("A", 60, 60)
  with_port(port, [stay("A", "00:00", 480)], () => {
    expect run_with([stoppage], "check port plan").exit_code == 1
    expect run_with([stoppage, stoppage], "check port plan") == rejected(out_of_order)
  })
}

test "a stoppage may start as the last one ends, and one of 0 minutes is ignored" with scenarios {
  (first, second) = (stop("A", 60, 60), stop("A", 120, 30))
  with_port(port_with([]), plain_bookings(), () => {
    mended = replan_at("01:00", [first, second])
    expect mended.exit_code == 0
    expect stays(mended)
      == ["B 110 06T02:00 06T06:00", "C 10 06T06:01 06T10:01", "A 110 06T06:01 06T11:31"]
    expect replan_at("01:00", [first, second, stop("A", 10, 0)]) == mended

    too_soon = stop("A", 119, 30)
    expect replan_at("01:00", [first, too_soon]) == rejected(out_of_order)
    expect replan_at("01:00", [first, stop("B", 0, 5), too_soon]) == rejected(out_of_order)
  })
}

test "spare time absorbs a late arrival, and an early ship stays as long as booked" with scenarios {
  var port = port_with([], ["A"])
  port.tide[11].height = -2
  port.vessels["A"].drafts = drafts_of([(0, 9), (1000, 9)])
  (time, expected) = each(("02:30", "A 10 06T02:30 06T10:00"), ("01:00", "A 10 06T01:00 06T09:00"))
  with_port(port, [stay("A", "02:00", 480)], () => {
    mended = replan_at("03:00", [arrived("A", clock(time))])
    expect mended.exit_code == 0
    expect stays(mended) == [expected]
  })
}

test "a ship that ties up late holds up the next only if its work needs it" with scenarios {
  port = Scenario { ..port_with([], ["A", "B"]), quay: quay_of([(0, 100, 10)]) }
  with_port(port, [stay("A", "02:00", 300), stay("B", "07:01")], () => {
    expect stays(replan_at("04:00", [arrived("A", clock("02:30"))]))
      == ["A 10 06T02:30 06T07:00", "B 10 06T07:01 06T11:01"]
    expect stays(replan_at("04:00", [arrived("A", clock("03:30"))]))
      == ["A 10 06T03:30 06T07:30", "B 10 06T07:31 06T11:31"]
  })
}

test "a ship with a minute more of work just leaves a minute later" with scenarios {
  command = "replan port plan --now 2027-01-06T03:00:00Z" + each("", " --push 60")
  with_port(port_with([], ["A"]), [stay("A", "20:00", position: 110)], () => {
    mended = run_with([stop("A", 100, 1)], command)
    expect mended.exit_code == 0
    expect stays(mended) == ["A 110 06T20:00 07T00:01"]
  })
}

test "plan names a ship that's booked away from its usual position, and replan doesn't again"
    with scenarios {
  with_port(port_with([("A", 1100)]), [], () => {
    planned = run_command("plan port")
    expect planned.exit_code == 0
    expect json.decode<Plan>(planned.stdout).bookings == Map.of_pairs(plain_bookings())
    expect planned.stderr
      == "berth: A is booked at 10.000 m, away from its usual position at 1100.000 m\n"

    write_file("plan", planned.stdout)
    expect replan_at("01:00", []) == CommandResult { stdout: planned.stdout }

    write_file("port", json.encode(port_with([("A", 110)])))
    expect run_command("plan port").stderr == ""
  })
}

test "plan names a ship that jumped the queue away from its usual position" with scenarios {
  with_port(crowded_port(), [], () => {
    planned = run_command("plan port")
    expect planned.exit_code == 0
    expect stays(planned)
      == ["C 10 06T02:00 06T06:00", "A 110 06T02:00 06T06:00", "B 10 06T06:01 06T10:01"]
    expect planned.stderr
      == "berth: C is booked at 10.000 m, away from its usual position at 60.000 m\n"
  })
}

// Standard error has a line for each refusal and each new or changed booking that's away from its
// ship's usual position, and no other. Only a refusal shows in the exit code.
fn expect_told(port: Scenario, previous: Plan, printed: CommandResult) -> Plan {
  plan = json.decode<Plan>(printed.stdout)
  var lines = plan.refused.map((name, refusal) => "berth: {name} is refused: {refusal.reason}")
  for change in changes_between(previous, plan) {
    if change.after is :booked(Booking { position, .. })
        and port.vessels[change.vessel].usual_position is some(usual)
        and usual != position {
      lines.push(
        "berth: {change.vessel} is booked at {position} m, away from its usual position at {usual} m"
      )
    }
  }

  expect printed.stderr.lines().map(line => copy line).sorted() == lines.sorted()
  expect printed.exit_code == if plan.refused.is_empty() { 0 } else { 1 }
  plan
}

test "each new or changed booking away from a usual position is named, and no other" (seed: u64)
    with scenarios {
  var rng = random.new(seed), port = model.queueing_port(edit rng)
  model.give_usual_positions(edit rng, edit port)
  with_tool(() => {
    write_file("port", json.encode(port))
    previous = expect_told(port, Plan { bookings: Map() }, run_command("plan port"))
    write_file("plan", json.encode(previous))

    port.vessels["new"] = model.small_vessel(edit rng)
    model.give_usual_positions(edit rng, edit port)
    write_file("port", json.encode(port))
    now = Time { minute: rng.below(10) }
    mended = run_with(
      model.random_delays(edit rng, port),
      "replan port plan --now {now} --push {each(0, 20)}",
    )
    if mended.exit_code == no_safe_plan {
      expect mended.stdout == "" and not mended.stderr.contains("usual position")
    } else {
      _ = expect_told(port, previous, mended)
    }
  })
}

// Replans the plan that has A and B side by side from 02:00, and C after A.
fn with_plain_plan(scene: fn()) { with_port(port_with([]), plain_bookings(), scene) }

test "ships that have left block a replan once their tide is dropped, until they're taken out"
    with scenarios {
  var port = port_with([])
  port.tide = copy port.tide[6..]
  with_port(port, plain_bookings(), () => {
    expect replan_at("07:00", []) == no_plan_because([
      "A stays at a time that the tide data doesn't cover",
      "B stays at a time that the tide data doesn't cover",
    ])

    write_file("port", json.encode(Scenario { ..port_with([], ["C"]), tide: port.tide }))
    mended = replan_at("07:00", [])
    expect mended.exit_code == 0
    expect json.decode<Plan>(mended.stdout) == plan_of([stay("C", "06:01")])
  })
}

fn no_plan_because(findings: [Str]) -> CommandResult {
  var stderr = "berth: no plan is safe, because of ships that have already arrived\n"
  for finding in findings { stderr.add("berth: {finding}\n") }
  CommandResult { exit_code: 4, stderr }
}

test "a ship that's only taken to have arrived can block a replan, until it's reported late"
    with scenarios {
  overrun = stop("A", 60, 60)
  with_plain_plan(() => {
    expect replan_at("06:10", [overrun]) == no_plan_because(["C overlaps A, clearances included"])

    mended = replan_at("06:10", [overrun, late("C", clock("06:10"))])
    expect mended.exit_code == 0
    expect stays(mended)
      == ["A 10 06T02:00 06T07:00", "B 110 06T02:00 06T06:00", "C 110 06T06:10 06T10:10"]
  })
}

test "correcting a stoppage shortens the stay only in a replan from the older plan" with scenarios {
  with_plain_plan(() => {
    mistyped = replan_at("03:00", [stop("A", 60, 600)])
    expect stays(mistyped)
      == ["A 10 06T02:00 06T16:00", "B 110 06T02:00 06T06:00", "C 110 06T06:01 06T10:01"]
    expect stays(replan_at("03:00", [stop("A", 60, 60)]))
      == ["A 10 06T02:00 06T07:00", "B 110 06T02:00 06T06:00", "C 110 06T06:01 06T10:01"]

    write_file("plan", mistyped.stdout)
    expect replan_at("03:00", [stop("A", 60, 60)]) == mistyped
  })
}

test "a ship that never came has to be taken out of both the scenario and the plan" with scenarios {
  others = plan_of(plain_bookings()[1..])
  with_port(port_with([], ["B", "C"]), plain_bookings(), () => {
    expect replan_at("03:00", []) == no_plan_because(["A isn't in the scenario"])

    write_file("plan", json.encode(others))
    mended = replan_at("03:00", [])
    expect mended.exit_code == 0 and json.decode<Plan>(mended.stdout) == others
  })
}

test "a refusal's reason can change with no delay, as the tide data runs out" with scenarios {
  var port = port_with([], ["A"])
  port.vessels["A"].drafts = drafts_of([(0, 12), (1000, 12)])
  (time, reason) = each(("20:00", Refusal.too_deep), ("20:01", Refusal.beyond_tide_data))
  with_port(port, [], () => {
    write_file("plan", `{"bookings": {}, "refused": {"A": "too_deep"}}`)
    mended = run_command("replan port plan --now 2027-01-07T{time}:00Z")
    expect mended.exit_code == 1
    expect json.decode<Plan>(mended.stdout).refused == Map.of_pairs([("A", reason)])
  })
}

test "a push may take the room that a new ship would have had" with scenarios {
  var port = Scenario { ..port_with([]), quay: quay_of([(0, 100, 10)]) }
  port.tide = copy port.tide[..=15]
  command = "replan port plan --now 2027-01-06T01:00:00Z"
  with_port(port, [stay("A", "02:00"), stay("B", "06:01")], () => {
    unpushed = run_with([late("A", clock("03:00"))], command)
    expect unpushed.exit_code == 0
    expect stays(unpushed)
      == ["C 10 06T02:00 06T06:00", "B 10 06T06:01 06T10:01", "A 10 06T10:02 06T14:02"]

    pushed = run_with([late("A", clock("03:00"))], "{command} --push 60")
    expect pushed.exit_code == 1
    expect stays(pushed) == ["A 10 06T03:00 06T07:00", "B 10 06T07:01 06T11:01"]
    expect json.decode<Plan>(pushed.stdout).refused == Map.of_pairs([("C", :no_room)])
  })
}

test "replan names a ship away from its usual position if only its departure changes"
    with scenarios {
  with_port(port_with([("B", 10)]), plain_bookings(), () => {
    mended = replan_at("01:00", [stop("B", 60, 30)])
    expect mended.exit_code == 0
    expect stays(mended)
      == ["A 10 06T02:00 06T06:00", "B 110 06T02:00 06T06:30", "C 10 06T06:01 06T10:01"]
    expect mended.stderr
      == "berth: B is booked at 110.000 m, away from its usual position at 10.000 m\n"
  })
}

test "check takes a plan's refusals on trust" with scenarios {
  with_port(port_with([]), [], () => {
    refused = Map<Text, Refusal>.of_pairs([("A", :too_long), ("B", :too_long), ("C", :too_long)])
    write_file("plan", json.encode(Plan { bookings: Map(), refused }))
    expect run_command("check port plan")
      == CommandResult { stdout: "The plan is safe: 0 booked, 3 refused.\n" }
  })
}
