// The command's files, options and exit codes. command/ has its tests of each rule, by subject.

import server/scenarios { CommandResult, run_command, write_file }
import ./command/tool {
  delays_file, goliath_refused, handmade_file, port_file, rejected, with_tool,
}

test "check lists what's wrong with a handmade plan" with scenarios {
  findings = """
    Aurora first lacks water at 2027-01-06T07:24:00Z: it needs a depth of 10.513 m, and has 10.500 m
    Dunlin overlaps Aurora, clearances included
    Dunlin overlaps Bittern, clearances included
    Dunlin overlaps Corvus, clearances included

    """
  with_tool(() => {
    expect run_command("check port handmade") == CommandResult { exit_code: 1, stdout: findings }
  })
}

test "a file that can't be used is named, with the place of the mistake" with scenarios {
  with_tool(() => {
    expect run_command("check x handmade") == rejected("x: no such file or folder")

    write_file("twice", handmade_file.replace("Corvus", "Aurora"))
    expect run_command("check port twice") == rejected("twice: bookings.Aurora: appears twice")

    write_file("backward", handmade_file.replace("T10:00", "T01:00"))
    expect run_command("check port backward")
      == rejected("backward: bookings.Aurora: must depart after it arrives")
  })
}

test "plan prints a plan that check accepts, and says why a ship is refused" with scenarios {
  with_tool(() => {
    planned = run_command("plan port")
    expect planned.exit_code == 1 and planned.stderr == goliath_refused
    expect json.decode<Plan>(planned.stdout).bookings.keys()
      == ["Bittern", "Aurora", "Corvus", "Dunlin"]

    write_file("plan", planned.stdout)
    expect run_command("check port plan")
      == CommandResult { stdout: "The plan is safe: 4 booked, 1 refused.\n" }
  })
}

test "plan exits with 0 if every ship has a berth" with scenarios {
  with_tool(() => {
    write_file("lighter", port_file.replace("90000", "9000"))
    planned = run_command("plan lighter")
    expect planned.exit_code == 0 and planned.stderr == ""
  })
}

test "check shows what delays do to a plan" with scenarios {
  findings = """
    Aurora leaves 90 minutes before its cargo work is done
    Dunlin can't arrive before 2027-01-06T15:00:00Z

    """
  with_tool(() => {
    write_file("plan", run_command("plan port").stdout)
    expect run_command("check port plan --delays delays")
      == CommandResult { exit_code: 1, stdout: findings }

    write_file("typo", delays_file.replace("Dunlin", "Dunlim"))
    expect run_command("check port plan --delays typo")
      == rejected("typo: Dunlim isn't in the scenario")
  })
}

test "an option that's given twice is refused, so no file of delays is dropped" with scenarios {
  with_tool(() => {
    write_file("plan", run_command("plan port").stdout)
    write_file("later", "[]")
    command = each("plan port", "check port plan", "replan port plan --now 2027-01-06T06:00:00Z")
    twice = rejected("--delays was given twice (see --help)")
    expect run_command("{command} --delays delays --delays later") == twice
    expect run_command("--delays delays {command} --delays later") == twice
    expect run_command("replan port plan --now 2027-01-06T06:00:00Z --now 2027-01-06T00:00:00Z")
      == rejected("--now was given twice (see --help)")
  })
}

test "replan prints a plan that's safe with the delays" with scenarios {
  with_tool(() => {
    write_file("plan", run_command("plan port").stdout)
    mended = run_command("replan port plan --delays delays --now 2027-01-06T06:00:00Z")
    expect mended.exit_code == 1 and mended.stderr == goliath_refused
    expect json.decode<Plan>(mended.stdout).bookings
        .map((name, booking) => "{name} {booking.arrival}")
      == [
        "Bittern 2027-01-06T01:00:00Z",
        "Aurora 2027-01-06T02:46:00Z",
        "Corvus 2027-01-06T13:17:00Z",
        "Dunlin 2027-01-06T15:00:00Z",
      ]

    write_file("mended", mended.stdout)
    expect run_command("check port mended --delays delays").exit_code == 0
  })
}

test "replan prints no plan if a ship alongside isn't safe" with scenarios {
  stderr = """
    berth: no plan is safe, because of ships that have already arrived
    berth: Aurora first lacks water at 2027-01-06T07:24:00Z: it needs a depth of 10.513 m, and has 10.500 m

    """
  with_tool(() => {
    expect run_command("replan port handmade --now 2027-01-06T02:00:00Z")
      == CommandResult { exit_code: 4, stderr }
  })
}

test "any plan reads back as it was printed" (plan: Plan) {
  expect json.decode_strict<Plan>(json.pretty(json.encode(plan))) == plan
}
