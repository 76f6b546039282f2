// Tide data with predictions more than an hour apart.

import berths { Prediction, Scenario, Tide, Time }
import json
import server/scenarios { CommandResult, run_command, write_file }
import ./tool { port_file, rejected, stays, with_tool }

fn gap_in(file: Str, from: Str, to: Str) -> CommandResult {
  rejected(
    "{file}: tide: must have predictions at most 60 minutes apart, but has none between {from} and {to}"
  )
}

test "no command gives an answer if predictions are missing from the tide data" with scenarios {
  missing = List.filled_by(9, i => `{"time": "2027-01-06T` + (4 + i).zero_pad(2))
  lines = port_file.lines().filter(line => not missing.any(start => line.contains(start)))
  with_tool(() => {
    write_file("plan", run_command("plan port").stdout)
    write_file("gap", lines.join("\n"))
    command = each("plan gap", "check gap plan", "replan gap plan --now 2027-01-06T06:00:00Z")
    expect run_command(command) == gap_in("gap", "2027-01-06T03:00:00Z", "2027-01-06T13:00:00Z")
  })
}

test "predictions may be 60 minutes apart, but not 61, even where no ship stays" with scenarios {
  with_tool(() => {
    expect stays(run_command("plan port")) == [
      "Bittern 10 06T01:00 06T08:00",
      "Aurora 160 06T02:46 06T11:46",
      "Corvus 160 06T11:47 06T21:47",
      "Dunlin 355 06T11:47 06T17:47",
    ]

    write_file("gap", port_file.replace("2027-01-08T00:00", "2027-01-08T00:01"))
    expect run_command("plan gap") == gap_in("gap", "2027-01-07T23:00:00Z", "2027-01-08T00:01:00Z")
  })
}

test "the library makes no tide of predictions with a gap" {
  tide = [0, 60, 121].map(minute => Prediction { time: Time { minute }, height: 0 })
  expect Tide.of(copy tide[..2]) is not none
  expect Tide.of(tide) is none
}

type Step = Int where 1 <= it <= 70

test "tide data is refused just if it has a gap, and the first is named" (
  first: Step,
  rest: List<Step>,
) with scenarios {
  var times: List<Time> = [Time { minute: 0 }], expected: CommandResult? = none
  for step in [first] + rest {
    from = times[times.size - 1]
    to = Time { minute: from.minute + step }
    if step > 60 and expected is none { expected = gap_in("drawn", "{from}", "{to}") }
    times.push(to)
  }

  tide = times.map(time => `{"height": 0, "time": ` + json.encode(time) + `}`).join(", ")
  port = `{"quay": [{"from": 0, "to": 1, "depth": 1}], "margin": 0, "vessels": {}, "tide": [TIDE]}`.replace(
    "TIDE",
    tide,
  )
  expect (json.try_decode<Scenario>(port) is none) == (expected is not none)
  with_tool(() => {
    write_file("drawn", port)
    planned = run_command("plan drawn")
    if expected is some(refusal) {
      expect planned == refusal
    } else {
      expect planned.exit_code == 0
    }
  })
}
