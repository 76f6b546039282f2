// The reasons that are given for refusing a ship.

import berths { Plan, Refusal }
import json
import server/scenarios { CommandResult, run_command, write_file }
import ../berths/samples { drafts_of, port_with }
import ./tool { with_port, with_tool }

test "a ship that has missed its last tide isn't told that no tide would ever do" with scenarios {
  with_tool(() => {
    write_file("plan", run_command("plan port").stdout)
    write_file("late", `[{"type": "late", "vessel": "Aurora", "until": "2027-01-07T12:00:00Z"}]`)
    mended = run_command("replan port plan --delays late --now 2027-01-06T01:00:00Z")
    expect mended.stderr.lines()[0]
      == "berth: Aurora is refused: from when it can come until the tide data ends, no place keeps it afloat, even on an empty quay"
  })
}

test "a refusal's reason can change with no delay, as the tide data runs out" with scenarios {
  var port = port_with([], ["A"])
  port.vessels["A"].drafts = drafts_of([(0, 12), (1000, 12)])
  (time, reason) = each(("20:00", Refusal.too_deep), ("20:01", Refusal.beyond_tide_data))
  with_port(port, [], () => {
    write_file("plan", `{"bookings": {}, "refused": {"A": "too_deep"}}`)
    mended = run_command("replan port plan --now 2027-01-07T{time}:00Z")
    expect mended.exit_code == 1
    expect json.decode<Plan>(mended.stdout).refused == Map.of_pairs([("A", reason)])
  })
}

test "check takes a plan's refusals on trust" with scenarios {
  with_port(port_with([]), [], () => {
    refused = Map<Text, Refusal>.of_pairs([("A", :too_long), ("B", :too_long), ("C", :too_long)])
    write_file("plan", json.encode(Plan { bookings: Map(), refused }))
    expect run_command("check port plan")
      == CommandResult { stdout: "The plan is safe: 0 booked, 3 refused.\n" }
  })
}
