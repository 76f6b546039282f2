// How a usual position is written, and the lines that say when a ship is away from it.

import berths { Booking, Plan, Scenario, Time, changes_between }
import json
import random
import server/scenarios { CommandResult, run_command, write_file }
import ../berths/model
import ../berths/samples { crowded_port, plain_bookings, port_with, stop }
import ./tool { port_file, replan_at, run_with, stays, with_first_plan, with_port, with_tool }

fn give_bittern(usual_position: Str) {
  field = `"usual_position": ` + usual_position
  write_file("port", port_file.replace(`"Bittern": {`, `"Bittern": {` + field + ","))
}

test "a usual position is written like a booking's, and changes no check" with scenarios {
  with_first_plan(() => {
    checked = run_command("check port handmade")
    give_bittern(each("10.001", `"10.001"`))
    expect stays(run_command("plan port")).has("Bittern 10.001 06T01:00 06T08:00")
    expect run_command("check port plan").exit_code == 0
    expect run_command("check port handmade") == checked
  })
}

test "a usual position of null is none, and any other value is bad input" with scenarios {
  with_tool(() => {
    planned = run_command("plan port")
    give_bittern("null")
    expect run_command("plan port") == planned

    give_bittern(each("-1", "10.0001", `"north"`, "1000000.001", "true"))
    refused = run_command("plan port")
    expect refused.exit_code == 2 and refused.stdout == ""
    expect refused.stderr.starts_with("berth: port: vessels.Bittern.usual_position")
  })
}

test "plan names a ship that's booked away from its usual position, and replan doesn't again"
    with scenarios {
  with_port(port_with([("A", 1100)]), [], () => {
    planned = run_command("plan port")
    expect planned.exit_code == 0
    expect json.decode<Plan>(planned.stdout).bookings == Map.of_pairs(plain_bookings())
    expect planned.stderr
      == "berth: A is booked at 10.000 m, away from its usual position at 1100.000 m\n"

    write_file("plan", planned.stdout)
    expect replan_at("01:00", []) == CommandResult { stdout: planned.stdout }

    write_file("port", json.encode(port_with([("A", 110)])))
    expect run_command("plan port").stderr == ""
  })
}

test "plan names a ship that jumped the queue away from its usual position" with scenarios {
  with_port(crowded_port(), [], () => {
    planned = run_command("plan port")
    expect planned.exit_code == 0
    expect stays(planned)
      == ["C 10 06T02:00 06T06:00", "A 110 06T02:00 06T06:00", "B 10 06T06:01 06T10:01"]
    expect planned.stderr
      == "berth: C is booked at 10.000 m, away from its usual position at 60.000 m\n"
  })
}

test "replan names a ship away from its usual position if only its departure changes"
    with scenarios {
  with_port(port_with([("B", 10)]), plain_bookings(), () => {
    mended = replan_at("01:00", [stop("B", 60, 30)])
    expect mended.exit_code == 0
    expect stays(mended)
      == ["A 10 06T02:00 06T06:00", "B 110 06T02:00 06T06:30", "C 10 06T06:01 06T10:01"]
    expect mended.stderr
      == "berth: B is booked at 110.000 m, away from its usual position at 10.000 m\n"
  })
}

// Standard error has a line for each refusal and each new or changed booking that's away from its
// ship's usual position, and no other. Only a refusal shows in the exit code.
fn expect_told(port: Scenario, previous: Plan, printed: CommandResult) -> Plan {
  plan = json.decode<Plan>(printed.stdout)
  var lines = plan.refused.map((name, refusal) => "berth: {name} is refused: {refusal.reason}")
  for change in changes_between(previous, plan) {
    if change.after is :booked(Booking { position, .. })
        and port.vessels[change.vessel].usual_position is some(usual)
        and usual != position {
      lines.push(
        "berth: {change.vessel} is booked at {position} m, away from its usual position at {usual} m"
      )
    }
  }

  expect printed.stderr.lines().map(line => copy line).sorted() == lines.sorted()
  expect printed.exit_code == if plan.refused.is_empty() { 0 } else { 1 }
  plan
}

test "each new or changed booking away from a usual position is named, and no other" (seed: u64)
    with scenarios {
  var rng = random.new(seed), port = model.queueing_port(edit rng)
  model.give_usual_positions(edit rng, edit port)
  with_tool(() => {
    write_file("port", json.encode(port))
    previous = expect_told(port, Plan { bookings: Map() }, run_command("plan port"))
    write_file("plan", json.encode(previous))

    port.vessels["new"] = model.small_vessel(edit rng)
    model.give_usual_positions(edit rng, edit port)
    write_file("port", json.encode(port))
    now = Time { minute: rng.below(10) }
    mended = run_with(
      model.random_delays(edit rng, port),
      "replan port plan --now {now} --push {each(0, 20)}",
    )
    if mended.exit_code == 4 {
      expect mended.stdout == "" and not mended.stderr.contains("usual position")
    } else {
      _ = expect_told(port, previous, mended)
    }
  })
}
