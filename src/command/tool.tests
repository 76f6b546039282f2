// Runs the real main on a simulated machine. The other files in this folder try one subject's rules
// through the command, and main.tests tries its files, options and exit codes.

import berths { Booking, Delay, Plan, Scenario }
import json
import server/scenarios { CommandResult, run_command, write_file }
import ../berths/samples { plain_bookings, plan_of, port_with }
import ../main

pub const port_file: Str = embed "../../examples/scenario.json"
pub const handmade_file: Str = embed "../../examples/handmade.json"
pub const delays_file: Str = embed "../../examples/delays.json"

// Starts with the files in examples/, which are called port, handmade and delays here.
pub fn with_tool(scene: fn()) {
  files = [
    ("port", port_file.bytes),
    ("handmade", handmade_file.bytes),
    ("delays", delays_file.bytes),
  ]
  scenarios.run(main.main, autostart: false, files: files, scene)
}

// Also has the plan for that port, in the file called plan.
pub fn with_first_plan(scene: fn()) {
  with_tool(() => {
    write_file("plan", run_command("plan port").stdout)
    scene()
  })
}

// Has another port and plan in those two files.
pub fn with_port(port: Scenario, bookings: [(Text, Booking)], scene: fn()) {
  with_tool(() => {
    write_file("port", json.encode(port))
    write_file("plan", json.encode(plan_of(bookings)))
    scene()
  })
}

// The plan has A and B side by side from 02:00, and C after A.
pub fn with_plain_plan(scene: fn()) { with_port(port_with([]), plain_bookings(), scene) }

pub fn run_with(delays: [Delay], command: Str) -> CommandResult {
  write_file("news", json.encode(delays))
  run_command("{command} --delays news")
}

pub fn replan_at(time: Str, delays: [Delay]) -> CommandResult {
  run_with(delays, "replan port plan --now 2027-01-06T{time}:00Z")
}

// Each booking as "name position arrival departure", with its times from the day of the month on.
pub fn stays(printed: CommandResult) -> List<Text> {
  json.decode<Plan>(printed.stdout).bookings.map((name, stay) => {
    "{name} {stay.position} {stay.arrival} {stay.departure}"
      .replace(".000", "")
      .replace("2027-01-", "")
      .replace(":00Z", "")
  })
}

pub fn rejected(message: Str) -> CommandResult {
  CommandResult { exit_code: 2, stderr: "berth: {message}\n" }
}

pub fn no_plan_because(findings: [Str]) -> CommandResult {
  var stderr = "berth: no plan is safe, because of ships that have already arrived\n"
  for finding in findings { stderr.add("berth: {finding}\n") }
  CommandResult { exit_code: 4, stderr }
}

pub const goliath_refused = "berth: Goliath is refused: from when it can come until the tide data ends, no place keeps it afloat, even on an empty quay\n"

// The example port's stays, if Aurora comes at 03:00 and those behind it wait.
pub const around_aurora: List<Text> = [
  "Bittern 10 06T01:00 06T08:00",
  "Aurora 160 06T03:00 06T12:00",
  "Corvus 160 06T12:01 06T22:01",
  "Dunlin 355 06T12:01 06T18:01",
]
