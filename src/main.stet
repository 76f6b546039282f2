// The command `berth`, which runs the library on JSON files.

import berths {
  ArrivalError, Booking, Curve, Delay, Plan, Prediction, PushLimit, Scenario, Time, UnsafeAlongside,
  changes_between, check_plan, first_gap, make_plan, replan, with_delays,
}
import cli
import io
import json { Json }
import printf

// Gives ships a place and a time along a tidal quay.
data Options {
  delays: cli.File?,  // apply these delays to the scenario first
  command: Command,
}

type Command =
  | plan(scenario: cli.File)  // print a plan
  | check(scenario: cli.File, plan: cli.File)  // list what's wrong with a plan
  | replan(scenario: cli.File, plan: cli.File, Replan)  // mend a plan after delays
  | changes(old: cli.File, new: cli.File)  // list the ships that differ between two plans

data Replan {
  now: Time,            // ships booked until this time have arrived, unless they're late
  push: PushLimit = 0,  // how far a ship may be put back, so that another keeps its turn
}

Options is cli.Cli { delays as "--delays FILE", command as "COMMAND" }
Replan is cli.Cli { now as "--now TIME", push as "--push MINUTES" }

type Failure = bad_input(Text) | lost_output(Text)

// The exit codes. `cli.report` gives the one for bad input too.
const all_is_well: u8 = 0
const needs_attention: u8 = 1  // A ship was refused, a plan has problems, or two plans differ.
const bad_input: u8 = 2
const lost_output: u8 = 3
const no_safe_plan: u8 = 4

fn read<T: Json + Owned>(file: cli.File) -> T { decode<T>(file, read_bytes(file)) }

fn read_bytes(file: cli.File) -> List<u8> {
  io.read(file.path()) catch e { fail Failure.bad_input(e.unquoted()) }
}

fn decode<T: Json + Owned>(file: cli.File, bytes: [u8]) -> T {
  json.decode_strict<T>(bytes) catch e {
    place = if e.path.is_empty() { "" } else { "{e.path}: " }
    fail Failure.bad_input("{file}: {place}{e.reason}")
  }
}

// A type's rule has a fixed message, so the predictions are read again to say where a gap is.
data Predictions is Json { tide: Curve<Prediction> }

fn describe_gap(scenario: [u8]) -> Text? {
  predictions = json.decode<Predictions>(scenario) catch _ { return none }
  gap = try first_gap(predictions.tide)
  "must have predictions at most 60 minutes apart, but has none between {gap.from} and {gap.to}"
}

fn read_scenario(file: cli.File, delays: cli.File?) -> Scenario {
  bytes = read_bytes(file)
  scenario = decode<Scenario>(file, bytes) catch e {
    gap = describe_gap(bytes) else fail e
    fail Failure.bad_input("{file}: tide: {gap}")
  }

  // The library's JSON keeps this field, so that saving a delayed scenario loses nothing.
  for name, vessel in scenario.vessels {
    if vessel.arrived is not none {
      fail Failure.bad_input("{file}: vessels.{name}.arrived: belongs in the delays")
    }
  }

  delays_file = delays else return scenario
  listed = read<List<Delay>>(delays_file)
  with_delays(scenario, listed) catch e { fail Failure.bad_input("{delays_file}: {e}") }
}

fn print(text: Str) {
  io.write_stdout("{text}\n") catch e { fail Failure.lost_output("output was lost: {e}") }
}

fn print_plan(plan: Plan) { print(json.pretty(json.encode(plan))) }

fn report_refusals(plan: Plan) {
  for name, refusal in plan.refused { complain("{name} is refused: {refusal.reason}") }
}

// Names each of these bookings that's away from its ship's usual position.
fn report_unusual_positions(scenario: Scenario, bookings: Map<Text, Booking>) {
  for name, booking in bookings {
    if scenario.vessels[name].usual_position is some(usual) and booking.position != usual {
      complain(
        "{name} is booked at {booking.position} m, away from its usual position at {usual} m"
      )
    }
  }
}

fn new_or_changed(previous: Plan, take bookings: Map<Text, Booking>) -> Map<Text, Booking> {
  bookings.retain((name, booking) => previous.bookings.get(name) != booking)
  bookings
}

fn exit_code_for(plan: Plan) -> u8 {
  if plan.refused.is_empty() { all_is_well } else { needs_attention }
}

fn plan_afresh(scenario: Scenario) -> u8 {
  plan = make_plan(scenario) catch e {
    fail Failure.bad_input("{e}: use `replan`, with the plan that booked it")
  }

  print_plan(plan)
  report_refusals(plan)
  report_unusual_positions(scenario, plan.bookings)
  exit_code_for(plan)
}

fn check(scenario: Scenario, plan: Plan) -> u8 {
  findings = check_plan(scenario, plan)
  if findings.is_empty() {
    print("The plan is safe: {plan.bookings.size} booked, {plan.refused.size} refused.")
    return all_is_well
  }

  for finding in findings { print(printf.replace_control_chars("{finding}")) }
  needs_attention
}

fn mend(scenario: Scenario, previous: Plan, options: Replan) -> u8 {
  plan = replan(scenario, previous, options.now, options.push) catch e {
    match e {
      ArrivalError(error) => fail Failure.bad_input("{error}")
      UnsafeAlongside(unsafe) => {
        complain("no plan is safe, because of ships that have already arrived")
        for finding in unsafe.findings { complain("{finding}") }
        return no_safe_plan
      }
    }
  }

  print_plan(plan)
  report_refusals(plan)

  // A booking that hasn't changed is no news.
  report_unusual_positions(scenario, new_or_changed(previous, plan.bookings))
  exit_code_for(plan)
}

fn print_changes(before: Plan, after: Plan) -> u8 {
  changes = changes_between(before, after) catch e { fail Failure.bad_input("{e}") }
  if changes.is_empty() {
    print("No changes.")
    return all_is_well
  }

  for change in changes { print(printf.replace_control_chars("{change}")) }
  needs_attention
}

fn run() -> u8 {
  // If an option could be repeated, only the last --delays would count.
  options = cli.read<Options>("berth", reject_repeats: true, prints_help: false) catch e {
    if e.reason != :help { return cli.report(e) }
    for line in e.help { print("{line}") }
    return all_is_well
  }

  match options.command {
    :plan(scenario) => plan_afresh(read_scenario(scenario, options.delays))
    :check(scenario, plan) => check(read_scenario(scenario, options.delays), read<Plan>(plan))
    :replan(scenario, plan, how) =>
      mend(read_scenario(scenario, options.delays), read<Plan>(plan), how)
    :changes(before, after) => {
      if options.delays is not none { fail Failure.bad_input("`changes` doesn't take --delays") }
      print_changes(read<Plan>(before), read<Plan>(after))
    }
  }
}

fn complain(message: Str) {
  io.print_error("berth: {printf.replace_control_chars(message)}")
}

fn main() -> u8 {
  run() catch failure {
    match failure {
      :bad_input(message) => {
        complain(message)
        bad_input
      }
      :lost_output(message) => {
        complain(message)
        lost_output
      }
    }
  }
}
