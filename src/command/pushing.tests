// --push and max_push.

import berths { Plan, Scenario }
import json
import server/scenarios { CommandResult, run_command, write_file }
import ../berths/samples { clock, late, port_with, quay_of, stay }
import ./tool {
  around_aurora, goliath_refused, port_file, run_with, stays, with_first_plan, with_port,
}

fn pushing(option: Str) -> CommandResult {
  run_with(
    [late("Aurora", clock("03:00"))],
    "replan port plan --now 2027-01-06T02:00:00Z {option}".trim(),
  )
}

const aurora_put_off: List<Text> = [
  "Bittern 10 06T01:00 06T08:00",
  "Corvus 160 06T11:47 06T21:47",
  "Dunlin 355 06T11:47 06T17:47",
  "Aurora 160 07T03:36 07T12:36",
]

test "a late ship keeps its turn if --push is enough, and replanning again changes nothing"
    with scenarios {
  option = each("--push 14", "--push 9223372036854775807")
  with_first_plan(() => {
    mended = pushing(option)
    expect stays(mended) == around_aurora
    expect mended.exit_code == 1 and mended.stderr == goliath_refused

    write_file("plan", mended.stdout)
    expect pushing(option) == mended
  })
}

test "only the late ship moves if --push is too small, or isn't given" with scenarios {
  with_first_plan(() => {
    expect stays(pushing(each("--push 13", "--push 0", ""))) == aurora_put_off
  })
}

fn limit_corvus(max_push: Str) {
  write_file("port", port_file.replace(`"Corvus": {`, `"Corvus": {"max_push": ` + max_push + ","))
}

test "a vessel's max_push limits a replan, and changes no plan or check" with scenarios {
  with_first_plan(() => {
    (planned, checked) = (run_command("plan port"), run_command("check port handmade"))
    limit_corvus("14")
    expect stays(pushing("--push 600")) == around_aurora

    limit_corvus(each("0", "13"))
    expect stays(pushing("--push 600")) == aurora_put_off
    expect run_command("plan port") == planned and run_command("check port handmade") == checked
  })
}

test "a limit on pushing has to be whole minutes, 0 or more" with scenarios {
  limit = each("-1", "1.5")
  with_first_plan(() => {
    by_option = pushing("--push {limit}")
    expect by_option.exit_code == 2 and by_option.stderr.starts_with("berth: --push")

    limit_corvus(limit)
    by_file = pushing("--push 14")
    expect by_file.exit_code == 2
      and by_file.stderr.starts_with("berth: port: vessels.Corvus.max_push")
  })
}

test "a push may take the room that a new ship would have had" with scenarios {
  var port = Scenario { ..port_with([]), quay: quay_of([(0, 100, 10)]) }
  port.tide = copy port.tide[..=15]
  command = "replan port plan --now 2027-01-06T01:00:00Z"
  with_port(port, [stay("A", "02:00"), stay("B", "06:01")], () => {
    unpushed = run_with([late("A", clock("03:00"))], command)
    expect unpushed.exit_code == 0
    expect stays(unpushed)
      == ["C 10 06T02:00 06T06:00", "B 10 06T06:01 06T10:01", "A 10 06T10:02 06T14:02"]

    pushed = run_with([late("A", clock("03:00"))], "{command} --push 60")
    expect pushed.exit_code == 1
    expect stays(pushed) == ["A 10 06T03:00 06T07:00", "B 10 06T07:01 06T11:01"]
    expect json.decode<Plan>(pushed.stdout).refused == Map.of_pairs([("C", :no_room)])
  })
}
