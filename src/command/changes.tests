// The command `changes`.

import server/scenarios { CommandResult, run_command, write_file }
import ./tool { handmade_file, rejected, with_first_plan, with_tool }

test "changes prints a line for each ship that differs, or says that none does" with scenarios {
  stdout = """
    E: absent -> refused (too_long)
    F: refused (no_room) -> refused (too_deep)

    """
  with_tool(() => {
    write_file("old", `{"bookings": {}, "refused": {"F": "no_room"}}`)
    write_file("new", `{"bookings": {}, "refused": {"F": "too_deep", "E": "too_long"}}`)
    expect run_command("changes old new") == CommandResult { exit_code: 1, stdout }
    expect run_command("changes handmade handmade") == CommandResult { stdout: "No changes.\n" }
  })
}

test "a ship's name can't add a line to the changes" with scenarios {
  with_tool(() => {
    write_file("old", `{"bookings": {}, "refused": {"E\nF": "no_room"}}`)
    write_file("new", `{"bookings": {}}`)
    expect run_command("changes old new").stdout == "E\u{FFFD}F: refused (no_room) -> absent\n"
  })
}

test "changes refuses a bad file, a ship that's booked and refused, and delays" with scenarios {
  with_first_plan(() => {
    expect run_command("changes x plan") == rejected("x: no such file or folder")
    write_file("backward", handmade_file.replace("T10:00", "T01:00"))
    expect run_command("changes plan backward")
      == rejected("backward: bookings.Aurora: must depart after it arrives")

    write_file("both", run_command("plan port").stdout.replace("Goliath", "Aurora"))
    expect run_command("changes both plan")
      == rejected("Aurora is both booked and refused in the old plan")
    expect run_command("changes plan both")
      == rejected("Aurora is both booked and refused in the new plan")

    command = each("changes plan plan --delays delays", "--delays delays changes plan plan")
    expect run_command(command) == rejected("`changes` doesn't take --delays")
  })
}
