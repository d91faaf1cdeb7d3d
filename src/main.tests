// These tests run the real main on a simulated machine.
import server/scenarios { CommandResult, run_command, write_file }

const demo_rules: [u8] = embed "../demo/line.rules"

fn with_tool(scene: fn()) {
  scenarios.run(main, autostart: false, files: [("rules", demo_rules)], scene)
}

fn failure(message: Str) -> CommandResult {
  CommandResult { exit_code: 2, stderr: "operator-screens: {message}\n" }
}

test "check lists the stations, or says what's wrong" with scenarios {
  with_tool(() => {
    expect run_command("check rules")
      == CommandResult { stdout: "The rules are valid. Stations: baking, packing\n" }
    write_file("bad", "\nscreen A\n  landmark 99 1 x\n")
    expect run_command("check bad") == failure("bad:3: the row has to be from 1 to 24")
    expect run_command("check x") == failure("\"x\": no such file or folder")
  })
}
