// These tests run the real main on a simulated machine.
import server/scenarios { CommandResult, run_command, write_file }

const readings = "sample,workshop,Fe,Al,Cs\nk1,Bay,1,2,3\nf1,,1,2,3\n"

fn with_tool(scene: fn()) {
  scenarios.run(main, autostart: false, files: [("in.csv", readings)], scene)
}

fn refusal(exit_code: u8, message: Str) -> CommandResult {
  CommandResult { exit_code, stderr: "clay-biplot: {message}\n" }
}

test "reads a file or standard input" with scenarios {
  with_tool(() => {
    expect run_command("in.csv") == CommandResult { stdout: "1 workshops, 1 fragments\n" }
    expect run_command("", input: readings) == run_command("in.csv")
    expect run_command("--help").stdout.contains("usage")
  })
}

test "input that can't be used is refused" with scenarios {
  with_tool(() => {
    expect run_command("missing") == refusal(2, "\"missing\": no such file or folder")
    expect run_command("", input: "") == refusal(1, "line 1: there's no header")
    write_file("latin.csv", [u8(0xe9)])
    expect run_command("latin.csv") == refusal(1, "the readings aren't UTF-8 text")
  })
}
