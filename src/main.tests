// These tests run the real main on a simulated machine.
import server/scenarios { CommandResult, run_command }

const square = "shape Square\noutline 0,0 10,0 10,10 0,10\n"
const dented = "shape Flag\noutline 0,0 4,0 4,4 2,1 0,4\n"

fn with_tool(steps: fn()) {
  files = [("square", square), ("dented", dented), ("empty", "")]
  scenarios.run(main, autostart: false, files: files.map(x => (x.0, x.1.bytes)), steps)
}

fn refusal(exit_code: Int, message: Str) -> CommandResult {
  CommandResult { exit_code, stderr: "roll: {message}\n" }
}

test "prints the report" with scenarios {
  with_tool(() => {
    result = run_command("square")
    expect result.exit_code == 0 and result.stderr == ""
    expect result.stdout.ends_with("From a tilt of 0°: stays at rest on edge 1.\n")
  })
}

test "each kind of trouble has its exit code" with scenarios {
  with_tool(() => {
    expect run_command("dented")
      == refusal(1, "dented:2: the outline has a dent or crosses itself at 2,1")
    expect run_command("empty") == refusal(1, "empty: there's no `shape` to roll")
    expect run_command("x") == refusal(2, "\"x\": no such file or folder")
    expect run_command("").exit_code == 2
  })
}
