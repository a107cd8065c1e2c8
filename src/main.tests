// These tests run the real main on a simulated machine.
import server/scenarios { CommandResult, run_command }

fn with_tool(scene: fn()) { scenarios.run(main, autostart: false, scene) }

fn printed(lines: [Str]) -> CommandResult { CommandResult { stdout: lines.join("\n") + "\n" } }

fn is_usage_error(arguments: Str, message: Str) -> Bool {
  outcome = run_command(arguments)
  outcome.exit_code == 2 and outcome.stdout == "" and outcome.stderr.contains(message)
}

test "each form is split into its pieces" with scenarios {
  with_tool(() => {
    expect run_command("10 3")
      == printed(["10^3 - 1", "Φ1(10) = 9, composite", "Φ3(10) = 111, composite"])
    expect run_command("10 3 --plus")
      == printed(["10^3 + 1", "Φ2(10) = 11, proved prime", "Φ6(10) = 91, composite"])
    expect run_command("10 3 --repunit") == printed(["(10^3 - 1)/9", "Φ3(10) = 111, composite"])
  })
}

test "a wrong command line is refused" with scenarios {
  with_tool(() => {
    expect is_usage_error("10", "EXPONENT")
    expect is_usage_error("1 5", "BASE")
    expect is_usage_error("18446744073709551616 5", "BASE")
    expect is_usage_error("10 0", "EXPONENT")
    expect is_usage_error("10 4294967296", "EXPONENT")
    expect is_usage_error("10 5 --plus --repunit", "choose either --plus or --repunit")
  })
}
