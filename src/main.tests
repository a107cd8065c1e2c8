// These tests run the real main on a simulated machine.
import server/scenarios { CommandResult, run_command }

fn with_tool(scene: fn()) { scenarios.run(main, autostart: false, scene) }

fn printed(lines: [Str]) -> CommandResult { CommandResult { stdout: lines.join("\n") + "\n" } }

fn is_usage_error(arguments: Str, message: Str) -> Bool {
  outcome = run_command(arguments)
  outcome.exit_code == 2 and outcome.stdout == "" and outcome.stderr.contains(message)
}

test "the primes that divide the exponent are split off" with scenarios {
  with_tool(() => {
    expect run_command("10 3 --repunit") == printed([
      "(10^3 - 1)/9  (3 digits)",
      "└─ Φ3(10)",
      "   ├─ proved prime    3",
      "   └─ proved prime    37",
      "Fully factored.",
    ])
    expect run_command("7 3 --plus") == printed([
      "7^3 + 1  (3 digits)",
      "├─ Φ2(7)",
      "│  └─ proved prime    2^3",
      "└─ Φ6(7)",
      "   └─ proved prime    43",
      "Fully factored.",
    ])
  })
}

test "each label is printed, and the last line sums them up" with scenarios {
  with_tool(() => {
    expect run_command("2 67 --limit 1e5") == printed([
      "2^67 - 1  (21 digits)",
      "└─ Φ67(2)",
      "   └─ composite       147573952589676412927  (21 digits)",
      "1 composite is left, with no factor up to 100,000.",
    ])
    expect run_command("3 71 --repunit") == printed([
      "(3^71 - 1)/2  (34 digits)",
      "└─ Φ71(3)",
      "   └─ probably prime  3754733257489862401973357979128773  (34 digits)",
      "Fully factored, if the probable primes are prime.",
    ])
  })
}

test "a divisor is found if it's at most the limit" with scenarios {
  with_tool(() => {
    expect run_command("2 32 --plus --limit 640").stdout.contains("composite       4294967297")
    expect run_command("2 32 --plus --limit 641") == printed([
      "2^32 + 1  (10 digits)",
      "└─ Φ64(2)",
      "   ├─ proved prime    641",
      "   └─ proved prime    6700417",
      "Fully factored.",
    ])
  })
}

test "a known factor continues the work" with scenarios {
  with_tool(() => {
    expect run_command("2 67 761838257287 --limit 100") == printed([
      "2^67 - 1  (21 digits)",
      "└─ Φ67(2)",
      "   ├─ proved prime    193707721",
      "   └─ proved prime    761838257287",
      "Fully factored.",
    ])
  })
}

test "a composite known factor is shared out among the pieces, and searched too" with scenarios {
  with_tool(() => {
    expect run_command("10 15 --repunit --limit 1 {41 * 31}").stdout.ends_with("Fully factored.\n")
    expect run_command("2 29 --limit 1 {233 * 1103}").stdout.contains("composite       256999")
    expect run_command("2 29 --limit 233 {233 * 1103}").stdout.ends_with("Fully factored.\n")
  })
}

test "a wrong factor is refused, and no tree is printed" with scenarios {
  with_tool(() => {
    expect run_command("2 67 193707721 193707723")
      == CommandResult { exit_code: 1, stderr: "cyclo: 193707723 doesn't divide 2^67 - 1\n" }
    expect run_command("10 5 --repunit 3")
      == CommandResult { exit_code: 1, stderr: "cyclo: 3 doesn't divide (10^5 - 1)/9\n" }
    expect run_command("2 11 529").exit_code == 1  // 23 divides it, but only once.
    expect run_command("2 11 0").exit_code == 1
    expect run_command("2 11 1") == CommandResult {
      exit_code: 1,
      stderr: "cyclo: 1 is too small to be a factor of 2^11 - 1\n",
    }
  })
}

test "the number 1 has no leaves" with scenarios {
  last_line = "The number is 1, which has no prime factors."
  with_tool(() => {
    expect run_command("2 1") == printed(["2^1 - 1  (1 digit)", last_line])
    expect run_command("10 1 --repunit") == printed(["(10^1 - 1)/9  (1 digit)", last_line])
  })
}

test "a wrong command line is refused" with scenarios {
  with_tool(() => {
    expect is_usage_error("10", "EXPONENT")
    expect is_usage_error("1 5", "BASE")
    expect is_usage_error("18446744073709551616 5", "BASE")
    expect is_usage_error("10 0", "EXPONENT")
    expect is_usage_error("10 4294967296", "EXPONENT")
    expect is_usage_error("10 5 --limit 1e20", "below 2^64")
    expect is_usage_error("10 5 -41", "decimal digits")
    expect is_usage_error("10 5 41x", "decimal digits")
    expect is_usage_error("10 5 --plus --repunit", "choose either --plus or --repunit")
  })
}
