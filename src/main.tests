// These tests run the real main on a simulated machine.
import server/scenarios { CommandResult, run_command }

fn with_tool(scene: fn()) { scenarios.run(main, autostart: false, scene) }

fn printed(lines: [Str]) -> CommandResult { CommandResult { stdout: lines.join("\n") + "\n" } }

fn is_usage_error(arguments: Str, message: Str) -> Bool {
  outcome = run_command(arguments)
  outcome.exit_code == 2 and outcome.stdout == "" and outcome.stderr.contains(message)
}

test "the primes that divide the exponent are split off" with scenarios {
  with_tool(() => {
    expect run_command("10 3 --repunit") == printed([
      "(10^3 - 1)/9  (3 digits)",
      "└─ Φ3(10)",
      "   ├─ proved prime    3",
      "   └─ proved prime    37",
      "Fully factored.",
    ])
    expect run_command("7 3 --plus") == printed([
      "7^3 + 1  (3 digits)",
      "├─ Φ2(7)",
      "│  └─ proved prime    2^3",
      "└─ Φ6(7)",
      "   └─ proved prime    43",
      "Fully factored.",
    ])
  })
}

test "each label is printed, and the last line sums them up" with scenarios {
  with_tool(() => {
    expect run_command("2 67 --limit 1e5") == printed([
      "2^67 - 1  (21 digits)",
      "└─ Φ67(2)",
      "   └─ composite       147573952589676412927  (21 digits)",
      "1 composite is left, with no factor up to 100,000.",
    ])
    expect run_command("3 71 --repunit") == printed([
      "(3^71 - 1)/2  (34 digits)",
      "└─ Φ71(3)",
      "   └─ probably prime  3754733257489862401973357979128773  (34 digits)",
      "Fully factored, if the probable primes are prime.",
    ])
  })
}

test "a divisor is found if it's at most the limit" with scenarios {
  with_tool(() => {
    expect run_command("2 32 --plus --limit 640").stdout.contains("composite       4294967297")
    expect run_command("2 32 --plus --limit 641") == printed([
      "2^32 + 1  (10 digits)",
      "└─ Φ64(2)",
      "   ├─ proved prime    641",
      "   └─ proved prime    6700417",
      "Fully factored.",
    ])
  })
}

test "a known factor continues the work" with scenarios {
  with_tool(() => {
    expect run_command("2 67 761838257287 --limit 100") == printed([
      "2^67 - 1  (21 digits)",
      "└─ Φ67(2)",
      "   ├─ proved prime    193707721",
      "   └─ proved prime    761838257287",
      "Fully factored.",
    ])
  })
}

test "a composite known factor is shared out among the pieces, and searched too" with scenarios {
  with_tool(() => {
    expect run_command("10 15 --repunit --limit 1 {41 * 31}").stdout.ends_with("Fully factored.\n")
    expect run_command("2 29 --limit 1 {233 * 1103}").stdout.contains("composite       256999")
    expect run_command("2 29 --limit 233 {233 * 1103}").stdout.ends_with("Fully factored.\n")
  })
}

test "a wrong factor is refused, and no tree is printed" with scenarios {
  with_tool(() => {
    expect run_command("2 67 193707721 193707723")
      == CommandResult { exit_code: 1, stderr: "cyclo: 193707723 doesn't divide 2^67 - 1\n" }
    expect run_command("10 5 --repunit 3")
      == CommandResult { exit_code: 1, stderr: "cyclo: 3 doesn't divide (10^5 - 1)/9\n" }
    expect run_command("2 11 529").exit_code == 1  // 23 divides it, but only once.
    expect run_command("2 11 0").exit_code == 1
    expect run_command("2 11 1") == CommandResult {
      exit_code: 1,
      stderr: "cyclo: 1 is too small to be a factor of 2^11 - 1\n",
    }
  })
}

test "the number 1 has no leaves" with scenarios {
  last_line = "The number is 1, which has no prime factors."
  with_tool(() => {
    expect run_command("2 1") == printed(["2^1 - 1  (1 digit)", last_line])
    expect run_command("10 1 --repunit") == printed(["(10^1 - 1)/9  (1 digit)", last_line])
  })
}

test "a wrong command line is refused" with scenarios {
  with_tool(() => {
    expect is_usage_error("10", "EXPONENT")
    expect is_usage_error("1 5", "BASE")
    expect is_usage_error("18446744073709551616 5", "BASE")
    expect is_usage_error("10 0", "EXPONENT")
    expect is_usage_error("10 4294967296", "EXPONENT")
    expect is_usage_error("10 5 --limit 1e20", "below 2^64")
    expect is_usage_error("10 5 -41", "decimal digits")
    expect is_usage_error("10 5 41x", "decimal digits")
    expect is_usage_error("10 5 --plus --repunit", "choose either --plus or --repunit")
  })
}

// Checks that the hunt prints this tree, and returns the lines on standard error.
fn hunt_printing(arguments: Str, tree: [Text]) -> List<Text> {
  outcome = run_command(arguments)
  expect outcome.exit_code == 0 and outcome.stdout == tree.join("\n") + "\n"
  outcome.stderr.lines().map(line => copy line)
}

test "a hunt splits a leaf that's beyond the limit" with scenarios {
  set_time_limit(120s)
  with_tool(() => {
    finds = hunt_printing("2 101 --hunt 16", [
      "2^101 - 1  (31 digits)",
      "└─ Φ101(2)",
      "   ├─ proved prime    7432339208719  (13 digits)",
      "   └─ proved prime    341117531003194129  (18 digits)",
      "Fully factored.",
    ])
    expect finds == ["cyclo: found 7432339208719 in Φ101(2)"]
  })
}

test "a hunt works on a repunit" with scenarios {
  set_time_limit(120s)
  with_tool(() => {
    finds = hunt_printing("10 125 --repunit --hunt 22", [
      "(10^125 - 1)/9  (125 digits)",
      "├─ Φ5(10)",
      "│  ├─ proved prime    41",
      "│  └─ proved prime    271",
      "├─ Φ25(10)",
      "│  ├─ proved prime    21401",
      "│  ├─ proved prime    25601",
      "│  └─ proved prime    182521213001",
      "└─ Φ125(10)",
      "   ├─ proved prime    751",
      "   ├─ proved prime    1797655751",
      "   ├─ proved prime    176144543406001  (15 digits)",
      "   └─ probably prime  42051775804956304559810859008305819975199677041099230574273451"
        + "704628125001  (74 digits)",
      "Fully factored, if the probable primes are prime.",
    ])
    expect finds == ["cyclo: found 176144543406001 in Φ125(10)"]
  })
}

test "a hunt stops once only primes are left, however many digits it may go to" with scenarios {
  set_time_limit(120s)
  with_tool(() => {
    finds = hunt_printing("2 256 --plus --hunt 40", [
      "2^256 + 1  (78 digits)",
      "└─ Φ512(2)",
      "   ├─ proved prime    1238926361552897  (16 digits)",
      "   └─ probably prime  93461639715357977769163558199606896584051237541638188580280321"
        + "  (62 digits)",
      "Fully factored, if the probable primes are prime.",
    ])
    expect finds == ["cyclo: found 1238926361552897 in Φ512(2)"]
  })
}

test "a hunt needs no search, and divides a prime out as often as it goes" with scenarios {
  set_time_limit(120s)
  with_tool(() => {
    finds = hunt_printing("2 364 --limit 1 --hunt 25", [
      "2^364 - 1  (110 digits)",
      "├─ Φ2(2)",
      "│  └─ proved prime    3",
      "├─ Φ4(2)",
      "│  └─ proved prime    5",
      "├─ Φ7(2)",
      "│  └─ proved prime    127",
      "├─ Φ13(2)",
      "│  └─ proved prime    8191",
      "├─ Φ14(2)",
      "│  └─ proved prime    43",
      "├─ Φ26(2)",
      "│  └─ proved prime    2731",
      "├─ Φ28(2)",
      "│  ├─ proved prime    29",
      "│  └─ proved prime    113",
      "├─ Φ52(2)",
      "│  ├─ proved prime    53",
      "│  ├─ proved prime    157",
      "│  └─ proved prime    1613",
      "├─ Φ91(2)",
      "│  ├─ proved prime    911",
      "│  ├─ proved prime    112901153",
      "│  └─ proved prime    23140471537",
      "├─ Φ182(2)",
      "│  ├─ proved prime    224771",
      "│  ├─ proved prime    1210483",
      "│  └─ proved prime    25829691707",
      "└─ Φ364(2)",
      "   ├─ proved prime    1093^2",
      "   ├─ proved prime    4733",
      "   ├─ proved prime    8861085190774909  (16 digits)",
      "   └─ proved prime    556338525912325157  (18 digits)",
      "Fully factored.",
    ])
    expect finds.size == 10 and finds.count(line => line == "cyclo: found 1093 in Φ364(2)") == 1
  })
}

test "a hunt splits a tiny power of a prime" with scenarios {
  set_time_limit(120s)
  with_tool(() => {
    finds = hunt_printing("3 5 --limit 1 --hunt 10", [
      "3^5 - 1  (3 digits)",
      "├─ Φ1(3)",
      "│  └─ proved prime    2",
      "└─ Φ5(3)",
      "   └─ proved prime    11^2",
      "Fully factored.",
    ])
    expect finds == ["cyclo: found 11 in Φ5(3)"]
  })
}

test "a composite that's supplied is hunted too" with scenarios {
  set_time_limit(120s)
  with_tool(() => {
    finds = hunt_printing("2 113 78939089 --limit 1 --hunt 14", [
      "2^113 - 1  (35 digits)",
      "└─ Φ113(2)",
      "   ├─ proved prime    3391",
      "   ├─ proved prime    23279",
      "   ├─ proved prime    65993",
      "   ├─ proved prime    1868569",
      "   └─ proved prime    1066818132868207  (16 digits)",
      "Fully factored.",
    ])
    expect finds.size == 3 and finds.has("cyclo: found 3391 in Φ113(2)")
  })
}

test "if a hunt leaves a composite, one more line says so" with scenarios {
  set_time_limit(120s)
  with_tool(() => {
    finds = hunt_printing("2 727 --limit 1e6 --hunt 12", [
      "2^727 - 1  (219 digits)",
      "└─ Φ727(2)",
      "   └─ composite       70600348967705437423727721055115696583783847796289438117085048"
        + "271567345759029962497646848024880749924272446637457099914453082421646959773690663827"
        + "2121736526607699022870679030143158018123175881930939339869708632591433727  (219 digi"
        + "ts)",
      "1 composite is left, with no factor up to 1,000,000.",
      "Hunted for factors of up to 12 digits, and may have missed some.",
    ])
    expect finds == []
  })
}

test "a wrong factor is refused before any hunting" with scenarios {
  with_tool(() => {
    expect run_command("2 29 7 --limit 1 --hunt 10")
      == CommandResult { exit_code: 1, stderr: "cyclo: 7 doesn't divide 2^29 - 1\n" }
  })
}

test "a hunt's digits are from 10 to 40, and the help lists it" with scenarios {
  with_tool(() => {
    for digits in ["41", "9", "0", "-12", "12.5", "2e1", "twelve", ""] {
      expect is_usage_error("2 101 --hunt {digits}", "--hunt")
    }

    expect run_command("--help").stdout.contains("--hunt D")
  })
}
