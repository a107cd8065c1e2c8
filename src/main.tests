// These tests run the real main on a simulated machine.
import server/scenarios { CommandResult, run_command }

fn with_tool(scene: fn()) { scenarios.run(main, autostart: false, scene) }

fn printed(lines: [Str]) -> CommandResult { CommandResult { stdout: lines.join("\n") + "\n" } }

fn is_usage_error(arguments: Str, message: Str) -> Bool {
  outcome = run_command(arguments)
  outcome.exit_code == 2 and outcome.stdout == "" and outcome.stderr.contains(message)
}

test "the primes that divide the exponent are split off" with scenarios {
  with_tool(() => {
    expect run_command("10 3 --repunit") == printed([
      "(10^3 - 1)/9  (3 digits)",
      "└─ Φ3(10)",
      "   ├─ proved prime    3",
      "   └─ proved prime    37",
      "Fully factored.",
    ])
    expect run_command("7 3 --plus") == printed([
      "7^3 + 1  (3 digits)",
      "├─ Φ2(7)",
      "│  └─ proved prime    2^3",
      "└─ Φ6(7)",
      "   └─ proved prime    43",
      "Fully factored.",
    ])
  })
}

test "each label is printed, and the last line sums them up" with scenarios {
  with_tool(() => {
    expect run_command("2 67 --limit 1e5") == printed([
      "2^67 - 1  (21 digits)",
      "└─ Φ67(2)",
      "   └─ composite       147573952589676412927  (21 digits)",
      "1 composite is left, with no factor up to 100,000.",
    ])
    expect run_command("3 71 --repunit") == printed([
      "(3^71 - 1)/2  (34 digits)",
      "└─ Φ71(3)",
      "   └─ probably prime  3754733257489862401973357979128773  (34 digits)",
      "Fully factored, if the probable primes are prime.",
    ])
  })
}

test "a divisor is found if it's at most the limit" with scenarios {
  with_tool(() => {
    expect run_command("2 32 --plus --limit 640").stdout.contains("composite       4294967297")
    expect run_command("2 32 --plus --limit 641") == printed([
      "2^32 + 1  (10 digits)",
      "└─ Φ64(2)",
      "   ├─ proved prime    641",
      "   └─ proved prime    6700417",
      "Fully factored.",
    ])
  })
}

test "a known factor continues the work" with scenarios {
  with_tool(() => {
    expect run_command("2 67 761838257287 --limit 100") == printed([
      "2^67 - 1  (21 digits)",
      "└─ Φ67(2)",
      "   ├─ proved prime    193707721",
      "   └─ proved prime    761838257287",
      "Fully factored.",
    ])
  })
}

test "a composite known factor is shared out among the pieces, and searched too" with scenarios {
  with_tool(() => {
    expect run_command("10 15 --repunit --limit 1 {41 * 31}").stdout.ends_with("Fully factored.\n")
    expect run_command("2 29 --limit 1 {233 * 1103}").stdout.contains("composite       256999")
    expect run_command("2 29 --limit 233 {233 * 1103}").stdout.ends_with("Fully factored.\n")
  })
}

test "a wrong factor is refused, and no tree is printed" with scenarios {
  with_tool(() => {
    expect run_command("2 67 193707721 193707723")
      == CommandResult { exit_code: 1, stderr: "cyclo: 193707723 doesn't divide 2^67 - 1\n" }
    expect run_command("10 5 --repunit 3")
      == CommandResult { exit_code: 1, stderr: "cyclo: 3 doesn't divide (10^5 - 1)/9\n" }
    expect run_command("2 11 529").exit_code == 1  // 23 divides it, but only once.
    expect run_command("2 11 0").exit_code == 1
    expect run_command("2 11 1") == CommandResult {
      exit_code: 1,
      stderr: "cyclo: 1 is too small to be a factor of 2^11 - 1\n",
    }
  })
}

test "the number 1 has no leaves" with scenarios {
  last_line = "The number is 1, which has no prime factors."
  with_tool(() => {
    expect run_command("2 1") == printed(["2^1 - 1  (1 digit)", last_line])
    expect run_command("10 1 --repunit") == printed(["(10^1 - 1)/9  (1 digit)", last_line])
  })
}

test "a wrong command line is refused" with scenarios {
  with_tool(() => {
    expect is_usage_error("10", "EXPONENT")
    expect is_usage_error("1 5", "BASE")
    expect is_usage_error("18446744073709551616 5", "BASE")
    expect is_usage_error("10 0", "EXPONENT")
    expect is_usage_error("10 4294967296", "EXPONENT")
    expect is_usage_error("10 5 --limit 1e20", "below 2^64")
    expect is_usage_error("10 5 -41", "decimal digits")
    expect is_usage_error("10 5 41x", "decimal digits")
    expect is_usage_error("10 5 --plus --repunit", "choose either --plus or --repunit")
  })
}

// Checks that the command prints this tree, and returns the lines on standard error.
fn finds_printing(arguments: Str, tree: [Text]) -> List<Text> {
  outcome = run_command(arguments)
  expect outcome.exit_code == 0 and outcome.stdout == tree.join("\n") + "\n"
  outcome.stderr.lines().map(line => copy line)
}

test "a hunt splits a leaf that's beyond the limit" with scenarios {
  set_time_limit(120s)
  with_tool(() => {
    finds = finds_printing("2 101 --hunt 16", [
      "2^101 - 1  (31 digits)",
      "└─ Φ101(2)",
      "   ├─ proved prime    7432339208719  (13 digits)",
      "   └─ proved prime    341117531003194129  (18 digits)",
      "Fully factored.",
    ])
    expect finds == ["cyclo: found 7432339208719 in Φ101(2)"]
  })
}

test "a hunt works on a repunit" with scenarios {
  set_time_limit(120s)
  with_tool(() => {
    finds = finds_printing("10 125 --repunit --hunt 22", [
      "(10^125 - 1)/9  (125 digits)",
      "├─ Φ5(10)",
      "│  ├─ proved prime    41",
      "│  └─ proved prime    271",
      "├─ Φ25(10)",
      "│  ├─ proved prime    21401",
      "│  ├─ proved prime    25601",
      "│  └─ proved prime    182521213001",
      "└─ Φ125(10)",
      "   ├─ proved prime    751",
      "   ├─ proved prime    1797655751",
      "   ├─ proved prime    176144543406001  (15 digits)",
      "   └─ probably prime  42051775804956304559810859008305819975199677041099230574273451"
        + "704628125001  (74 digits)",
      "Fully factored, if the probable primes are prime.",
    ])
    expect finds == ["cyclo: found 176144543406001 in Φ125(10)"]
  })
}

test "a hunt stops once only primes are left, however many digits it may go to" with scenarios {
  set_time_limit(120s)
  with_tool(() => {
    finds = finds_printing("2 256 --plus --hunt 40", [
      "2^256 + 1  (78 digits)",
      "└─ Φ512(2)",
      "   ├─ proved prime    1238926361552897  (16 digits)",
      "   └─ probably prime  93461639715357977769163558199606896584051237541638188580280321"
        + "  (62 digits)",
      "Fully factored, if the probable primes are prime.",
    ])
    expect finds == ["cyclo: found 1238926361552897 in Φ512(2)"]
  })
}

test "a hunt needs no search, and divides a prime out as often as it goes" with scenarios {
  set_time_limit(120s)
  with_tool(() => {
    finds = finds_printing("2 364 --limit 1 --hunt 25", [
      "2^364 - 1  (110 digits)",
      "├─ Φ2(2)",
      "│  └─ proved prime    3",
      "├─ Φ4(2)",
      "│  └─ proved prime    5",
      "├─ Φ7(2)",
      "│  └─ proved prime    127",
      "├─ Φ13(2)",
      "│  └─ proved prime    8191",
      "├─ Φ14(2)",
      "│  └─ proved prime    43",
      "├─ Φ26(2)",
      "│  └─ proved prime    2731",
      "├─ Φ28(2)",
      "│  ├─ proved prime    29",
      "│  └─ proved prime    113",
      "├─ Φ52(2)",
      "│  ├─ proved prime    53",
      "│  ├─ proved prime    157",
      "│  └─ proved prime    1613",
      "├─ Φ91(2)",
      "│  ├─ proved prime    911",
      "│  ├─ proved prime    112901153",
      "│  └─ proved prime    23140471537",
      "├─ Φ182(2)",
      "│  ├─ proved prime    224771",
      "│  ├─ proved prime    1210483",
      "│  └─ proved prime    25829691707",
      "└─ Φ364(2)",
      "   ├─ proved prime    1093^2",
      "   ├─ proved prime    4733",
      "   ├─ proved prime    8861085190774909  (16 digits)",
      "   └─ proved prime    556338525912325157  (18 digits)",
      "Fully factored.",
    ])
    expect finds.size == 7 and finds.count(line => line == "cyclo: found 1093 in Φ364(2)") == 1
  })
}

test "a hunt splits a tiny power of a prime" with scenarios {
  set_time_limit(120s)
  with_tool(() => {
    finds = finds_printing("3 5 --limit 1 --hunt 10", [
      "3^5 - 1  (3 digits)",
      "├─ Φ1(3)",
      "│  └─ proved prime    2",
      "└─ Φ5(3)",
      "   └─ proved prime    11^2",
      "Fully factored.",
    ])
    expect finds == ["cyclo: found 11 in Φ5(3)"]
  })
}

test "a composite that's supplied is hunted too" with scenarios {
  set_time_limit(120s)
  with_tool(() => {
    finds = finds_printing("2 113 78939089 --limit 1 --hunt 14", [
      "2^113 - 1  (35 digits)",
      "└─ Φ113(2)",
      "   ├─ proved prime    3391",
      "   ├─ proved prime    23279",
      "   ├─ proved prime    65993",
      "   ├─ proved prime    1868569",
      "   └─ proved prime    1066818132868207  (16 digits)",
      "Fully factored.",
    ])
    expect finds.size == 3 and finds.has("cyclo: found 3391 in Φ113(2)")
  })
}

test "if a hunt leaves a composite, one more line says so" with scenarios {
  set_time_limit(120s)
  with_tool(() => {
    finds = finds_printing("2 727 --limit 1e6 --hunt 12", [
      "2^727 - 1  (219 digits)",
      "└─ Φ727(2)",
      "   └─ composite       70600348967705437423727721055115696583783847796289438117085048"
        + "271567345759029962497646848024880749924272446637457099914453082421646959773690663827"
        + "2121736526607699022870679030143158018123175881930939339869708632591433727  (219 digi"
        + "ts)",
      "1 composite is left, with no factor up to 1,000,000.",
      "Hunted for factors of up to 12 digits, and may have missed some.",
    ])
    expect finds == []
  })
}

test "a wrong factor is refused before any hunting" with scenarios {
  with_tool(() => {
    expect run_command("2 29 7 --limit 1 --hunt 10")
      == CommandResult { exit_code: 1, stderr: "cyclo: 7 doesn't divide 2^29 - 1\n" }
  })
}

test "a hunt's digits are from 10 to 40, and the help lists it" with scenarios {
  with_tool(() => {
    for digits in ["41", "9", "0", "-12", "12.5", "2e1", "twelve", ""] {
      expect is_usage_error("2 101 --hunt {digits}", "--hunt")
    }

    expect run_command("--help").stdout.contains("--hunt D")
  })
}

test "a leaf that a known factor brings down to the longest length is hunted" with scenarios {
  set_time_limit(120s)
  with_tool(() => {
    finds = finds_printing("10 125 1797655751 --repunit --limit 1e6 --hunt 22 --longest 88", [
      "(10^125 - 1)/9  (125 digits)",
      "├─ Φ5(10)",
      "│  ├─ proved prime    41",
      "│  └─ proved prime    271",
      "├─ Φ25(10)",
      "│  ├─ proved prime    21401",
      "│  ├─ proved prime    25601",
      "│  └─ proved prime    182521213001",
      "└─ Φ125(10)",
      "   ├─ proved prime    751",
      "   ├─ proved prime    1797655751",
      "   ├─ proved prime    176144543406001  (15 digits)",
      "   └─ probably prime  420517758049563045598108590083058199751996770410992305742734"
        + "51704628125001  (74 digits)",
      "Fully factored, if the probable primes are prime.",
    ])
    expect finds == ["cyclo: found 176144543406001 in Φ125(10)"]
  })
}

test "a leaf that's one digit too long isn't hunted, and a last line says so" with scenarios {
  set_time_limit(120s)
  with_tool(() => {
    finds = finds_printing("10 125 --repunit --hunt 22 --longest 87", [
      "(10^125 - 1)/9  (125 digits)",
      "├─ Φ5(10)",
      "│  ├─ proved prime    41",
      "│  └─ proved prime    271",
      "├─ Φ25(10)",
      "│  ├─ proved prime    21401",
      "│  ├─ proved prime    25601",
      "│  └─ proved prime    182521213001",
      "└─ Φ125(10)",
      "   ├─ proved prime    751",
      "   ├─ proved prime    1797655751",
      "   └─ composite       740719084857554843024476453404323043200298966190306026552035"
        + "3419929887728778742921531001  (88 digits)",
      "1 composite is left, with no factor up to 100,000,000,000.",
      "Hunted for factors of up to 22 digits, and may have missed some.",
      "1 composite of more than 87 digits was not hunted.",
    ])
    expect finds == []
  })
}

test "the short leaves are hunted, and the long ones counted" with scenarios {
  set_time_limit(120s)
  with_tool(() => {
    finds = finds_printing("10 1000 --repunit --hunt 20 --longest 60", [
      "(10^1000 - 1)/9  (1,000 digits)",
      "├─ Φ2(10)",
      "│  └─ proved prime    11",
      "├─ Φ4(10)",
      "│  └─ proved prime    101",
      "├─ Φ5(10)",
      "│  ├─ proved prime    41",
      "│  └─ proved prime    271",
      "├─ Φ8(10)",
      "│  ├─ proved prime    73",
      "│  └─ proved prime    137",
      "├─ Φ10(10)",
      "│  └─ proved prime    9091",
      "├─ Φ20(10)",
      "│  ├─ proved prime    3541",
      "│  └─ proved prime    27961",
      "├─ Φ25(10)",
      "│  ├─ proved prime    21401",
      "│  ├─ proved prime    25601",
      "│  └─ proved prime    182521213001",
      "├─ Φ40(10)",
      "│  ├─ proved prime    1676321",
      "│  └─ proved prime    5964848081",
      "├─ Φ50(10)",
      "│  ├─ proved prime    251",
      "│  ├─ proved prime    5051",
      "│  └─ proved prime    78875943472201  (14 digits)",
      "├─ Φ100(10)",
      "│  ├─ proved prime    60101",
      "│  ├─ proved prime    7019801",
      "│  ├─ proved prime    14103673319201  (14 digits)",
      "│  └─ proved prime    1680588011350901  (16 digits)",
      "├─ Φ125(10)",
      "│  ├─ proved prime    751",
      "│  ├─ proved prime    1797655751",
      "│  └─ composite       740719084857554843024476453404323043200298966190306026552035"
        + "3419929887728778742921531001  (88 digits)",
      "├─ Φ200(10)",
      "│  ├─ proved prime    401",
      "│  ├─ proved prime    1201",
      "│  ├─ proved prime    1601",
      "│  └─ probably prime  129694419029057750551385771184564274499075700947656757821537"
        + "291527196801  (72 digits)",
      "├─ Φ250(10)",
      "│  ├─ proved prime    21001",
      "│  ├─ proved prime    162251",
      "│  ├─ proved prime    10893295001",
      "│  └─ probably prime  269409792871731627664586194662281233853701011108906726055753"
        + "272681082282441709251  (81 digits)",
      "├─ Φ500(10)",
      "│  ├─ proved prime    4001",
      "│  ├─ proved prime    76001",
      "│  ├─ proved prime    1610501",
      "│  ├─ probably prime  328860825016571872479045571957887490206894599424863195787742706564908"
        + "22624175142646095920001  (92 digits)",
      "│  └─ probably prime  620924792968771829387253097017636127018859348736865112160749990220434"
        + "5107547278766048583639501  (94 digits)",
      "└─ Φ1000(10)",
      "   ├─ proved prime    24001",
      "   ├─ proved prime    1378001",
      "   └─ probably prime  302357767722160612091790236393226489479575566811071459573131"
        + "56174338728257397327064890472196815723030342759325746327537586053967548120572309189100"
        + "88810370638956029662779896979972610710565166210885557971602511348194464199715697097029"
        + "33804339120184723085935195808222716374680091380539561930141339499028514227262483785996"
        + "297454190037739262805872245534164515475784301975473091580495012530598001  (390 digits)",
      "1 composite is left, with no factor up to 100,000,000,000.",
      "Hunted for factors of up to 20 digits, and may have missed some.",
      "1 composite of more than 60 digits was not hunted.",
    ])
    expect finds == []
  })
}

test "a composite of exactly the longest length isn't counted as left out" with scenarios {
  set_time_limit(120s)
  with_tool(() => {
    finds = finds_printing("2 727 --limit 1e6 --hunt 12 --longest 219", [
      "2^727 - 1  (219 digits)",
      "└─ Φ727(2)",
      "   └─ composite       706003489677054374237277210551156965837838477962894381170850"
        + "48271567345759029962497646848024880749924272446637457099914453082421646959773690663827"
        + "2121736526607699022870679030143158018123175881930939339869708632591433727  (219 digits"
        + ")",
      "1 composite is left, with no factor up to 1,000,000.",
      "Hunted for factors of up to 12 digits, and may have missed some.",
    ])
    expect finds == []
  })
}

test "only the composites that are too long are counted as left out" with scenarios {
  set_time_limit(120s)
  with_tool(() => {
    finds = finds_printing("2 2181 --limit 1e6 --hunt 10 --longest 300", [
      "2^2181 - 1  (657 digits)",
      "├─ Φ3(2)",
      "│  └─ proved prime    7",
      "├─ Φ727(2)",
      "│  └─ composite       706003489677054374237277210551156965837838477962894381170850"
        + "48271567345759029962497646848024880749924272446637457099914453082421646959773690663827"
        + "2121736526607699022870679030143158018123175881930939339869708632591433727  (219 digits"
        + ")",
      "└─ Φ2181(2)",
      "   ├─ proved prime    34897",
      "   └─ composite       204045754009218402878209536919849796462649499518828224393706"
        + "55958458598936481156693059264007231412684161699713105061964396947228996567720402772250"
        + "78036119992851877448198411401117079430024187901155243002061018990245602621564385892778"
        + "97292608587936044446650663438552723834410526066964357414671158993888135708859612757269"
        + "58172015597830383122810519275762236317491826868742250334225480508140141152095897700251"
        + "47982704809878807488906861447  (433 digits)",
      "2 composites are left, with no factor up to 1,000,000.",
      "Hunted for factors of up to 10 digits, and may have missed some.",
      "1 composite of more than 300 digits was not hunted.",
    ])
    expect finds == []
  })
}

test "a hunt ends at once if every composite is too long" with scenarios {
  set_time_limit(120s)
  with_tool(() => {
    finds = finds_printing("2 4096 --plus --hunt 40 --longest 1000", [
      "2^4096 + 1  (1,234 digits)",
      "└─ Φ8192(2)",
      "   ├─ proved prime    114689",
      "   ├─ proved prime    26017793",
      "   ├─ proved prime    63766529",
      "   └─ composite       548879792130738166894365324321684102043477507302955813186911"
        + "49120402347343796097826355824462132524131132945531901795273389135205876180806678095565"
        + "76554538846926285877596489612395931837237158467838950957090563750828781398793195549047"
        + "35292414295666863914579164690647231279058593456835694975287813889353432038456238234749"
        + "18401858432880185551237763436061234033456695492998421175517566103637180626467090203061"
        + "67988531365740522329652961690284961206602946254402307471899368265591421538761837707136"
        + "37108751032505987584471395221181286058222861421265760512205077738895021500676162108874"
        + "89499886395852762985088984290542461564178088291742449387119852184167715334752839426002"
        + "38764533662266724332198919577301140769922250681925234283222883253755387187272382010981"
        + "73253091992571309355529097840062747539302710700953659808063251778817651114491944838493"
        + "63498169304773563473718939057184796591343198841124558869917530377270935646893665721352"
        + "84097226748614836869465993466893325510991456881940407449256075572447627685441947532000"
        + "49406501261606143636214416506779280921400764360112263293395824192956571152897531208784"
        + "09753190697502289203750216158516740727724787376801105749508059000327408407562712741737"
        + "27141370831428746686953035305074689  (1,213 digits)",
      "1 composite is left, with no factor up to 100,000,000,000.",
      "Hunted for factors of up to 40 digits, and may have missed some.",
      "1 composite of more than 1,000 digits was not hunted.",
    ])
    expect finds == []
  })
}

test "a composite of up to 2D digits is split, even if it's longer than the longest"
    with scenarios {
  set_time_limit(120s)
  with_tool(() => {
    expect run_command("2 67 --limit 1 --hunt 11 --longest 20").stdout
      .ends_with("Fully factored.\n")
    expect run_command("2 67 --limit 1 --hunt 10 --longest 1").stdout
      .ends_with("\n1 composite of more than 1 digit was not hunted.\n")
  })
}

test "a prime isn't counted as left out, however long it is" with scenarios {
  with_tool(() => {
    expect run_command("2 127 --hunt 10 --longest 30") == run_command("2 127")
  })
}

test "the longest length is from 1 to 1,000,000, needs a hunt, and is in the help" with scenarios {
  with_tool(() => {
    expect is_usage_error("2 101 --longest 50", "--longest needs --hunt")
    for digits in ["0", "1000001", "-50", "50.5", "1e3", "1,000", "fifty", ""] {
      expect is_usage_error("2 101 --hunt 16 --longest {digits}", "--longest")
    }

    expect run_command("2 11 --limit 1 --hunt 10 --longest 1000000")
      == run_command("2 11 --limit 1 --hunt 10")
    expect run_command("--help").stdout.contains("--longest L")
  })
}

test "a piece's halves are split off, though no search or hunt could reach them" with scenarios {
  set_time_limit(120s)
  with_tool(() => {
    expect run_command("2 566 --plus") == printed([
      "2^566 + 1  (171 digits)",
      "├─ Φ4(2)",
      "│  └─ proved prime    5",
      "└─ Φ1132(2)",
      "   ├─ probably prime  310827022756116651347113905091763025062784982744616330747174277879633"
        + "3223910258298061  (85 digits)",
      "   └─ probably prime  155413511378058325673556952545881512531392602876034158026702846618408"
        + "02443732044480513  (86 digits)",
      "Fully factored, if the probable primes are prime.",
    ])
  })
}

test "halves need no search, and a base may have a square factor" with scenarios {
  set_time_limit(120s)
  with_tool(() => {
    expect run_command("20 35 --repunit --limit 1") == printed([
      "(20^35 - 1)/19  (45 digits)",
      "├─ Φ5(20)",
      "│  ├─ proved prime    251",
      "│  └─ composite       671",
      "├─ Φ7(20)",
      "│  └─ composite       67368421",
      "└─ Φ35(20)",
      "   ├─ composite       2441576160715231  (16 digits)",
      "   └─ composite       6527898023267251  (16 digits)",
      "4 composites are left, with no factor up to 1.",
    ])
  })
}

test "the search goes on in each half" with scenarios {
  set_time_limit(120s)
  with_tool(() => {
    expect run_command("12 45 --plus --limit 100") == printed([
      "12^45 + 1  (49 digits)",
      "├─ Φ2(12)",
      "│  └─ proved prime    13",
      "├─ Φ6(12)",
      "│  ├─ proved prime    7",
      "│  └─ proved prime    19",
      "├─ Φ10(12)",
      "│  └─ proved prime    19141",
      "├─ Φ18(12)",
      "│  ├─ proved prime    1657",
      "│  └─ proved prime    1801",
      "├─ Φ30(12)",
      "│  ├─ proved prime    31",
      "│  ├─ proved prime    421",
      "│  └─ proved prime    35671",
      "└─ Φ90(12)",
      "   ├─ composite       8554703697721  (13 digits)",
      "   └─ proved prime    9298142299081  (13 digits)",
      "1 composite is left, with no factor up to 100.",
    ])
  })
}

test "halves are those of the base's root, and combine with a known factor" with scenarios {
  set_time_limit(120s)
  with_tool(() => {
    expect run_command("100 75 421897059901 --plus --limit 30000") == printed([
      "100^75 + 1  (151 digits)",
      "├─ Φ4(10)",
      "│  └─ proved prime    101",
      "├─ Φ12(10)",
      "│  └─ proved prime    9901",
      "├─ Φ20(10)",
      "│  ├─ proved prime    3541",
      "│  └─ proved prime    27961",
      "├─ Φ60(10)",
      "│  ├─ proved prime    61",
      "│  ├─ proved prime    4188901",
      "│  └─ proved prime    39526741",
      "├─ Φ100(10)",
      "│  ├─ proved prime    60101",
      "│  ├─ proved prime    7019801",
      "│  ├─ proved prime    14103673319201  (14 digits)",
      "│  └─ proved prime    1680588011350901  (16 digits)",
      "└─ Φ300(10)",
      "   ├─ proved prime    601",
      "   ├─ composite       16473376036638851913976697204625458401  (38 digits)",
      "   └─ composite       10100500997979950000299994979980100501001  (41 digits)",
      "2 composites are left, with no factor up to 30,000.",
    ])
  })
}

test "the search reports a prime above 100,000,000,000" with scenarios {
  set_time_limit(120s)
  with_tool(() => {
    finds = finds_printing("2 199 --limit 1e12", [
      "2^199 - 1  (60 digits)",
      "└─ Φ199(2)",
      "   ├─ proved prime    164504919713",
      "   └─ probably prime  4884164093883941177660049098586324302977543600799  (49 digits)",
      "Fully factored, if the probable primes are prime.",
    ])
    expect finds == ["cyclo: found 164504919713 in Φ199(2)"]
  })
}
