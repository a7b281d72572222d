// Tests the options and the exit codes, by running the real main on a simulated machine. The tests
// of what it reports are in end_to_end/, and share the two helpers here.
import server/scenarios { run_command, start_command }

pub fn with_tool(scene: fn()) { scenarios.run(main, autostart: false, scene) }

// Checks the exit code and the whole report, but leaves out each plot, and cuts each table to its
// first `rows` readings. With no rows, the table's heading is left out too.
pub fn expect_report(arguments: Str, exit_code: Int, rows: Size, expected: Str) {
  with_tool(() => {
    run = run_command(arguments)
    var kept = List<Text>()
    for section in run.stdout.split_text("\n\n") {
      if section.starts_with("total mL") {
        if rows > 0 { kept.push(section.lines().first_items(1 + rows).join("\n")) }
      } else if not section.starts_with("pH\n") {
        kept.push(section)
      }
    }

    expect run.exit_code == exit_code and run.stderr == ""
    expect kept.join("\n\n") == "{expected}\n"
  })
}

// The help

test "the help describes the pre-dose" with scenarios {
  with_tool(() => {
    expect run_command("--help").stdout.contains("--predose ML           pour 0.1 to 90 mL")
  })
}

test "the help gives the least weight for a verdict" with scenarios {
  with_tool(() => {
    lines = run_command("--help").stdout.lines()
    expect lines.any(line => line.contains("--limits") and line.contains("20 mg"))
  })
}

test "each default that the help writes out is the one that's used" with scenarios {
  (others, option, value) = each(
    ("", "--millimoles", "1.25"),
    ("--weights 6", "--factor", "1"),
    ("--weights 6", "--blank", "0"),
    ("--weights 6", "--purity", "100"),
    ("--weights 20 --limits 99,101", "--max-rsd", "0.5"),
  )

  with_tool(() => {
    lines = run_command("--help").stdout.lines()
    expect lines.any(line => line.contains(option) and line.ends_with("({value} by default)"))
    expect run_command(others) == run_command("{others} {option} {value}")
  })
}

// Options that are accepted

test "the seed chooses the noise" with scenarios {
  with_tool(() => {
    expect run_command("--seed 7") == run_command("--seed 7")
    expect run_command("--seed 7") != run_command("--seed 8")
  })
}

test "an option that's repeated takes its last value" with scenarios {
  with_tool(() => {
    expect run_command("--probe-noise 0 --probe-noise 0.1") == run_command("--probe-noise 0.1")
    expect run_command("--probe-noise 0 --probe-noise 0.1") != run_command("--probe-noise 0")
  })
}

test "the ends of each range for a series are accepted" {
  words = each(
    "--weights 1,10000,1.00,10000.00,5,6 --purity 0,110,99.12345,1,2,3",
    "--weights 20 --factor 0.9 --blank 0 --limits 0,0 --max-rsd 0",
    "--weights 20.00,10000 --factor 1.1000 --blank 1.0000 --limits 200.00,200.00 --max-rsd 100.00",
  )

  expect cli.parse<Options>("titrate", words.words().list()) succeeds
}

// Options that are refused

test "a wrong option is refused before the test begins" with scenarios {
  arguments = each(
    "--acid vinegar",
    "--millimoles -1",
    "--millimoles nan",
    "--probe-slope 1e300",
    "--probe-offset inf",
    "--probe-noise -1",
    "--probe-lag=-1s",
    "--slack -1",
    "--break-at 1m",
  )
  with_tool(() => {
    run = run_command(arguments)
    expect run.exit_code == 2 and run.stdout == "" and run.stderr.starts_with("titrate: ")
  })
}

test "a wrong pre-dose is named, and nothing runs" with scenarios {
  with_tool(() => {
    run = run_command("--predose {each("0.099", "11.5005")}")
    expect run.exit_code == 2 and run.stdout == ""
    expect run.stderr.contains("--predose") and run.stderr.contains("from 0.1 to 90")
  })
}

table Refusal    | arguments: Str                               | message: Str {
  no_weights     | "--weights="                                 | "one to six weights"
  seven          | "--weights 1,2,3,4,5,6,7"                    | "one to six weights"
  gap            | "--weights 80,,81"                           | "one to six weights"
  last_comma     | "--weights 80,"                              | "one to six weights"
  light          | "--weights 80,0.99"                          | "from 1 to 10000"
  heavy          | "--weights 10000.01"                         | "from 1 to 10000"
  huge           | "--weights 70000000000000000"                | "from 1 to 10000"
  fine_weight    | "--weights 80.120"                           | "up to two decimals"
  twice          | "--weights 80 --weights=81"                  | "--weights was given twice"
  twice_apart    | "--weights 80 --weights 81"                  | "--weights was given twice"
  both           | "--weights 80 --millimoles 1.25"             | "can't be used with --millimoles"
  lone_factor    | "--factor 1"                                 | "need --weights"
  lone_blank     | "--blank 0"                                  | "need --weights"
  lone_purity    | "--purity 100"                               | "need --weights"
  lone_limits    | "--limits 99,101"                            | "need --weights"
  lone_rsd       | "--max-rsd 0.5"                              | "--max-rsd needs --limits"
  unjudged_rsd   | "--weights 80,81 --max-rsd 0.5"              | "--max-rsd needs --limits"
  weak           | "--weights 80 --factor 0.8999"               | "from 0.9 to 1.1"
  strong         | "--weights 80 --factor 1.1001"               | "from 0.9 to 1.1"
  fine_factor    | "--weights 80 --factor 1.00001"              | "up to four decimals"
  negative_blank | "--weights 80 --blank -0.1"                  | "from 0 to 1,"
  large_blank    | "--weights 80 --blank 1.0001"                | "from 0 to 1,"
  fine_blank     | "--weights 80 --blank 0.00001"               | "up to four decimals"
  under_nothing  | "--weights 80 --purity -1"                   | "from 0 to 110"
  too_pure       | "--weights 80,81 --purity 100,110.001"       | "from 0 to 110"
  nan_purity     | "--weights 80 --purity nan"                  | "from 0 to 110"
  few_purities   | "--weights 80,81,82 --purity 99,100"         | "one for each portion"
  many_purities  | "--weights 80 --purity 99,100"               | "one for each portion"
  one_limit      | "--weights 80 --limits 99"                   | "low and then high"
  three_limits   | "--weights 80 --limits 99,100,101"           | "low and then high"
  backward       | "--weights 80 --limits 100.1,100.0"          | "low and then high"
  high_limit     | "--weights 80 --limits 99.00,200.01"         | "from 0 to 200"
  uneven         | "--weights 80 --limits 99.5,101"             | "the same number of decimals"
  padded         | "--weights 80 --limits 99.5,100.50"          | "the same number of decimals"
  fine_limits    | "--weights 80 --limits 99.500,100.500"       | "two at most"
  large_rsd      | "--weights 80 --limits 0,9 --max-rsd 100.01" | "from 0 to 100"
  fine_rsd       | "--weights 80 --limits 0,9 --max-rsd 0.501"  | "up to two decimals"
  light_first    | "--weights 19.99,80 --limits 99,101"         | "a verdict needs at least 20 mg in each portion"
  light_between  | "--limits 99,101 --weights 80,1,80"          | "a verdict needs at least 20 mg in each portion"
  light_last     | "--weights 20,19.99 --limits 99.0,101.0"     | "a verdict needs at least 20 mg in each portion"
  under_1_mg     | "--weights 80,0.99 --limits 99,101"          | "a verdict needs at least 20 mg in each portion"
}

test "a wrong option for a series is named, and nothing runs" with scenarios {
  refusal = each(Refusal.all)
  with_tool(() => {
    run = run_command(refusal.arguments)
    expect run.exit_code == 2 and run.stdout == "" and run.stderr.contains(refusal.message)
  })
}

test "both messages for a light portion give the limit that's enforced" with scenarios {
  words = "a verdict needs at least {series_options.min_judged_mg} mg in each portion"
  weight = each("0.99", "1")
  with_tool(() => {
    expect run_command("--weights {weight} --limits 99,101").stderr.contains(words)
  })
}

test "a tiny portion doesn't pass a weak batch" with scenarios {
  with_tool(() => {
    run = run_command("--acid hydrochloric --weights 1.14 --purity 98.5 --limits 99.0,101.0")
    expect run.exit_code == 2 and run.stdout == ""
    expect run.stderr.contains("a verdict needs at least 20 mg in each portion")
  })
}

// Exit codes

test "a report that can't be written exits with 3, whatever the outcome" with scenarios {
  arguments = each("--millimoles 0.02", "--probe-slope 90")
  with_tool(() => {
    process = start_command(arguments)
    process.close_output()
    expect process.wait_for_exit(1s) == 3
    expect process.stderr().contains("titrate: the report is incomplete")
  })
}

test "a series exits with its outcome, or with 3 if its report can't be written" with scenarios {
  (arguments, exit_code) = each(
    ("--weights 6", 0),
    ("--weights 20 --limits 99,101", 0),
    ("--weights 20 --limits 99,101 --purity 95", 4),
    ("--weights 20,20 --limits 90,101 --purity 95,100", 4),
    ("--weights 20,20 --limits 0,200 --purity 100,0", 1),
    ("--weights 20,20 --limits 0,200 --purity 100,0 --blank 1", 1),
  )

  with_tool(() => {
    expect run_command(arguments).exit_code == exit_code
    process = start_command(arguments)
    process.close_output()
    expect process.wait_for_exit(1s) == 3
  })
}
