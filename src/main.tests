// These tests run the real main on a simulated machine.
import server/scenarios { run_command, start_command }
import ./volume { Milliliters }

pub fn with_tool(scene: fn()) { scenarios.run(main, autostart: false, scene) }

// Checks the exit code and the whole report, but leaves out each plot, and cuts each table to its
// first `rows` readings. With no rows, the table's heading is left out too.
pub fn expect_report(arguments: Str, exit_code: Int, rows: Size, expected: Str) {
  with_tool(() => {
    run = run_command(arguments)
    var kept = List<Text>()
    for section in run.stdout.split_text("\n\n") {
      if section.starts_with("total mL") {
        if rows > 0 { kept.push(section.lines().first_items(1 + rows).join("\n")) }
      } else if not section.starts_with("pH\n") {
        kept.push(section)
      }
    }

    expect run.exit_code == exit_code and run.stderr == ""
    expect kept.join("\n\n") == "{expected}\n"
  })
}

test "a good test ends with its totals and the end point" with scenarios {
  with_tool(() => {
    run = run_command("")
    expect run.exit_code == 0 and run.stderr == ""
    expect run.stdout.starts_with("Probe:      slope 98.4%, offset 6.1 mV\n\n")
    expect run.stdout.contains("total mL   dose mL       pH\n  0.0000              3.186\n")
    expect run.stdout.contains(" 12.4970    0.0050    8.244\n 12.5020    0.0050    8.728\n")
    expect run.stdout.contains("\n 7 |{" ".repeat(60)}**\n")
    expect run.stdout.ends_with("""
      Delivered:  13.1655 mL (26331 steps)
      Fills:      3, with 111 steps of slack taken up
      Time:       12 min 25 s
      Faults:     none
      End point:  12.4995 mL (24999 steps)

      """)
  })
}

test "the printed doses add up to each total, and to what was delivered" with scenarios {
  // The pH falls in the first dose, since the noise is larger than the rise.
  with_tool(() => {
    report = run_command("--millimoles 2 --acid hydrochloric --probe-noise 0.08 --seed 3").stdout
    rows = report.split_text("\n\n").list()[1].lines()
    expect rows[1] == "  0.0000              1.397"
    var total: Milliliters = 0, previous_ph = 1.397, falls = 0
    for row in rows[2..] {
      [shown_total, dose, shown_ph] = row.words().list() else panic("not a dose: {row}")
      total += Milliliters.read(dose) else panic("not a volume: {dose}")
      expect shown_total == "{total}"
      ph = shown_ph.to_float() else panic("not a pH: {shown_ph}")
      if ph < previous_ph { falls += 1 }
      previous_ph = ph
    }

    expect falls > 0 and report.contains("Delivered:  {total} mL")
  })
}

test "an end point of just 0.1 mL is reported" with scenarios {
  expect_report("--acid acetic --millimoles 0.0099 --probe-noise 0", exit_code: 0, rows: 0, """
    Probe:      slope 98.4%, offset 6.1 mV

    Delivered:  0.6955 mL (1391 steps)
    Fills:      1, with 37 steps of slack taken up
    Time:       6 min 47 s
    Faults:     none
    End point:  0.1000 mL (200 steps)
    """)
}

test "the last check takes time, but isn't a fill and adds no slack" with scenarios {
  expect_report("--probe-noise 0", exit_code: 0, rows: 0, """
    Probe:      slope 98.4%, offset 6.1 mV

    Delivered:  13.1685 mL (26337 steps)
    Fills:      3, with 111 steps of slack taken up
    Time:       12 min 25 s
    Faults:     none
    End point:  12.4995 mL (24999 steps)
    """)
}

test "a report that can't be written exits with 3, whatever the outcome" with scenarios {
  arguments = each("--millimoles 0.02", "--probe-slope 90")
  with_tool(() => {
    process = start_command(arguments)
    process.close_output()
    expect process.wait_for_exit(1s) == 3
    expect process.stderr().contains("titrate: the report is incomplete")
  })
}

test "the seed chooses the noise" with scenarios {
  with_tool(() => {
    expect run_command("--seed 7") == run_command("--seed 7")
    expect run_command("--seed 7") != run_command("--seed 8")
  })
}

test "an option that's repeated takes its last value" with scenarios {
  with_tool(() => {
    expect run_command("--probe-noise 0 --probe-noise 0.1") == run_command("--probe-noise 0.1")
    expect run_command("--probe-noise 0 --probe-noise 0.1") != run_command("--probe-noise 0")
  })
}

test "a wrong option is refused before the test begins" with scenarios {
  arguments = each(
    "--acid vinegar",
    "--millimoles -1",
    "--millimoles nan",
    "--probe-slope 1e300",
    "--probe-offset inf",
    "--probe-noise -1",
    "--probe-lag=-1s",
    "--slack -1",
    "--break-at 1m",
  )
  with_tool(() => {
    run = run_command(arguments)
    expect run.exit_code == 2 and run.stdout == "" and run.stderr.starts_with("titrate: ")
  })
}

table Refusal    | arguments: Str                               | message: Str {
  no_weights     | "--weights="                                 | "one to six weights"
  seven          | "--weights 1,2,3,4,5,6,7"                    | "one to six weights"
  gap            | "--weights 80,,81"                           | "one to six weights"
  last_comma     | "--weights 80,"                              | "one to six weights"
  light          | "--weights 80,0.99"                          | "from 1 to 10000"
  heavy          | "--weights 10000.01"                         | "from 1 to 10000"
  huge           | "--weights 70000000000000000"                | "from 1 to 10000"
  fine_weight    | "--weights 80.120"                           | "up to two decimals"
  twice          | "--weights 80 --weights=81"                  | "--weights was given twice"
  both           | "--weights 80 --millimoles 1.25"             | "can't be used with --millimoles"
  lone_factor    | "--factor 1"                                 | "need --weights"
  lone_blank     | "--blank 0"                                  | "need --weights"
  lone_purity    | "--purity 100"                               | "need --weights"
  lone_limits    | "--limits 99,101"                            | "need --weights"
  lone_rsd       | "--max-rsd 0.5"                              | "--max-rsd needs --limits"
  unjudged_rsd   | "--weights 80,81 --max-rsd 0.5"              | "--max-rsd needs --limits"
  weak           | "--weights 80 --factor 0.8999"               | "from 0.9 to 1.1"
  strong         | "--weights 80 --factor 1.1001"               | "from 0.9 to 1.1"
  fine_factor    | "--weights 80 --factor 1.00001"              | "up to four decimals"
  negative_blank | "--weights 80 --blank -0.1"                  | "from 0 to 1,"
  large_blank    | "--weights 80 --blank 1.0001"                | "from 0 to 1,"
  fine_blank     | "--weights 80 --blank 0.00001"               | "up to four decimals"
  under_nothing  | "--weights 80 --purity -1"                   | "from 0 to 110"
  too_pure       | "--weights 80,81 --purity 100,110.001"       | "from 0 to 110"
  nan_purity     | "--weights 80 --purity nan"                  | "from 0 to 110"
  few_purities   | "--weights 80,81,82 --purity 99,100"         | "one for each portion"
  many_purities  | "--weights 80 --purity 99,100"               | "one for each portion"
  one_limit      | "--weights 80 --limits 99"                   | "low and then high"
  three_limits   | "--weights 80 --limits 99,100,101"           | "low and then high"
  backward       | "--weights 80 --limits 100.1,100.0"          | "low and then high"
  high_limit     | "--weights 80 --limits 99.00,200.01"         | "from 0 to 200"
  uneven         | "--weights 80 --limits 99.5,101"             | "the same number of decimals"
  padded         | "--weights 80 --limits 99.5,100.50"          | "the same number of decimals"
  fine_limits    | "--weights 80 --limits 99.500,100.500"       | "two at most"
  large_rsd      | "--weights 80 --limits 0,9 --max-rsd 100.01" | "from 0 to 100"
  fine_rsd       | "--weights 80 --limits 0,9 --max-rsd 0.501"  | "up to two decimals"
  light_first    | "--weights 19.99,80 --limits 99,101"         | "a verdict needs at least 20 mg in each portion"
  light_between  | "--limits 99,101 --weights 80,1,80"          | "a verdict needs at least 20 mg in each portion"
  light_last     | "--weights 20,19.99 --limits 99.0,101.0"     | "a verdict needs at least 20 mg in each portion"
  under_1_mg     | "--weights 80,0.99 --limits 99,101"          | "a verdict needs at least 20 mg in each portion"
}

test "a wrong option for a series is named, and nothing runs" with scenarios {
  refusal = each(Refusal.all)
  with_tool(() => {
    run = run_command(refusal.arguments)
    expect run.exit_code == 2 and run.stdout == "" and run.stderr.contains(refusal.message)
  })
}

test "the ends of each range for a series are accepted" {
  words = each(
    "--weights 1,10000,1.00,10000.00,5,6 --purity 0,110,99.12345,1,2,3",
    "--weights 20 --factor 0.9 --blank 0 --limits 0,0 --max-rsd 0",
    "--weights 20.00,10000 --factor 1.1000 --blank 1.0000 --limits 200.00,200.00 --max-rsd 100.00",
  )

  expect cli.parse<Options>("titrate", words.words().list()) succeeds
}

test "a series exits with its outcome, or with 3 if its report can't be written" with scenarios {
  (arguments, exit_code) = each(
    ("--weights 6", 0),
    ("--weights 20 --limits 99,101", 0),
    ("--weights 20 --limits 99,101 --purity 95", 4),
    ("--weights 20,20 --limits 90,101 --purity 95,100", 4),
    ("--weights 20,20 --limits 0,200 --purity 100,0", 1),
    ("--weights 20,20 --limits 0,200 --purity 100,0 --blank 1", 1),
  )

  with_tool(() => {
    expect run_command(arguments).exit_code == exit_code
    process = start_command(arguments)
    process.close_output()
    expect process.wait_for_exit(1s) == 3
  })
}

test "a tiny portion doesn't pass a weak batch" with scenarios {
  with_tool(() => {
    run = run_command("--acid hydrochloric --weights 1.14 --purity 98.5 --limits 99.0,101.0")
    expect run.exit_code == 2 and run.stdout == ""
    expect run.stderr.contains("a verdict needs at least 20 mg in each portion")
  })
}

test "the help gives the least weight for a verdict" with scenarios {
  with_tool(() => {
    lines = run_command("--help").stdout.lines()
    expect lines.any(line => line.contains("--limits") and line.contains("20 mg"))
  })
}

test "a wrong pre-dose is named, and nothing runs" with scenarios {
  with_tool(() => {
    run = run_command("--predose {each("0.099", "11.5005")}")
    expect run.exit_code == 2 and run.stdout == ""
    expect run.stderr.contains("--predose") and run.stderr.contains("from 0.1 to 90")
  })
}

test "the help describes the pre-dose" with scenarios {
  with_tool(() => {
    expect run_command("--help").stdout.contains("--predose ML           pour 0.1 to 90 mL")
  })
}

test "a pre-dose past the end point isn't reported as the end point" with scenarios {
  // The sample takes 12.5 mL, and reaches pH 11 at about 13.1 mL.
  with_tool(() => {
    run = run_command("--predose {each("12.52", "12.6", "13.5", "90")}")
    expect run.exit_code == 1
    expect run.stdout.ends_with("""
      Fault:      the curve has no clear jump after the pre-dose: use a smaller one, or none
      No result.

      """)
  })
}

test "a pre-dose doesn't make up for a weak batch" with scenarios {
  // A pure portion would take 12.49 mL, and these take 12.37 mL.
  with_tool(() => {
    run = run_command("--weights 75,75 --purity 99 --limits 99.5,100.5 --predose 12.45")
    expect run.exit_code == 1 and run.stdout.ends_with("No assay: portion 1 has no result.\n")
  })
}

test "a slow, noisy probe gives no result after a pre-dose past the end point" with scenarios {
  // These take 30, 12.5, 10, 20 and 89.5629 mL. The last still reads under pH 9.
  (acid, millimoles, predose, lag, noise, seed) = each(
    ("citric", "1", "30.06", "6.6s", "0.13", 5035),
    ("acetic", "1.25", "12.625", "6.5s", "0.128", 68),
    ("hydrochloric", "1", "10.231", "5.2s", "0.137", 2676),
    ("tartaric", "1", "20.399", "7.3s", "0.125", 6773),
    ("acetic", "8.956287", "89.564", "6.9s", "0.135", 1329),
  )

  with_tool(() => {
    run = run_command(
      "--acid {acid} --millimoles {millimoles} --predose {predose} "
        + "--probe-lag {lag} --probe-noise {noise} --seed {seed}"
    )
    expect run.exit_code == 1 and run.stdout.ends_with("No result.\n")
  })
}

test "a slow, noisy probe gives boric acid no result after a pre-dose" with scenarios {
  arguments = each(
    "--millimoles 0.3 --predose 2.801 --probe-lag 7.6s --probe-noise 0.084 --seed 1478",
    "--weights 18.55 --predose 2.694 --probe-lag 8s --probe-noise 0.121 --seed 3758",
    "--weights 31.19 --blank 1 --predose 1.123 --probe-lag 7.3s --probe-noise 0.115 --seed 6526",
  )

  with_tool(() => {
    run = run_command("--acid boric {arguments}")
    expect run.exit_code == 1 and run.stdout.contains("\nNo result.\n")
  })
}

test "a pre-dose of 11.5 mL brings the usual test under 9 minutes" with scenarios {
  expect_report("--predose 11.5 --probe-noise 0", exit_code: 0, rows: 4, """
    Probe:      slope 98.4%, offset 6.1 mV

    total mL   dose mL       pH
      0.0000              3.187
     11.5000   11.5000    5.819
     11.5050    0.0050    5.822
     11.5150    0.0100    5.827

    Delivered:  13.1605 mL (26321 steps)
    Fills:      3, with 111 steps of slack taken up
    Time:       8 min 37 s
    Faults:     none
    End point:  12.4995 mL (24999 steps)
    """)
}

test "a pre-dose can have three decimals, and needs no refill" with scenarios {
  arguments = "--acid hydrochloric --millimoles 0.3 --predose 2.125 --probe-noise 0"
  expect_report(arguments, exit_code: 0, rows: 4, """
    Probe:      slope 98.4%, offset 6.1 mV

    total mL   dose mL       pH
      0.0000              2.222
      2.1250    2.1250    2.773
      2.1300    0.0050    2.775
      2.1400    0.0100    2.781

    Delivered:  3.6205 mL (7241 steps)
    Fills:      1, with 37 steps of slack taken up
    Time:       7 min 50 s
    Faults:     none
    End point:  2.9980 mL (5996 steps)
    """)
}

test "a series with a pre-dose passes" with scenarios {
  arguments = "--acid citric --weights 80.12,79.6 --purity 99.8 --blank 0.05 --limits 99.5,100.5 "
    + "--predose 11.5 --probe-noise 0"
  expect_report(arguments, exit_code: 0, rows: 4, """
    Portion 1 of 2: 80.12 mg

    Probe:      slope 98.4%, offset 6.1 mV

    total mL   dose mL       pH
      0.0000              2.654
     11.5000   11.5000    6.887
     11.5050    0.0050    6.888
     11.5150    0.0100    6.895

    Delivered:  13.2160 mL (26432 steps)
    Fills:      3, with 111 steps of slack taken up
    Time:       8 min 28 s
    Faults:     none
    End point:  12.5355 mL (25071 steps)

    Portion 2 of 2: 79.60 mg

    Probe:      slope 98.4%, offset 6.0 mV

    total mL   dose mL       pH
      0.0000              2.655
     11.5000   11.5000    6.928
     11.5050    0.0050    6.930
     11.5150    0.0100    6.937

    Delivered:  13.2080 mL (26416 steps)
    Fills:      3, with 111 steps of slack taken up
    Time:       8 min 17 s
    Faults:     none
    End point:  12.4550 mL (24910 steps)

    Material:   citric acid, 192.12 g/mol
    Titrant:    factor 1.0000, blank 0.0500 mL
    Assay 1:    99.8%
    Assay 2:    99.8%
    Mean:       99.8%
    RSD:        0.00%
    Limits:     99.5% to 100.5%, RSD at most 0.50%
    Verdict:    PASS
    """)
}

test "the largest pre-dose counts none of its refills or slack" with scenarios {
  arguments = "--acid tartaric --millimoles 4.7 --slack 120 --predose 90 --probe-noise 0"
  expect_report(arguments, exit_code: 0, rows: 4, """
    Probe:      slope 98.4%, offset 6.1 mV

    total mL   dose mL       pH
      0.0000              2.024
     90.0000   90.0000    5.375
     90.0050    0.0050    5.375
     90.0150    0.0100    5.376

    Delivered:  95.6285 mL (191257 steps)
    Fills:      20, with 2400 steps of slack taken up
    Time:       15 min 59 s
    Faults:     none
    End point:  94.0000 mL (188000 steps)
    """)
}

test "a valve that jams in a pre-dose leaves no row for it, and its steps in the total"
    with scenarios {
  arguments = "--predose 11.5 --break valve --break-at 82s --probe-noise 0"
  expect_report(arguments, exit_code: 1, rows: 4, """
    Probe:      slope 98.4%, offset 6.1 mV

    total mL   dose mL       pH
      0.0000              3.187

    Delivered:  9.9990 mL (19998 steps)
    Fills:      2, with 74 steps of slack taken up
    Time:       1 min 30 s
    Fault:      the valve stuck while turning to the bottle
    No result.
    """)
}

test "a probe that fails calibration gets no pre-dose" with scenarios {
  expect_report("--predose 11.5 --probe-slope 90 --probe-noise 0", exit_code: 1, rows: 0, """
    Delivered:  0.0000 mL (0 steps)
    Fills:      0, with 0 steps of slack taken up
    Time:       0 min 30 s
    Fault:      the probe failed calibration: its slope is 89.9%, and must be 95% to 105%
    No result.
    """)
}

test "a pre-dose is one point of the plot" with scenarios {
  with_tool(() => {
    expect run_command("--predose 11.5 --probe-noise 0").stdout.contains("""
       6 |                                                        ***  :
         |                                                             :
       5 |                                                             :
         |                                                             :
       4 |                                                             :
         |                                                             :
       3 |*                                                            :
         +-----------------------------------------------------------------
          0                                                      13.1605 mL
      """)
  })
}

test "a slow, noisy probe doesn't pass a weak batch if the pre-dose overshoots" with scenarios {
  arguments = "--acid lactic --weights 45 --purity 93 --limits 98.0,102.0 --predose 4.89 "
    + "--probe-lag 6.3s --probe-noise 0.13 --seed 6526"
  expect_report(arguments, exit_code: 1, rows: 4, """
    Portion 1 of 1: 45.00 mg

    Probe:      slope 98.3%, offset 6.0 mV

    total mL   dose mL       pH
      0.0000              2.969
      4.8900    4.8900   10.649
      4.8950    0.0050   10.659
      4.9050    0.0100   10.662

    Delivered:  5.2200 mL (10440 steps)
    Fills:      2, with 74 steps of slack taken up
    Time:       6 min 13 s
    Fault:      the curve has no clear jump after the pre-dose: use a smaller one, or none
    No result.

    No assay: portion 1 has no result.
    """)
}

test "a slow, noisy probe fails a weak batch if the pre-dose stops short" with scenarios {
  arguments = "--acid lactic --weights 45 --purity 93 --limits 98.0,102.0 --predose 4.5 "
    + "--probe-lag 6.3s --probe-noise 0.13 --seed 6526"
  expect_report(arguments, exit_code: 4, rows: 4, """
    Portion 1 of 1: 45.00 mg

    Probe:      slope 98.3%, offset 6.0 mV

    total mL   dose mL       pH
      0.0000              2.969
      4.5000    4.5000    5.349
      4.5050    0.0050    5.368
      4.5150    0.0100    5.400

    Delivered:  5.3115 mL (10623 steps)
    Fills:      2, with 74 steps of slack taken up
    Time:       20 min 7 s
    Faults:     none
    End point:  4.6450 mL (9290 steps)

    Material:   lactic acid, 90.08 g/mol
    Titrant:    factor 1.0000, blank 0.0000 mL
    Assay 1:    93.0%
    Limits:     98.0% to 102.0%, RSD at most 0.50%
    Verdict:    FAIL: assay 1 is outside the limits
    """)
}

test "a pre-dose that passes the end point still runs to pH 11 and its last check" with scenarios {
  arguments = "--acid citric --millimoles 1 --predose 30.06 --probe-lag 6.6s --probe-noise 0.13 "
    + "--seed 5035"
  expect_report(arguments, exit_code: 1, rows: 4, """
    Probe:      slope 98.3%, offset 6.1 mV

    total mL   dose mL       pH
      0.0000              2.452
     30.0600   30.0600    9.898
     30.0650    0.0050    9.915
     30.0750    0.0100    9.989

    Delivered:  30.8965 mL (61793 steps)
    Fills:      7, with 259 steps of slack taken up
    Time:       11 min 32 s
    Fault:      the curve has no clear jump after the pre-dose: use a smaller one, or none
    No result.
    """)
}

test "a pre-dose that takes boric acid past pH 9 still runs to its last check" with scenarios {
  arguments = "--acid boric --millimoles 0.3 --predose 2.801 --probe-lag 7.6s --probe-noise 0.084 "
    + "--seed 1478"
  expect_report(arguments, exit_code: 1, rows: 4, """
    Probe:      slope 98.3%, offset 6.3 mV

    total mL   dose mL       pH
      0.0000              5.738
      2.8010    2.8010   10.220
      2.8060    0.0050   10.228
      2.8160    0.0100   10.241

    Delivered:  3.5420 mL (7084 steps)
    Fills:      1, with 37 steps of slack taken up
    Time:       7 min 41 s
    Fault:      the curve has no clear jump after the pre-dose: use a smaller one, or none
    No result.
    """)
}

test "a pre-dose that's too large for the first portion ends the series" with scenarios {
  arguments = "--acid citric --weights 160.12,159.6,161.05 --purity 95 --limits 99.5,100.5 "
    + "--predose 24 --probe-noise 0"
  expect_report(arguments, exit_code: 1, rows: 4, """
    Portion 1 of 3: 160.12 mg

    Probe:      slope 98.4%, offset 6.1 mV

    total mL   dose mL       pH
      0.0000              2.509
     24.0000   24.0000   10.524
     24.0050    0.0050   10.533
     24.0150    0.0100   10.549

    Delivered:  24.5960 mL (49192 steps)
    Fills:      5, with 185 steps of slack taken up
    Time:       4 min 10 s
    Fault:      the curve has no clear jump after the pre-dose: use a smaller one, or none
    No result.

    No assay: portion 1 has no result.
    """)
}

test "a dead probe is named before a pre-dose that read pH 10" with scenarios {
  arguments = "--predose 2 --break freeze --break-at 28s --probe-noise 0"
  expect_report(arguments, exit_code: 1, rows: 4, """
    Probe:      slope 98.4%, offset 6.1 mV

    total mL   dose mL       pH
      0.0000             10.000
      2.0000    2.0000   10.000
      2.0050    0.0050   10.000
      2.0150    0.0100   10.000

    Delivered:  5.2750 mL (10550 steps)
    Fills:      2, with 74 steps of slack taken up
    Time:       1 min 39 s
    Fault:      the probe has stopped responding: its pH moved by under 0.005 in 5 mL
    No result.
    """)
}
