// How the command reports a series: its assays, its verdict, or why it has neither.
import server/scenarios { run_command }
import ../assay { Milligrams }
import ../chemistry { Acid }
import ../main { expect_report, with_tool }

with scenarios

type Light = Int where 100 <= it <= 4000  // Hundredths of a milligram.

// Assays

test "the first portion's report is a single test's, between empty lines" {
  with_tool(() => {
    single = run_command("--millimoles 1").stdout
    expect run_command("--weights 60.05").stdout
      .starts_with("Portion 1 of 1: 60.05 mg\n\n{single}\nMaterial:   acetic acid, 60.05 g/mol\n")
  })
}

test "one portion without limits gets only an assay, to two decimals" {
  expect_report("--weights 75 --probe-noise 0", exit_code: 0, rows: 0, """
    Portion 1 of 1: 75.00 mg

    Probe:      slope 98.4%, offset 6.1 mV

    Delivered:  13.1540 mL (26308 steps)
    Fills:      3, with 111 steps of slack taken up
    Time:       12 min 22 s
    Faults:     none
    End point:  12.4890 mL (24978 steps)

    Material:   acetic acid, 60.05 g/mol
    Titrant:    factor 1.0000, blank 0.0000 mL
    Assay 1:    100.00%
    """)
}

test "without limits, the lightest portion still gets an assay" {
  with_tool(() => {
    run = run_command("--weights 1")
    expect run.exit_code == 0 and run.stdout.contains("\nAssay 1:    ")
  })
}

test "without limits, portions under 20 mg get assays, a mean and an RSD" {
  arguments = "--acid hydrochloric --weights 1.14,19.99 --purity 98.5 --probe-noise 0"
  expect_report(arguments, exit_code: 0, rows: 0, """
    Portion 1 of 2: 1.14 mg

    Probe:      slope 98.4%, offset 6.1 mV

    Delivered:  0.8165 mL (1633 steps)
    Fills:      1, with 37 steps of slack taken up
    Time:       6 min 45 s
    Faults:     none
    End point:  0.3075 mL (615 steps)

    Portion 2 of 2: 19.99 mg

    Probe:      slope 98.4%, offset 6.0 mV

    Delivered:  6.0640 mL (12128 steps)
    Fills:      2, with 74 steps of slack taken up
    Time:       8 min 50 s
    Faults:     none
    End point:  5.4000 mL (10800 steps)

    Material:   hydrochloric acid, 36.46 g/mol
    Titrant:    factor 1.0000, blank 0.0000 mL
    Assay 1:    98.35%
    Assay 2:    98.49%
    Mean:       98.42%
    RSD:        0.10%
    """)
}

// Verdicts

test "a batch of citric acid passes, with a factor and a blank" {
  arguments = "--acid citric --weights 80.12,79.6,81.05 --purity 99.8 --factor 1.0023 --blank 0.05 "
    + "--limits 99.5,100.5 --probe-noise 0"
  expect_report(arguments, exit_code: 0, rows: 0, """
    Portion 1 of 3: 80.12 mg

    Probe:      slope 98.4%, offset 6.1 mV

    Delivered:  13.2355 mL (26471 steps)
    Fills:      3, with 111 steps of slack taken up
    Time:       14 min 34 s
    Faults:     none
    End point:  12.5070 mL (25014 steps)

    Portion 2 of 3: 79.60 mg

    Probe:      slope 98.4%, offset 6.0 mV

    Delivered:  13.1600 mL (26320 steps)
    Fills:      3, with 111 steps of slack taken up
    Time:       14 min 23 s
    Faults:     none
    End point:  12.4265 mL (24853 steps)

    Portion 3 of 3: 81.05 mg

    Probe:      slope 98.4%, offset 6.0 mV

    Delivered:  13.3680 mL (26736 steps)
    Fills:      3, with 111 steps of slack taken up
    Time:       14 min 24 s
    Faults:     none
    End point:  12.6515 mL (25303 steps)

    Material:   citric acid, 192.12 g/mol
    Titrant:    factor 1.0023, blank 0.0500 mL
    Assay 1:    99.8%
    Assay 2:    99.8%
    Assay 3:    99.8%
    Mean:       99.8%
    RSD:        0.00%
    Limits:     99.5% to 100.5%, RSD at most 0.50%
    Verdict:    PASS
    """)
}

test "an assay outside the limits is named before a high RSD" {
  arguments = "--acid tartaric --weights 90,92.5,91.2 --purity 100,99.5,100.1 --limits 99.7,100.5 "
    + "--max-rsd 0.2 --probe-noise 0"
  expect_report(arguments, exit_code: 4, rows: 0, """
    Portion 1 of 3: 90.00 mg

    Probe:      slope 98.4%, offset 6.1 mV

    Delivered:  12.7465 mL (25493 steps)
    Fills:      3, with 111 steps of slack taken up
    Time:       12 min 17 s
    Faults:     none
    End point:  11.9920 mL (23984 steps)

    Portion 2 of 3: 92.50 mg

    Probe:      slope 98.4%, offset 6.0 mV

    Delivered:  13.0045 mL (26009 steps)
    Fills:      3, with 111 steps of slack taken up
    Time:       12 min 7 s
    Faults:     none
    End point:  12.2645 mL (24529 steps)

    Portion 3 of 3: 91.20 mg

    Probe:      slope 98.4%, offset 6.0 mV

    Delivered:  12.9140 mL (25828 steps)
    Fills:      3, with 111 steps of slack taken up
    Time:       12 min 7 s
    Faults:     none
    End point:  12.1645 mL (24329 steps)

    Material:   tartaric acid, 150.09 g/mol
    Titrant:    factor 1.0000, blank 0.0000 mL
    Assay 1:    100.0%
    Assay 2:    99.5%
    Assay 3:    100.1%
    Mean:       99.9%
    RSD:        0.32%
    Limits:     99.7% to 100.5%, RSD at most 0.20%
    Verdict:    FAIL: assay 2 is outside the limits
    """)
}

test "portions that disagree fail on the RSD of their unrounded assays" {
  arguments = "--acid lactic --weights 110,112 --purity 88.4,91 --limits 88,92 --probe-noise 0"
  expect_report(arguments, exit_code: 4, rows: 0, """
    Portion 1 of 2: 110.00 mg

    Probe:      slope 98.4%, offset 6.1 mV

    Delivered:  11.4585 mL (22917 steps)
    Fills:      3, with 111 steps of slack taken up
    Time:       11 min 24 s
    Faults:     none
    End point:  10.7945 mL (21589 steps)

    Portion 2 of 2: 112.00 mg

    Probe:      slope 98.4%, offset 6.0 mV

    Delivered:  11.9370 mL (23874 steps)
    Fills:      3, with 111 steps of slack taken up
    Time:       11 min 12 s
    Faults:     none
    End point:  11.3135 mL (22627 steps)

    Material:   lactic acid, 90.08 g/mol
    Titrant:    factor 1.0000, blank 0.0000 mL
    Assay 1:    88%
    Assay 2:    91%
    Mean:       90%
    RSD:        2.05%
    Limits:     88% to 92%, RSD at most 0.50%
    Verdict:    FAIL: the RSD is too high
    """)
}

test "a mean within the limits doesn't excuse an assay outside them" {
  arguments = "--weights 30,30.4 --purity 99.47,99.46 --limits 99.5,100.5 --probe-noise 0"
  expect_report(arguments, exit_code: 4, rows: 0, """
    Portion 1 of 2: 30.00 mg

    Probe:      slope 98.4%, offset 6.1 mV

    Delivered:  5.6305 mL (11261 steps)
    Fills:      2, with 74 steps of slack taken up
    Time:       11 min 2 s
    Faults:     none
    End point:  4.9685 mL (9937 steps)

    Portion 2 of 2: 30.40 mg

    Probe:      slope 98.4%, offset 6.0 mV

    Delivered:  5.6810 mL (11362 steps)
    Fills:      2, with 74 steps of slack taken up
    Time:       10 min 52 s
    Faults:     none
    End point:  5.0345 mL (10069 steps)

    Material:   acetic acid, 60.05 g/mol
    Titrant:    factor 1.0000, blank 0.0000 mL
    Assay 1:    99.5%
    Assay 2:    99.4%
    Mean:       99.5%
    RSD:        0.00%
    Limits:     99.5% to 100.5%, RSD at most 0.50%
    Verdict:    FAIL: assay 2 is outside the limits
    """)
}

test "a portion of exactly 20 mg gets a verdict" {
  arguments = "--acid hydrochloric --weights 20 --purity 98.5 --limits 99.0,101.0 --probe-noise 0"
  expect_report(arguments, exit_code: 4, rows: 4, """
    Portion 1 of 1: 20.00 mg

    Probe:      slope 98.4%, offset 6.1 mV

    total mL   dose mL       pH
      0.0000              1.966
      0.0050    0.0050    1.965
      0.0150    0.0100    1.966
      0.0350    0.0200    1.967

    Delivered:  6.0645 mL (12129 steps)
    Fills:      2, with 74 steps of slack taken up
    Time:       9 min 1 s
    Faults:     none
    End point:  5.4025 mL (10805 steps)

    Material:   hydrochloric acid, 36.46 g/mol
    Titrant:    factor 1.0000, blank 0.0000 mL
    Assay 1:    98.5%
    Limits:     99.0% to 101.0%, RSD at most 0.50%
    Verdict:    FAIL: assay 1 is outside the limits
    """)
}

test "a batch that's 0.15 points from a limit gets the right verdict or none" (
  acid: Acid,
  hundredths: Light,
  seed: u8,
) {
  (purity, verdict) = each(("98.85", "FAIL"), ("99.15", "PASS"), ("101.15", "FAIL"))
  with_tool(() => {
    run = run_command(
      "--acid {acid.name} --weights {Milligrams.units(hundredths)} --purity {purity} "
        + "--limits 99.00,101.00 --seed {seed}"
    )
    if run.stdout.contains("Verdict:") { expect run.stdout.contains("Verdict:    {verdict}") }
  })
}

// A series that ends early

test "a breakdown is timed from the start of the series, and ends it" {
  arguments = "--weights 30,31,32 --limits 99.5,100.5 --break slip --break-at 15m --probe-noise 0"
  expect_report(arguments, exit_code: 1, rows: 0, """
    Portion 1 of 3: 30.00 mg

    Probe:      slope 98.4%, offset 6.1 mV

    Delivered:  5.6580 mL (11316 steps)
    Fills:      2, with 74 steps of slack taken up
    Time:       11 min 2 s
    Faults:     none
    End point:  4.9950 mL (9990 steps)

    Portion 2 of 3: 31.00 mg

    Probe:      slope 98.4%, offset 6.0 mV

    Delivered:  4.9995 mL (9999 steps)
    Fills:      1, with 37 steps of slack taken up
    Time:       5 min 27 s
    Fault:      the motor has lost steps: the count is out by 100 steps
    No result.

    No assay: portion 2 has no result.
    """)
}

test "a portion that's too near the blank ends the series" {
  arguments = "--acid hydrochloric --weights 20,20 --purity 1.5 --blank 0.5 --probe-noise 0"
  expect_report(arguments, exit_code: 1, rows: 0, """
    Portion 1 of 2: 20.00 mg

    Probe:      slope 98.4%, offset 6.1 mV

    Delivered:  1.1970 mL (2394 steps)
    Fills:      1, with 37 steps of slack taken up
    Time:       7 min 16 s
    Faults:     none
    End point:  0.5835 mL (1167 steps)

    No assay: portion 1 took under 0.1 mL beyond the blank.
    """)
}
