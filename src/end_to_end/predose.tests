// How the command reports a test or a series that has a pre-dose.
import server/scenarios { run_command }
import ../main { expect_report, with_tool }

with scenarios

// A pre-dose that stops short

test "a pre-dose of 11.5 mL brings the usual test under 9 minutes" {
  expect_report("--predose 11.5 --probe-noise 0", exit_code: 0, rows: 4, """
    Probe:      slope 98.4%, offset 6.1 mV

    total mL   dose mL       pH
      0.0000              3.187
     11.5000   11.5000    5.819
     11.5050    0.0050    5.822
     11.5150    0.0100    5.827

    Delivered:  13.1605 mL (26321 steps)
    Fills:      3, with 111 steps of slack taken up
    Time:       8 min 37 s
    Faults:     none
    End point:  12.4995 mL (24999 steps)
    """)
}

test "a pre-dose is one point of the plot" {
  with_tool(() => {
    expect run_command("--predose 11.5 --probe-noise 0").stdout.contains("""
       6 |                                                        ***  :
         |                                                             :
       5 |                                                             :
         |                                                             :
       4 |                                                             :
         |                                                             :
       3 |*                                                            :
         +-----------------------------------------------------------------
          0                                                      13.1605 mL
      """)
  })
}

test "a pre-dose can have three decimals, and needs no refill" {
  arguments = "--acid hydrochloric --millimoles 0.3 --predose 2.125 --probe-noise 0"
  expect_report(arguments, exit_code: 0, rows: 4, """
    Probe:      slope 98.4%, offset 6.1 mV

    total mL   dose mL       pH
      0.0000              2.222
      2.1250    2.1250    2.773
      2.1300    0.0050    2.775
      2.1400    0.0100    2.781

    Delivered:  3.6205 mL (7241 steps)
    Fills:      1, with 37 steps of slack taken up
    Time:       7 min 50 s
    Faults:     none
    End point:  2.9980 mL (5996 steps)
    """)
}

test "the largest pre-dose counts none of its refills or slack" {
  arguments = "--acid tartaric --millimoles 4.7 --slack 120 --predose 90 --probe-noise 0"
  expect_report(arguments, exit_code: 0, rows: 4, """
    Probe:      slope 98.4%, offset 6.1 mV

    total mL   dose mL       pH
      0.0000              2.024
     90.0000   90.0000    5.375
     90.0050    0.0050    5.375
     90.0150    0.0100    5.376

    Delivered:  95.6285 mL (191257 steps)
    Fills:      20, with 2400 steps of slack taken up
    Time:       15 min 59 s
    Faults:     none
    End point:  94.0000 mL (188000 steps)
    """)
}

test "a series with a pre-dose passes" {
  arguments = "--acid citric --weights 80.12,79.6 --purity 99.8 --blank 0.05 --limits 99.5,100.5 "
    + "--predose 11.5 --probe-noise 0"
  expect_report(arguments, exit_code: 0, rows: 4, """
    Portion 1 of 2: 80.12 mg

    Probe:      slope 98.4%, offset 6.1 mV

    total mL   dose mL       pH
      0.0000              2.654
     11.5000   11.5000    6.887
     11.5050    0.0050    6.888
     11.5150    0.0100    6.895

    Delivered:  13.2160 mL (26432 steps)
    Fills:      3, with 111 steps of slack taken up
    Time:       8 min 28 s
    Faults:     none
    End point:  12.5355 mL (25071 steps)

    Portion 2 of 2: 79.60 mg

    Probe:      slope 98.4%, offset 6.0 mV

    total mL   dose mL       pH
      0.0000              2.655
     11.5000   11.5000    6.928
     11.5050    0.0050    6.930
     11.5150    0.0100    6.937

    Delivered:  13.2080 mL (26416 steps)
    Fills:      3, with 111 steps of slack taken up
    Time:       8 min 17 s
    Faults:     none
    End point:  12.4550 mL (24910 steps)

    Material:   citric acid, 192.12 g/mol
    Titrant:    factor 1.0000, blank 0.0500 mL
    Assay 1:    99.8%
    Assay 2:    99.8%
    Mean:       99.8%
    RSD:        0.00%
    Limits:     99.5% to 100.5%, RSD at most 0.50%
    Verdict:    PASS
    """)
}

test "a slow, noisy probe fails a weak batch if the pre-dose stops short" {
  arguments = "--acid lactic --weights 45 --purity 93 --limits 98.0,102.0 --predose 4.5 "
    + "--probe-lag 6.3s --probe-noise 0.13 --seed 6526"
  expect_report(arguments, exit_code: 4, rows: 4, """
    Portion 1 of 1: 45.00 mg

    Probe:      slope 98.3%, offset 6.0 mV

    total mL   dose mL       pH
      0.0000              2.969
      4.5000    4.5000    5.349
      4.5050    0.0050    5.368
      4.5150    0.0100    5.400

    Delivered:  5.3115 mL (10623 steps)
    Fills:      2, with 74 steps of slack taken up
    Time:       20 min 7 s
    Faults:     none
    End point:  4.6450 mL (9290 steps)

    Material:   lactic acid, 90.08 g/mol
    Titrant:    factor 1.0000, blank 0.0000 mL
    Assay 1:    93.0%
    Limits:     98.0% to 102.0%, RSD at most 0.50%
    Verdict:    FAIL: assay 1 is outside the limits
    """)
}

test "a pre-dose 0.008 mL short of a sharp jump can still get a result" {
  expect_report("--predose 12.492 --probe-noise 0", exit_code: 0, rows: 4, """
    Probe:      slope 98.4%, offset 6.1 mV

    total mL   dose mL       pH
      0.0000              3.187
     12.4920   12.4920    7.926
     12.4970    0.0050    8.244
     12.5020    0.0050    8.728

    Delivered:  13.1685 mL (26337 steps)
    Fills:      3, with 111 steps of slack taken up
    Time:       5 min 55 s
    Faults:     none
    End point:  12.4995 mL (24999 steps)
    """)
}

test "a pre-dose 0.01 mL short of a broad jump gets no result" {
  // The jump is the second dose after it, and isn't steep enough to allow for a late reading.
  expect_report("--millimoles 5 --predose 49.99 --probe-noise 0", exit_code: 1, rows: 4, """
    Probe:      slope 98.4%, offset 6.1 mV

    total mL   dose mL       pH
      0.0000              2.883
     49.9900   49.9900    8.368
     49.9950    0.0050    8.533
     50.0000    0.0050    8.729

    Delivered:  51.1490 mL (102298 steps)
    Fills:      11, with 407 steps of slack taken up
    Time:       8 min 58 s
    Fault:      the curve has no clear jump after the pre-dose: use a smaller one, or none
    No result.
    """)
}

// A pre-dose that passes the end point

test "a pre-dose past the end point isn't reported as the end point" {
  // The sample takes 12.5 mL, and reaches pH 11 at about 13.1 mL.
  with_tool(() => {
    run = run_command("--predose {each("12.52", "12.6", "13.5", "90")}")
    expect run.exit_code == 1
    expect run.stdout.ends_with("""
      Fault:      the curve has no clear jump after the pre-dose: use a smaller one, or none
      No result.

      """)
  })
}

test "a pre-dose that passes the end point still runs to pH 11 and its last check" {
  arguments = "--acid citric --millimoles 1 --predose 30.06 --probe-lag 6.6s --probe-noise 0.13 "
    + "--seed 5035"
  expect_report(arguments, exit_code: 1, rows: 4, """
    Probe:      slope 98.3%, offset 6.1 mV

    total mL   dose mL       pH
      0.0000              2.452
     30.0600   30.0600    9.898
     30.0650    0.0050    9.915
     30.0750    0.0100    9.989

    Delivered:  30.8965 mL (61793 steps)
    Fills:      7, with 259 steps of slack taken up
    Time:       11 min 32 s
    Fault:      the curve has no clear jump after the pre-dose: use a smaller one, or none
    No result.
    """)
}

test "a pre-dose that's too large for the first portion ends the series" {
  arguments = "--acid citric --weights 160.12,159.6,161.05 --purity 95 --limits 99.5,100.5 "
    + "--predose 24 --probe-noise 0"
  expect_report(arguments, exit_code: 1, rows: 4, """
    Portion 1 of 3: 160.12 mg

    Probe:      slope 98.4%, offset 6.1 mV

    total mL   dose mL       pH
      0.0000              2.509
     24.0000   24.0000   10.524
     24.0050    0.0050   10.533
     24.0150    0.0100   10.549

    Delivered:  24.5960 mL (49192 steps)
    Fills:      5, with 185 steps of slack taken up
    Time:       4 min 10 s
    Fault:      the curve has no clear jump after the pre-dose: use a smaller one, or none
    No result.

    No assay: portion 1 has no result.
    """)
}

test "a pre-dose doesn't make up for a weak batch" {
  // A pure portion would take 12.49 mL, and these take 12.37 mL.
  with_tool(() => {
    run = run_command("--weights 75,75 --purity 99 --limits 99.5,100.5 --predose 12.45")
    expect run.exit_code == 1 and run.stdout.ends_with("No assay: portion 1 has no result.\n")
  })
}

test "a slow, noisy probe gives no result after a pre-dose past the end point" {
  // These take 30, 12.5, 10, 20 and 89.5629 mL. The last still reads under pH 9.
  (acid, millimoles, predose, lag, noise, seed) = each(
    ("citric", "1", "30.06", "6.6s", "0.13", 5035),
    ("acetic", "1.25", "12.625", "6.5s", "0.128", 68),
    ("hydrochloric", "1", "10.231", "5.2s", "0.137", 2676),
    ("tartaric", "1", "20.399", "7.3s", "0.125", 6773),
    ("acetic", "8.956287", "89.564", "6.9s", "0.135", 1329),
  )

  with_tool(() => {
    run = run_command(
      "--acid {acid} --millimoles {millimoles} --predose {predose} "
        + "--probe-lag {lag} --probe-noise {noise} --seed {seed}"
    )
    expect run.exit_code == 1 and run.stdout.ends_with("No result.\n")
  })
}

test "a slow, noisy probe doesn't pass a weak batch if the pre-dose overshoots" {
  arguments = "--acid lactic --weights 45 --purity 93 --limits 98.0,102.0 --predose 4.89 "
    + "--probe-lag 6.3s --probe-noise 0.13 --seed 6526"
  expect_report(arguments, exit_code: 1, rows: 4, """
    Portion 1 of 1: 45.00 mg

    Probe:      slope 98.3%, offset 6.0 mV

    total mL   dose mL       pH
      0.0000              2.969
      4.8900    4.8900   10.649
      4.8950    0.0050   10.659
      4.9050    0.0100   10.662

    Delivered:  5.2200 mL (10440 steps)
    Fills:      2, with 74 steps of slack taken up
    Time:       6 min 13 s
    Fault:      the curve has no clear jump after the pre-dose: use a smaller one, or none
    No result.

    No assay: portion 1 has no result.
    """)
}

// Boric acid, which has no jump to stop short of

test "a slow, noisy probe gives boric acid no result after a pre-dose" {
  arguments = each(
    "--millimoles 0.3 --predose 2.801 --probe-lag 7.6s --probe-noise 0.084 --seed 1478",
    "--weights 18.55 --predose 2.694 --probe-lag 8s --probe-noise 0.121 --seed 3758",
    "--weights 31.19 --blank 1 --predose 1.123 --probe-lag 7.3s --probe-noise 0.115 --seed 6526",
  )

  with_tool(() => {
    run = run_command("--acid boric {arguments}")
    expect run.exit_code == 1 and run.stdout.contains("\nNo result.\n")
  })
}

test "a pre-dose that takes boric acid past pH 9 still runs to its last check" {
  arguments = "--acid boric --millimoles 0.3 --predose 2.801 --probe-lag 7.6s --probe-noise 0.084 "
    + "--seed 1478"
  expect_report(arguments, exit_code: 1, rows: 4, """
    Probe:      slope 98.3%, offset 6.3 mV

    total mL   dose mL       pH
      0.0000              5.738
      2.8010    2.8010   10.220
      2.8060    0.0050   10.228
      2.8160    0.0100   10.241

    Delivered:  3.5420 mL (7084 steps)
    Fills:      1, with 37 steps of slack taken up
    Time:       7 min 41 s
    Fault:      the curve has no clear jump after the pre-dose: use a smaller one, or none
    No result.
    """)
}

// Faults in the instrument

test "a probe that fails calibration gets no pre-dose" {
  expect_report("--predose 11.5 --probe-slope 90 --probe-noise 0", exit_code: 1, rows: 0, """
    Delivered:  0.0000 mL (0 steps)
    Fills:      0, with 0 steps of slack taken up
    Time:       0 min 30 s
    Fault:      the probe failed calibration: its slope is 89.9%, and must be 95% to 105%
    No result.
    """)
}

test "a valve that jams in a pre-dose leaves no row for it, and its steps in the total" {
  arguments = "--predose 11.5 --break valve --break-at 82s --probe-noise 0"
  expect_report(arguments, exit_code: 1, rows: 4, """
    Probe:      slope 98.4%, offset 6.1 mV

    total mL   dose mL       pH
      0.0000              3.187

    Delivered:  9.9990 mL (19998 steps)
    Fills:      2, with 74 steps of slack taken up
    Time:       1 min 30 s
    Fault:      the valve stuck while turning to the bottle
    No result.
    """)
}

test "a dead probe is named before a pre-dose that read pH 10" {
  arguments = "--predose 2 --break freeze --break-at 28s --probe-noise 0"
  expect_report(arguments, exit_code: 1, rows: 4, """
    Probe:      slope 98.4%, offset 6.1 mV

    total mL   dose mL       pH
      0.0000             10.000
      2.0000    2.0000   10.000
      2.0050    0.0050   10.000
      2.0150    0.0100   10.000

    Delivered:  5.2750 mL (10550 steps)
    Fills:      2, with 74 steps of slack taken up
    Time:       1 min 39 s
    Fault:      the probe has stopped responding: its pH moved by under 0.005 in 5 mL
    No result.
    """)
}
