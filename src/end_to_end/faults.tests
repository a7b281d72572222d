// How the command reports each fault that can end a test.
import server/scenarios { CommandResult, run_command }
import ../bench { Breakdown }
import ../main { expect_report, with_tool }

with scenarios

type Seconds = Int where 0 <= it <= 750

table Trouble | arguments: Str                                        | message: Str {
  valve       | "--break valve --break-at 3m"                         | "the valve stuck while turning to the bottle"
  motor       | "--break motor --break-at 3m"                         | "the syringe's motor stalled"
  slip        | "--break slip --break-at 2m"                          | "the motor has lost steps: the count is out by 100 steps"
  last_slip   | "--break slip --break-at 330s"                        | "the motor has lost steps: the count is out by 100 steps"
  drift       | "--break drift --break-at 3m"                         | "the probe never settled in the sample"
  cable       | "--break cable --break-at 3m"                         | "the probe's reading is outside pH 0 to 14"
  slack       | "--slack 201"                                         | "the gears have more than 200 steps of slack"
  no_gears    | "--slack 99999"                                       | "the plunger never reached the full mark"
  slow        | "--probe-lag 30s"                                     | "the probe never settled in the pH 4 buffer"
  late_drift  | "--break drift --break-at 20s"                        | "the probe never settled in the pH 10 buffer"
  noisy       | "--probe-noise 1"                                     | "the probe never settled in the pH 4 buffer"
  offset      | "--probe-offset -30.01 --probe-lag 0s --probe-noise 0" | "its offset is -30.1 mV, and must be within 30 mV"
  barely      | "--probe-offset 30.0005 --probe-lag 0s --probe-noise 0" | "its offset is 30.1 mV, and must be within 30 mV"
  slope       | "--probe-slope 105.01 --probe-lag 0s --probe-noise 0" | "its slope is 105.1%, and must be 95% to 105%"
  strong      | "--millimoles 20"                                     | "the probe still read below pH 11 after 100 mL, which fills the beaker: there's too much acid, or the probe has stopped responding"
  trace       | "--acid hydrochloric --millimoles 0.00095"            | "the end point is under 0.1 mL, which is too little to measure: use more sample"
  dead        | "--break freeze --break-at 3m"                        | "the probe has stopped responding: its pH moved by under 0.005 in 5 mL"
  weak        | "--acid boric"                                        | "the curve has no clear jump"
}

test "each fault is named, and leaves no end point" {
  trouble = each(Trouble.all)
  with_tool(() => {
    run = run_command(trouble.arguments)
    expect run.exit_code == 1 and not run.stdout.contains("End point")
    expect run.stdout.ends_with("{trouble.message}\nNo result.\n")
  })
}

table part_behind(breakdown: Breakdown) -> Str {
  :valve                      => "valve"
  :motor or :slip             => "motor"
  :drift or :freeze or :cable => "probe"
}

test "whatever breaks, and whenever, a fault names the broken part" (seconds: Seconds) {
  breakdown = each(Breakdown.all)
  with_tool(() => {
    run = run_command("--break {breakdown.name} --break-at {seconds}s")
    (_, fault) = run.stdout.cut_text("Fault: ")
    if fault is some(words) {
      expect words.contains(part_behind(breakdown))
    } else {
      expect run.stdout.ends_with("End point:  12.4995 mL (24999 steps)\n")
    }
  })
}

// The probe

test "a failed calibration prints no curve and no result" {
  with_tool(() => {
    expect run_command("--probe-slope 90 --probe-lag 0s --probe-noise 0") == CommandResult {
      exit_code: 1,
      stdout: """
        Delivered:  0.0000 mL (0 steps)
        Fills:      0, with 0 steps of slack taken up
        Time:       0 min 6 s
        Fault:      the probe failed calibration: its slope is 90.0%, and must be 95% to 105%
        No result.

        """,
    }
  })
}

test "a probe whose offset is too large gets no titrant" {
  expect_report("--probe-offset 31 --probe-noise 0", exit_code: 1, rows: 0, """
    Delivered:  0.0000 mL (0 steps)
    Fills:      0, with 0 steps of slack taken up
    Time:       0 min 30 s
    Fault:      the probe failed calibration: its offset is 31.1 mV, and must be within 30 mV
    No result.
    """)
}

test "a probe that starts to drift ends the test at its next reading" {
  expect_report("--break drift --break-at 3m --probe-noise 0", exit_code: 1, rows: 0, """
    Probe:      slope 98.4%, offset 6.1 mV

    Delivered:  2.5885 mL (5177 steps)
    Fills:      1, with 37 steps of slack taken up
    Time:       3 min 55 s
    Fault:      the probe never settled in the sample
    No result.
    """)
}

test "a dead probe ends the test, with no last check" {
  expect_report("--break freeze --break-at 3m --probe-noise 0", exit_code: 1, rows: 0, """
    Probe:      slope 98.4%, offset 6.1 mV

    Delivered:  8.0255 mL (16051 steps)
    Fills:      2, with 74 steps of slack taken up
    Time:       3 min 44 s
    Fault:      the probe has stopped responding: its pH moved by under 0.005 in 5 mL
    No result.
    """)
}

// The valve and the motor

test "lost steps interrupt the next fill, and stay in the total" {
  expect_report("--break slip --break-at 2m --probe-noise 0", exit_code: 1, rows: 0, """
    Probe:      slope 98.4%, offset 6.1 mV

    Delivered:  4.9995 mL (9999 steps)
    Fills:      1, with 37 steps of slack taken up
    Time:       3 min 55 s
    Fault:      the motor has lost steps: the count is out by 100 steps
    No result.
    """)
}

test "the last check finds steps that the last syringe lost" {
  expect_report("--break slip --break-at 330s --probe-noise 0", exit_code: 1, rows: 0, """
    Probe:      slope 98.4%, offset 6.1 mV

    Delivered:  13.2185 mL (26437 steps)
    Fills:      3, with 111 steps of slack taken up
    Time:       12 min 25 s
    Fault:      the motor has lost steps: the count is out by 100 steps
    No result.
    """)
}

test "a valve that jams in the last check voids the result" {
  expect_report("--break valve --break-at 10m --probe-noise 0", exit_code: 1, rows: 0, """
    Probe:      slope 98.4%, offset 6.1 mV

    Delivered:  13.1685 mL (26337 steps)
    Fills:      3, with 111 steps of slack taken up
    Time:       12 min 21 s
    Fault:      the valve stuck while turning to the bottle
    No result.
    """)
}

// The sample

test "a trace sample is refused, after its syringe has been checked" {
  arguments = "--acid hydrochloric --millimoles 0.00095 --probe-noise 0"
  expect_report(arguments, exit_code: 1, rows: 0, """
    Probe:      slope 98.4%, offset 6.1 mV

    Delivered:  0.5230 mL (1046 steps)
    Fills:      1, with 37 steps of slack taken up
    Time:       4 min 41 s
    Fault:      the end point is under 0.1 mL, which is too little to measure: use more sample
    No result.
    """)
}

test "the most acid fills the beaker, with no last check" {
  expect_report("--acid tartaric --millimoles 500 --probe-noise 0", exit_code: 1, rows: 0, """
    Probe:      slope 98.4%, offset 6.1 mV

    Delivered:  100.0000 mL (200000 steps)
    Fills:      21, with 777 steps of slack taken up
    Time:       16 min 55 s
    Fault:      the probe still read below pH 11 after 100 mL, which fills the beaker: there's too much acid, or the probe has stopped responding
    No result.
    """)
}

test "a jump gets no result if the beaker fills before pH 11" {
  // The jump is at 98.6 mL.
  arguments = "--acid tartaric --millimoles 4.93 --predose 90 --probe-noise 0"
  expect_report(arguments, exit_code: 1, rows: 0, """
    Probe:      slope 98.4%, offset 6.1 mV

    Delivered:  100.0000 mL (200000 steps)
    Fills:      21, with 777 steps of slack taken up
    Time:       16 min 37 s
    Fault:      the probe still read below pH 11 after 100 mL, which fills the beaker: there's too much acid, or the probe has stopped responding
    No result.
    """)
}

test "boric acid runs to pH 11, and has no clear jump" {
  expect_report("--acid boric --millimoles 0.5 --probe-noise 0", exit_code: 1, rows: 0, """
    Probe:      slope 98.4%, offset 6.1 mV

    Delivered:  5.5080 mL (11016 steps)
    Fills:      2, with 74 steps of slack taken up
    Time:       8 min 47 s
    Fault:      the curve has no clear jump
    No result.
    """)
}
