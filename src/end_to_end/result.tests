// How the command reports a single test that has a result.
import server/scenarios { run_command }
import ../main { expect_report, with_tool }
import ../volume { Milliliters }

with scenarios

test "a good test ends with its totals and the end point" {
  with_tool(() => {
    run = run_command("")
    expect run.exit_code == 0 and run.stderr == ""
    expect run.stdout.starts_with("Probe:      slope 98.4%, offset 6.1 mV\n\n")
    expect run.stdout.contains("total mL   dose mL       pH\n  0.0000              3.186\n")
    expect run.stdout.contains(" 12.4970    0.0050    8.244\n 12.5020    0.0050    8.728\n")
    expect run.stdout.contains("\n 7 |{" ".repeat(60)}**\n")
    expect run.stdout.ends_with("""
      Delivered:  13.1655 mL (26331 steps)
      Fills:      3, with 111 steps of slack taken up
      Time:       12 min 25 s
      Faults:     none
      End point:  12.4995 mL (24999 steps)

      """)
  })
}

test "the printed doses add up to each total, and to what was delivered" {
  // The pH falls in the first dose, since the noise is larger than the rise.
  with_tool(() => {
    report = run_command("--millimoles 2 --acid hydrochloric --probe-noise 0.08 --seed 3").stdout
    rows = report.split_text("\n\n").list()[1].lines()
    expect rows[1] == "  0.0000              1.397"
    var total: Milliliters = 0, previous_ph = 1.397, falls = 0
    for row in rows[2..] {
      [shown_total, dose, shown_ph] = row.words().list() else panic("not a dose: {row}")
      total += Milliliters.read(dose) else panic("not a volume: {dose}")
      expect shown_total == "{total}"
      ph = shown_ph.to_float() else panic("not a pH: {shown_ph}")
      if ph < previous_ph { falls += 1 }
      previous_ph = ph
    }

    expect falls > 0 and report.contains("Delivered:  {total} mL")
  })
}

test "the last check takes time, but isn't a fill and adds no slack" {
  expect_report("--probe-noise 0", exit_code: 0, rows: 0, """
    Probe:      slope 98.4%, offset 6.1 mV

    Delivered:  13.1685 mL (26337 steps)
    Fills:      3, with 111 steps of slack taken up
    Time:       12 min 25 s
    Faults:     none
    End point:  12.4995 mL (24999 steps)
    """)
}

test "an end point of just 0.1 mL is reported" {
  expect_report("--acid acetic --millimoles 0.0099 --probe-noise 0", exit_code: 0, rows: 0, """
    Probe:      slope 98.4%, offset 6.1 mV

    Delivered:  0.6955 mL (1391 steps)
    Fills:      1, with 37 steps of slack taken up
    Time:       6 min 47 s
    Faults:     none
    End point:  0.1000 mL (200 steps)
    """)
}
