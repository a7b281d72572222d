// What the report has to say, for its claims. Don't share these with the code that writes it, or
// one slip would change both. The plot and the words for a fault are taken as they are.
part of report

spec fn is_report_of(text: Str, test: Test, seconds: Int, picture: Text?) -> Bool {
  text.bytes
    == probe_section(test.record.calibration)
      + table_section(test.record)
      + plot_section(picture)
      + totals_lines(test.record.burette, seconds)
      + outcome_lines(test.outcome)
}

spec fn probe_section(calibration: Calibration?) -> [u8] {
  passed = calibration else return []
  slope = slope_percent(passed.span())
  "Probe:      slope {slope}%, offset {offset_millivolts(passed.offset())} mV\n".bytes + ['\n']
}

spec fn table_section(record: Record) -> [u8] {
  if record.start is some(start) { table_lines(start, record.doses) + ['\n'] } else { [] }
}

spec fn plot_section(picture: Text?) -> [u8] {
  if picture is some(drawn) { drawn.bytes + ['\n'] } else { [] }
}

spec fn table_lines(start: Point, doses: [Dose]) -> [u8] {
  table_line("total mL", "dose mL", "pH")
    + table_line("{volume_of(start.steps)}", "", "{start.ph}")
    + doses.flat_map(dose => dose_line(dose))
}

spec fn dose_line(dose: Dose) -> [u8] {
  added = volume_of(dose.to.steps - dose.from.steps)
  table_line("{volume_of(dose.to.steps)}", "{added}", "{dose.to.ph}")
}

spec fn table_line(total: Str, dose: Str, ph: Str) -> [u8] {
  "{total.pad_start(8)} {dose.pad_start(9)} {ph.pad_start(8)}\n".bytes
}

spec fn totals_lines(burette: Burette, seconds: Int) -> [u8] {
  "Delivered:  ".bytes
    + volume_words(burette.delivered)
    + "\nFills:      {burette.fills}, with ".bytes
    + step_words(burette.slack_taken_up)
    + " of slack taken up\nTime:       {seconds / 60} min {seconds % 60} s\n".bytes
}

spec fn outcome_lines(outcome: Outcome) -> [u8] {
  match outcome {
    :end_point(steps) => "Faults:     none\nEnd point:  ".bytes + volume_words(steps) + ['\n']
    :fault(fault) => "Fault:      ".bytes + describe_fault(fault).bytes + "\nNo result.\n".bytes
  }
}

spec fn volume_words(steps: Size) -> [u8] {
  "{volume_of(steps)} mL (".bytes + step_words(steps) + [')']
}

spec fn step_words(steps: Size) -> [u8] {
  if steps == 1 { "{steps} step".bytes } else { "{steps} steps".bytes }
}
