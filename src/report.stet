// Words a test's record for the person who ran it.
import ./burette { Burette, max_slack }
import ./curve { Dose, Point, min_response, response_steps }
import ./electrode { Calibration, ideal_span }
import ./fault { Fault }
import ./hardware { Vessel, steps_per_ml }
import ./plot
import ./titration { Outcome, Record, Test, beaker_room, final_ph, min_end_point }
import ./volume { volume_of }

part report_spec

type Tenths = Decimal(1)

pub fn render(test: Test, elapsed: Duration) -> Text {
  claim any plot.draw(doses, marked) returned picture {
    doses == test.record.doses
      and (if test.outcome is :end_point(steps) { marked == steps } else { marked is none })
      and is_report_of(result, test, elapsed.seconds(), picture)
  }

  record = test.record
  var sections = List<Text>()
  if record.calibration is some(calibration) { sections.push(describe_probe(calibration)) }
  if record.start is not none { sections.push(tabulate(record)) }
  end_point = if test.outcome is :end_point(steps) { some(steps) } else { none }
  if plot.draw(record.doses, end_point) is some(picture) { sections.push(picture) }
  sections.push(describe_totals(record.burette, elapsed) + describe_outcome(test.outcome))
  sections.join("\n")
}

fn describe_probe(calibration: Calibration) -> Text {
  slope = slope_percent(calibration.span())
  "Probe:      slope {slope}%, offset {offset_millivolts(calibration.offset())} mV\n"
}

// These two round away from the ideal, so that a probe that just fails doesn't seem to pass.
fn slope_percent(span: Int) -> Tenths {
  claim (95 <= result <= 105) == (337_212 <= span <= 372_708)
  claim (result.units * 354_960 - 1000 * span).abs() < 354_960

  tenths = 1000 * span
  Tenths.units(
    if span < ideal_span { tenths.floor_div(ideal_span) } else { tenths.ceil_div(ideal_span) }
  )
}

fn offset_millivolts(offset: Int) -> Tenths {
  claim (-30 <= result <= 30) == (-30_000 <= offset <= 30_000)
  claim (result.units * 100 - offset).abs() < 100

  Tenths.units(offset.sign() * offset.abs().ceil_div(100))
}

fn tabulate(record: Record) -> Text {
  claim if record.start is some(start) { result.bytes == table_lines(start, record.doses) }

  var text = row("total mL", "dose mL", "pH")
  if record.start is some(start) { text += row("{volume_of(start.steps)}", "", "{start.ph}") }
  for dose in record.doses {
    text += row("{volume_of(dose.to.steps)}", "{volume_of(dose.steps())}", "{dose.to.ph}")
  }

  text
}

fn row(total: Str, dose: Str, ph: Str) -> Text {
  "{total.pad_start(8)} {dose.pad_start(9)} {ph.pad_start(8)}\n"
}

fn describe_totals(burette: Burette, elapsed: Duration) -> Text {
  claim result.bytes == totals_lines(burette, elapsed.seconds())

  seconds = elapsed.seconds()
  "Delivered:  {describe_volume(burette.delivered)}\n"
    + "Fills:      {burette.fills}, with {count_steps(burette.slack_taken_up)} of slack taken up\n"
    + "Time:       {seconds / 60} min {seconds % 60} s\n"
}

fn describe_outcome(outcome: Outcome) -> Text {
  claim result.bytes == outcome_lines(outcome)

  match outcome {
    :end_point(steps) => "Faults:     none\nEnd point:  {describe_volume(steps)}\n"
    :fault(fault) => "Fault:      {describe_fault(fault)}\nNo result.\n"
  }
}

fn describe_volume(steps: Size) -> Text { "{volume_of(steps)} mL ({count_steps(steps)})" }
fn count_steps(steps: Size) -> Text { "{steps} {if steps == 1 { "step" } else { "steps" }}" }

fn describe_fault(fault: Fault) -> Text {
  match fault {
    :valve_stuck(outlet) => "the valve stuck while turning to the {outlet.name}"
    :motor_stalled => "the syringe's motor stalled"
    :lost_steps(out_by) => "the motor has lost steps: the count is out by {count_steps(out_by)}"
    :never_full => "the plunger never reached the full mark"
    :too_much_slack => "the gears have more than {max_slack} steps of slack"
    :never_settled(vessel) => "the probe never settled in {describe_vessel(vessel)}"
    :bad_slope(span) =>
      "the probe failed calibration: its slope is {slope_percent(span)}%, and must be 95% to 105%"
    :bad_offset(offset) => "the probe failed calibration: its offset is {offset_millivolts(offset)} mV, and must be within 30 mV"
    :off_scale => "the probe's reading is outside pH 0 to 14"
    :stopped_responding => "the probe has stopped responding: "
      + "its pH moved by under {min_response} in {response_steps / steps_per_ml} mL"
    :beaker_full => "the probe still read below pH {final_ph.to_int(:down)} after {beaker_room / steps_per_ml} mL, "
      + "which fills the beaker: there's too much acid, or the probe has stopped responding"
    :no_clear_jump => "the curve has no clear jump"
    :no_jump_after_predose =>
      "the curve has no clear jump after the pre-dose: use a smaller one, or none"
    :too_little_sample =>
      "the end point is under {volume_of(min_end_point).text().without_trailing_zeros()} mL, "
        + "which is too little to measure: use more sample"
  }
}

expect describe_fault(:lost_steps(1)) == "the motor has lost steps: the count is out by 1 step"

table describe_vessel(vessel: Vessel) -> Str {
  :buffer_4  => "the pH 4 buffer"
  :buffer_10 => "the pH 10 buffer"
  :sample    => "the sample"
}
