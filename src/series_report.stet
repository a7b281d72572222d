// Words a series: each portion's own report, and then the summary or the reason that there's none.
import ./assay { Agreement, Limits, Method, Summary, Verdict }
import ./figure { Figure }
import ./report
import ./series { Series, min_beyond_blank }

part series_report_spec

pub fn render(method: Method, series: Series, listed: Size) -> Text {
  // Each portion's own test is reported, in order, and the ending comes last.
  claim report.render.calls.size == series.portions.size
  claim before report.render(test, elapsed) {
    series.portions.get(report.render.calls.size) is some(portion)
      and test == portion.test
      and elapsed == portion.elapsed
  }

  claim result.bytes.ends_with(ending_lines(method, series))

  var text = ""
  for position, portion in series.portions {
    text += "Portion {position + 1} of {listed}: {portion.weight} mg\n\n"
    text += report.render(portion.test, portion.elapsed) + "\n"
  }

  text + describe_ending(method, series)
}

fn describe_ending(method: Method, series: Series) -> Text {
  claim result.bytes == ending_lines(method, series)

  match series.ending {
    :no_result => "No assay: portion {series.portions.size} has no result.\n"
    :too_near_blank => "No assay: portion {series.portions.size} took under "
      + "{min_beyond_blank.text().without_trailing_zeros()} mL beyond the blank.\n"
    :assayed(summary) => describe_summary(method, summary)
  }
}

fn describe_summary(method: Method, summary: Summary) -> Text {
  claim result.bytes == summary_lines(method, summary)

  var text = "Material:   {method.acid.name} acid, {method.acid.molar_mass} g/mol\n"
    + "Titrant:    factor {method.factor}, blank {method.blank} mL\n"
    + describe_assays(summary.assays)
  if summary.agreement is some(agreement) {
    text += "Mean:       {agreement.mean}%\nRSD:        {agreement.rsd}%\n"
  }

  if method.limits is some(limits) { text += describe_limits(limits) }
  if summary.verdict is some(verdict) { text += "Verdict:    {describe_verdict(verdict)}\n" }
  text
}

fn describe_assays(assays: [Figure]) -> Text {
  claim result.bytes == assay_lines(assays)

  var text = ""
  for position, assay in assays { text += "Assay {position + 1}:    {assay}%\n" }
  text
}

fn describe_limits(limits: Limits) -> Text {
  claim result.bytes == limits_line(limits)

  "Limits:     {limits.range.low}% to {limits.range.high}%, RSD at most {limits.max_rsd}%\n"
}

fn describe_verdict(verdict: Verdict) -> Text {
  match verdict {
    :pass => "PASS"
    :outside_limits(position) => "FAIL: assay {position + 1} is outside the limits"
    :rsd_too_high => "FAIL: the RSD is too high"
  }
}
