// Words a series: each portion's own report, and then the summary or the reason that there's none.
import ./assay { Limits, Method, Summary, Verdict }
import ./report
import ./series { Series, min_beyond_blank }

pub fn render(method: Method, series: Series, listed: Size) -> Text {
  var text = ""
  for position, portion in series.portions {
    text += "Portion {position + 1} of {listed}: {portion.weight} mg\n\n"
    text += report.render(portion.test, portion.elapsed) + "\n"
  }

  text + describe_ending(method, series)
}

fn describe_ending(method: Method, series: Series) -> Text {
  match series.ending {
    :no_result => "No assay: portion {series.portions.size} has no result.\n"
    :too_near_blank => "No assay: portion {series.portions.size} took under "
      + "{min_beyond_blank.text().without_trailing_zeros()} mL beyond the blank.\n"
    :assayed(summary) => describe_summary(method, summary)
  }
}

fn describe_summary(method: Method, summary: Summary) -> Text {
  var text = "Material:   {method.acid.name} acid, {method.acid.molar_mass} g/mol\n"
    + "Titrant:    factor {method.factor}, blank {method.blank} mL\n"
  for position, assay in summary.assays { text += "Assay {position + 1}:    {assay}%\n" }
  if summary.agreement is some(agreement) {
    text += "Mean:       {agreement.mean}%\nRSD:        {agreement.rsd}%\n"
  }

  if method.limits is some(limits) { text += describe_limits(limits) }
  if summary.verdict is some(verdict) { text += "Verdict:    {describe_verdict(verdict)}\n" }
  text
}

fn describe_limits(limits: Limits) -> Text {
  "Limits:     {limits.range.low}% to {limits.range.high}%, RSD at most {limits.max_rsd}%\n"
}

fn describe_verdict(verdict: Verdict) -> Text {
  match verdict {
    :pass => "PASS"
    :outside_limits(position) => "FAIL: assay {position + 1} is outside the limits"
    :rsd_too_high => "FAIL: the RSD is too high"
  }
}
