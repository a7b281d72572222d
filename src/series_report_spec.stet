// How a series' report has to end, for its claims. Don't share these with the code that writes it,
// or one slip would change both.
part of series_report

spec fn ending_lines(method: Method, series: Series) -> [u8] {
  match series.ending {
    :no_result => "No assay: portion {series.portions.size} has no result.\n".bytes
    :too_near_blank =>
      "No assay: portion {series.portions.size} took under 0.1 mL beyond the blank.\n".bytes
    :assayed(summary) => summary_lines(method, summary)
  }
}

spec fn summary_lines(method: Method, summary: Summary) -> [u8] {
  "Material:   {method.acid.name} acid, {method.acid.molar_mass} g/mol\n".bytes
    + "Titrant:    factor {method.factor}, blank {method.blank} mL\n".bytes
    + assay_lines(summary.assays)
    + agreement_lines(summary.agreement)
    + limits_line(method.limits)
    + verdict_line(summary.verdict)
}

spec fn assay_lines(assays: [Figure]) -> [u8] {
  latest = assays.last() else return []
  assay_lines(assays[..assays.size - 1])
    + "Assay {assays.size}:    ".bytes
    + digits(latest)
    + "%\n".bytes
}

spec fn agreement_lines(agreement: Agreement?) -> [u8] {
  found = agreement else return []
  "Mean:       ".bytes
    + digits(found.mean)
    + "%\nRSD:        ".bytes
    + digits(found.rsd)
    + "%\n".bytes
}

spec fn limits_line(limits: Limits?) -> [u8] {
  given = limits else return []
  "Limits:     ".bytes
    + digits(given.range.low)
    + "% to ".bytes
    + digits(given.range.high)
    + "%, RSD at most {given.max_rsd}%\n".bytes
}

spec fn verdict_line(verdict: Verdict?) -> [u8] {
  given = verdict else return []
  match given {
    :pass => "Verdict:    PASS\n".bytes
    :outside_limits(at) => "Verdict:    FAIL: assay {at + 1} is outside the limits\n".bytes
    :rsd_too_high => "Verdict:    FAIL: the RSD is too high\n".bytes
  }
}

spec fn digits(figure: Figure) -> [u8] { fixed_point_text(figure.units, figure.places) }
