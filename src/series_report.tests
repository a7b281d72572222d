import ./assay { Range, Titer }
import ./figure { Figure }
import ./series { Ending, Portion }
import ./titration { Record, Test }

test "each portion's report has a heading, and the last is followed by why the series stopped" {
  (ending, reason) = each(
    (Ending.no_result, "has no result"),
    (Ending.too_near_blank, "took under 0.1 mL beyond the blank"),
  )

  test = Test { record: Record {}, outcome: :end_point(500) }
  portions = [
    Portion { weight: 80.12, test, elapsed: 1m },
    Portion { weight: 9, test, elapsed: 2m },
  ]
  expect render(Method { acid: :acetic }, Series { portions, ending }, listed: 3)
    == "Portion 1 of 3: 80.12 mg\n\n{report.render(test, 1m)}\n"
      + "Portion 2 of 3: 9.00 mg\n\n{report.render(test, 2m)}\n"
      + "No assay: portion 2 {reason}.\n"
}

test "one portion has no mean or RSD, but has its limits and a verdict" {
  range = Range {
    low: Figure { units: 9900, places: 2 },
    high: Figure { units: 10_100, places: 2 },
  }

  method = Method { acid: :lactic, blank: 0.05, limits: Limits { range, max_rsd: 1 } }
  summary = assay.summarize(method, [Titer { weight: 90.08, beyond_blank: 10 }])
  expect describe_summary(method, summary) == """
    Material:   lactic acid, 90.08 g/mol
    Titrant:    factor 1.0000, blank 0.0500 mL
    Assay 1:    100.00%
    Limits:     99.00% to 101.00%, RSD at most 1.00%
    Verdict:    PASS

    """
}

test "without limits, the summary stops at the RSD" {
  titers = [Titer { weight: 60.05, beyond_blank: 9.9 }, Titer { weight: 60.05, beyond_blank: 10.1 }]
  method = Method { acid: :acetic }
  expect describe_summary(method, assay.summarize(method, titers)) == """
    Material:   acetic acid, 60.05 g/mol
    Titrant:    factor 1.0000, blank 0.0000 mL
    Assay 1:    99.00%
    Assay 2:    101.00%
    Mean:       100.00%
    RSD:        1.41%

    """
}
