fn shown(figures: [Figure]) -> Text { figures.map(figure => "{figure}").join(" ") }

test "10 mL of titrant is a millimole of protons, for each acid" {
  (acid, assay) = each(
    (Acid.hydrochloric, "36.46"),
    (Acid.lactic, "90.08"),
    (Acid.acetic, "60.05"),
    (Acid.tartaric, "75.05"),  // It's 75.045 exactly.
    (Acid.citric, "64.04"),
    (Acid.boric, "61.83"),
  )

  summary = summarize(Method { acid }, [Titer { weight: 100, beyond_blank: 10 }])
  expect shown(summary.assays) == assay and summary.agreement is none
}

test "the factor scales the assay" {
  titer = Titer { weight: 60.05, beyond_blank: 10 }
  expect shown(summarize(Method { acid: :acetic, factor: 1.0023 }, [titer]).assays) == "100.23"
}

test "the mean and the RSD come from the unrounded assays" {
  // These are 0.104% and 0.114%. Once rounded, their RSD would be 6.73%.
  titers = [Titer { weight: 6005, beyond_blank: 1.04 }, Titer { weight: 6005, beyond_blank: 1.14 }]
  summary = summarize(Method { acid: :acetic }, titers)
  agreement = summary.agreement else panic("no mean")
  expect shown(summary.assays + [agreement.mean, agreement.rsd]) == "0.10 0.11 0.11 6.49"
}

test "the far ends of every range can be summed up together" {
  most = Titer { weight: 1, beyond_blank: 100 }
  weights: List<Weight> = [9999.99, 9999.97, 9999.91, 9999.89, 10_000]
  least = weights.map(weight => Titer { weight, beyond_blank: 0.1 })
  summary = summarize(Method { acid: :citric, factor: 1.1 }, [most] + least)
  agreement = summary.agreement else panic("no mean")
  expect shown(summary.assays[..2] + [agreement.mean, agreement.rsd])
    == "70444.00 0.01 11740.67 244.95"
}

type Thousandths = Int where 99_000 <= it <= 101_000
type Batch = List<Thousandths> where 1 <= it.size <= 6

// Sums up portions whose unrounded assays are exactly these thousandths of a percent.
fn judged(low: Str, high: Str, max_rsd: Percent, assays: [Int]) -> Summary {
  range = Range {
    low: Figure.read(low) else panic("not a figure"),
    high: Figure.read(high) else panic("not a figure"),
  }

  titers = assays.map(units => Titer { weight: 60.05, beyond_blank: Milliliters.units(units) })
  summarize(Method { acid: :acetic, limits: Limits { range, max_rsd } }, titers)
}

test "the printed assay is judged, and one that equals a limit passes" {
  (assay, printed, verdict) = each(
    (99_449, "99.4", Verdict.outside_limits(0)),
    (99_450, "99.5", Verdict.pass),
    (100_549, "100.5", Verdict.pass),
    (100_550, "100.6", Verdict.outside_limits(0)),
  )

  summary = judged("99.5", "100.5", max_rsd: 0, [assay])
  expect shown(summary.assays) == printed and summary.verdict == verdict
}

test "the limits' decimals decide the rounding" {
  expect judged("99", "101", max_rsd: 0.5, [98_500]).verdict == :pass
  expect judged("99.0", "101.0", max_rsd: 0.5, [98_500]).verdict == :outside_limits(0)
  expect judged("99.00", "101.00", max_rsd: 0.5, [98_994]).verdict == :outside_limits(0)
}

test "the first assay that's outside is named, before the RSD and despite a perfect mean" {
  summary = judged("99.5", "100.5", max_rsd: 0.5, [100_000, 101_000, 99_000])
  expect summary.agreement?.mean == Figure { units: 1000, places: 1 }
  expect summary.verdict == :outside_limits(1)
}

test "the printed RSD is judged, and one that equals its limit passes" {
  expect judged("98", "102", max_rsd: 0.5, [99_496, 100_000, 100_504]).verdict == :pass
  expect judged("98", "102", max_rsd: 0.5, [99_495, 100_000, 100_505]).verdict == :rsd_too_high
}

test "a batch passes just when every portion would pass alone" (batch: Batch) {
  summary = judged("99.5", "100.5", max_rsd: 100, batch.map(units => Int(units)))
  expect (summary.verdict == :pass) == batch.all(units => 99_450 <= units < 100_550)
}
