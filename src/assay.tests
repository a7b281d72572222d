fn shown(figures: [Figure]) -> Text { figures.map(figure => "{figure}").join(" ") }

test "10 mL of titrant is a millimole of protons, for each acid" {
  (acid, assay) = each(
    (Acid.hydrochloric, "36.46"),
    (Acid.lactic, "90.08"),
    (Acid.acetic, "60.05"),
    (Acid.tartaric, "75.05"),  // It's 75.045 exactly.
    (Acid.citric, "64.04"),
    (Acid.boric, "61.83"),
  )

  summary = summarize(Method { acid }, [Titer { weight: 100, beyond_blank: 10 }])
  expect shown(summary.assays) == assay and summary.agreement is none
}

test "the factor scales the assay" {
  titer = Titer { weight: 60.05, beyond_blank: 10 }
  expect shown(summarize(Method { factor: 1.0023 }, [titer]).assays) == "100.23"
}

test "the mean and the RSD come from the unrounded assays" {
  // These are 0.104% and 0.114%. Once rounded, their RSD would be 6.73%.
  titers = [Titer { weight: 6005, beyond_blank: 1.04 }, Titer { weight: 6005, beyond_blank: 1.14 }]
  summary = summarize(Method {}, titers)
  agreement = summary.agreement else panic("no mean")
  expect shown(summary.assays + [agreement.mean, agreement.rsd]) == "0.10 0.11 0.11 6.49"
}

test "the far ends of every range can be summed up together" {
  most = Titer { weight: 1, beyond_blank: 100 }
  weights: List<Weight> = [9999.99, 9999.97, 9999.91, 9999.89, 10_000]
  least = weights.map(weight => Titer { weight, beyond_blank: 0.1 })
  summary = summarize(Method { acid: :citric, factor: 1.1 }, [most] + least)
  agreement = summary.agreement else panic("no mean")
  expect shown(summary.assays[..2] + [agreement.mean, agreement.rsd])
    == "70444.00 0.01 11740.67 244.95"
}
