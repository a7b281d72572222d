test "a pre-dose is read in mL, with up to three decimals" {
  (text, steps) =
    each(("0.1", 200), ("2.125", 4250), ("11.5", 23_000), ("90", 180_000), ("90.000", 180_000))
  expect Predose.read(text) == Predose { steps }
}

test "a pre-dose that's out of range, or isn't written as a weight is, is refused" {
  expect Predose.read(each("0", "0.099", "90.001", "9000000000000000", "70000000000000000")) is none
  expect Predose.read(each("11.5005", "11.5000", "+11.5", "-1", "1e1", "nan", "1,2", ".", ""))
    is none
}
