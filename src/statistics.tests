type Term = Int where 1 <= it <= 1_000_000
type Pairs = List<(Term, Term)> where 2 <= it.size <= 6

fn over(denominator: Int, numerators: [Int]) -> List<Fraction> {
  numerators.map(numerator => Fraction { numerator, denominator })
}

test "a fraction is rounded once, half up" {
  (thousandths, places, shown) = each(
    (99_450, 1, "99.5"),
    (99_449, 1, "99.4"),  // By way of 99.45, it would be 99.5.
    (100_500, 0, "101"),
    (100_499, 0, "100"),
    (99_995, 2, "100.00"),
    (1, 2, "0.00"),
  )

  expect "{Fraction { numerator: thousandths, denominator: 1000 }.round(places)}" == shown
}

test "the mean is of the unrounded values" {
  // Rounded first, these would be 99.4, 99.4 and 99.5.
  expect "{mean(over(100, [9944, 9944, 9947]), 1)}" == "99.5"
  expect "{mean(over(100, [9944, 9944, 9946]), 1)}" == "99.4"
}

test "a mean that's exactly halfway goes up, though no value is a finite decimal" {
  values = over(3, [298]) + over(30, [2987])  // 99.333... and 99.566...
  expect "{mean(values, 1)} {mean(values, 2)}" == "99.5 99.45"
}

test "the RSD divides by one less than the count" {
  expect "{rsd(over(1, [99, 100, 101]))}" == "1.00"
  expect "{rsd(over(1, [99, 101]))}" == "1.41"
  expect "{rsd(over(7, [700, 700]))}" == "0.00"
}

test "an RSD that's exactly halfway goes up, and one just under goes down" {
  (spread, shown) = each((505_000_000_000_000, "0.51"), (504_999_999_999_999, "0.50"))
  middle = 100_000_000_000_000_000
  expect "{rsd(over(3, [middle - spread, middle, middle + spread]))}" == shown
}

test "the figures are within half a unit of what floats give" (pairs: Pairs) {
  values = pairs.map(((numerator, denominator)) => Fraction { numerator, denominator })
  floats = pairs.map(((numerator, denominator)) => F64(numerator) / F64(denominator))
  average = floats.sum() / F64(floats.size)
  variance = floats.sum(value => (value - average).powi(2)) / F64(floats.size - 1)
  expect (F64(mean(values, 2).units) - 100.0 * average).abs() < 0.500001
  expect (F64(rsd(values).units) - 10_000.0 * variance.sqrt() / average).abs() < 0.500001
}
