// Each pH is worked out by hand from the textbook approximation that's named beside it.
table Landmark    | acid: Acid    | millimoles: F64 | titrant_ml: F64 | ph: F64 {
  pure_water      | :acetic       | 0.0             | 0.0             | 7.0
  strong_acid     | :hydrochloric | 5.0             | 0.0             | 1.0   // 0.1 mol/L
  strong_neutral  | :hydrochloric | 5.0             | 50.0            | 7.0   // only salt
  excess_base     | :hydrochloric | 4.0             | 50.0            | 12.0  // 0.01 mol/L
  weak_acid       | :acetic       | 5.0             | 0.0             | 2.88  // (pKa + pC) / 2
  half_neutral    | :acetic       | 5.0             | 25.0            | 4.76  // pKa
  weak_neutral    | :acetic       | 5.0             | 50.0            | 8.73  // 7 + (pKa - pC) / 2
  citric_half_way | :citric       | 1.0             | 15.0            | 4.76  // its second pKa
  citric_neutral  | :citric       | 1.0             | 30.0            | 9.25  // 7 + (pKa - pC) / 2
}

test "the pH matches the textbook" {
  mark = each(Landmark.all)
  sample = Sample { acid: mark.acid, millimoles: mark.millimoles }
  expect (sample.ph_after(mark.titrant_ml) - mark.ph).abs() < 0.01
}

test "more titrant never lowers the pH" {
  sample = Sample { acid: each(Acid.all) }
  for ml in 0..100 {
    expect sample.ph_after(F64(ml)) <= sample.ph_after(F64(ml + 1))
  }
}

test "the water alone takes the blank, whatever the factor" {
  sample = Sample { millimoles: 0.0, factor: each(0.9, 1.0, 1.1), blank_ml: 0.5 }
  expect sample.ph_after(0.4995) < 6.1 and sample.ph_after(0.5005) > 7.9
}

test "a stronger titrant reaches neutral sooner, and the blank comes on top" {
  sample = Sample { acid: :hydrochloric, millimoles: 1.1, factor: 1.1, blank_ml: 0.25 }
  expect (sample.ph_after(10.25) - 7.0).abs() < 0.01
}
