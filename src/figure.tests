type Hundredths = Decimal(2)

test "a figure is read with the decimals that it was written with" {
  (text, units, places) = each(("88", 88, 0), ("99.50", 9950, 2), (".05", 5, 2), ("080.", 80, 0))
  expect Figure.read(text) == Figure { units, places }
}

test "anything but digits and one point is refused" {
  text = each("", ".", "-1", "+1", "1e2", "1.2.3", "1.-2", " 1", "1 ", "1_0", "nan", "1.00000")
  expect Figure.read(text) is none
  expect Figure.read("9".repeat(30)) is none
}

test "a figure prints with all of its decimals, and reads back" (figure: Figure) {
  expect "{Figure { units: 5, places: 2 }} {Figure { units: 1000, places: 1 }}" == "0.05 100.0"
  expect Figure.read("{figure}") == figure
}

test "a figure becomes a Decimal only if that has room for its decimals" {
  expect Figure { units: 796, places: 1 }.to_decimal<Hundredths>() == 79.6
  expect Figure { units: 8012, places: 2 }.to_decimal<Hundredths>() == 80.12
  expect Figure { units: 80_120, places: 3 }.to_decimal<Hundredths>() is none
}
