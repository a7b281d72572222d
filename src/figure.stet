// A number with a chosen count of decimals, exactly as it's typed or printed.

pub type Places = Int where 0 <= it <= 4

// 99.50 has 9950 units and two places.
pub data Figure { units: Size, places: Places }

// The units that make 1.
pub table scale(places: Places) -> Int {
  0 => 1
  1 => 10
  2 => 100
  3 => 1000
  4 => 10_000
}

pub spec fn Figure.in_ten_thousandths(self) -> Int { @units * Int(10).power(4 - @places) }

pub Figure is Shown {
  fn text(self) -> Text {
    claim result.bytes == fixed_point_text(@units, @places)

    whole = @units / scale(@places)
    if @places == 0 { "{whole}" } else { "{whole}.{(@units % scale(@places)).zero_pad(@places)}" }
  }
}

pub Figure is FromText {
  misfit = "must be a number in digits, without too many decimals"

  // A sign or an exponent is refused, and a trailing zero counts as a decimal.
  fn read(text: Str) -> Figure? {
    (whole, after_point) = text.cut('.')
    decimals = after_point else ""
    units = try "{whole}{decimals}".parse_digits(10)
    Figure { units: try Size.of(units), places: try Places.of(decimals.size) }
  }
}

// Returns none if it has more decimals than D does, or is too large for it.
pub fn Figure.to_decimal<D: Decimal>(self) -> D? {
  if @places > D.places { return none }
  D.from_ratio(@units, scale(@places), :down)
}

// A Decimal's own reader would also take a sign, an exponent or too many zeros.
pub fn read_decimal<D: Decimal>(text: Str) -> D? { (try Figure.read(text)).to_decimal<D>() }
