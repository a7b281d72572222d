// The mean and the spread of some fractions. They're worked out exactly and rounded just once, half
// up, since a float could put a figure that's halfway on the wrong side of a limit.
import big { Integer }
import ./figure { Figure, Places, scale }

pub data Fraction { numerator: Int, denominator: Int } where numerator > 0 and denominator > 0

pub fn Fraction.round(self, places: Places) -> Figure {
  round_quotient(Integer.from_int(@numerator), Integer.from_int(@denominator), places)
}

pub fn mean(values: [Fraction], places: Places) -> Figure {
  require values.size >= 1

  common = common_denominator(values)
  total = sum_of(numerators_over(common, values))
  round_quotient(total, common.mul_int(values.size), places)
}

// The sample standard deviation as a percent of the mean, to two decimals.
pub fn rsd(values: [Fraction]) -> Figure {
  require values.size >= 2

  // Each value is multiplied by the common denominator and the count, which leaves the RSD alone
  // and makes the mean a whole number, the total.
  numerators = numerators_over(common_denominator(values), values)
  total = sum_of(numerators)
  squares = sum_of(numerators.map(numerator => square(numerator.mul_int(values.size).sub(total))))

  // The root is the RSD in halves of a hundredth of a percent, rounded down.
  quotient =
    floor_quotient(squares.mul_int(20_000 * 20_000), square(total).mul_int(values.size - 1))
  Figure { units: (quotient.isqrt() + 1) / 2, places: 2 }
}

fn common_denominator(values: [Fraction]) -> Integer {
  var product = Integer.from_int(1)
  for value in values { product = product.mul_int(value.denominator) }
  product
}

fn numerators_over(common: Integer, values: [Fraction]) -> List<Integer> {
  values.map(value => {
    share = common.div_rem_floor(Integer.from_int(value.denominator)) else panic("it's above 0")
    share.quotient.mul_int(value.numerator)
  })
}

fn sum_of(numbers: [Integer]) -> Integer {
  var total = Integer.from_int(0)
  for number in numbers { total = total.add(number) }
  total
}

fn square(number: Integer) -> Integer { number.mul(number) }

fn round_quotient(dividend: Integer, divisor: Integer, places: Places) -> Figure {
  halves = floor_quotient(dividend.mul_int(2 * scale(places)), divisor)
  Figure { units: (halves + 1) / 2, places }
}

fn floor_quotient(dividend: Integer, divisor: Integer) -> Int {
  division = dividend.div_rem_floor(divisor) else panic("no divisor here is 0")
  division.quotient.to_int() else panic("a figure fits in an Int")
}
