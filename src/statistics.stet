// The mean and the spread of some fractions. They're worked out exactly and rounded just once, half
// up, since a float could put a figure that's halfway on the wrong side of a limit.
import big { Integer }
import ./figure { Figure, Places, scale }

pub data Fraction { numerator: Int, denominator: Int } where numerator > 0 and denominator > 0

// The figure is within half a unit of this quotient, and it's the higher one if two are.
pub spec fn is_rounded(figure: Figure, dividend: Int, divisor: Int) -> Bool {
  doubled = 2 * dividend * Int(10).power(figure.places)
  (2 * figure.units - 1) * divisor <= doubled < (2 * figure.units + 1) * divisor
}

// The values are exactly these numerators over this one denominator.
spec fn are_over(denominator: Int, numerators: [Integer], values: [Fraction]) -> Bool {
  denominator > 0 and numerators.size == values.size and every at, value in values {
    numerators[at].value() * value.denominator == value.numerator * denominator
  }
}

spec fn total_of(numbers: [Integer]) -> Int { numbers.sum(number => number.value()) }

// The squares of the numbers' distances from their mean, times the square of their count.
spec fn scatter_of(numbers: [Integer]) -> Int {
  numbers.sum(number => {
    distance = numbers.size * number.value() - total_of(numbers)
    distance * distance
  })
}

// The figure is within half a hundredth of the root of this quotient, as a percent, and it's the
// higher one if two are.
spec fn is_rounded_root(figure: Figure, dividend: Int, divisor: Int) -> Bool {
  below = max(2 * figure.units - 1, 0)
  above = 2 * figure.units + 1
  figure.places == 2 and below * below * divisor <= 400_000_000 * dividend < above * above * divisor
}

pub fn Fraction.round(self, places: Places) -> Figure {
  claim result.places == places and is_rounded(result, @numerator, @denominator)

  round_quotient(Integer.from_int(@numerator), Integer.from_int(@denominator), places)
}

pub fn mean(values: [Fraction], places: Places) -> Figure {
  require values.size >= 1
  claim result.places == places
  claim any on_common_denominator(_) returned common {
    are_over(common.denominator.value(), common.numerators, values)
      and is_rounded(result, total_of(common.numerators), values.size * common.denominator.value())
  }

  common = on_common_denominator(values)
  round_quotient(sum_of(common.numerators), common.denominator.mul_int(values.size), places)
}

// The sample standard deviation as a percent of the mean, to two decimals.
pub fn rsd(values: [Fraction]) -> Figure {
  require values.size >= 2
  claim result.places == 2
  claim any on_common_denominator(_) returned common {
    total = total_of(common.numerators)
    are_over(common.denominator.value(), common.numerators, values)
      and is_rounded_root(result, scatter_of(common.numerators), (values.size - 1) * total * total)
  }

  // Each value is multiplied by the common denominator and the count, which leaves the RSD alone
  // and makes the mean a whole number, the total.
  numerators = on_common_denominator(values).numerators
  total = sum_of(numerators)
  prove total.value() > 0
  round_root(scatter(numerators), square(total).mul_int(values.size - 1))
}

data Common { numerators: List<Integer>, denominator: Integer }

fn on_common_denominator(values: [Fraction]) -> Common {
  claim are_over(result.denominator.value(), result.numerators, values)
  claim every numerator in result.numerators { numerator.value() > 0 }

  var numerators = List<Integer>(), denominator = Integer.from_int(1)
  for at, value in values {
    invariant are_over(denominator.value(), numerators, values[..at])
    invariant every numerator in numerators { numerator.value() > 0 }

    numerators = numerators.map(numerator => numerator.mul_int(value.denominator))
    numerators.push(denominator.mul_int(value.numerator))
    denominator = denominator.mul_int(value.denominator)
  }

  Common { numerators, denominator }
}

fn sum_of(numbers: [Integer]) -> Integer {
  claim result.value() == total_of(numbers)

  var total = Integer.from_int(0)
  for number in numbers { total = total.add(number) }
  total
}

fn scatter(numbers: [Integer]) -> Integer {
  claim result.value() == scatter_of(numbers) and result.value() >= 0

  total = sum_of(numbers)
  var sum = Integer.from_int(0)
  for number in numbers {
    sum = sum.add(square(number.mul_int(numbers.size).sub(total)))
  }

  sum
}

fn square(number: Integer) -> Integer { number.mul(number) }

fn round_quotient(dividend: Integer, divisor: Integer, places: Places) -> Figure {
  proved require dividend.value() >= 0 and divisor.value() > 0
  claim result.places == places and is_rounded(result, dividend.value(), divisor.value())

  halves = floor_quotient(dividend.mul_int(2 * scale(places)), divisor)
  Figure { units: (halves + 1) / 2, places }
}

fn round_root(dividend: Integer, divisor: Integer) -> Figure {
  proved require dividend.value() >= 0 and divisor.value() > 0
  claim is_rounded_root(result, dividend.value(), divisor.value())

  // This is the root in halves of a hundredth of a percent, rounded down.
  halves = floor_quotient(dividend.mul_int(20_000 * 20_000), divisor).isqrt()
  Figure { units: (halves + 1) / 2, places: 2 }
}

fn floor_quotient(dividend: Integer, divisor: Integer) -> Int {
  claim if divisor.value() > 0 {
    result * divisor.value() <= dividend.value() < (result + 1) * divisor.value()
  }

  division = dividend.div_rem_floor(divisor) else panic("no divisor here is 0")
  division.quotient.to_int() else panic("a figure fits in an Int")
}
