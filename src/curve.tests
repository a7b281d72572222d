// Builds a curve from each dose's steps and its rise in thousandths of a pH.
fn doses_of(shape: [(Int, Int)]) -> List<Dose> {
  var doses = List<Dose>(), from = Point { steps: 0, ph: 3 }
  for (steps, rise) in shape {
    to = Point { steps: from.steps + steps, ph: from.ph + Ph.units(rise) }
    doses.push(Dose { from, to })
    from = to
  }

  doses
}

fn next_after(steps: Int, rise: Int) -> Int { dose_after(doses_of([(steps, rise)])[0]) }

fn end_point(shape: [(Int, Int)], starts_with_predose: Bool = false) -> Int? {
  find_jump(doses_of(shape), starts_with_predose).map(jump => jump.steepest_point())
}

test "doses double on a flat curve, up to 1 mL" {
  expect next_after(10, 0) == 20 and next_after(600, 5) == 1200 and next_after(1200, 5) == 2000
}

test "doses shrink on a steep curve, down to 0.005 mL" {
  expect next_after(2000, 100) == 2000 and next_after(2000, 250) == 800
  expect next_after(20, 3000) == 10
}

test "a fall in pH shrinks the next dose as much as a rise does" {
  expect next_after(2000, -250) == 800
}

test "the end point is in the steepest dose, and not in the largest rise" {
  expect end_point([(1000, 900), (20, 300), (11, 200), (1000, 900)]) == 1021
}

test "the end point leans toward the steeper neighbor" {
  expect end_point([(20, 100), (40, 1000), (20, 100)]) == 40
  expect end_point([(20, 200), (40, 1000), (10, 0)]) == 35
  expect end_point([(10, 0), (40, 1000), (20, 200)]) == 35
}

test "two equally steep doses in a row have the end point between them" {
  expect end_point([(1000, 100), (10, 500), (20, 1000), (1000, 100)]) == 1010
}

test "of two equally steep jumps, the first is the end point" {
  expect end_point([(1000, 100), (10, 500), (1000, 100), (10, 500), (1000, 100)]) == 1005
}

test "a curve that's empty, flat, straight or falling has no jump" {
  expect end_point([]) is none and end_point([(10, 500)]) is none
  expect end_point([(10, 0), (10, 0), (10, 0)]) is none
  expect end_point([(10, 100), (10, 101), (10, 100)]) is none
  expect end_point([(10, -500), (10, -1), (10, -500)]) is none
}

test "a jump needs a dose that's under half as steep on each side" {
  expect end_point([(10, 249), (10, 500), (10, 249)]) == 15
  expect end_point([(10, 250), (10, 500), (10, 249)]) is none
  expect end_point([(10, 249), (10, 500), (10, 250)]) is none
}

test "a jump inside a dose of more than 0.05 mL isn't located" {
  expect end_point([(1000, 10), (100, 5000), (1000, 10)]) == 1050
  expect end_point([(1000, 10), (101, 5000), (1000, 10)]) is none
}

test "the tail of a jump that was inside the pre-dose isn't a jump" {
  expect end_point([(25_200, 5900), (10, 21), (20, 39), (1000, 700)], starts_with_predose: true)
    is none
}

test "the tail of a jump inside the pre-dose isn't a jump, even if a slow probe steepens it" {
  expect end_point([(8334, 5900), (10, 4), (20, 30), (400, 200)], starts_with_predose: true) is none
}

test "after a pre-dose, the curve has to steepen by 0.02 pH in a dose" {
  rest = [(10, 490), (20, 1000), (10, 0)]
  expect end_point([(1000, 100), (10, 480)] + rest, starts_with_predose: true) == 1020
  expect end_point([(1000, 100), (10, 481)] + rest, starts_with_predose: true) is none
}

test "a jump in the second dose after a pre-dose has to stand with 0.02 pH less of a rise" {
  expect end_point([(1000, 100), (10, 470), (20, 1000), (10, 0)], starts_with_predose: true) == 1011
  expect end_point([(1000, 100), (10, 471), (20, 1000), (10, 0)], starts_with_predose: true) is none
}

test "any dose between the pre-dose and the jump can show steepening, and no later one can" {
  expect end_point([(1000, 100), (10, 490), (10, 400), (10, 490), (10, 500), (10, 0)], true) == 1030
  expect end_point([(1000, 100), (10, 490), (10, 500), (10, 400), (10, 0)], true) is none
}

test "a pre-dose that ends at pH 9 or more leaves no jump, however clear the rest looks" {
  rest = [(10, 10), (10, 1000), (10, 10)]
  expect end_point([(1000, 5999)] + rest, starts_with_predose: true) == 1015
  expect end_point([(1000, each(6000, 6001, 7999))] + rest, starts_with_predose: true) is none
}

test "a first dose that isn't a pre-dose can end at pH 9" {
  expect end_point([(1000, 6000), (10, 10), (10, 1000), (10, 10)]) == 1015
}

test "a pre-dose that's the steepest dose leaves no jump" {
  expect end_point([(200, 5900), (10, 10), (10, 200), (10, 10)], starts_with_predose: true) is none
}

test "a probe has stopped responding if it moves by under 0.005 in 5 mL, either way" {
  rise = each(-6..=6)
  expect has_stopped_responding(doses_of([(4000, 0), (6000, rise)])) == (-4 <= rise <= 4)
}

test "less than 5 mL says nothing about the probe" {
  expect not has_stopped_responding([])
  expect not has_stopped_responding(doses_of([(4000, 0), (5999, 0)]))
}

test "a dead probe is judged only against the latest reading that's 5 mL back" {
  expect has_stopped_responding(doses_of([(10, 500), (5000, 300), (5000, -300)]))
  expect not has_stopped_responding(doses_of([(10, 500), (10_000, -500)]))
}
