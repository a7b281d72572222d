test "a curve is drawn with its end point" {
  start = Point { steps: 0, ph: 5.3 }
  before = Point { steps: 100, ph: 5.9 }
  after = Point { steps: 140, ph: 7.6 }
  end = Point { steps: 640, ph: 7.8 }
  doses = [
    Dose { from: start, to: before },
    Dose { from: before, to: after },
    Dose { from: after, to: end },
  ]
  expect draw(doses, 120) == """
    pH
     8 |            :                                                   *
       |            : *
     7 |            :
       |            :
     6 |          * :
       |*           :
     5 |            :
       +-----------------------------------------------------------------
        0                                                       0.3200 mL

    """
}

test "a flat curve with no end point is one row" {
  dose = Dose { from: Point { steps: 0, ph: 3 }, to: Point { steps: 10, ph: 3 } }
  expect draw([dose], none).map(text => text.lines()[1]) == " 3 |*{" ".repeat(63)}*"
}

test "there's nothing to draw before the first dose" { expect draw([], none) is none }
