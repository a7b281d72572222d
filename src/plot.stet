// Draws the curve in text. The table of readings hides its shape, since the doses are uneven.
import ./curve { Dose, Point }
import ./volume { volume_of }

const columns = 65
const units_per_row = 500  // Thousandths of a pH.

// Plots pH against volume, with a line at the end point. Returns none if there were no doses.
pub fn draw(doses: [Dose], end_point: Size?) -> Text? {
  points = [(try doses.first()).from] + doses.map(dose => dose.to)
  last_steps = points[points.size - 1].steps
  end_column = end_point.map(steps => column_of(steps, last_steps))

  // The rows are widened to a whole pH at each end, so that both have a label.
  rows = points.map(point => row_of(point))
  bottom = (try rows.min()).floor_div(2) * 2
  top = (try rows.max()).ceil_div(2) * 2

  var text = "pH\n"
  for row in reverse bottom..=top {
    var cells = List.filled(columns, u8(' '))
    if end_column is some(column) { cells[column] = ':' }
    for point in points {
      if row_of(point) == row { cells[column_of(point.steps, last_steps)] = '*' }
    }

    label = if row % 2 == 0 { "{row / 2}" } else { "" }
    text += "{label.pad_start(2)} |{cells.trim_end().utf8_lossy()}\n"
  }

  last_label = "{volume_of(last_steps)} mL"
  text + "   +{"-".repeat(columns)}\n    0{last_label.pad_start(columns - 1)}\n"
}

fn row_of(point: Point) -> Int {
  (point.ph.units + units_per_row / 2).floor_div(units_per_row)
}

fn column_of(steps: Size, last_steps: Size) -> Int {
  (steps * (columns - 1) + last_steps / 2) / last_steps
}
