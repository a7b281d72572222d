// The titrant that's poured in one go, to skip the flat start of a test.
import ./figure { read_decimal }
import ./hardware { steps_per_ml }

// It's 0.1 mL to 90 mL.
pub data Predose { steps: Int where 200 <= it <= 180_000 }

// A pre-dose in mL, as it's typed.
type Thousandths = Decimal(3)

fn Predose.from_volume(volume: Thousandths) -> Predose? {
  claim (result is not none) == (100 <= volume.units <= 90_000)

  // Nothing is rounded away.
  claim if result is some(predose) { predose.steps == 2 * volume.units }

  if 0.1 <= volume <= 90 { Predose { steps: volume.units * steps_per_ml / 1000 } } else { none }
}

pub Predose is Shown, FromText {
  misfit = "must be from 0.1 to 90, with up to three decimals"

  fn text(self) -> Text { "{Thousandths.units(@steps * 1000 / steps_per_ml)}" }

  fn read(text: Str) -> Predose? { Predose.from_volume(try read_decimal<Thousandths>(text)) }
}
