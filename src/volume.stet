// Turns the motor's steps into the volumes that are printed.
import ./hardware { steps_per_ml }

pub type Milliliters = Decimal(4)

pub fn volume_of(steps: Size) -> Milliliters {
  claim result.units * steps_per_ml == steps * 10_000  // Nothing is rounded away.

  Milliliters.units(steps * (10_000 / steps_per_ml))
}
