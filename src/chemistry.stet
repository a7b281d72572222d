// The simulated sample: an acid in water at 25 °C, titrated with sodium hydroxide. The solution is
// taken to be ideal, and free of carbon dioxide.

const water_ml = 50.0
const titrant_molarity = 0.1
const water_product = 1e-14

pub type GramsPerMole = Decimal(2)

// Each acid has a pKa for each proton that it can give up.
pub table Acid | molar_mass: GramsPerMole | pkas: [F64] {
  hydrochloric | 36.46                    | [-6.3]
  lactic       | 90.08                    | [3.86]
  acetic       | 60.05                    | [4.76]
  tartaric     | 150.09                   | [2.98, 4.34]
  citric       | 192.12                   | [3.13, 4.76, 6.40]
  boric        | 61.83                    | [9.24]
}

pub fn Acid.protons(self) -> Int { @pkas.size }

pub data Sample {
  acid: Acid = :acetic,
  millimoles: F64 = 1.25,
  factor: F64 = 1.0,    // The titrant's real strength, over 0.1 mol/L.
  blank_ml: F64 = 0.0,  // The titrant that a strong acid in the water takes.
}

// The average number of protons that a molecule has given up at this pH.
fn Acid.protons_lost(self, ph: F64) -> F64 {
  var share = 1.0, total = 1.0, lost = 0.0
  for index, pka in @pkas {
    share *= F64(10).pow(ph - pka)
    total += share
    lost += F64(index + 1) * share
  }

  lost / total
}

// Finds, by bisection, the pH at which the solution's charges balance.
pub fn Sample.ph_after(self, titrant_ml: F64) -> F64 {
  total_ml = water_ml + titrant_ml
  sodium = titrant_molarity * @factor * titrant_ml / total_ml
  strong_acid = titrant_molarity * @factor * @blank_ml / total_ml
  acid = @millimoles / total_ml

  var low = -2.0, high = 14.0
  while high - low > 1e-6 {
    ph = (low + high) / 2.0
    hydrogen = F64(10).pow(-ph)
    positive = sodium + hydrogen
    negative = water_product / hydrogen + acid * @acid.protons_lost(ph) + strong_acid
    if positive > negative { low = ph } else { high = ph }
  }

  (low + high) / 2.0
}
