// Turns the portions' end points into the material's purity.
import ./chemistry { Acid }
import ./figure { Figure }
import ./statistics { Fraction }
import ./volume { Milliliters }

pub type Milligrams = Decimal(2)
pub type Ratio = Decimal(4)

pub type Weight = Milligrams where 1 <= it <= 10_000
pub type Factor = Ratio where 0.9 <= it <= 1.1
pub type Blank = Milliliters where 0 <= it <= 1

// What the analyst knows of the material and the titrant.
pub data Method { acid: Acid = :acetic, factor: Factor = 1, blank: Blank = 0 }

// What one portion weighed, and the titrant that it took.
pub data Titer { weight: Weight, beyond_blank: Milliliters } where beyond_blank > 0

// How well several portions agree. The figures are percents.
pub data Agreement { mean: Figure, rsd: Figure }

pub data Summary { assays: List<Figure>, agreement: Agreement? }

pub fn summarize(method: Method, titers: [Titer]) -> Summary {
  unrounded = titers.map(titer => assay_of(method, titer))
  assays = unrounded.map(value => value.round(2))
  agreement = if titers.size > 1 {
    Agreement { mean: statistics.mean(unrounded, 2), rsd: statistics.rsd(unrounded) }
  } else {
    none
  }

  Summary { assays, agreement }
}

// The percent of the portion's weight that's acid.
fn assay_of(method: Method, titer: Titer) -> Fraction {
  // The volume and the factor have eight decimals, of which 0.1 mol/L and 100% cancel one. The two
  // of the molar mass cancel the weight's.
  Fraction {
    numerator: titer.beyond_blank.units * method.factor.units * method.acid.molar_mass.units,
    denominator: method.acid.protons() * titer.weight.units * 10_000_000,
  }
}
