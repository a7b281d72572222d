// Turns the portions' end points into the material's purity, and judges it.
import ./chemistry { Acid }
import ./figure { Figure, Places }
import ./statistics { Fraction }
import ./volume { Milliliters }

pub type Milligrams = Decimal(2)
pub type Ratio = Decimal(4)
pub type Percent = Decimal(2)

pub type Weight = Milligrams where 1 <= it <= 10_000
pub type Factor = Ratio where 0.9 <= it <= 1.1
pub type Blank = Milliliters where 0 <= it <= 1

// The percents that each assay has to be within. Their decimals are the ones that it's judged to.
pub data Range { low: Figure, high: Figure } where low.places == high.places

pub data Limits { range: Range, max_rsd: Percent }

// What the analyst knows of the material and the titrant, and asks of the batch.
pub data Method {
  acid: Acid = :acetic,
  factor: Factor = 1,
  blank: Blank = 0,
  limits: Limits? = none,
}

fn Method.places(self) -> Places { @limits?.range.low.places else 2 }

// What one portion weighed, and the titrant that it took.
pub data Titer { weight: Weight, beyond_blank: Milliliters } where beyond_blank > 0

// How well several portions agree. The figures are percents.
pub data Agreement { mean: Figure, rsd: Figure }

pub type Verdict = pass | outside_limits(position: Size) | rsd_too_high

// There's no agreement for one portion, and no verdict without limits.
pub data Summary { assays: List<Figure>, agreement: Agreement?, verdict: Verdict? }

pub fn summarize(method: Method, titers: [Titer]) -> Summary {
  unrounded = titers.map(titer => assay_of(method, titer))
  assays = unrounded.map(value => value.round(method.places()))
  agreement = if titers.size > 1 {
    Agreement { mean: statistics.mean(unrounded, method.places()), rsd: statistics.rsd(unrounded) }
  } else {
    none
  }

  Summary {
    assays,
    agreement,
    verdict: method.limits.map(limits => judge(limits, assays, agreement)),
  }
}

// Judges the figures as they're printed, so the assays have the same decimals as the range.
fn judge(limits: Limits, assays: [Figure], agreement: Agreement?) -> Verdict {
  range = limits.range
  outside = assays.find_where(assay => not (range.low.units <= assay.units <= range.high.units))
  if outside is some(position) { return :outside_limits(position) }
  if agreement is some(found) and found.rsd.units > limits.max_rsd.units { return :rsd_too_high }
  :pass
}

// The percent of the portion's weight that's acid.
fn assay_of(method: Method, titer: Titer) -> Fraction {
  // The volume and the factor have eight decimals, of which 0.1 mol/L and 100% cancel one. The two
  // of the molar mass cancel the weight's.
  Fraction {
    numerator: titer.beyond_blank.units * method.factor.units * method.acid.molar_mass.units,
    denominator: method.acid.protons() * titer.weight.units * 10_000_000,
  }
}
