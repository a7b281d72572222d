// Turns the portions' end points into the material's purity, and judges it.
import ./chemistry { Acid }
import ./figure { Figure, Places }
import ./statistics { Fraction, is_rounded }
import ./volume { Milliliters }

pub type Milligrams = Decimal(2)
pub type Ratio = Decimal(4)
pub type Percent = Decimal(2)

pub type Weight = Milligrams where 1 <= it <= 10_000
pub type Factor = Ratio where 0.9 <= it <= 1.1
pub type Blank = Milliliters where 0 <= it <= 1

// The percents that each assay has to be within. Their decimals are the ones that it's judged to.
pub data Range { low: Figure, high: Figure } where low.places == high.places

pub data Limits { range: Range, max_rsd: Percent }

// What the analyst knows of the material and the titrant, and asks of the batch.
pub data Method { acid: Acid, factor: Factor = 1, blank: Blank = 0, limits: Limits? = none }

fn Method.places(self) -> Places { @limits?.range.low.places else 2 }

// What one portion weighed, and the titrant that it took.
pub data Titer { weight: Weight, beyond_blank: Milliliters } where beyond_blank > 0

// How well several portions agree. The figures are percents.
pub data Agreement { mean: Figure, rsd: Figure }

pub type Verdict = pass | outside_limits(position: Size) | rsd_too_high

// There's no agreement for one portion, and no verdict without limits.
pub data Summary { assays: List<Figure>, agreement: Agreement?, verdict: Verdict? }

// Each acid's molar mass in hundredths, and its protons. The simulation shares the code's table, so
// a slip there wouldn't show in an assay.
spec fn constants_of(acid: Acid) -> (Int, Int) {
  match acid {
    :hydrochloric => (3646, 1)
    :lactic => (9008, 1)
    :acetic => (6005, 1)
    :tartaric => (15_009, 2)
    :citric => (19_212, 3)
    :boric => (6183, 1)
  }
}

// It's exactly the volume × 0.1 × factor × molar mass ÷ protons ÷ weight × 100.
spec fn is_assay_of(value: Fraction, method: Method, titer: Titer) -> Bool {
  (mass, protons) = constants_of(method.acid)
  value.numerator * (10_000 * 10 * 10_000 * 100 * protons * titer.weight.units)
    == value.denominator * (titer.beyond_blank.units * method.factor.units * mass * 100 * 100)
}

spec fn are_assays_of(values: [Fraction], method: Method, titers: [Titer]) -> Bool {
  values.size == titers.size
    and every at, value in values { is_assay_of(value, method, titers[at]) }
}

spec fn decimals_for(method: Method) -> Int {
  if method.limits is some(limits) { limits.range.high.places } else { 2 }
}

// This compares the numbers that the figures stand for, whatever their decimals.
pub spec fn is_within(assay: Figure, range: Range) -> Bool {
  range.low.in_ten_thousandths() <= assay.in_ten_thousandths() <= range.high.in_ten_thousandths()
}

spec fn is_verdict_on(
  verdict: Verdict,
  limits: Limits,
  assays: [Figure],
  agreement: Agreement?,
) -> Bool {
  are_all_within = every assay in assays { is_within(assay, limits.range) }
  is_rsd_high =
    agreement is some(found) and found.rsd.in_ten_thousandths() > 100 * limits.max_rsd.units
  match verdict {
    :pass => are_all_within and not is_rsd_high
    :rsd_too_high => are_all_within and is_rsd_high
    :outside_limits(position) => position < assays.size
      and not is_within(assays[position], limits.range)
      and every earlier in 0..position { is_within(assays[earlier], limits.range) }
  }
}

pub fn summarize(method: Method, titers: [Titer]) -> Summary {
  // Each portion has an assay of its own, which is rounded just once.
  claim result.assays.size == titers.size and every at, assay in result.assays {
    exact = assay_of(method, titers[at])
    assay.places == decimals_for(method) and is_rounded(assay, exact.numerator, exact.denominator)
  }

  // Several have a mean and an RSD, of their unrounded assays.
  claim (result.agreement is not none) == (titers.size > 1)
  claim if result.agreement is some(agreement) {
    any statistics.mean(values, places) returned mean {
      mean == agreement.mean
        and places == decimals_for(method)
        and are_assays_of(values, method, titers)
    }
  }

  claim if result.agreement is some(agreement) {
    any statistics.rsd(values) returned rsd {
      rsd == agreement.rsd and are_assays_of(values, method, titers)
    }
  }

  // With limits, there's a verdict on those figures.
  claim if method.limits is some(limits) {
    result.verdict is some(verdict)
      and is_verdict_on(verdict, limits, result.assays, result.agreement)
  } else {
    result.verdict is none
  }

  unrounded = titers.map(titer => assay_of(method, titer))
  assays = unrounded.map(value => value.round(method.places()))
  agreement = if titers.size > 1 {
    Agreement { mean: statistics.mean(unrounded, method.places()), rsd: statistics.rsd(unrounded) }
  } else {
    none
  }

  Summary {
    assays,
    agreement,
    verdict: method.limits.map(limits => judge(limits, assays, agreement)),
  }
}

// Judges the figures as they're printed, so the assays have the same decimals as the range.
fn judge(limits: Limits, assays: [Figure], agreement: Agreement?) -> Verdict {
  proved require every assay in assays { assay.places == limits.range.low.places }
  proved require if agreement is some(found) { found.rsd.places == 2 }
  claim is_verdict_on(result, limits, assays, agreement)

  range = limits.range
  outside = assays.find_where(assay => not (range.low.units <= assay.units <= range.high.units))
  if outside is some(position) { return :outside_limits(position) }
  if agreement is some(found) and found.rsd.units > limits.max_rsd.units { return :rsd_too_high }
  :pass
}

// The percent of the portion's weight that's acid.
fn assay_of(method: Method, titer: Titer) -> Fraction {
  claim is_assay_of(result, method, titer)

  // The volume and the factor have eight decimals, of which 0.1 mol/L and 100% cancel one. The two
  // of the molar mass cancel the weight's.
  Fraction {
    numerator: titer.beyond_blank.units * method.factor.units * method.acid.molar_mass.units,
    denominator: method.acid.protons() * titer.weight.units * 10_000_000,
  }
}
