// Reads the values of the options for a series.
import ./assay { Blank, Factor, Milligrams, Percent, Range, Ratio, Weight }
import ./figure { Figure, read_decimal }
import ./volume { Milliliters }

// A lighter portion takes so little titrant that its assay is too rough for a verdict. The help
// and the message of Options, in main.stet, can only be literal text, so they write this number
// out.
pub const min_judged_mg = 20

pub data Weights { each: List<Weight> } where 1 <= each.size <= 6
pub data Purities { each: List<F64> }
pub data GivenFactor { value: Factor }
pub data GivenBlank { value: Blank }
pub data GivenRange { value: Range }
pub data GivenRsd { value: Percent }

pub Weights is Shown, FromText {
  // This repeats a verdict's limit, since a weight under 1 mg is refused before --limits is known.
  misfit = "must be one to six weights, each from 1 to 10000 with up to two decimals, "
    + "and a verdict needs at least {min_judged_mg} mg in each portion"

  fn text(self) -> Text { @each.map(weight => "{weight}").join(",") }

  fn read(text: Str) -> Weights? {
    var each = List<Weight>()
    for word in text.split(',') { each.push(try Weight.of(try read_decimal<Milligrams>(word))) }
    if 1 <= each.size <= 6 { Weights { each } } else { none }
  }
}

pub fn Weights.can_be_judged(self) -> Bool { @each.all(weight => weight >= min_judged_mg) }

pub Purities is Shown, FromText {
  misfit = "must be one or more figures from 0 to 110"

  fn text(self) -> Text { @each.map(percent => "{percent}").join(",") }

  fn read(text: Str) -> Purities? {
    var each = List<F64>()
    for word in text.split(',') { each.push(try word.to_float()) }
    if each.all(percent => 0.0 <= percent <= 110.0) { Purities { each } } else { none }
  }
}

// One figure stands for every portion.
pub fn Purities.fits(self, weights: Weights) -> Bool {
  @each.size == 1 or @each.size == weights.each.size
}

pub fn Purities.of_portion(self, position: Size) -> F64 {
  if @each.size == 1 { @each[0] } else { @each[position] }
}

pub GivenFactor is Shown, FromText {
  misfit = "must be from 0.9 to 1.1, with up to four decimals"

  fn text(self) -> Text { "{@value}" }

  fn read(text: Str) -> GivenFactor? {
    GivenFactor { value: try Factor.of(try read_decimal<Ratio>(text)) }
  }
}

pub GivenBlank is Shown, FromText {
  misfit = "must be from 0 to 1, with up to four decimals"

  fn text(self) -> Text { "{@value}" }

  fn read(text: Str) -> GivenBlank? {
    GivenBlank { value: try Blank.of(try read_decimal<Milliliters>(text)) }
  }
}

pub GivenRange is Shown, FromText {
  misfit = "must be low and then high, from 0 to 200, with the same number of decimals, two at most"

  fn text(self) -> Text { "{@value.low},{@value.high}" }

  fn read(text: Str) -> GivenRange? {
    (first, second) = text.cut(',')
    low = try Figure.read(first)
    high = try Figure.read(try second)
    top = try high.to_decimal<Percent>()
    if low.places != high.places or low.units > high.units or top > 200 { return none }
    GivenRange { value: Range { low, high } }
  }
}

pub GivenRsd is Shown, FromText {
  misfit = "must be from 0 to 100, with up to two decimals"

  fn text(self) -> Text { "{@value}" }

  fn read(text: Str) -> GivenRsd? {
    value = try read_decimal<Percent>(text)
    if value <= 100 { GivenRsd { value } } else { none }
  }
}
