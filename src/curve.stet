// What the curve says: how large the next dose can be, and where the end point is.
import ./electrode { Ph }

// A dose is 0.005 mL to 1 mL.
pub const min_dose = 10
const max_dose = 2000

// Each dose aims to change the pH by this much. On the way to the jump, the last dose's slope
// always understates the next one's, and with an aim above about 0.16 the doses shrink too late.
const target_rise: Ph = 0.1

// A dose of more than 0.05 mL doesn't locate a jump well enough to report.
const max_end_dose = 100

// A dose's rise is taken to be out by less than this. A slow and noisy probe that's still catching
// up with a pre-dose has been seen to put one out by nearly as much.
const rise_error: Ph = 0.02

// A pre-dose that reaches this pH has passed the jump, or is in an acid that has none. One that
// stops 0.1 mL short leaves at most about pH 8.84, in the most citric acid.
const past_jump_ph: Ph = 9

// A working probe's pH moves by at least this much in 5 mL. Even in the most acid that a sample can
// hold, the titrant moves it by about three times that.
pub const min_response: Ph = 0.005
pub const response_steps = 10_000

// The sample's pH once this many steps had gone into it.
pub data Point { steps: Size, ph: Ph }

pub data Dose { from: Point, to: Point } where from.steps < to.steps

pub fn Dose.steps(self) -> Int {
  claim @from.steps + result == @to.steps

  @to.steps - @from.steps
}

// The change in pH, in thousandths.
fn Dose.rise(self) -> Int { (@to.ph - @from.ph).units }

// The same two amounts for claims, which then share no arithmetic with the code.
spec fn width(dose: Dose) -> Int { dose.to.steps - dose.from.steps }
spec fn height(dose: Dose) -> Int { dose.to.ph.units - dose.from.ph.units }

// It's at most twice the last dose, so that one flat reading can't cause a leap, and at the last
// dose's slope it would change the pH by at most 0.1.
spec fn is_cautious(steps: Int, recent: Dose) -> Bool {
  steps <= 2 * width(recent) and steps * height(recent).abs() <= 100 * width(recent)
}

// Returns the size of the next dose, in steps.
pub fn dose_after(recent: Dose) -> Size {
  claim 10 <= result <= 2000
  claim result == 10 or is_cautious(result, recent)
  claim result == 2000 or not is_cautious(result + 1, recent)  // It's no smaller than it has to be.

  var steps = min(2 * recent.steps(), max_dose)
  if recent.rise() != 0 {
    steps = min(steps, target_rise.units * recent.steps() / recent.rise().abs())
  }

  max(steps, min_dose)
}

// The reading after the dose at this position is within 0.005 pH of the latest earlier one that's
// at least 5 mL back.
pub spec fn is_unresponsive_at(doses: [Dose], at: Int) -> Bool {
  0 <= at < doses.size and any back in 0..=at {
    doses[at].to.steps - doses[back].from.steps >= 10_000
      and (every later in back + 1..=at { doses[at].to.steps - doses[later].from.steps < 10_000 })
      and -5 < doses[at].to.ph.units - doses[back].from.ph.units < 5
  }
}

pub fn has_stopped_responding(doses: [Dose]) -> Bool {
  claim result == is_unresponsive_at(doses, doses.size - 1)

  latest = doses.last()?.to else return false
  back = doses.find_last_where(dose => latest.steps - dose.from.steps >= response_steps)
    else return false
  (latest.ph - doses[back].from.ph).units.abs() < min_response.units
}

pub spec fn is_at_least_as_steep(dose: Dose, other: Dose) -> Bool {
  height(dose) * width(other) >= height(other) * width(dose)
}

// Returns the position of the steepest dose. Of several that are equally steep, it's the first.
fn find_steepest(doses: [Dose]) -> Size? {
  claim (result is none) == doses.is_empty()
  claim if result is some(at) {
    at < doses.size and every other in doses { is_at_least_as_steep(doses[at], other) }
  }

  claim if result is some(at) {
    every earlier in 0..at { not is_at_least_as_steep(doses[earlier], doses[at]) }
  }

  if doses.is_empty() { return none }
  var steepest = 0
  for at, dose in doses {
    invariant every earlier in 0..at { is_at_least_as_steep(doses[steepest], doses[earlier]) }

    best = doses[steepest]
    if dose.rise() * best.steps() > best.rise() * dose.steps() {
      prove every earlier in 0..at { not is_at_least_as_steep(doses[earlier], dose) }

      steepest = at
    }
  }

  steepest
}

// Each of the next four rules is written twice under one name: as a spec function for claims, and
// as a method for the code. Keep them apart, or one slip would change both.

// It's under half as steep as the peak.
spec fn is_much_flatter(dose: Dose, peak: Dose) -> Bool {
  2 * height(dose) * width(peak) < height(peak) * width(dose)
}

fn Dose.is_much_flatter(self, peak: Dose) -> Bool {
  claim result == is_much_flatter(self, peak)

  2 * @rise() * peak.steps() < peak.rise() * @steps()
}

// It would be no steeper than the peak even if it had risen 0.02 pH more.
spec fn is_surely_flatter(dose: Dose, peak: Dose) -> Bool {
  (height(dose) + 20) * width(peak) <= height(peak) * width(dose)
}

fn Dose.is_surely_flatter(self, peak: Dose) -> Bool {
  claim result == is_surely_flatter(self, peak)

  (@rise() + rise_error.units) * peak.steps() <= peak.rise() * @steps()
}

// It would be no steeper than the next even if 0.02 pH of that one's rise had been its own.
spec fn is_flatter_if_read_late(dose: Dose, next: Dose) -> Bool {
  (height(dose) + 20) * width(next) <= (height(next) - 20) * width(dose)
}

fn Dose.is_flatter_if_read_late(self, next: Dose) -> Bool {
  claim result == is_flatter_if_read_late(self, next)

  (@rise() + rise_error.units) * next.steps() <= (next.rise() - rise_error.units) * @steps()
}

// The pre-dose ended below pH 9, and a dose between it and the peak is surely flatter than the
// peak. If there's only one such dose, a late reading of it can't be the reason.
spec fn is_clear_of_predose(peak: Dose, predose: Dose, between: [Dose]) -> Bool {
  predose.to.ph.units < 9000
    and (any dose in between { is_surely_flatter(dose, peak) })
    and if between is [only] { is_flatter_if_read_late(only, peak) }
}

// A pre-dose is flat on average even if the jump was inside it, and the steepest dose is then only
// the jump's tail. So the curve has to be seen to steepen after a pre-dose. A late reading can make
// a tail seem to, by giving one dose's rise to the next. So the pre-dose also has to end below pH
// 9, and if the evidence is just one reading, that has to allow for being late.
fn Dose.is_clear_of_predose(self, predose: Dose, between: [Dose]) -> Bool {
  claim result == is_clear_of_predose(self, predose, between)

  if predose.to.ph >= past_jump_ph { return false }
  match between {
    [only] => only.is_flatter_if_read_late(self)
    else => between.any(dose => dose.is_surely_flatter(self))
  }
}

// The steepest dose, and the ones on either side of it.
pub type Jump { before: Dose, pub readonly peak: Dose, after: Dose }
  claim not is_at_least_as_steep(@before, @peak) and is_at_least_as_steep(@peak, @after)

// No dose is steeper than the one at this position, and no earlier one is as steep.
spec fn is_first_steepest(doses: [Dose], at: Int) -> Bool {
  0 <= at < doses.size
    and (every other in doses { is_at_least_as_steep(doses[at], other) })
    and every earlier in 0..at { not is_at_least_as_steep(doses[earlier], doses[at]) }
}

// The steepest dose is at this position. It raised the pH, was at most 0.05 mL, and has a dose
// that's under half as steep somewhere on each side. It's also clear of any pre-dose.
pub spec fn has_clear_jump_at(doses: [Dose], at: Int, starts_with_predose: Bool) -> Bool {
  is_first_steepest(doses, at)
    and height(doses[at]) > 0
    and width(doses[at]) <= 100
    and (any dose in doses[..at] { is_much_flatter(dose, doses[at]) })
    and (any dose in doses[at + 1..] { is_much_flatter(dose, doses[at]) })
    and if starts_with_predose { is_clear_of_predose(doses[at], doses[0], doses[1..at]) }
}

// Finds the steepest dose, if it's a clear jump: a small dose that raised the pH, with a much
// flatter one somewhere on each side. A very weak acid is steepest at the very start, and a probe
// that lurches during a large dose says little about the sample.
pub fn find_jump(doses: [Dose], starts_with_predose: Bool = false) -> Jump? {
  claim if result is none {
    every at in 0..doses.size { not has_clear_jump_at(doses, at, starts_with_predose) }
  }

  claim if result is some(jump) {
    any at in 1..doses.size - 1 {
      has_clear_jump_at(doses, at, starts_with_predose)
        and jump.before == doses[at - 1]
        and jump.peak == doses[at]
        and jump.after == doses[at + 1]
    }
  }

  at = try find_steepest(doses)
  peak = doses[at]
  is_clear = peak.rise() > 0
    and peak.steps() <= max_end_dose
    and doses[..at].any(dose => dose.is_much_flatter(peak))
    and doses[at + 1..].any(dose => dose.is_much_flatter(peak))
    and (not starts_with_predose or peak.is_clear_of_predose(doses[0], doses[1..at]))
  if is_clear { Jump { before: doses[at - 1], peak, after: doses[at + 1] } } else { none }
}

// Across the peak, the slope's growth runs in a straight line from its gain over the dose before to
// its loss to the dose after. This is the last whole step at which that growth isn't negative.
pub spec fn is_interpolated(steps: Int, before: Dose, peak: Dose, after: Dose) -> Bool {
  gain = (height(peak) * width(before) - height(before) * width(peak)) * width(after)
  loss = (height(peak) * width(after) - height(after) * width(peak)) * width(before)
  into = steps - peak.from.steps
  into * (gain + loss) <= width(peak) * gain < (into + 1) * (gain + loss)
}

// Returns the steps that had gone into the sample when the slope stopped growing. The dose is split
// in the ratio of the slope's gain before it to its loss after it. Taking the middle would be half
// a dose out on a broad peak, where two doses are almost equally steep.
pub fn Jump.steepest_point(self) -> Size {
  claim @peak.from.steps <= result <= @peak.to.steps
  claim is_interpolated(result, @before, @peak, @after)

  // Both are multiplied by all three doses' steps, to keep them whole.
  gain = (@peak.rise() * @before.steps() - @before.rise() * @peak.steps()) * @after.steps()
  loss = (@peak.rise() * @after.steps() - @after.rise() * @peak.steps()) * @before.steps()
  @peak.from.steps + share_of(@peak.steps(), gain, gain + loss)
}

fn share_of(steps: Size, part: Size, whole: Size) -> Size {
  require part <= whole and whole > 0
  claim result <= steps
  claim result * whole <= steps * part < (result + 1) * whole

  steps * part / whole
}
