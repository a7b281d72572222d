// The terms that a test's claims are written in.
part of titration

// The claims' own copies of the method's limits, in steps of 0.0005 mL. Don't define them by the
// code's constants, or use them in the code, since one slip would then change both.
const smallest_dose = 10     // 0.005 mL
const smallest_result = 200  // 0.1 mL
const full_beaker = 200_000  // 100 mL

// The points of the curve, in the order that they're printed.
pub spec fn Record.readings(self) -> [Point] {
  if @start is some(start) { [start] + @doses.map(dose => dose.to) } else { [] }
}

// The first dose starts at the first reading, and each other one where the dose before it ended.
pub spec fn Record.is_unbroken(self) -> Bool {
  every at, dose in @doses {
    if at == 0 { @start == dose.from } else { @doses[at - 1].to == dose.from }
  }
}

// Every reading of the sample so far, in the order that they were taken.
spec fn readings_taken() -> [Point] { measure.calls.filter_map(call => call.result) }

// The latest reading is at least pH 11, and nothing has been added since.
spec fn has_reached_final_ph() -> Bool {
  last measure returned latest and latest.ph >= 11 and latest.steps == steps_into_sample()
}

// The curve's last reading is below pH 11, and shows that the probe has stopped responding.
spec fn ends_unresponsive(doses: [Dose]) -> Bool {
  is_unresponsive_at(doses, doses.size - 1) and doses[doses.size - 1].to.ph < 11
}

// A driver failed with this fault, or the probe has stopped responding, or else the beaker is full
// and the sample is still below pH 11.
spec fn has_met(fault: Fault, doses: [Dose]) -> Bool {
  (electrode.calibrate failed fault)
    or (measure failed fault)
    or (Burette.dispense failed fault)
    or (Burette.check_last_syringe failed fault)
    or (fault is :stopped_responding and ends_unresponsive(doses))
    or (fault is :beaker_full
      and last measure returned latest
      and latest.ph < 11
      and latest.steps == full_beaker)
}

// Any pre-dose comes first, and then the smallest dose. Each other is sized from the one before.
spec fn size_at(doses: [Dose], at: Int, predose: Predose?) -> Int {
  if at == 0 {
    predose?.steps else smallest_dose
  } else if at == 1 and predose is not none {
    smallest_dose
  } else {
    curve.dose_after(doses[at - 1])
  }
}

// Each dose has that size, unless it's cut short to fit the beaker.
spec fn is_sized_by_method(doses: [Dose], predose: Predose?) -> Bool {
  every at, dose in doses {
    dose.to.steps == min(dose.from.steps + size_at(doses, at, predose), full_beaker)
  }
}

// The dose at this position is the clear jump. A curve that has any dose at all starts with the
// pre-dose, if one was asked for.
spec fn is_jump_at(doses: [Dose], at: Int, predose: Predose?) -> Bool {
  has_clear_jump_at(doses, at, starts_with_predose: predose is not none)
}

// It's in the curve's clear jump, and is interpolated from the doses beside that one.
spec fn is_end_point_of(doses: [Dose], steps: Int, predose: Predose?) -> Bool {
  any at in 1..doses.size - 1 {
    is_jump_at(doses, at, predose)
      and is_interpolated(steps, doses[at - 1], doses[at], doses[at + 1])
  }
}

// The curve has no clear jump, or its end point is too small, and the fault says which.
spec fn is_fault_of_curve(fault: Fault, doses: [Dose], predose: Predose?) -> Bool {
  match fault {
    :no_clear_jump | :no_jump_after_predose => every at in 0..doses.size {
      not is_jump_at(doses, at, predose)
    }
    :too_little_sample => any steps in 0..smallest_result { is_end_point_of(doses, steps, predose) }
    else => false
  }
}
