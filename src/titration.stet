// Runs one test from start to finish: calibrate, dose until the sample is alkaline, find the jump.
import ./burette { Burette, fills_completed, has_drive_failed, is_seated_at }
import ./burette { is_slack_taken_up, may_turn_to, steps_in_syringe, steps_into_sample }
import ./burette { is_every_syringe_confirmed, switch_shows }
import ./curve { Dose, Point, has_clear_jump_at, is_at_least_as_steep, is_interpolated }
import ./curve { is_unresponsive_at }
import ./electrode { Calibration, Ph, is_dipped_in }
import ./fault { Fault }
import ./hardware { Plunger, Probe, Valve, steps_per_ml }
import ./predose { Predose }

part titration_spec

// By this pH, the jump of any acid that's strong enough to titrate is well behind.
pub const final_ph: Ph = 11

// The titrant that the beaker has room for, in steps.
pub const beaker_room = 100 * steps_per_ml

// An end point under 0.1 mL is too little to measure.
pub const min_end_point = steps_per_ml / 10

// What a test has done so far. It's kept after a fault, so that it can still be printed.
pub data Record {
  calibration: Calibration? = none,
  start: Point? = none,
  doses: List<Dose> = [],
  burette: Burette = Burette.new(),
}

// An end point is a number of steps into the sample.
pub type Outcome = end_point(Size) | fault(Fault)

pub data Test { record: Record, outcome: Outcome }

// `predose` is the one that was asked for. A test can end before any of it is poured.
pub fn run(predose: Predose?) -> Test {
  // ---- The valve and the plunger ----

  // The plunger never moves while the valve is turning, and never draws from the sample.
  claim before Plunger.push() { is_seated_at(:bottle) or is_seated_at(:sample) }
  claim before Plunger.pull() { is_seated_at(:bottle) }
  claim before Valve.turn(to) { may_turn_to(to) }

  // A step of a refill or of the last check can't reach the sample, and any other is sure to.
  claim never uses Plunger except [
    Burette.refill,
    Burette.check_last_syringe,
    burette.push_into_sample,
  ]
  claim before burette.push_into_sample() { is_seated_at(:sample) and is_slack_taken_up() }

  // The plunger is never driven past the end of the syringe, where a step would move no liquid. A
  // refill waits for the syringe to be empty, so what one fill left can't be counted in the next.
  claim before burette.push_into_sample() { steps_in_syringe() > 0 }
  claim before Burette.refill(_) { steps_in_syringe() == 0 }

  // Nor is it pulled past the full mark.
  claim before Plunger.pull() { switch_shows(is_full: false) }

  // A fill or a step that fails ends the test with its fault, and nothing moves after that.
  claim never uses Valve except [Burette.refill, Burette.check_last_syringe]
  claim before Burette.refill(_) { not has_drive_failed() }
  claim before burette.push_into_sample() { not has_drive_failed() }
  claim every Burette.dispense(_, _) failed fault { result.outcome == :fault(fault) }

  // A result leaves the valve at rest, so that another test can follow.
  claim if result.outcome is :end_point(_) { is_seated_at(:bottle) }

  // ---- The count ----

  // The total is exactly the steps that reached the sample, and so is each point of the curve.
  claim result.record.burette.delivered == steps_into_sample()
  claim before measure(_, steps) { steps == steps_into_sample() }
  claim every dose in result.record.doses {
    measure returned dose.from and measure returned dose.to
  }

  // The fills are counted exactly. With a result, the totals account for every push of the motor.
  claim result.record.burette.fills == fills_completed()
  claim if result.outcome is :end_point(_) {
    result.record.burette.pushes_counted() == Plunger.push.calls.size
  }

  // The beaker never overflows.
  claim steps_into_sample() <= full_beaker

  // There's no result unless the plunger's return has confirmed the count of every syringe.
  claim if result.outcome is :end_point(_) { is_every_syringe_confirmed() }

  // Each return is compared with the pushes that were really made, so a sound motor isn't blamed.
  claim before Burette.return_to_full(counted) { counted.is_confirmed_so_far() }

  // The last check waits for pH 11, follows no fault, and its own fault comes before the curve's.
  claim before Burette.check_last_syringe(_) { has_reached_final_ph() and not has_drive_failed() }
  claim every Burette.check_last_syringe(_) failed fault { result.outcome == :fault(fault) }
  claim before curve.find_jump(_, _) { Burette.check_last_syringe returned _ }

  // Nothing moves after it.
  claim Burette.check_last_syringe.calls.size <= 1
  claim before Burette.refill(_) { Burette.check_last_syringe never called }
  claim before burette.push_into_sample() { Burette.check_last_syringe never called }

  // ---- The probe ----

  // A probe that fails calibration, or never settles, gives no result. Nor is the sample spoiled
  // before the probe has passed.
  claim if result.outcome is :end_point(_) {
    (Calibration.from_buffers returned _) and electrode.read_settled never failed
  }

  claim every electrode.calibrate() failed fault { result.outcome == :fault(fault) }
  claim every measure(_, _) failed fault { result.outcome == :fault(fault) }
  claim never uses Probe.read except [electrode.read_settled]
  claim never uses Probe except [electrode.calibrate, measure]
  claim before Plunger.push() { Calibration.from_buffers returned _ }

  // Each reading is taken in the liquid that it's used for, and converted by the calibration that's
  // in the record.
  claim before electrode.read_settled(vessel) { is_dipped_in(vessel) }
  claim every measure(calibration, _) returned _ { result.record.calibration == calibration }
  claim if result.record.calibration is some(calibration) {
    electrode.calibrate returned calibration
  }

  // A reading that no liquid could give is never taken for a pH, where it could pass for the jump.
  claim every measure(_, _) returned point { 0 <= point.ph <= 14 }

  // The curve never goes on past a reading that shows that the probe has stopped responding.
  claim every at in 0..result.record.doses.size - 1 {
    not is_unresponsive_at(result.record.doses, at)
  }

  // That's then the fault, even if the beaker is full, and nothing more is poured.
  claim if ends_unresponsive(result.record.doses) {
    result.outcome == :fault(:stopped_responding)
      and result.record.doses[result.record.doses.size - 1].to.steps == steps_into_sample()
  }

  // ---- The curve ----

  // The curve has every reading, in order, and nothing else, even after a fault.
  claim result.record.readings() == readings_taken() and result.record.is_unbroken()

  // Each dose on the curve has the size that the method gives it.
  claim is_sized_by_method(result.record.doses, predose)

  // Each dose follows a fresh reading below pH 11.
  claim before Burette.dispense(_, _) {
    last measure returned latest and latest.ph < 11 and latest.steps == steps_into_sample()
  }

  // ---- The outcome ----

  // It carries on to pH 11, and gives up only for a fault that really happened.
  claim if result.outcome is :end_point(_) { has_reached_final_ph() }
  claim if result.outcome is :fault(fault) {
    has_met(fault, result.record.doses)
      or (has_reached_final_ph() and is_fault_of_curve(fault, result.record.doses, predose))
  }

  // The result is inside the steepest dose, which is a clear jump, and is interpolated from the
  // doses beside it.
  claim if result.outcome is :end_point(steps) {
    is_end_point_of(result.record.doses, steps, predose)
  }

  // No result is under 0.1 mL, where an error of a few steps would be a large part of it.
  claim if result.outcome is :end_point(steps) { steps >= smallest_result }

  // ---- The pre-dose ----

  // A pre-dose is never cut short to fit, or split by a reading. Its point counts from the start.
  claim if predose is some(given) and result.record.doses.first() is some(first) {
    first.from.steps == 0 and first.to.steps == given.steps
  }

  // The pre-dose's own volume can't pass for the result, which is at least 0.005 mL beyond it.
  claim if predose is some(given) and result.outcome is :end_point(steps) {
    steps >= given.steps + smallest_dose
  }

  // Nor can the tail of a jump that it passed, where no dose is steeper than the first.
  claim if predose is not none and result.outcome is :end_point(_) {
    any later in result.record.doses[2..] {
      not is_at_least_as_steep(result.record.doses[1], later)
    }
  }

  // A sample that read pH 9 or more just after its pre-dose has no result, whatever followed.
  claim if predose is not none and result.outcome is :end_point(_) {
    result.record.readings().get(1) is some(after) and after.ph < 9
  }

  // A curve with no clear jump is blamed on the pre-dose just when one was poured.
  claim if result.outcome is :fault(:no_clear_jump | :no_jump_after_predose) {
    (result.outcome is :fault(:no_jump_after_predose))
      == (predose is not none and steps_into_sample() > 0)
  }

  var record = Record {}
  trace_curve(edit record, predose) catch fault { return Test { record, outcome: :fault(fault) } }

  // A pre-dose that was asked for isn't poured into a sample that starts at pH 11.
  starts_with_predose = predose is not none and not record.doses.is_empty()
  jump = curve.find_jump(record.doses, starts_with_predose) else {
    fault: Fault = if starts_with_predose { :no_jump_after_predose } else { :no_clear_jump }
    return Test { record, outcome: :fault(fault) }
  }

  // Only a sample that got no dose skips the last check, and it has no jump.
  prove record.doses.size > 0
  prove is_every_syringe_confirmed()

  steps = jump.steepest_point()
  prove every at in 2..record.doses.size {
    record.doses[1].to.steps <= record.doses[at].from.steps
  } by {
    totals_grow(record, 1, at)
  }

  if steps < min_end_point { return Test { record, outcome: :fault(:too_little_sample) } }
  Test { record, outcome: :end_point(steps) }
}

proof fn totals_grow(record: Record, earlier: Int, later: Int) {
  require record.is_unbroken(), 0 <= earlier < later < record.doses.size
  claim record.doses[earlier].to.steps <= record.doses[later].from.steps

  if earlier + 1 < later { totals_grow(record, earlier, later - 1) }
}

fn trace_curve(edit record: Record, predose: Predose?) {
  proved require record == Record {}
  claim record.readings() == readings_taken() and record.is_unbroken()
  claim is_sized_by_method(record.doses, predose)
  claim if record.start is some(start) { start.steps == 0 }
  claim if fails fault { has_met(fault, record.doses) } else { has_reached_final_ph() }
  claim if fails fault { fault is not :no_clear_jump | :no_jump_after_predose }
  claim every at in 0..record.doses.size - 1 { not is_unresponsive_at(record.doses, at) }
  claim if ends_unresponsive(record.doses) {
    fails Fault.stopped_responding
      and record.doses[record.doses.size - 1].to.steps == steps_into_sample()
  }

  claim record.burette.delivered == steps_into_sample() <= full_beaker
  claim every dose in record.doses { measure returned dose.from and measure returned dose.to }
  claim record.burette.fills == fills_completed()
  claim if succeeds { record.burette.pushes_counted() == Plunger.push.calls.size }
  claim if succeeds and record.doses.size > 0 { is_every_syringe_confirmed() }
  claim if succeeds and record.doses.size > 0 { is_seated_at(:bottle) }
  claim Burette.check_last_syringe.calls.size <= 1

  claim every Burette.check_last_syringe(_) failed fault { fails fault }
  claim every Burette.dispense(_, _) failed fault { fails fault }
  claim every electrode.calibrate() failed fault { fails fault }
  claim every measure(_, _) failed fault { fails fault }
  claim every measure(_, _) returned point { 0 <= point.ph <= 14 }
  claim if succeeds {
    (Calibration.from_buffers returned _) and electrode.read_settled never failed
  }

  claim every measure(used, _) returned _ { record.calibration == used }
  claim if record.calibration is some(kept) { electrode.calibrate returned kept }

  calibration = electrode.calibrate()
  record.calibration = calibration
  var latest = measure(calibration, record.burette.delivered)
  record.start = latest

  while latest.ph < final_ph {
    invariant record.burette.is_ready() and not has_drive_failed()
    invariant record.burette.fills == fills_completed()
    invariant record.burette.is_confirmed_so_far()
    invariant record.burette.fills > 0 or record.doses.is_empty()
    invariant latest.steps == record.burette.delivered
    invariant record.burette.delivered == steps_into_sample()
    invariant record.readings() == readings_taken() and record.is_unbroken()
    invariant record.start is not none and record.readings().last() == latest
    invariant last measure returned latest
    invariant electrode.read_settled never failed
    invariant is_sized_by_method(record.doses, predose)
    invariant every at in 0..record.doses.size - 1 { not is_unresponsive_at(record.doses, at) }

    wanted = next_dose(record.doses, predose)
    if curve.has_stopped_responding(record.doses) { fail Fault.stopped_responding }
    room = beaker_room - record.burette.delivered
    if room <= 0 { fail Fault.beaker_full }
    record.burette.dispense(min(wanted, room))

    dose = Dose { from: latest, to: measure(calibration, record.burette.delivered) }
    record.doses.push(dose)
    latest = dose.to
  }

  record.burette.check_last_syringe()
  prove if record.burette.fills > 0 { switch_shows(is_full: true) }
  prove if record.burette.fills > 0 { is_every_syringe_confirmed() }
}

// Returns the steps that the method wants to pour after these doses.
fn next_dose(doses: [Dose], predose: Predose?) -> Size {
  claim result == size_at(doses, doses.size, predose) and result > 0

  match (doses, predose) {
    ([], some(asked_for)) => asked_for.steps
    // No slope is known at the start, and a pre-dose's says nothing of the curve where it ends.
    ([], none) | ([_], some(_)) => curve.min_dose
    ([.., latest], _) => curve.dose_after(latest)
  }
}

fn measure(calibration: Calibration, steps: Size) -> Point {
  claim if succeeds { result.steps == steps and 0 <= result.ph <= 14 }
  claim if succeeds { Calibration.measure_sample(calibration) returned result.ph }
  claim electrode.read_settled.calls.size == 1  // No reading is thrown away for another.
  claim if succeeds { electrode.read_settled never failed }
  claim if fails fault { Calibration.measure_sample failed fault }
  claim never uses Plunger

  Point { steps, ph: calibration.measure_sample() }
}
