import ./bench { Bench, Breakdown, Setup }
import ./chemistry { Acid, Sample }
import ./fixtures { Lag, Noise, Slack, Titratable, steps_per_micromole }
import ./fixtures { expect_end_point, poor_probe_in, sample_of }
import ./hardware { Delay, Microvolts, Vessel }

type Micromoles = Int where 11 <= it <= 3000
type Acidic = Int where 0 <= it < 11_000  // Thousandths of a pH.
type Readings = List<Acidic> where it.size <= 12
type Fills = Int where 1 <= it <= 18
type Nearby = Int where -20 <= it <= 20  // Steps.
type Seconds = Int where 0 <= it <= 700
type Excess = Int where 11 <= it <= 500  // More millimoles than the beaker has room to neutralize.
type Margin = Int where 200 <= it <= 12_000  // Steps.
type Overshoot = Int where 1 <= it <= 1000  // Steps.
type Share = Int where 1 <= it <= 120  // Percent.

// Runs a test, and checks its count against what really reached the beaker. The count includes any
// steps that slipped, so there mustn't be a result then.
fn run_on(setup: Setup, predose: Predose? = none) -> Test {
  var bench = Bench.new(setup)
  test = with Plunger, Valve, Probe, Delay = edit bench { run(predose) }
  expect test.record.burette.delivered == bench.steps_in_sample + bench.steps_lost
  if test.outcome is :end_point(_) { expect bench.steps_lost == 0 }
  test
}

test "the end point is where the chemistry says" (
  kind: Titratable,
  micromoles: Micromoles,
  slack: Slack,
  seed: u8,
) {
  sample = sample_of(kind.acid, micromoles)
  true_steps = micromoles * kind.protons * steps_per_micromole
  expect_end_point(run_on(Setup { sample, slack, seed }), true_steps)
}

test "however small the sample, a result is within 5% of the truth" {
  kind = each(Titratable.all)
  steps = each(0..=220)
  test = run_on(Setup { sample: kind.needing(steps) })
  if test.outcome is :end_point(found) { expect 20 * (found - steps).abs() <= steps }
}

test "0.01 mmol is too little of an acid with one proton, and enough of one with more" {
  (kind, outcome) = each(
    (Titratable.hydrochloric, Outcome.fault(:too_little_sample)),
    (Titratable.lactic, Outcome.fault(:too_little_sample)),
    (Titratable.acetic, Outcome.fault(:too_little_sample)),
    (Titratable.tartaric, Outcome.end_point(397)),
    (Titratable.citric, Outcome.end_point(601)),
  )

  expect run_on(Setup { sample: Sample { acid: kind.acid, millimoles: 0.01 } }).outcome == outcome
}

// Citric acid has the broadest peak, so a reading that's a little out moves its end point the most.
test "a broad peak, where two doses are almost equally steep, is still located" {
  (micromoles, seed) = each((2881, 1), (2930, 30), (2333, 0))
  sample = sample_of(:citric, micromoles)
  expect_end_point(run_on(Setup { sample, seed }), 3 * micromoles * steps_per_micromole)
}

test "a refill in the middle of a broad peak doesn't move the end point" {
  // The fifteenth fill runs out at 149,985 steps, and the eighteenth at 179,982.
  (steps, seed) = each((149_976, 42_072), (179_988, 7))
  expect_end_point(run_on(Setup { sample: Titratable.citric.needing(steps), seed }), steps)
}

test "the end point is right wherever a refill falls in the jump" (
  fills: Fills,
  beyond: Nearby,
  seed: u8,
) {
  steps = 9999 * fills + beyond
  expect_end_point(run_on(Setup { sample: Titratable.citric.needing(steps), seed }), steps)
}

test "slack makes no difference to the curve" {
  expect run_on(Setup { slack: 0 }).record.doses == run_on(Setup { slack: 200 }).record.doses
}

test "doses are large far from neutral and smallest at the jump, so a test is short" {
  sample = Sample { acid: each(:hydrochloric, :acetic), millimoles: 2.5 }
  doses = run_on(Setup { sample }).record.doses
  expect doses.size < 100  // It would take 5,000 of the smallest.
  expect doses.any(dose => dose.steps() == 2000)
  expect curve.find_jump(doses).map(jump => jump.peak.steps()) == 10
}

test "a probe that fails calibration gives no result, and the sample is untouched" {
  test = run_on(each(Setup { probe_slope: 90.0 }, Setup { probe_offset: 45.0 }))
  expect test.outcome is :fault(:bad_slope(_) | :bad_offset(_))
  expect test.record == Record {}
}

test "a breakdown partway through gives its fault, and keeps the curve so far" {
  (breakdown, fault) = each(
    (Breakdown.valve, Fault.valve_stuck(:bottle)),
    (Breakdown.motor, Fault.motor_stalled),
    (Breakdown.slip, Fault.lost_steps(100)),
    (Breakdown.drift, Fault.never_settled(:sample)),
    (Breakdown.cable, Fault.off_scale),
    (Breakdown.freeze, Fault.stopped_responding),
  )

  test = run_on(Setup { breakdown, breaks_at: 3m })
  expect test.outcome == :fault(fault) and test.record.doses.size > 5
}

test "no breakdown, at any time, gives a wrong result" (breakdown: Breakdown, seconds: Seconds) {
  test = run_on(Setup { breakdown, breaks_at: 1s * seconds })
  if test.outcome is :end_point(_) { expect_end_point(test, 1250 * steps_per_micromole) }
}

test "whichever syringe loses steps, there's no result" (
  kind: Titratable,
  micromoles: Micromoles,
  slack: Slack,
  seconds: Seconds,
) {
  sample = sample_of(kind.acid, micromoles)
  test = run_on(Setup { sample, slack, breakdown: :slip, breaks_at: 1s * seconds })
  if test.outcome is :end_point(_) { expect test == run_on(Setup { sample, slack }) }
}

test "the last syringe is checked before the curve is judged" {
  (sample, fault) = each(
    (Sample { acid: :boric, millimoles: 0.2 }, Fault.no_clear_jump),
    (Sample { acid: :hydrochloric, millimoles: 0.00095 }, Fault.too_little_sample),
  )

  expect run_on(Setup { sample }).outcome == :fault(fault)
  expect run_on(Setup { sample, breakdown: :slip }).outcome == :fault(:lost_steps(100))
}

test "a motor that stalls in the last check voids the result" {
  // The last reading ends at 738 s, and the check at 745 s.
  test = run_on(Setup { breakdown: :motor, breaks_at: 742s })
  expect test == Test { ..run_on(Setup {}), outcome: :fault(:motor_stalled) }
}

test "a probe that freezes gets under 6 mL after its pH last moved" (
  acid: Acid,
  micromoles: Micromoles,
  seconds: Seconds,
) {
  sample = sample_of(acid, micromoles)
  record = run_on(Setup { sample, breakdown: :freeze, breaks_at: 1s * seconds }).record
  moved = record.doses.last_where(dose => (dose.to.ph - dose.from.ph).units.abs() > 1)
  expect record.burette.delivered - (moved?.to.steps else 0) < 6 * steps_per_ml
}

test "a working probe is never called dead, however much acid there is" (
  acid: Acid,
  millimoles: Excess,
  lag: Lag,
  noise: Noise,
  seed: u8,
) {
  sample = Sample { acid, millimoles: F64(millimoles) }
  setup = poor_probe_in(sample, lag, noise, seed)
  expect run_on(setup).outcome is :fault(:beaker_full | :off_scale | :never_settled(_))
}

test "the flattest curves that have been found don't pass for a dead probe" {
  (lag, noise, seed) = each((8075, 126, 2456), (8085, 117, 1018), (8235, 118, 3459))
  sample = Sample { acid: :tartaric, millimoles: 500.0 }
  setup = Setup { ..poor_probe_in(sample, lag, noise, seed), probe_slope: 95.5 }
  expect run_on(setup).outcome == :fault(:beaker_full)
}

test "too much acid fills the beaker exactly, and gives no result" {
  test = run_on(Setup { sample: Sample { millimoles: 20.0 } })
  expect test.outcome == :fault(:beaker_full) and test.record.burette.delivered == 200_000
}

test "plain water, or an acid that's too weak to jump, gives no result" {
  sample = Sample { acid: :boric, millimoles: each(0.0, 0.5, 1.25, 8.0) }
  expect run_on(Setup { sample }).outcome == :fault(:no_clear_jump)
}

// Runs a test in which the probe reads the two buffers truly, and then these values in the sample.
fn run_reading(values: [Ph], predose: Predose? = none) -> Test {
  buffers: List<Ph> = [4, 10]
  var bench = Bench.new(Setup {})
  with Plunger, Valve, Probe, Delay = edit bench {
    for ph in buffers + values {
      for _ in 0..30 { Probe.read.answer_next(60 * (7000 - ph.units)) }
    }

    run(predose)
  }
}

test "a reading that falls or stays level is on the curve like any other" {
  record = run_reading([3, 3.05, 2.95, 2.95, 12]).record
  expect record.start == Point { steps: 0, ph: 3 }
  expect record.doses.map(dose => (dose.from.steps, dose.to.steps))
    == [(0, 10), (10, 30), (30, 50), (50, 90)]
  expect record.doses.map(dose => "{dose.from.ph} {dose.to.ph}")
    == ["3.000 3.050", "3.050 2.950", "2.950 2.950", "2.950 12.000"]
}

test "dosing stops at pH 11 exactly, and not before" {
  record = run_reading([3, 10.999, 11]).record
  expect record.doses.size == 2 and record.burette.delivered == 20
}

test "a sample that starts at pH 11 gets nothing" {
  test = run_reading([11])
  expect test.outcome == :fault(:no_clear_jump) and test.record.burette == Burette.new()
}

test "a dead probe is named before a full beaker" {
  // The reading at 100 mL falls back to the one at 94.275 mL.
  rising = List.filled_by(107, at => Ph.units(3000 + 5 * at))
  test = run_reading(rising + [rising[101]])
  expect test.record.burette.delivered == 200_000 and test.outcome == :fault(:stopped_responding)
}

test "a reading of pH 11 isn't checked for a dead probe" {
  // The thirteenth reading is the first that has one 5 mL back.
  expect run_reading(List.filled(12, Ph.units(10_999)) + [11]).outcome == :fault(:no_clear_jump)
  expect run_reading(List.filled(13, Ph.units(10_999))).outcome == :fault(:stopped_responding)
}

// Each rise of 0.1 keeps the doses at 10 steps, so this ends at pH 4.9, after 190 steps.
fn steady_climb() -> List<Ph> { List.filled_by(20, at => Ph.units(3000 + 100 * at)) }

test "an end point of 200 steps is accepted, and one of 199 isn't" {
  expect run_reading(steady_climb() + [6.9, 8.9, 9, 11]).outcome == :end_point(200)
  expect run_reading(steady_climb() + [6.9, 8.899, 9, 11]).outcome == :fault(:too_little_sample)
}

test "however the readings jump about, all are kept, and a result is inside the curve" (
  readings: Readings,
) {
  values = each([], steady_climb()) + readings.map(units => Ph.units(units)) + [14]
  test = run_reading(values)
  record = test.record
  expect record.start?.ph == values[0] and record.doses.map(dose => dose.to.ph) == values[1..]
  if curve.find_jump(record.doses) is some(jump) {
    steps = jump.steepest_point()
    expect 0 < steps < record.burette.delivered
    expect test.outcome == if steps < 200 { :fault(:too_little_sample) } else { :end_point(steps) }
  } else {
    expect test.outcome == :fault(:no_clear_jump)
  }
}

test "a pre-dose is one dose, and the smallest follows it" {
  record = run_reading([3, 3.01, 3.01, 3.01, 12], Predose { steps: 23_000 }).record
  expect record.doses.map(dose => dose.steps()) == [23_000, 10, 20, 40]
  expect record.burette.fills == 3
}

test "a pre-dose refills only when the syringe is empty and more is wanted" {
  (steps, fills) = each((200, 1), (9998, 1), (10_000, 2), (19_998, 2), (180_000, 19))
  burette = run_reading([3, 11], Predose { steps }).record.burette
  expect burette.delivered == steps and burette.fills == fills
}

test "a sample that starts at pH 11 gets no pre-dose, so its fault doesn't name one" {
  test = run_reading([11], Predose { steps: 200 })
  expect test.record.burette == Burette.new() and test.outcome == :fault(:no_clear_jump)
}

test "a pre-dose that stops 0.1 mL short or more leaves the end point where the chemistry says" (
  kind: Titratable,
  predose: Predose,
  margin: Margin,
  slack: Slack,
  seed: u8,
) {
  steps = predose.steps + margin
  expect_end_point(run_on(Setup { sample: kind.needing(steps), slack, seed }, predose), steps)
}

test "the highest reading that a pre-dose 0.1 mL short can leave still gets a result" (seed: u8) {
  test =
    run_on(Setup { sample: Titratable.citric.needing(180_200), seed }, Predose { steps: 180_000 })
  expect test.record.doses[0].to.ph > 8.8
  expect_end_point(test, 180_200)
}

test "a pre-dose that ends at pH 9 changes only the outcome" {
  rest: List<Ph> = [9.01, 10.5, 10.51, 11]
  below = run_reading([Ph(3), 8.999] + rest, Predose { steps: 2000 })
  at_9 = run_reading([Ph(3), 9] + rest, Predose { steps: 2000 })
  expect below.outcome is :end_point(_) and at_9.outcome == :fault(:no_jump_after_predose)
  expect at_9.record.doses.size == 5 and at_9.record.burette == below.record.burette
}

test "the last check's fault comes before a pre-dose that passed the end point" {
  test = run_on(Setup { breakdown: :slip, breaks_at: 90s }, Predose { steps: 25_400 })
  expect test.record.doses[0].to.ph >= 9 and test.outcome == :fault(:lost_steps(100))
}

test "a pre-dose that stops under 0.1 mL short gives the right result or none" (
  kind: Titratable,
  predose: Predose,
  seed: u8,
) {
  steps = predose.steps + each(1, 8, 16, 40, 100)
  test = run_on(Setup { sample: kind.needing(steps), seed }, predose)
  if test.outcome != :fault(:no_jump_after_predose) { expect_end_point(test, steps) }
}

test "an overshot pre-dose gives no result, with up to 8 s of lag and 0.12 mV of noise" (
  kind: Titratable,
  predose: Predose,
  lag: Lag,
  noise: Noise,
  seed: u8,
) {
  sample = kind.needing(max(predose.steps - each(1, 30, 200, 1000), 0))
  setup = poor_probe_in(sample, lag, noise, seed)
  expect run_on(setup, predose).outcome is :fault(:no_jump_after_predose | :never_settled(_))
}

test "the most jump-like curves that have been found after a pre-dose give no result" {
  (acid, millimoles, steps, lag, noise, seed) = each(
    (Acid.lactic, 7.2725, 146_672, 1500, 30, 9091),
    (Acid.lactic, 0.4326, 9018, 7266, 100, 2711),
    (Acid.citric, 1.28585, 77_380, 7141, 128, 9034),
    (Acid.boric, 0.4336, 8572, 4879, 128, 2116),
  )

  setup = poor_probe_in(Sample { acid, millimoles }, lag, noise, seed)
  test = run_on(setup, Predose { steps })
  expect test.outcome == :fault(:no_jump_after_predose)
  expect curve.find_jump(test.record.doses, starts_with_predose: false) is not none
}

test "a pre-dose doesn't give boric acid a jump" (
  micromoles: Micromoles,
  predose: Predose,
  seed: u8,
) {
  sample = Sample { acid: :boric, millimoles: F64(predose.steps) / 20_000.0 }
  more = Sample { ..sample, millimoles: sample.millimoles + F64(micromoles) / 1000.0 }
  test = run_on(Setup { sample: each(sample, more), seed }, predose)
  expect test.outcome is :fault(:no_jump_after_predose | :beaker_full)
}

// Wraps a probe that has no lag or noise. One reading, counting from the one after the pre-dose, is
// taken before the probe has caught up: it's 0.02 pH behind, but never behind the one before. A
// slow, noisy probe does that too seldom for a test to find.
type LateProbe { late: Int, reads: Int = 0, previous: Microvolts = 0 }

LateProbe is Probe {
  forward dip

  fn read(edit self) -> Microvolts {
    reading = @reads / 30 - 3  // The two buffers and the sample are read before the pre-dose.
    @reads += 1
    if reading == @late { return min(Probe.read() + 1200, @previous) }
    @previous = Probe.read()
    @previous
  }
}

// Runs a test for each of the first few readings after the pre-dose, with that one late.
fn run_with_late_reading(sample: Sample, predose: Predose) -> Test {
  var bench = Bench.new(Setup { sample, probe_lag: 0s, probe_noise: 0.0 })
  with Plunger, Valve, Probe, Delay = edit bench {
    with Probe = LateProbe { late: each(0..4) } { run(predose) }
  }
}

test "a late reading gives no result after a pre-dose that passes the end point" (
  kind: Titratable,
  predose: Predose,
  overshoot: Overshoot,
) {
  sample = kind.needing(max(predose.steps - overshoot, 0))
  expect run_with_late_reading(sample, predose).outcome == :fault(:no_jump_after_predose)
}

test "a late reading gives no result after an overshoot that stays under pH 9" {
  predose = Predose { steps: each(122_159, 180_000) }
  sample = Titratable.acetic.needing(predose.steps - each(1, 8, 16))
  expect run_with_late_reading(sample, predose).outcome == :fault(:no_jump_after_predose)
}

test "a late reading gives boric acid no result, wherever the pre-dose stops" (
  micromoles: Micromoles,
  percent: Share,
) {
  // Its curve is most like a jump just before its end point, so that's always tried too.
  steps = micromoles * steps_per_micromole * each(percent, 95) / 100
  sample = sample_of(:boric, micromoles)
  test = run_with_late_reading(sample, Predose { steps: max(steps, 200) })
  expect test.outcome == :fault(:no_jump_after_predose)
}

test "a breakdown during a pre-dose gives its fault, and every step so far is counted" {
  // The pre-dose's second syringe is poured from 77.55 s, at 1 ms a step.
  (breakdown, fault, delivered, doses) = each(
    (Breakdown.valve, Fault.valve_stuck(:bottle), 19_998, 0),
    (Breakdown.motor, Fault.motor_stalled, 14_449, 0),
    (Breakdown.slip, Fault.lost_steps(100), 19_998, 0),
    (Breakdown.drift, Fault.never_settled(:sample), 23_000, 0),
    (Breakdown.cable, Fault.off_scale, 23_000, 0),
  )

  test = run_on(Setup { breakdown, breaks_at: 82s }, Predose { steps: 23_000 })
  expect test.outcome == :fault(fault) and test.record.doses.size == doses
  expect test.record.burette.delivered == delivered
}

test "a probe that freezes in a pre-dose is found by the usual rule" {
  // By 82 s it has followed the first syringe, so it takes another 5 mL to show that it's stuck.
  (breaks_at, delivered) = each((60s, 23_000), (82s, 33_550))
  test = run_on(Setup { breakdown: :freeze, breaks_at }, Predose { steps: 23_000 })
  expect test.outcome == :fault(:stopped_responding) and test.record.burette.delivered == delivered
}

test "no breakdown, at any time, gives a wrong result after a pre-dose" (
  breakdown: Breakdown,
  seconds: Seconds,
) {
  setup = Setup { breakdown, breaks_at: 1s * seconds }
  test = run_on(setup, Predose { steps: each(23_000, 25_200) })
  if test.outcome is :end_point(_) { expect_end_point(test, 1250 * steps_per_micromole) }
}

test "a pre-dose doesn't get a working probe called dead" (lag: Lag, noise: Noise, seed: u8) {
  // This curve is the flattest. After 5 mL, it's compared with the first reading, which is high
  // while the probe is still coming down from its buffer.
  sample = Sample { acid: :tartaric, millimoles: 500.0 }
  setup = poor_probe_in(sample, lag, noise, seed)
  expect run_on(setup, Predose { steps: 10_000 }).outcome
    is :fault(:beaker_full | :never_settled(_))
}
