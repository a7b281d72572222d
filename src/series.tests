import ./assay { Blank, Factor }
import ./bench { Bench, Breakdown, Setup }
import ./chemistry { Acid, Sample }
import ./fixtures { Lag, Slack, expect_end_point, sample_of }
import ./hardware { Plunger, Probe, Valve }

type Seconds = Int where 0 <= it <= 2100
type Micromoles = Int where 20 <= it <= 2700
type Heavy = Int where 1000 <= it <= 10_000  // Milligrams.

fn samples(millimoles: [F64]) -> List<Sample> {
  millimoles.map(amount => Sample { millimoles: amount })
}

// Runs a series, and checks that no beaker was touched after the last portion that it reports.
fn run_on(setup: Setup, blank: Blank = 0, predose: Predose? = none) -> Series {
  var bench = Bench.new(setup)
  series = with Plunger, Valve, Probe, Delay, Rack = edit bench {
    earlier = Rack.load.calls.size  // A test may run several series.
    done = run(Method { acid: :acetic, blank }, setup.rack.map(_ => Weight(30)), predose)
    expect Rack.load.calls[earlier..].map(call => Int(call.args.position))
      == List.filled_by(done.portions.size, at => at)
    done
  }

  latest = series.portions[series.portions.size - 1]
  expect latest.test.record.burette.delivered == bench.steps_in_sample + bench.steps_lost
  expect series.portions.sum(portion => portion.elapsed) == bench.elapsed
  series
}

test "each portion has its own end point and totals, whatever the slack" (slack: Slack, seed: u8) {
  series = run_on(Setup { rack: samples([0.6, 0.1, 1.1]), slack, seed })
  expect series.ending is :assayed(_)
  for at, (steps, fills) in [(12_000, 2), (2000, 1), (22_000, 3)] {
    expect_end_point(series.portions[at].test, steps)
    burette = series.portions[at].test.record.burette
    expect burette.fills == fills and burette.slack_taken_up == fills * slack
  }
}

test "each beaker has room for 100 mL of its own" {
  series = run_on(Setup { rack: samples([9.0, 9.0, 20.0, 1.0]) })
  expect series.ending == :no_result and series.portions.size == 3
  expect_end_point(series.portions[1].test, 180_000)
  expect series.portions[2].test.outcome == :fault(:beaker_full)
  expect series.portions[2].test.record.burette.delivered == 200_000
}

test "the noise carries on from one portion to the next" {
  series = run_on(Setup { rack: samples([0.1, 0.1]), probe_lag: 0s })
  expect series.portions[0].test.record.doses != series.portions[1].test.record.doses
}

test "a later portion's first fill doesn't turn to the bottle or pull" {
  // The first portion's turn takes 0.6 s, and its 10,037 pulls take 1 ms each.
  series = run_on(Setup { rack: samples([0.1, 0.1]), probe_lag: 0s, probe_noise: 0.0 })
  expect series.portions[0].test == series.portions[1].test
  expect series.portions[0].elapsed - series.portions[1].elapsed == 10_637ms
}

test "an end point has to be 0.1 mL beyond the blank, which needn't be a whole step" {
  setup = Setup { rack: samples([0.05, 0.1]), probe_noise: 0.0 }
  enough = run_on(setup, blank: 0.3995)
  expect enough.portions[0].test.outcome == :end_point(999) and enough.ending is :assayed(_)

  too_little = run_on(setup, blank: each(0.3996, 0.4995, 1))
  expect too_little.ending == :too_near_blank and too_little.portions.size == 1
}

test "the last portion can end the series too" {
  (amount, ending) =
    each((0.0, Ending.no_result), (0.005, Ending.no_result), (0.05, Ending.too_near_blank))
  series = run_on(Setup { rack: samples([0.2, amount]) }, blank: 0.45)
  expect series.ending == ending and series.portions.size == 2
}

test "a breakdown, at any time, ends the series or leaves every result right" (
  breakdown: Breakdown,
  seconds: Seconds,
) {
  series = run_on(Setup { rack: samples([0.5, 0.6, 0.7]), breakdown, breaks_at: 1s * seconds })
  for at, portion in series.portions {
    if series.ending == :no_result and at == series.portions.size - 1 {
      expect portion.test.outcome is :fault(_)
    } else {
      expect_end_point(portion.test, 10_000 + 2000 * at)
    }
  }

  expect series.ending == :no_result or (series.ending is :assayed(_) and series.portions.size == 3)
}

test "each assay comes from its own portion's end point and weight" {
  var bench = Bench.new(Setup { rack: samples([0.05, 0.1]), probe_noise: 0.0 })
  series = with Plunger, Valve, Probe, Delay, Rack = edit bench {
    run(Method { acid: :acetic }, [6, 3], none)
  }

  expect series.portions.map(portion => portion.test.outcome) == [:end_point(999), :end_point(2001)]
  :assayed(summary) = series.ending else panic("no assay")
  expect summary.assays.map(figure => "{figure}") == ["49.99", "200.27"]
}

test "the end point is where the chemistry says, with any factor and blank" (
  acid: Acid,
  micromoles: Micromoles,
  factor: Factor,
  blank: Blank,
  seed: u8,
) {
  sample = Sample { ..sample_of(acid, micromoles), factor: F64(factor), blank_ml: F64(blank) }
  series = run_on(Setup { rack: [sample, sample], seed }, blank)
  if acid is :boric {
    // Its only jump is the blank's, which mustn't be taken for the acid's.
    expect series.ending is :no_result | :too_near_blank
    return
  }

  true_ml = sample.millimoles * F64(acid.protons()) * 10.0 / F64(factor) + F64(blank)
  expect series.ending is :assayed(_)
  for portion in series.portions {
    expect_end_point(portion.test, (true_ml * 2000.0).round().to_int() else panic("it's finite"))
  }
}

test "the weakest titrant and the heaviest portions don't get a working probe called dead" (
  acid: Acid,
  weight: Heavy,
  lag: Lag,
  seed: u8,
) {
  millimoles = 1.1 * F64(weight) / F64(acid.molar_mass)
  rack = samples([0.1]) + [Sample { acid, millimoles, factor: 0.9, blank_ml: 1.0 }]
  series = run_on(Setup { rack, probe_lag: 1ms * lag, seed })
  expect series.portions.all(portion => portion.test.outcome != :fault(:stopped_responding))
}

test "every portion gets the same pre-dose, whatever the slack" (slack: Slack, seed: u8) {
  setup = Setup { rack: samples([0.6, 0.57, 1.1]), slack, seed }
  series = run_on(setup, predose: Predose { steps: 11_000 })
  expect series.ending is :assayed(_)
  for at, steps in [12_000, 11_400, 22_000] {
    expect_end_point(series.portions[at].test, steps)
    expect series.portions[at].test.record.doses[..2].map(dose => dose.to.steps) == [11_000, 11_010]
  }
}

test "a portion that takes less than the pre-dose ends the series" {
  series = run_on(Setup { rack: samples([0.6, 0.54, 0.6]) }, predose: Predose { steps: 11_000 })
  expect series.ending == :no_result and series.portions.size == 2
  expect series.portions[1].test.outcome == :fault(:no_jump_after_predose)
}
