// The samples, probes and checks that the tests of a titration and of a series share. None of them
// takes a right answer from the code that's tested.
import ./bench { Setup }
import ./chemistry { Acid, Sample }
import ./titration { Test }

pub const steps_per_micromole = 20  // At 0.1 mol/L.

pub type Slack = Int where 0 <= it <= 200
pub type Lag = Int where 0 <= it <= 8000   // Milliseconds.
pub type Noise = Int where 0 <= it <= 120  // Microvolts.

// How many molecules of titrant it takes to neutralize one of the acid.
pub table Titratable | acid: Acid    | protons: Int {
  hydrochloric       | :hydrochloric | 1
  lactic             | :lactic       | 1
  acetic             | :acetic       | 1
  tartaric           | :tartaric     | 2
  citric             | :citric       | 3
}

// A sample whose true end point is this many steps.
pub fn Titratable.needing(self, steps: Int) -> Sample {
  Sample { acid: @acid, millimoles: F64(steps) / F64(@protons * 1000 * steps_per_micromole) }
}

pub fn sample_of(acid: Acid, micromoles: Int) -> Sample {
  Sample { acid, millimoles: F64(micromoles) / 1000.0 }
}

// The usual instrument, but with a probe that has this lag and noise.
pub fn poor_probe_in(sample: Sample, lag_ms: Int, noise_microvolts: Int, seed: Int) -> Setup {
  Setup { sample, probe_lag: 1ms * lag_ms, probe_noise: F64(noise_microvolts) / 1000.0, seed }
}

// The answer has to be within 0.01 mL.
pub fn expect_end_point(test: Test, true_steps: Int) {
  :end_point(steps) = test.outcome else panic("no result: {test.outcome}")
  expect (steps - true_steps).abs() <= 20
}
