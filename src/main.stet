// titrate [OPTIONS]
//
// Sets up the simulated instrument as the options say, runs one test on it, and prints the report.
import cli
import io
import ./bench { Bench, Breakdown, Setup }
import ./chemistry { Acid, Sample }
import ./hardware { Delay, Plunger, Probe, Valve }
import ./report
import ./titration

type Millimoles = F64 where 0.0 <= it <= 500.0, "must be from 0 to 500"
type Percent = F64 where 0.0 <= it <= 200.0, "must be from 0 to 200"
type Offset = F64 where -1000.0 <= it <= 1000.0, "must be from -1000 to 1000"
type Noise = F64 where 0.0 <= it <= 1000.0, "must be from 0 to 1000"
type Wait = Duration where it >= 0s, "can't be negative"

// Titrates an acid in 50 mL of water with 0.1 mol/L sodium hydroxide, on a simulated instrument.
data Options {
  acid: Acid = :acetic,           // what the sample is
  millimoles: Millimoles = 1.25,  // how much of it there is
  slack: Size = 37,               // the play in the syringe's gears
  probe_slope: Percent = 98.5,    // the probe's sensitivity, against the ideal
  probe_offset: Offset = 6.0,     // its reading at pH 7
  probe_lag: Wait = 1.5s,         // the time constant of its response
  probe_noise: Noise = 0.03,      // the standard deviation of its readings
  seed: Int = 1,                  // chooses the noise
  breakdown: Breakdown?,          // make something go wrong
  breaks_at: Wait?,               // how far into the test it does, if not from the start
} where breaks_at is none or breakdown is not none, "--break-at needs --break"

Options is cli.Cli {
  acid as "--acid"
  slack as "--slack STEPS"
  probe_slope as "--probe-slope PERCENT"
  probe_offset as "--probe-offset MV"
  probe_noise as "--probe-noise MV"
  breakdown as "--break"
  breaks_at as "--break-at"
}

fn Options.setup(self) -> Setup {
  Setup {
    sample: Sample { acid: @acid, millimoles: @millimoles },
    slack: @slack,
    probe_slope: @probe_slope,
    probe_offset: @probe_offset,
    probe_lag: @probe_lag,
    probe_noise: @probe_noise,
    seed: @seed,
    breakdown: @breakdown,
    breaks_at: @breaks_at else 0s,
  }
}

fn main() -> u8 {
  // The instrument is only used for one test, which runs unless the command line stops it.
  claim never uses Plunger except [titration.run]
  claim never uses Valve except [titration.run]
  claim never uses Probe except [titration.run]
  claim titration.run.calls.size <= 1
  claim titration.run called or cli.read<Options> failed _

  // It prints that test's report and nothing else, and exits with its outcome.
  claim before report.render(shown, _) { titration.run returned shown }
  claim titration.run never called
    or if io.write_stdout failed _ {
      result == 3
    } else {
      any report.render(shown, _) returned text {
        io.printed() == text.bytes and result == if shown.outcome is :end_point(_) { 0 } else { 1 }
      }
    }

  options = cli.read<Options>("titrate") catch e { return cli.report(e) }
  var bench = Bench.new(options.setup())
  test = with Plunger, Valve, Probe, Delay = edit bench { titration.run() }
  io.write_stdout(report.render(test, bench.elapsed)) catch e {
    return io.report(3, "titrate: the report is incomplete: {e}")
  }

  match test.outcome {
    :end_point(_) => 0
    :fault(_) => 1
  }
}
