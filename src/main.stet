// titrate [OPTIONS]
//
// Sets up the simulated instrument as the options say, runs one test or a series of them on it, and
// prints the report.
import cli
import io
import ./assay { Limits, Method }
import ./bench { Bench, Breakdown, Setup }
import ./chemistry { Acid, Sample }
import ./hardware { Delay, Plunger, Probe, Rack, Valve }
import ./predose { Predose }
import ./report
import ./series { Ending }
import ./series_options { GivenBlank, GivenFactor, GivenRange, GivenRsd, Purities, Weights }
import ./series_report
import ./titration { Outcome }

type Millimoles = F64 where 0.0 <= it <= 500.0, "must be from 0 to 500"
type Slope = F64 where 0.0 <= it <= 200.0, "must be from 0 to 200"
type Offset = F64 where -1000.0 <= it <= 1000.0, "must be from -1000 to 1000"
type Noise = F64 where 0.0 <= it <= 1000.0, "must be from 0 to 1000"
type Wait = Duration where it >= 0s, "can't be negative"

// The simulation's defaults. The help prints most of them by itself, but it can't for an optional
// field, so a test checks the ones that are written out in the comments below.
const usual = Setup {}

// Titrates an acid in 50 mL of water with 0.1 mol/L sodium hydroxide, on a simulated instrument.
data Options {
  acid: Acid = usual.sample.acid,  // what the sample is
  millimoles: Millimoles?,  // how much of it there is (1.25 by default)
  predose: Predose?,  // pour 0.1 to 90 mL as the first dose, stopping short of the end point
  slack: Size = usual.slack,  // the play in the syringe's gears
  probe_slope: Slope = usual.probe_slope,  // the probe's sensitivity, against the ideal
  probe_offset: Offset = usual.probe_offset,  // its reading at pH 7
  probe_lag: Wait = usual.probe_lag,  // the time constant of its response
  probe_noise: Noise = usual.probe_noise,  // the standard deviation of its readings
  seed: Int = usual.seed,  // chooses the noise
  breakdown: Breakdown?,  // make something go wrong
  breaks_at: Wait?,  // how far into the test or series it does, if not from the start
  weights: Weights?,  // assay up to six portions of these weights, in place of --millimoles
  factor: GivenFactor?,  // the titrant is 0.1 mol/L times this (1 by default)
  blank: GivenBlank?,  // the titrant that the water alone takes (0 by default)
  purity: Purities?,  // the true percent of acid, in all portions or in each (100 by default)
  limits: GivenRange?,  // give a verdict by these percents, on portions of at least 20 mg
  max_rsd: GivenRsd?,  // the highest RSD that passes (0.5 by default)
}
  where breaks_at is none or breakdown is not none, "--break-at needs --break",
    weights is none or millimoles is none, "--weights can't be used with --millimoles",
    weights is not none or (factor is none and blank is none and purity is none and limits is none),
    "--factor, --blank, --purity and --limits need --weights",
    if limits is not none and weights is some(listed) { listed.can_be_judged() } else { true },
    "a verdict needs at least 20 mg in each portion",
    max_rsd is none or limits is not none, "--max-rsd needs --limits",
    if purity is some(given) and weights is some(listed) { given.fits(listed) } else { true },
    "--purity needs one figure, or one for each portion"

Options is cli.Cli {
  acid as "--acid"
  predose as "--predose ML"
  slack as "--slack STEPS"
  probe_slope as "--probe-slope PERCENT"
  probe_offset as "--probe-offset MV"
  probe_noise as "--probe-noise MV"
  breakdown as "--break"
  breaks_at as "--break-at"
  weights as "--weights MG,..."
  factor as "--factor N"
  blank as "--blank ML"
  purity as "--purity PERCENT,..."
  limits as "--limits LOW,HIGH"
  max_rsd as "--max-rsd PERCENT"
}

fn read_options() -> Options {
  options = cli.read<Options>("titrate")

  // A repeated option takes its last value, which here would drop portions without a word.
  if Env.args().count(word => word == "--weights" or word.starts_with("--weights=")) > 1 {
    fail cli.invalid("titrate", "--weights was given twice: list all the portions in one")
  }

  options
}

fn Options.method(self) -> Method {
  plain = Method { acid: @acid }
  Method {
    ..plain,
    factor: @factor?.value else plain.factor,
    blank: @blank?.value else plain.blank,
    limits: @limits.map(range => Limits { range: range.value, max_rsd: @max_rsd?.value else 0.5 }),
  }
}

// What's really in the beaker of each portion.
fn Options.rack(self) -> List<Sample> {
  listed = @weights else return []
  method = @method()
  List.filled_by(listed.each.size, position => {
    purity = @purity.map(given => given.of_portion(position)) else 100.0
    Sample {
      acid: @acid,
      millimoles: F64(listed.each[position]) * purity / 100.0 / F64(@acid.molar_mass),
      factor: F64(method.factor),
      blank_ml: F64(method.blank),
    }
  })
}

fn Options.setup(self) -> Setup {
  Setup {
    sample: Sample { acid: @acid, millimoles: @millimoles else usual.sample.millimoles },
    rack: @rack(),
    slack: @slack,
    probe_slope: @probe_slope,
    probe_offset: @probe_offset,
    probe_lag: @probe_lag,
    probe_noise: @probe_noise,
    seed: @seed,
    breakdown: @breakdown,
    breaks_at: @breaks_at else usual.breaks_at,
  }
}

fn main() -> u8 {
  // The instrument is only used for one test, or one series if there are weights. That runs unless
  // the command line stops it.
  claim never uses Plunger except [titration.run]
  claim never uses Valve except [titration.run]
  claim never uses Probe except [titration.run]
  claim series.run.calls.size <= 1
  claim series.run called or titration.run.calls.size <= 1
  claim titration.run called or read_options failed _
  claim every read_options() returned options {
    (series.run called) == (options.weights is not none)
  }

  // A series is of every weight that was listed.
  claim before series.run(method, weights, _) {
    any read_options() returned options {
      options.weights is some(listed) and weights == listed.each and method == options.method()
    }
  }

  // Each test gets the pre-dose that was asked for, and none otherwise.
  claim before titration.run(given) {
    any read_options() returned options { given == options.predose }
  }

  // For one test, it prints that test's report and nothing else, and exits with its outcome.
  claim before report.render(shown, _) { titration.run returned shown }
  claim titration.run never called
    or series.run called
    or if io.write_stdout failed _ {
      result == 3
    } else {
      any report.render(shown, _) returned text {
        io.printed() == text.bytes and result == if shown.outcome is :end_point(_) { 0 } else { 1 }
      }
    }

  // It does the same for a series.
  claim before series_report.render(method, shown, listed) {
    any series.run(used, weights, _) returned done {
      done == shown and used == method and weights.size == listed
    }
  }

  // No verdict is printed unless every portion weighed at least 20 mg.
  claim before series_report.render(_, shown, _) {
    if shown.ending is :assayed(summary) and summary.verdict is not none {
      every portion in shown.portions { portion.weight >= 20 }
    }
  }

  claim series.run never called
    or if io.write_stdout failed _ {
      result == 3
    } else {
      any series_report.render(_, shown, _) returned text {
        io.printed() == text.bytes
          and result
            == if shown.ending is :assayed(summary) {
              if summary.verdict is none or summary.verdict == :pass { 0 } else { 4 }
            } else {
              1
            }
      }
    }

  options = read_options() catch e { return cli.report(e) }
  var bench = Bench.new(options.setup())
  if options.weights is some(listed) {
    method = options.method()
    done = with Plunger, Valve, Probe, Delay, Rack = edit bench {
      series.run(method, listed.each, options.predose)
    }

    return print_report(
      series_report.render(method, done, listed.each.size),
      exit_code_for_series(done.ending),
    )
  }

  test = with Plunger, Valve, Probe, Delay = edit bench { titration.run(options.predose) }
  print_report(report.render(test, bench.elapsed), exit_code_for_test(test.outcome))
}

fn exit_code_for_test(outcome: Outcome) -> u8 {
  match outcome {
    :end_point(_) => 0
    :fault(_) => 1
  }
}

fn exit_code_for_series(ending: Ending) -> u8 {
  match ending {
    :no_result | :too_near_blank => 1
    :assayed(summary) => match summary.verdict {
      none | some(:pass) => 0
      some(:outside_limits(_) | :rsd_too_high) => 4
    }
  }
}

// Returns this exit code, unless the report couldn't be written.
fn print_report(text: Str, exit_code: u8) -> u8 {
  io.write_stdout(text) catch e {
    return io.report(3, "titrate: the report is incomplete: {e}")
  }

  exit_code
}
