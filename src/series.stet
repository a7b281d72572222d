// Runs a whole test on each weighed portion in turn, and assays them if every one can be used.
import ./assay { Method, Summary, Titer, Weight }
import ./burette { is_seated_at, switch_shows }
import ./hardware { Delay, Plunger, Probe, Rack, Valve }
import ./predose { Predose }
import ./titration { Test }
import ./volume { Milliliters, volume_of }

// Less titrant than this beyond the blank is too little to measure.
pub const min_beyond_blank: Milliliters = 0.1

// One portion's test, and the time since its own start.
pub data Portion { weight: Weight, test: Test, elapsed: Duration }

// A series that stops does so at the last portion that it ran.
pub type Ending = no_result | too_near_blank | assayed(Summary)

pub data Series { portions: List<Portion>, ending: Ending }

// The test has a result, and it's at least 0.1 mL beyond the blank. A step is 0.0005 mL.
spec fn is_usable(test: Test, method: Method) -> Bool {
  test.outcome is :end_point(steps) and 5 * steps - method.blank.units >= 1000
}

spec fn is_titer_of(titer: Titer, portion: Portion, method: Method) -> Bool {
  titer.weight == portion.weight
    and portion.test.outcome is :end_point(steps)
    and titer.beyond_blank.units == 5 * steps - method.blank.units
}

// Every test so far, in the order that they were run.
spec fn tests_run() -> [Test] { titration.run.calls.filter_map(call => call.result) }

// The valve is at the bottle and the plunger is at the full mark, unless nothing has run yet.
spec fn is_at_rest() -> Bool {
  titration.run never called or (is_seated_at(:bottle) and switch_shows(is_full: true))
}

pub fn run(method: Method, weights: [Weight], predose: Predose?) -> Series {
  // The instrument is only driven by whole tests. Each gets the next beaker, and keeps it
  // throughout.
  claim never uses Plunger except [titration.run]
  claim never uses Valve except [titration.run]
  claim never uses Probe except [titration.run]
  claim before Rack.load(position) {
    position < weights.size and position == Rack.load.calls.size == titration.run.calls.size
  }

  claim before titration.run(_) { Rack.load.calls.size == titration.run.calls.size + 1 }

  // Every portion gets the same pre-dose.
  claim before titration.run(given) { given == predose }

  // Between portions the instrument is at rest, which is how a test expects to find it.
  claim before Rack.load(_) { is_at_rest() }
  claim before titration.run(_) { is_at_rest() }

  // No beaker is touched after a portion that can't be used.
  claim before Rack.load(_) {
    every titration.run(_) returned test { is_usable(test, method) }
  }

  // The portions are the tests that were run, in order, each with its own weight.
  claim result.portions.map(portion => portion.test) == tests_run()
  claim result.portions.size <= weights.size
    and every at, portion in result.portions { portion.weight == weights[at] }

  // There's an assay just when every portion that was listed has a usable result of its own.
  claim (result.ending is :assayed(_))
    == (result.portions.size == weights.size
      and every portion in result.portions { is_usable(portion.test, method) })

  // Otherwise it stops at the first that hasn't, and says why.
  claim every at in 0..result.portions.size - 1 { is_usable(result.portions[at].test, method) }
  claim if result.ending is not :assayed(_) {
    result.portions.last() is some(latest)
      and not is_usable(latest.test, method)
      and (result.ending is :no_result) == (latest.test.outcome is :fault(_))
  }

  // A batch never passes unless every portion that was listed has an assay within the limits.
  claim if result.ending is :assayed(summary) and summary.verdict == :pass {
    method.limits is some(limits)
      and summary.assays.size == weights.size
      and every figure in summary.assays { assay.is_within(figure, limits.range) }
  }

  // The summary is of those results, less the blank, and of those weights.
  claim if result.ending is :assayed(summary) {
    any assay.summarize(used, titers) returned found {
      found == summary
        and used == method
        and titers.size == weights.size
        and every at, titer in titers { is_titer_of(titer, result.portions[at], method) }
    }
  }

  var portions = List<Portion>(), titers = List<Titer>()
  for position, weight in weights {
    invariant is_at_rest()
    invariant portions.size == position and titers.size == position
    invariant portions.map(portion => portion.test) == tests_run()
    invariant every at, portion in portions {
      portion.weight == weights[at]
        and is_usable(portion.test, method)
        and is_titer_of(titers[at], portion, method)
    }

    Rack.load(position)
    started = Delay.now()
    test = titration.run(predose)
    portions.push(Portion { weight, test, elapsed: Delay.now() - started })

    :end_point(steps) = test.outcome else return Series { portions, ending: :no_result }
    beyond_blank = volume_of(steps) - method.blank
    if beyond_blank < min_beyond_blank { return Series { portions, ending: :too_near_blank } }
    titers.push(Titer { weight, beyond_blank })
  }

  Series { portions, ending: :assayed(assay.summarize(method, titers)) }
}
