import ./bench { Bench, Setup }
import ./chemistry { Acid, Sample }

type QuickLag = Int where 0 <= it <= 1500  // Milliseconds, up to the usual probe's.
type Lag = Int where 0 <= it <= 20_000
type HeadStart = Int where 0 <= it <= 15_000

fn calibrate_on(setup: Setup) -> Calibration {
  var bench = Bench.new(setup)
  with Probe, Delay = edit bench { calibrate() }
}

test "calibration finds the probe's real slope and offset" {
  probe_slope = each(95.5, 100.0, 104.5)
  probe_offset = each(-29.0, 0.0, 29.0)
  found = calibrate_on(Setup { probe_slope, probe_offset })
  expect (F64(found.span()) * 100.0 / F64(ideal_span) - probe_slope).abs() < 0.1
  expect (F64(found.offset()) / 1000.0 - probe_offset).abs() < 0.2
}

// At the broadest peak, an error of 0.2 mV is enough to make the wrong dose the steepest.
test "a settled reading is within 0.1 mV of where the probe is heading, whenever it's begun" (
  lag: QuickLag,
  head_start: HeadStart,
  is_rising: Bool,
) {
  (vessel, heading) = if is_rising {
    (Vessel.buffer_4, 177_480)
  } else {
    (Vessel.buffer_10, -177_480)
  }

  probe_lag = 1ms * lag
  var bench =
    Bench.new(Setup { probe_slope: 100.0, probe_offset: 0.0, probe_noise: 0.0, probe_lag })
  with Probe, Delay = edit bench {
    Probe.dip(vessel)
    Delay.wait(1ms * head_start)
    expect (read_settled(vessel) - heading).abs() <= 100
  }
}

test "however slow a probe is, it passes with its real slope or not at all" (lag: Lag) {
  found = calibrate_on(Setup { probe_slope: 100.0, probe_lag: 1ms * lag }) catch fault {
    expect fault is :never_settled(_) and lag > 7000
    return
  }

  expect (F64(found.span()) * 100.0 / F64(ideal_span) - 100.0).abs() < 0.4
}

test "a weak, dead, reversed or overeager probe fails on its slope" {
  expect calibrate_on(Setup { probe_slope: each(94.5, 0.0, -100.0, 105.5) }) fails :bad_slope(_)
}

test "a slow probe that's well over the limit doesn't pass by being read early" {
  expect calibrate_on(Setup { probe_slope: 105.6, probe_lag: 10s }) fails _
}

test "a probe that's frozen or unplugged is steady, but fails on its slope" {
  expect calibrate_on(Setup { breakdown: each(:freeze, :cable) }) fails :bad_slope(_)
}

test "a probe that's far from zero at pH 7 fails on its offset" {
  expect calibrate_on(Setup { probe_offset: each(-31.0, 31.0) }) fails :bad_offset(_)
}

test "a slow, noisy or drifting probe never settles" {
  setup = each(Setup { probe_lag: 30s }, Setup { probe_noise: 1.0 }, Setup { breakdown: :drift })
  expect calibrate_on(setup) fails :never_settled(:buffer_4)
}

test "the probe gets a minute to settle" {
  var bench = Bench.new(Setup { probe_noise: 1.0 })
  with Probe, Delay = edit bench { expect calibrate() fails :never_settled(_) }
  expect bench.elapsed == 1m
}

test "one stray reading spoils a window if it's more than 0.5 mV out" {
  (stray, mean) = each((1500, some(1016)), (1501, none), (500, some(983)), (499, none))
  position = each(0, 17, 29)
  var bench = Bench.new(Setup {})
  with Probe, Delay = edit bench {
    for at in 0..30 {
      Probe.read.answer_next(if at == position { stray } else { 1000 })
    }

    expect read_window() == mean
  }
}

test "a window is spoiled if its halves are more than 0.08 mV apart" {
  (late, mean) = each((1080, some(1040)), (1081, none), (920, some(960)), (919, none))
  var bench = Bench.new(Setup {})
  with Probe, Delay = edit bench {
    for at in 0..30 {
      Probe.read.answer_next(if at < 15 { 1000 } else { late })
    }

    expect read_window() == mean
  }
}

test "a pH is read off the line through the buffers, and only from 0 to 14" {
  line = Calibration.from_buffers(190_000, -170_000)
  expect line.ph(190_000) == 4.0 and line.ph(10_000) == 7.0 and line.ph(-170_000) == 10.0
  expect line.ph(430_000) == 0.0 and line.ph(430_001) is none
  expect line.ph(-410_000) == 14.0 and line.ph(-410_060) is none
}

test "the sample's pH is measured truly, even by a slow probe that's well off the ideal" {
  sample = Sample { acid: each(Acid.all) }
  var bench = Bench.new(Setup { sample, probe_slope: 96.0, probe_offset: -25.0, probe_lag: 5s })
  ph = with Probe, Delay = edit bench { calibrate().measure_sample() }
  expect (F64(ph.units) / 1000.0 - sample.ph_after(0.0)).abs() < 0.02
}

test "a probe that's unplugged after calibration is off the scale" {
  var bench = Bench.new(Setup { breakdown: :cable, breaks_at: 1m })
  with Probe, Delay = edit bench {
    calibration = calibrate()
    Delay.wait(1m)
    expect calibration.measure_sample() fails :off_scale
  }
}
