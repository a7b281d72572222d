// Waits for the probe to settle, calibrates it, and turns its voltage into a pH.
import ./fault { Fault }
import ./hardware { Delay, Microvolts, Probe, Vessel, full_scale, ideal_slope }

pub type Ph = Decimal(3)

// The probe has settled once it stays within 0.5 mV for 3 s, and has stopped creeping. It's given
// a minute to do that.
const read_interval = 100ms
const reads_per_window = 30
const reads_per_half = reads_per_window / 2
const max_spread = 500
const max_windows = 20

// The most microvolts between the means of a window's two halves. The spread has to leave room for
// noise, so by itself it would pass a probe that's still catching up with the liquid.
const max_creep = 80

// The ideal microvolts between pH 4 and pH 10.
pub const ideal_span = 6 * ideal_slope

// A probe passes with 95% to 105% of the ideal slope, and at most 30 mV at pH 7.
spec fn is_within_tolerance(at_4: Int, at_10: Int) -> Bool {
  337_212 <= at_4 - at_10 <= 372_708 and -60_000 <= at_4 + at_10 <= 60_000
}

// It's halfway between the buffers' readings, rounded away from zero.
spec fn is_offset_of(offset: Int, at_4: Int, at_10: Int) -> Bool {
  sum = at_4 + at_10
  if sum >= 0 { sum <= 2 * offset <= sum + 1 } else { sum - 1 <= 2 * offset <= sum }
}

// The microvolts at pH 7. Rounding toward zero would show a probe that just fails as on the limit.
fn offset_between(at_4: Microvolts, at_10: Microvolts) -> Int {
  sum = at_4 + at_10
  sum.sign() * sum.abs().ceil_div(2)
}

// Only a probe that passed has one of these, and nothing else can give a pH.
pub type Calibration { at_4: Microvolts, at_10: Microvolts }
  claim is_within_tolerance(@at_4, @at_10)

fn Calibration.from_buffers(at_4: Microvolts, at_10: Microvolts) -> Calibration {
  claim succeeds == is_within_tolerance(at_4, at_10)
  claim if succeeds { result.at_4 == at_4 and result.at_10 == at_10 }

  // A refusal gives the probe's own figure, and that figure is outside its limits.
  claim succeeds or fails Fault.bad_slope(_) or fails Fault.bad_offset(_)
  claim if fails Fault.bad_slope(shown) {
    shown == at_4 - at_10 and not (337_212 <= shown <= 372_708)
  }

  claim if fails Fault.bad_offset(shown) {
    is_offset_of(shown, at_4, at_10) and shown.abs() > 30_000
  }

  span = at_4 - at_10
  if not (95 * ideal_span <= 100 * span <= 105 * ideal_span) { fail Fault.bad_slope(span) }
  offset = offset_between(at_4, at_10)
  if offset.abs() > 30_000 { fail Fault.bad_offset(offset) }
  Calibration { at_4, at_10 }
}

// This reading is on the line through the two buffers at this pH, rounded down to a thousandth.
pub spec fn Calibration.reads_as(self, reading: Int, ph: Ph) -> Bool {
  span = @at_4 - @at_10
  (ph.units - 4000) * span <= 6000 * (@at_4 - reading) < (ph.units - 3999) * span
}

// The vessel that the probe was most recently put in.
pub spec fn is_dipped_in(vessel: Vessel) -> Bool {
  last Probe.dip(into) returned _ and into == vessel
}

pub fn Calibration.span(self) -> Int {
  claim @at_10 + result == @at_4

  @at_4 - @at_10
}

pub fn Calibration.offset(self) -> Int {
  claim is_offset_of(result, @at_4, @at_10)

  offset_between(@at_4, @at_10)
}

// Returns none if no liquid could give this reading, as when the probe is unplugged.
fn Calibration.ph(self, reading: Microvolts) -> Ph? {
  claim if result is some(found) { 0 <= found <= 14 and @reads_as(reading, found) }
  claim if result is none {
    every other: Ph {
      if 0 <= other <= 14 { not @reads_as(reading, other) }
    }
  }

  ph = Ph.units(4000 + ((@at_4 - reading) * 6000).floor_div(@span()))
  if 0 <= ph <= 14 { ph } else { none }
}

// Calibrates the probe in the two buffers, and leaves it in the sample.
pub fn calibrate() -> Calibration {
  claim if succeeds {
    (read_settled(:buffer_4) returned result.at_4)
      and (read_settled(:buffer_10) returned result.at_10)
  }

  claim if succeeds {
    (Calibration.from_buffers returned result) and read_settled never failed
  }

  // There's no second try.
  claim read_settled.calls.size <= 2 and Calibration.from_buffers.calls.size <= 1
  claim if succeeds { is_dipped_in(:sample) }
  claim if fails fault {
    (read_settled failed fault) or Calibration.from_buffers failed fault
  }

  claim before Calibration.from_buffers(first, second) {
    (read_settled(:buffer_4) returned first) and read_settled(:buffer_10) returned second
  }

  Probe.dip(:buffer_4)
  at_4 = read_settled(:buffer_4)
  Probe.dip(:buffer_10)
  at_10 = read_settled(:buffer_10)
  calibration = Calibration.from_buffers(at_4, at_10)
  Probe.dip(:sample)
  calibration
}

pub fn Calibration.measure_sample(self) -> Ph {
  claim if succeeds { 0 <= result <= 14 }
  claim if succeeds {
    last read_settled(vessel) returned reading and vessel == :sample and @reads_as(reading, result)
  }

  claim if fails fault {
    (read_settled failed fault)
      or (fault is :off_scale and last read_settled returned reading and @ph(reading) is none)
  }

  @ph(read_settled(:sample)) else fail Fault.off_scale
}

fn read_settled(vessel: Vessel) -> Microvolts {
  claim if succeeds { last read_window returned some(result) }
  claim never uses Probe.dip

  // It gives up after a minute of windows, none of which was steady.
  claim read_window.calls.size <= 20
  claim if fails {
    fails Fault.never_settled(vessel)
      and read_window.calls.size == 20
      and every read_window() returned mean { mean is none }
  }

  for _ in 0..max_windows {
    if read_window() is some(mean) { return mean }
  }

  fail Fault.never_settled(vessel)
}

spec fn readings() -> [Int] { Probe.read.calls.map(call => call.result else 0) }

// Watches the probe for one window, and returns its mean if it held steady throughout.
fn read_window() -> Microvolts? {
  // A window is 30 readings, each taken after a wait of 0.1 s.
  claim Probe.read.calls.size == 30 and Delay.wait.calls.size == 30
  claim before Delay.wait(time) { time == 100ms }
  claim before Probe.read() { Delay.wait.calls.size == Probe.read.calls.size + 1 }

  // It's steady if they're within 0.5 mV, and the two halves' means are within 0.08 mV.
  claim (result is not none)
    == ((readings()[..15].sum() - readings()[15..].sum()).abs() <= 15 * 80
      and every Probe.read() returned one {
        every Probe.read() returned other { one - other <= 500 }
      })

  claim if result is some(mean) { mean == readings().sum() / 30 }

  claim if result is some(mean) {
    every Probe.read() returned reading { mean - 500 <= reading <= mean + 500 }
  }

  var low = full_scale, high = -full_scale, sum = 0, early_sum = 0
  for count in 0..reads_per_window {
    invariant count * low <= sum <= count * high
    invariant every Probe.read() returned reading { low <= reading <= high }
    invariant count == 0 or ((Probe.read returned low) and (Probe.read returned high))
    invariant count > 0 or (low == full_scale and high == -full_scale)
    invariant sum == readings().sum()
    invariant early_sum == if count <= 15 { sum } else { readings()[..15].sum() }

    Delay.wait(read_interval)
    reading = Probe.read()
    low = min(low, reading)
    high = max(high, reading)
    sum += reading
    if count < reads_per_half { early_sum += reading }
  }

  late_sum = sum - early_sum
  is_steady =
    high - low <= max_spread and (late_sum - early_sum).abs() <= reads_per_half * max_creep
  if is_steady { sum / reads_per_window } else { none }
}
