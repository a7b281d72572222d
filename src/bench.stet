// The simulated instrument. It knows where every step of liquid really went, and it panics if a
// driver does something that would damage a real one. Its time is simulated too.
import random
import ./chemistry { Sample }
import ./hardware { Delay, Microvolts, Outlet, Plunger, Probe, Rack, Valve, Vessel }
import ./hardware { full_scale, ideal_slope, steps_per_ml, stroke }

const step_time = 1ms
const valve_turn_time = 600ms
const valve_sensor_lag = 50ms  // How long the sensor still shows the outlet that the valve left.
const drift_per_second = 2.0   // Millivolts, once the probe has begun to drift.
const steps_in_slip = 100

pub type Breakdown =
  | valve   // jams between its outlets
  | motor   // stalls
  | slip    // the motor loses 100 steps into the sample
  | drift   // the probe's reading keeps sliding
  | freeze  // the probe stops responding
  | cable   // the probe comes unplugged

// What's in the beaker, how the instrument is built, and what's going to go wrong with it.
pub data Setup {
  sample: Sample = Sample {},
  rack: List<Sample> = [],  // The portions of a series, each of which replaces the sample in turn.
  slack: Size = 37,
  probe_slope: F64 = 98.5,     // Percent of the ideal.
  probe_offset: F64 = 6.0,     // Millivolts at pH 7.
  probe_lag: Duration = 1.5s,  // The time constant of its response.
  probe_noise: F64 = 0.03,     // The standard deviation of a reading, in millivolts.
  seed: Int = 1,
  breakdown: Breakdown? = none,
  breaks_at: Duration = 0s,
}

type Turn { from: Outlet, started: Duration }

pub type Bench {
  setup: Setup,
  sample: Sample,
  pub readonly elapsed: Duration = 0s,
  pub readonly steps_in_sample: Size = 0,
  pub readonly steps_lost: Size = 0,  // Pushes that slipped.
  plunger: Int where 0 <= it <= stroke = stroke,  // Steps from the full mark.
  gap: Size = 0,  // How many pushes it would take for the gears to reach the plunger.
  outlet: Outlet = :sample,  // Where the valve is, or where it's going.
  turning: Turn? = none,
  vessel: Vessel? = none,  // The probe starts in its storage cap.
  millivolts: F64 = 0.0,   // What the probe shows so far, before any noise.
  noise: random.Rng,
}

pub fn Bench.new(setup: Setup) -> Bench {
  Bench { setup, sample: setup.sample, noise: random.new(setup.seed) }
}

fn Bench.has_broken(self, part: Breakdown) -> Bool {
  @setup.breakdown == part and @elapsed >= @setup.breaks_at
}

fn Bench.pass_time(edit self, time: Duration) {
  @elapsed += time
  if @turning is some(turn) and @elapsed - turn.started >= valve_turn_time {
    if not @has_broken(:valve) { @turning = none }
  }
}

// Returns whether the motor turned.
fn Bench.run_motor(edit self) -> Bool {
  if @turning is not none { panic("the plunger was driven while the valve was turning") }
  @pass_time(step_time)
  not @has_broken(:motor)
}

pub Bench is Plunger {
  fn push(edit self) -> Plunger.push {
    if not @run_motor() { return :stalled }
    if @has_broken(:slip) and @outlet == :sample and @steps_lost < steps_in_slip {
      @steps_lost += 1
    } else if @gap > 0 {
      @gap -= 1
    } else {
      if @plunger == stroke { panic("the plunger was driven into the end of the syringe") }
      @plunger += 1
      if @outlet == :sample { @steps_in_sample += 1 }
    }

    :stepped
  }

  fn pull(edit self) -> Plunger.pull {
    if @outlet == :sample { panic("the sample was sucked into the syringe") }
    if not @run_motor() { return :stalled }
    if @gap < @setup.slack {
      @gap += 1
    } else {
      if @plunger == 0 { panic("the plunger was pulled out of the syringe") }
      @plunger -= 1
    }

    :stepped
  }

  fn is_full(self) -> Bool { @plunger == 0 }
}

pub Bench is Valve {
  fn turn(edit self, to: Outlet) {
    if @turning is not none { panic("the valve was sent elsewhere while it was turning") }
    if to == @outlet { return }
    @turning = Turn { from: @outlet, started: @elapsed }
    @outlet = to
  }

  fn seated(self) -> Outlet? {
    turn = @turning else return @outlet
    if @elapsed - turn.started < valve_sensor_lag { turn.from } else { none }
  }
}

fn Bench.true_ph(self, vessel: Vessel) -> F64 {
  match vessel {
    :buffer_4 => 4.0
    :buffer_10 => 10.0
    :sample => @sample.ph_after(F64(@steps_in_sample) / F64(steps_per_ml))
  }
}

// Moves the probe's voltage part of the way to the one that it will settle at.
fn Bench.let_probe_respond(edit self, time: Duration) {
  vessel = @vessel else return
  if @has_broken(:freeze) { return }
  slope = F64(ideal_slope) / 1000.0 * @setup.probe_slope / 100.0
  settled = @setup.probe_offset + (7.0 - @true_ph(vessel)) * slope
  remaining = if @setup.probe_lag > 0s {
    (-time.float_seconds() / @setup.probe_lag.float_seconds()).exp()
  } else {
    0.0
  }

  @millivolts = settled + (@millivolts - settled) * remaining
}

pub Bench is Probe {
  fn dip(edit self, into: Vessel) { @vessel = into }

  fn read(edit self) -> Microvolts {
    if @has_broken(:cable) { return -full_scale }
    var shown = @millivolts + @noise.normal() * @setup.probe_noise
    if @has_broken(:drift) {
      shown -= (@elapsed - @setup.breaks_at).float_seconds() * drift_per_second
    }

    (shown * 1000.0).round().to_int_clamped(-full_scale, full_scale)  // The converter saturates.
  }
}

// The probe only catches up during a wait, and not while the motor runs, which is the harder case.
pub Bench is Delay {
  fn wait(edit self, time: Duration) {
    @pass_time(time)
    @let_probe_respond(time)
  }

  fn now(self) -> Duration { @elapsed }
}

// Only the beaker changes. The rest of the instrument carries on as it was left.
pub Bench is Rack {
  fn load(edit self, position: Size) {
    @sample = @setup.rack[position]
    @steps_in_sample = 0
  }
}
