// The simulated instrument. It knows where every step of liquid really went, and it panics if a
// driver does something that would damage a real one. Its time is simulated too.
import ./hardware { Delay, Outlet, Plunger, Valve, stroke }

const step_time = 1ms
const valve_turn_time = 600ms
const valve_sensor_lag = 50ms  // How long the sensor still shows the outlet that the valve left.

pub type Breakdown =
  | valve  // jams between its outlets
  | motor  // stalls

// How the instrument is built, and what's going to go wrong with it.
pub data Setup { slack: Size = 37, breakdown: Breakdown? = none, breaks_at: Duration = 0s }

type Turn { from: Outlet, started: Duration }

pub type Bench {
  setup: Setup,
  pub readonly elapsed: Duration = 0s,
  pub readonly steps_in_sample: Size = 0,
  plunger: Int where 0 <= it <= stroke = stroke,  // Steps from the full mark.
  gap: Size = 0,  // How many pushes it would take for the gears to reach the plunger.
  outlet: Outlet = :sample,  // Where the valve is, or where it's going.
  turning: Turn? = none,
}

pub fn Bench.new(setup: Setup) -> Bench { Bench { setup } }

fn Bench.has_broken(self, part: Breakdown) -> Bool {
  @setup.breakdown == part and @elapsed >= @setup.breaks_at
}

fn Bench.pass_time(edit self, time: Duration) {
  @elapsed += time
  if @turning is some(turn) and @elapsed - turn.started >= valve_turn_time {
    if not @has_broken(:valve) { @turning = none }
  }
}

// Returns whether the motor turned.
fn Bench.run_motor(edit self) -> Bool {
  if @turning is not none { panic("the plunger was driven while the valve was turning") }
  @pass_time(step_time)
  not @has_broken(:motor)
}

pub Bench is Plunger {
  fn push(edit self) -> Plunger.push {
    if not @run_motor() { return :stalled }
    if @gap > 0 {
      @gap -= 1
    } else {
      if @plunger == stroke { panic("the plunger was driven into the end of the syringe") }
      @plunger += 1
      if @outlet == :sample { @steps_in_sample += 1 }
    }

    :stepped
  }

  fn pull(edit self) -> Plunger.pull {
    if @outlet == :sample { panic("the sample was sucked into the syringe") }
    if not @run_motor() { return :stalled }
    if @gap < @setup.slack {
      @gap += 1
    } else {
      if @plunger == 0 { panic("the plunger was pulled out of the syringe") }
      @plunger -= 1
    }

    :stepped
  }

  fn is_full(self) -> Bool { @plunger == 0 }
}

pub Bench is Valve {
  fn turn(edit self, to: Outlet) {
    if to == @outlet { return }
    @turning = Turn { from: @outlet, started: @elapsed }
    @outlet = to
  }

  fn seated(self) -> Outlet? {
    turn = @turning else return @outlet
    if @elapsed - turn.started < valve_sensor_lag { turn.from } else { none }
  }
}

pub Bench is Delay {
  fn wait(edit self, time: Duration) { @pass_time(time) }
}
