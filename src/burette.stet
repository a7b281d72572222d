// Drives the syringe and its valve, and counts what reaches the sample.
import ./fault { Fault }
import ./hardware { Delay, Outlet, Plunger, Valve, stroke }

// Gears with more steps of slack than this are worn out.
pub const max_slack = 200

const max_pulls = 2 * stroke
const valve_poll_interval = 20ms
const max_valve_polls = 150

// The plunger may start anywhere, so the syringe counts as empty until it has been filled once.
pub type Burette {
  pub readonly delivered: Size = 0,  // Steps that pushed liquid into the sample.
  pub readonly fills: Size = 0,
  pub readonly slack_taken_up: Size = 0,  // Steps that moved no liquid, over all the fills.
  steps_left: Int where 0 <= it < stroke = 0,
  latest_slack: Size = 0,  // What the latest fill measured.
}

pub fn Burette.new() -> Burette { Burette {} }

// The valve's latest turn was to this outlet, and it has been seen there since. The argument is
// compared afterward, since `last Valve.turn(outlet)` would skip any later turn to the other one.
pub spec fn is_seated_at(outlet: Outlet) -> Bool {
  (last Valve.turn(sent_to) returned _ and sent_to == outlet)
    and (last Valve.seated returned some(outlet))
    and after Valve.turn(_) returned _ { Valve.seated called }
}

// After its first turn, the valve only sets out from rest at the other outlet. A sensor that lags
// then shows the outlet that it left, which can't be mistaken for its arrival.
pub spec fn may_turn_to(outlet: Outlet) -> Bool {
  match outlet {
    :bottle => Valve.turn never called or is_seated_at(:sample)
    :sample => is_seated_at(:bottle)
  }
}

// Since its last pull, the plunger has been seen at the full mark and then off it. Only a push can
// have moved it, so the gears are bearing on it.
pub spec fn is_slack_taken_up() -> Bool {
  (Plunger.is_full returned true)
    and (last Plunger.is_full returned false)
    and after Plunger.pull() returned _ { Plunger.is_full returned true }
}

// The switch gave this answer, and the plunger hasn't been driven since.
pub spec fn switch_shows(is_full: Bool) -> Bool {
  (last Plunger.is_full returned is_full)
    and (after Plunger.push() returned _ { Plunger.is_full called })
    and after Plunger.pull() returned _ { Plunger.is_full called }
}

// The plunger is at the full mark, and has been pulled as often as pushed since each time that it
// was drawn there. So steps that one syringe lost can't be made up for by another.
pub spec fn is_every_syringe_confirmed() -> Bool {
  switch_shows(is_full: true)
    and after draw_until_full() returned _ { Plunger.pull.calls.size == Plunger.push.calls.size }
}

spec fn has_stalled() -> Bool {
  Plunger.push returned :stalled or Plunger.pull returned :stalled
}

// The motor has never stalled, and no part of a fill has been given up on.
spec fn is_fill_sound() -> Bool {
  not has_stalled()
    and turn_valve never failed
    and draw_until_full never failed
    and Burette.return_to_full never failed
    and take_up_slack never failed
}

pub spec fn has_drive_failed() -> Bool { Burette.refill failed _ or push_into_sample failed _ }

// A refill can begin, and either the syringe counts as empty or the next push reaches the sample.
pub spec fn Burette.is_ready(self) -> Bool {
  @steps_left == steps_in_syringe()
    and may_turn_to(:bottle)
    and (@steps_left == 0 or (is_seated_at(:sample) and is_slack_taken_up()))
}

// The number of steps so far that the motor has made for the sample.
pub spec fn steps_into_sample() -> Int {
  push_into_sample.calls.count(call => call.result is not none)
}

pub spec fn fills_completed() -> Int { Burette.refill.calls.count(call => call.result is not none) }

// The steps that the fills have drawn for the sample, less those that it has had. Each fill is a
// stroke of 10,000, but for the one step that took the plunger off the full mark.
pub spec fn steps_in_syringe() -> Int { 9999 * fills_completed() - steps_into_sample() }

pub spec fn Burette.pushes_counted(self) -> Int { @delivered + @slack_taken_up + @fills }

// The latest fill's slack, its one step off the mark, and what has been poured since.
spec fn Burette.pushes_since_full(self) -> Int { @latest_slack + 1 + (9999 - @steps_left) }

// Each syringe before this one has been confirmed, and only this one's pushes are outstanding.
pub spec fn Burette.is_confirmed_so_far(self) -> Bool {
  (@fills > 0 or draw_until_full never called) and after draw_until_full() returned _ {
    Plunger.push.calls.size == Plunger.pull.calls.size + @pushes_since_full()
  }
}

// The pushes that were outstanding at the start, and those made since, are either pulled back or
// still outstanding.
spec fn Burette.carries_count_from(self, start: Burette) -> Bool {
  start.fills == 0
    or start.pushes_since_full() + Plunger.push.calls.size
      == Plunger.pull.calls.size + @pushes_since_full()
}

// Either a refill has left everything ready to pour, or nothing has happened here but pouring.
spec fn Burette.follows_on_from(self, start: Burette) -> Bool {
  is_undisturbed = Valve.turn never called
    and Valve.seated never called
    and Plunger.pull never called
    and Plunger.is_full never called
  @steps_left == start.steps_left + steps_in_syringe()
    and not has_drive_failed()
    and (is_undisturbed or (is_seated_at(:sample) and is_slack_taken_up()))
    and (not is_undisturbed or @steps_left <= start.steps_left)
}

// Adds this many steps of titrant to the sample, and refills whenever the syringe is empty.
pub fn Burette.dispense(edit self, steps: Size) {
  // The count is right even if a fault cuts the dose short.
  claim @delivered == old @delivered + steps_into_sample()
  claim if succeeds { steps_into_sample() == steps } else { steps_into_sample() < steps }

  // Every push is accounted for: it was poured, or was slack, or left the full mark after a fill.
  claim @fills == old @fills + fills_completed()
  claim if succeeds {
    @pushes_counted() == (old self).pushes_counted() + Plunger.push.calls.size
  }

  // It fails only if a fill or a step does, and with that fault.
  claim fails == has_drive_failed()
  claim every Burette.refill(_) failed fault { fails fault }
  claim every push_into_sample() failed fault { fails fault }

  // This carries a caller's knowledge of the syringe and the valve on to its next dose.
  claim if succeeds { @follows_on_from(old self) }
  claim if succeeds { @is_confirmed_so_far() and @carries_count_from(old self) }

  for _ in 0..steps {
    invariant @follows_on_from(old self)
    invariant @fills == old @fills + fills_completed()
    invariant @is_confirmed_so_far() and @carries_count_from(old self)
    invariant @pushes_counted() == (old self).pushes_counted() + Plunger.push.calls.size

    if @steps_left == 0 { @refill() }
    push_into_sample()
    @steps_left -= 1
    @delivered += 1
  }
}

// Leaves the sample alone, since the plunger only moves while the valve is open to the bottle.
fn Burette.refill(edit self) {
  claim before Plunger.pull() { is_seated_at(:bottle) }
  claim before Plunger.push() { is_seated_at(:bottle) }
  claim before Valve.turn(to) { may_turn_to(to) }

  // It never pulls past the full mark, and leaves the plunger at most one step from there.
  claim before Plunger.pull() { switch_shows(is_full: false) }
  claim before Plunger.push() { switch_shows(is_full: true) }

  // Each movement goes through a helper that limits how long it may take.
  claim never uses Valve except [turn_valve]
  claim never uses Plunger except [draw_until_full, take_up_slack]

  // It stops at the first fault, and for no other reason.
  claim before Plunger.push() { is_fill_sound() }
  claim before Plunger.pull() { is_fill_sound() }
  claim before Valve.turn(_) { is_fill_sound() }
  claim succeeds == is_fill_sound()
  claim if fails fault {
    (turn_valve failed fault) or (Burette.return_to_full failed fault) or take_up_slack failed fault
  }

  claim (fails Fault.motor_stalled) == has_stalled()

  claim if succeeds { is_seated_at(:sample) and is_slack_taken_up() }
  claim if succeeds { @is_confirmed_so_far() and @carries_count_from(old self) }

  // A fill and its slack count only once it's complete.
  claim if fails { self == old self }
  claim if succeeds {
    @slack_taken_up == old @slack_taken_up + Plunger.push.calls.size - 1
      and @fills == old @fills + 1
      and @steps_left == 9999
      and @delivered == old @delivered
  }

  @return_to_full()
  slack = take_up_slack()
  turn_valve(:sample)
  @fills += 1
  @slack_taken_up += slack
  @latest_slack = slack
  @steps_left = stroke - 1  // Leaving the full mark sent one step back to the bottle.
}

// Checks the count of the syringe that no refill will follow. It leaves the valve open to the
// bottle, so it has to come after the last dose.
pub fn Burette.check_last_syringe(self) {
  // It only draws back, within a fill's limits, and stops at the first fault.
  claim never uses Valve except [turn_valve]
  claim never uses Plunger except [draw_until_full]
  claim never uses Plunger.push
  claim before Plunger.pull() { is_fill_sound() }
  claim Burette.return_to_full.calls.size == if @fills > 0 { 1 } else { 0 }

  // It fails only if that return does, and with that fault.
  claim if fails fault { Burette.return_to_full failed fault }
  claim every Burette.return_to_full(_) failed fault { fails fault }

  // It passes only if every outstanding push has been pulled back.
  claim if succeeds and @fills > 0 {
    Plunger.pull.calls.size == @pushes_since_full()
      and after draw_until_full() returned _ { Plunger.pull.calls.size == Plunger.push.calls.size }
  }

  // It leaves the valve at the bottle, and the plunger at the full mark.
  claim if succeeds and @fills > 0 {
    is_seated_at(:bottle)
      and (last Plunger.is_full returned true)
      and after Plunger.pull() returned _ { Plunger.is_full called }
  }

  if @fills > 0 { @return_to_full() }
}

// Draws the plunger back to the full mark. The motor can lose steps without stalling, so this fails
// unless the way back is as long as the count says. Before the first fill, there's no count.
fn Burette.return_to_full(self) {
  // It passes just when the plunger arrives, and the count is right or there's none.
  claim succeeds
    == ((draw_until_full returned _)
      and (@fills == 0 or Plunger.pull.calls.size == @pushes_since_full()))
  claim if fails Fault.lost_steps(out_by) {
    out_by == (Plunger.pull.calls.size - @pushes_since_full()).abs() and out_by > 0
  }

  claim (fails Fault.motor_stalled) == has_stalled()
  claim if fails fault {
    (turn_valve failed fault)
      or (draw_until_full failed fault)
      or (fault is :lost_steps(_) and draw_until_full returned _)
  }

  turn_valve(:bottle)
  moved = draw_until_full() - @latest_slack
  counted = stroke - @steps_left
  if @fills > 0 and moved != counted { fail Fault.lost_steps((moved - counted).abs()) }
}

fn turn_valve(to: Outlet) {
  // It looks every 20 ms, and gives up after 3 s, if it never saw the valve arrive.
  claim before Delay.wait(time) { time == 20ms }
  claim before Valve.seated() { Valve.seated.calls.size == Delay.wait.calls.size < 150 }
  claim succeeds == (Valve.seated returned some(to))
  claim if fails {
    fails Fault.valve_stuck(to) and Valve.seated.calls.size == Delay.wait.calls.size == 150
  }

  Valve.turn(to)
  for _ in 0..max_valve_polls {
    if Valve.seated() == to { return }
    Delay.wait(valve_poll_interval)
  }

  fail Fault.valve_stuck(to)
}

// Returns how many pulls it took.
fn draw_until_full() -> Size {
  // It gives up after two strokes' worth of pulling, and only if the plunger still isn't full.
  claim Plunger.pull.calls.size <= 20_000
  claim succeeds or fails Fault.motor_stalled or fails Fault.never_full
  claim if fails Fault.never_full {
    Plunger.pull.calls.size == 20_000 and Plunger.is_full.calls.size == 20_001
  }

  claim succeeds == (Plunger.is_full returned true)
  claim if succeeds { result == Plunger.pull.calls.size }
  claim (fails Fault.motor_stalled) == has_stalled()

  var pulls = 0
  while not Plunger.is_full() {
    if pulls == max_pulls { fail Fault.never_full }
    if Plunger.pull() is :stalled { fail Fault.motor_stalled }
    pulls += 1
  }

  pulls
}

// Pushes until the plunger leaves the full mark, and returns how many steps moved nothing. The
// slack is measured each time, since a fixed allowance would go wrong as the gears wear.
fn take_up_slack() -> Size {
  claim if succeeds { result <= 200 and Plunger.push.calls.size == result + 1 }
  claim (fails Fault.motor_stalled) == has_stalled()
  claim succeeds or fails Fault.motor_stalled or fails Fault.too_much_slack
  claim if fails Fault.too_much_slack {
    Plunger.push.calls.size == 201 and Plunger.is_full never returned false
  }

  for slack in 0..=max_slack {
    if Plunger.push() is :stalled { fail Fault.motor_stalled }
    if not Plunger.is_full() { return slack }
  }

  fail Fault.too_much_slack
}

fn push_into_sample() {
  claim Plunger.push.calls.size == 1
  claim succeeds == (Plunger.push returned :stepped)
  claim (fails Fault.motor_stalled) == (Plunger.push returned :stalled)

  if Plunger.push() is :stalled { fail Fault.motor_stalled }
}
