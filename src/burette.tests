import ./bench { Bench, Breakdown, Setup }

type Slack = Int where 0 <= it <= max_slack
type Dose = Int where 0 <= it <= 12_000

// What the driver counted, beside what really happened.
type Trial { burette: Burette, poured: Int, fault: Fault? }

fn dispense_all(setup: Setup, doses: [Int]) -> Trial {
  var bench = Bench.new(setup), burette = Burette.new(), fault: Fault? = none
  with Plunger, Valve, Delay = edit bench {
    {
      for dose in doses { burette.dispense(dose) }
    } catch e {
      fault = e
    }
  }

  Trial { burette, poured: bench.steps_in_sample, fault }
}

test "every step is accounted for, whatever the slack" (slack: Slack, doses: [Dose; 3]) {
  trial = dispense_all(Setup { slack }, doses.map(dose => Int(dose)))
  expect trial.fault is none
  expect trial.poured == doses.sum() and trial.burette.delivered == trial.poured
  expect trial.burette.slack_taken_up == slack * trial.burette.fills
}

test "the syringe is refilled only when it's empty and more is wanted" {
  (doses, fills) = each(([0, 0], 0), ([1, 0], 1), ([9998, 1], 1), ([9999, 1], 2), ([1, 19_998], 3))
  trial = dispense_all(Setup {}, doses)
  expect trial.burette.fills == fills and trial.poured == doses.sum()
}

test "worn gears are refused before anything is poured" {
  (slack, fault) = each((201, Fault.too_much_slack), (50_000, Fault.never_full))
  trial = dispense_all(Setup { slack }, [10])
  expect trial.fault == fault and trial.poured == 0 and trial.burette.delivered == 0
}

test "a valve that jams is reported, on either turn" {
  (breaks_at, to) = each((0s, Outlet.bottle), (5s, Outlet.sample))
  trial = dispense_all(Setup { breakdown: :valve, breaks_at }, [10])
  expect trial.fault == Fault.valve_stuck(to) and trial.poured == 0
  expect trial.burette.fills == 0 and trial.burette.slack_taken_up == 0
}

test "a stall partway through a dose counts only the steps before it" {
  // The first fill takes 11.275 s, and each step takes 1 ms.
  trial = dispense_all(Setup { breakdown: :motor, breaks_at: 11_376ms }, [500])
  expect trial.fault == Fault.motor_stalled
  expect trial.poured == 100 and trial.burette.delivered == 100
}

test "the count is right whenever the valve or the motor breaks" {
  breakdown = each(Breakdown.valve, Breakdown.motor)

  // Among these are times in each turn, draw, take-up and dose of two fills.
  breaks_at = 1ms * each(300, 5000, 10_650, 11_000, 15_000, 21_500, 25_000, 31_930, 32_300)
  trial = dispense_all(Setup { breakdown, breaks_at }, [7000, 7000])
  expect trial.fault is not none and trial.burette.delivered == trial.poured
}

test "the plunger gets two strokes of pulling to reach the full mark" {
  // The plunger starts a stroke away, and the gears' slack comes on top of that.
  (slack, fault) = each((10_000, Fault.too_much_slack), (10_001, Fault.never_full))
  expect dispense_all(Setup { slack }, [10]).fault == fault
}

// The bench's motor stalls for good, so the step after would find a stall that had been ignored.
test "a single stall ends the dose, whether it's drawing or taking up slack" {
  (is_pull, pushes) = each((true, 0), (false, 1))
  var bench = Bench.new(Setup {}), burette = Burette.new()
  with Plunger, Valve, Delay = edit bench {
    if is_pull { Plunger.pull.answer_next(:stalled) } else { Plunger.push.answer_next(:stalled) }
    expect burette.dispense(10) fails :motor_stalled
    expect Plunger.push.calls.size == pushes
  }

  expect burette == Burette.new() and bench.steps_in_sample == 0
}

test "the valve gets 3 s to turn" {
  looks = each(150, 151)  // The valve is first seen in place on this look.
  var bench = Bench.new(Setup {})
  with Valve, Delay = edit bench {
    for _ in 1..looks { Valve.seated.answer_next(none) }
    if looks == 150 {
      expect turn_valve(:bottle) succeeds
    } else {
      expect turn_valve(:bottle) fails :valve_stuck(:bottle)
    }
  }

  expect bench.elapsed == if looks == 150 { 2980ms } else { 3s }
}

test "a slip loses the next 100 pushes into the sample, and no others" {
  // The first fill takes 11.275 s, and each step takes 1 ms, whether or not it slips.
  (breaks_at, lost) = each((0s, 100), (11_376ms, 100), (11_746ms, 30), (11_776ms, 0))
  var bench = Bench.new(Setup { breakdown: :slip, breaks_at }), burette = Burette.new()
  with Plunger, Valve, Delay = edit bench { burette.dispense(500) }
  expect bench.steps_in_sample == 500 - lost and bench.steps_lost == lost
  expect burette.slack_taken_up == 37 and bench.elapsed == 11_775ms
}

test "a count that's one step out, either way, fails a refill and the last check" {
  is_push_lost = each(true, false)
  is_last = each(true, false)
  var bench = Bench.new(Setup { slack: each(0, 37, 200) }), burette = Burette.new()
  with Plunger, Valve, Delay = edit bench {
    burette.dispense(9998)
    if is_push_lost {
      Plunger.push.answer_next(:stepped)
    } else {
      Plunger.pull.answer_next(:stepped)
    }

    burette.dispense(1)
    pushes = Plunger.push.calls.size
    if is_last {
      expect burette.check_last_syringe() fails :lost_steps(1)
    } else {
      expect burette.dispense(1) fails :lost_steps(1)
    }

    expect Plunger.is_full() and Plunger.push.calls.size == pushes
  }

  expect burette.fills == 1 and burette.delivered == 9999
}

test "a sound motor passes the last check, and stops at the full mark" (slack: Slack) {
  steps = each(1, 9998, 9999, 10_000)
  var bench = Bench.new(Setup { slack }), burette = Burette.new()
  with Plunger, Valve, Delay = edit bench {
    burette.dispense(steps)
    expect burette.check_last_syringe() succeeds
    expect Plunger.is_full() and Valve.seated() == :bottle
  }

  expect bench.steps_in_sample == steps
}
