// The instrument as its firmware sees it. The drivers reach it only through these ports.

pub const steps_per_ml = 2000

// The steps from a full syringe to an empty one, which is 5 mL.
pub const stroke = 10_000

// A stepper motor drives the plunger through gears. After the motor reverses, its first steps only
// cross the gears' slack, and move no liquid. A step that stalls moves nothing at all.
pub port Plunger {
  push() -> stepped | stalled
  pull() -> stepped | stalled

  // A switch on the plunger itself, which is closed only when it's drawn all the way back.
  is_full() readonly -> Bool
}

pub type Outlet = bottle | sample

// Connects the syringe to the bottle of titrant, or to the tip that's in the sample. It starts at
// rest at either one, and doesn't move if it's sent to where it already is.
pub port Valve {
  // Only starts the turn. For a moment afterward, `seated` may still give the old outlet.
  turn(to: Outlet)

  // Returns none between the outlets.
  seated() readonly -> Outlet?
}

pub type Vessel = buffer_4 | buffer_10 | sample

// The converter reads up to a volt either way, and anything beyond that as the end of its range.
pub const full_scale = 1_000_000
pub type Microvolts = Int where -full_scale <= it <= full_scale

// An ideal probe gives 0 at pH 7, and falls by this many microvolts for each pH above it.
pub const ideal_slope = 59_160

// A glass electrode. Its reading is noisy, and trails behind the liquid that it's in.
pub port Probe {
  dip(into: Vessel)
  read() -> Microvolts
}

pub port Delay {
  wait(time: Duration)

  // The time since the instrument was switched on.
  now() readonly -> Duration
}

// Holds a fresh beaker for each portion of a series.
pub port Rack {
  // Swaps the sample for the beaker at this position, counting from 0.
  load(position: Size)
}
