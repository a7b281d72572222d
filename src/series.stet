// Runs a whole test on each weighed portion in turn, until one can't be used.
import ./hardware { Delay, Rack }
import ./titration { Test }
import ./volume { Milliliters, volume_of }

// Less titrant than this beyond the blank is too little to measure.
pub const min_beyond_blank: Milliliters = 0.1

// One portion's test, and the time since its own start.
pub data Portion { test: Test, elapsed: Duration }

// A series that stops does so at the last portion that it ran.
pub type Ending = no_result | too_near_blank | complete

pub data Series { portions: List<Portion>, ending: Ending }

pub fn run(count: Size, blank: Milliliters) -> Series {
  var portions = List<Portion>()
  for position in 0..count {
    Rack.load(position)
    started = Delay.now()
    test = titration.run()
    portions.push(Portion { test, elapsed: Delay.now() - started })

    :end_point(steps) = test.outcome else return Series { portions, ending: :no_result }
    if volume_of(steps) - blank < min_beyond_blank {
      return Series { portions, ending: :too_near_blank }
    }
  }

  Series { portions, ending: :complete }
}
