// Runs a whole test on each weighed portion in turn, and assays them if every one can be used.
import ./assay { Method, Summary, Titer, Weight }
import ./hardware { Delay, Rack }
import ./titration { Test }
import ./volume { Milliliters, volume_of }

// Less titrant than this beyond the blank is too little to measure.
pub const min_beyond_blank: Milliliters = 0.1

// One portion's test, and the time since its own start.
pub data Portion { weight: Weight, test: Test, elapsed: Duration }

// A series that stops does so at the last portion that it ran.
pub type Ending = no_result | too_near_blank | assayed(Summary)

pub data Series { portions: List<Portion>, ending: Ending }

pub fn run(method: Method, weights: [Weight]) -> Series {
  var portions = List<Portion>(), titers = List<Titer>()
  for position, weight in weights {
    Rack.load(position)
    started = Delay.now()
    test = titration.run()
    portions.push(Portion { weight, test, elapsed: Delay.now() - started })

    :end_point(steps) = test.outcome else return Series { portions, ending: :no_result }
    beyond_blank = volume_of(steps) - method.blank
    if beyond_blank < min_beyond_blank { return Series { portions, ending: :too_near_blank } }
    titers.push(Titer { weight, beyond_blank })
  }

  Series { portions, ending: :assayed(assay.summarize(method, titers)) }
}
