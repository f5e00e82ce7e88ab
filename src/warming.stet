// Choosing a warming time from a temperature.
import ./units { Level }

pub data Schedule { name: Text, length: Duration }

// A schedule for metal that is at least this hot.
pub data Band { from: Level, schedule: Schedule }

pub data Warming { sensor: Text, bands: List<Band>, coldest: Schedule }

pub fn Warming.choose(self, temperature: Level) -> Schedule {
  // Metal that's below every band gets the coldest schedule.
  claim if every band in @bands { temperature < band.from } { result == @coldest }

  // Otherwise it gets the hottest band that it has really reached.
  claim if @bands.any(band => band.from <= temperature) {
    any band in @bands {
      result == band.schedule
        and band.from <= temperature
        and every other in @bands { other.from <= band.from or temperature < other.from }
    }
  }

  reached = @bands.filter(band => band.from <= temperature)
  hottest = reached.max_by(band => band.from) else return @coldest
  hottest.schedule
}
