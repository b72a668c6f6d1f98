// The seconds of a wash that have readings, and the stage that each one belongs to.
import ./reading { Reading }

// Whole seconds since the logger started or since 1970, up to the end of the year 9999.
pub type Time = Int where 0 <= it <= 253_402_300_799

// A second belongs to one stage at most, so it can't earn time for two.
pub data Second { at: Time, readings: List<Reading>, stage: Size? } where readings.size > 0

pub type Timeline { pub readonly seconds: List<Second> = [] }
  // The seconds are in order, and none is here twice.
  claim every later in 0..@seconds.size {
    every earlier in 0..later { @seconds[earlier].at < @seconds[later].at }
  }

pub fn Timeline.new() -> Timeline { Timeline {} }

pub type Recorded = new_second(index: Size) | same_second | backward

pub fn Timeline.record(edit self, at: Time, reading: Reading) -> Recorded {
  // A gap in the log is never filled in: only the reading's own second is added.
  claim if result is :new_second(_) {
    identical(@seconds, old @seconds + [Second { at, readings: [reading], stage: none }])
  } else {
    @seconds.size == old @seconds.size
  }

  if edit @seconds.last() is some(last) {
    if at < last.at { return :backward }
    if at == last.at {
      last.readings.push(reading)
      return :same_second
    }
  }

  @seconds.push(Second { at, readings: [reading], stage: none })
  :new_second(@seconds.size - 1)
}

pub fn Timeline.assign(edit self, index: Size, stage: Size) {
  require index < @seconds.size

  @seconds[index].stage = stage
}

// Returns the number of seconds from the first reading to the last, counting both.
pub fn Timeline.span(self) -> Int {
  first = @seconds.first() else return 0
  @seconds[@seconds.size - 1].at - first.at + 1
}
