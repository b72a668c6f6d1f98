// The seconds of a wash that have readings, and the stage that each one belongs to.
import ./reading { Reading }

// Whole seconds since the logger started or since 1970, up to the end of the year 9999.
pub type Time = Int where 0 <= it <= 253_402_300_799

// A second belongs to one stage at most, so it can't earn time for two.
pub data Second { at: Time, readings: List<Reading>, stage: Size? } where readings.size > 0

pub type Timeline { pub readonly seconds: List<Second> = [] }
  // The seconds are in order, and none is here twice.
  claim every later in 0..@seconds.size {
    every earlier in 0..later { @seconds[earlier].at < @seconds[later].at }
  }

pub fn Timeline.new() -> Timeline { Timeline {} }

// They hold the same times and readings, whatever their stages.
pub spec fn has_same_rows(seconds: [Second], others: [Second]) -> Bool {
  seconds.size == others.size and every position in 0..seconds.size {
    seconds[position].at == others[position].at
      and identical(seconds[position].readings, others[position].readings)
  }
}

pub spec fn is_backward(seconds: [Second], at: Time) -> Bool {
  seconds.last() is some(last) and at < last.at
}

// `after` holds the rows of `before`, and then this one. A gap in the log is never filled in.
pub spec fn adds_row(before: [Second], after: [Second], at: Time, reading: Reading) -> Bool {
  is_repeat = before.last() is some(last) and last.at == at
  position = if is_repeat { before.size - 1 } else { before.size }
  after.size == position + 1
    and has_same_rows(after[..position], before[..position])
    and after[position].at == at
    and if is_repeat {
      identical(after[position].readings, before[position].readings + [reading])
    } else {
      identical(after[position].readings, [reading])
    }
}

pub type Recorded = new_second(index: Size) | same_second | backward

pub fn Timeline.record(edit self, at: Time, reading: Reading) -> Recorded {
  // Only a reading that goes back in time is refused, and any other is kept as it came.
  claim (result is :backward) == is_backward(old @seconds, at)
  claim if result is not :backward { adds_row(old @seconds, @seconds, at, reading) }
  claim match result {
    :new_second(index) => index == old @seconds.size
      and identical(@seconds, old @seconds + [Second { at, readings: [reading], stage: none }])
    :same_second => @seconds.size == old @seconds.size > 0
      and identical(
        @seconds,
        (old @seconds).with_item_at(@seconds.size - 1, @seconds[@seconds.size - 1]),
      )
      and every position, second in @seconds { second.stage == (old @seconds)[position].stage }
    :backward => identical(@seconds, old @seconds)
  }

  if edit @seconds.last() is some(last) {
    if at < last.at { return :backward }
    if at == last.at {
      last.readings.push(reading)
      return :same_second
    }
  }

  @seconds.push(Second { at, readings: [reading], stage: none })
  :new_second(@seconds.size - 1)
}

pub fn Timeline.assign(edit self, index: Size, stage: Size?) {
  require index < @seconds.size

  // Nothing changes but that second's stage.
  claim identical(@seconds, (old @seconds).with_item_at(index, Second {
    ..(old @seconds)[index],
    stage,
  }))

  claim has_same_rows(@seconds, old @seconds)
  claim every position, second in @seconds {
    second.stage == if position == index { stage } else { (old @seconds)[position].stage }
  }

  @seconds[index].stage = stage
}

// Returns the number of seconds from the first reading to the last, counting both.
pub fn Timeline.span(self) -> Int {
  first = @seconds.first() else return 0
  @seconds[@seconds.size - 1].at - first.at + 1
}
