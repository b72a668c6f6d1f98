// How one sensor behaved over the course of one stage.
import ./reading { Sensor, Value }
import ./recipe { Level }
import ./wash { Wash }

pub const strip_size = 20

// `strip` divides the time from the stage's first second to its last into equal parts.
pub data Trend { extremes: (Value, Value)? = none, strip: List<Level> = [] }

// A part is within range if three quarters of it is. Otherwise it shows its commonest trouble.
fn summarize(levels: [Level], duration: Int) -> Level {
  within = levels.count(level => level is :within)
  if within * 4 >= duration * 3 { return :within }

  low = levels.count(level => level is :low)
  high = levels.count(level => level is :high)
  missing = duration - within - low - high
  if missing > max(low, high) { :missing } else if low >= high { :low } else { :high }
}

pub fn Trend.of(wash: Wash, index: Size, sensor: Sensor) -> Trend {
  all = wash.timeline.seconds
  first = all.find_where(second => second.stage == index) else return Trend {}
  last = all.find_last_where(second => second.stage == index) else panic("there's a first")
  seconds = all[first..last + 1]
  range = wash.recipe.stages[index].range(sensor)

  duration = all[last].at - all[first].at + 1
  parts = min(duration, strip_size)
  strip = List.filled_by(parts, part => {
    start = all[first].at + duration * part / parts
    end = all[first].at + duration * (part + 1) / parts
    from = seconds.partition_point(second => second.at < start)
    to = seconds.partition_point(second => second.at < end)
    levels = seconds[from..to].map(second => {
      off = second.readings.find_where(reading => not range.has(reading.value(sensor)))
      range.level(second.readings[off else return Level.within].value(sensor))
    })

    summarize(levels, end - start)
  })

  var extremes: (Value, Value)? = none
  for second in seconds {
    if second.stage != index { continue }
    for reading in second.readings {
      value = reading.value(sensor) else continue
      (low, high) = extremes else (value, value)
      extremes = (min(low, value), max(high, value))
    }
  }

  Trend { extremes, strip }
}
