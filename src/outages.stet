// What a sensor that was out explains about a wash.
//
// Chemical that was in the line while the flow meter was out counts as a wash, since nobody can
// know that it wasn't one, but it may only have been standing.
import ./reading { Reading, Sensor }
import ./signs
import ./timeline { Second }
import ./unchecked { Grounds, has_dead_sensor_in }
import ./wash { Wash }

// If unchecked seconds made the wash, they're its flow too.
fn has_flow(wash: Wash, grounds: Grounds, second: Second) -> Bool {
  second.readings.any(row => {
    signs.shows_flow(wash.recipe, row)
      or (grounds is :unchecked_seconds(_) and has_dead_sensor_in(wash.recipe, row))
  })
}

// Returns the sensors that gave no reading from the wash's first flow to its last, if it had any.
pub fn silent_sensors(wash: Wash, grounds: Grounds) -> List<Sensor> {
  seconds = wash.timeline.seconds
  first = seconds.find_where(second => has_flow(wash, grounds, second)) else return []
  last =
    seconds.find_last_where(second => has_flow(wash, grounds, second)) else panic("there's a first")
  Sensor.all.filter(sensor => {
    seconds[first..last + 1].all(second => second.readings.all(row => row.value(sensor) is none))
  })
}

// Returns the positions of the seconds in each run of flow that isn't plain water. Water ends a
// run, and so does a break that's as long as a drain.
fn runs_of(wash: Wash) -> List<List<Size>> {
  (recipe, seconds) = (wash.recipe, wash.timeline.seconds)
  var runs = List<List<Size>>(), last: Size? = none
  for position, second in seconds {
    match signs.sign(recipe, signs.telling(recipe, second)) {
      :unknown | :still => {}
      :water => last = none
      :incomplete | :chemical | :wash => {
        goes_on = last is some(earlier) and second.at - seconds[earlier].at <= recipe.drain_seconds
        if goes_on { runs[runs.size - 1].push(position) } else { runs.push([position]) }
        last = position
      }
    }
  }

  runs
}

// Returns the wash as it would read if each run with no flow value in any row had been standing
// still, or none if it has no such run.
pub fn if_standing(wash: Wash) -> Wash? {
  seconds = wash.timeline.seconds
  var unmetered = Set<Size>()
  for run in runs_of(wash) {
    if run.all(position => seconds[position].readings.all(row => row.flow is none)) {
      unmetered.extend(run)
    }
  }

  if unmetered.is_empty() { return none }

  var standing = Wash.new(wash.recipe)
  for position, second in seconds {
    for row in second.readings {
      reading = if unmetered.has(position) { Reading { ..row, flow: 0.0 } } else { row }
      standing.add(second.at, reading) catch _ { panic("the timeline is in order") }
    }
  }

  standing
}
