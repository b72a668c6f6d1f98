// What the clocks on a farm show, and which second that is.
import time
import tzdata
import zone { LocalTime }
import ./timeline { Time }

// The zones are built into the program, so that the computer's own settings have no say.
pub type ZoneName = Text
  where tzdata.load(it) is not none, "must be a zone's standard name, such as America/Chicago"

pub type Zone { name: ZoneName, rules: zone.Zone }

pub Zone is Equal {
  fn equals(self, other: Zone) -> Bool { @name == other.name }
}

pub fn Zone.new(take name: ZoneName) -> Zone {
  Zone { rules: tzdata.load(name) else panic("its name was checked"), name }
}

// Reads a date and a time with no offset, and drops any fraction of a second.
pub fn parse(text: [u8]) -> LocalTime? {
  if text.size < "2027-01-08 06:00:00".size or text[10] is not ' ' | 'T' { return none }
  (date, exact) = (try time.Date.parse(text[..10]), try time.TimeOfDay.parse(text[11..]))
  LocalTime { date, time: time.TimeOfDay { ..exact, ms: 0 } }
}

// The seconds that a time can mean. They only differ if the clocks went back, and showed it twice.
pub data When { first: Time, last: Time }

pub fn When.exactly(at: Time) -> When { When { first: at, last: at } }

// Returns the second that it means in a row that follows one at `before`. A short step back is the
// logger's fault, as on any other night, and a longer one is the clocks' change.
pub fn When.after(self, before: Time, end_seconds: Int) -> Time {
  // A row that was logged near the one before gets its true time, whichever time round that was.
  claim every logged in [@first, @last] {
    if 2 * (logged - before).abs() < @last - @first and before - logged < end_seconds {
      result == logged
    }
  }

  step_back = before - @first
  if step_back < min(end_seconds, @last - before) { @first } else { @last }
}

// Returns none if the clocks skipped this time, or if it's beyond a Time's range.
pub fn Zone.when(self, shown: LocalTime) -> When? {
  // No time that the clocks showed is refused, and they did show it in the seconds that it gets.
  claim every at: Time {
    if 1970 < shown.date.year < 9999 and @rules.shows(Moment.from_seconds(at), shown) {
      result is some(found) and found.first <= at <= found.last
    }
  }

  claim if result is some(found) and 0 < shown.date.year < 9999 and shown.time.ms == 0 {
    every at in [found.first, found.last] { @rules.shows(Moment.from_seconds(at), shown) }
  }

  match @rules.to_moment(shown) {
    :unique(only) => When.exactly(try Time.of(only.seconds()))
    :ambiguous(first, last) => When {
      first: try Time.of(first.seconds()),
      last: try Time.of(last.seconds()),
    }
    :skipped(_, _) => none
  }
}
