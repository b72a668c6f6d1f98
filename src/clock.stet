// Writes a number of seconds as a stopwatch would.
pub fn text(seconds: Int) -> Text {
  (minutes, rest) = (seconds / 60, (seconds % 60).zero_pad(2))
  if minutes < 60 {
    "{minutes}:{rest}"
  } else {
    "{minutes / 60}:{(minutes % 60).zero_pad(2)}:{rest}"
  }
}

expect text(0) == "0:00" and text(3599) == "59:59" and text(3665) == "1:01:05"
