// The log's format: CSV with a header, and a reading on each line.
import csv
import time
import ./local_time { When, Zone }
import ./reading { Reading, Value, dead_value }
import ./timeline { Time }

pub table Problem  | message: Str {
  bad_header       | "the header must name time, temperature, flow and conductivity once each"
  not_csv          | "it isn't CSV"
  wrong_cell_count | "its cells don't match the header"
  bad_time         | "its time isn't seconds or RFC 3339"
  needs_zone       | "its time is local, so set time_zone in the recipe"
  not_in_zone      | "its time isn't one that the recipe's time_zone has"
  backward         | "its time goes backward"
  jumps_ahead      | "its time jumps ahead of the next row's"
}

const plain_bytes = ascii_set_where(byte => byte is ' '..='~' and byte != '"')

// Each line is read by itself, so that a stray quote can't swallow the lines after it.
fn cells_of(line: [u8]) -> List<Text> {
  // Most lines are plain, and cutting those at their commas is quicker.
  if not line.is_empty() and line.skip(0, plain_bytes) == line.size {
    return line.split(',').map(cell => cell.utf8_lossy())
  }

  var parsed = csv.rows(line.utf8_lossy(), ',') catch _ { fail Problem.not_csv }
  if parsed.size != 1 { fail Problem.not_csv }
  parsed.remove(0)
}

pub type Columns { count: Size, at: Size, temperature: Size, flow: Size, conductivity: Size }

fn column(names: [Text], wanted: Str) -> Size {
  position = names.find_where(name => name == wanted) else fail Problem.bad_header
  if names.count(name => name == wanted) > 1 { fail Problem.bad_header }
  position
}

pub fn Columns.of_header(line: [u8]) -> Columns {
  names = cells_of(line).map(name => name.trim().lower_ascii())
  Columns {
    count: names.size,
    at: column(names, "time"),
    temperature: column(names, "temperature"),
    flow: column(names, "flow"),
    conductivity: column(names, "conductivity"),
  }
}

// Drops any fraction of a second.
fn parse_exact_time(text: Str) -> Time? {
  (whole, fraction) = text.cut('.')
  if whole.parse_digits(10) is some(seconds) and (fraction else "").bytes.all(c => c.is_digit()) {
    return Time.of(seconds)
  }

  moment = try time.parse(text)
  Time.of(moment.seconds())
}

fn parse_time(text: Str, zone: Zone?) -> When {
  if parse_exact_time(text) is some(at) { return When.exactly(at) }
  shown = local_time.parse(text) else fail Problem.bad_time
  clocks = zone else fail Problem.needs_zone
  clocks.when(shown) else fail Problem.not_in_zone
}

// A zone makes no difference to a time that isn't local, or to why it's refused.
pub proof fn only_local_times_need_a_zone(text: Str, zone: Zone) {
  require local_time.parse(text) is none
  claim if parse_time(text, none) returns plain {
    parse_time(text, zone) returns zoned and zoned == plain and plain.first == plain.last
  } else {
    parse_time(text, zone) fails :bad_time
  }
}

// Loggers write all sorts of things for a failed probe, so whatever isn't a number is missing.
fn parse_value(cell: Str) -> Value? { Value.of(try cell.trim().to_float()) }

fn parse_probe_value(cell: Str) -> Value? {
  value = try parse_value(cell)
  if value > dead_value { value } else { none }
}

// `written` is its time as the log has it.
pub data Row { when: When, written: Text, reading: Reading }

// A probe's value is its cell's number, unless there's none or it's what a dead probe writes.
spec fn is_probe_value(value: Value?, cell: Str) -> Bool {
  written = parse_value(cell)
  if (written else -999.0) <= -999.0 { value is none } else { identical(value, written) }
}

pub fn Columns.parse(self, line: [u8], zone: Zone?) -> Row {
  // Every row comes through here, so no rule can tell a probe's -999 from a blank.
  claim if succeeds and cells_of(line) returns cells {
    is_probe_value(result.reading.temperature, cells[@temperature])
      and is_probe_value(result.reading.conductivity, cells[@conductivity])
      and identical(result.reading.flow, parse_value(cells[@flow]))
  }

  cells = cells_of(line)
  if cells.size != @count { fail Problem.wrong_cell_count }
  written = cells[@at].trim()
  when = parse_time(written, zone)
  measured = Reading {
    temperature: parse_probe_value(cells[@temperature]),
    flow: parse_value(cells[@flow]),
    conductivity: parse_probe_value(cells[@conductivity]),
  }

  Row { when, written, reading: measured }
}
