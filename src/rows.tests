import ./samples { detergent }

fn row(line: [u8], zone: Zone? = none) -> (Time, Reading) {
  parsed = Columns.of_header("time,temperature,flow,conductivity").parse(line, zone)
  if parsed.when.first != parsed.when.last { panic("the clocks showed it twice") }
  (parsed.when.first, parsed.reading)
}

test "columns are found by name, and others are ignored" {
  columns = Columns.of_header("\u{feff}Flow, note ,\"conductivity\",TIME,temperature")
  expect columns.parse(`100,"a, b", 12.0 ,7,70`, none)
    == Row { when: When.exactly(7), written: "7", reading: detergent }
}

test "a header needs each column once" {
  header = each("time,temperature,flow", "time,temperature,flow,conductivity,flow", "0,70,100,12")
  expect Columns.of_header(header) fails :bad_header
}

test "a time is seconds or a timestamp" {
  at = each("1799388000", "1799388000.999", "2027-01-08T06:00:00Z", "2027-01-08T07:00:00.9+01:00")
  expect row("{at},70,100,12") == (1_799_388_000, detergent)
}

test "a time that isn't seconds or a timestamp in range is refused" {
  at = each(
    "",
    "-1",
    "1.x",
    "noon",
    "1799388000000",
    "99999999999999999999",
    "1960-01-01T00:00:00Z",
  )
  expect row("{at},70,100,12") fails :bad_time
}

test "a local time is read in the recipe's zone, and needs one" {
  at = "2027-01-08{each(" ", "T")}00:00:00{each("", ".250", ".9999999999")}"
  expect row("{at},70,100,12", Zone.new("America/Chicago")) == (1_799_388_000, detergent)
  expect row("{at},70,100,12", Zone.new("UTC")) == (1_799_366_400, detergent)
  expect row("{at},70,100,12") fails :needs_zone
}

test "a malformed local time is refused, with a zone or without" {
  at = each(
    "2027-02-30 06:00:00",
    "08/01/2027 06:00:00",
    "2027-01-08 06:00",
    "2027-01-08 06:00.250",
    "2027-01-08 06:00:00.",
    "2027-01-08 24:00:00",
    "2027-01-08  6:00:00",
    "2027-01-08_06:00:00",
    "2027-01-08 06:00:00 PM",
    "2027-01-08",
  )
  expect row("{at},70,100,12", each(none, some(Zone.new("UTC")))) fails :bad_time
}

test "a time that the clocks skipped is refused, and so is one before 1970 or after 9999" {
  at = each("2027-03-14 02:30:00", "1969-12-31 17:59:59", "9999-12-31 23:59:59")
  expect row("{at},70,100,12", Zone.new("America/Chicago")) fails :not_in_zone
}

test "what isn't a number is a missing value" {
  cell = each("", " ", "ERR", "NaN", "inf", "1e999", "100x")
  expect row("1,70,{cell},12") == (1, Reading { ..detergent, flow: none })
}

test "a probe's -999 or less is missing, but not the meter's, or any other negative value" {
  expect row("1,-999,-999,-1e9").1
    == Reading { temperature: none, flow: -999.0, conductivity: none }
  expect row("1,-998.9,-1,-1").1 == Reading { temperature: -998.9, flow: -1.0, conductivity: -1.0 }
}

test "a damaged line is refused" {
  expect row(each("1,70,100", "1,70,100,1,2")) fails :wrong_cell_count
  expect row(`1,70,"100,12`) fails :not_csv
}

test "a line has the cells that the CSV library finds, whether or not it's plain" (
  picks: List<u8>,
) {
  pieces = [",", ",", "1", "a.", " ", "\"", "\r", "\t", "°", "\u{feff}"]
  line = picks.first_items(8).map(pick => "{pieces[pick % pieces.size]}").join("")
  found = csv.rows(line, ',') catch _ { [] }
  if found.size == 1 {
    expect cells_of(line) == found[0]
  } else {
    expect cells_of(line) fails :not_csv
  }
}

test "no line causes a panic" (line: List<u8>) {
  _ = row(line) catch _ { return }
}
