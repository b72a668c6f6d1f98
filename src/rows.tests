import ./samples { detergent }

fn row(line: [u8]) -> (Time, Reading) {
  parsed = Columns.of_header("time,temperature,flow,conductivity").parse(line)
  (parsed.at, parsed.reading)
}

test "columns are found by name, and others are ignored" {
  columns = Columns.of_header("\u{feff}Flow, note ,\"conductivity\",TIME,temperature")
  expect columns.parse(`100,"a, b", 12.0 ,7,70`) == Row { at: 7, written: "7", reading: detergent }
}

test "a header needs each column once" {
  header = each("time,temperature,flow", "time,temperature,flow,conductivity,flow", "0,70,100,12")
  expect Columns.of_header(header) fails :bad_header
}

test "a time is seconds or a timestamp" {
  at = each("1799388000", "1799388000.999", "2027-01-08T06:00:00Z", "2027-01-08T07:00:00.9+01:00")
  expect row("{at},70,100,12") == (1_799_388_000, detergent)
}

test "other times are refused" {
  at = each(
    "",
    "-1",
    "1.x",
    "noon",
    "1799388000000",
    "99999999999999999999",
    "1960-01-01T00:00:00Z",
  )
  expect row("{at},70,100,12") fails :bad_time
}

test "what isn't a number is a missing value" {
  cell = each("", " ", "ERR", "NaN", "inf", "1e999", "100x")
  expect row("1,70,{cell},12") == (1, Reading { ..detergent, flow: none })
}

test "a damaged line is refused" {
  expect row(each("1,70,100", "1,70,100,1,2")) fails :wrong_cell_count
  expect row(`1,70,"100,12`) fails :not_csv
}

test "no line causes a panic" (line: List<u8>) {
  _ = row(line) catch _ { return }
}
