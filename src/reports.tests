test "a report is read, however its line is dressed" {
  line = each(
    "1970-01-01T00:00:01.5Z,52.52,-13.405",
    "1970-01-01T01:00:01.500+01:00 , 52.52 , -13.405\r",
    "\u{feff}1970-01-01T00:00:01.5Z,52.52,-13.405,8 satellites",
  )
  place = Point { latitude: 525_200_000, longitude: -134_050_000 }
  expect parse_line(line, 7) == :report(Report { line: 7, time: 1500, place })
}

test "blank lines, comments and the header aren't errors" {
  expect parse_line(each("", " \r", "# tunnel", "time,latitude,longitude"), 1) == :remark
}

test "a damaged line is unreadable" {
  line = each(
    "2027-01-07T18:55:00Z,52.52",
    "2027-01-07T18:55:00,52.52,13.4",
    "2027-02-30T18:55:00Z,52.52,13.4",
    "2027-01-07T18:55:00Z,,",
    "2027-01-07T18:55:00Z,91,13.4",
    "2027-01-07T18:55:00Z,NaN,13.4",
    "2027-01-07T18:55:00Z,52.52,1e999",
    "2027-01-07T18:55:00Z,52.52,13.2027-01-07T18:55:01Z,52.52,13.4",
  )
  expect parse_line(line, 1) == :unreadable
}

test "a place is read unless both of its numbers are exactly zero" {
  place = each("0,13.4", "52.52,-0.0", "0.00000001,0", "0,-1e-30")
  expect parse_line("2027-01-07T18:55:00Z,{place}", 1) is :report(_)
}

test "no bytes make the reader panic" (bytes: List<u8>) { _ = parse_line(bytes, 1) }
