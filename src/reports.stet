// The lines of a positions file, such as `2027-01-07T18:55:00Z,52.5200,13.4050`.
import time
import ./geo { Point }

// Milliseconds since 1970, in UTC. The meter's only clock is the times in the reports.
pub type Instant = Int where time.min_millis <= it <= time.max_millis

// `line` counts from 1.
pub data Report { line: Int, time: Instant, place: Point }

pub type Entry = report(Report) | remark | unreadable

// The lines of a file that's complete, so the last one needn't end in a line break.
pub fn lines_of(file: [u8]) -> List<[u8]> {
  if file.is_empty() { [] } else { (file.strip_suffix("\n") else file).split('\n').list() }
}

// Blank lines, comments and the header are remarks. Columns after the third are ignored.
pub fn parse_line(bytes: [u8], line: Int) -> Entry {
  text = (bytes.strip_prefix("\u{feff}") else bytes).trim()
  if text.is_empty() or text.starts_with("#") or text.starts_with("time,") { return :remark }
  :report(parse_report(text, line) else return :unreadable)
}

fn parse_report(text: [u8], line: Int) -> Report? {
  [stamp, latitude, longitude, ..] = text.split(',').list() else return none
  moment = try time.parse(stamp.trim())
  (north, east) = (try latitude.trim().to_float(), try longitude.trim().to_float())

  // Some loggers write 0,0 when they have no fix.
  if north == 0.0 and east == 0.0 { return none }
  place = try Point.from_degrees(north, east)
  Report { line, time: try Instant.of(moment.ms()), place }
}
