// Routes in any direction, through zones of any shape, as the evening begins or ends. Each row of
// the printed receipt has to agree with a plain model, which shares no geometry with the meter.
import math { tau }
import ./schedule { Period }
import ./tariff { Tariff }
import ./testing/logger { instant, stamp_of }
import ./testing/receipts { check_arithmetic, fare_rows, rate_of, units_of }
import ./testing/rides { receipt_of, started }
import ./testing/tariffs { tariff_of }

// Maps are drawn in cells, which are 89 m high and at least 54 m wide.
const cell_degrees = 0.0008
const cell_millimeters = 88_955.94

// At `edge`, it's 20:00 or 06:00 there, and the period becomes `after`. Taveuni's map reaches the
// 180th meridian.
table City | latitude: F64 | longitude: F64 | clock: Str       | edge: Str              | after: Period {
  at_sea   | 0.0           | 0.0            | "UTC"            | "2027-01-07T20:00:00Z" | :evening
  berlin   | 52.5          | 13.4           | "Europe/Berlin"  | "2027-03-28T04:00:00Z" | :day
  lima     | -12.0         | -77.0          | "America/Lima"   | "2027-01-08T01:00:00Z" | :evening
  patan    | 27.7          | 85.3           | "Asia/Kathmandu" | "2027-01-07T00:15:00Z" | :day
  taveuni  | -16.8         | 179.996        | "Pacific/Fiji"   | "2027-07-07T08:00:00Z" | :evening
}

// A border's corners are east and north of the city's middle. Its edges may cross.
type Cells = Int where -5 <= it <= 5
type Corners = List<(Cells, Cells)> where 3 <= it.size <= 6
type Borders = List<Corners> where 1 <= it.size <= 3

type Stride = Int where -2 <= it <= 2
type Rests = Int where 0 <= it <= 8
type Seconds = Int where 0 <= it <= 200

// The car stands for `rests` reports, which come every 5 s, and then drives off.
data Move { rests: Rests, east: Stride, north: Stride, has_tunnel: Bool }
  where east != 0 or north != 0

// No two prices are the same, and neither the first zone nor the day is always the cheapest. The
// zone after the last border is `elsewhere`.
fn cents_per_km(zone: Int, period: Period) -> Int {
  if period is :day { [210, 130, 340, 170][zone] } else { [260, 190, 110, 230][zone] }
}

fn cents_per_minute(zone: Int, period: Period) -> Int { cents_per_km(zone, period) / 5 }

fn area_fields(zone: Int) -> Text {
  rates = Period.all.map(period => {
    per_km = "\"per_km\": {cents_per_km(zone, period)}e-2"
    "\"{period.name}\": \{{per_km}, \"per_minute\": {cents_per_minute(zone, period)}e-2}"
  })

  "\"name\": \"Zone{zone}\", {rates.join(", ")}"
}

fn City.degrees(self, east: F64, north: F64) -> Text {
  longitude = @longitude + east * cell_degrees
  wrapped = if longitude > 180.000_000_01 { longitude - 360.0 } else { longitude }
  "{(@latitude + north * cell_degrees).to_fixed(7)},{wrapped.to_fixed(7)}"
}

fn tariff_for(city: City, borders: Borders) -> Tariff {
  zones = List.filled_by(borders.size, zone => {
    corners = borders[zone].map(((east, north)) => "[{city.degrees(F64(east), F64(north))}]")
    "\{{area_fields(zone)}, \"border\": [{corners.join(", ")}]}"
  })

  source = """
    \{
      "name": "Test Cabs", "currency": "EUR", "time_zone": "{city.clock}", "base_fare": 3.00,
      "evening": \{ "from": "20:00", "until": "06:00" },
      "zones": [{zones.join(", ")}],
      "elsewhere": \{{area_fields(borders.size)}}
    }
    """
  tariff_of(source)
}

data Spot { east: F64, north: F64 }

// The sine and cosine of the angle that an edge takes up as seen from here, to the same scale.
fn Spot.view_of(self, border: Corners, edge: Int) -> (F64, F64) {
  (a, b) = (border[edge], border[(edge + 1) % border.size])
  (a_east, a_north) = (F64(a.0) - @east, F64(a.1) - @north)
  (b_east, b_north) = (F64(b.0) - @east, F64(b.1) - @north)
  (a_east * b_north - a_north * b_east, a_east * b_east + a_north * b_north)
}

// The first zone whose border winds around this spot an odd number of times.
fn Spot.zone(self, borders: Borders) -> Int {
  for zone, border in borders {
    angle = List
      .filled_by(border.size, edge => @view_of(border, edge))
      .sum(((sine, cosine)) => sine.atan2(cosine))
    if (angle / tau).round().to_int() is some(turns) and turns % 2 != 0 { return zone }
  }

  borders.size
}

// A part of the route that's in one zone and one period. `quantity` is millimeters or milliseconds.
data Piece { charge: Text, zone: Int, period: Period, quantity: F64 }

fn Piece.cents(self) -> Int {
  if @charge == "Waiting" { cents_per_minute(@zone, @period) } else { cents_per_km(@zone, @period) }
}

// The car keeps off the grid, so it never stands on a border or drives along one. There, either
// zone would be right.
type Route {
  city: City,
  borders: Borders,
  // Counted from the evening's edge.
  second: Int,
  spot: Spot = Spot { east: 0.137, north: 0.291 },
  lines: List<Text> = [],
  pieces: List<Piece> = [],
  tunnels: List<List<Piece>> = [],
}

fn Route.period_at(self, second: F64) -> Period {
  if (second >= 0.0) == (@city.after is :day) { :day } else { :evening }
}

fn Route.report_after(edit self, seconds: Int, east: Int = 0, north: Int = 0) {
  @second += seconds
  @spot = Spot { east: @spot.east + F64(east), north: @spot.north + F64(north) }
  stamp = stamp_of(instant(@city.edge) + @second * 1000)
  @lines.push("{stamp},{@city.degrees(@spot.east, @spot.north)}")
}

// The way here from `from`, at a steady speed between two seconds.
fn Route.pieces_from(self, from: Spot, start: Int, end: Int, charge: Str) -> List<Piece> {
  var shares: List<F64> = [0.0, 1.0, F64(-start) / F64(end - start)]
  for border in @borders {
    for edge in 0..border.size {
      (before, after) = (from.view_of(border, edge).0, @spot.view_of(border, edge).0)
      if before * after < 0.0 { shares.push(before / (before - after)) }
    }
  }

  cuts = shares.filter(share => 0.0 <= share <= 1.0).sorted_by(share => share)
  (east, north) = (@spot.east - from.east, @spot.north - from.north)
  narrowing = (@city.latitude + (from.north + north / 2.0) * cell_degrees).to_radians().cos()
  length = ((east * narrowing).powi(2) + north.powi(2)).sqrt() * cell_millimeters
  whole = if charge == "Waiting" { F64(end - start) * 1000.0 } else { length }

  var pieces = List<Piece>()
  for index in 1..cuts.size {
    share = cuts[index] - cuts[index - 1]
    if share < 1e-9 { continue }
    middle = cuts[index] - share / 2.0
    spot = Spot { east: from.east + east * middle, north: from.north + north * middle }
    period = @period_at(F64(start) + F64(end - start) * middle)
    pieces.push(Piece { charge, zone: spot.zone(@borders), period, quantity: whole * share })
  }

  pieces
}

// Returns the second up to which this is waiting. Its last 10 s are too short to tell.
fn Route.stand(edit self, reports: Int) -> Int {
  arrival = @second
  for _ in 0..reports { @report_after(5) }
  settled = max(arrival, @second - 10)
  if settled > arrival {
    @pieces.append(@pieces_from(@spot, arrival, settled, "Waiting"))
  }

  settled
}

fn Route.hop(edit self, move: Move, since: Int) {
  from = @spot
  @report_after(5, move.east, move.north)
  @pieces.append(@pieces_from(from, since, @second, "Travel"))
}

// The car goes straight on for two reports after the tunnel, so that its far end is trusted.
fn Route.pass_tunnel(edit self, move: Move) {
  from = @spot
  @report_after(30, move.east * 3, move.north * 3)
  @tunnels.push(@pieces_from(from, @second - 30, @second, "Estimated"))
  for _ in 0..2 { @hop(move, @second) }
}

fn Route.follow(edit self, moves: [Move]) {
  @report_after(0)
  for index, move in moves {
    // The car halts before it turns back, or the report at the turn would pass for a stray.
    turns_back = moves.get(index - 1) is some(last)
      and (last.east * move.east < 0 or last.north * move.north < 0)
    arrival = @second
    settled = @stand(max(move.rests, Int(turns_back)))

    // A single report between standing and a tunnel could be a stray, so the way to it is free.
    if move.has_tunnel and (index == 0 or settled > arrival) {
      @report_after(5, move.east, move.north)
    } else {
      @hop(move, settled)
    }

    if move.has_tunnel { @pass_tunnel(move) }
  }

  _ = @stand(4)
}

fn shows(row: [Text], piece: Piece) -> Bool {
  row[0] == piece.charge and row.has("Zone{piece.zone}") and row.has(piece.period.name)
}

// A border is found to a millisecond, in which this car covers up to 51 mm. A piece has two ends.
const blur_millimeters = 102

fn check_measured(rows: [List<Text>], pieces: [Piece]) {
  for row in rows {
    expect units_of(row) == 0 or pieces.any(piece => shows(row, piece))
  }

  for piece in pieces {
    own_rows = rows.filter(row => shows(row, piece))
    expect own_rows.size <= 1 and own_rows.all(row => rate_of(row) == piece.cents())

    // A row is rounded down to a meter. All of the waits are whole seconds.
    alike = pieces.filter(other => Piece { ..other, quantity: piece.quantity } == piece)
    (rounding, blur) = if piece.charge == "Waiting" { (0, 1) } else { (1000, blur_millimeters) }
    excess = F64(own_rows.sum(row => units_of(row)) * 1000) - alike.sum(other => other.quantity)
    expect F64(-rounding - blur * alike.size) <= excess <= F64(blur * alike.size)
  }
}

fn check_estimate(row: [Text], passed: [Piece]) {
  expect -1001.0 <= F64(units_of(row) * 1000) - passed.sum(piece => piece.quantity) <= 1.0

  choices = passed.flat_map(place => passed.map(hour => Piece { ..place, period: hour.period }))
  expect choices.any(piece => shows(row, piece) and rate_of(row) == piece.cents())
  for piece in choices {
    if piece.quantity > F64(blur_millimeters) { expect rate_of(row) <= piece.cents() }
  }
}

fn check_route(city: City, borders: Borders, moves: [Move], before_edge: Seconds) {
  var route = Route { city, borders, second: -before_edge }
  route.follow(moves)
  var running = started(tariff_for(city, borders))
  for line in route.lines { running.read_line(line) }
  lines = receipt_of(running)
  check_arithmetic(lines)
  check_measured(fare_rows(lines).filter(row => row[0] != "Estimated"), route.pieces)

  estimates = fare_rows(lines).filter(row => row[0] == "Estimated")
  expect estimates.size == route.tunnels.size
  for index, row in estimates { check_estimate(row, route.tunnels[index]) }
}

test "each part of a route is charged at the rate of its own zone and hour" (
  city: City,
  borders: Borders,
  moves: List<Move>,
  before_edge: Seconds,
) {
  check_route(city, borders, moves.first_items(12), before_edge)
}

test "a tunnel may cross a centimeter of a cheaper zone, and then the 180th meridian" {
  borders: Borders = [
    [(0, 0), (0, 0), (0, 0)],
    [(0, 0), (-3, 5), (5, 1)],
    [(3, -3), (2, 4), (0, 0)],
  ]
  check_route(:taveuni, borders, [Move { rests: 0, east: 2, north: 2, has_tunnel: true }], 0)
}
