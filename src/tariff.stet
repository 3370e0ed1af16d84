// The tariff: what a kilometer and a minute cost, by place and by hour.
import printf
import time { TimeOfDay }
import zone
import ./geo { Border, Course, Point }
import ./reports { Instant }
import ./thresholds { Thresholds }

const ms_per_day = 86_400_000

pub type Money = Decimal(2)

// The upper limit keeps the longest possible ride's fare within an Int.
pub type Price = Money where 0 <= it <= 1_000_000

// What a total is rounded to a multiple of.
pub type Step = Price where it > 0, "can't be zero"

pub type Name = Text where is_printable_name(it), "can't be blank or hold a control character"

fn is_printable_name(text: Str) -> Bool {
  not text.is_blank() and printf.replace_control_chars(text) == text
}

pub data Rates { per_km: Price, per_minute: Price }

pub data Area { name: Name, day: Rates, evening: Rates }

pub data Zone { area: Area, border: Border }

pub type Period = day | evening

// The prices that apply at one place and time.
pub data Band { zone: Name, period: Period, rates: Rates }

pub fn Area.band(self, period: Period) -> Band {
  Band { zone: @name, period, rates: if period is :day { @day } else { @evening } }
}

// In local time. It includes `from` and not `until`, and may run past midnight.
pub data Hours { from: TimeOfDay, until: TimeOfDay }
  where from != until, "can't begin and end at the same time"

pub fn Hours.in_words(self) -> Text { "from {clock_face(@from)} until {clock_face(@until)}" }

fn clock_face(at: TimeOfDay) -> Text {
  if at.second == 0 and at.ms == 0 {
    "{at.hour.zero_pad(2)}:{at.minute.zero_pad(2)}"
  } else {
    "{at}"
  }
}

// The most that a ride from one area to another costs, apart from its stops and extras.
pub data Cap { from: Name, to: Name, price: Price }

pub type Most = Int where 1 <= it <= 99

pub data Extra { name: Name, price: Price, most: Most, taxed: Bool = true }

// Each has one of the keys 1 to 9.
pub type Extras = List<Extra> where it.size <= 9, "can't be more than nine"

pub type Percent = Decimal(2) where 0 <= it <= 100

pub data Tax { name: Name, percent: Percent }

pub fn Tax.in_words(self) -> Text { "{@name} at {@percent.text().without_trailing_zeros()}%" }

// To the nearest cent, with halves rounded up.
pub fn Tax.included_in(self, gross: Money) -> Money {
  spec whole = 10_000 + @percent.units
  claim if gross >= 0 {
    (2 * result.units - 1) * whole
      <= 2 * gross.units * @percent.units
      < (2 * result.units + 1) * whole
  }

  gross.mul_div(@percent.units, 10_000 + @percent.units, :half_up)
    else panic("a tax is at most half of what includes it")
}

pub data Tariff {
  name: Name,
  currency: Name,
  clock: zone.Zone,
  base_fare: Price,
  evening: Hours,
  zones: List<Zone>,
  elsewhere: Area,
  signal: Thresholds,
  caps: List<Cap>,
  minimum_fare: Price?,
  extras: Extras,
  tax: Tax?,
  round_to: Step?,
}
  where every cap in caps { cap.price >= (minimum_fare else 0) }
    and if round_to is some(step) {
      (minimum_fare?.units else 0) % step.units == 0
        and every extra in extras { extra.price.units % step.units == 0 }
    }

// Where zones overlap, the first one listed applies.
pub fn Tariff.area_at(self, place: Point) -> read Area {
  claim result == match @zones.find_where(listed => geo.is_inside(place, listed.border)) {
    some(index) => @zones[index].area
    none => @elsewhere
  }

  for listed in @zones {
    if geo.is_inside(place, listed.border) { return listed.area }
  }

  @elsewhere
}

pub fn Tariff.cap_between(self, start: Point, end: Point) -> Cap? {
  spec route = (@area_at(start).name, @area_at(end).name)
  claim match result {
    some(found) => @caps.has(found) and (found.from, found.to) == route
    none => every cap in @caps { (cap.from, cap.to) != route }
  }

  (from, to) = (@area_at(start).name, @area_at(end).name)
  @caps.first_where(cap => cap.from == from and cap.to == to)
}

pub fn Tariff.border_crossings(self, course: Course) -> List<Int> {
  @zones.flat_map(listed => course.crossings(listed.border))
}

fn Tariff.ms_since_midnight(self, at: Instant) -> Int {
  (at + @clock.offset_at(Moment.from_ms(at)).seconds * 1000).floor_mod(ms_per_day)
}

spec fn Tariff.ms_past(self, hour: TimeOfDay, at: Instant) -> Int {
  local = at + @clock.offset_at(Moment.from_ms(at)).seconds * 1000
  (local - hour.ms_since_midnight()).floor_mod(ms_per_day)
}

pub fn Tariff.period_at(self, at: Instant) -> Period {
  // It's evening if the local clock has passed `from` more recently than `until`.
  claim (result is :evening) == (@ms_past(@evening.from, at) < @ms_past(@evening.until, at))

  now = @ms_since_midnight(at)
  from = @evening.from.ms_since_midnight()
  until = @evening.until.ms_since_midnight()
  is_evening = if from < until { from <= now < until } else { now >= from or now < until }
  if is_evening { :evening } else { :day }
}

pub spec fn Tariff.is_all_in(self, period: Period, start: Instant, end: Instant) -> Bool {
  every at in start..end { @period_at(at) == period }
}

// Returns the first instant between `start` and `end` at which the period changes.
pub fn Tariff.next_period_change(self, start: Instant, end: Instant) -> Instant? {
  claim @is_all_in(@period_at(start), start, result else end)
  claim if result is some(change) {
    start < change < end and @period_at(change) != @period_at(start)
  }

  period = @period_at(start)
  edge = (if period is :day { @evening.from } else { @evening.until }).ms_since_midnight()
  var at = start
  loop {
    invariant start <= at and @period_at(at) == period and @is_all_in(period, start, at)

    // A change of the clocks can jump over the edge, or put it off.
    var next = at + (edge - @ms_since_midnight(at)).floor_mod(ms_per_day)
    if @clock.next_change(Moment.from_ms(at)) is some(change) { next = min(next, change.ms()) }
    prove every later in at..min(next, end) { @period_at(later) == period } by {
      period_lasts_to_its_edge(self, at, later, edge)
    }

    if next >= end { return none }
    at = next
    if @period_at(at) != period { return at }
  }
}

// While the clocks aren't changed, a period lasts until the time of day reaches its `edge`.
proof fn period_lasts_to_its_edge(prices: Tariff, at: Instant, later: Instant, edge: Int) {
  spec hour = if prices.period_at(at) is :day { prices.evening.from } else { prices.evening.until }

  require edge == hour.ms_since_midnight()
  require at <= later < at + (edge - prices.ms_since_midnight(at)).floor_mod(ms_per_day)
  require prices.clock.offset_at(Moment.from_ms(later))
    == prices.clock.offset_at(Moment.from_ms(at))

  claim prices.period_at(later) == prices.period_at(at)
}
