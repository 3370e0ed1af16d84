// The tariff: each zone's rates, the prices that apply to a whole ride, and the tax.
import printf
import ./geo { Border, Course, Point }
import ./schedule { Period, Schedule }
import ./thresholds { Thresholds }

pub type Money = Decimal(2)

// The upper limit keeps the longest possible ride's fare within an Int.
pub type Price = Money where 0 <= it <= 1_000_000

// What a total is rounded to a multiple of.
pub type Step = Price where it > 0, "can't be zero"

pub type Name = Text where is_printable_name(it), "can't be blank or hold a control character"

fn is_printable_name(text: Str) -> Bool {
  not text.is_blank() and printf.replace_control_chars(text) == text
}

pub data Rates { per_km: Price, per_minute: Price }

pub data Area { name: Name, day: Rates, evening: Rates }

pub data Zone { area: Area, border: Border }

// The prices that apply at one place and time.
pub data Band { zone: Name, period: Period, rates: Rates }

pub fn Area.band(self, period: Period) -> Band {
  Band { zone: @name, period, rates: if period is :day { @day } else { @evening } }
}

// The most that a ride from one area to another costs, apart from its stops and extras.
pub data Cap { from: Name, to: Name, price: Price }

pub type Most = Int where 1 <= it <= 99

pub data Extra { name: Name, price: Price, most: Most, taxed: Bool = true }

// Each has one of the keys 1 to 9.
pub type Extras = List<Extra> where it.size <= 9, "can't be more than nine"

pub type Percent = Decimal(2) where 0 <= it <= 100

pub data Tax { name: Name, percent: Percent }

pub fn Tax.in_words(self) -> Text { "{@name} at {@percent.text().without_trailing_zeros()}%" }

// To the nearest cent, with halves rounded up.
pub fn Tax.included_in(self, gross: Money) -> Money {
  spec whole = 10_000 + @percent.units
  claim if gross >= 0 {
    (2 * result.units - 1) * whole
      <= 2 * gross.units * @percent.units
      < (2 * result.units + 1) * whole
  }

  gross.mul_div(@percent.units, 10_000 + @percent.units, :half_up)
    else panic("a tax is at most half of what includes it")
}

pub data Tariff {
  name: Name,
  currency: Name,
  base_fare: Price,
  schedule: Schedule,
  zones: List<Zone>,
  elsewhere: Area,
  signal: Thresholds,
  caps: List<Cap>,
  minimum_fare: Price?,
  extras: Extras,
  tax: Tax?,
  round_to: Step?,
}
  where every cap in caps { cap.price >= (minimum_fare else 0) }
    and if round_to is some(step) {
      (minimum_fare?.units else 0) % step.units == 0
        and every extra in extras { extra.price.units % step.units == 0 }
    }

// Where zones overlap, the first one listed applies.
pub fn Tariff.area_at(self, place: Point) -> read Area {
  claim result == match @zones.find_where(listed => geo.is_inside(place, listed.border)) {
    some(index) => @zones[index].area
    none => @elsewhere
  }

  for listed in @zones {
    if geo.is_inside(place, listed.border) { return listed.area }
  }

  @elsewhere
}

pub fn Tariff.cap_between(self, start: Point, end: Point) -> Cap? {
  spec route = (@area_at(start).name, @area_at(end).name)
  claim match result {
    some(found) => @caps.has(found) and (found.from, found.to) == route
    none => every cap in @caps { (cap.from, cap.to) != route }
  }

  (from, to) = (@area_at(start).name, @area_at(end).name)
  @caps.first_where(cap => cap.from == from and cap.to == to)
}

pub fn Tariff.border_crossings(self, course: Course) -> List<Int> {
  @zones.flat_map(listed => course.crossings(listed.border))
}
