// The format of a tariff's file, and the mistakes that it's refused for.
import json { Json }
import tzdata
import ./geo { Point }
import ./schedule { Hours, Schedule }
import ./tariff { Area, Cap, Extra, Extras, Name, Price, Rates, Step, Tariff, Tax, Zone }
import ./thresholds { Thresholds }

// A corner is [latitude, longitude].
data ZoneInFile { name: Name, day: Rates, evening: Rates, border: List<(F64, F64)> }

data TariffFile {
  name: Name,
  currency: Name,
  time_zone: Text,
  base_fare: Price,
  evening: Hours,
  zones: List<ZoneInFile> = [],
  elsewhere: Area,
  signal: Thresholds = Thresholds {},
  caps: List<Cap> = [],
  minimum_fare: Price? = none,
  extras: Extras = [],
  tax: Tax? = none,
  round_to: Step? = none,
}

TariffFile is Json

pub data Invalid { message: LogLine }

// An unknown field is refused, since a misspelled one would silently change the price.
pub fn parse(source: [u8]) -> Tariff {
  file = json.decode_strict<TariffFile>(source) catch e { fail Invalid { message: "{e}" } }
  clock = tzdata.load(file.time_zone)
    else fail Invalid { message: "there's no time zone named {file.time_zone}" }

  // A receipt tells zones apart by their names.
  var names = Set.of([file.elsewhere.name])
  for listed in file.zones {
    if names.has(listed.name) {
      fail Invalid { message: "two zones are named {listed.name}" }
    }

    names.add(listed.name)
  }

  check_caps(file, names)
  check_extras(file.extras)
  if file.round_to is some(step) { check_multiples(file, step) }
  Tariff {
    name: file.name,
    currency: file.currency,
    base_fare: file.base_fare,
    schedule: Schedule { clock, evening: file.evening },
    zones: file.zones.map(listed => read_zone(listed)),
    elsewhere: file.elsewhere,
    signal: file.signal,
    caps: file.caps,
    minimum_fare: file.minimum_fare,
    extras: file.extras,
    tax: file.tax,
    round_to: file.round_to,
  }
}

fn check_caps(file: TariffFile, zone_names: Set<Name>) {
  var routes = Set<(Name, Name)>()
  for cap in file.caps {
    for name in [cap.from, cap.to] {
      if not zone_names.has(name) {
        fail Invalid { message: "a cap names an unknown zone, {name}" }
      }
    }

    route: LogLine = "from {cap.from} to {cap.to}"
    if not routes.add((cap.from, cap.to)) { fail Invalid { message: "two caps are {route}" } }
    if cap.price < file.base_fare {
      fail Invalid { message: "the cap {route} is under the base fare" }
    }

    if file.minimum_fare is some(minimum) and cap.price < minimum {
      fail Invalid { message: "the cap {route} is under the minimum fare" }
    }
  }
}

fn check_extras(extras: [Extra]) {
  var names = Set<Name>()
  for extra in extras {
    if not names.add(extra.name) {
      fail Invalid { message: "two extras are named {extra.name}" }
    }
  }
}

// Rounding would otherwise change the prices that a passenger is promised exactly.
fn check_multiples(file: TariffFile, step: Step) {
  if file.minimum_fare is some(minimum) { check_multiple(minimum, step, "the minimum fare") }
  for cap in file.caps {
    check_multiple(cap.price, step, "the cap from {cap.from} to {cap.to}")
  }

  for extra in file.extras {
    check_multiple(extra.price, step, "the price of {extra.name}")
  }
}

fn check_multiple(price: Price, step: Step, what: LogLine) {
  if price.units % step.units != 0 {
    fail Invalid { message: "{what}, {price}, isn't a multiple of round_to, {step}" }
  }
}

fn read_zone(listed: ZoneInFile) -> Zone {
  corners = listed.border.map(((latitude, longitude)) => {
    Point.from_degrees(latitude, longitude)
      else fail Invalid { message: "a corner of {listed.name} isn't on the globe" }
  })

  if corners.size < 3 {
    fail Invalid { message: "{listed.name} needs at least three corners" }
  }

  if geo.crosses_180th_meridian(corners) {
    fail Invalid { message: "{listed.name} crosses the 180th meridian, so make it two zones" }
  }

  Zone {
    area: Area { name: listed.name, day: listed.day, evening: listed.evening },
    border: corners,
  }
}
