// The tariff: what a kilometer and a minute cost, by place and by hour.
import json { Json }
import printf
import time { TimeOfDay }
import tzdata
import zone

pub type Money = Decimal(2)

// The upper limit keeps the longest possible ride's fare within an Int.
pub type Price = Money where 0 <= it <= 1_000_000

pub type Name = Text where is_printable_name(it), "can't be blank or hold a control character"

pub data Rates { per_km: Price, per_minute: Price }

pub data Area { name: Name, day: Rates, evening: Rates }

// In local time. It includes `from` and not `until`, and may run past midnight.
pub data Hours { from: TimeOfDay, until: TimeOfDay }
  where from != until, "can't begin and end at the same time"

pub fn Hours.in_words(self) -> Text { "from {clock_face(@from)} until {clock_face(@until)}" }

fn clock_face(at: TimeOfDay) -> Text {
  if at.second == 0 and at.ms == 0 {
    "{at.hour.zero_pad(2)}:{at.minute.zero_pad(2)}"
  } else {
    "{at}"
  }
}

data TariffFile {
  name: Name,
  currency: Name,
  time_zone: Text,
  base_fare: Price,
  evening: Hours,
  elsewhere: Area,
}

TariffFile is Json

pub data Tariff {
  name: Name,
  currency: Name,
  clock: zone.Zone,
  base_fare: Price,
  evening: Hours,
  elsewhere: Area,
}

pub data Invalid { message: LogLine }

fn is_printable_name(text: Str) -> Bool {
  not text.is_blank() and printf.replace_control_chars(text) == text
}

// An unknown field is refused, since a misspelled one would silently change the price.
pub fn parse(source: [u8]) -> Tariff {
  file = json.decode_strict<TariffFile>(source) catch e { fail Invalid { message: "{e}" } }
  clock = tzdata.load(file.time_zone)
    else fail Invalid { message: "there's no time zone named {file.time_zone}" }

  Tariff {
    name: file.name,
    currency: file.currency,
    clock,
    base_fare: file.base_fare,
    evening: file.evening,
    elsewhere: file.elsewhere,
  }
}
