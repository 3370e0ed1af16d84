// When it's day and when it's evening, by a tariff's own clock.
import time { TimeOfDay }
import zone
import ./reports { Instant }

const ms_per_day = 86_400_000

pub type Period = day | evening

// In local time. It includes `from` and not `until`, and may run past midnight.
pub data Hours { from: TimeOfDay, until: TimeOfDay }
  where from != until, "can't begin and end at the same time"

pub fn Hours.in_words(self) -> Text { "from {clock_face(@from)} until {clock_face(@until)}" }

fn clock_face(at: TimeOfDay) -> Text {
  if at.second == 0 and at.ms == 0 {
    "{at.hour.zero_pad(2)}:{at.minute.zero_pad(2)}"
  } else {
    "{at}"
  }
}

pub data Schedule { clock: zone.Zone, evening: Hours }

fn Schedule.ms_since_midnight(self, at: Instant) -> Int {
  (at + @clock.offset_at(Moment.from_ms(at)).seconds * 1000).floor_mod(ms_per_day)
}

spec fn Schedule.ms_past(self, hour: TimeOfDay, at: Instant) -> Int {
  local = at + @clock.offset_at(Moment.from_ms(at)).seconds * 1000
  (local - hour.ms_since_midnight()).floor_mod(ms_per_day)
}

pub fn Schedule.period_at(self, at: Instant) -> Period {
  // It's evening if the local clock has passed `from` more recently than `until`.
  claim (result is :evening) == (@ms_past(@evening.from, at) < @ms_past(@evening.until, at))

  now = @ms_since_midnight(at)
  from = @evening.from.ms_since_midnight()
  until = @evening.until.ms_since_midnight()
  is_evening = if from < until { from <= now < until } else { now >= from or now < until }
  if is_evening { :evening } else { :day }
}

pub spec fn Schedule.is_all_in(self, period: Period, start: Instant, end: Instant) -> Bool {
  every at in start..end { @period_at(at) == period }
}

// Returns the first instant between `start` and `end` at which the period changes.
pub fn Schedule.next_period_change(self, start: Instant, end: Instant) -> Instant? {
  claim @is_all_in(@period_at(start), start, result else end)
  claim if result is some(change) {
    start < change < end and @period_at(change) != @period_at(start)
  }

  period = @period_at(start)
  edge = (if period is :day { @evening.from } else { @evening.until }).ms_since_midnight()
  var at = start
  loop {
    invariant start <= at and @period_at(at) == period and @is_all_in(period, start, at)

    // A change of the clocks can jump over the edge, or put it off.
    var next = at + (edge - @ms_since_midnight(at)).floor_mod(ms_per_day)
    if @clock.next_change(Moment.from_ms(at)) is some(change) { next = min(next, change.ms()) }
    prove every later in at..min(next, end) { @period_at(later) == period } by {
      period_lasts_to_its_edge(self, at, later, edge)
    }

    if next >= end { return none }
    at = next
    if @period_at(at) != period { return at }
  }
}

// While the clocks aren't changed, a period lasts until the time of day reaches its `edge`.
proof fn period_lasts_to_its_edge(schedule: Schedule, at: Instant, later: Instant, edge: Int) {
  spec hour = if schedule.period_at(at) is :day {
    schedule.evening.from
  } else {
    schedule.evening.until
  }

  require edge == hour.ms_since_midnight()
  require at <= later < at + (edge - schedule.ms_since_midnight(at)).floor_mod(ms_per_day)
  require schedule.clock.offset_at(Moment.from_ms(later))
    == schedule.clock.offset_at(Moment.from_ms(at))

  claim schedule.period_at(later) == schedule.period_at(at)
}
