// What follows for the passenger from the claims on a Ride, and the terms that those claims use.
part of ride

// A long enough time with no trusted report in it is never charged as waiting, a stop or travel.
pub proof fn silence_is_only_estimated(ride: Ride, start: Instant, end: Instant) {
  require end - start > ride.sieve.limits.gap_after_seconds * 1000
  require every report in ride.sieve.given { report.time <= start or end <= report.time }
  claim every stretch in ride.bill.stretches {
    if start < stretch.end and stretch.start < end { stretch.item.charge is :estimate(_, _) }
  }

  kept = ride.sieve.kept
  prove every report in kept { report.time <= start or end <= report.time }
  if kept.find_where(report => report.time > start) is some(later) and later > 0 {
    prove ends_gap(ride.sieve, later)
  }
}

// Nobody pays for distance while all of the ride's reports are within wander of each other.
pub proof fn wander_is_free(ride: Ride) {
  require every a in ride.sieve.given {
    every b in ride.sieve.given {
      geo.distance(a.place, b.place) < ride.sieve.limits.wander_meters * 1000
    }
  }

  claim billed_as(:travel, ride.bill.stretches) == 0 and billed_as(:gap, ride.bill.stretches) == 0

  if ride.motion is some(moving) {
    prove every report in moving.track { ride.sieve.given.has(report) }
    prove every leg in moving.legs { leg.distance == 0 }
  }
}

spec fn ends_gap(sieve: Sieve, later: Int) -> Bool {
  1 <= later < sieve.kept.size
    and sieve.kept[later].time - sieve.kept[later - 1].time > sieve.limits.gap_after_seconds * 1000
}

// All that's charged lies between two of the reports that the ride was given.
pub spec fn Ride.is_between_reports(self) -> Bool {
  @bill.stretches.is_empty()
    or ((@first, @latest()) is (some(first), some(last))
      and @sieve.given.has(first)
      and @sieve.given.has(last)
      and @bill.lies_within(first.time, last.time))
}

// Whether the bill has all that the earlier one had, and adds only what wasn't yet settled.
spec fn Ride.goes_on_from(self, earlier: Ride) -> Bool {
  @start_line == earlier.start_line
    and @sieve.limits == earlier.sieve.limits
    and @settled_until() >= earlier.settled_until()
    and @bill.extends(earlier.bill, earlier.settled_until())
}

spec fn Ride.settled_until(self) -> Int { @motion?.anchor().time else time.min_millis }

// Whether charging for the leg overcharged no earlier gap, nor the gap that the leg is.
spec fn keeps_gaps_fair(before: Bill, after: Bill, leg: Leg) -> Bool {
  every from: Report {
    every to: Report {
      if before.at_most_estimates(from, to)
          and (to.time <= leg.from.time or is_straight_gap(leg, from, to)) {
        after.at_most_estimates(from, to)
      }
    }
  }
}

spec fn is_straight_gap(leg: Leg, from: Report, to: Report) -> Bool {
  leg.kind is :gap
    and leg.from == from
    and leg.to == to
    and leg.distance <= geo.distance(from.place, to.place)
}
