// The numbers that tell driving from waiting, and signal from noise. They change the price, so
// they're part of the tariff.
import ./geo { Millimeters }
import ./reports { Report }

pub type Speed = Int where 1 <= it <= 500
pub type Seconds = Int where 1 <= it <= 3600
pub type Meters = Int where 1 <= it <= 1000

pub data Thresholds {
  // Anything faster is a jump.
  top_speed_kmh: Speed = 200,
  // Reports that are further apart than this have a gap between them.
  gap_after_seconds: Seconds = 15,
  // A parked car's signal may wander this far.
  wander_meters: Meters = 50,
  // A car that gets no further than its signal could wander in this long is waiting.
  waiting_after_seconds: Seconds = 15,
}

pub fn Thresholds.is_wander(self, distance: Millimeters) -> Bool {
  distance < @wander_meters * 1000
}

pub fn Thresholds.are_near(self, a: Report, b: Report) -> Bool {
  @is_wander(geo.distance(a.place, b.place))
}

// Whether a signal that was `distance` from a place, and is now `remaining` from it, is back there
// or has come nearer than wander could explain.
pub fn Thresholds.has_come_back(self, distance: Millimeters, remaining: Millimeters) -> Bool {
  @is_wander(remaining) or (remaining < distance and not @is_wander(distance - remaining))
}

pub fn Thresholds.is_gap(self, from: Report, to: Report) -> Bool {
  to.time - from.time > @gap_after_seconds * 1000
}

// Whether there's been time to tell that the car is too slow to be traveling.
pub fn Thresholds.is_waiting(self, from: Report, to: Report) -> Bool {
  elapsed = to.time - from.time
  elapsed >= @waiting_after_seconds * 1000
    and geo.distance(from.place, to.place) * @waiting_after_seconds < @wander_meters * elapsed
}

// A millimeter a millisecond is 3.6 km/h.
pub fn Thresholds.is_drivable(self, distance: Millimeters, from: Report, to: Report) -> Bool {
  distance * 36 <= @top_speed_kmh * 10 * (to.time - from.time)
}

// Whether both reports could be true. Wander is allowed for, however quickly reports come.
pub fn Thresholds.can_follow(self, from: Report, to: Report) -> Bool {
  distance = geo.distance(from.place, to.place)
  from.time < to.time and (@is_wander(distance) or @is_drivable(distance, from, to))
}

pub fn Thresholds.is_too_fast(self, from: Report, to: Report) -> Bool {
  from.time < to.time and not @can_follow(from, to)
}
