// A ride's requested stops.
//
// A stop ends by itself, so that a forgotten key doesn't blame the passenger for the next red
// light. That's when the car drives off from a wait, or has gone too far without one.
import ./geo { Point }
import ./motion { Leg }
import ./reports { Report }
import ./thresholds { Thresholds }

const longest_approach_mm = 500_000

// It covers the reports after `after_line`, up to and including `last_line`.
data Stop {
  after_line: Int,
  last_line: Int? = none,
  // How far the car has gone since the key, and the place that this is measured up to.
  approach_mm: Size = 0,
  reached: Point? = none,
}

fn Stop.covers(self, line: Int) -> Bool { @after_line < line <= (@last_line else line) }

// A leg's own distance may begin before the key, and leaves out the last meters before a wait or a
// gap. So it's only used for a jump, or if one of the two starting places is a stray.
fn Stop.approach(edit self, leg: Leg, limits: Thresholds) {
  start = @reached else leg.from.place
  is_sound = leg.kind is not :jump and limits.is_wander(geo.distance(start, leg.from.place))
  @approach_mm += if is_sound { geo.distance(start, leg.to.place) } else { leg.distance }
  @reached = leg.to.place
}

pub type Stops {
  marked: List<Stop> = [],
  // The line at which the stop key was pressed, each time.
  pub readonly key_lines: List<Size> = [],
  // Whether the car has waited and not yet driven off, with or without a stop.
  is_waiting: Bool = false,
}

pub fn Stops.new() -> Stops { Stops {} }

pub fn Stops.count(self) -> Size { @marked.size }

pub fn Stops.is_open(self) -> Bool { @marked.last() is some(stop) and stop.last_line is none }

fn Stops.find_covering(self, line: Int) -> Int? {
  @marked.find_last_where(stop => stop.covers(line))
}

// Ends the stop that's open, if any.
pub fn Stops.end(edit self, line: Size) {
  @key_lines.push(line)
  if @is_open() { @marked[@marked.size - 1].last_line = line }
}

pub fn Stops.begin(edit self, line: Size) {
  @end(line)
  @marked.push(Stop { after_line: line })
}

// If a stop was marked between these two reports, the car was at the first.
pub fn Stops.locate_key(edit self, previous: Report, next: Report) {
  index = @find_covering(next.line) else return
  edit stop = @marked[index]
  if stop.reached is none { stop.reached = previous.place }
}

// Takes each of the ride's legs in turn, and returns the number of the stop that it's in.
pub fn Stops.follow(edit self, leg: Leg, limits: Thresholds) -> Int? {
  // A leg is only in a stop that was marked before the leg's end was read, and hadn't ended.
  claim if result is some(number) {
    (old @marked).get(number - 1) is some(stop)
      and stop.after_line < leg.to.line
      and if stop.last_line is some(last) { leg.to.line <= last }
  }

  // A wait lasts until a leg has a distance, and that leg ends its stop.
  claim if leg.kind is :waiting or (old @is_waiting and leg.distance == 0) { @is_waiting }
  claim if old @is_waiting
      and leg.distance > 0
      and (old self).find_covering(leg.to.line) is some(index) {
    result is none and @marked[index].last_line == leg.from.line
  }

  was_waiting = @is_waiting
  is_slow_gap = leg.kind is :gap and limits.is_waiting(leg.from, leg.to)
  @is_waiting = leg.kind is :waiting or is_slow_gap or (was_waiting and leg.distance == 0)

  index = try @find_covering(leg.to.line)
  edit stop = @marked[index]
  if not was_waiting { stop.approach(leg, limits) }
  if (was_waiting and leg.distance > 0) or stop.approach_mm >= longest_approach_mm {
    stop.last_line = leg.from.line
    return none
  }

  index + 1
}
