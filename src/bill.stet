// What a ride has been charged for, and what that comes to.
import ./geo
import ./motion { Kind }
import ./reports { Instant, Report }
import ./schedule { Period }
import ./tariff { Money, Name, Price }

// Each requested stop has a number, and each estimate has the times of its gap, so that they get
// lines of their own.
pub type Charge = travel | estimate(start: Instant, end: Instant) | waiting | stop(Int)

pub fn Charge.is_by_distance(self) -> Bool {
  match self {
    :travel | :estimate(_, _) => true
    :waiting | :stop(_) => false
  }
}

// What one line of the bill is for. The price is of a kilometer or of a minute.
pub data Item { charge: Charge, zone: Name, period: Period, price: Price }

// A part of the ride that's charged as one item. It includes `start` and not `end`.
pub data Stretch { item: Item, start: Instant, end: Instant, millimeters: Size } where start < end

// In millimeters or in milliseconds.
pub fn Stretch.quantity(self) -> Size {
  // A stretch counts as distance or as time, and never as both.
  claim result == if @item.charge is :waiting | :stop(_) { @end - @start } else { @millimeters }

  if @item.charge.is_by_distance() { @millimeters } else { @end - @start }
}

// An estimate covers just the gap that it names.
pub spec fn Stretch.is_named_right(self) -> Bool {
  if @item.charge is :estimate(start, end) { start == @start and end == @end }
}

// `units` is in whole meters or whole seconds, just as it's printed.
pub data Line { item: Item, units: Size, amount: Money }

pub type Statement {
  pub readonly base_fare: Price,
  pub readonly lines: List<Line>,
  pub readonly total: Money,
}
  // The lines add up exactly to the fare.
  claim @total.units == @base_fare.units + @lines.sum(line => line.amount.units)

pub type Bill {
  pub readonly base_fare: Price,
  pub readonly stretches: List<Stretch> = [],
  quantities: Map<Item, Size> = Map(),
}
  // No moment is in two stretches.
  claim every later in 0..@stretches.size {
    every earlier in 0..later { @stretches[earlier].end <= @stretches[later].start }
  }
  claim every stretch in @stretches { stretch.is_named_right() }
  // Each item's quantity is that of its stretches, and no stretch is left out.
  claim every item: Item {
    (@quantities.get(item) else 0) == quantity_of(item, @stretches)
  }

pub spec fn quantity_of(item: Item, stretches: [Stretch]) -> Int {
  stretches.sum(stretch => if stretch.item == item { stretch.quantity() } else { 0 })
}

pub spec fn Charge.kind(self) -> Kind {
  match self {
    :travel => :travel
    :estimate(_, _) => :gap
    :waiting | :stop(_) => :waiting
  }
}

// The millimeters or milliseconds that are charged for one kind of leg.
pub spec fn billed_as(kind: Kind, stretches: [Stretch]) -> Int {
  stretches.sum(stretch => if stretch.item.charge.kind() == kind { stretch.quantity() } else { 0 })
}

// Whether the amount is the quantity times the price, less any fraction of a cent.
spec fn is_priced_right(line: Line) -> Bool {
  per = if line.item.charge is :travel | :estimate(_, _) { 1000 } else { 60 }
  line.amount.units * per <= line.item.price.units * line.units < (line.amount.units + 1) * per
}

pub fn Bill.new(base_fare: Price) -> Bill { Bill { base_fare } }

pub spec fn Bill.lies_within(self, start: Int, end: Int) -> Bool {
  every stretch in @stretches { start <= stretch.start and stretch.end <= end }
}

pub spec fn Bill.is_free_from(self, start: Instant) -> Bool {
  @stretches.is_empty() or @stretches[@stretches.size - 1].end <= start
}

// Whether this has all of the earlier bill, and nothing else from before `since`. The earlier
// bill's last stretch may have been carried on.
pub spec fn Bill.extends(self, earlier: Bill, since: Int) -> Bool {
  @base_fare == earlier.base_fare
    and @stretches.size >= earlier.stretches.size
    and every index, stretch in @stretches {
      match earlier.stretches.get(index) {
        some(before) => stretch == before or (before.end >= since and stretch.carries_on(before))
        none => stretch.start >= since
      }
    }
}

spec fn Stretch.carries_on(self, before: Stretch) -> Bool {
  @item == before.item
    and @start == before.start
    and @end > before.end
    and @millimeters >= before.millimeters
}

// Whether the time between two reports is free, or is all one estimate that's no longer than the
// straight line between them.
pub spec fn Bill.at_most_estimates(self, from: Report, to: Report) -> Bool {
  from.time < to.time and every stretch in @stretches {
    if from.time < stretch.end and stretch.start < to.time { stretch.estimates(from, to) }
  }
}

pub spec fn Stretch.estimates(self, from: Report, to: Report) -> Bool {
  @item.charge == :estimate(from.time, to.time)
    and @millimeters <= geo.distance(from.place, to.place)
}

// A stretch that carries on from the last one is joined to it.
pub fn Bill.add(edit self, stretch: Stretch) {
  proved require @is_free_from(stretch.start) and stretch.is_named_right()
  claim @stretches.last()?.end == stretch.end and @extends(old self, stretch.start)
  claim every since: Instant {
    if since <= stretch.start and (old self).lies_within(since, stretch.start) {
      @lies_within(since, stretch.end)
    }
  }

  claim every item: Item {
    quantity_of(item, @stretches)
      == quantity_of(item, old @stretches) + quantity_of(item, [stretch])
  }

  claim every kind: Kind {
    billed_as(kind, @stretches) == billed_as(kind, old @stretches) + billed_as(kind, [stretch])
  }

  claim every from: Report {
    every to: Report {
      if (old self).at_most_estimates(from, to)
          and (to.time <= stretch.start or stretch.estimates(from, to)) {
        @at_most_estimates(from, to)
      }
    }
  }

  @quantities.get_or_insert(stretch.item, 0) += stretch.quantity()
  if edit @stretches.last() is some(last)
      and last.item == stretch.item
      and last.end == stretch.start {
    last.end = stretch.end
    last.millimeters += stretch.millimeters
  } else {
    @stretches.push(stretch)
  }
}

// The lines are in the order that they were first charged for.
pub fn Bill.statement(self) -> Statement {
  claim result.base_fare == @base_fare
  claim every line in result.lines {
    line.units == quantity_of(line.item, @stretches) / 1000 and is_priced_right(line)
  }

  // Each item that was charged for has one line.
  claim every item: Item {
    if quantity_of(item, @stretches) > 0 { result.lines.any(line => line.item == item) }
  }

  claim every later in 0..result.lines.size {
    every earlier in 0..later { result.lines[earlier].item != result.lines[later].item }
  }

  lines = @quantities.map((item, quantity) => price_line(item, quantity))
  Statement { base_fare: @base_fare, lines, total: @base_fare + lines.sum(line => line.amount) }
}

// Everything is rounded down, and just once for each line, so rounding never costs the passenger.
fn price_line(item: Item, quantity: Size) -> Line {
  claim result.item == item and result.units == quantity / 1000 and is_priced_right(result)

  units = quantity / 1000
  units_per_price = if item.charge.is_by_distance() { 1000 } else { 60 }
  cents = item.price.units.mul_div(units, units_per_price, :floor)
    else panic("the limits on prices, speed and dates keep an amount within an Int")
  Line { item, units, amount: Money.units(cents) }
}
