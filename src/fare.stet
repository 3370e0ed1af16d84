// The whole price of a ride: what was metered, and what the tariff then adds or takes off.
import ./basket { Basket }
import ./bill { Statement }
import ./ride { Ride }
import ./tariff { Cap, Extra, Money, Price, Step, Tariff }

pub type Reason = cap(Cap) | minimum(Price) | extra(Extra, count: Size) | rounding(Step)

// A line that follows the metered ones.
pub data Adjustment { reason: Reason, amount: Money }

pub type Fare {
  pub readonly metered: Statement,
  pub readonly adjustments: List<Adjustment>,
  pub readonly total: Money,
}
  // The lines add up exactly to what's paid.
  claim @total.units == @metered.total.units + @adjustments.sum(line => line.amount.units)

spec fn stop_cents(metered: Statement) -> Int {
  metered.lines.sum(line => if line.item.charge is :stop(_) { line.amount.units } else { 0 })
}

// In cents, after any cap and the minimum.
spec fn before_extras(metered: Statement, cap: Cap?, minimum: Price?) -> Int {
  stops = stop_cents(metered)
  rest = metered.total.units - stops
  capped = min(rest, cap?.price.units else rest) + stops
  max(capped, minimum?.units else capped)
}

// In cents: the nearest multiple of the step, halves up, or the one below if that adds over `room`.
spec fn rounded(cents: Int, step: Step, room: Int?) -> Int {
  nearest = (2 * cents + step.units).floor_div(2 * step.units) * step.units
  if room is some(most) and nearest - cents > most { nearest - step.units } else { nearest }
}

// In cents, after the rounding too.
spec fn without_extras(metered: Statement, cap: Cap?, tariff: Tariff) -> Int {
  exact = before_extras(metered, cap, tariff.minimum_fare)
  step = tariff.round_to else return exact
  limit = cap else return rounded(exact, step, none)
  rounded(exact, step, limit.price.units + stop_cents(metered) - exact)
}

pub fn Fare.new(ride: Ride, tariff: Tariff) -> Fare {
  claim identical(result.metered, ride.bill.statement())

  // Neither a cap, the minimum nor the rounding takes in any of an extra's price.
  claim result.total.units
    == without_extras(result.metered, ride.cap(tariff), tariff) + ride.extras.cost(tariff.extras)

  claim if tariff.round_to is some(step) { result.total.units.floor_mod(step.units) == 0 }

  // The driver gets at least the minimum and the extras, even if the total is rounded down.
  claim if tariff.minimum_fare is some(minimum) {
    result.total.units >= minimum.units + ride.extras.cost(tariff.extras)
  }

  // Nobody pays more than the cap, their stops and their extras, even with a minimum or a step.
  claim if ride.cap(tariff) is some(cap) {
    result.total.units
      <= cap.price.units + stop_cents(result.metered) + ride.extras.cost(tariff.extras)
  }

  metered = ride.bill.statement()
  var fare = Fare { total: metered.total, metered, adjustments: [] }
  applicable = ride.cap(tariff)
  if applicable is some(cap) { fare.lower_to(cap) }
  if tariff.minimum_fare is some(minimum) { fare.raise_to(minimum) }

  // Rounding may add only what a cap has left over. Extras are paid on top, so they use none of it.
  room = applicable.map(cap => fare.most_under(cap) - fare.total)
  spec before = fare.total.units
  prove before == before_extras(fare.metered, applicable, tariff.minimum_fare)
  prove match applicable {
    some(cap) =>
      room is some(left) and left.units == cap.price.units + stop_cents(fare.metered) - before
    none => room is none
  }

  prove (room else 0) >= 0
  fare.add_extras(ride.extras, tariff.extras)
  if tariff.round_to is some(step) {
    proof basket.cost_is_multiple(ride.extras, tariff.extras, step.units, tariff.extras.size)
    proof multiples_pass_through(before, ride.extras.cost(tariff.extras), step, room?.units)
    proof rounding_keeps_a_lower_multiple(
      before,
      tariff.minimum_fare?.units else 0,
      step,
      room?.units,
    )
    fare.round_to(step, room)
  }

  fare
}

// The part of the total that includes tax.
pub fn Fare.taxed(self) -> Money {
  untaxed = @adjustments.filter(line => line.reason is :extra(extra, _) and not extra.taxed)
  @total - untaxed.sum(line => line.amount)
}

// Requested stops are paid on top of a cap.
fn Fare.most_under(self, cap: Cap) -> Money {
  claim result.units == cap.price.units + stop_cents(@metered)

  stops = @metered.lines.filter(line => line.item.charge is :stop(_)).sum(line => line.amount)
  cap.price + stops
}

fn Fare.lower_to(edit self, cap: Cap) {
  most = @most_under(cap)
  if @total > most { @adjust(:cap(cap), most - @total) }
}

fn Fare.raise_to(edit self, minimum: Price) {
  if @total < minimum { @adjust(:minimum(minimum), minimum - @total) }
}

fn Fare.add_extras(edit self, charged: Basket, listed: [Extra]) {
  claim @total.units == old @total.units + charged.cost(listed)

  for place, extra in listed {
    invariant @total.units
      == old @total.units + range_list(0, place).sum(done => charged.cost_at(done, listed))

    count = charged.count(place)
    if count > 0 { @adjust(:extra(extra, count), extra.price * count) }
  }
}

// To the nearest multiple, halves up, but down if going up would add more than `room`.
fn Fare.round_to(edit self, step: Step, room: Money?) {
  proved require (room else 0) >= 0
  claim @total.units == rounded(old @total.units, step, room?.units)
  claim @total.units.floor_mod(step.units) == 0
  claim if room is some(most) { @total.units <= old @total.units + most.units }

  down = Money.units(@total.units.floor_mod(step.units))
  if down == 0 { return }

  up = step - down
  goes_up = up <= down and up <= (room else up)
  @adjust(:rounding(step), if goes_up { up } else { -down })
}

fn Fare.adjust(edit self, take reason: Reason, amount: Money) {
  @adjustments.push(Adjustment { reason, amount })
  @total += amount
}

// So it makes no difference whether the extras are added before the rounding or after it.
proof fn multiples_pass_through(cents: Int, added: Int, step: Step, room: Int?) {
  require added.floor_mod(step.units) == 0
  claim rounded(cents + added, step, room) == rounded(cents, step, room) + added
}

proof fn rounding_keeps_a_lower_multiple(cents: Int, lower: Int, step: Step, room: Int?) {
  require lower.floor_mod(step.units) == 0 and (room else 0) >= 0
  claim if cents >= lower { rounded(cents, step, room) >= lower }
}
