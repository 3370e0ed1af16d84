// The whole price of a ride: what was metered, and what the tariff then adds or takes off.
import ./basket { Basket }
import ./bill { Statement }
import ./ride { Ride }
import ./tariff { Cap, Extra, Money, Price, Step, Tariff }

pub type Reason = cap(Cap) | minimum(Price) | extra(Extra, count: Size) | rounding(Step)

// A line that follows the metered ones.
pub data Adjustment { reason: Reason, amount: Money }

pub type Fare {
  pub readonly metered: Statement,
  pub readonly adjustments: List<Adjustment>,
  pub readonly total: Money,
}
  // The lines add up exactly to what's paid.
  claim @total.units == @metered.total.units + @adjustments.sum(line => line.amount.units)

spec fn stop_cents(metered: Statement) -> Int {
  metered.lines.sum(line => if line.item.charge is :stop(_) { line.amount.units } else { 0 })
}

// In cents, after any cap and the minimum.
spec fn before_extras(metered: Statement, cap: Cap?, minimum: Price?) -> Int {
  stops = stop_cents(metered)
  rest = metered.total.units - stops
  capped = min(rest, cap?.price.units else rest) + stops
  max(capped, minimum?.units else capped)
}

pub fn Fare.new(ride: Ride, tariff: Tariff) -> Fare {
  claim identical(result.metered, ride.bill.statement())

  // Neither a cap nor the minimum takes in any of an extra's price.
  claim result.total.units
    == before_extras(result.metered, ride.cap(tariff), tariff.minimum_fare)
      + ride.extras.cost(tariff.extras)

  // Nobody pays more than the cap, their stops and their extras, even with a minimum.
  claim if ride.cap(tariff) is some(cap) {
    result.total.units
      <= cap.price.units + stop_cents(result.metered) + ride.extras.cost(tariff.extras)
  }

  metered = ride.bill.statement()
  var fare = Fare { total: metered.total, metered, adjustments: [] }
  applicable = ride.cap(tariff)
  if applicable is some(cap) { fare.lower_to(cap) }
  if tariff.minimum_fare is some(minimum) { fare.raise_to(minimum) }

  // Rounding may add only what a cap has left over. Extras are paid on top, so they use none of it.
  room = applicable.map(cap => fare.most_under(cap) - fare.total)
  fare.add_extras(ride.extras, tariff.extras)
  if tariff.round_to is some(step) { fare.round_to(step, room) }
  fare
}

// The part of the total that includes tax.
pub fn Fare.taxed(self) -> Money {
  untaxed = @adjustments.filter(line => line.reason is :extra(extra, _) and not extra.taxed)
  @total - untaxed.sum(line => line.amount)
}

// Requested stops are paid on top of a cap.
fn Fare.most_under(self, cap: Cap) -> Money {
  stops = @metered.lines.filter(line => line.item.charge is :stop(_)).sum(line => line.amount)
  cap.price + stops
}

fn Fare.lower_to(edit self, cap: Cap) {
  most = @most_under(cap)
  if @total > most { @adjust(:cap(cap), most - @total) }
}

fn Fare.raise_to(edit self, minimum: Price) {
  if @total < minimum { @adjust(:minimum(minimum), minimum - @total) }
}

fn Fare.add_extras(edit self, charged: Basket, listed: [Extra]) {
  claim @total.units == old @total.units + charged.cost(listed)

  for place, extra in listed {
    invariant @total.units
      == old @total.units + range_list(0, place).sum(done => charged.cost_at(done, listed))

    count = charged.count(place)
    if count > 0 { @adjust(:extra(extra, count), extra.price * count) }
  }
}

// To the nearest multiple, halves up, but down if going up would add more than `room`.
fn Fare.round_to(edit self, step: Step, room: Money?) {
  down = Money.units(@total.units.floor_mod(step.units))
  if down == 0 { return }

  up = step - down
  goes_up = up <= down and up <= (room else up)
  @adjust(:rounding(step), if goes_up { up } else { -down })
}

fn Fare.adjust(edit self, take reason: Reason, amount: Money) {
  @adjustments.push(Adjustment { reason, amount })
  @total += amount
}
