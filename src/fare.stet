// The whole price of a ride: what was metered, and what the tariff then adds or takes off.
import ./basket { Basket }
import ./bill { Statement }
import ./ride { Ride }
import ./tariff { Cap, Extra, Money, Price, Tariff }

pub type Reason = cap(Cap) | minimum(Price) | extra(Extra, count: Size)

// A line that follows the metered ones.
pub data Adjustment { reason: Reason, amount: Money }

pub type Fare {
  pub readonly metered: Statement,
  pub readonly adjustments: List<Adjustment>,
  pub readonly total: Money,
}
  // The lines add up exactly to what's paid.
  claim @total.units == @metered.total.units + @adjustments.sum(line => line.amount.units)

pub fn Fare.new(ride: Ride, tariff: Tariff) -> Fare {
  metered = ride.bill.statement()
  var fare = Fare { total: metered.total, metered, adjustments: [] }
  if ride.cap(tariff) is some(cap) { fare.lower_to(cap) }
  if tariff.minimum_fare is some(minimum) { fare.raise_to(minimum) }
  fare.add_extras(ride.extras, tariff.extras)
  fare
}

// The part of the total that includes tax.
pub fn Fare.taxed(self) -> Money {
  untaxed = @adjustments.filter(line => line.reason is :extra(extra, _) and not extra.taxed)
  @total - untaxed.sum(line => line.amount)
}

// Requested stops are paid on top of a cap.
fn Fare.lower_to(edit self, cap: Cap) {
  stops = @metered.lines.filter(line => line.item.charge is :stop(_)).sum(line => line.amount)
  most = cap.price + stops
  if @total > most { @adjust(:cap(cap), most - @total) }
}

fn Fare.raise_to(edit self, minimum: Price) {
  if @total < minimum { @adjust(:minimum(minimum), minimum - @total) }
}

fn Fare.add_extras(edit self, charged: Basket, listed: [Extra]) {
  for place, extra in listed {
    count = charged.count(place)
    if count > 0 { @adjust(:extra(extra, count), extra.price * count) }
  }
}

fn Fare.adjust(edit self, take reason: Reason, amount: Money) {
  @adjustments.push(Adjustment { reason, amount })
  @total += amount
}
