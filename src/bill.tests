fn stretch(
  charge: Charge,
  price: Price,
  start: Instant,
  end: Instant,
  millimeters: Size = 0,
) -> Stretch {
  Stretch { item: Item { charge, zone: "Town", period: :day, price }, start, end, millimeters }
}

fn bill_of(stretches: [Stretch]) -> Bill {
  var bill = Bill.new(3.00)
  for next in stretches { bill.add(next) }
  bill
}

test "a new bill comes to the base fare" { expect bill_of([]).statement().total == 3.00 }

test "travel is charged by distance alone, and waiting by time alone" {
  statement = bill_of([
    stretch(:travel, 2.40, 0, 90_000, 1_234_999),
    stretch(:waiting, 0.50, 90_000, 165_999, 7_000_000),
  ]).statement()
  expect statement.lines.map(line => (line.units, line.amount)) == [(1234, 2.96), (75, 0.62)]
  expect statement.total == 6.58
}

test "a line is rounded once, and not once for each stretch" {
  bill =
    bill_of(List.filled_by(60, index => stretch(:waiting, 0.50, index * 2000, index * 2000 + 1000)))
  expect bill.stretches.size == 60
  expect bill.statement().lines.map(line => line.amount) == [0.50]
}

test "a stretch that carries on from the last is joined to it" {
  bill = bill_of([stretch(:travel, 1, 0, 5, 10), stretch(:travel, 1, 5, 9, 20)])
  expect bill.stretches == [stretch(:travel, 1, 0, 9, 30)]
}

test "each stop and each estimate has its own line" {
  charges: List<Charge> = [:stop(1), :stop(2), :estimate(2, 3), :estimate(3, 4)]
  bill = bill_of(List.filled_by(4, index => stretch(charges[index], 1, index, index + 1)))
  expect bill.statement().lines.map(line => line.item.charge) == charges
}

test "ten thousand years at 500 km/h and the highest price don't overflow" {
  ride =
    stretch(:travel, 1_000_000, -62_000_000_000_000, 253_000_000_000_000, 44_000_000_000_000_000)
  expect bill_of([ride]).statement().total == 44_000_000_000_000_003
}
