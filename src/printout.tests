// Reads a printed receipt as a passenger would, for the tests of whole rides.
import ./meter { Meter }
import ./receipt

// A row of the printed fare table, as its words.
pub fn fare_rows(lines: [Text]) -> List<List<Text>> {
  lines.filter(line => line.contains("×")).map(line => line.words().map(word => "{word}"))
}

// Reads 12.34 as 1234, and 1.500 as 1500.
fn digits_of(word: Str) -> Int {
  word.cut('/').0.replace(".", "").to_int() else panic("{word}")
}

// A row's meters or seconds. It ends in `1.500 km × 2.00/km 3.00` or `1 min 30 s × 0.60/min 0.90`.
pub fn units_of(row: [Text]) -> Int {
  if row.has("km") { return digits_of(row[row.size - 5]) }
  digits_of(row[row.size - 7]) * 60 + digits_of(row[row.size - 5])
}

// In cents for a kilometer or a minute.
pub fn rate_of(row: [Text]) -> Int { digits_of(row[row.size - 2]) }

pub fn units_where(lines: [Text], words: [Text]) -> Int {
  fare_rows(lines).filter(row => words.all(word => row.has(word))).sum(row => units_of(row))
}

// What a passenger would do with a calculator.
pub fn check_arithmetic(lines: [Text]) {
  var cents = 300
  for row in fare_rows(lines) {
    amount = digits_of(row[row.size - 1])
    expect amount == units_of(row) * rate_of(row) / (if row.has("km") { 1000 } else { 60 })
    cents += amount
  }

  total = lines.first_where(line => line.starts_with("Total")) else panic("there's no total")
  expect digits_of(total.words().list()[2]) == cents
}

pub fn receipt_of(edit running: Meter) -> List<Text> {
  receipt.write(running.finish() else panic("there's no ride"), running.tariff)
}
