// Reads a printed receipt as a passenger would.

pub fn single_spaced(line: Str) -> Text { line.words().list().join(" ") }

// The table and any note directly under it, with no rule and one space between words.
pub fn table_in(lines: [Text]) -> List<Text> {
  lines
    .split_where(line => line.is_empty())
    .list()[1]
    .filter(line => not line.starts_with("-"))
    .map(line => single_spaced(line))
}

// The rows that have a rate, and the total.
pub fn fare_of(lines: [Text]) -> List<Text> {
  lines.filter(line => line.contains("×") or line.starts_with("Total"))
}

// The kilometers of each estimate on a receipt.
pub fn estimates_on(lines: [Text]) -> List<Text> {
  lines.filter(line => line.starts_with("Estimated")).map(line => "{line.words().list()[4]}")
}

// A row of the printed fare table, as its words.
pub fn fare_rows(lines: [Text]) -> List<List<Text>> {
  lines.filter(line => line.contains("×")).map(line => line.words().map(word => "{word}"))
}

// Reads 12.34 as 1234, and 1.500 as 1500.
fn digits_of(word: Str) -> Int {
  word.cut('/').0.replace(".", "").to_int() else panic("{word}")
}

// A row's meters or seconds. It ends in `1.500 km × 2.00/km 3.00` or `1 min 30 s × 0.60/min 0.90`.
pub fn units_of(row: [Text]) -> Int {
  if row.has("km") { return digits_of(row[row.size - 5]) }
  digits_of(row[row.size - 7]) * 60 + digits_of(row[row.size - 5])
}

// In cents for a kilometer or a minute.
pub fn rate_of(row: [Text]) -> Int { digits_of(row[row.size - 2]) }

pub fn units_where(lines: [Text], words: [Text]) -> Int {
  fare_rows(lines).filter(row => words.all(word => row.has(word))).sum(row => units_of(row))
}

// What a passenger would do with a calculator.
pub fn check_arithmetic(lines: [Text]) {
  var cents = 300
  for row in fare_rows(lines) {
    amount = digits_of(row[row.size - 1])
    expect amount == units_of(row) * rate_of(row) / (if row.has("km") { 1000 } else { 60 })
    cents += amount
  }

  total = lines.first_where(line => line.starts_with("Total")) else panic("there's no total")
  expect digits_of(total.words().list()[2]) == cents
}
