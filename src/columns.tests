const words: List<Text> = ["", "Town", "Old Town 2", "東京都", "Cafe\u{301}", "🚕", "× 1.50/km"]

type Word = Int where 0 <= it < 7

test "rows are lined up as the library would, however wide their letters" (
  drawn: List<([Word; 5], Money)>,
) {
  rows = drawn.map(((cells, amount)) => Row {
    name: words[cells[0]],
    zone: words[cells[1]],
    period: words[cells[2]],
    quantity: words[cells[3]],
    rate: words[cells[4]],
    amount,
  })

  cells = drawn.map(((chosen, amount)) => chosen.map(word => words[word]) + ["{amount}"])
  expect line_up(rows).map(line => "{line}\n").join("")
    == unicode.format_table(cells, [:left, :left, :left, :right, :left, :right])
}

test "a detail runs across the middle columns, and a long one moves only the amounts" {
  travel = Row {
    name: "Travel",
    zone: "Town",
    period: "day",
    quantity: "1",
    rate: "× 2",
    amount: 2,
  }

  expect line_up([travel, Row { name: "Cap", detail: "東京 to Town", amount: -1 }])
    == ["Travel  Town  day  1  × 2   2.00", "Cap     東京 to Town       -1.00"]
  expect line_up([travel, Row { name: "Cap", detail: "Old Town to New Town", amount: -1 }])
    == ["Travel  Town  day  1  × 2      2.00", "Cap     Old Town to New Town  -1.00"]
}
