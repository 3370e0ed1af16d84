// Lines up the fare table. `unicode.format_table` gives the same text, but makes no claims, so
// nothing could be proved of the printed figures.
import unicode
import ./tariff { Money }

pub data Row {
  name: Text,
  zone: Text = "",
  period: Text = "",
  quantity: Text = "",
  rate: Text = "",
  // This takes the place of the four cells above, and runs across their columns.
  detail: Text? = none,
  amount: Money,
}

data Widths { name: Int, zone: Int, period: Int, quantity: Int, rate: Int, amount: Int }

// There are two spaces between columns.
fn Widths.detail(self) -> Int { @zone + 2 + @period + 2 + @quantity + 2 + @rate }

// What a reader makes of the last word of a line.
pub spec fn cents_on(text: Str) -> Int? { Money.read(try text.cut_last(' ').1)?.units }

pub spec fn Row.is_shown_by(self, text: Str) -> Bool {
  text.starts_with(@name)
    and cents_on(text) == @amount.units
    and if @detail is none { text.contains(" " + @quantity + "  " + @rate) }
}

pub fn line_up(rows: [Row]) -> List<Text> {
  claim result.size == rows.size and every index, row in rows { row.is_shown_by(result[index]) }

  var widths = Widths {
    name: widest(rows, row => row.name),
    zone: widest(rows, row => row.zone),
    period: widest(rows, row => row.period),
    quantity: widest(rows, row => row.quantity),
    rate: widest(rows, row => row.rate),
    amount: widest(rows, row => "{row.amount}"),
  }

  // A long detail moves only the amounts.
  widths.rate += max(widest(rows, row => row.detail else "") - widths.detail(), 0)
  rows.map(row => row.lay_out(widths))
}

fn widest(rows: [Row], cell: fn(Row) -> Text) -> Int {
  rows.map(row => unicode.display_width(cell(row))).max() else 0
}

fn Row.lay_out(self, widths: Widths) -> Text {
  claim @is_shown_by(result)

  amount = "{@amount}"
  if @detail is some(detail) {
    middle = padding(@name, widths.name)
      + "  {unicode.pad_end(detail, widths.detail())}"
      + padding(amount, widths.amount)
    return "{@name}{middle}  {amount}"
  }

  after_name = padding(@name, widths.name)
    + "  {unicode.pad_end(@zone, widths.zone)}  {unicode.pad_end(@period, widths.period)}"
    + padding(@quantity, widths.quantity)
  before_amount = padding(@rate, widths.rate) + padding(amount, widths.amount)
  "{@name}{after_name}  {@quantity}  {@rate}{before_amount}  {amount}"
}

fn padding(cell: Str, width: Int) -> Text { " ".repeat(width - unicode.display_width(cell)) }
