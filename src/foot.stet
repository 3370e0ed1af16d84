// The numbers at the foot of a receipt, which --check and --extras read to work it out again.

// When the keys of a ride were pressed, as counts of the lines that had been read by then. They're
// written like `0,120,180,540`: the start, each press of the stop key, and the finish.
pub data KeyLines { start: Size, stops: List<Size>, finish: Size }

pub KeyLines is Shown {
  fn text(self) -> Text { write_numbers([@start] + @stops + [@finish]) }
}

pub KeyLines is FromText {
  misfit = "must be the numbers from a receipt, such as 0,120,180,540"

  fn read(text: Str) -> KeyLines? {
    lines = try read_numbers(text)
    if lines.size < 2 or not lines.is_sorted() { return none }
    KeyLines {
      start: lines[0],
      stops: copy lines[1..lines.size - 1],
      finish: lines[lines.size - 1],
    }
  }
}

// How many a ride had of each of the tariff's extras, written like `2,1`.
pub data Counts { by_place: List<Size> = [] }

pub Counts is Shown {
  fn text(self) -> Text { write_numbers(@by_place) }
}

pub Counts is FromText {
  misfit = "must be the counts from a receipt, such as 2,1"

  fn read(text: Str) -> Counts? { Counts { by_place: try read_numbers(text) } }
}

fn write_numbers(numbers: [Size]) -> Text { numbers.map(number => "{number}").join(",") }

fn read_numbers(text: Str) -> List<Size>? {
  var numbers = List<Size>()
  for number in text.split(',') { numbers.push(try Size.of(try number.to_int())) }
  numbers
}

expect KeyLines.read("0,120,120,540") == KeyLines { start: 0, stops: [120, 120], finish: 540 }
expect "{KeyLines { start: 3, stops: [], finish: 9 }}" == "3,9"

test "keys that no ride could have are refused" {
  expect KeyLines.read(each("", "5", "9,3", "-1,3", "1,,3", "1,x")) is none
}
