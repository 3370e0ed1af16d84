// When the keys of a ride were pressed, as counts of the lines that had been read by then. They're
// written like `0,120,180,540`: the start, each press of the stop key, and the finish.
pub data Keys { start: Size, stops: List<Size>, finish: Size }

pub Keys is Shown {
  fn text(self) -> Text {
    ([@start] + @stops + [@finish]).map(line => "{line}").join(",")
  }
}

pub Keys is FromText {
  misfit = "must be the numbers from a receipt, such as 0,120,180,540"

  fn read(text: Str) -> Keys? {
    var lines = List<Size>()
    for number in text.split(',') { lines.push(try Size.of(try number.to_int())) }
    if lines.size < 2 or not lines.is_sorted() { return none }
    Keys { start: lines[0], stops: copy lines[1..lines.size - 1], finish: lines[lines.size - 1] }
  }
}

expect Keys.read("0,120,120,540") == Keys { start: 0, stops: [120, 120], finish: 540 }
expect "{Keys { start: 3, stops: [], finish: 9 }}" == "3,9"

test "keys that no ride could have are refused" {
  expect Keys.read(each("", "5", "9,3", "-1,3", "1,,3", "1,x")) is none
}
