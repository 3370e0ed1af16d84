// Figures three rows high, so that the fare can be read from the back seat.

table glyph(char: Char) -> [Str; 3] {
  '0'  => ["┏━┓", "┃ ┃", "┗━┛"]
  '1'  => ["╺┓ ", " ┃ ", "╺┻╸"]
  '2'  => ["╺━┓", "┏━┛", "┗━╸"]
  '3'  => ["╺━┓", " ━┫", "╺━┛"]
  '4'  => ["╻ ╻", "┗━┫", "  ╹"]
  '5'  => ["┏━╸", "┗━┓", "╺━┛"]
  '6'  => ["┏━╸", "┣━┓", "┗━┛"]
  '7'  => ["╺━┓", "  ┃", "  ╹"]
  '8'  => ["┏━┓", "┣━┫", "┗━┛"]
  '9'  => ["┏━┓", "┗━┫", "╺━┛"]
  else => [" ", " ", "▪"]  // the decimal point
}

pub fn enlarge(number: Str) -> List<Text> {
  List.filled_by(3, row => number.char_list().map(char => glyph(char)[row]).join(""))
}

expect enlarge("4.10") == ["╻ ╻ ╺┓ ┏━┓", "┗━┫  ┃ ┃ ┃", "  ╹▪╺┻╸┗━┛"]
