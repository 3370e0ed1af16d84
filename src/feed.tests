import system { FakeDisk }

with Fs, Disk, FileInfo, FileControl = FakeDisk.new()

// Returns the lines that the feed finds once the file holds `contents`.
fn lines_after(edit feed: Feed, contents: Str) -> List<Text> {
  Fs.files["gps.csv"] = copy contents.bytes
  var lines = List<Text>()
  feed.read_new_lines(line => lines.push(line.utf8_lossy()))
  lines
}

test "each line is passed on once, when it's whole" {
  var feed = Feed.new("gps.csv")
  expect lines_after(edit feed, "").is_empty()
  expect lines_after(edit feed, "one\n\ntw") == ["one", ""]
  expect lines_after(edit feed, "one\n\ntw").is_empty()
  expect lines_after(edit feed, "one\n\ntwo\n") == ["two"]
}

test "a file that's replaced is read from its top, whatever its size" {
  var feed = Feed.new("gps.csv")
  _ = lines_after(edit feed, "one\n")
  line = each("1", "two", "three")
  expect lines_after(edit feed, "{line}\n") == [line]
}

test "lines that span several reads arrive whole" {
  var feed = Feed.new("gps.csv")
  lines = List.filled_by(300, index => "x".repeat(index))
  expect lines_after(edit feed, lines.join("\n") + "\n") == lines
}

test "a file that goes missing for a while is picked up where it was" {
  var feed = Feed.new("gps.csv")
  _ = lines_after(edit feed, "one\n")
  _ = Fs.files.swap_remove("gps.csv")
  expect feed.read_new_lines(_ => {}) fails io.Error { reason: :missing, .. }
  expect lines_after(edit feed, "one\ntwo\n") == ["two"]
}
