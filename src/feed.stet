// Follows a file that another program is adding lines to.
import io

// Enough to take in a whole report, and so its time.
const remembered_bytes = 256

pub type Feed {
  path: Path,
  offset: Size = 0,
  // The bytes just before `offset`. If the file no longer has them there, it's a new file.
  recent: List<u8> = [],
  // A line that's only half written could be read as a different place, so it waits here.
  unfinished: List<u8> = [],
}

pub fn Feed.new(take path: Path) -> Feed { Feed { path } }

// Passes on each line that's been finished since the last call. The file is opened by name each
// time, so one that's been emptied or replaced is followed from its top.
pub fn Feed.read_new_lines(edit self, handle: fn([u8])) {
  file = io.open(@path)
  details = file.stat()
  if details.kind is not :file { fail file.error(:not_file) }
  if file.read_exact(@offset - @recent.size, @recent.size) != @recent {
    @offset = 0
    @recent.clear()
  }

  var chunk = List<u8>()
  while @offset < details.size and file.read_more(@offset, edit chunk) {
    @offset += chunk.size
    @recent.extend(chunk.last_items(remembered_bytes))
    @recent = copy @recent.last_items(remembered_bytes)
    @split_lines(chunk, handle)
    chunk.clear()
  }
}

fn Feed.split_lines(edit self, chunk: [u8], handle: fn([u8])) {
  var rest = chunk
  while rest.find('\n') is some(end) {
    @unfinished.extend(rest[..end])
    handle(@unfinished)
    @unfinished.clear()
    rest = rest[end + 1..]
  }

  @unfinished.extend(rest)
}
