// A log that a service may still be appending to.
import io
import ./cards

pub type Log { file: io.File }

// How far a log had got when a pass came to it.
pub data Extent { lines_end: Size, size: Size }

pub fn open(path: Path) -> Log {
  file = io.open_to_write(path, create: false)
  if file.stat().kind is not :file { fail file.error(:not_file) }
  Log { file }
}

// Reads bytes that the log is known to have had, so if they're gone, it has been cut short.
fn Log.read(self, at: Size, size: Size) -> List<u8> {
  @file.read_exact(at, size) else fail @file.error(:changed)
}

// Finds where the last finished line ends. `from` is in a line that's known to be finished, or just
// after one.
pub fn Log.extent(self, from: Size, read_size: Size) -> Extent {
  size = @file.size()
  if size < from { fail @file.error(:changed) }

  var end = size
  while end > from {
    start = max(from, end - read_size)
    if @read(start, end - start).find_last('\n') is some(at) {
      return Extent { lines_end: start + at + 1, size }
    }

    end = start
  }

  Extent { lines_end: from, size }
}

// Reads about `read_size` bytes, and stops where no card number can be cut in two. A longer run of
// digits and separators is read whole.
pub fn Log.read_piece(self, at: Size, lines_end: Size, read_size: Size) -> List<u8> {
  require at < lines_end, read_size > 0

  var size = read_size
  while size < lines_end - at {
    var piece = @read(at, size)
    if piece.find_last_where(cards.is_break) is some(last) {
      piece.truncate(last + 1)
      return piece
    }

    size *= 2
  }

  rest = @read(at, lines_end - at)
  if not rest.ends_with("\n") { fail @file.error(:changed) }
  rest
}
