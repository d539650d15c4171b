// Reads and writes a log that a service may still be appending to.
import io
import ./cards
import ./formats
import ./log_ids { LogId }
import ./overlays { Overlay }

// How much text on each side of a number is checked just before the number is overwritten.
const margin = 32

// Reads see what a dry run has `pretended` to write, which is nothing in any other pass.
pub type Log { file: io.File, pub readonly id: LogId, pub readonly pretended: Overlay = Overlay() }

// How far a log had got when a pass came to it.
pub data Extent { lines_end: Size, size: Size }

// A piece is the first `size` bytes of what was read. The rest show that it can end there.
pub data Piece { seen: List<u8>, size: Size }

pub fn open(path: Path, is_dry_run: Bool = false) -> Log {
  // This name is the one that goes in the journal.
  claim if succeeds {
    last io.real_path(_) returned full_path and result.id.name == cards.mask_all_in_str(full_path)
  }

  name = cards.mask_all_in_str(io.real_path(path))
  file = if is_dry_run { io.open(path) } else { io.open_to_write(path, create: false) }
  stat = file.stat()
  if stat.kind is :folder { fail file.error(:is_folder) }  // Only opening it to write says so.
  if stat.kind is not :file { fail file.error(:not_file) }
  formats.check_searchable(file)

  id = LogId { name, device: stat.device, inode: stat.inode, created: log_ids.creation_time(file) }
  Log { file, id }
}

pub fn Log.pretend(edit self, at: Size, piece: cards.Masked) { @pretended.add(at, piece.bytes) }

// Reads bytes that the log is known to have had, so if they're gone, it has been cut short.
fn Log.read(self, at: Size, size: Size) -> List<u8> {
  @file.read_exact(at, size) else fail @file.error(:changed)
}

// Returns none if the log ends first.
pub fn Log.read_if_there(self, at: Size, size: Size) -> List<u8>? {
  if at + size > @file.size() { return none }
  @pretended.apply(at, try @file.read_exact(at, size))
}

// These are the `size` bytes before `at`, or all of them if there are fewer.
pub spec fn is_above(contents: [u8], at: Int, size: Int, bytes: [u8]) -> Bool {
  0 <= at <= contents.size and size >= 0 and bytes == contents[max(at - size, 0)..at]
}

pub fn Log.read_above(self, at: Size, size: Size) -> List<u8> {
  require size > 0
  claim never uses files except [files.read]
  claim every contents: List<u8> {
    if succeeds and @pretended.is_empty() and io.holds(@file.name, contents) {
      is_above(contents, at, size, result)
    }
  }

  from = max(at - size, 0)
  @pretended.apply(from, @read(from, at - from))
}

// Finds where the last finished line ends. `from` is in a line that's known to be finished, or just
// after one.
pub fn Log.extent(self, from: Size, read_size: Size) -> Extent {
  claim never uses files except [files.read]
  claim if succeeds { from <= result.lines_end <= result.size }

  // `contents` is the log when its size is taken, so it doesn't matter what's appended after that.
  claim every contents: List<u8> {
    if succeeds and io.holds(@file.name, contents) {
      result.size == contents.size
        and (result.lines_end == from or contents[result.lines_end - 1] == '\n')
        and every at in result.lines_end..contents.size { contents[at] != '\n' }
    }
  }

  size = @file.size()
  if size < from { fail @file.error(:changed) }

  var end = size
  while end > from {
    invariant every contents: List<u8> {
      if io.holds(@file.name, contents) {
        size == contents.size and every at in end..size { contents[at] != '\n' }
      }
    }

    start = max(from, end - read_size)
    if @read(start, end - start).find_last('\n') is some(at) {
      return Extent { lines_end: start + at + 1, size }
    }

    end = start
  }

  Extent { lines_end: from, size }
}

// Reads about `read_size` bytes, and ends the piece where no card number can be cut in two, or cut
// from its escape. A longer run with no such place is read whole.
pub fn Log.read_piece(self, at: Size, lines_end: Size, read_size: Size) -> Piece {
  require at < lines_end, read_size > 0
  claim never uses files except [files.read]
  claim if succeeds {
    last io.File.read_exact(_, seen_at, _) returned some(seen)
      and seen_at == at
      and (seen == result.seen or not @pretended.is_empty())
  }

  // It stays within the finished lines, and the last piece ends with their newline.
  claim if succeeds {
    0 < result.size <= lines_end - at
      and cards.is_cut(result.seen, result.size)
      and (result.size < lines_end - at or result.seen[result.size - 1] == '\n')
  }

  var size = read_size
  while size < lines_end - at {
    seen = @pretended.apply(at, @read(at, size))
    for end in reverse 1..size + 1 {
      if cards.can_cut_at(seen, end) { return Piece { seen, size: end } }
    }

    size *= 2
  }

  rest = @pretended.apply(at, @read(at, lines_end - at))
  if not rest.ends_with("\n") { fail @file.error(:changed) }
  Piece { size: rest.size, seen: rest }
}

fn only_hides_digits(before: [u8], after: [u8]) -> Bool {
  if before.size != after.size { return false }
  for i, byte in before {
    if after[i] != byte and not (byte.is_digit() and after[i] == '*') { return false }
  }

  true
}

// A write covered just these bytes, and left no digit among them but those of a %20.
pub spec fn was_overwritten(start: Int, end: Int) -> Bool {
  any io.File.write_at(_, offset, data) returned _ {
    offset == start
      and offset + data.size == end
      and every i, byte in data { not byte.is_digit() or cards.is_in_separator(data, 0, i) }
  }
}

// Writes the masks of the piece that was read at `at`.
pub fn Log.overwrite(self, at: Size, piece: cards.Masked) {
  claim never uses files except [files.read, io.File.write_at]

  // No number is passed over.
  claim if succeeds {
    every number in piece.numbers { was_overwritten(at + number.start, at + number.hidden_end) }
  }

  // Each write is one number's leading digits.
  claim before io.File.write_at(_, offset, data) {
    any number in piece.numbers {
      offset == at + number.start and data == piece.bytes[number.start..number.hidden_end]
    }
  }

  // It only covers bytes that were just seen in the log, and only turns digits into stars.
  claim before io.File.write_at(_, offset, data) {
    last io.File.read_exact(_, seen_at, _) returned some(seen)
      and seen_at <= offset
      and offset + data.size <= seen_at + seen.size
      and every i, byte in data {
        was = seen[offset - seen_at + i]
        byte == was or (was.is_digit() and byte == '*')
      }
  }

  // The bytes that were seen include those on each side that show where the number ends.
  claim before io.File.write_at(_, offset, _) {
    last io.File.read_exact(_, seen_at, _) returned some(seen) and any number in piece.numbers {
      offset == at + number.start
        and seen_at <= at + max(number.start - cards.longest_escape, 0)
        and seen_at + seen.size >= at + min(number.end + 1, piece.bytes.size)
    }
  }

  for number in piece.numbers {
    // The log may have been truncated since it was read. A write would then make it grow again, or
    // damage its new lines.
    from = max(number.start - margin, 0)
    to = min(number.end + margin, piece.bytes.size)
    if not only_hides_digits(@read(at + from, to - from), piece.bytes[from..to]) {
      fail @file.error(:changed)
    }

    // This is written even if it reads as masked, since after a failed sync it may not be on disk.
    @file.write_at(at + number.start, piece.bytes[number.start..number.hidden_end])
  }
}

pub fn Log.sync(self) { @file.sync() }
