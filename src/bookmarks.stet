// How far each log has been scrubbed, so that a pass only reads what's new.
import bytes { Bytes }
import sha256
import ./cards
import ./log_ids { LogId }
import ./logs { Log }
import ./policies { Fingerprint }

// A log is taken to have only grown if it still has this many of the first and last bytes that were
// scrubbed. Its size wouldn't show that it was truncated and has grown back.
const sample_size = 4096

pub type Bookmark {
  pub log: LogId,
  offset: Size,
  total: Size,
  digest: [u8; 32],
  rules: Fingerprint? = none,  // those of the last pass that came to this log
  is_stale: Bool = false,      // No pass has read it from top to end since the rules were others.
}

pub Bookmark is Bytes

// A bookmark that's in use. The samples come from the pieces that were scrubbed, and aren't read
// back later, when the log may have been rewritten.
pub type Cursor {
  log: LogId,
  pub readonly offset: Size = 0,
  pub readonly total: Size = 0,  // how many numbers have been masked in this log
  rules: Fingerprint?,
  pub readonly is_stale: Bool = false,
  first_bytes: List<u8> = [],
  last_bytes: List<u8> = [],
}

// Starts from the bookmark if that still fits the log, and otherwise from the top.
pub fn Cursor.new(log: Log, saved: Bookmark?, rules: Fingerprint?) -> Cursor {
  claim if succeeds and result.offset > 0 and not result.is_stale {
    saved is some(bookmark) and bookmark.rules == rules and not bookmark.is_stale
  }

  top = Cursor { log: log.id, rules }
  bookmark = saved else return top
  size = min(bookmark.offset, sample_size)
  cursor = Cursor {
    log: log.id,
    offset: bookmark.offset,
    total: bookmark.total,
    rules,
    is_stale: bookmark.is_stale or bookmark.rules != rules,
    first_bytes: log.read_if_there(0, size) else return top,
    last_bytes: log.read_if_there(bookmark.offset - size, size) else return top,
  }

  if cursor.digest() == bookmark.digest { cursor } else { top }
}

fn Cursor.digest(self) -> [u8; 32] { sha256.sha256(@first_bytes + @last_bytes) }

pub fn Cursor.bookmark(self) -> Bookmark {
  Bookmark {
    log: @log,
    offset: @offset,
    total: @total,
    digest: @digest(),
    rules: @rules,
    is_stale: @is_stale,
  }
}

pub fn Cursor.advance(edit self, piece: cards.Masked) {
  @offset += piece.bytes.size
  @total += cards.count(piece.numbers)
  @first_bytes.extend(piece.bytes.first_items(sample_size - @first_bytes.size))
  @last_bytes.extend(piece.bytes.last_items(sample_size))
  @last_bytes = copy @last_bytes.last_items(sample_size)
}

// Adds to the total the numbers of a piece that was masked out of turn, at `at`, and returns how
// many that was. A scan will no longer find them. Those that the cursor has passed were counted
// then.
pub fn Cursor.count_ahead(edit self, at: Size, piece: cards.Masked) -> Size {
  claim @total == old @total + result

  count = cards.count(piece.numbers.filter(number => at + number.start >= @offset))
  @total += count
  count
}

pub fn Cursor.rewind(edit self) {
  self = Cursor { ..self, offset: 0, first_bytes: [], last_bytes: [] }
}

// Call this once the log has been scanned to its last newline.
pub fn Cursor.mark_fresh(edit self) { @is_stale = false }
