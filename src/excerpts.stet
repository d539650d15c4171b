// Where a scan's first numbers are, and what leads up to each. All hiding of digits in a lead-up is
// done here, by a Collector.
import ./cards

const longest_lead_up = 40

// Any number that reaches into a lead-up is whole in this many bytes, and so is its escape.
pub const look_back = cards.longest_escape + cards.longest_layout + longest_lead_up

pub type Verdict = masked | spared

pub data Excerpt { offset: Size, verdict: Verdict, lead_up: List<u8> }

pub fn Excerpt.line(self, name: Str) -> Text {
  "{name}:{@offset}: {@verdict.name}: {printable(@lead_up)}<number>"
}

fn printable(text: [u8]) -> Text {
  text.map(byte => if byte is ' '..='~' { byte } else { u8('?') }).utf8_lossy()
}

// A piece of a log, with every likely number in it masked, spared or not. Lead-ups are made only of
// these. A piece is masked whole, since what a lead-up has of a number may be too little to
// recognize.
pub type SafePiece { at: Size, bytes: List<u8> }

spec fn has_star_at(pieces: [SafePiece], at: Int) -> Bool {
  any piece in pieces { piece.bytes.get(at - piece.at) == '*' }
}

// These are the 40 bytes before `at`, or all from the start of its line if that's less.
pub spec fn is_lead_up(text: [u8], at: Int, bytes: [u8]) -> Bool {
  from = at - bytes.size
  cards.is_piece_of(text, from, bytes)
    and bytes.size <= 40
    and not bytes.has('\n')
    and (bytes.size == 40 or from == 0 or text[from - 1] == '\n')
}

// The excerpt has its lead-up in the text, with the stars of the resumed pieces as well.
spec fn is_from(text: [u8], resumed: [SafePiece], excerpt: Excerpt) -> Bool {
  from = excerpt.offset - excerpt.lead_up.size
  0 <= from
    and excerpt.offset <= text.size
    and is_lead_up(text, excerpt.offset, text[from..excerpt.offset])
    and every i, byte in excerpt.lead_up {
      byte == if has_star_at(resumed, from + i) { '*' } else { text[from + i] }
    }
}

pub spec fn are_from(text: [u8], resumed: [SafePiece], excerpts: [Excerpt]) -> Bool {
  every excerpt in excerpts { is_from(text, resumed, excerpt) }
}

// Returns the last bytes of two texts, one of which follows the other, from within their last line.
fn lead_up(earlier: [u8], later: [u8]) -> List<u8> {
  claim is_lead_up(earlier + later, earlier.size + later.size, result)
  claim every text: List<u8> {
    every at: Int {
      if is_lead_up(text, at, earlier) and cards.is_piece_of(text, at, later) {
        is_lead_up(text, at + later.size, result)
      }
    }
  }

  near = later.last_items(longest_lead_up)
  text = concat([earlier.last_items(longest_lead_up - near.size), near])
  newline = text.find_last('\n') else return text
  copy text[newline + 1..]
}

// Makes one log's excerpts. It's given the pieces that a pass resumes, then the text above the
// scan, and then the pieces that are scanned, in order.
pub type Collector {
  pub readonly limit: Size,  // for each verdict
  pub readonly resumed: List<SafePiece> = [],
  above: List<u8> = [],  // what leads up to the next piece
  pub readonly masked: List<Excerpt> = [],
  pub readonly spared: List<Excerpt> = [],
}
  claim @masked.size <= @limit and @masked.all(excerpt => excerpt.verdict == :masked)
  claim @spared.size <= @limit and @spared.all(excerpt => excerpt.verdict == :spared)

pub fn Collector.new(limit: Size) -> Collector { Collector { limit } }

pub spec fn Collector.is_empty(self) -> Bool { @masked.is_empty() and @spared.is_empty() }

// Takes a piece as it is before it's resumed. Resuming may mask a part of a spared number, and the
// scan wouldn't recognize the rest.
pub fn Collector.add_resumed(edit self, at: Size, seen: [u8]) {
  if @limit > 0 {
    @resumed.push(SafePiece { at, bytes: cards.mask_all(seen).bytes })
  }
}

// It's as if it had been given this text up to `at`, in pieces of any size.
pub spec fn Collector.has_reached(self, text: [u8], at: Int) -> Bool {
  is_lead_up(text, at, @above)
    and are_from(text, @resumed, @masked)
    and are_from(text, @resumed, @spared)
}

spec fn is_above_scan(above: [u8], text: [u8], at: Int) -> Bool {
  cards.is_piece_of(text, at - above.size, above)
    and above.size >= min(look_back, at)
    and cards.is_boundary(text, at)
}

// `above` is the text before the first piece, of which the last `look_back` bytes are enough.
pub fn Collector.start_scan(edit self, above: [u8]) {
  proved require @is_empty()
  claim @limit == old @limit and @resumed == old @resumed and @is_empty()
  claim every text: List<u8> {
    every shown: List<u8> {
      every at in 0..=text.size {
        if is_above_scan(above, text, at) and cards.is_all_masked(shown, text) {
          @has_reached(shown, at)
        }
      }
    }
  }

  masked = cards.mask_all(above).bytes
  prove every text: List<u8> {
    every shown: List<u8> {
      every at in 0..=text.size {
        if is_above_scan(above, text, at) and cards.is_all_masked(shown, text) {
          cards.is_piece_of(shown, max(at - 40, 0), masked.last_items(40))
        }
      }
    }
  } by {
    cards.part_is_shown_alike(text, at - above.size, above)
  }

  @above = lead_up(masked, [])
}

pub fn Collector.add_scanned(edit self, at: Size, take found: cards.Search) {
  claim @limit == old @limit and @resumed == old @resumed
  claim @masked.size == min(@limit, old @masked.size + cards.count((old found).piece.numbers))
  claim @spared.size
    == min(@limit, old @spared.size + cards.count((old found).spared_apart_from_masked))
  claim every text: List<u8> {
    if (old self).has_reached(text, at) and (old found).shows(text, at) {
      @has_reached(text, at + (old found).piece.bytes.size)
    }
  }

  masked = cards.first_counted(found.piece.numbers, @limit - @masked.size)
  spared = cards.first_counted(found.spared_apart_from_masked, @limit - @spared.size)
  piece = SafePiece { at, bytes: found.mask_spared_too() }

  for number in masked { @masked.push(@excerpt(piece, number, :masked)) }
  for number in spared {
    invariant every text: List<u8> {
      if (old self).has_reached(text, at) and cards.is_piece_of(text, at, piece.bytes) {
        @has_reached(text, at)
      }
    }

    @spared.push(@excerpt(piece, number, :spared))
  }

  @above = lead_up(@above, piece.bytes)
}

fn Collector.excerpt(self, piece: SafePiece, number: cards.Number, verdict: Verdict) -> Excerpt {
  claim result.offset == piece.at + number.start and result.verdict == verdict
  claim every text: List<u8> {
    if is_lead_up(text, piece.at, @above) and cards.is_piece_of(text, piece.at, piece.bytes) {
      is_from(text, @resumed, result)
    }
  }

  offset = piece.at + number.start
  scanned = lead_up(@above, piece.bytes[..number.start])
  Excerpt { offset, verdict, lead_up: with_stars_of(@resumed, offset - scanned.size, scanned) }
}

// Adds the pieces' stars to bytes that are at `from` in the same log.
fn with_stars_of(pieces: [SafePiece], from: Int, take bytes: List<u8>) -> List<u8> {
  claim result.size == (old bytes).size
  claim every i, byte in old bytes {
    result[i] == if has_star_at(pieces, from + i) { '*' } else { byte }
  }

  for piece in pieces {
    for at in max(from, piece.at)..min(from + bytes.size, piece.at + piece.bytes.size) {
      if piece.bytes[at - piece.at] == '*' { bytes[at - from] = '*' }
    }
  }

  bytes
}

pub fn Collector.in_order(self) -> List<Excerpt> {
  claim is_permutation(result, @masked + @spared)
  claim result.count(excerpt => excerpt.verdict == :masked) == @masked.size
  claim result.count(excerpt => excerpt.verdict == :spared) == @spared.size
  claim every i in 1..result.size { result[i - 1].offset <= result[i].offset }

  (@masked + @spared).sorted_by(excerpt => excerpt.offset)
}
