// Where a scan's first numbers are, and what leads up to each.
import ./cards

pub const longest_lead_up = 40

pub type Verdict = masked | spared

pub data Excerpt { offset: Size, verdict: Verdict, lead_up: List<u8> }

pub fn Excerpt.line(self, name: Str) -> Text {
  "{name}:{@offset}: {@verdict.name}: {printable(@lead_up)}<number>"
}

fn printable(text: [u8]) -> Text {
  text.map(byte => if byte is ' '..='~' { byte } else { u8('?') }).utf8_lossy()
}

// These are the 40 bytes before `at`, or all from the start of its line if that's less.
pub spec fn is_lead_up(text: [u8], at: Int, bytes: [u8]) -> Bool {
  from = at - bytes.size
  cards.is_piece_of(text, from, bytes)
    and bytes.size <= 40
    and not bytes.has('\n')
    and (bytes.size == 40 or from == 0 or text[from - 1] == '\n')
}

pub spec fn are_from(text: [u8], excerpts: [Excerpt]) -> Bool {
  every excerpt in excerpts { is_lead_up(text, excerpt.offset, excerpt.lead_up) }
}

// Returns the last bytes of two texts, one of which follows the other, from within their last line.
fn lead_up(earlier: [u8], later: [u8]) -> List<u8> {
  claim is_lead_up(earlier + later, earlier.size + later.size, result)
  claim every text: List<u8> {
    every at: Int {
      if is_lead_up(text, at, earlier) and cards.is_piece_of(text, at, later) {
        is_lead_up(text, at + later.size, result)
      }
    }
  }

  near = later.last_items(longest_lead_up)
  text = concat([earlier.last_items(longest_lead_up - near.size), near])
  newline = text.find_last('\n') else return text
  copy text[newline + 1..]
}

// Takes a scan's pieces in order. It only sees them once they're masked, since one card may lead up
// to another, and what's left of it in a lead-up may be too little to recognize.
pub type Collector {
  pub readonly limit: Size,  // for each verdict
  above: List<u8>,           // what leads up to the next piece
  pub readonly masked: List<Excerpt> = [],
  pub readonly spared: List<Excerpt> = [],
}
  claim @masked.size <= @limit and @masked.all(excerpt => excerpt.verdict == :masked)
  claim @spared.size <= @limit and @spared.all(excerpt => excerpt.verdict == :spared)

// It's as if it had been given this text up to `at`, in pieces of any size.
pub spec fn Collector.has_reached(self, text: [u8], at: Int) -> Bool {
  is_lead_up(text, at, @above) and are_from(text, @masked) and are_from(text, @spared)
}

// `scrubbed` is what leads up to the first piece.
pub fn Collector.new(limit: Size, scrubbed: [u8]) -> Collector {
  Collector { limit, above: lead_up(scrubbed, []) }
}

pub fn Collector.add(edit self, at: Size, piece: cards.Masked, spared: [cards.Number]) {
  claim @limit == old @limit
  claim @masked.size == min(@limit, old @masked.size + cards.count(piece.numbers))
  claim @spared.size == min(@limit, old @spared.size + cards.count(spared))
  claim every text: List<u8> {
    if (old self).has_reached(text, at) and cards.is_piece_of(text, at, piece.bytes) {
      @has_reached(text, at + piece.bytes.size)
    }
  }

  for number in cards.first_counted(piece.numbers, @limit - @masked.size) {
    @masked.push(@excerpt(at, piece, number, :masked))
  }

  for number in cards.first_counted(spared, @limit - @spared.size) {
    invariant every text: List<u8> {
      if (old self).has_reached(text, at) and cards.is_piece_of(text, at, piece.bytes) {
        @has_reached(text, at)
      }
    }

    @spared.push(@excerpt(at, piece, number, :spared))
  }

  @above = lead_up(@above, piece.bytes)
}

fn Collector.excerpt(
  self,
  at: Size,
  piece: cards.Masked,
  number: cards.Number,
  verdict: Verdict,
) -> Excerpt {
  claim result.offset == at + number.start and result.verdict == verdict
  claim every text: List<u8> {
    if is_lead_up(text, at, @above) and cards.is_piece_of(text, at, piece.bytes) {
      is_lead_up(text, result.offset, result.lead_up)
    }
  }

  Excerpt {
    offset: at + number.start,
    verdict,
    lead_up: lead_up(@above, piece.bytes[..number.start]),
  }
}

pub fn Collector.in_order(self) -> List<Excerpt> {
  claim is_permutation(result, @masked + @spared)
  claim result.count(excerpt => excerpt.verdict == :masked) == @masked.size
  claim result.count(excerpt => excerpt.verdict == :spared) == @spared.size
  claim every i in 1..result.size { result[i - 1].offset <= result[i].offset }

  (@masked + @spared).sorted_by(excerpt => excerpt.offset)
}
