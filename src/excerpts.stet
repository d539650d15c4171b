// Where a scan's first numbers are, and what leads up to each.
import ./cards

pub const longest_lead_up = 40

pub type Verdict = masked | spared

pub data Excerpt { offset: Size, verdict: Verdict, lead_up: List<u8> }

pub fn Excerpt.line(self, name: Str) -> Text {
  "{name}:{@offset}: {@verdict.name}: {printable(@lead_up)}<number>"
}

fn printable(text: [u8]) -> Text {
  text.map(byte => if byte is ' '..='~' { byte } else { u8('?') }).utf8_lossy()
}

// Returns the last bytes of two texts, one of which follows the other, from within their last line.
fn lead_up(earlier: [u8], later: [u8]) -> List<u8> {
  near = later.last_items(longest_lead_up)
  text = concat([earlier.last_items(longest_lead_up - near.size), near])
  newline = text.find_last('\n') else return text
  copy text[newline + 1..]
}

// Takes a scan's pieces in order. It only sees them once they're masked, since one card may lead up
// to another, and what's left of it in a lead-up may be too little to recognize.
pub type Collector {
  limit: Size,      // for each verdict
  above: List<u8>,  // what leads up to the next piece
  masked: List<Excerpt> = [],
  spared: List<Excerpt> = [],
}

// `scrubbed` is what leads up to the first piece.
pub fn Collector.new(limit: Size, scrubbed: [u8]) -> Collector {
  Collector { limit, above: lead_up(scrubbed, []) }
}

pub fn Collector.add(edit self, at: Size, piece: cards.Masked, spared: [cards.Number]) {
  for number in cards.first_counted(piece.numbers, @limit - @masked.size) {
    @masked.push(@excerpt(at, piece, number, :masked))
  }

  for number in cards.first_counted(spared, @limit - @spared.size) {
    @spared.push(@excerpt(at, piece, number, :spared))
  }

  @above = lead_up(@above, piece.bytes)
}

fn Collector.excerpt(
  self,
  at: Size,
  piece: cards.Masked,
  number: cards.Number,
  verdict: Verdict,
) -> Excerpt {
  Excerpt {
    offset: at + number.start,
    verdict,
    lead_up: lead_up(@above, piece.bytes[..number.start]),
  }
}

pub fn Collector.in_order(self) -> List<Excerpt> {
  (@masked + @spared).sorted_by(excerpt => excerpt.offset)
}
