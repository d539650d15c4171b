// Where a scan's first numbers are, and what leads up to each.
import ./cards

const longest_lead_up = 40

// Any number that reaches into a lead-up is whole in this many bytes, and so is its escape.
pub const look_back = cards.longest_escape + cards.longest_layout + longest_lead_up

pub type Verdict = masked | spared

pub data Excerpt { offset: Size, verdict: Verdict, lead_up: List<u8> }

pub fn Excerpt.line(self, name: Str) -> Text {
  "{name}:{@offset}: {@verdict.name}: {printable(@lead_up)}<number>"
}

fn printable(text: [u8]) -> Text {
  text.map(byte => if byte is ' '..='~' { byte } else { u8('?') }).utf8_lossy()
}

// A piece that's about to be resumed, with every likely number in it masked. Resuming may mask a
// part of a spared one, and a scan wouldn't recognize the rest.
pub type Stencil { at: Size, bytes: List<u8> }

pub fn Stencil.new(at: Size, piece: [u8]) -> Stencil {
  Stencil { at, bytes: cards.find_and_mask(piece).bytes }
}

// Adds the stencil's stars to the lead-up.
pub fn Excerpt.apply(edit self, stencil: Stencil) {
  from = @offset - @lead_up.size
  for at in max(from, stencil.at)..min(@offset, stencil.at + stencil.bytes.size) {
    if stencil.bytes[at - stencil.at] == '*' { @lead_up[at - from] = '*' }
  }
}

// These are the 40 bytes before `at`, or all from the start of its line if that's less.
pub spec fn is_lead_up(text: [u8], at: Int, bytes: [u8]) -> Bool {
  from = at - bytes.size
  cards.is_piece_of(text, from, bytes)
    and bytes.size <= 40
    and not bytes.has('\n')
    and (bytes.size == 40 or from == 0 or text[from - 1] == '\n')
}

pub spec fn are_from(text: [u8], excerpts: [Excerpt]) -> Bool {
  every excerpt in excerpts { is_lead_up(text, excerpt.offset, excerpt.lead_up) }
}

// Returns the last bytes of two texts, one of which follows the other, from within their last line.
fn lead_up(earlier: [u8], later: [u8]) -> List<u8> {
  claim is_lead_up(earlier + later, earlier.size + later.size, result)
  claim every text: List<u8> {
    every at: Int {
      if is_lead_up(text, at, earlier) and cards.is_piece_of(text, at, later) {
        is_lead_up(text, at + later.size, result)
      }
    }
  }

  near = later.last_items(longest_lead_up)
  text = concat([earlier.last_items(longest_lead_up - near.size), near])
  newline = text.find_last('\n') else return text
  copy text[newline + 1..]
}

// Takes a scan's pieces in order. It masks every likely number in one before it quotes from it,
// since one may lead up to another, and what's left of it in a lead-up may be too little to
// recognize.
pub type Collector {
  pub readonly limit: Size,  // for each verdict
  above: List<u8>,           // what leads up to the next piece
  pub readonly masked: List<Excerpt> = [],
  pub readonly spared: List<Excerpt> = [],
}
  claim @masked.size <= @limit and @masked.all(excerpt => excerpt.verdict == :masked)
  claim @spared.size <= @limit and @spared.all(excerpt => excerpt.verdict == :spared)

// It's as if it had been given this text up to `at`, in pieces of any size.
pub spec fn Collector.has_reached(self, text: [u8], at: Int) -> Bool {
  is_lead_up(text, at, @above) and are_from(text, @masked) and are_from(text, @spared)
}

spec fn is_above_scan(above: [u8], text: [u8], at: Int) -> Bool {
  cards.is_piece_of(text, at - above.size, above)
    and above.size >= min(look_back, at)
    and cards.is_boundary(text, at)
}

// `above` is the text before the first piece, of which the last `look_back` bytes are enough.
pub fn Collector.new(limit: Size, above: [u8]) -> Collector {
  claim result.limit == limit and result.masked.is_empty() and result.spared.is_empty()
  claim every text: List<u8> {
    every shown: List<u8> {
      every at in 0..=text.size {
        if is_above_scan(above, text, at) and cards.is_all_masked(shown, text) {
          result.has_reached(shown, at)
        }
      }
    }
  }

  masked = cards.find_and_mask(above).bytes
  prove every text: List<u8> {
    every shown: List<u8> {
      every at in 0..=text.size {
        if is_above_scan(above, text, at) and cards.is_all_masked(shown, text) {
          cards.is_piece_of(shown, max(at - 40, 0), masked.last_items(40))
        }
      }
    }
  } by {
    cards.part_is_shown_alike(text, at - above.size, above)
  }

  Collector { limit, above: lead_up(masked, []) }
}

pub fn Collector.add(edit self, at: Size, take found: cards.Search) {
  claim @limit == old @limit
  claim @masked.size == min(@limit, old @masked.size + cards.count((old found).piece.numbers))
  claim @spared.size == min(@limit, old @spared.size + cards.count((old found).spared))
  claim every text: List<u8> {
    if (old self).has_reached(text, at) and (old found).shows(text, at) {
      @has_reached(text, at + (old found).piece.bytes.size)
    }
  }

  masked = cards.first_counted(found.piece.numbers, @limit - @masked.size)
  spared = cards.first_counted(found.spared, @limit - @spared.size)
  piece = found.all_masked()

  for number in masked { @masked.push(@excerpt(at, piece, number, :masked)) }
  for number in spared {
    invariant every text: List<u8> {
      if (old self).has_reached(text, at) and cards.is_piece_of(text, at, piece) {
        @has_reached(text, at)
      }
    }

    @spared.push(@excerpt(at, piece, number, :spared))
  }

  @above = lead_up(@above, piece)
}

fn Collector.excerpt(
  self,
  at: Size,
  piece: [u8],
  number: cards.Number,
  verdict: Verdict,
) -> Excerpt {
  claim result.offset == at + number.start and result.verdict == verdict
  claim every text: List<u8> {
    if is_lead_up(text, at, @above) and cards.is_piece_of(text, at, piece) {
      is_lead_up(text, result.offset, result.lead_up)
    }
  }

  Excerpt { offset: at + number.start, verdict, lead_up: lead_up(@above, piece[..number.start]) }
}

pub fn Collector.in_order(self) -> List<Excerpt> {
  claim is_permutation(result, @masked + @spared)
  claim result.count(excerpt => excerpt.verdict == :masked) == @masked.size
  claim result.count(excerpt => excerpt.verdict == :spared) == @spared.size
  claim every i in 1..result.size { result[i - 1].offset <= result[i].offset }

  (@masked + @spared).sorted_by(excerpt => excerpt.offset)
}
