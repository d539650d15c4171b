// Where a text can be cut, and why it can then be searched a piece at a time.
part of cards

// Says whether a cut before `at` leaves every card number whole, along with any escape that it
// follows. That can depend on the next few bytes, so it's false near the end, unless a line ends.
pub fn can_cut_at(text: [u8], at: Size) -> Bool {
  require 0 < at <= text.size
  claim result == is_cut(text, at)

  last = text[at - 1]
  if last == '\n' { return true }
  if last.is_digit() or at + longest_escape > text.size { return false }
  if is_separator(last) and text[at].is_digit() { return false }
  for from in max(at - longest_escape, 0)..at {
    if escape_end(text, from) is some(end) and end > at and text[end].is_digit() { return false }
  }

  true
}

pub spec fn is_cut(text: [u8], at: Int) -> Bool {
  if not (0 < at <= text.size) { return false }
  text[at - 1] == '\n'
    or (at + longest_escape <= text.size
      and not text[at - 1].is_digit()
      and not (is_separator(text[at - 1]) and text[at].is_digit())
      and every end in at..at + longest_escape { not splits_escape(text, at, end) })
}

// The digit at `start` comes right after an escape, and `at` is inside that escape.
pub spec fn splits_escape(text: [u8], at: Int, start: Int) -> Bool {
  at < start < text.size
    and has_digit_at(text, start)
    and any from in start - longest_escape..at { is_escape(text, from, start) }
}

// Only an escape lets a number start here, and a search from `at` doesn't see all of that escape.
pub spec fn is_cut_off(text: [u8], at: Int, start: Int) -> Bool {
  is_after_digit(text, start) and splits_escape(text, at, start)
}

// A card starts at `start`, and its hidden digits run up to `hidden_end`.
pub spec fn has_card(policy: Policy, text: [u8], start: Int, hidden_end: Int) -> Bool {
  any layout in layouts {
    is_card(policy, [], text, start, layout) and layout.find_last('*') == hidden_end - start - 1
  }
}

pub spec fn is_piece_of(text: [u8], at: Int, piece: [u8]) -> Bool {
  0 <= at and at + piece.size <= text.size and piece == text[at..at + piece.size]
}

// Each of the text's cards that starts from `at` to `end` is among these, which count from `at`.
pub spec fn include_every_card(
  numbers: [Number],
  policy: Policy,
  text: [u8],
  at: Int,
  end: Int,
) -> Bool {
  every start in at..end {
    every hidden_end: Int {
      if has_card(policy, text, start, hidden_end) and not is_cut_off(text, at, start) {
        any number in numbers {
          at + number.start == start and at + number.hidden_end == hidden_end
        }
      }
    }
  }
}

pub spec fn are_only_cards(numbers: [Number], policy: Policy, text: [u8], at: Int) -> Bool {
  every number in numbers {
    has_card(policy, text, at + number.start, at + number.hidden_end)
  }
}

// The text starts here, or can be cut here.
pub spec fn is_boundary(text: [u8], at: Int) -> Bool {
  opaque
  at == 0 or is_cut(text, at)
}

// A piece that ends here leaves the next one all that it needs to find its numbers.
pub spec fn ends_well(text: [u8], at: Int, end: Int) -> Bool {
  not is_after_digit(text, end) and every start in end..text.size {
    if is_cut_off(text, end, start) { is_cut_off(text, at, start) }
  }
}

// No number is lost, and none is made up, as it could be by a cut in a longer run of digits.
pub proof fn cuts_change_nothing(
  policy: Policy,
  text: [u8],
  at: Size,
  before: [u8],
  seen: [u8],
  size: Size,
  piece: Masked,
) {
  require is_piece_of(text, at, seen),
    is_cut(seen, size),
    policies.is_context_of(text[..at], before)
  require are_cards_of(piece.numbers, policy, before, seen[..size])
  require piece.bytes.size == size, changes_only_cards(piece.bytes, policy, before, seen[..size], 0)
  claim include_every_card(piece.numbers, policy, text, at, at + size)
  claim if not is_after_digit(text, at) { are_only_cards(piece.numbers, policy, text, at) }
  claim ends_well(text, at, at + size)
  claim if not is_after_digit(text, at) { changes_only_cards(piece.bytes, policy, [], text, at) }

  layouts_are_well_formed()
  prove every start in 0..size {
    every layout in layouts {
      is_same_card(policy, text, at, before, seen[..size], start, layout)
    }
  } by {
    number_reads_alike(policy, text, at, before, seen, size, start, layout)
  }

  // Each of the text's cards is one of the piece's too, and so was found.
  prove every start in at..at + size {
    every layout in layouts {
      if is_card(policy, [], text, start, layout) and not is_cut_off(text, at, start) {
        any number in piece.numbers { describes(number, start - at, layout) }
      }
    }
  } by {
    prove is_same_card(policy, text, at, before, seen[..size], start - at, layout)
  }

  if not is_after_digit(text, at) {
    prove every i in 0..size {
      if is_leading_digit_of_card(policy, before, seen[..size], i) {
        is_leading_digit_of_card(policy, [], text, at + i)
      }
    }
  }
}

// The piece has the same number here as the text, and the policy judges it the same way.
spec fn is_same_card(
  policy: Policy,
  text: [u8],
  at: Int,
  before: [u8],
  piece: [u8],
  start: Int,
  layout: [u8],
) -> Bool {
  reads_alike(text, at, piece, start, layout)
    and (start + layout.size > piece.size
      or is_spared(policy, before, piece, start, start + layout.size)
        == is_spared(policy, [], text, at + start, at + start + layout.size))
}

proof fn number_reads_alike(
  policy: Policy,
  text: [u8],
  at: Size,
  before: [u8],
  seen: [u8],
  size: Size,
  start: Size,
  layout: [u8],
) {
  require is_piece_of(text, at, seen), is_cut(seen, size), start < size, is_well_formed(layout)
  require policies.is_context_of(text[..at], before)
  claim is_same_card(policy, text, at, before, seen[..size], start, layout)

  // A number can't reach the piece's end, since it would have the cut in it. Even the `%` of a %20
  // can't come last, since that's an escape with a digit after it.
  if is_likely_number(text, at + start, layout) {
    if layout.get(size - 1 - start) == '%' {
      prove seen[size] == '2' and seen[size + 1] == '0' and seen[size + 2].is_digit()
    }

    prove start + layout.size < size
  }
}

spec fn reads_alike(text: [u8], at: Int, piece: [u8], start: Int, layout: [u8]) -> Bool {
  if is_likely_number(text, at + start, layout) {
    is_likely_number(piece, start, layout) or is_cut_off(text, at, at + start)
  } else {
    not is_likely_number(piece, start, layout) or is_after_digit(text, at)
  }
}

pub proof fn cut_is_boundary(text: [u8], at: Size, seen: [u8], size: Size) {
  require is_piece_of(text, at, seen), is_boundary(text, at), is_cut(seen, size)
  claim is_boundary(text, at + size)
}

proof fn number_is_likely_alike(text: [u8], at: Size, part: [u8], start: Size, layout: [u8]) {
  require is_piece_of(text, at, part), is_boundary(text, at + part.size), is_well_formed(layout)
  require start < at + part.size, at < start + layout.size
  require is_boundary(text, at) or start >= at + longest_escape
  claim is_likely_number(text, start, layout) == is_likely_number(part, start - at, layout)

  if is_likely_number(text, start, layout) {
    no_number_has_a_cut(text, at + part.size, start, layout)
    if start < at { no_number_has_a_cut(text, at, start, layout) }
  }
}

proof fn no_number_has_a_cut(text: [u8], at: Size, start: Size, layout: [u8]) {
  require is_cut(text, at),
    is_well_formed(layout),
    is_likely_number(text, start, layout),
    start < at
  claim start + layout.size < at

  if layout.get(at - 1 - start) == '%' {
    prove text[at] == '2' and text[at + 1] == '0' and text[at + 2].is_digit()
  }
}
