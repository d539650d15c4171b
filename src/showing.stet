// What may be shown of a text, which is all but the leading digits of its likely numbers, spared or
// not. It doesn't depend on a policy, or on where the text is cut.
part of cards

spec fn is_leading_digit_of_likely_number(text: [u8], at: Int) -> Bool {
  opaque
  any start in 0..=at {
    any layout in layouts {
      is_likely_number(text, start, layout) and layout.get(at - start) == '*'
    }
  }
}

spec fn public_byte(text: [u8], at: Int) -> u8? {
  if is_leading_digit_of_likely_number(text, at) { '*' } else { text.get(at) }
}

// `shown` is the text with a star for each of those digits, and no other change.
pub spec fn is_all_masked(shown: [u8], text: [u8]) -> Bool {
  opaque
  shown.size == text.size and every at, byte in shown { byte == public_byte(text, at) }
}

spec fn Search.shown_at(self, at: Int) -> u8? {
  byte = try @piece.bytes.get(at)
  if byte.is_digit() and is_listed_position(@spared, @piece.bytes, at) { '*' } else { byte }
}

// With its spared numbers masked too, the piece is the part of `shown` at `at`.
pub spec fn Search.shows(self, shown: [u8], at: Int) -> Bool {
  opaque
  every i in 0..@piece.bytes.size { shown.get(at + i) == @shown_at(i) }
}

// Returns the piece as it would be with no policy.
pub fn Search.mask_spared_too(take self) -> List<u8> {
  claim result.size == (old self).piece.bytes.size and (old self).shows(result, 0)

  Search { piece, spared, .. } = take self
  mask_listed(take piece.bytes, spared).bytes
}

proof fn found_numbers_list_the_leading_digits(found: [Number], text: [u8], at: Size) {
  require at < text.size, every number in found { is_genuine(number, text) }
  require every start in 0..text.size {
    every layout in layouts { is_covered(found, text, start, layout) }
  }

  claim is_leading_digit_of_likely_number(text, at)
    == (text[at].is_digit() and is_listed_position(found, text, at))

  found_numbers_hide_their_stars(found, text)
}

// From `from` on, the part of the text at `at` gets the same stars by itself as it does in the
// text.
pub spec fn is_shown_alike(text: [u8], at: Int, part: [u8], from: Int) -> Bool {
  every i in from..part.size { public_byte(part, i) == public_byte(text, at + i) }
}

// A part that starts just anywhere may have the end of a number, or of an escape, at its start.
pub proof fn part_is_shown_alike(text: [u8], at: Size, part: [u8]) {
  require is_piece_of(text, at, part), is_boundary(text, at + part.size)
  claim is_shown_alike(text, at, part, longest_escape + longest_layout)
  claim if is_boundary(text, at) { is_shown_alike(text, at, part, 0) }

  prove every i in 0..part.size {
    if is_boundary(text, at) or i >= longest_escape + longest_layout {
      is_leading_digit_of_likely_number(part, i) == is_leading_digit_of_likely_number(text, at + i)
    }
  } by {
    byte_is_shown_alike(text, at, part, i)
  }
}

proof fn byte_is_shown_alike(text: [u8], at: Size, part: [u8], i: Size) {
  require is_piece_of(text, at, part), is_boundary(text, at + part.size), i < part.size
  require is_boundary(text, at) or i >= longest_escape + longest_layout
  claim is_leading_digit_of_likely_number(part, i)
    == is_leading_digit_of_likely_number(text, at + i)

  layouts_are_well_formed()
  prove every start in 0..=at + i {
    every layout in layouts {
      if layout.get(at + i - start) == '*' {
        is_likely_number(text, start, layout) == is_likely_number(part, start - at, layout)
      }
    }
  } by {
    number_is_likely_alike(text, at, part, start, layout)
  }
}
