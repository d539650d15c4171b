// Why a text that's cut after breaks can be searched a piece at a time.
part of cards

// A likely number starts at `start`, and its hidden digits run up to `hidden_end`.
pub spec fn has_number(text: [u8], start: Int, hidden_end: Int) -> Bool {
  any layout in layouts {
    is_likely_number(text, start, layout) and layout.find_last('*') == hidden_end - start - 1
  }
}

pub spec fn is_piece_of(text: [u8], at: Int, piece: [u8]) -> Bool {
  0 <= at and at + piece.size <= text.size and piece == text[at..at + piece.size]
}

pub spec fn is_after_break(text: [u8], at: Int) -> Bool {
  at == 0 or (0 < at <= text.size and is_break(text[at - 1]))
}

// Each of the text's numbers that starts from `at` to `end` is among these, which count from `at`.
pub spec fn are_all_numbers(numbers: [Number], text: [u8], at: Int, end: Int) -> Bool {
  every start in at..end {
    every hidden_end: Int {
      if has_number(text, start, hidden_end) {
        any number in numbers {
          at + number.start == start and at + number.hidden_end == hidden_end
        }
      }
    }
  }
}

pub spec fn are_only_numbers(numbers: [Number], text: [u8], at: Int) -> Bool {
  every number in numbers { has_number(text, at + number.start, at + number.hidden_end) }
}

// What `find` returns for a piece.
pub spec fn are_numbers_of(numbers: [Number], piece: [u8]) -> Bool {
  (every number in numbers { is_genuine(number, piece) }) and every at in 0..piece.size {
    every layout in layouts { is_covered(numbers, piece, at, layout) }
  }
}

// No number is lost, and none is made up, as it could be by a cut in a longer run of digits.
pub proof fn cuts_change_nothing(text: [u8], at: Size, piece: [u8], numbers: [Number]) {
  require is_piece_of(text, at, piece), is_after_break(piece, piece.size)
  require are_numbers_of(numbers, piece)
  claim are_all_numbers(numbers, text, at, at + piece.size)
  claim if is_after_break(text, at) { are_only_numbers(numbers, text, at) }

  // A number can't reach past the piece's end, since it would have the break in it.
  prove every start in 0..piece.size {
    every layout in layouts { reads_alike(text, at, piece, start, layout) }
  }
}

spec fn reads_alike(text: [u8], at: Int, piece: [u8], start: Int, layout: [u8]) -> Bool {
  if is_likely_number(text, at + start, layout) {
    is_likely_number(piece, start, layout)
  } else {
    not (is_likely_number(piece, start, layout) and is_after_break(text, at))
  }
}
