// Finds likely card numbers in bytes, and masks them.

// The ways that a card number is written. `*` is a digit to hide, `#` is one of the last four,
// which stay, and a space stands for a space or a dash.
const layouts: List<Text> = [
  "*********####",
  "**********####",
  "***********####",
  "************####",
  "*************####",
  "**************####",
  "***************####",
  "**** **** *### #",
  "**** **** **## ##",
  "**** **** ***# ###",
  "**** **** **** ####",
  "**** **** **** *### #",
  "**** **** **** **## ##",
  "**** **** **** ***# ###",
  "**** *** **# ###",
  "**** **** *####",
  "**** ****** ####",
  "**** ****** *####",
  "**** ***** **####",
]

const shortest_layout = 13

// Where a card number lies. The digits to hide are those from `start` up to `hidden_end`.
pub data Number { start: Size, hidden_end: Size, end: Size } where start < hidden_end <= end

fn is_separator(byte: u8) -> Bool { byte == ' ' or byte == '-' }

// A card number never has such a byte in it, so text can be cut after one and searched in pieces.
pub fn is_break(byte: u8) -> Bool { not byte.is_digit() and not is_separator(byte) }

fn passes_luhn(written: [u8]) -> Bool {
  var sum = 0, is_doubled = false
  for byte in reverse written {
    if not byte.is_digit() { continue }
    digit = Int(byte - '0')
    sum += if not is_doubled { digit } else if digit < 5 { 2 * digit } else { 2 * digit - 9 }
    is_doubled = not is_doubled
  }

  sum % 10 == 0
}

fn has_digit_at(text: [u8], at: Int) -> Bool { 0 <= at < text.size and text[at].is_digit() }

fn is_number_at(text: [u8], start: Size, layout: [u8]) -> Bool {
  end = start + layout.size
  if end > text.size or has_digit_at(text, start - 1) or has_digit_at(text, end) { return false }

  for i, mark in layout {
    fits = if mark == ' ' { is_separator(text[start + i]) } else { text[start + i].is_digit() }
    if not fits { return false }
  }

  passes_luhn(text[start..end])
}

// Returns every likely number, in order of where it starts. They may overlap, since in a row of
// groups there's no telling which four are the card, and choosing wrongly would leave it readable.
pub fn find(text: [u8]) -> List<Number> {
  var numbers = List<Number>(), start = 0
  while start + shortest_layout <= text.size {
    // Looking from the far end skips most of a log without reading it.
    if text[start..start + shortest_layout].find_last_where(is_break) is some(offset) {
      start += offset + 1
      continue
    }

    if text[start].is_digit() and not has_digit_at(text, start - 1) {
      for layout in layouts {
        if not is_number_at(text, start, layout) { continue }
        last_hidden = layout.find_last('*') else panic("every layout hides a digit")
        numbers.push(Number {
          start,
          hidden_end: start + last_hidden + 1,
          end: start + layout.size,
        })
      }
    }

    start += 1
  }

  numbers
}

// Counts what `find` returned, leaving out each number that overlaps one already counted.
pub fn count(numbers: [Number]) -> Size {
  var counted = 0, end = 0
  for number in numbers {
    if number.start >= end { (counted, end) = (counted + 1, number.end) }
  }

  counted
}

// Bytes in which the numbers at known positions are masked.
pub type Masked { pub readonly bytes: List<u8>, pub readonly numbers: List<Number> }

// Also finishes a number that's partly masked, and does nothing to one that's fully masked.
pub fn mask(take text: List<u8>, take numbers: List<Number>) -> Masked {
  require numbers.all(number => number.end <= text.size)

  for number in numbers {
    for at in number.start..number.hidden_end {
      if text[at].is_digit() { text[at] = '*' }
    }
  }

  Masked { bytes: text, numbers }
}

pub fn find_and_mask(take text: List<u8>) -> Masked {
  numbers = find(text)
  mask(text, numbers)
}

// Masks the card numbers in a file's name or a message, before it's saved or shown.
pub fn masked(text: Str) -> Text {
  find_and_mask(text.bytes).bytes.into_text() else panic("masking only swaps ASCII for ASCII")
}
