// Finds likely card numbers in bytes, and masks them.
part cuts

// The ways that a card number is written. `*` is a digit to hide, `#` is one of the last four,
// which stay, and a space stands for a space or a dash.
const layouts: List<Text> = [
  "*********####",
  "**********####",
  "***********####",
  "************####",
  "*************####",
  "**************####",
  "***************####",
  "**** **** *### #",
  "**** **** **## ##",
  "**** **** ***# ###",
  "**** **** **** ####",
  "**** **** **** *### #",
  "**** **** **** **## ##",
  "**** **** **** ***# ###",
  "**** *** **# ###",
  "**** **** *####",
  "**** ****** ####",
  "**** ****** *####",
  "**** ***** **####",
]

const shortest_layout = 13
pub const longest_escape = 6

// Where a card number lies. The digits to hide are those from `start` up to `hidden_end`.
pub data Number { start: Size, hidden_end: Size, end: Size } where start < hidden_end <= end

fn is_separator(byte: u8) -> Bool { byte == ' ' or byte == '-' }

// A card number never has such a byte in it.
fn is_break(byte: u8) -> Bool { not byte.is_digit() and not is_separator(byte) }

// Every second digit from the right is doubled, and the digits of the results are added up.
spec fn luhn_sum(written: [u8]) -> Int {
  if written.is_empty() { return 0 }
  rest = written[1..]
  if not written[0].is_digit() { return luhn_sum(rest) }
  product = (Int(written[0]) - 48) * (1 + rest.count(byte => byte.is_digit()) % 2)
  product / 10 + product % 10 + luhn_sum(rest)
}

// An escape is `%` and two hex digits, `\x` and two, or `\u` and four.
spec fn is_escape(text: [u8], from: Int, end: Int) -> Bool {
  if from < 0 or end > text.size or end < from + 3 { return false }
  digits = if end == from + 6 { 4 } else { 2 }
  has_opening = (end == from + 3 and text[from] == '%')
    or (end == from + 4 and text[from] == '\\' and text[from + 1] == 'x')
    or (end == from + 6 and text[from] == '\\' and text[from + 1] == 'u')
  has_opening and every at in end - digits..end { text[at] is '0'..='9' | 'a'..='f' | 'A'..='F' }
}

spec fn may_start_at(text: [u8], start: Int) -> Bool {
  not is_after_digit(text, start)
    or any from in start - longest_escape..start { is_escape(text, from, start) }
}

pub spec fn is_after_digit(text: [u8], at: Int) -> Bool {
  0 < at <= text.size and text[at - 1].is_digit()
}

spec fn is_likely_number(text: [u8], start: Int, layout: [u8]) -> Bool {
  end = start + layout.size
  0 <= start
    and end <= text.size
    and may_start_at(text, start)
    and (end == text.size or not text[end].is_digit())
    and every i in 0..layout.size {
      if layout[i] == ' ' { text[start + i] is ' ' | '-' } else { text[start + i].is_digit() }
    }
    and luhn_sum(text[start..end]) % 10 == 0
}

fn passes_luhn(written: [u8]) -> Bool {
  claim result == (luhn_sum(written) % 10 == 0)

  var sum = 0, is_doubled = false
  for at, byte in reverse written {
    invariant sum == luhn_sum(written[at..])
    invariant is_doubled == (written[at..].count(each => each.is_digit()) % 2 == 1)

    if not byte.is_digit() { continue }
    digit = Int(byte - '0')
    sum += if not is_doubled { digit } else if digit < 5 { 2 * digit } else { 2 * digit - 9 }
    is_doubled = not is_doubled
  }

  sum % 10 == 0
}

fn has_digit_at(text: [u8], at: Int) -> Bool { 0 <= at < text.size and text[at].is_digit() }

// Returns where the escape that starts at `from` ends, if one does.
fn escape_end(text: [u8], from: Size) -> Size? {
  require from <= text.size
  claim every end: Int { (result == end) == is_escape(text, from, end) }

  (opening, size) = match text[from..] {
    ['%', ..] => (1, 3)
    ['\\', 'x', ..] => (2, 4)
    ['\\', 'u', ..] => (2, 6)
    else => return none
  }

  digits = try text.slice(from + opening, from + size)
  if digits.all(byte => byte.to_digit(16) is not none) { from + size } else { none }
}

fn can_start_at(text: [u8], start: Size) -> Bool {
  require start <= text.size
  claim result == may_start_at(text, start)

  if not has_digit_at(text, start - 1) { return true }
  for from in max(start - longest_escape, 0)..start {
    if escape_end(text, from) == start { return true }
  }

  false
}

fn is_number_at(text: [u8], start: Size, layout: [u8]) -> Bool {
  proved require may_start_at(text, start)
  claim result == is_likely_number(text, start, layout)

  end = start + layout.size
  if end > text.size or has_digit_at(text, end) { return false }

  for i, mark in layout {
    fits = if mark == ' ' { is_separator(text[start + i]) } else { text[start + i].is_digit() }
    if not fits { return false }
  }

  passes_luhn(text[start..end])
}

spec fn describes(number: Number, start: Int, layout: [u8]) -> Bool {
  number.start == start
    and number.end == start + layout.size
    and layout.find_last('*') == number.hidden_end - start - 1
}

// If a likely number with this layout starts at `at`, it's among `numbers`.
spec fn is_covered(numbers: [Number], text: [u8], at: Int, layout: [u8]) -> Bool {
  if is_likely_number(text, at, layout) {
    any number in numbers { describes(number, at, layout) }
  }
}

spec fn is_genuine(number: Number, text: [u8]) -> Bool {
  any layout in layouts {
    is_likely_number(text, number.start, layout) and describes(number, number.start, layout)
  }
}

fn numbers_at(text: [u8], start: Size) -> List<Number> {
  proved require may_start_at(text, start)
  claim every number in result { is_genuine(number, text) }
  claim every layout in layouts { is_covered(result, text, start, layout) }

  var numbers = List<Number>()
  for layout in layouts {
    if not is_number_at(text, start, layout) { continue }
    last_hidden = layout.find_last('*') else panic("every layout hides a digit")
    numbers.push(Number { start, hidden_end: start + last_hidden + 1, end: start + layout.size })
  }

  numbers
}

// Returns every likely number, in order of where it starts. They may overlap, since in a row of
// groups there's no telling which four are the card, and choosing wrongly would leave it readable.
pub fn find(text: [u8]) -> List<Number> {
  claim every number in result { is_genuine(number, text) }
  claim every at in 0..text.size {
    every layout in layouts { is_covered(result, text, at, layout) }
  }

  var numbers = List<Number>(), start = 0
  while start + shortest_layout <= text.size {
    invariant every at in 0..start {
      every layout in layouts { is_covered(numbers, text, at, layout) }
    }

    // Looking from the far end skips most of a log without reading it.
    if text[start..start + shortest_layout].find_last_where(is_break) is some(offset) {
      start += offset + 1
      continue
    }

    if text[start].is_digit() and can_start_at(text, start) {
      numbers.extend(numbers_at(text, start))
    }

    start += 1
  }

  numbers
}

// Counts what `find` returned, leaving out each number that overlaps one already counted.
pub fn count(numbers: [Number]) -> Size {
  var counted = 0, end = 0
  for number in numbers {
    if number.start >= end { (counted, end) = (counted + 1, number.end) }
  }

  counted
}

spec fn is_hidden(numbers: [Number], at: Int) -> Bool {
  any number in numbers { number.start <= at < number.hidden_end }
}

// Bytes in which the numbers at known positions are masked.
pub type Masked { pub readonly bytes: List<u8>, pub readonly numbers: List<Number> }
  claim every number in @numbers { number.end <= @bytes.size }
  claim every at, byte in @bytes {
    if is_hidden(@numbers, at) { not byte.is_digit() }
  }

// Also finishes a number that's partly masked, and does nothing to one that's fully masked.
pub fn mask(take text: List<u8>, take numbers: List<Number>) -> Masked {
  require numbers.all(number => number.end <= text.size)
  claim result.numbers == old numbers and result.bytes.size == (old text).size
  claim every at, byte in old text {
    result.bytes[at] == if byte.is_digit() and is_hidden(old numbers, at) { '*' } else { byte }
  }

  for number in numbers {
    for at in number.start..number.hidden_end {
      if text[at].is_digit() { text[at] = '*' }
    }
  }

  Masked { bytes: text, numbers }
}

pub fn find_and_mask(take text: List<u8>) -> Masked {
  claim result.bytes.size == (old text).size and result.numbers == find(old text)

  // No likely number is left readable.
  claim every start in 0..(old text).size {
    every layout in layouts {
      if is_likely_number(old text, start, layout) {
        every i in 0..layout.size {
          if layout[i] == '*' { result.bytes[start + i] == '*' }
        }
      }
    }
  }

  // Nothing is lost but their leading digits.
  claim every number in result.numbers { is_genuine(number, old text) }
  claim every at, byte in old text {
    result.bytes[at] == byte or (byte.is_digit() and is_hidden(result.numbers, at))
  }

  numbers = find(text)
  mask(text, numbers)
}

// Masks numbers that were found earlier. Returns none if one has no star yet and fails the Luhn
// test, since other digits have then taken its place.
pub fn mask_again(take text: List<u8>, numbers: List<Number>) -> Masked? {
  require numbers.all(number => number.end <= text.size)
  claim (result is not none) == every number in numbers { may_be_card(old text, number) }
  claim if result is some(piece) { piece == mask(old text, numbers) }

  for number in numbers {
    written = text[number.start..number.end]
    if not written.has('*') and not passes_luhn(written) { return none }
  }

  mask(text, numbers)
}

spec fn may_be_card(text: [u8], number: Number) -> Bool {
  written = text[number.start..number.end]
  written.has('*') or luhn_sum(written) % 10 == 0
}

// Each byte may or may not have been overwritten, in any order.
pub spec fn is_partly_masked(text: [u8], original: [u8], piece: Masked) -> Bool {
  text.size == original.size
    and text.size == piece.bytes.size
    and every at in 0..text.size { text[at] == original[at] or text[at] == piece.bytes[at] }
}

pub proof fn any_part_is_finished(original: List<u8>, text: List<u8>) {
  require is_partly_masked(text, original, find_and_mask(original))
  claim mask_again(text, find(original)) == find_and_mask(original)
}

// Where these numbers are hidden, each text may have any digit, or a star.
pub spec fn differ_only_in_hidden_digits(a: [u8], b: [u8], numbers: [Number]) -> Bool {
  a.size == b.size and every at in 0..a.size {
    a[at] == b[at]
      or (is_hidden(numbers, at) and a[at] is '0'..='9' | '*' and b[at] is '0'..='9' | '*')
  }
}

// A batch and a bookmark only learn of a piece from its Masked, which says where the numbers were
// and nothing else about their hidden digits.
pub proof fn hidden_digits_leave_no_trace(a: List<u8>, b: List<u8>) {
  require find(a) == find(b), differ_only_in_hidden_digits(a, b, find(a))
  claim find_and_mask(a) == find_and_mask(b)
}

// Masks the card numbers in a file's name or a message, before it's saved or shown.
pub fn masked(text: Str) -> Text {
  claim result.bytes == find_and_mask(text.bytes).bytes

  find_and_mask(text.bytes).bytes.into_text() else panic("masking only swaps ASCII for ASCII")
}
