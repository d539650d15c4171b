// Finds likely card numbers in bytes, and masks them.
part cuts, layout_facts, showing

import ./policies { Policy }

// The ways that a card number is written. `*` is a digit to hide, `#` is one of the last four,
// which stay, and a space stands for a space, a dash or a plus.
const plain_layouts: List<Text> = [
  "*********####",
  "**********####",
  "***********####",
  "************####",
  "*************####",
  "**************####",
  "***************####",
  "**** **** *### #",
  "**** **** **## ##",
  "**** **** ***# ###",
  "**** **** **** ####",
  "**** **** **** *### #",
  "**** **** **** **## ##",
  "**** **** **** ***# ###",
  "**** *** **# ###",
  "**** **** *####",
  "**** ****** ####",
  "**** ****** *####",
  "**** ***** **####",
]

// Any of those spaces may be written as %20 instead.
const layouts: List<Text> = plain_layouts.flat_map(spellings)

fn spellings(layout: Text) -> List<Text> {
  (group, some(rest)) = layout.cut(' ') else return [layout]
  spellings(rest).flat_map(tail => ["{group} {tail}", "{group}%20{tail}"])
}

const shortest_layout = 13
pub const longest_layout = 31
const shortest_first_group = 4
pub const longest_escape = 6

// Where a card number lies. The digits to hide are its own from `start` up to `hidden_end`.
pub data Number { start: Size, hidden_end: Size, end: Size } where start < hidden_end <= end

fn is_separator(byte: u8) -> Bool { byte is ' ' | '-' | '+' }

// A card number never has such a byte in it.
fn is_break(byte: u8) -> Bool { not (byte.is_digit() or is_separator(byte) or byte == '%') }

// Every second digit from the right is doubled, and the digits of the results are added up.
// A %20 adds nothing, and since it has two digits, it doesn't change which ones are doubled.
spec fn luhn_sum(written: [u8]) -> Int {
  if written.is_empty() { return 0 }
  if written.starts_with("%20") { return luhn_sum(written[3..]) }
  rest = written[1..]
  if not written[0].is_digit() { return luhn_sum(rest) }
  product = (Int(written[0]) - 48) * (1 + rest.count(byte => byte.is_digit()) % 2)
  product / 10 + product % 10 + luhn_sum(rest)
}

// An escape is `%` and two hex digits, `\x` and two, or `\u` and four.
spec fn is_escape(text: [u8], from: Int, end: Int) -> Bool {
  if from < 0 or end > text.size or end < from + 3 { return false }
  digits = if end == from + 6 { 4 } else { 2 }
  has_opening = (end == from + 3 and text[from] == '%')
    or (end == from + 4 and text[from] == '\\' and text[from + 1] == 'x')
    or (end == from + 6 and text[from] == '\\' and text[from + 1] == 'u')
  has_opening and every at in end - digits..end { text[at] is '0'..='9' | 'a'..='f' | 'A'..='F' }
}

spec fn may_start_at(text: [u8], start: Int) -> Bool {
  not is_after_digit(text, start)
    or any from in start - longest_escape..start { is_escape(text, from, start) }
}

pub spec fn is_after_digit(text: [u8], at: Int) -> Bool {
  0 < at <= text.size and text[at - 1].is_digit()
}

spec fn stands_for(mark: u8, byte: u8) -> Bool {
  match mark {
    '*' | '#' => byte.is_digit()
    ' ' => byte is ' ' | '-' | '+'
    else => byte == mark
  }
}

spec fn is_likely_number(text: [u8], start: Int, layout: [u8]) -> Bool {
  end = start + layout.size
  0 <= start
    and end <= text.size
    and may_start_at(text, start)
    and (end == text.size or not text[end].is_digit())
    and every i in 0..layout.size { stands_for(layout[i], text[start + i]) }
    and luhn_sum(text[start..end]) % 10 == 0
}

fn passes_luhn(written: [u8]) -> Bool {
  claim result == (luhn_sum(written) % 10 == 0)

  var sum = 0, at = 0, is_doubled = written.count(byte => byte.is_digit()) % 2 == 0
  while at < written.size {
    invariant at <= written.size and sum + luhn_sum(written[at..]) == luhn_sum(written)
    invariant is_doubled == (written[at..].count(byte => byte.is_digit()) % 2 == 0)

    if written[at..].starts_with("%20") {
      at += 3
      continue
    }

    if written[at].is_digit() {
      digit = Int(written[at] - '0')
      sum += if not is_doubled { digit } else if digit < 5 { 2 * digit } else { 2 * digit - 9 }
      is_doubled = not is_doubled
    }

    at += 1
  }

  sum % 10 == 0
}

fn has_digit_at(text: [u8], at: Int) -> Bool { 0 <= at < text.size and text[at].is_digit() }

// Returns where the escape that starts at `from` ends, if one does.
fn escape_end(text: [u8], from: Size) -> Size? {
  require from <= text.size
  claim every end: Int { (result == end) == is_escape(text, from, end) }

  (opening, size) = match text[from..] {
    ['%', ..] => (1, 3)
    ['\\', 'x', ..] => (2, 4)
    ['\\', 'u', ..] => (2, 6)
    else => return none
  }

  digits = try text.slice(from + opening, from + size)
  if digits.all(byte => byte.to_digit(16) is not none) { from + size } else { none }
}

fn can_start_at(text: [u8], start: Size) -> Bool {
  require start <= text.size
  claim result == may_start_at(text, start)

  not has_digit_at(text, start - 1)
    or [3, 4, 6].any(size => size <= start and escape_end(text, start - size) == start)
}

fn is_number_at(text: [u8], start: Size, layout: [u8]) -> Bool {
  proved require may_start_at(text, start)
  claim result == is_likely_number(text, start, layout)

  end = start + layout.size
  if end > text.size or has_digit_at(text, end) { return false }

  for i, mark in layout {
    byte = text[start + i]
    fits = match mark {
      '*' | '#' => byte.is_digit()
      ' ' => is_separator(byte)
      else => byte == mark
    }

    if not fits { return false }
  }

  passes_luhn(text[start..end])
}

spec fn describes(number: Number, start: Int, layout: [u8]) -> Bool {
  number.start == start
    and number.end == start + layout.size
    and layout.find_last('*') == number.hidden_end - start - 1
}

// If a likely number with this layout starts at `at`, it's among `numbers`.
spec fn is_covered(numbers: [Number], text: [u8], at: Int, layout: [u8]) -> Bool {
  if is_likely_number(text, at, layout) {
    any number in numbers { describes(number, at, layout) }
  }
}

spec fn is_genuine(number: Number, text: [u8]) -> Bool {
  any layout in layouts {
    is_likely_number(text, number.start, layout) and describes(number, number.start, layout)
  }
}

fn numbers_at(text: [u8], start: Size) -> List<Number> {
  proved require may_start_at(text, start)
  claim every number in result { is_genuine(number, text) }
  claim every layout in layouts { is_covered(result, text, start, layout) }

  // Most layouts have a %20, and most text doesn't.
  is_plain = not text[start..].first_items(longest_layout).contains("%20")
  candidates: [Text] = if is_plain { plain_layouts } else { layouts }

  proof plain_layouts_are_those_without_escapes()
  proof layouts_are_well_formed()
  prove every layout in candidates { layouts.has(layout) }
  prove every layout in layouts {
    if is_likely_number(text, start, layout) { candidates.has(layout) }
  } by {
    if layout.has('%') { encoded_number_has_escape(text, start, layout) }
  }

  var numbers = List<Number>()
  for done, layout in candidates {
    invariant every tried in candidates[..done] { is_covered(numbers, text, start, tried) }

    if not is_number_at(text, start, layout) { continue }
    last_hidden = layout.find_last('*') else panic("every layout hides a digit")
    numbers.push(Number { start, hidden_end: start + last_hidden + 1, end: start + layout.size })
  }

  numbers
}

// Returns every likely number, in order of where it starts. They may overlap, since in a row of
// groups there's no telling which four are the card, and choosing wrongly would leave it readable.
pub fn find(text: [u8]) -> List<Number> {
  claim every number in result { is_genuine(number, text) }
  claim every at in 0..text.size {
    every layout in layouts { is_covered(result, text, at, layout) }
  }

  proof layouts_are_well_formed()

  var numbers = List<Number>(), start = 0
  while start + shortest_layout <= text.size {
    invariant every at in 0..start {
      every layout in layouts { is_covered(numbers, text, at, layout) }
    }

    // Looking from the far end skips most of a log without reading it.
    if text[start..start + shortest_layout].find_last_where(is_break) is some(offset) {
      start += offset + 1
      continue
    }

    first_group = text[start..start + shortest_first_group]
    if first_group.find_last_where(byte => not byte.is_digit()) is some(offset) {
      start += offset + 1
      continue
    }

    if can_start_at(text, start) { numbers.extend(numbers_at(text, start)) }
    start += 1
  }

  numbers
}

// How many of these count, after a counted number that ends at `end`.
spec fn count_after(end: Int, numbers: [Number]) -> Int {
  claim result >= 0

  first = numbers.first() else return 0
  if first.start < end {
    count_after(end, numbers[1..])
  } else {
    1 + count_after(first.end, numbers[1..])
  }
}

// Counts what `find` returned, leaving out each number that overlaps one already counted.
pub fn count(numbers: [Number]) -> Size {
  claim result == count_after(0, numbers)

  var counted = 0, end = 0
  for number in numbers {
    if number.start >= end { (counted, end) = (counted + 1, number.end) }
  }

  counted
}

// Returns the first of the numbers that `count` counts.
pub fn first_counted(numbers: [Number], limit: Size) -> List<Number> {
  claim result.size == min(limit, count(numbers))
  claim every number in result { numbers.has(number) }

  var counted = List<Number>(), end = 0
  for done, number in numbers {
    invariant counted.size + count_after(end, numbers[done..]) == count_after(0, numbers)

    if counted.size == limit { break }
    if number.start < end { continue }
    counted.push(number)
    end = number.end
  }

  counted
}

// Keeps the spared numbers that overlap no masked one. Both are in order of where they start.
fn apart_from(take spared: List<Number>, masked: [Number]) -> List<Number> {
  var next = 0
  spared.retain(number => {
    while next < masked.size and masked[next].end <= number.start { next += 1 }
    next == masked.size or masked[next].start >= number.end
  })

  spared
}

// In the number that starts at `start`, this byte is one of the two digits of a %20. It goes by the
// `%` alone, which masking never changes, so a journal needn't say where those are.
pub spec fn is_in_separator(text: [u8], start: Int, at: Int) -> Bool {
  (start <= at - 1 and text.get(at - 1) == '%') or (start <= at - 2 and text.get(at - 2) == '%')
}

// `mask_listed` hides a digit that's here. This goes by the list alone, whatever the text has
// there.
spec fn is_listed_position(numbers: [Number], text: [u8], at: Int) -> Bool {
  any number in numbers {
    number.start <= at < number.hidden_end and not is_in_separator(text, number.start, at)
  }
}

// Bytes in which the numbers at known positions are masked.
pub type Masked { pub readonly bytes: List<u8>, pub readonly numbers: List<Number> }
  claim every number in @numbers { number.end <= @bytes.size }
  claim every at, byte in @bytes {
    if is_listed_position(@numbers, @bytes, at) { not byte.is_digit() }
  }

// Masks these numbers, without searching. It finishes one that's partly masked, and does nothing to
// one that's fully masked.
pub fn mask_listed(take text: List<u8>, take numbers: List<Number>) -> Masked {
  require numbers.all(number => number.end <= text.size)
  claim result.numbers == old numbers and result.bytes.size == (old text).size
  claim every at, byte in old text {
    result.bytes[at]
      == if byte.is_digit() and is_listed_position(old numbers, old text, at) { '*' } else { byte }
  }

  for number in numbers {
    for at in number.start..number.hidden_end {
      is_own = not text[max(at - 2, number.start)..at].has('%')
      if text[at].is_digit() and is_own { text[at] = '*' }
    }
  }

  Masked { bytes: text, numbers }
}

// `before` is what leads up to the text.
spec fn is_spared(policy: Policy, before: [u8], text: [u8], start: Int, end: Int) -> Bool {
  0 <= start <= end <= text.size
    and policies.is_spared(policy, before + text[..start], text[start..end])
}

// In the claims' names, a card is a likely number that isn't spared, and a number's leading digits
// are all but its last four.
spec fn is_card(policy: Policy, before: [u8], text: [u8], start: Int, layout: [u8]) -> Bool {
  is_likely_number(text, start, layout)
    and not is_spared(policy, before, text, start, start + layout.size)
}

spec fn is_leading_digit_of_card(policy: Policy, before: [u8], text: [u8], at: Int) -> Bool {
  any start in 0..=at {
    any layout in layouts {
      is_card(policy, before, text, start, layout) and layout.get(at - start) == '*'
    }
  }
}

// These are all of the text's cards, and nothing else.
pub spec fn are_cards_of(numbers: [Number], policy: Policy, before: [u8], text: [u8]) -> Bool {
  (every number in numbers {
    is_genuine(number, text) and not is_spared(policy, before, text, number.start, number.end)
  })
    and every at in 0..text.size {
      every layout in layouts {
        is_covered(numbers, text, at, layout) or not is_card(policy, before, text, at, layout)
      }
    }
}

// These bytes are as the text has them at `offset`, but for the leading digits of its cards.
pub spec fn changes_only_cards(
  bytes: [u8],
  policy: Policy,
  before: [u8],
  text: [u8],
  offset: Int,
) -> Bool {
  every i, byte in bytes {
    text.get(offset + i) == byte or is_leading_digit_of_card(policy, before, text, offset + i)
  }
}

// A searched piece. A spared number that overlaps a masked one isn't reported, but has to be hidden
// in what's shown like any other.
pub data Search { piece: Masked, spared: List<Number>, spared_apart_from_masked: List<Number> }

// Masks each likely number that the policy doesn't spare. `before` is what leads up to the text.
pub fn search(take text: List<u8>, policy: Policy, before: [u8]) -> Search {
  claim are_cards_of(result.piece.numbers, policy, before, old text)
  claim result.piece.numbers == find(old text)
    .filter(number => not is_spared(policy, before, old text, number.start, number.end))
  claim result.piece == mask_listed(old text, result.piece.numbers)

  // No card is left readable.
  claim every start in 0..(old text).size {
    every layout in layouts {
      if is_card(policy, before, old text, start, layout) {
        every i in 0..layout.size {
          if layout[i] == '*' { result.piece.bytes[start + i] == '*' }
        }
      }
    }
  }

  // Nothing is lost but their leading digits, so a spared number only changes where it overlaps
  // one.
  claim result.piece.bytes.size == (old text).size
    and changes_only_cards(result.piece.bytes, policy, before, old text, 0)

  // What may be shown doesn't depend on the policy.
  claim every at in 0..(old text).size { result.shown_at(at) == public_byte(old text, at) }

  found = find(text)
  var numbers = List<Number>(), spared = List<Number>()
  for done, number in found {
    invariant numbers == found[..done].filter(
      each_number => not is_spared(policy, before, text, each_number.start, each_number.end)
    )
    invariant every kept in numbers {
      found.has(kept) and not is_spared(policy, before, text, kept.start, kept.end)
    }

    invariant every left in spared { found.has(left) }
    invariant every judged in found[..done] { numbers.has(judged) or spared.has(judged) }

    context = policies.context(before, text[..number.start])
    written = text[number.start..number.end]
    proof policies.context_is_enough(policy, before + text[..number.start], context, written)
    if policy.spares(context, written) { spared.push(number) } else { numbers.push(number) }
  }

  proof layouts_are_well_formed()
  proof found_numbers_hide_their_stars(found, text)
  prove every at in 0..text.size {
    if text[at].is_digit() and is_listed_position(numbers, text, at) {
      is_leading_digit_of_card(policy, before, text, at)
    }
  }

  prove every at in 0..text.size {
    is_leading_digit_of_likely_number(text, at)
      == (text[at].is_digit()
        and (is_listed_position(numbers, text, at) or is_listed_position(spared, text, at)))
  } by {
    found_numbers_list_the_leading_digits(found, text, at)
  }

  Search {
    spared_apart_from_masked: apart_from(spared, numbers),
    piece: mask_listed(text, numbers),
    spared,
  }
}

// Masks every likely number, whatever a pass's policy is.
pub fn mask_all(take text: List<u8>) -> Masked {
  claim result.numbers == find(old text)

  // No likely number is left readable, and nothing is lost but their leading digits.
  claim is_all_masked(result.bytes, old text)

  search(text, policies.no_rules(), []).piece
}

// Masks numbers that were found earlier. Returns none if one has no star yet and fails the Luhn
// test, since other digits have then taken its place.
pub fn mask_listed_again(take text: List<u8>, numbers: List<Number>) -> Masked? {
  require numbers.all(number => number.end <= text.size)
  claim (result is not none) == every number in numbers { may_be_card(old text, number) }
  claim if result is some(piece) { piece == mask_listed(old text, numbers) }

  for number in numbers {
    written = text[number.start..number.end]
    if not written.has('*') and not passes_luhn(written) { return none }
  }

  mask_listed(text, numbers)
}

spec fn may_be_card(text: [u8], number: Number) -> Bool {
  written = text[number.start..number.end]
  written.has('*') or luhn_sum(written) % 10 == 0
}

// Each byte may or may not have been overwritten, in any order.
pub spec fn is_partly_masked(text: [u8], original: [u8], piece: Masked) -> Bool {
  text.size == original.size
    and text.size == piece.bytes.size
    and every at in 0..text.size { text[at] == original[at] or text[at] == piece.bytes[at] }
}

pub proof fn any_part_is_finished(
  original: List<u8>,
  policy: Policy,
  before: List<u8>,
  piece: Masked,
  text: List<u8>,
) {
  require piece == search(original, policy, before).piece, is_partly_masked(text, original, piece)
  claim mask_listed_again(text, piece.numbers) == piece
}

// Where these numbers are hidden, each text may have any digit, or a star.
pub spec fn differ_only_in_hidden_digits(a: [u8], b: [u8], numbers: [Number]) -> Bool {
  a.size == b.size and every at in 0..a.size {
    a[at] == b[at]
      or (is_listed_position(numbers, a, at)
        and a[at] is '0'..='9' | '*'
        and b[at] is '0'..='9' | '*')
  }
}

// A batch and a bookmark only learn of a piece from its Masked, which says where the numbers were
// and nothing else about their hidden digits.
pub proof fn hidden_digits_leave_no_trace(
  a: List<u8>,
  b: List<u8>,
  policy: Policy,
  before: List<u8>,
) {
  require search(a, policy, before).piece.numbers == search(b, policy, before).piece.numbers
  require differ_only_in_hidden_digits(a, b, search(a, policy, before).piece.numbers)
  claim search(a, policy, before).piece == search(b, policy, before).piece
}

// Masks the card numbers in a file's name or a message, before it's saved or shown.
pub fn mask_all_in_str(text: Str) -> Text {
  claim result.bytes == mask_all(text.bytes).bytes

  mask_all(text.bytes).bytes.into_text() else panic("masking only swaps ASCII for ASCII")
}
