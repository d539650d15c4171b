// A slow, plain version of the masking rule as README.md words it, and logs to try it on. It shares
// nothing with the program.
import random

fn has_card_shape(groups: List<Int>) -> Bool {
  if not (13 <= groups.sum() <= 19) { return false }
  in_fours = groups[..groups.size - 1].all(size => size == 4) and groups[groups.size - 1] <= 4
  others: List<List<Int>> = [[4, 3, 3, 3], [4, 4, 5], [4, 6, 4], [4, 6, 5], [4, 5, 6]]
  groups.size == 1 or in_fours or others.has(groups)
}

fn luhn_sum(digits: [u8]) -> Int {
  var sum = 0
  for place, digit in digits.reversed() {
    product = Int(digit - '0') * (1 + place % 2)
    sum += product / 10 + product % 10
  }

  sum
}

// Blots out each %20, so that the digits that are left are the number's own, in the same places.
fn own_digits(written: [u8]) -> List<u8> { written.replace("%20", "___") }

fn is_card(written: [u8]) -> Bool {
  plain = written.replace("%20", " ").replace("+", " ").replace("-", " ")
  groups = plain.split(' ').map(group => group.size)
  plain.all(byte => byte.is_digit() or byte == ' ')
    and has_card_shape(groups)
    and not groups.has(0)
    and luhn_sum(plain.filter(byte => byte.is_digit())) % 10 == 0
}

fn ends_with_escape(text: [u8]) -> Bool {
  [("%", 2), (`\x`, 2), (`\u`, 4)].any(((opening, digits)) => {
    text.size >= digits
      and text[..text.size - digits].ends_with(opening)
      and text.last_items(digits).all(byte => "0123456789abcdefABCDEF".bytes.has(byte))
  })
}

// A rule, as a line of a policy has it.
pub type Rule = issuer(first: Text, last: Text, lengths: List<Int>) | field(Text) | fractions

pub fn policy_text(rules: [Rule]) -> Text {
  lines = rules.map(rule => match rule {
    :issuer(first, last, lengths) => {
      range = if first == last { first } else { "{first}-{last}" }
      "issuer {range} {lengths.map(length => "{length}").join(" ")}\n"
    }
    :field(name) => "field {name}\n"
    :fractions => "fractions\n"
  })

  lines.join("")
}

fn is_spared(rules: [Rule], before: [u8], written: [u8]) -> Bool {
  digits = own_digits(written).filter(byte => byte.is_digit()).utf8_lossy()
  var has_issuers = false, fits_one = false
  for rule in rules {
    match rule {
      :issuer(first, last, lengths) => {
        has_issuers = true
        has_length = lengths.is_empty() or lengths.has(digits.size)
        if has_length and first <= digits[..first.size] <= last { fits_one = true }
      }
      :field(name) => for joiner in Joiner.all[..Int(Joiner.colon)] {
        label = name + joiner.text
        if not before.ends_with(label) { continue }
        touching = before[..before.size - label.size].last() else return true
        if not (touching.is_letter() or touching.is_digit() or "_-.".bytes.has(touching)) {
          return true
        }
      }
      :fractions => if digits.size == written.size and before.ends_with(".") {
        if before.size >= 2 and before[before.size - 2].is_digit() { return true }
      }
    }
  }

  has_issuers and not fits_one
}

data Found { start: Int, end: Int, is_spared: Bool }

fn cards_in(text: Str, rules: [Rule]) -> List<Found> {
  var found = List<Found>()
  for start in 0..text.size {
    touches_digit = start > 0 and text[start - 1].is_digit()
    if not text[start].is_digit() { continue }
    if touches_digit and not ends_with_escape(text.bytes[..start]) { continue }
    for end in start + 13..=min(start + 31, text.size) {
      if (end < text.size and text[end].is_digit()) or not is_card(text.bytes[start..end]) {
        continue
      }

      spared = is_spared(rules, text.bytes[..start], text.bytes[start..end])
      found.push(Found { start, end, is_spared: spared })
    }
  }

  found
}

pub fn with_cards_masked(text: Str, rules: [Rule] = []) -> Text {
  var result = copy text.bytes
  for card in cards_in(text, rules) {
    if card.is_spared { continue }
    var digits_after = 0
    for i, byte in reverse own_digits(text.bytes[card.start..card.end]) {
      if not byte.is_digit() { continue }
      if digits_after >= 4 { result[card.start + i] = '*' }
      digits_after += 1
    }
  }

  result.utf8_lossy()
}

fn overlap(a: Found, b: Found) -> Bool { a.start < b.end and b.start < a.end }

// Returns the numbers that count, whether as masked or as spared.
fn counted_cards(text: Str, rules: [Rule]) -> List<Found> {
  cards = cards_in(text, rules)
  var counted = List<Found>()
  for card in cards {
    if card.is_spared and cards.any(other => not other.is_spared and overlap(card, other)) {
      continue
    }

    if not counted.any(other => overlap(card, other)) { counted.push(card) }
  }

  counted
}

pub fn count_spared(text: Str, rules: [Rule]) -> Int {
  counted_cards(text, rules).count(card => card.is_spared)
}

pub fn lead_up(text: Str, at: Int) -> Text {
  var shown = ""
  for byte in text.bytes[max(at - 40, 0)..at] {
    shown.push(if 32 <= byte <= 126 { byte } else { '?' })
    if byte == '\n' { shown.clear() }
  }

  shown
}

// What `--show` prints for a file that's named "log".
pub fn shown_lines(text: Str, rules: [Rule], limit: Int) -> List<Text> {
  (cards, masked) = (counted_cards(text, rules), with_cards_masked(text))
  var lines = List<Text>()
  for at, card in cards {
    if cards[..at].count(other => other.is_spared == card.is_spared) >= limit { continue }
    verdict = if card.is_spared { "spared" } else { "masked" }
    lines.push("log:{card.start}: {verdict}: {lead_up(masked, card.start)}<number>")
  }

  lines
}

// Draws a few rules, of any kind, that the pieces below can meet.
pub fn some_rules(seed: u32) -> List<Rule> {
  var rng = random.new(seed)
  rules: List<Rule> = [
    :issuer("0", "4", []),
    :issuer("37", "37", [15]),
    :issuer("2221", "7720", [13, 16, 19]),
    :issuer("50000000", "89999999", [14, 16, 17, 18]),
    :fractions,
  ]

  (rules + Name.all.map(name => Rule.field(name.text))).filter(_ => rng.below(3) == 0)
}

pub type Digit = Int where 0 <= it <= 9

pub type Piece =
  | card(Shape, seed: u32, between: Separator?, after: Separator)
  | group(u16, after: Separator)
  | digit(Digit)
  | filler(Filler)
  | escape(Escape)
  | value(Name, Joiner, Shape, seed: u32)
  | decimal(Digit?, Shape, seed: u32)

pub table Name | text: Str {
  id           | "id"
  card_id      | "card_id"
  capital      | "Id"
  last_four    | "1111"
  longest      | "a-name.that_has-all.32-its_bytes"
}

// From `colon` on, these don't join a field to its value.
pub table Joiner | text: Str {
  equals         | "="
  attribute      | `="`
  yaml           | ": "
  json           | `":`
  spaced_json    | `": `
  string         | `":"`
  spaced_string  | `": "`
  colon          | ":"
  spaced_equals  | "= "
  dot            | "."
}

// The sizes of a number's groups. The last four aren't shapes that a card has.
pub table Shape | groups: Str {
  solid_13      | "13"
  solid_14      | "14"
  solid_15      | "15"
  solid_16      | "16"
  solid_17      | "17"
  solid_18      | "18"
  solid_19      | "19"
  fours_13      | "4 4 4 1"
  fours_14      | "4 4 4 2"
  fours_15      | "4 4 4 3"
  fours_16      | "4 4 4 4"
  fours_17      | "4 4 4 4 1"
  fours_18      | "4 4 4 4 2"
  fours_19      | "4 4 4 4 3"
  old_visa      | "4 3 3 3"
  maestro       | "4 4 5"
  diners        | "4 6 4"
  amex          | "4 6 5"
  uatp          | "4 5 6"
  too_short     | "12"
  too_long      | "20"
  five_fours    | "4 4 4 4 4"
  halves        | "8 8"
}

pub table Filler | text: Str {
  space          | " "
  dash           | "-"
  plus           | "+"
  newline        | "\n"
  word           | "payé="
  star           | "*"
}

// From `bare_percent` on, these only resemble escapes.
pub table Escape | text: Str {
  quote          | "%22"
  space          | "%20"
  ampersand      | "%26"  // A card of 16 digits passes the Luhn test with these two as well.
  lower_case     | "%e2"
  upper_case     | "%C3"
  comma          | "%2C"
  after_percent  | "%%22"
  byte           | `\x22`
  high_byte      | `\xF0`
  unit           | `\u0022`
  high_unit      | `\uFf10`
  after_slash    | `\\u00a3`
  bare_percent   | "%"
  short_percent  | "%2"
  not_hex        | "%g2"
  twice          | "%2522"
  bare_slash     | `\`
  no_slash       | "x22"
  short_byte     | `\x2`
  long_byte      | `\x0022`
  capital_x      | `\X22`
  short_unit     | `\u022`
  not_hex_unit   | `\u0g22`
  capital_u      | `\U0022`
}

pub table Separator | text: Str {
  space             | " "
  dash              | "-"
  plus              | "+"
  encoded           | "%20"
}

// Writes a number that passes the Luhn test. With no separator, it draws one for each gap.
pub fn card_text(shape: Shape, seed: u32, separator: Separator?) -> Text {
  var rng = random.new(seed), text = ""
  for size in shape.groups.words() {
    count = size.to_int() else panic("a shape holds numbers")
    if text != "" {
      text.add((separator else Separator.all[rng.below(Separator.all.size)]).text)
    }

    text.add(List.filled_by(count, _ => "{rng.below(10)}").join(""))
  }

  text.truncate(text.size - 1)
  sum = luhn_sum(own_digits("{text}0").filter(byte => byte.is_digit()))
  "{text}{(10 - sum % 10) % 10}"
}

// Draws another number with the same shape and last four digits, which passes the Luhn test too.
pub fn twin_of(card: Str, edit rng: random.Rng) -> Text {
  digits = own_digits(card)
  places = List.filled_by(card.size, at => at).filter(at => digits[at].is_digit())
  var twin = copy card.bytes
  loop {
    for at in places[..places.size - 4] { twin[at] = '0' + u8(rng.below(10)) }
    if luhn_sum(places.map(at => twin[at])) % 10 == 0 { return twin.utf8_lossy() }
  }
}

pub fn log_text(pieces: [Piece]) -> Text {
  var text = ""
  for piece in pieces {
    text.add(match piece {
      :card(shape, seed, between, after) => card_text(shape, seed, between) + after.text
      :group(number, after) => (number % 10_000).zero_pad(4) + after.text
      :digit(digit) => "{digit}"
      :filler(filler) => copy filler.text
      :escape(escape) => copy escape.text
      :value(name, joiner, shape, seed) => name.text + joiner.text + card_text(shape, seed, none)
      :decimal(whole, shape, seed) => {
        "{whole.map(digit => "{digit}") else ""}.{card_text(shape, seed, none)} "
      }
    })
  }

  text
}
