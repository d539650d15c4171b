import ./model

fn found(text: Str) -> List<Text> {
  find(text).map(number => text.bytes[number.start..number.end].utf8_lossy())
}

test "finds the issuers' test numbers, however they're grouped" {
  number = each(
    "4222222222222",
    "30569309025904",
    "378282246310005",
    "4111111111111111",
    "6205500000000000004",
    "4222 222 222 222",
    "3056 930902 5904",
    "3782-822463-10005",
    "5555 5555 5555 4444",
    "5555-5555 5555-4444",
    "6205 5000 0000 0000 004",
  )
  (before, after) = each(("", ""), ("pan=", "&cvv=123"), ("%B", "^DOE/J"), ("12 ", " 2027"))
  expect found("{before}{number}{after}").has(number)
}

test "passes over what isn't a card number" {
  text = each(
    "",
    "4111111111111112",  // The check digit is wrong.
    "411111111117",      // These pass the Luhn test, with 12 and 20 digits.
    "41111111111111111115",
    "94111111111111111",
    "4111  1111 1111 1111",
    "4111 1111\n1111 1111",
    "41 11 11 11 11 11 11 11",
    "2027-01-07 10:14:00",
    "00000000-0000-0000-0000-000000000000",
    "**** ****1111 1111",
  )
  expect found(text).is_empty()
}

test "numbers that overlap are all found, and count as one" {
  text = "0006 4111 1111 1111 1111"
  expect found(text) == ["0006 4111 1111 1111", "4111 1111 1111 1111"]
  expect count(find(text)) == 1
}

test "of numbers that overlap, the one that starts first is counted" {
  text = "0006 4111 1111 1111 1111,4222222222222"
  numbers =
    each(find(text), search(text.bytes, policies.parse("issuer 5"), []).spared_apart_from_masked)
  limit = each(0..=3)
  expect first_counted(numbers, limit).map(number => number.start) == [0, 25].first_items(limit)
}

expect count(find("4111 1111 1111 1111 5555 5555 5555 4444,4222222222222")) == 3

expect mask_all_in_str("pan=4111111111111111;") == "pan=************1111;"
expect mask_all_in_str("3782-822463-10005 é") == "****-******-*0005 é"
expect mask_all_in_str("0006 4111 1111 1111 1111") == "**** **** **** **** 1111"

test "known positions finish a half-masked number that a search misses" {
  text = "**** **11 1111 1111"
  expect find(text).is_empty()
  expect mask_listed(text.bytes, find("4111 1111 1111 1111")).bytes == "**** **** **** 1111".bytes
}

test "every shape is masked as the model does it" {
  text = model.card_text(each(model.Shape.all), each(u32(1), 2, 3), each(model.Separator.all))
  expect mask_all_in_str(text) == model.with_cards_masked(text)
}

test "every shape is masked as the model does it, with every mix of separators" {
  groups = model.card_text(each(model.Shape.all), 1, :space).words().map(group => "{group}")
  var text = copy groups[0]
  for group in groups[1..] { text.add(each(model.Separator.all).text + group) }
  expect mask_all_in_str(text) == model.with_cards_masked(text)
}

test "every shape is masked as the model does it, after every escape or look-alike" {
  before = each("", "7") + each(model.Escape.all).text
  for shape in model.Shape.all {
    text = before + model.card_text(shape, 1, none)
    expect mask_all_in_str(text) == model.with_cards_masked(text)
  }
}

test "every byte is taken for a part of an escape just if the model takes it so" {
  escape = each("%22", `\x22`, `\u0022`)
  at = each(0..escape.size)
  for byte in 0..128 {
    text = "{escape[..at]}{Char(u8(byte))}{escape[at + 1..]}4111111111111111"
    expect mask_all_in_str(text) == model.with_cards_masked(text)
  }
}

test "any text is masked as the model does it" (pieces: List<model.Piece>) {
  text = model.log_text(pieces)
  expect mask_all_in_str(text) == model.with_cards_masked(text)
}

test "a long line of escapes or of hex can be cut, so it needn't fit in memory" {
  text = each("%41", "%20", `\x00`, `\u0410`, "deadbeef", "%", `\`, "x", "+").repeat(20)
  expect any at in 1..=8 { can_cut_at(text, at) }
}

test "each layout has 13 to 19 digits, and keeps just the last four" {
  for layout in layouts {
    digits = layout.replace(" ", "").replace("%20", "")
    expect 13 <= digits.size <= 19 and digits == "*".repeat(digits.size - 4) + "####"
  }
}

fn searched(text: Str, rules: Str) -> (Text, Size) {
  found = search(text.bytes, policies.parse(rules), [])
  (found.piece.bytes.utf8_lossy(), count(found.spared_apart_from_masked))
}

test "numbers that overlap are judged one by one, and only count as spared if all are" {
  expect searched("%264111111111111111", "issuer 4") == ("%26************1111", 0)
  expect searched("%264111111111111111", "issuer 5") == ("%264111111111111111", 1)
  expect searched("id=0006 4111 1111 1111 1111", "field id") == ("id=0006 **** **** **** 1111", 0)
  expect searched("0006 4111 1111 1111 1111", "issuer 0") == ("**** **** **** 1111 1111", 0)
  expect searched("4222222222222 378282246310005 4222222222222", "issuer 3")
    == ("4222222222222 ***********0005 4222222222222", 2)
}

test "any text is searched as the model does it, under any rules" (
  pieces: List<model.Piece>,
  seed: u32,
) {
  (text, rules) = (model.log_text(pieces), model.some_rules(seed))
  expect searched(text, model.policy_text(rules))
    == (model.with_cards_masked(text, rules), model.count_spared(text, rules))
}
