const visa = "4111111111111111"

fn spares(rules: Str, before: Str, number: Str = visa) -> Bool {
  parse(rules).spares(before, number)
}

test "blank lines and comments are no rules" {
  expect parse(each("", "\n \t\r\n", "# issuer 4", "  #fractions\n", "\u{feff}# ours\n"))
    == no_rules()
  expect parse(['#', 0xe9, '\n']) == no_rules()
}

test "any other line that isn't a rule is refused, by its number" {
  line = each(
    "issuer",
    "Issuer 4",
    "issuer 123456789",
    "issuer 4x",
    "issuer +4",
    "issuer -4",
    "issuer 4-",
    "issuer 4-5-6",
    "issuer 4 - 5",
    "issuer 4-55",
    "issuer 40-5",
    "issuer 55-51 16",
    "issuer 4 12",
    "issuer 4 16 20",
    "issuer 4 016",
    "issuer 4 13-19",
    "issuer 4 16 # Visa",
    "field",
    "field a b",
    "field a=",
    "field é",
    "field {"n".repeat(33)}",
    "fractions 1",
    "fraction",
  )
  expect parse("# ours\n\n{line}\nworse\n") fails BadLine { number: 3 }
  expect parse(concat(["fractions\r\nfield ", [u8(0xff)]])) fails BadLine { number: 2 }
}

test "a number is spared unless one issuer fits both its prefix and its length" {
  rules = "issuer 4 16 19\nissuer 2221-2720 16\n\tissuer  37\r\nissuer 00000001-00000002 13"
  for card in [
    "4000000000000002",
    "4999999999999999993",
    "2221000000000009",
    "2720999999999996",
    "3782-822463-10005",
    "3700000000002",
    "4111%201111+1111 1111",
    "0000%200001%200000%208",
  ] {
    expect not spares(rules, "", card)
  }

  for other in ["4222222222222", "2220999999999991", "2721000000000004", "222100000000000"] {
    expect spares(rules, "", other)
  }
}

test "a field spares what comes right after its name and a joiner, whatever the issuer" {
  name = each("id", "a.B-9_", "n".repeat(32))
  rules = "issuer 4\nfield other\nfield {name}"
  joiner = each("=", `="`, ": ", `":`, `": `, `":"`, `": "`)
  for start in ["", " ", `{"`, "&", "é", "\n"] { expect spares(rules, start + name + joiner) }
  for start in ["x", "X", "7", "_", "-", "."] { expect not spares(rules, start + name + joiner) }
}

test "a field doesn't spare what only resembles it" {
  before = each("", "id", "id:", "id= ", "id =", "Id=", "d=", "ids=", "id='", `id: "`, "id=%22")
  expect not spares("field id", before)
}

test "a fraction is solid, and comes right after a digit and a dot" {
  expect spares("issuer 4\nfractions", each("0.", "x=19."))
  expect not spares("fractions", each("", ".", "end.", "0,", "0. ", "0.."))
  expect not spares("fractions", "0.", each("4111 1111 1111 1111", "4111%201111%201111%201111"))
  expect not spares("field id", "0.")
}

test "two policies have the same fingerprint just if they have the same rules" {
  groups: List<List<Text>> = [
    ["", "# none\n\n"],
    ["issuer 4", "issuer 4-4", "issuer 40-49 13 14 15 16 17 18 19"],
    ["issuer 4 16 19", "issuer 4 19 16 16", "issuer 4 19\nissuer 4 16"],
    ["issuer 4 16"],
    ["issuer 04 16"],
    ["issuer 4-5 16"],
    ["issuer 3-4 16"],
    ["issuer 4 16\nissuer 5 19"],
    ["issuer 4 19\nissuer 5 16"],
    ["field id", "field id\nfield id"],
    ["field Id"],
    ["field fractions"],
    ["fractions"],
    ["field id\nfield ts\nfractions", "fractions\r\n# tidied\n field \t ts \nfield id\n"],
  ]
  (a, b) = (each(0..groups.size), each(0..groups.size))
  expect (parse(each(groups[a])).fingerprint() == parse(each(groups[b])).fingerprint()) == (a == b)
}

expect no_rules().fingerprint() is none
