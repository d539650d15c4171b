import ./model
import ./policies

// Returns the lines for a log that's searched in these pieces.
fn lines_of(pieces: [Text], limit: Size, rules: Str = "") -> List<Text> {
  var collector = Collector(limit), before = ""
  for piece in pieces {
    found = cards.search(piece.bytes, policies.parse(rules), before)
    collector.add_scanned(before.size, found)
    before.add(piece)
  }

  collector.in_order().map(excerpt => excerpt.line("log"))
}

test "the first numbers of each kind are shown, in order of offset" {
  pieces: List<Text> = [
    "id=4222222222222\n4222222222222\nid=4222222222222\n", "id=4222222222222,4222222222222\n",
  ]
  expect lines_of(pieces, 0, "field id").is_empty()
  expect lines_of(pieces, 2, "field id") == [
    "log:3: spared: id=<number>",
    "log:17: masked: <number>",
    "log:34: spared: id=<number>",
    "log:65: masked: id=*********2222,<number>",
  ]
}

test "a card that leads up to another is masked, however little of it is shown" {
  gap = ",".repeat(each(1..=41))
  pieces =
    each(["4111111111111111{gap}4222222222222\n"], ["4111111111111111{gap}", "4222222222222\n"])
  shown = "************1111{gap}".last_bytes(40)
  expect lines_of(pieces, 2)[1] == "log:{16 + gap.size}: masked: {shown}<number>"
}

test "numbers that overlap get one line, for the first that counts" {
  text = "0006 4111 1111 1111 1111\n"
  expect lines_of([text], 9) == ["log:0: masked: <number>"]
  expect lines_of([text], 9, "issuer 5") == ["log:0: spared: <number>"]
  expect lines_of([text], 9, "issuer 4") == ["log:5: masked: **** <number>"]
}

test "only printable ASCII is shown as it is" {
  byte = u8(each(0..256))
  expect printable([byte]).bytes == [if 32 <= byte <= 126 { byte } else { '?' }]
}

test "any text is shown as the model does it, under any rules" (
  pieces: List<model.Piece>,
  seed: u32,
  limit: model.Digit,
) {
  (text, rules) = (model.log_text(pieces), model.some_rules(seed))
  expect lines_of([text], limit, model.policy_text(rules)) == model.shown_lines(text, rules, limit)
}
