// Which bytes of a log are masked.
import server/scenarios { CommandResult, read_file, read_file_bytes, write_file }
import ../main { with_log }
import ../model
import ./fixtures { append }
import ./helpers { scrub_logs }

// Likely numbers, wherever the reads fall

test "a number is masked wherever the reads fall" with scenarios {
  with_log("a 4111 1111 1111 1111 b\n4222222222222\n", each(1..=40), () => {
    expect scrub_logs("log")
      == CommandResult { stdout: "log: 2 masked, 0 resumed, 2 in all, 0 bytes waiting\n" }
    expect read_file("log") == "a **** **** **** 1111 b\n*********2222\n"
  })
}

test "any log ends up as the model says" (pieces: List<model.Piece>, size: u8) with scenarios {
  text = model.log_text(pieces)
  lines_end = if text.find_last('\n') is some(at) { at + 1 } else { 0 }
  with_log(text, 1 + Int(size), () => {
    expect scrub_logs("log").exit_code == 0
    expect read_file("log") == model.with_cards_masked(text[..lines_end]) + text[lines_end..]
  })
}

test "bytes that aren't text, and CR LF, are kept" with scenarios {
  with_log("", () => {
    junk: List<u8> = [0, 0xff, 0xc3]
    write_file("log", concat([junk, "4222222222222", junk, "4222222222222\r\n"]))
    expect scrub_logs("log").exit_code == 0
    expect read_file_bytes("log") == concat([junk, "*********2222", junk, "*********2222\r\n"])
  })
}

// Escapes and encoded spaces

test "a card after an escape is masked, and a rescan doesn't count it again" with scenarios {
  lines = [
    (`j=%224111111111111111%22`, `j=%22************1111%22`),
    (`\x224111111111111111\x22`, `\x22************1111\x22`),
    (`\u00224111111111111111\u0022`, `\u0022************1111\u0022`),
    (`q=card%205555 5555 5555 4444`, `q=card%20**** **** **** 4444`),
    (`body=\\u00A3378282246310005 and `, `body=\\u00A3***********0005 and `),
    (`%e24111111111111111`, `%e2************1111`),
  ]
  with_log(lines.map(line => "{line.0}\n").join(""), () => {
    expect scrub_logs("log")
      == CommandResult { stdout: "log: 6 masked, 0 resumed, 6 in all, 0 bytes waiting\n" }
    expect scrub_logs("--rescan log")
      == CommandResult { stdout: "log: 0 masked, 0 resumed, 6 in all, 0 bytes waiting\n" }
    expect read_file("log") == lines.map(line => "{line.1}\n").join("")
  })
}

test "a card whose first digits look like an escape is masked, and counts once" with scenarios {
  with_log("WHERE pan LIKE '%4111111111111111%'\na=1%264111111111111111\n", () => {
    expect scrub_logs("log")
      == CommandResult { stdout: "log: 2 masked, 0 resumed, 2 in all, 0 bytes waiting\n" }
    expect read_file("log") == "WHERE pan LIKE '%************1111%'\na=1%**************1111\n"
  })
}

test "a card after any escape is masked as the model says, wherever the reads fall" with scenarios {
  card = each("4111111111111111", "4111%201111+1111%201111")
  text = model.Escape.all.map(escape => escape.text.repeat(3) + card).join(";") + "\n"
  with_log(text, each(1..=64), () => {
    expect scrub_logs("log").exit_code == 0
    expect read_file("log") == model.with_cards_masked(text)
  })
}

test "a card that was typed into a form with spaces is masked" with scenarios {
  lines = [
    ("pan=4111+1111+1111+1111&cvv=123", "pan=****+****+****+1111&cvv=123"),
    ("pan=4111%201111%201111%201111", "pan=****%20****%20****%201111"),
    ("amex=%223782%20822463%2010005%22", "amex=%22****%20******%20*0005%22"),
    ("mix=5555-5555+5555%204444", "mix=****-****+****%204444"),
    ("two=4111111111111111%205555555555554444", "two=************1111%20************4444"),
  ]
  with_log(lines.map(line => "{line.0}\n").join(""), () => {
    expect scrub_logs("log")
      == CommandResult { stdout: "log: 6 masked, 0 resumed, 6 in all, 0 bytes waiting\n" }
    expect read_file("log") == lines.map(line => "{line.1}\n").join("")
  })
}

test "what only resembles an encoded card is left alone" with scenarios {
  text = [
    "%224111111111111112",
    "224111111111111111",
    "%g24111111111111111",
    `\u0224111111111111111`,
    "%25224111111111111111",
    "4111++1111+1111+1111",
    "4111%20%201111%201111%201111",
    "4111%211111%211111%211111",
    "4111%201111%201111%201112",
    "4111.1111.1111.1111",
  ].join("\n") + "\n"
  with_log(text, () => {
    expect scrub_logs("log")
      == CommandResult { stdout: "log: 0 masked, 0 resumed, 0 in all, 0 bytes waiting\n" }
    expect read_file("log") == text
  })
}

// An unfinished last line

test "an unfinished last line waits for the next pass" with scenarios {
  with_log("ok\n4111111111111111 and", each(4, 32), () => {
    expect scrub_logs("log").stdout == "log: 0 masked, 0 resumed, 0 in all, 20 bytes waiting\n"
    expect read_file("log") == "ok\n4111111111111111 and"
    append(" more\n")
    expect scrub_logs("log").stdout == "log: 1 masked, 0 resumed, 1 in all, 0 bytes waiting\n"
  })
}

test "an encoded card on an unfinished last line waits for the next pass" with scenarios {
  with_log("a=%224111111111111111%22\nb=4111%201111%201111%201111", () => {
    expect scrub_logs("log")
      == CommandResult { stdout: "log: 1 masked, 0 resumed, 1 in all, 27 bytes waiting\n" }
    expect read_file("log") == "a=%22************1111%22\nb=4111%201111%201111%201111"
  })
}
