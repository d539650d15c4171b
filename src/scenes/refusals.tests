// Files that are refused, since a search would miss their numbers.
import codec
import server/scenarios { CommandResult, read_file, read_file_bytes, write_file }
import ../main { with_log }
import ../model
import ./fixtures { Archive, leaky, utf16 }
import ./helpers { scrub_logs }

// Archives

test "an archive of any kind is refused and left as it is, whatever its name" with scenarios {
  archive = each(Archive.all).bytes()
  with_log(leaky, () => {
    write_file("log.1", archive)
    expect scrub_logs("log.1 log") == CommandResult {
      exit_code: 1,
      stdout: "log: 4 masked, 0 resumed, 4 in all, 0 bytes waiting\n",
      stderr: "cardmask: log.1: it's compressed, so it wasn't searched\n",
    }

    expect read_file_bytes("log.1") == archive
  })
}

// zstd and lz4 both let a file begin with a frame that's skipped, and give it these numbers.
test "a file is refused just if it begins with a skippable frame's number, whatever follows"
    with scenarios {
  number = u32(0x184d2a50 + each(-1..=16)) ^ each(u32(0), 1 << 8, 1 << 16, 1 << 24)
  is_frame = 0x184d2a50 <= number <= 0x184d2a5f
  rest = each("", "\u{4}\0\0\0$\0\0\0pan=378282246310005\nok\n")
  with_log("", () => {
    write_file("log", concat([number.le_bytes(), rest]))
    result = scrub_logs("log")
    expect result.exit_code == if is_frame { 1 } else { 0 }
    expect result.stderr.contains("log: it's compressed") == is_frame
    left = if is_frame { rest } else { model.with_cards_masked(rest) }
    expect read_file_bytes("log") == concat([number.le_bytes(), left])
  })
}

test "a log that only resembles an archive is scrubbed" with scenarios {
  start = each("BZh", "BZh9 ", "PK", "P*M pan=", "(", "\n\u{1f}")
  with_log("{start}4222222222222\n", () => {
    expect scrub_logs("log").exit_code == 0
    expect read_file("log") == "{start}*********2222\n"
  })
}

// UTF-16

test "any file with a UTF-16 mark is refused and left as it is, and the other logs are scrubbed" (
  is_big_endian: Bool,
  pieces: List<model.Piece>,
  is_rest_ascii: Bool,
) with scenarios {
  text = model.log_text(pieces)
  rest = if is_rest_ascii { copy text.bytes } else { utf16(text, is_big_endian) }
  contents = utf16("\u{feff}", is_big_endian) + rest
  with_log(leaky, () => {
    write_file("4111111111111111.log", contents)
    expect scrub_logs("4111111111111111.log log") == CommandResult {
      exit_code: 1,
      stdout: "log: 4 masked, 0 resumed, 4 in all, 0 bytes waiting\n",
      stderr: "cardmask: ************1111.log: it's UTF-16, so it wasn't searched\n",
    }

    expect read_file_bytes("4111111111111111.log") == contents
  })
}

test "a log that doesn't begin with a UTF-16 mark is taken for text" with scenarios {
  hex = each("ff", "fe", "ffff", "fefe", "efbbbf", "0afffe", "70006100", "00700061")
  start = codec.from_hex(hex) else panic("it's hex")
  with_log("", () => {
    write_file("log", concat([start, "4222222222222\n"]))
    expect scrub_logs("log").exit_code == 0
    expect read_file_bytes("log") == concat([start, "*********2222\n"])
  })
}
