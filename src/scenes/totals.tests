// Each log keeps its own place and total from one pass to the next.
import server/scenarios {
  CommandResult, main_host, power_loss, read_file, read_file_bytes, write_file,
}
import io
import random
import sim
import ../logs
import ../main { with_log }
import ../model
import ./fixtures {
  Archive, append, date_next_log, half_mask, leaky, rotate, scrub_file_created_at, scrubbed,
  some_of,
}
import ./helpers { Point, Stop, all_points, printed, scrub_logs, scrub_until }

// Saving a bookmark

test "a blackout after a pass doesn't lose the total" with scenarios {
  with_log(leaky, () => {
    expect scrub_logs("log").exit_code == 0
    append("not yet synced\n")
    expect scrub_logs("log").exit_code == 0
    power_loss()
    expect scrub_logs("log").stdout == "log: 0 masked, 0 resumed, 4 in all, 0 bytes waiting\n"
  })
}

test "a bookmark never covers lines that a blackout can take" with scenarios {
  (point, stop) = (each(all_points(260)), each(Stop.kill, :disk_failure))
  with_log(leaky, () => {
    expect scrub_logs("log").exit_code == 0

    // Each line is a piece, and there are enough for a save along the way.
    append("a line that isn't yet synced.\n".repeat(70))
    _ = scrub_until(point, stop, "log")
    power_loss()
    expect scrub_logs("log").stdout.starts_with("log: 0 masked, 0 resumed, 4 in all")
  })
}

test "a long stretch with no numbers is bookmarked before its end" with scenarios {
  var journals_left = Set<List<u8>?>()
  for operation in 1..=260 by 4 {
    with_log("a line that has no numbers.....\n".repeat(100), () => {
      _ = scrub_until(Point { operation }, :kill, "log")
      journals_left.add(read_file_bytes("state/journal"))
    })
  }

  expect journals_left.size == 3  // none, one from along the way, and the last
}

// A log that hasn't only grown

test "a log that was truncated and has grown back is read from its top" with scenarios {
  filler = "the same line\n".repeat(400)
  (before, after) = each(("", filler), (filler, ""))
  with_log("{before}no number yet\n{after}", 1000, () => {
    expect scrub_logs("log").exit_code == 0
    rotate(:copied_and_truncated, "{before}4222222222222\n{after}")
    expect scrub_logs("log").stdout == "log: 1 masked, 0 resumed, 1 in all, 0 bytes waiting\n"
  })
}

test "a log that's now shorter than its bookmark is read from its top" with scenarios {
  filler = "the same line\n".repeat(400)
  kept = each("", filler)
  with_log("{filler}{leaky}", 1000, () => {
    expect scrub_logs("log").exit_code == 0
    rotate(:copied_and_truncated, "{kept}4222222222222\n")
    expect scrub_logs("log").stdout == "log: 1 masked, 0 resumed, 1 in all, 0 bytes waiting\n"
  })
}

test "only --rescan goes back for an edit in the middle of a log" with scenarios {
  filler = "the same line\n".repeat(400)
  with_log("{leaky}{filler}no number yet\n{filler}", 1000, () => {
    expect scrub_logs("log").exit_code == 0
    write_file("log", "{scrubbed}{filler}4222222222222\n{filler}")
    expect scrub_logs("log").stdout.starts_with("log: 0 masked, 0 resumed, 4 in all")
    expect scrub_logs("--rescan log").stdout.starts_with("log: 1 masked, 0 resumed, 5 in all")
  })
}

// Rotation

test "a renamed log keeps its total, and a new one starts again" with scenarios {
  with_log(leaky, () => {
    expect scrub_logs("log").exit_code == 0
    rotate(:renamed, "4222222222222\n")
    expect scrub_logs("log log.1").stdout == """
      log: 1 masked, 0 resumed, 1 in all, 0 bytes waiting
      log.1: 0 masked, 0 resumed, 4 in all, 0 bytes waiting

      """
  })
}

test "a log keeps its total through passes that don't name it" with scenarios {
  with_log(leaky, () => {
    expect scrub_logs("log").exit_code == 0
    rotate(:renamed, "")
    for arguments in ["log log.1", "log"] { expect scrub_logs(arguments).exit_code == 0 }
    expect scrub_logs("log.1").stdout == "log.1: 0 masked, 0 resumed, 4 in all, 0 bytes waiting\n"
  })
}

test "the journal doesn't grow as a log is rotated" with scenarios {
  with_log(leaky, () => {
    var sizes = Set<Int?>()
    (arguments, exit_code) = each(("log", 0), ("log gone", 1), ("log log.gz", 1))
    write_file("log.gz", Archive.gzip.bytes())
    for _ in 0..4 {
      expect scrub_logs(arguments).exit_code == exit_code
      sizes.add(read_file_bytes("state/journal")?.size)
      rotate(:renamed, leaky)
    }

    expect sizes.size == 1
  })
}

// Names that are masked alike

test "logs whose names are masked alike keep their own totals" with scenarios {
  (first, second) = ("app-20270104000000.log", "app-20270112000000.log")
  shown = "app-**********0000.log"
  rest = each(" 1227 90219", "")
  with_log("", () => {
    write_file(first, "pan=4111111111111111{rest}\n")
    write_file(second, "pan=5555555555554444\nold=378282246310005\n")
    expect scrub_logs(first) == printed(["{shown}: 1 masked, 0 resumed, 1 in all, 0 bytes waiting"])
    expect scrub_logs(second)
      == printed(["{shown}: 2 masked, 0 resumed, 2 in all, 0 bytes waiting"])
    expect scrub_logs("{first} {second}") == printed([
      "{shown}: 0 masked, 0 resumed, 1 in all, 0 bytes waiting",
      "{shown}: 0 masked, 0 resumed, 2 in all, 0 bytes waiting",
    ])
    expect read_file(first) == "pan=************1111{rest}\n"
  })
}

type NameChoices = List<u8> where it.size <= 6

test "whichever logs the passes name, none loses its place to another with a like name" (
  shape: model.Shape,
  seed: u32,
  separator: model.Separator?,
  escape: model.Escape?,
  is_folder: Bool,
  choices: NameChoices,
) with scenarios {
  var rng = random.new(Int(seed) + 1)
  card = model.card_text(shape, seed, separator)
  (before, after) = (escape?.text else "", if is_folder { "/app.log" } else { ".log" })
  first = "{before}{card}{after}"
  names = [first, "{before}{model.twin_of(card, edit rng)}{after}", model.with_cards_masked(first)]
  with_log("", () => {
    var seen = Set<Text>()
    for name in names { write_file(name, "pan=4111111111111111 1227 90219\n") }
    for choice in choices.map(Int) + [7] {
      named = some_of(names, 1 + (choice - 1).floor_mod(7))
      lines = scrub_logs(named.map(name => "'{name}'").join(" ")).stdout.lines()
      for at, name in named {
        masked = if seen.has(name) { 0 } else { 1 }
        expect lines[at].ends_with(": {masked} masked, 0 resumed, 1 in all, 0 bytes waiting")
        expect read_file(name) == "pan=************1111 1227 90219\n"
        seen.add(name)
      }
    }
  })
}

// A new file in a deleted log's inode

type InodeEvent = replaced | renamed | leak | pass
type InodeHistory = List<InodeEvent> where it.size <= 12

test "whatever files had its inode before, a log is reported by its own history" (
  history: InodeHistory,
) with scenarios {
  filler = "the same line\n".repeat(300)
  with_log("", 4000, () => {
    var name = "log", created = 0, text = "", cards = 0, unseen = 0
    for step, event in [InodeEvent.leak, :pass] + history + [InodeEvent.pass] {
      match event {
        :replaced => {
          write_file(name, text)
          (created, unseen) = (created + 1, cards)
        }
        :renamed => {
          main_host().run_function(() => io.rename("./{name}", "./log.{step}"))
          name = "log.{step}"
        }
        :leak => {
          added = "{filler}pan=4111111111111111\n{filler}"
          main_host().run_function(() => io.open_to_write("./{name}").add(added))
          text.add(added)
          (cards, unseen) = (cards + 1, unseen + 1)
        }
        :pass => {
          expect scrub_file_created_at(created, name)
            == printed(["{name}: {unseen} masked, 0 resumed, {cards} in all, 0 bytes waiting"])
          expect read_file(name) == text.replace("411111111111", "************")
          unseen = 0
        }
      }
    }
  })
}

test "a dry run reads a new file in a deleted log's inode from its top" with scenarios {
  filler = "the same line\n".repeat(300)
  text = "{filler}pan=4111111111111111\n{filler}"
  with_log(text, 4000, () => {
    expect scrub_file_created_at(1, "log").exit_code == 0
    write_file("log", text)
    (created, masked) = each((1, 0), (2, 1))
    date_next_log(created)
    expect scrub_logs("--dry-run log")
      == printed(["log: {masked} masked, 0 resumed, 1 in all, 0 bytes waiting (dry run)"])
  })
}

test "a log that's unpacked into its old inode is finished, and leaves nothing of the old file"
    with scenarios {
  with_log("", () => {
    var sizes = Set<Int?>()
    for created in [1, 3, 5] {
      date_next_log(created)
      half_mask()
      main_host().run_function(() => io.rename("log", "./log.{created}"))
      expect scrub_file_created_at(created + 1, "log.{created}")
        == printed(["log.{created}: 0 masked, 1 resumed, 1 in all, 0 bytes waiting"])
      sizes.add(read_file_bytes("state/journal")?.size)
      main_host().run_function(() => io.rename("./log.{created}", "log"))
    }

    expect sizes.size == 1
  })
}

test "a log is held open until no new file could get its time of creation" with scenarios {
  sim.set_max_delay(0ms)
  (age, wait) = each((0ms, 20ms), (9ms, 11ms), (20ms, 0ms), (24h, 0ms), (-24h, 0ms))
  with_log("", () => main_host().run_function(() => {
    start = Clock.now()
    date_next_log((start - age).micros() * 1000)
    _ = logs.open("log")
    expect (Clock.now() - start).ms() == wait.ms()  // A sleep only keeps to the millisecond.
  }))
}

test "a log fails if asking for its time of creation does" with scenarios {
  with_log(leaky, () => {
    FileInfo.id_of.answer_next(:failed(:denied))
    expect scrub_logs("log")
      == CommandResult { exit_code: 1, stderr: "cardmask: log: access is denied\n" }
  })
}
