// Half-masked numbers are followed into a log's rotated files and copies.
import io
import server/scenarios { CommandResult, main_host, read_file, read_file_bytes, write_file }
import ../main { with_log }
import ./fixtures {
  Archive, Rotation, append, half_mask, half_mask_after_a_pass, rotate, scrubbed, some_of,
  still_unfinished, utf16,
}
import ./helpers {
  Operation, Point, Stop, all_points, most_operations, printed, scrub_logs, scrub_until,
  try_then_scrub,
}

// Finishing a rotated log or a copy

test "a number is finished in the rotated log, and the new log is left alone" with scenarios {
  with_log("", () => {
    half_mask()
    new_text = each("", "ref=1234567890123456\n")
    rotate(each(Rotation.all), new_text)

    result = scrub_logs("log")
    expect result.exit_code == 1 and result.stderr == still_unfinished

    expect scrub_logs(each("log log.1", "log.1 log")).exit_code == 0
    expect read_file("log.1") == "pan=************1111\n"
    expect read_file("log") == new_text
    expect scrub_logs("log").exit_code == 0
  })
}

test "a new batch at the same place doesn't retire the one for the rotated log" with scenarios {
  with_log("", () => {
    half_mask()
    rotate(:copied_and_truncated, "pan=5555555555554444\n")
    expect scrub_logs("log").stderr == still_unfinished
    expect scrub_logs("log log.1").exit_code == 0
    expect read_file("log") == "pan=************4444\n"
    expect read_file("log.1") == "pan=************1111\n"
  })
}

test "wherever a pass stops, the next finishes a log and its copy, and counts each number once"
    with scenarios {
  set_time_limit(120s)
  (point, stop) = (each(all_points(2 * most_operations)), each(Stop.all))
  arguments = each("log backup", "backup log", "--rescan log backup")
  above = each("", scrubbed)
  with_log("", () => {
    if above == "" { half_mask() } else { half_mask_after_a_pass() }
    append("4222222222222\n")  // This makes a pass save its journal between the two files.
    main_host().run_function(() => {
      io.sync("log")
      io.copy_file("log", "backup")
    })

    _ = scrub_until(point, stop, arguments)

    result = scrub_logs(arguments)
    expect result.exit_code == 0
    for (name, total) in [("log", if above == "" { 2 } else { 6 }), ("backup", 2)] {
      line = result.stdout.lines().first_where(each_line => each_line.starts_with(name))
      expect line is some(counts) and counts.contains(" {total} in all")
      expect read_file(name) == "{above}pan=************1111\n*********2222\n"
    }
  })
}

type StoppedPass { operation: Operation, stop: Stop, names_log: Bool, rescans: Bool }
type StoppedPasses = List<StoppedPass> where it.size <= 5

test "after any run of stopped passes, a copy is finished and counted once" (passes: StoppedPasses)
    with scenarios {
  with_log("", () => {
    half_mask_after_a_pass()
    main_host().run_function(() => io.copy_file("log", "backup"))
    for pass in passes {
      options = if pass.rescans { "--rescan" } else { "" }
      names = if pass.names_log { "log backup" } else { "backup" }
      _ = scrub_until(Point { operation: pass.operation }, pass.stop, "{options} {names}")
    }

    result = scrub_logs("log backup")
    expect result.exit_code == 0
    expect result.stdout.lines() is [log, backup]
      and log.contains(" 5 in all")
      and backup.contains(" 1 in all")
    for name in ["log", "backup"] { expect read_file(name) == "{scrubbed}pan=************1111\n" }
  })
}

// Counting each number once

test "a number that's journaled for both a log and its copy is resumed once" with scenarios {
  point = each(all_points())
  with_log("", () => {
    half_mask()
    rotate(:copied_and_truncated, "")
    _ = scrub_until(point, :kill, "log log.1")

    // The pass may have been killed before or after its last save.
    result = scrub_logs("log log.1")
    expect result.exit_code == 0
    expect [0, 1].any(n => result.stdout.contains("log.1: 0 masked, {n} resumed, 1 in all"))
    expect read_file("log.1") == "pan=************1111\n"
  })
}

test "a number that's resumed further down a copy is in the copy's total" with scenarios {
  with_log("", () => {
    half_mask_after_a_pass()
    rotate(:copied_and_truncated, "")
    expect scrub_logs("log.1 log").stdout.starts_with("log.1: 0 masked, 1 resumed, 1 in all")
  })
}

test "nothing is resumed in a log that had the same lines, and is already done" with scenarios {
  with_log("", () => {
    write_file("twin", "pan=4111111111111111\n")
    expect scrub_logs("twin").exit_code == 0
    half_mask()
    expect scrub_logs("twin log").stdout.starts_with("twin: 0 masked, 0 resumed, 1 in all")
  })
}

test "a copy's number counts once, though the batch outlasts a stopped rescan" with scenarios {
  point = each(all_points())
  with_log("", () => {
    half_mask_after_a_pass()
    main_host().run_function(() => io.copy_file("log", "backup"))
    expect scrub_logs("backup").stderr == still_unfinished
    _ = scrub_until(point, :disk_failure, "--rescan backup")
    write_file("other", "")
    expect scrub_logs("other").stderr.starts_with(still_unfinished)  // The copy may have one too.
    expect scrub_logs("backup").stdout == "backup: 0 masked, 0 resumed, 1 in all, 0 bytes waiting\n"
  })
}

test "a renamed log keeps its total until its half-masked number is finished" with scenarios {
  with_log("", () => {
    half_mask_after_a_pass()
    rotate(:renamed, "")
    expect scrub_logs("log").stderr == still_unfinished
    expect scrub_logs("log log.1").stdout.contains("log.1: 0 masked, 1 resumed, 5 in all")
  })
}

test "a renamed log that fails loses neither its batch nor its total" with scenarios {
  point = each(all_points(2 * most_operations))
  with_log("", () => {
    half_mask_after_a_pass()
    main_host().run_function(() => io.copy_file("log", "backup"))
    rotate(:renamed, "")
    _ = scrub_until(point, :disk_failure, "log backup log.1")

    expect scrub_logs("log log.1").stdout.ends_with(" 5 in all, 0 bytes waiting\n")
    expect read_file("log.1") == "{scrubbed}pan=************1111\n"
  })
}

// Warning until the log itself is finished

test "finishing a backup doesn't excuse the log itself" with scenarios {
  with_log("", () => {
    half_mask()
    main_host().run_function(() => io.copy_file("log", "backup"))
    expect scrub_logs("backup").stderr == still_unfinished
    expect scrub_logs("log").exit_code == 0
    for name in ["log", "backup"] { expect read_file(name) == "pan=************1111\n" }
  })
}

test "finishing a backup doesn't excuse a renamed log, though a new one has its name"
    with scenarios {
  with_log("", () => {
    half_mask()
    main_host().run_function(() => io.copy_file("log", "backup"))
    rotate(:renamed, "")
    expect scrub_logs("log backup").stderr == still_unfinished
    expect scrub_logs("log log.1").exit_code == 0
    expect read_file("log.1") == "pan=************1111\n"
  })
}

test "a batch that's finished in a copy is retired if its own log is seen to be empty"
    with scenarios {
  with_log("", () => {
    half_mask()
    rotate(:copied_and_truncated, "")
    main_host().run_function(() => io.rename("log", "emptied"))
    write_file("log", "")

    // The new log has the old one's name, which says nothing of what became of that.
    expect scrub_logs("log log.1").stderr == still_unfinished
    expect scrub_logs(each("emptied log.1", "--forget log log.1")).exit_code == 0
    expect read_file("log.1") == "pan=************1111\n"
  })
}

type Move = backup | rename

test "wherever a half-masked log goes, a pass warns unless it's finished" with scenarios {
  moves = [each(Move.all), each(Move.all)]
  choices = [each(1..8), each(1..8)]
  with_log("", () => {
    half_mask()
    var own = "log"
    for at, move in moves {
      name = "log.{at + 1}"
      main_host().run_function(() => match move {
        :backup => io.copy_file("./{own}", "./{name}")
        :rename => io.rename("log", "./{name}")
      })

      if move == :rename { write_file("log", "") }
      if move == :rename and own == "log" { own = name }
    }

    for choice in choices {
      named = some_of(["log", "log.1", "log.2"], choice)
      exit_code = scrub_logs(named.join(" ")).exit_code
      is_finished = read_file(own) == "pan=************1111\n"
      if named.has(own) { expect is_finished }
      expect exit_code == if is_finished { 0 } else { 1 }
    }
  })
}

test "--forget gives up on a lost log, but only in a pass where no log fails" with scenarios {
  with_log("", () => {
    half_mask()
    write_file("log", "")
    expect scrub_logs("--forget log gone").stderr.ends_with(still_unfinished)
    expect scrub_logs("--forget log").exit_code == 0
    expect scrub_logs("log").exit_code == 0
  })
}

// Keeping the positions for a copy that can't be read yet

test "a copy that can't be opened is finished later, though the log itself is done" with scenarios {
  with_log("", () => {
    half_mask()
    main_host().run_function(() => io.copy_file("log", "backup"))
    main_host().edit_disk(disk => { disk.denied = ["backup"] })
    expect scrub_logs("log backup") == CommandResult {
      exit_code: 1,
      stdout: "log: 0 masked, 1 resumed, 1 in all, 0 bytes waiting\n",
      stderr: "cardmask: backup: access is denied\n",
    }

    main_host().edit_disk(disk => { disk.denied = [] })
    expect scrub_logs("log backup").stdout == """
      log: 0 masked, 0 resumed, 1 in all, 0 bytes waiting
      backup: 0 masked, 1 resumed, 1 in all, 0 bytes waiting

      """
    expect read_file("backup") == "pan=************1111\n"
  })
}

test "a half-masked copy that was named while it was compressed is finished later" with scenarios {
  with_log("", () => {
    half_mask()
    write_file("log.1.gz", Archive.gzip.bytes())
    expect scrub_logs("log log.1.gz") == CommandResult {
      exit_code: 1,
      stdout: "log: 0 masked, 1 resumed, 1 in all, 0 bytes waiting\n",
      stderr: "cardmask: log.1.gz: it's compressed, so it wasn't searched\n",
    }

    write_file("log.1", "pan=******1111111111\n")
    expect scrub_logs("log log.1") == printed([
      "log: 0 masked, 0 resumed, 1 in all, 0 bytes waiting",
      "log.1: 0 masked, 1 resumed, 1 in all, 0 bytes waiting",
    ])
    expect read_file("log.1") == "pan=************1111\n"
  })
}

// What keeps a pass from getting through a file that's there.
type Obstacle = archive(Archive) | utf16(is_big_endian: Bool) | denied | folder

type Obstacles = List<(Obstacle, Bool)> where it.size <= 4

test "whatever kept passes from a copy that they named, it's finished once it can be read" (
  obstacles: Obstacles,
  rotation: Rotation?,
) with scenarios {
  with_log("", () => {
    half_mask_after_a_pass()
    half_masked = read_file("log") else panic("it was just written")
    if rotation is some(how) { rotate(how, "") }
    others = if rotation is none { "log" } else { "log log.1" }
    for at, (obstacle, is_first) in obstacles {
      name = "copy.{at}"
      match obstacle {
        :archive(archive) => write_file(name, archive.bytes())
        :utf16(is_big_endian) => write_file(name, utf16("\u{feff}{half_masked}", is_big_endian))
        :denied => {
          write_file(name, half_masked)
          main_host().edit_disk(disk => disk.denied.push(name))
        }
        :folder => main_host().run_function(() => io.make_folders("./{name}"))
      }

      expect try_then_scrub(if is_first { "{name} {others}" } else { "{others} {name}" }).exit_code
        == 1
    }

    write_file("copy", half_masked)
    result = try_then_scrub("{others} copy")
    expect result.exit_code == 0 and result.stdout.contains("copy: 0 masked, 1 resumed, 1 in all")
    expect read_file("copy") == "{scrubbed}pan=************1111\n"
  })
}

test "wherever a pass stops, a restored log counts a number whose positions were being kept"
    with scenarios {
  (point, stop) = (each(all_points()), each(Stop.all))
  (obstacle, restored) = each(("log.gz", "4111111111111111"), ("folder", "******1111111111"))
  with_log("", () => {
    half_mask()
    write_file("log.gz", Archive.gzip.bytes())
    main_host().run_function(() => io.make_folders("folder"))
    expect scrub_logs("log {obstacle}").exit_code == 1

    write_file("log", "pan={restored}\n")
    _ = scrub_until(point, stop, "log {obstacle}")

    write_file("copy", "pan=******1111111111\n")
    result = try_then_scrub("log copy")
    expect result.exit_code == 0 and result.stdout.count(" 1 in all") == 2
    for name in ["log", "copy"] { expect read_file(name) == "pan=************1111\n" }
  })
}

// Returns how many writes and syncs a pass makes.
fn changes_made_by(arguments: Str) -> Int {
  before = main_host().edit_disk(disk => disk.changes_tried)
  _ = scrub_logs(arguments)
  main_host().edit_disk(disk => disk.changes_tried) - before
}

test "a batch that's kept for a copy makes no work, and goes once no file fails" with scenarios {
  with_log("", () => {
    half_mask()
    main_host().run_function(() => io.make_folders("folder"))
    expect scrub_logs("log folder").exit_code == 1
    while_kept = changes_made_by("log folder")
    journal = read_file_bytes("state/journal") else panic("the pass saved it")

    expect scrub_logs("log").exit_code == 0
    expect read_file_bytes("state/journal") is some(now) and now.size < journal.size
    expect changes_made_by("log folder") == while_kept
  })
}
