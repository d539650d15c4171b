// The next pass finishes what a kill, a blackout or a failed write left half-masked in a log.
import server/scenarios {
  CommandResult, main_host, power_loss, read_file, read_file_bytes, set_disk_fault, write_file,
}
import io
import ../main { with_log }
import ../model
import ./fixtures { append, half_mask, leaky, record_batch, scrubbed, still_unfinished }
import ./helpers { all_points, scrub_logs, scrub_until }

// Finishing a number

test "a half-masked number is finished" with scenarios {
  with_log("", () => {
    half_mask()
    expect scrub_logs("log")
      == CommandResult { stdout: "log: 0 masked, 1 resumed, 1 in all, 0 bytes waiting\n" }
    expect read_file("log") == "pan=************1111\n"
  })
}

test "whichever of an encoded card's stars were written, it's finished and counted once" (
  escape: model.Escape?,
  shape: model.Shape,
  seed: u32,
  separator: model.Separator?,
  stars: u64,
) with scenarios {
  original = "pan={escape?.text else ""}{model.card_text(shape, seed, separator)}\n"
  finished = model.with_cards_masked(original)
  count = if finished == original { 0 } else { 1 }
  with_log(original, () => {
    record_batch()
    write_file("log", List.filled_by(original.size, at => {
      if ((stars >> at) & 1) == 1 { finished[at] } else { original[at] }
    }))

    expect scrub_logs("log") == CommandResult {
      stdout: "log: 0 masked, {count} resumed, {count} in all, 0 bytes waiting\n",
    }

    expect read_file("log") == finished
  })
}

test "a batch further down doesn't make a pass skip the lines above it" with scenarios {
  with_log("", () => {
    write_file("log", "4222222222222\npan=4111111111111111\n")
    record_batch(14)
    write_file("log", "4222222222222\npan=*****11111111111\n")
    expect scrub_logs("log").stdout.starts_with("log: 1 masked, 1 resumed, 2 in all")
    expect read_file("log") == "*********2222\npan=************1111\n"
  })
}

test "whatever cuts two passes short, a third finishes the work for good" with scenarios {
  with_log(leaky, () => {
    simulate(
      () => for _ in 0..2 {
        _ = scrub_logs("log")
        log = read_file("log") else panic("the log is gone")
        expect log.size == leaky.size
        for at, byte in log.bytes { expect byte == leaky[at] or byte == scrubbed[at] }
      }
    )

    result = scrub_logs("log")
    expect result.exit_code == 0 and result.stdout.contains(" 4 in all")
    power_loss()
    expect read_file("log") == scrubbed
  })
}

test "a write that fails halfway is reported, and finished by the next pass" with scenarios {
  var torn = 0
  for point in all_points() {
    with_log(leaky, 1000, () => {
      stopped = scrub_until(point, :disk_failure, "log")
      if read_file("log") is some(log) and log.contains("\n*****2246310005\n") {
        torn += 1
        expect stopped is some(result) and result.exit_code == 1
        expect scrub_logs("log").stdout == "log: 0 masked, 4 resumed, 4 in all, 0 bytes waiting\n"
        expect read_file("log") == scrubbed
      }
    })
  }

  expect torn == 1
}

test "a blackout that takes the service's unsynced lines leaves nothing unfinished" with scenarios {
  with_log("", () => {
    append(leaky)
    simulate(() => { _ = scrub_logs("log") })
    expect scrub_logs("log").exit_code == 0
  })
}

// Counting it once

test "numbers that overlap are reported as one, whether masked or resumed" with scenarios {
  with_log("0006 4111 1111 1111 1111\n", () => {
    record_batch()
    append("0006 4111 1111 1111 1111\n")
    expect scrub_logs("log").stdout == "log: 1 masked, 1 resumed, 2 in all, 0 bytes waiting\n"
  })
}

test "a number is reported as resumed once, though its log is named twice" with scenarios {
  with_log("", () => {
    half_mask()
    expect scrub_logs("log log").stdout == """
      log: 0 masked, 1 resumed, 1 in all, 0 bytes waiting
      log: 0 masked, 0 resumed, 1 in all, 0 bytes waiting

      """
  })
}

test "a log that's named twice, and fails once, has each number counted once" with scenarios {
  point = each(all_points())
  with_log(leaky, 1000, () => {
    _ = scrub_until(point, :disk_failure, "log log")
    result = scrub_logs("log")
    expect result.exit_code == 0 and result.stdout.contains(" 4 in all")
    expect read_file("log") == scrubbed
  })
}

test "two batches in one log are each counted once, wherever a pass fails" with scenarios {
  point = each(all_points())
  with_log("4222222222222\n", () => {
    record_batch()
    append("4111111111111111\n")
    record_batch(14)
    _ = scrub_until(point, :disk_failure, "log")
    expect scrub_logs("log").stdout.ends_with(" 2 in all, 0 bytes waiting\n")
  })
}

test "a total is the sum of what was reported, wherever a batch lies from the bookmark"
    with scenarios {
  lines = ["a=4222222222222\n", "4111111111111111\n", "c=378282246310005\n"]
  (batch_start, scrubbed_lines) = (each(0..3), each(0..=3))
  batch_end = each(batch_start + 1..=3)
  with_log(lines[..batch_end].join(""), () => {
    write_file("twin", lines[..scrubbed_lines].join(""))
    expect scrub_logs("twin").stdout.starts_with("twin: {scrubbed_lines} masked, 0 resumed")
    record_batch(lines[..batch_start].join("").size)
    main_host().run_function(() => io.open_to_write("twin").add(lines[scrubbed_lines..].join("")))

    resumed = max(batch_end - max(batch_start, scrubbed_lines), 0)
    masked = 3 - scrubbed_lines - resumed
    report = scrub_logs(each("twin", "log twin")).stdout
    expect report.contains("twin: {masked} masked, {resumed} resumed, 3 in")
    expect scrub_logs(each("twin", "--rescan twin")).stdout.contains("0 masked, 0 resumed, 3 in")
  })
}

// Leaving a rewritten log alone

test "a half-masked piece isn't finished if any other byte differs" with scenarios {
  with_log("", () => {
    half_mask()
    var rewritten = copy "pan=*****11111111111\n".bytes
    rewritten[each(0, 3, 16, 19, 20)] = '7'
    write_file("log", rewritten)
    expect scrub_logs("log").stderr == still_unfinished
    expect read_file_bytes("log") == rewritten
  })
}

test "a rewritten log is left alone, though only its number differs" with scenarios {
  with_log("", () => {
    half_mask()

    // Any one wrong digit fails the Luhn test.
    var rewritten = copy "pan=4111111111111111\n".bytes
    rewritten[each(4..20)] = each(u8('7'), 'x')
    write_file("log", rewritten)
    expect scrub_logs("log").stderr == still_unfinished
    expect read_file_bytes("log") == rewritten
  })
}

// A journal that can't be saved, or is damaged

test "nothing is masked if the journal can't be saved" with scenarios {
  with_log("4111111111111111\n", () => {
    expect scrub_logs("gone").exit_code == 1
    set_disk_fault(:full)
    expect scrub_logs("log").exit_code != 0
    expect read_file("log") == "4111111111111111\n"
  })
}

test "a damaged journal stops the pass, and is kept" with scenarios {
  with_log("4111111111111111\n", () => {
    expect scrub_logs("gone").exit_code == 1
    write_file("state/journal", "junk")
    expect scrub_logs(each("log", "--forget log"))
      == CommandResult { exit_code: 2, stderr: "cardmask: state: the journal is damaged\n" }
    expect read_file("state/journal") == "junk"
  })
}

test "a flipped bit in the journal stops even --forget, until it's restored" with scenarios {
  with_log("", () => {
    half_mask()
    saved = read_file_bytes("state/journal") else panic("the batch was recorded")
    var damaged = copy saved
    damaged[each(0, saved.size / 2, saved.size - 1)] ^= 1
    write_file("state/journal", damaged)
    expect scrub_logs("--forget log")
      == CommandResult { exit_code: 2, stderr: "cardmask: state: the journal is damaged\n" }
    expect read_file_bytes("state/journal") == damaged

    write_file("state/journal", saved)
    expect scrub_logs("log").exit_code == 0
    expect read_file("log") == "pan=************1111\n"
  })
}
