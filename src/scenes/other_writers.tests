// What a pass does while something else changes its logs.
import server/scenarios { check_concurrent, read_file, write_file }
import ../main { with_log }
import ../model
import ./fixtures { append, leaky }
import ./helpers { all_points, interrupt, scrub_logs }

// A service that appends

test "a log that grows by any steps ends up as if it were scrubbed once" (
  steps: List<List<model.Piece>>,
) with scenarios {
  with_log("", () => {
    var text = ""
    for step in steps.first_items(4) {
      append(model.log_text(step))
      text.add(model.log_text(step))
      expect scrub_logs("log").exit_code == 0
    }

    append("\n")
    expect scrub_logs("log").exit_code == 0
    expect read_file("log") == model.with_cards_masked("{text}\n")
  })
}

test "what a service appends during a pass is kept, and masked by the next" with scenarios {
  with_log("4222222222222\n41111111", () => {
    added = "11111111\n378282246310005"
    if interrupt(each(all_points()), "log", _ => append(added)) is none { append(added) }

    expect scrub_logs("log").stdout.ends_with("2 in all, 15 bytes waiting\n")
    expect read_file("log") == "*********2222\n************1111\n378282246310005"
  })
}

// A truncation or a rewrite

// Rewrites the log at each of a pass's file operations in turn, and counts the passes that went on
// to change the new text.
fn damaging_passes(before: Str, after: Str) -> Int {
  var damaging = 0
  for point in all_points() {
    with_log(before, 1000, () => {
      rewritten = interrupt(point, "log", _ => write_file("log", after))
      if rewritten is not none and read_file("log") != after { damaging += 1 }
    })
  }

  damaging
}

test "a truncation is noticed unless it comes between a check and its write" with scenarios {
  // A write can't be told not to grow the file. README.md says how to rotate safely.
  expect damaging_passes("pan=4111111111111111\n", "") == 1
}

test "a rewrite is noticed, though the new log has the same digits at the same place"
    with scenarios {
  // Only the text on one side shows that they're now part of something longer.
  after = each("id 94111111111111111 ok\n", "pan=41111111111111119ok\n")

  // The one is between the check and the write, as with a truncation.
  expect damaging_passes("pan=4111111111111111 ok\n", after) == 1
}

test "a rewrite can't pass off an unfinished line as the last finished one" with scenarios {
  expect damaging_passes("no numbers here\n", each("4111111111111111", "a 4222222222222 b")) == 0
}

// Another pass

test "two passes at once act as if one ran after the other" with scenarios {
  with_log(leaky, () => {
    check_concurrent("-s state log", "-s state log", busy: ["another pass is running"])
  })
}
