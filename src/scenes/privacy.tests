// Nothing that's saved or printed gives away a masked digit. show.tests has the same for `--show`.
import random
import server/scenarios { CommandResult, read_file_bytes, run_command, write_file }
import ../cards
import ../main { with_log }
import ../model
import ./fixtures { record_batch }
import ./helpers { Stop, Trace, all_points, scrub_logs, scrub_until, traces_of }

// Card numbers in names

test "a card number in a file's name isn't shown" with scenarios {
  with_log("", () => {
    write_file("4111111111111111.log", "")
    result = scrub_logs("4111111111111111.log 4222222222222.log")
    expect result.stdout.starts_with("************1111.log: ")
    expect result.stderr == "cardmask: *********2222.log: no such file or folder\n"
  })
}

test "a card number in a file's name isn't saved" with scenarios {
  with_log("", () => {
    write_file("4111111111111111.log", "4222222222222\n")
    expect scrub_logs("4111111111111111.log").exit_code == 0
    journal = read_file_bytes("state/journal") else panic("the pass saved it")
    expect journal.contains("************1111.log") and not journal.contains("11111")
  })
}

test "a card after an escape isn't shown or saved in a name, or shown in an error" with scenarios {
  escape = each("%22", `\x22`, `\u0022`)
  (name, shown) = ("q={escape}4111111111111111.log", "q={escape}************1111.log")
  with_log("", () => {
    write_file(name, "")
    expect scrub_logs("'{name}' '{name}.1'") == CommandResult {
      exit_code: 1,
      stdout: "{shown}: 0 masked, 0 resumed, 0 in all, 0 bytes waiting\n",
      stderr: "cardmask: {shown}.1: no such file or folder\n",
    }

    expect read_file_bytes("state/journal") is some(journal)
      and journal.contains(shown)
      and not journal.contains("11111")
    expect scrub_logs("'--{escape}4111111111111111'").stderr
      == "cardmask: unknown option --{escape}************1111 (see --help)\n"
  })
}

test "an encoded card is masked both in a log and in its name" with scenarios {
  with_log("", () => {
    write_file("q=%224111111111111111.log", "pan=4111+1111+1111+1111\n")
    expect scrub_logs("q=%224111111111111111.log") == CommandResult {
      stdout: "q=%22************1111.log: 1 masked, 0 resumed, 1 in all, 0 bytes waiting\n",
    }
  })
}

test "a control character in a name doesn't hide a card number, or get shown" with scenarios {
  with_log("", () => {
    write_file("\u{1}4111111111111111", "")
    result = scrub_logs("'\u{1}4111111111111111' '\u{1}4222222222222'")
    expect result.stdout.starts_with("\u{fffd}************1111: ")
    expect result.stderr == `cardmask: \u{1}*********2222: no such file or folder` + "\n"
  })
}

// Card numbers in errors

test "a card number in a wrong argument isn't shown" with scenarios {
  (arguments, message) = each(
    ("--4111111111111111", "unknown option --************1111 (see --help)"),
    ("--4111111111111111 log", "unknown option --************1111 (see --help)"),
    ("-4111111111111111", "unknown option -************1111 (see --help)"),
    ("'--4111 1111 1111 1111=x'", "unknown option --**** **** **** 1111 (see --help)"),
    ("'--\u{1}4111111111111111'", "unknown option --\u{fffd}************1111 (see --help)"),
    ("--pan=4111111111111111", "unknown option --pan (see --help)"),
    ("--rescan=4111111111111111", "--rescan doesn't take a value (see --help)"),
    ("-s log/4111111111111111 log", "log/************1111: it isn't a folder"),
  )
  with_log("", () => {
    expect scrub_logs(arguments) == CommandResult { exit_code: 2, stderr: "cardmask: {message}\n" }
  })
}

test "an error that cuts a long path short doesn't show part of a card number" with scenarios {
  with_log("", () => {
    result = scrub_logs("{"dirs/".repeat(177)}4111111111111111.log")
    expect result.exit_code == 1 and not result.stderr.contains("41111")
  })
}

test "no error depends on a card number's hidden digits, however long its path" with scenarios {
  template = each("-s state PATH", "-s log/PATH log", "--PATH")
  with_log("", () => {
    // A card has 12 hidden digits, so a cut at any length falls among them on one of these steps.
    for size in 0..1200 by 7 {
      folders = "dirs/".repeat(size / 5) + "x".repeat(size % 5)
      results = ["4111111111111111", "5500000000081111"].map(card => {
        run_command(template.replace("PATH", "{folders}{card}"))
      })

      expect results[0].exit_code != 0 and results[0] == results[1]
    }
  })
}

// Card numbers in a log

// A log has its own digits until they're masked, but nothing else may depend on them.
fn without_logs(traces: [Trace]) -> List<Trace> {
  traces.map(trace => Trace { ..trace, log: none })
}

test "cards with the same last four leave the same journal and report" with scenarios {
  traces = ["4111111111111111", "5500000000081111"].map(card => {
    without_logs(traces_of([("log", "pan={card}\n")], "log", _ => {
      record_batch()
      none
    }))
  })

  expect traces[0].all(trace => not trace.state.is_empty())
  expect traces[0] == traces[1]
}

// Where numbers overlap, their positions depend on the digits, so the twin has to have the same.
fn twin_in_same_places(card: Str, edit rng: random.Rng) -> Text {
  loop {
    twin = model.twin_of(card, edit rng)
    if twin != card and cards.find(twin) == cards.find(card) { return twin }
  }
}

test "wherever a pass stops, nothing saved or shown depends on the masked digits" with scenarios {
  (point, stop) = (each(all_points()), each(Stop.kill, :disk_failure))

  // Each operation gets another card, and that covers every shape with every separator.
  operation = point.operation
  shapes = model.Shape.all[..Int(model.Shape.too_short)]
  separator = model.Separator.all[operation % model.Separator.all.size]
  card = model.card_text(shapes[operation % shapes.size], u32(operation), separator)
  var rng = random.new(operation)
  traces = [card, twin_in_same_places(card, edit rng)].map(number => {
    without_logs(
      traces_of(
        [("{number}.log", "pan={number}\nagain, {number}\n")],
        "'{number}.log'",
        arguments => scrub_until(point, stop, arguments),
      )
    )
  })

  expect traces[0] == traces[1]
  expect traces[0][1].result?.exit_code == 0 and not traces[0][1].state.is_empty()
}
