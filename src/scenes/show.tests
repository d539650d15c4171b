// The lines that `--show` prints.
import server/scenarios { CommandResult, read_file, write_file }
import ../main { with_log }
import ../model
import ./fixtures { append, bank_policy, leaky, record_batch }
import ./helpers {
  Point, Stop, Trace, all_points, most_operations, policy_changed, printed, scrub_logs, scrub_under,
  scrub_until, traces_of, try_then_scrub, whole_disk,
}

// Which numbers get a line, and what it says

test "--show prints a log's numbers right before its report line" with scenarios {
  with_log("", each(1..=80), () => {
    write_file(
      "app.log",
      "checkout ts=1799300000128 status=ok id7\norder 7 paid, pan=4111111111111111\n",
    )
    expect scrub_under(bank_policy, "--show 5 app.log") == printed([
      "app.log:12: spared: checkout ts=<number>",
      "app.log:58: masked: order 7 paid, pan=<number>",
      "app.log: 1 masked, 0 resumed, 1 in all, 0 bytes waiting, 1 spared",
    ])
  })
}

test "a number of each shape gets a line, and what only resembles one doesn't" with scenarios {
  lines = [
    "a=4222 222 222 222",
    "b=4222-2222-22222",
    "c=3056 930902 5904",
    "d=3782-822463-10005",
    "e=3782 82246 310005",
    "f=4222 2222 2222 2",
    "g=6205 5000 0000 0000 004",
    "h=6205500000000000004",
    "%B4111111111111111^DOE/J",
    "no 4111111111111112",
    "no 411111111117",
    "no 41111111111111111115",
    "no 41111111 11111111",
    "no 4111 1111\n1111 1111",
  ]
  with_log(lines.join("\n") + "\n", () => {
    expect scrub_logs("--show 20 log") == printed([
      "log:2: masked: a=<number>",
      "log:21: masked: b=<number>",
      "log:39: masked: c=<number>",
      "log:58: masked: d=<number>",
      "log:78: masked: e=<number>",
      "log:98: masked: f=<number>",
      "log:117: masked: g=<number>",
      "log:143: masked: h=<number>",
      "log:165: masked: %B<number>",
      "log: 9 masked, 0 resumed, 9 in all, 0 bytes waiting",
    ])
  })
}

test "--show has a limit for each log and kind, in a dry run, a pass and a rescan" with scenarios {
  with_log("", each(1, 32, 1000), () => {
    write_file(
      "a.log",
      "ts=1799300000128\nts=1799300000136\npan=4111 1111 1111 1111\nid=4012888888881881\n"
        + "pan=5555-5555-5555-4444\ncard 4012888888881881\n",
    )
    write_file("quiet.log", "nothing here\n")
    write_file("b.log", "score=0.4512345678901234\nretry pan=4111111111111111")
    expect scrub_under(bank_policy, "--dry-run --show 2 a.log quiet.log b.log") == printed([
      "a.log:3: spared: ts=<number>",
      "a.log:20: spared: ts=<number>",
      "a.log:38: masked: pan=<number>",
      "a.log:82: masked: pan=<number>",
      "a.log: 3 masked, 0 resumed, 3 in all, 0 bytes waiting, 3 spared (dry run)",
      "quiet.log: 0 masked, 0 resumed, 0 in all, 0 bytes waiting, 0 spared (dry run)",
      "b.log:8: spared: score=0.<number>",
      "b.log: 0 masked, 0 resumed, 0 in all, 26 bytes waiting, 1 spared (dry run)",
    ])

    expect scrub_under(bank_policy, "--show 1 a.log b.log") == printed([
      "a.log:3: spared: ts=<number>",
      "a.log:38: masked: pan=<number>",
      "a.log: 3 masked, 0 resumed, 3 in all, 0 bytes waiting, 3 spared",
      "b.log:8: spared: score=0.<number>",
      "b.log: 0 masked, 0 resumed, 0 in all, 26 bytes waiting, 1 spared",
    ])

    expect scrub_under(bank_policy, "--rescan --show 1000 a.log") == printed([
      "a.log:3: spared: ts=<number>",
      "a.log:20: spared: ts=<number>",
      "a.log:61: spared: id=<number>",
      "a.log: 0 masked, 0 resumed, 3 in all, 0 bytes waiting, 3 spared",
    ])

    expect scrub_under(bank_policy.replace("fractions\n", ""), "--show 3 a.log") == policy_changed
  })
}

test "a lead-up is at most 40 bytes of its line, in printable ASCII" with scenarios {
  (letters, zs) = ("abcdefghijabcdefghijabcdefghijklmnopqrs", "z".repeat(38))
  with_log("", each(1..=64), () => {
    write_file(
      "edge.log",
      "4111111111111111\n{letters}=4111111111111111\nX{letters}=378282246310005\n"
        + "café\t\u{1b}[0m pan=5555555555554444\r\né{zs}=4222222222222\n",
    )
    expect scrub_logs("--show 9 edge.log") == printed([
      "edge.log:0: masked: <number>",
      "edge.log:57: masked: {letters}=<number>",
      "edge.log:115: masked: {letters}=<number>",
      "edge.log:146: masked: caf????[0m pan=<number>",
      "edge.log:205: masked: ?{zs}=<number>",
      "edge.log: 5 masked, 0 resumed, 5 in all, 0 bytes waiting",
    ])
  })
}

test "--show masks a log's name, and finds where an encoded card starts" with scenarios {
  with_log("", () => {
    write_file("4111111111111111.log", "q=%224111%201111+1111%201111%22\na=1%264111111111111111\n")
    expect scrub_logs("--show 9 4111111111111111.log") == printed([
      "************1111.log:5: masked: q=%22<number>",
      "************1111.log:36: masked: a=1%<number>",
      "************1111.log: 2 masked, 0 resumed, 2 in all, 0 bytes waiting",
    ])
  })
}

test "offsets count from the log's top, in a pass that reads only what's new" with scenarios {
  with_log(leaky, () => {
    expect scrub_logs("log").exit_code == 0
    append("pan=4111111111111111\n")
    expect scrub_logs("--show 1 log log") == printed([
      "log:{leaky.size + 4}: masked: pan=<number>",
      "log: 1 masked, 0 resumed, 5 in all, 0 bytes waiting",
      "log: 0 masked, 0 resumed, 5 in all, 0 bytes waiting",
    ])
  })
}

test "a scan that starts in the middle of a line shows all 40 bytes" with scenarios {
  with_log("abcdefghijklmnopqrstuvwxyz;4111111111111111,", () => {
    record_batch()
    append("4222222222222\n")
    expect try_then_scrub("--show 1 log").stdout
      .starts_with("log:44: masked: efghijklmnopqrstuvwxyz;************1111,<number>\n")
  })
}

test "a wrong limit for --show touches nothing, and isn't printed" with scenarios {
  n = each(
    "1001",
    "0",
    "-1",
    "1.5",
    "ten",
    "",
    "4111111111111111",
    `\x224111111111111111`,
    "9".repeat(30),
  )
  with_log("pan=4111111111111111\n", () => {
    before = whole_disk()
    result = scrub_logs(each("--show '{n}' log", "'--show={n}' log"))
    expect result.exit_code == 2 and result.stdout == "" and whole_disk() == before
    expect result.stderr.starts_with("cardmask: --show") and not result.stderr.contains("11")
  })
}

test "any log is shown as the model says, under any rules and wherever the reads fall" (
  pieces: List<model.Piece>,
  seed: u32,
  size: u8,
  extra: model.Digit,
) with scenarios {
  (text, rules) = (model.log_text(pieces) + "\n", model.some_rules(seed))
  with_log(text, 1 + Int(size), () => {
    write_file("rules", model.policy_text(rules))
    lines =
      try_then_scrub("--policy rules --show {1 + extra} log").stdout.lines().map(line => "{line}")
    expect lines[..lines.size - 1] == model.shown_lines(text, rules, 1 + extra)
  })
}

// The stars in a lead-up

test "a spared number has its stars where it leads up to another, in a dry run too" with scenarios {
  with_log("", each(1, 32, 1000), () => {
    write_file("rules", bank_policy)
    write_file(
      "pay.log",
      "pay card=378282246310005 cvv=1234 ts=1799300000128\n"
        + "id=4111111111111111 pan=4111111111111111\n",
    )
    expect try_then_scrub("--policy rules --show 5 pay.log") == printed([
      "pay.log:9: spared: pay card=<number>",
      "pay.log:37: spared: pay card=***********0005 cvv=1234 ts=<number>",
      "pay.log:54: spared: id=<number>",
      "pay.log:75: masked: id=************1111 pan=<number>",
      "pay.log: 1 masked, 0 resumed, 1 in all, 0 bytes waiting, 3 spared",
    ])
  })
}

test "a spared number that's cut by the 40 bytes or gets no line has its stars, but not in the log"
    with scenarios {
  with_log("", each(1, 32, 1000), () => {
    above = "ts=1799300000128\nid=4012888888881881"
    write_file("a.log", "{above} id=4111%201111%201111%201111 pan=5555555555554444\n")
    write_file("b.log", "{above} status=declined try=2 pan=5555555555554444\n")
    expect scrub_under(bank_policy, "--show 1 a.log b.log") == printed([
      "a.log:3: spared: ts=<number>",
      "a.log:70: masked: **1881 id=****%20****%20****%201111 pan=<number>",
      "a.log: 1 masked, 0 resumed, 1 in all, 0 bytes waiting, 3 spared",
      "b.log:3: spared: ts=<number>",
      "b.log:63: masked: *********1881 status=declined try=2 pan=<number>",
      "b.log: 1 masked, 0 resumed, 1 in all, 0 bytes waiting, 2 spared",
    ])

    expect scrub_logs("--rescan a.log b.log") == printed([
      "a.log: 3 masked, 0 resumed, 4 in all, 0 bytes waiting",
      "b.log: 2 masked, 0 resumed, 3 in all, 0 bytes waiting",
    ])
  })
}

test "a lead-up hides a spared number that overlaps a masked one, but not what fails the Luhn test"
    with scenarios {
  with_log("", each(1, 32, 1000), () => {
    write_file(
      "row.log",
      "5555 5555 5555 4444 1227 9021 0007\nid=4111111111111112 pan=4111111111111111\n",
    )
    expect scrub_under("issuer 4 16\n", "--show 9 row.log") == printed([
      "row.log:15: masked: **** **** **** <number>",
      "row.log:59: masked: id=4111111111111112 pan=<number>",
      "row.log: 2 masked, 0 resumed, 2 in all, 0 bytes waiting, 0 spared",
    ])
  })
}

test "a resumed number gets no line, and is finished where it leads up to another" with scenarios {
  with_log("", each(1..=40), () => {
    // The batch's piece ends in the middle of a line, which is where the scan starts.
    above = each("", "4222222222222;")
    write_file("log", "{above}pan=4111111111111111,")
    record_batch(above.size)
    write_file("log", "{above}pan=*****11111111111,378282246310005\n")
    lead_up = "{model.with_cards_masked(above)}pan=************1111,"
    expect try_then_scrub("--show 9 log")
      == if above == "" {
        printed([
          "log:21: masked: {lead_up}<number>",
          "log: 1 masked, 1 resumed, 2 in all, 0 bytes waiting",
        ])
      } else {
        printed([
          "log:0: masked: <number>",
          "log:35: masked: {lead_up}<number>",
          "log: 2 masked, 1 resumed, 3 in all, 0 bytes waiting",
        ])
      }
  })
}

// How a pass comes to a piece that was journaled, and that ends in the middle of a line.
type Takeover = resumes | resumes_and_rescans | finds_it_done

// Each lead-up has the stars of every likely number, in the log as the pass finds it and as its
// scan does. `above` is the piece.
fn expect_all_stars(above: Str, below: Str, rules: [model.Rule], takeover: Takeover) {
  policy = model.policy_text(rules)
  with_log(above, () => {
    expect scrub_under(policy, "gone").exit_code == 1
    record_batch(rules: policy)
    if takeover == :finds_it_done { expect scrub_under(policy, "log").exit_code == 0 }
    append("{below};4222222222222\n")

    found = model.with_cards_masked(read_file("log") else panic("the log is gone"))
    scanned = model.with_cards_masked("{model.with_cards_masked(above, rules)}{below};")
    shown = List.filled_by(scanned.size, at => if found[at] == '*' { '*' } else { scanned[at] })
    options = if takeover == :resumes_and_rescans { "--rescan" } else { "" }
    lines = try_then_scrub("--policy rules --show 1000 {options} log").stdout.lines()
    expect lines.size > 1
    for line in lines[..lines.size - 1] {
      at = line.split(':').get(1)?.to_int() else panic("a line has an offset")
      lead_up = model.lead_up(shown.utf8_lossy(), at)
      expect ["masked", "spared"].any(verdict => line == "log:{at}: {verdict}: {lead_up}<number>")
    }
  })
}

test "no lead-up has a likely number's leading digits, wherever an earlier pass stopped" (
  above: List<model.Piece>,
  below: List<model.Piece>,
  seed: u32,
  takeover: Takeover,
) with scenarios {
  (piece, rest) = (model.log_text(above.first_items(8)), model.log_text(below.first_items(8)))
  expect_all_stars("{piece};", rest, model.some_rules(seed), takeover)
}

test "a lead-up hides a long spared number that the 40 bytes cut, or that resuming masks a part of"
    with scenarios {
  number = each(
    `\u00226205%205000%200000%200000%20004`,
    "5555 5555 5555 4444 1227 9021 0007",
    "%264111111111111111",
  )
  gap = ";".repeat(each(1..=40))
  expect_all_stars(
    "a line's start {number}{gap}",
    "",
    [:issuer("4", "4", [16])],
    each(Takeover.all),
  )
}

// Passes that are stopped

fn without_excerpts(result: CommandResult) -> CommandResult {
  kept = result.stdout.lines().filter(line => not line.ends_with("<number>"))
  CommandResult { ..result, stdout: kept.map(line => "{line}\n").join("") }
}

// Stops a pass over one line that has this card three times, and a number that's spared.
fn stop_in_line(card: Str, options: Str, point: Point, stop: Stop) -> List<Trace> {
  traces_of(
    [("log", "a={card},b={card},id=4222222222222,c={card}\n"), ("rules", "field id")],
    "--policy rules {options} log",
    arguments => scrub_until(point, stop, arguments),
  )
}

test "wherever a pass stops, --show only adds its lines" with scenarios {
  set_time_limit(120s)
  (point, stop) = (each(all_points(2 * most_operations)), each(Stop.all))
  shown = stop_in_line("4111111111111111", "--show 9", point, stop)
  expect shown.map(trace => Trace { ..trace, result: trace.result.map(without_excerpts) })
    == stop_in_line("4111111111111111", "", point, stop)
}

test "wherever a pass stops, no line of --show depends on the masked digits" with scenarios {
  set_time_limit(120s)
  (point, stop) = (each(all_points(2 * most_operations)), each(Stop.all))
  (card, twin) = each(
    ("4111111111111111", "5500000000081111"),
    ("4111%201111+1111-1111", "5500%200000+0008-1111"),
  )
  expect stop_in_line(card, "--show 9", point, stop).map(trace => trace.result)
    == stop_in_line(twin, "--show 9", point, stop).map(trace => trace.result)
}

test "wherever a pass stops, --show has a line for each number that's reported, and no other"
    with scenarios {
  set_time_limit(120s)
  (point, stop) = (each(all_points(2 * most_operations)), each(Stop.all))
  all_lines = [
    "log:2: masked: a=<number>",
    "log:21: masked: a=************1111,b=<number>",
    "log:41: spared: =************1111,b=************1111,id=<number>",
    "log:57: masked: 1,b=************1111,id=*********2222,c=<number>",
  ]
  for trace in stop_in_line("4111111111111111", "--show 9", point, stop) {
    lines = (trace.result else continue).stdout.lines()
    report = lines.last() else continue
    shown = lines[..lines.size - 1]
    expect shown == all_lines.last_items(shown.size)
    expect report.starts_with("log: {shown.count(line => line.contains(": masked: "))} masked, ")
    expect report.ends_with(" {shown.count(line => line.contains(": spared: "))} spared")
  }
}
