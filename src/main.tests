// These tests run the whole program on a simulated machine.
import server/scenarios {
  CommandResult, check_concurrent, main_host, power_loss, read_file, read_file_bytes, run_command,
  write_file,
}
import file_details
import ./model
import ./scenes/fixtures {
  Archive, Rotation, append, bank_policy, half_mask_after_a_pass, half_mask_visa_only, leaky,
  record_batch, rotate, scrubbed, still_unfinished, with_bank_logs,
}
import ./scenes/helpers {
  Operation, Point, Stop, Trace, all_points, most_operations, policy_changed, printed, scrub_logs,
  scrub_under, scrub_until, traces_of, try_then_scrub, whole_disk,
}

// Runs the scene on a machine that has these files. Small reads let a short log cross many of their
// boundaries.
pub fn with_files(files: [(Str, [u8])], read_size: Size = 32, scene: fn()) {
  scenarios.run(() => run(read_size), autostart: false, files: files, scene)
}

pub fn with_log(text: Str, read_size: Size = 32, scene: fn()) {
  with_files([("log", text)], read_size, scene)
}

test "a log that fails doesn't hold up the others" with scenarios {
  with_log("4111111111111111\n", () => {
    expect scrub_logs("gone log") == CommandResult {
      exit_code: 1,
      stdout: "log: 1 masked, 0 resumed, 1 in all, 0 bytes waiting\n",
      stderr: "cardmask: gone: no such file or folder\n",
    }
  })
}

test "a pass needs a state folder and a log, and --help says how to run one" with scenarios {
  scenarios.run(main, autostart: false, () => {
    expect run_command("log")
      == CommandResult { exit_code: 2, stderr: "cardmask: --state is needed (see --help)\n" }
    expect scrub_logs("").exit_code == 2
    expect run_command("--help").stdout.contains("usage")
  })
}

type Event =
  | leak(model.Escape?, model.Shape, seed: u32, model.Separator?)
  | end_line
  | rotation
  | pass(Operation, Stop)

type History = List<Event> where it.size <= 16

// What the service wrote to one log, and how many cards that has.
data Written { name: Text, text: Text = "", cards: Int = 0 }

fn add_and_sync(edit log: Written, text: Str) {
  log.text.add(text)
  main_host().run_function(() => {
    file = io.open_to_write("./{log.name}")
    file.add(text)
    file.sync()
  })
}

// Each byte is as it was written or as it should end up, and the unfinished line is as it was.
fn is_unharmed(log: Written) -> Bool {
  now = read_file(log.name) else return false
  masked = model.with_cards_masked(log.text)
  (_, some(unfinished)) = log.text.cut_last('\n') else return now == log.text
  now.size == log.text.size
    and now.ends_with(unfinished)
    and List
      .filled_by(now.size, at => at)
      .all(at => now[at] == log.text[at] or now[at] == masked[at])
}

test "after any history, each card is masked and counted once" (history: History, size: u8)
    with scenarios {
  with_log(leaky, 1 + Int(size), () => {
    var live = Written { name: "log", text: leaky, cards: 4 }, rotated = List<Written>()
    for event in history {
      match event {
        :leak(escape, shape, seed, separator) => {
          card = "pan={escape?.text else ""}{model.card_text(shape, seed, separator)};"
          if model.with_cards_masked(card) != card { live.cards += 1 }
          add_and_sync(edit live, card)
        }
        :end_line => add_and_sync(edit live, "\n")
        :rotation => {
          name = "log.{rotated.size}"
          main_host().run_function(() => io.rename("log", "./{name}"))
          rotated.push(Written { ..live, name })
          live = Written { name: "log" }
          add_and_sync(edit live, "")
        }
        :pass(operation, stop) => {
          names = ([live] + rotated).map(log => log.name).join(" ")
          _ = scrub_until(Point { operation }, stop, names)
        }
      }

      expect is_unharmed(live) and rotated.all(is_unharmed)
    }

    var all = [live] + rotated
    for edit log in all { add_and_sync(edit log, "\n") }
    result = scrub_logs(all.map(log => log.name).join(" "))
    expect result.exit_code == 0
    power_loss()
    for at, log in all {
      expect result.stdout.lines()[at].ends_with(" {log.cards} in all, 0 bytes waiting")
      expect read_file(log.name) == model.with_cards_masked(log.text)
    }
  })
}

// Passes that have a policy

test "each kind of rule spares just what it says, but not in a name" with scenarios {
  lines = [
    (`ref=4111111111111111`, none),
    (`a ref="4111111111111111"`, none),
    (`ref: 4111111111111111`, none),
    (`{"ref":4111111111111111}`, none),
    (`{"ref": 4111111111111111}`, none),
    (`{"ref":"4111111111111111"}`, none),
    (`{"ref": "4111 1111 1111 1111"}`, none),
    (`ref:4111111111111111`, some(`ref:************1111`)),
    (`Ref=4111111111111111`, some(`Ref=************1111`)),
    (`pre.ref=4111111111111111`, some(`pre.ref=************1111`)),
    (`ref= 4111111111111111`, some(`ref= ************1111`)),
    (`x=0.4111111111111111`, none),
    (`end.4111111111111111`, some(`end.************1111`)),
    (`x=0.4111 1111 1111 1111`, some(`x=0.**** **** **** 1111`)),
    (`pan=4111%201111%201111%201111`, some(`pan=****%20****%20****%201111`)),
    (`a=1%264111111111111111`, some(`a=1%26************1111`)),
    (`visa=4012888888881881`, none),
    (`a=2221000000000009`, some(`a=************0009`)),
    (`b=2720999999999996`, some(`b=************9996`)),
    (`c=2721000000000004`, none),
    (`d=222100000000000`, none),
  ]
  name = "ref=4111111111111111.log"
  with_log("", each(1..=64), () => {
    write_file(name, lines.map(line => "{line.0}\n").join(""))
    rules = "issuer 41111111\nissuer 2221-2720 16\nfield ref\nfractions\n"
    expect scrub_under(rules, "{name} {name}.1") == CommandResult {
      exit_code: 1,
      stdout: "ref=************1111.log: 10 masked, 0 resumed, 10 in all, 0 bytes waiting, "
        + "11 spared\n",
      stderr: "cardmask: ref=************1111.log.1: no such file or folder\n",
    }

    expect read_file(name) == lines.map(line => "{line.1 else line.0}\n").join("")
    expect read_file_bytes("state/journal") is some(journal) and not journal.contains("11111")
  })
}

test "a field is known by the same text wherever the reads fall" with scenarios {
  longest = model.Name.longest.text
  rules: List<model.Rule> = [:field(longest), :field("1111"), :field("id")]
  labels = [
    `"` + longest + `": "`,
    "x" + longest + `": "`,
    "card_id=",
    "id=",
    "4111111111111111=",
    "*1111=",
  ]
  text = labels.map(label => "{label}4222222222222").join(",") + "\n"
  with_log(text, each(1..=100), () => {
    expect scrub_under(model.policy_text(rules), "log").stdout
      == "log: 4 masked, 0 resumed, 4 in all, 0 bytes waiting, 3 spared\n"
    expect read_file("log") == model.with_cards_masked(text, rules)
  })
}

test "any log ends up as the model says, under any rules" (
  pieces: List<model.Piece>,
  seed: u32,
  size: u8,
) with scenarios {
  (text, rules) = (model.log_text(pieces) + "\n", model.some_rules(seed))
  with_log(text, 1 + Int(size), () => {
    result = scrub_under(model.policy_text(rules), "log")
    expect result.exit_code == 0
    expect result.stdout.ends_with(" waiting, {model.count_spared(text, rules)} spared\n")
    expect read_file("log") == model.with_cards_masked(text, rules)
  })
}

test "a policy that's bad or can't be read stops the pass before it touches anything"
    with scenarios {
  (name, message) = each(
    ("bad.policy", "bad.policy: line 3 isn't a valid rule"),
    ("4111111111111111", "************1111: no such file or folder"),
    (".", ".: it's a folder"),
  )
  with_log("pan=4111111111111111\n", () => {
    write_file("bad.policy", "# ours\n\nissuer 55-51 16\nissuer 4 20\n")
    before = whole_disk()
    expect scrub_logs("--policy {name} log")
      == CommandResult { exit_code: 2, stderr: "cardmask: {message}\n" }
    expect whole_disk() == before
  })
}

test "a pass with other rules touches nothing, until --rescan brings them into force"
    with scenarios {
  options = ["", "--policy visa", "--policy ids"]
  (first, second) = (each(options), each(options))
  with_log("id=4111111111111111 378282246310005\n", () => {
    write_file("visa", "issuer 4")
    write_file("ids", "field id")
    expect scrub_logs("{first} log").exit_code == 0
    append("4222222222222\n")
    if first != second {
      before = whole_disk()
      expect scrub_logs("{second} {each("log", "--forget log")}") == policy_changed
      expect whole_disk() == before
      expect scrub_logs("{second} --rescan gone").exit_code == 1
      expect scrub_logs("{first} log") == policy_changed
    }

    expect scrub_logs("{second} log").exit_code == 0
  })
}

test "once a pass with new rules has changed a log, a forgotten --policy is refused"
    with scenarios {
  (point, stop) = (each(all_points()), each(Stop.all))
  text = "4222222222222 id=4111111111111111\n"
  with_log(text, () => {
    write_file("rules", "field id")
    _ = scrub_until(point, stop, "--policy rules log")
    if read_file("log") != text { expect scrub_logs("log") == policy_changed }
  })
}

test "a new issuer's old leaks are masked, even in a log that the rescan didn't name"
    with scenarios {
  with_bank_logs(() => {
    expect scrub_under(bank_policy, "app.log old.log") == CommandResult {
      stdout: "app.log: 2 masked, 0 resumed, 2 in all, 0 bytes waiting, 5 spared\n"
        + "old.log: 1 masked, 0 resumed, 1 in all, 8 bytes waiting, 1 spared\n",
    }

    expect scrub_logs("app.log") == policy_changed
    tidied = "fractions\n# tidied\nfield   id\nissuer 51-55 16\nissuer 4 16 19\n"
    expect scrub_under(tidied, "app.log") == CommandResult {
      stdout: "app.log: 0 masked, 0 resumed, 2 in all, 0 bytes waiting, 0 spared\n",
    }

    wider = "{bank_policy}issuer 37 15\n"
    expect scrub_under(wider, "--rescan app.log") == CommandResult {
      stdout: "app.log: 1 masked, 0 resumed, 3 in all, 0 bytes waiting, 4 spared\n",
    }

    expect scrub_under(wider, "app.log old.log") == CommandResult {
      stdout: "app.log: 0 masked, 0 resumed, 3 in all, 0 bytes waiting, 0 spared\n"
        + "old.log: 1 masked, 0 resumed, 2 in all, 8 bytes waiting, 0 spared\n",
    }

    expect read_file("old.log") == "amex=**** ****** *0005\npan=************1111\nretry 41"
  })
}

test "a log isn't read again if its own rules come back before it's named" with scenarios {
  with_log(leaky, () => {
    expect scrub_under("issuer 4", "log").stdout.ends_with(" 2 in all, 0 bytes waiting, 2 spared\n")
    expect scrub_under("issuer 5", "--rescan gone").exit_code == 1
    expect scrub_under("issuer 4", "--rescan gone").exit_code == 1
    expect scrub_under("issuer 4", "log").stdout.ends_with(" 2 in all, 0 bytes waiting, 0 spared\n")
  })
}

test "a log whose rescan under new rules was cut short is read from its top" with scenarios {
  set_time_limit(120s)
  (point, stop) = (each(all_points(2 * most_operations)), each(Stop.all))
  with_log("id=4222222222222\n{leaky}id=4222222222222\n", () => {
    expect scrub_under("field id\nissuer 4", "log").stdout.starts_with("log: 2 masked")
    expect scrub_under("field id", "--rescan gone").exit_code == 1
    _ = scrub_until(point, stop, "--policy rules --rescan log")

    // Both are read, unless the rescan got to the end.
    result = scrub_under("field id", "log")
    expect [0, 2].any(n => result.stdout.ends_with(" 4 in all, 0 bytes waiting, {n} spared\n"))
    expect read_file("log") == "id=4222222222222\n{scrubbed}id=4222222222222\n"
  })
}

test "a journaled number is finished though the rules now spare it, and its piece is searched again"
    with scenarios {
  with_log("", 1000, () => {
    half_mask_visa_only()
    arguments = each("log backup", "backup log", "--rescan log backup")
    expect scrub_under("issuer 37", "--rescan gone").exit_code == 1
    result = scrub_under("issuer 37", arguments)
    expect result.exit_code == 0
    for name in ["log", "backup"] {
      expect result.stdout.contains("{name}: 1 masked, 1 resumed, 2 in all, 0 bytes waiting, 0 s")
      expect read_file(name) == "************1111 ***********0005\n"
    }
  })
}

test "wherever a pass with new rules stops, the next finishes a log and its copy, and counts once"
    with scenarios {
  set_time_limit(120s)
  (point, stop) = (each(all_points(2 * most_operations)), each(Stop.kill, :blackout))
  (above, names) = (each("", "an earlier line\n"), each("log backup", "backup log"))
  with_log("", 1000, () => {
    half_mask_visa_only(above)
    expect scrub_under("issuer 37", "--rescan gone").exit_code == 1
    _ = scrub_until(point, stop, "--policy rules {names}")

    result = scrub_under("issuer 37", names)
    expect result.exit_code == 0 and result.stdout.count(" 2 in all") == 2
    for name in ["log", "backup"] {
      expect read_file(name) == "{above}************1111 ***********0005\n"
    }
  })
}

// Dry runs

test "a dry run reports what a policy would do, and needs only to read the logs" with scenarios {
  with_bank_logs(() => {
    write_file("rules", bank_policy)
    main_host()
      .run_function(() => file_details.set_metadata(io.open_to_write("app.log"), mode: 0o444))
    before = whole_disk()
    expect scrub_logs("--policy rules --dry-run app.log old.log") == CommandResult {
      stdout: "app.log: 2 masked, 0 resumed, 2 in all, 0 bytes waiting, 5 spared (dry run)\n"
        + "old.log: 1 masked, 0 resumed, 1 in all, 8 bytes waiting, 1 spared (dry run)\n",
    }

    expect whole_disk() == before
    expect scrub_logs("app.log").stderr == "cardmask: app.log: access is denied\n"
  })
}

test "a dry run fails as the pass does" with scenarios {
  (arguments, exit_code) = each(
    ("gone folder log.gz log/x log", 1),
    ("--policy rules log", 2),
    ("--policy rules --rescan log", 0),
    ("--policy log log", 2),
  )
  with_log(leaky, () => {
    write_file("rules", "issuer 4")
    write_file("log.gz", Archive.gzip.bytes())
    main_host().run_function(() => io.make_folders("folder"))
    expect try_then_scrub("gone").exit_code == 1
    expect try_then_scrub(arguments).exit_code == exit_code
    write_file("state/journal", "junk")
    expect try_then_scrub("log").exit_code == 2
    for state in ["log", "log/state"] {
      expect run_command("-s {state} --dry-run log") == run_command("-s {state} log")
    }
  })
}

test "a dry run neither finishes nor forgets a half-masked number" with scenarios {
  with_log("", () => {
    half_mask_after_a_pass()
    rotate(each(Rotation.all), "")
    expect try_then_scrub("log").stderr == still_unfinished
    expect try_then_scrub(each("--forget log", "log log.1", "--rescan log.1 log")).exit_code == 0
  })
}

test "wherever a pass stopped, a dry run says what the next will, under any rules" with scenarios {
  set_time_limit(120s)
  point = each(all_points(2 * most_operations))
  (rules, options) = each(("issuer 37", ""), ("issuer 37", "--rescan"), ("issuer 4", "--rescan"))
  with_log("", 1000, () => {
    half_mask_visa_only(each("", "4222222222222\n"))
    expect scrub_under("issuer 37", "--rescan gone").exit_code == 1
    _ = scrub_until(point, :kill, "--policy rules log backup")

    write_file("rules", rules)
    expect try_then_scrub("--policy rules {options} backup log").exit_code == 0
  })
}

test "a dry run and a pass at once act as if one ran after the other" with scenarios {
  with_log(leaky, () => {
    expect scrub_logs("gone").exit_code == 1
    check_concurrent("-s state --dry-run log", "-s state log", busy: ["another pass is running"])
  })
}

table Rules | text: Str {
  empty     | ""
  visa      | "issuer 4"
  amex      | "issuer 37 15"
  labels    | "field id\nfractions"
}

table Leak | text: Str                       | spared_by: List<Rules> {
  visa     | "pan=4111%201111%201111%201111" | [:amex]
  amex     | "pan=378282246310005"           | [:visa]
  id       | `"id": "4222222222222"`         | [:amex, :labels]
  fraction | "0.5555555555554444"            | [:visa, :amex, :labels]
}

type PolicyEvent =
  | leak(Leak, in_first: Bool, ends_line: Bool)
  | change(Rules)
  | pass(Operation, Stop, names_both: Bool, rescans: Bool)
  | tried_pass(names_both: Bool)

type PolicyHistory = List<PolicyEvent> where it.size <= 16

// A leak, and whether any rules that have been in force since it was written would mask it.
data Leaked { log: Size, at: Size, leak: Leak, may_be_masked: Bool }

test "whatever rules came before, each leak ends up masked and counted once, or spared whole" (
  first: Rules,
  history: PolicyHistory,
  size: u8,
) with scenarios {
  with_log("", 1 + Int(size), () => {
    var files = [Written { name: "log" }, Written { name: "other" }]
    var rules = first, leaks = List<Leaked>()
    for edit file in files { add_and_sync(edit file, "") }
    expect scrub_under(rules.text, "log").exit_code == 0
    for event in Leak.all.map(leak => PolicyEvent.leak(leak, true, true)) + history {
      match event {
        :leak(leak, in_first, ends_line) => {
          log = if in_first { 0 } else { 1 }
          may_be_masked = not leak.spared_by.has(rules)
          leaks.push(Leaked { log, at: files[log].text.size, leak, may_be_masked })
          add_and_sync(edit files[log], leak.text + if ends_line { "\n" } else { ";" })
        }
        :change(next) => {
          rules = next
          expect scrub_under(rules.text, "--rescan gone").exit_code == 1
          for edit leaked in leaks {
            if not leaked.leak.spared_by.has(rules) { leaked.may_be_masked = true }
          }
        }
        :pass(operation, stop, names_both, rescans) => {
          options = if rescans { "--policy rules --rescan" } else { "--policy rules" }
          names = if names_both { "log other" } else { "log" }
          _ = scrub_until(Point { operation }, stop, "{options} {names}")
        }
        :tried_pass(names_both) => {
          _ = try_then_scrub("--policy rules other {if names_both { "log" } else { "" }}")
        }
      }
    }

    for edit file in files { add_and_sync(edit file, "\n") }
    result = try_then_scrub("--policy rules log other")
    expect result.exit_code == 0

    var totals = [0, 0]
    for leaked in leaks {
      text = read_file(files[leaked.log].name) else panic("the log is gone")
      now = text[leaked.at..leaked.at + leaked.leak.text.size]
      if now == leaked.leak.text {
        expect leaked.leak.spared_by.has(rules)
      } else {
        expect leaked.may_be_masked and now == model.with_cards_masked(leaked.leak.text)
        totals[leaked.log] += 1
      }
    }

    for at, total in totals { expect result.stdout.lines()[at].contains(" {total} in all") }
  })
}

// Showing where the numbers are

test "--show prints a log's numbers right before its report line" with scenarios {
  with_log("", each(1..=80), () => {
    write_file(
      "app.log",
      "checkout ts=1799300000128 status=ok id7\norder 7 paid, pan=4111111111111111\n",
    )
    expect scrub_under(bank_policy, "--show 5 app.log") == printed([
      "app.log:12: spared: checkout ts=<number>",
      "app.log:58: masked: order 7 paid, pan=<number>",
      "app.log: 1 masked, 0 resumed, 1 in all, 0 bytes waiting, 1 spared",
    ])
  })
}

test "--show has a limit for each log and kind, in a dry run, a pass and a rescan" with scenarios {
  with_log("", each(1, 32, 1000), () => {
    write_file(
      "a.log",
      "ts=1799300000128\nts=1799300000136\npan=4111 1111 1111 1111\nid=4012888888881881\n"
        + "pan=5555-5555-5555-4444\ncard 4012888888881881\n",
    )
    write_file("quiet.log", "nothing here\n")
    write_file("b.log", "score=0.4512345678901234\nretry pan=4111111111111111")
    expect scrub_under(bank_policy, "--dry-run --show 2 a.log quiet.log b.log") == printed([
      "a.log:3: spared: ts=<number>",
      "a.log:20: spared: ts=<number>",
      "a.log:38: masked: pan=<number>",
      "a.log:82: masked: pan=<number>",
      "a.log: 3 masked, 0 resumed, 3 in all, 0 bytes waiting, 3 spared (dry run)",
      "quiet.log: 0 masked, 0 resumed, 0 in all, 0 bytes waiting, 0 spared (dry run)",
      "b.log:8: spared: score=0.<number>",
      "b.log: 0 masked, 0 resumed, 0 in all, 26 bytes waiting, 1 spared (dry run)",
    ])

    expect scrub_under(bank_policy, "--show 1 a.log b.log") == printed([
      "a.log:3: spared: ts=<number>",
      "a.log:38: masked: pan=<number>",
      "a.log: 3 masked, 0 resumed, 3 in all, 0 bytes waiting, 3 spared",
      "b.log:8: spared: score=0.<number>",
      "b.log: 0 masked, 0 resumed, 0 in all, 26 bytes waiting, 1 spared",
    ])

    expect scrub_under(bank_policy, "--rescan --show 1000 a.log") == printed([
      "a.log:3: spared: ts=<number>",
      "a.log:20: spared: ts=<number>",
      "a.log:61: spared: id=<number>",
      "a.log: 0 masked, 0 resumed, 3 in all, 0 bytes waiting, 3 spared",
    ])

    expect scrub_under(bank_policy.replace("fractions\n", ""), "--show 3 a.log") == policy_changed
  })
}

test "a lead-up is at most 40 bytes of its line, in printable ASCII" with scenarios {
  (letters, zs) = ("abcdefghijabcdefghijabcdefghijklmnopqrs", "z".repeat(38))
  with_log("", each(1..=64), () => {
    write_file(
      "edge.log",
      "4111111111111111\n{letters}=4111111111111111\nX{letters}=378282246310005\n"
        + "café\t\u{1b}[0m pan=5555555555554444\r\né{zs}=4222222222222\n",
    )
    expect scrub_logs("--show 9 edge.log") == printed([
      "edge.log:0: masked: <number>",
      "edge.log:57: masked: {letters}=<number>",
      "edge.log:115: masked: {letters}=<number>",
      "edge.log:146: masked: caf????[0m pan=<number>",
      "edge.log:205: masked: ?{zs}=<number>",
      "edge.log: 5 masked, 0 resumed, 5 in all, 0 bytes waiting",
    ])
  })
}

test "--show masks a log's name, and finds where an encoded card starts" with scenarios {
  with_log("", () => {
    write_file("4111111111111111.log", "q=%224111%201111+1111%201111%22\na=1%264111111111111111\n")
    expect scrub_logs("--show 9 4111111111111111.log") == printed([
      "************1111.log:5: masked: q=%22<number>",
      "************1111.log:36: masked: a=1%<number>",
      "************1111.log: 2 masked, 0 resumed, 2 in all, 0 bytes waiting",
    ])
  })
}

test "a wrong limit for --show touches nothing, and isn't printed" with scenarios {
  n = each(
    "1001",
    "0",
    "-1",
    "1.5",
    "ten",
    "",
    "4111111111111111",
    `\x224111111111111111`,
    "9".repeat(30),
  )
  with_log("pan=4111111111111111\n", () => {
    before = whole_disk()
    result = scrub_logs(each("--show '{n}' log", "'--show={n}' log"))
    expect result.exit_code == 2 and result.stdout == "" and whole_disk() == before
    expect result.stderr.starts_with("cardmask: --show") and not result.stderr.contains("11")
  })
}

test "any log is shown as the model says, under any rules and wherever the reads fall" (
  pieces: List<model.Piece>,
  seed: u32,
  size: u8,
  extra: model.Digit,
) with scenarios {
  (text, rules) = (model.log_text(pieces) + "\n", model.some_rules(seed))
  with_log(text, 1 + Int(size), () => {
    write_file("rules", model.policy_text(rules))
    lines =
      try_then_scrub("--policy rules --show {1 + extra} log").stdout.lines().map(line => "{line}")
    expect lines[..lines.size - 1] == model.shown_lines(text, rules, 1 + extra)
  })
}

fn without_excerpts(result: CommandResult) -> CommandResult {
  kept = result.stdout.lines().filter(line => not line.ends_with("<number>"))
  CommandResult { ..result, stdout: kept.map(line => "{line}\n").join("") }
}

// Stops a pass over one line that has this card three times, and a number that's spared.
fn stop_in_line(card: Str, options: Str, point: Point, stop: Stop) -> List<Trace> {
  traces_of(
    [("log", "a={card},b={card},id=4222222222222,c={card}\n"), ("rules", "field id")],
    "--policy rules {options} log",
    arguments => scrub_until(point, stop, arguments),
  )
}

test "wherever a pass stops, --show only adds its lines" with scenarios {
  set_time_limit(120s)
  (point, stop) = (each(all_points(2 * most_operations)), each(Stop.all))
  shown = stop_in_line("4111111111111111", "--show 9", point, stop)
  expect shown.map(trace => Trace { ..trace, result: trace.result.map(without_excerpts) })
    == stop_in_line("4111111111111111", "", point, stop)
}

test "wherever a pass stops, no line of --show depends on the masked digits" with scenarios {
  set_time_limit(120s)
  (point, stop) = (each(all_points(2 * most_operations)), each(Stop.all))
  (card, twin) = each(
    ("4111111111111111", "5500000000081111"),
    ("4111%201111+1111-1111", "5500%200000+0008-1111"),
  )
  expect stop_in_line(card, "--show 9", point, stop).map(trace => trace.result)
    == stop_in_line(twin, "--show 9", point, stop).map(trace => trace.result)
}

test "wherever a pass stops, --show has a line for each number that's reported, and no other"
    with scenarios {
  set_time_limit(120s)
  (point, stop) = (each(all_points(2 * most_operations)), each(Stop.all))
  all_lines = [
    "log:2: masked: a=<number>",
    "log:21: masked: a=************1111,b=<number>",
    "log:41: spared: =************1111,b=************1111,id=<number>",
    "log:57: masked: 1,b=************1111,id=*********2222,c=<number>",
  ]
  for trace in stop_in_line("4111111111111111", "--show 9", point, stop) {
    lines = (trace.result else continue).stdout.lines()
    report = lines.last() else continue
    shown = lines[..lines.size - 1]
    expect shown == all_lines.last_items(shown.size)
    expect report.starts_with("log: {shown.count(line => line.contains(": masked: "))} masked, ")
    expect report.ends_with(" {shown.count(line => line.contains(": spared: "))} spared")
  }
}

test "a resumed number gets no line, and is finished where it leads up to another" with scenarios {
  with_log("", each(1..=40), () => {
    // The batch's piece ends in the middle of a line, which is where the scan starts.
    above = each("", "4222222222222;")
    write_file("log", "{above}pan=4111111111111111,")
    record_batch(above.size)
    write_file("log", "{above}pan=*****11111111111,378282246310005\n")
    lead_up = "{model.with_cards_masked(above)}pan=************1111,"
    expect try_then_scrub("--show 9 log")
      == if above == "" {
        printed([
          "log:21: masked: {lead_up}<number>",
          "log: 1 masked, 1 resumed, 2 in all, 0 bytes waiting",
        ])
      } else {
        printed([
          "log:0: masked: <number>",
          "log:35: masked: {lead_up}<number>",
          "log: 2 masked, 1 resumed, 3 in all, 0 bytes waiting",
        ])
      }
  })
}

test "a scan that starts in the middle of a line shows all 40 bytes" with scenarios {
  with_log("abcdefghijklmnopqrstuvwxyz;4111111111111111,", () => {
    record_batch()
    append("4222222222222\n")
    expect try_then_scrub("--show 1 log").stdout
      .starts_with("log:44: masked: efghijklmnopqrstuvwxyz;************1111,<number>\n")
  })
}

test "offsets count from the log's top, in a pass that reads only what's new" with scenarios {
  with_log(leaky, () => {
    expect scrub_logs("log").exit_code == 0
    append("pan=4111111111111111\n")
    expect scrub_logs("--show 1 log log") == printed([
      "log:{leaky.size + 4}: masked: pan=<number>",
      "log: 1 masked, 0 resumed, 5 in all, 0 bytes waiting",
      "log: 0 masked, 0 resumed, 5 in all, 0 bytes waiting",
    ])
  })
}

test "a spared number has its stars where it leads up to another, in a dry run too" with scenarios {
  with_log("", each(1, 32, 1000), () => {
    write_file("rules", bank_policy)
    write_file(
      "pay.log",
      "pay card=378282246310005 cvv=1234 ts=1799300000128\n"
        + "id=4111111111111111 pan=4111111111111111\n",
    )
    expect try_then_scrub("--policy rules --show 5 pay.log") == printed([
      "pay.log:9: spared: pay card=<number>",
      "pay.log:37: spared: pay card=***********0005 cvv=1234 ts=<number>",
      "pay.log:54: spared: id=<number>",
      "pay.log:75: masked: id=************1111 pan=<number>",
      "pay.log: 1 masked, 0 resumed, 1 in all, 0 bytes waiting, 3 spared",
    ])
  })
}

test "a spared number that's cut by the 40 bytes or gets no line has its stars, but not in the log"
    with scenarios {
  with_log("", each(1, 32, 1000), () => {
    above = "ts=1799300000128\nid=4012888888881881"
    write_file("a.log", "{above} id=4111%201111%201111%201111 pan=5555555555554444\n")
    write_file("b.log", "{above} status=declined try=2 pan=5555555555554444\n")
    expect scrub_under(bank_policy, "--show 1 a.log b.log") == printed([
      "a.log:3: spared: ts=<number>",
      "a.log:70: masked: **1881 id=****%20****%20****%201111 pan=<number>",
      "a.log: 1 masked, 0 resumed, 1 in all, 0 bytes waiting, 3 spared",
      "b.log:3: spared: ts=<number>",
      "b.log:63: masked: *********1881 status=declined try=2 pan=<number>",
      "b.log: 1 masked, 0 resumed, 1 in all, 0 bytes waiting, 2 spared",
    ])

    expect scrub_logs("--rescan a.log b.log") == printed([
      "a.log: 3 masked, 0 resumed, 4 in all, 0 bytes waiting",
      "b.log: 2 masked, 0 resumed, 3 in all, 0 bytes waiting",
    ])
  })
}

test "a lead-up hides a spared number that overlaps a masked one, but not what fails the Luhn test"
    with scenarios {
  with_log("", each(1, 32, 1000), () => {
    write_file(
      "row.log",
      "5555 5555 5555 4444 1227 9021 0007\nid=4111111111111112 pan=4111111111111111\n",
    )
    expect scrub_under("issuer 4 16\n", "--show 9 row.log") == printed([
      "row.log:15: masked: **** **** **** <number>",
      "row.log:59: masked: id=4111111111111112 pan=<number>",
      "row.log: 2 masked, 0 resumed, 2 in all, 0 bytes waiting, 0 spared",
    ])
  })
}

// How a pass comes to a piece that was journaled, and that ends in the middle of a line.
type Takeover = resumes | resumes_and_rescans | finds_it_done

// Each lead-up has the stars of every likely number, in the log as the pass finds it and as its
// scan does. `above` is the piece.
fn expect_all_stars(above: Str, below: Str, rules: [model.Rule], takeover: Takeover) {
  policy = model.policy_text(rules)
  with_log(above, () => {
    expect scrub_under(policy, "gone").exit_code == 1
    record_batch(rules: policy)
    if takeover == :finds_it_done { expect scrub_under(policy, "log").exit_code == 0 }
    append("{below};4222222222222\n")

    found = model.with_cards_masked(read_file("log") else panic("the log is gone"))
    scanned = model.with_cards_masked("{model.with_cards_masked(above, rules)}{below};")
    shown = List.filled_by(scanned.size, at => if found[at] == '*' { '*' } else { scanned[at] })
    options = if takeover == :resumes_and_rescans { "--rescan" } else { "" }
    lines = try_then_scrub("--policy rules --show 1000 {options} log").stdout.lines()
    expect lines.size > 1
    for line in lines[..lines.size - 1] {
      at = line.split(':').get(1)?.to_int() else panic("a line has an offset")
      lead_up = model.lead_up(shown.utf8_lossy(), at)
      expect ["masked", "spared"].any(verdict => line == "log:{at}: {verdict}: {lead_up}<number>")
    }
  })
}

test "no lead-up has a likely number's leading digits, wherever an earlier pass stopped" (
  above: List<model.Piece>,
  below: List<model.Piece>,
  seed: u32,
  takeover: Takeover,
) with scenarios {
  (piece, rest) = (model.log_text(above.first_items(8)), model.log_text(below.first_items(8)))
  expect_all_stars("{piece};", rest, model.some_rules(seed), takeover)
}

test "a lead-up hides a long spared number that the 40 bytes cut, or that resuming masks a part of"
    with scenarios {
  number = each(
    `\u00226205%205000%200000%200000%20004`,
    "5555 5555 5555 4444 1227 9021 0007",
    "%264111111111111111",
  )
  gap = ";".repeat(each(1..=40))
  expect_all_stars(
    "a line's start {number}{gap}",
    "",
    [:issuer("4", "4", [16])],
    each(Takeover.all),
  )
}
