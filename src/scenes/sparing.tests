// Passes that have a policy.
import server/scenarios { CommandResult, read_file, read_file_bytes, write_file }
import ../main { with_log }
import ../model
import ./fixtures { append, bank_policy, half_mask_visa_only, leaky, scrubbed, with_bank_logs }
import ./helpers {
  Stop, all_points, most_operations, policy_changed, scrub_logs, scrub_under, scrub_until,
  whole_disk,
}

// What the rules spare

test "each kind of rule spares just what it says, but not in a name" with scenarios {
  lines = [
    (`ref=4111111111111111`, none),
    (`a ref="4111111111111111"`, none),
    (`ref: 4111111111111111`, none),
    (`{"ref":4111111111111111}`, none),
    (`{"ref": 4111111111111111}`, none),
    (`{"ref":"4111111111111111"}`, none),
    (`{"ref": "4111 1111 1111 1111"}`, none),
    (`ref:4111111111111111`, some(`ref:************1111`)),
    (`Ref=4111111111111111`, some(`Ref=************1111`)),
    (`pre.ref=4111111111111111`, some(`pre.ref=************1111`)),
    (`ref= 4111111111111111`, some(`ref= ************1111`)),
    (`x=0.4111111111111111`, none),
    (`end.4111111111111111`, some(`end.************1111`)),
    (`x=0.4111 1111 1111 1111`, some(`x=0.**** **** **** 1111`)),
    (`pan=4111%201111%201111%201111`, some(`pan=****%20****%20****%201111`)),
    (`a=1%264111111111111111`, some(`a=1%26************1111`)),
    (`visa=4012888888881881`, none),
    (`a=2221000000000009`, some(`a=************0009`)),
    (`b=2720999999999996`, some(`b=************9996`)),
    (`c=2721000000000004`, none),
    (`d=222100000000000`, none),
  ]
  name = "ref=4111111111111111.log"
  with_log("", each(1..=64), () => {
    write_file(name, lines.map(line => "{line.0}\n").join(""))
    rules = "issuer 41111111\nissuer 2221-2720 16\nfield ref\nfractions\n"
    expect scrub_under(rules, "{name} {name}.1") == CommandResult {
      exit_code: 1,
      stdout: "ref=************1111.log: 10 masked, 0 resumed, 10 in all, 0 bytes waiting, "
        + "11 spared\n",
      stderr: "cardmask: ref=************1111.log.1: no such file or folder\n",
    }

    expect read_file(name) == lines.map(line => "{line.1 else line.0}\n").join("")
    expect read_file_bytes("state/journal") is some(journal) and not journal.contains("11111")
  })
}

test "a field is known by the same text wherever the reads fall" with scenarios {
  longest = model.Name.longest.text
  rules: List<model.Rule> = [:field(longest), :field("1111"), :field("id")]
  labels = [
    `"` + longest + `": "`,
    "x" + longest + `": "`,
    "card_id=",
    "id=",
    "4111111111111111=",
    "*1111=",
  ]
  text = labels.map(label => "{label}4222222222222").join(",") + "\n"
  with_log(text, each(1..=100), () => {
    expect scrub_under(model.policy_text(rules), "log").stdout
      == "log: 4 masked, 0 resumed, 4 in all, 0 bytes waiting, 3 spared\n"
    expect read_file("log") == model.with_cards_masked(text, rules)
  })
}

test "any log ends up as the model says, under any rules" (
  pieces: List<model.Piece>,
  seed: u32,
  size: u8,
) with scenarios {
  (text, rules) = (model.log_text(pieces) + "\n", model.some_rules(seed))
  with_log(text, 1 + Int(size), () => {
    result = scrub_under(model.policy_text(rules), "log")
    expect result.exit_code == 0
    expect result.stdout.ends_with(" waiting, {model.count_spared(text, rules)} spared\n")
    expect read_file("log") == model.with_cards_masked(text, rules)
  })
}

// A policy that's bad or has changed

test "a policy that's bad or can't be read stops the pass before it touches anything"
    with scenarios {
  (name, message) = each(
    ("bad.policy", "bad.policy: line 3 isn't a valid rule"),
    ("4111111111111111", "************1111: no such file or folder"),
    (".", ".: it's a folder"),
  )
  with_log("pan=4111111111111111\n", () => {
    write_file("bad.policy", "# ours\n\nissuer 55-51 16\nissuer 4 20\n")
    before = whole_disk()
    expect scrub_logs("--policy {name} log")
      == CommandResult { exit_code: 2, stderr: "cardmask: {message}\n" }
    expect whole_disk() == before
  })
}

test "a pass with other rules touches nothing, until --rescan brings them into force"
    with scenarios {
  options = ["", "--policy visa", "--policy ids"]
  (first, second) = (each(options), each(options))
  with_log("id=4111111111111111 378282246310005\n", () => {
    write_file("visa", "issuer 4")
    write_file("ids", "field id")
    expect scrub_logs("{first} log").exit_code == 0
    append("4222222222222\n")
    if first != second {
      before = whole_disk()
      expect scrub_logs("{second} {each("log", "--forget log")}") == policy_changed
      expect whole_disk() == before
      expect scrub_logs("{second} --rescan gone").exit_code == 1
      expect scrub_logs("{first} log") == policy_changed
    }

    expect scrub_logs("{second} log").exit_code == 0
  })
}

test "a policy that's written another way is no change of rules" with scenarios {
  with_log("pan=4111111111111111\nold=4222222222222\namex=378282246310005\n", () => {
    expect scrub_under("\u{feff}issuer 40-49 19 16\r\n  # ours\r\n", "log")
      == CommandResult { stdout: "log: 1 masked, 0 resumed, 1 in all, 0 bytes waiting, 2 spared\n" }
    expect scrub_under("issuer 4 16\nissuer 4-4 19\nissuer 4 16\n", "log")
      == CommandResult { stdout: "log: 0 masked, 0 resumed, 1 in all, 0 bytes waiting, 0 spared\n" }
  })
}

test "once a pass with new rules has changed a log, a forgotten --policy is refused"
    with scenarios {
  (point, stop) = (each(all_points()), each(Stop.all))
  text = "4222222222222 id=4111111111111111\n"
  with_log(text, () => {
    write_file("rules", "field id")
    _ = scrub_until(point, stop, "--policy rules log")
    if read_file("log") != text { expect scrub_logs("log") == policy_changed }
  })
}

// Reading a log again under new rules

test "a new issuer's old leaks are masked, even in a log that the rescan didn't name"
    with scenarios {
  with_bank_logs(() => {
    expect scrub_under(bank_policy, "app.log old.log") == CommandResult {
      stdout: "app.log: 2 masked, 0 resumed, 2 in all, 0 bytes waiting, 5 spared\n"
        + "old.log: 1 masked, 0 resumed, 1 in all, 8 bytes waiting, 1 spared\n",
    }

    expect scrub_logs("app.log") == policy_changed
    tidied = "fractions\n# tidied\nfield   id\nissuer 51-55 16\nissuer 4 16 19\n"
    expect scrub_under(tidied, "app.log") == CommandResult {
      stdout: "app.log: 0 masked, 0 resumed, 2 in all, 0 bytes waiting, 0 spared\n",
    }

    wider = "{bank_policy}issuer 37 15\n"
    expect scrub_under(wider, "--rescan app.log") == CommandResult {
      stdout: "app.log: 1 masked, 0 resumed, 3 in all, 0 bytes waiting, 4 spared\n",
    }

    expect scrub_under(wider, "app.log old.log") == CommandResult {
      stdout: "app.log: 0 masked, 0 resumed, 3 in all, 0 bytes waiting, 0 spared\n"
        + "old.log: 1 masked, 0 resumed, 2 in all, 8 bytes waiting, 0 spared\n",
    }

    expect read_file("old.log") == "amex=**** ****** *0005\npan=************1111\nretry 41"
  })
}

test "a log isn't read again if its own rules come back before it's named" with scenarios {
  with_log(leaky, () => {
    expect scrub_under("issuer 4", "log").stdout.ends_with(" 2 in all, 0 bytes waiting, 2 spared\n")
    expect scrub_under("issuer 5", "--rescan gone").exit_code == 1
    expect scrub_under("issuer 4", "--rescan gone").exit_code == 1
    expect scrub_under("issuer 4", "log").stdout.ends_with(" 2 in all, 0 bytes waiting, 0 spared\n")
  })
}

test "a log whose rescan under new rules was cut short is read from its top" with scenarios {
  set_time_limit(120s)
  (point, stop) = (each(all_points(2 * most_operations)), each(Stop.all))
  with_log("id=4222222222222\n{leaky}id=4222222222222\n", () => {
    expect scrub_under("field id\nissuer 4", "log").stdout.starts_with("log: 2 masked")
    expect scrub_under("field id", "--rescan gone").exit_code == 1
    _ = scrub_until(point, stop, "--policy rules --rescan log")

    // Both are read, unless the rescan got to the end.
    result = scrub_under("field id", "log")
    expect [0, 2].any(n => result.stdout.ends_with(" 4 in all, 0 bytes waiting, {n} spared\n"))
    expect read_file("log") == "id=4222222222222\n{scrubbed}id=4222222222222\n"
  })
}

// Finishing what was journaled under earlier rules

test "a journaled number is finished though the rules now spare it, and its piece is searched again"
    with scenarios {
  with_log("", 1000, () => {
    half_mask_visa_only()
    arguments = each("log backup", "backup log", "--rescan log backup")
    expect scrub_under("issuer 37", "--rescan gone").exit_code == 1
    result = scrub_under("issuer 37", arguments)
    expect result.exit_code == 0
    for name in ["log", "backup"] {
      expect result.stdout.contains("{name}: 1 masked, 1 resumed, 2 in all, 0 bytes waiting, 0 s")
      expect read_file(name) == "************1111 ***********0005\n"
    }
  })
}

test "wherever a pass with new rules stops, the next finishes a log and its copy, and counts once"
    with scenarios {
  set_time_limit(120s)
  (point, stop) = (each(all_points(2 * most_operations)), each(Stop.kill, :blackout))
  (above, names) = (each("", "an earlier line\n"), each("log backup", "backup log"))
  with_log("", 1000, () => {
    half_mask_visa_only(above)
    expect scrub_under("issuer 37", "--rescan gone").exit_code == 1
    _ = scrub_until(point, stop, "--policy rules {names}")

    result = scrub_under("issuer 37", names)
    expect result.exit_code == 0 and result.stdout.count(" 2 in all") == 2
    for name in ["log", "backup"] {
      expect read_file(name) == "{above}************1111 ***********0005\n"
    }
  })
}
