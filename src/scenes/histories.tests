// Generated histories, after which each card has to be masked and counted once.
import io
import server/scenarios { main_host, power_loss, read_file }
import ../main { with_log }
import ../model
import ./fixtures { leaky }
import ./helpers { Operation, Point, Stop, scrub_logs, scrub_under, scrub_until, try_then_scrub }

// What the service wrote to one log, and how many cards that has.
data Written { name: Text, text: Text = "", cards: Int = 0 }

fn add_and_sync(edit log: Written, text: Str) {
  log.text.add(text)
  main_host().run_function(() => {
    file = io.open_to_write("./{log.name}")
    file.add(text)
    file.sync()
  })
}

// Appends, rotations and stopped passes

type Event =
  | leak(model.Escape?, model.Shape, seed: u32, model.Separator?)
  | end_line
  | rotation
  | pass(Operation, Stop)

type History = List<Event> where it.size <= 16

// Each byte is as it was written or as it should end up, and the unfinished line is as it was.
fn is_unharmed(log: Written) -> Bool {
  now = read_file(log.name) else return false
  masked = model.with_cards_masked(log.text)
  (_, some(unfinished)) = log.text.cut_last('\n') else return now == log.text
  now.size == log.text.size
    and now.ends_with(unfinished)
    and List
      .filled_by(now.size, at => at)
      .all(at => now[at] == log.text[at] or now[at] == masked[at])
}

test "after any history, each card is masked and counted once" (history: History, size: u8)
    with scenarios {
  with_log(leaky, 1 + Int(size), () => {
    var live = Written { name: "log", text: leaky, cards: 4 }, rotated = List<Written>()
    for event in history {
      match event {
        :leak(escape, shape, seed, separator) => {
          card = "pan={escape?.text else ""}{model.card_text(shape, seed, separator)};"
          if model.with_cards_masked(card) != card { live.cards += 1 }
          add_and_sync(edit live, card)
        }
        :end_line => add_and_sync(edit live, "\n")
        :rotation => {
          name = "log.{rotated.size}"
          main_host().run_function(() => io.rename("log", "./{name}"))
          rotated.push(Written { ..live, name })
          live = Written { name: "log" }
          add_and_sync(edit live, "")
        }
        :pass(operation, stop) => {
          names = ([live] + rotated).map(log => log.name).join(" ")
          _ = scrub_until(Point { operation }, stop, names)
        }
      }

      expect is_unharmed(live) and rotated.all(is_unharmed)
    }

    var all = [live] + rotated
    for edit log in all { add_and_sync(edit log, "\n") }
    result = scrub_logs(all.map(log => log.name).join(" "))
    expect result.exit_code == 0
    power_loss()
    for at, log in all {
      expect result.stdout.lines()[at].ends_with(" {log.cards} in all, 0 bytes waiting")
      expect read_file(log.name) == model.with_cards_masked(log.text)
    }
  })
}

// Changes of rules, stopped passes and dry runs

table Rules | text: Str {
  empty     | ""
  visa      | "issuer 4"
  amex      | "issuer 37 15"
  labels    | "field id\nfractions"
}

table Leak | text: Str                       | spared_by: List<Rules> {
  visa     | "pan=4111%201111%201111%201111" | [:amex]
  amex     | "pan=378282246310005"           | [:visa]
  id       | `"id": "4222222222222"`         | [:amex, :labels]
  fraction | "0.5555555555554444"            | [:visa, :amex, :labels]
}

type PolicyEvent =
  | leak(Leak, in_first: Bool, ends_line: Bool)
  | change(Rules)
  | pass(Operation, Stop, names_both: Bool, rescans: Bool)
  | tried_pass(names_both: Bool)

type PolicyHistory = List<PolicyEvent> where it.size <= 16

// A leak, and whether any rules that have been in force since it was written would mask it.
data Leaked { log: Size, at: Size, leak: Leak, may_be_masked: Bool }

test "whatever rules came before, each leak ends up masked and counted once, or spared whole" (
  first: Rules,
  history: PolicyHistory,
  size: u8,
) with scenarios {
  with_log("", 1 + Int(size), () => {
    var files = [Written { name: "log" }, Written { name: "other" }]
    var rules = first, leaks = List<Leaked>()
    for edit file in files { add_and_sync(edit file, "") }
    expect scrub_under(rules.text, "log").exit_code == 0
    for event in Leak.all.map(leak => PolicyEvent.leak(leak, true, true)) + history {
      match event {
        :leak(leak, in_first, ends_line) => {
          log = if in_first { 0 } else { 1 }
          may_be_masked = not leak.spared_by.has(rules)
          leaks.push(Leaked { log, at: files[log].text.size, leak, may_be_masked })
          add_and_sync(edit files[log], leak.text + if ends_line { "\n" } else { ";" })
        }
        :change(next) => {
          rules = next
          expect scrub_under(rules.text, "--rescan gone").exit_code == 1
          for edit leaked in leaks {
            if not leaked.leak.spared_by.has(rules) { leaked.may_be_masked = true }
          }
        }
        :pass(operation, stop, names_both, rescans) => {
          options = if rescans { "--policy rules --rescan" } else { "--policy rules" }
          names = if names_both { "log other" } else { "log" }
          _ = scrub_until(Point { operation }, stop, "{options} {names}")
        }
        :tried_pass(names_both) => {
          _ = try_then_scrub("--policy rules other {if names_both { "log" } else { "" }}")
        }
      }
    }

    for edit file in files { add_and_sync(edit file, "\n") }
    result = try_then_scrub("--policy rules log other")
    expect result.exit_code == 0

    var totals = [0, 0]
    for leaked in leaks {
      text = read_file(files[leaked.log].name) else panic("the log is gone")
      now = text[leaked.at..leaked.at + leaked.leak.text.size]
      if now == leaked.leak.text {
        expect leaked.leak.spared_by.has(rules)
      } else {
        expect leaked.may_be_masked and now == model.with_cards_masked(leaked.leak.text)
        totals[leaked.log] += 1
      }
    }

    for at, total in totals { expect result.stdout.lines()[at].contains(" {total} in all") }
  })
}
