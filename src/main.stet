// The command line, the report and the exit code.
import cli
import io
import printf
import ./cards
import ./journals
import ./logs
import ./policies
import ./scrub

// Only `write_masks` writes to a log, and nothing resizes, renames or removes one.
claim never uses logs.Log.overwrite except [scrub.write_masks]
claim never uses scrub.write_masks except [scrub.Pass.resume, scrub.Pass.scan]

claim never uses files except [
  files.read,
  io.open_to_write,
  io.File.sync,
  logs.Log.overwrite,
  journals.Journal.open,
  journals.Journal.save,
]

// Nothing else prints. `cli.read` prints the help, and a lock only logs in a wait that has no
// limit.
claim never uses Log except [complain, io.lock]
claim never uses Stdout except [print_counts, cli.read]

const usual_read_size = 4 << 20

// Masks all but the last four digits of the card numbers in each log, in place.
data Options {
  state: cli.File,    // the folder for the journal, which has to be the same in every pass
  policy: cli.File?,  // the rules for which likely numbers to spare
  rescan: Bool,       // read each log from its top, and not just what has been added
  forget: Bool,       // give up on half-masked numbers that none of these logs has
  dry_run: Bool,      // report what the pass would do, and change nothing
  show: ShowLimit?,   // print where the first N masked and N spared numbers of each log are
  logs: Logs,
}

type Logs = List<cli.File> where it.size > 0
type ShowLimit = Int where 1 <= it <= 1000

Options is cli.Cli {
  state as "-s --state DIR", policy as "--policy FILE", show as "--show N", logs as "LOG"
}

// A file's name or an option can hold a card number too, so each one that's shown goes through
// here.
fn safe_to_show(line: Str) -> Text { printf.replace_control_chars(cards.mask_all_in_str(line)) }

fn complain(message: Str) { io.print_error(safe_to_show("cardmask: {message}")) }

fn print_counts(name: Str, counts: scrub.Counts, options: Options) {
  shown_name = safe_to_show(name)
  for excerpt in counts.excerpts { Console.print(excerpt.line(shown_name)) }

  spared = if options.policy is none { "" } else { ", {counts.spared} spared" }
  ending = if options.dry_run { " (dry run)" } else { "" }
  Console.print(
    "{shown_name}: {counts.masked} masked, {counts.resumed} resumed, "
      + "{counts.total} in all, {counts.waiting_bytes} bytes waiting{spared}{ending}"
  )
}

// The library cuts a long path short, and a card number that it cut would no longer be recognized.
fn file_message(e: io.Error) -> Text {
  io.Error { ..e, path: cards.mask_all_in_str(e.path) }.unquoted()
}

fn usage_message(e: cli.Error) -> Text {
  if e.reason is :unknown_option and e.position is some(at) {
    // The library shows a backslash as \x5c. That would spoil an escape, and a card number that
    // came next would no longer be recognized.
    option = "{Env.args()[at]}"
    if cards.mask_all_in_str(option) != option { return "unknown option {option.cut('=').0}" }
  }

  "{e}"
}

fn unfinished_message(batch: journals.Batch) -> Text {
  "{batch.log.name}: {batch.count().with_noun("number", "numbers")} may be half-masked. "
    + "Run again with that log and its rotated copies, or with --forget if they're gone"
}

fn show(report: scrub.Report, options: Options) -> u8 {
  for outcome in report.outcomes {
    match outcome {
      :scrubbed(name, counts) => print_counts(name, counts, options)
      :refused(name, kind) => complain("{name}: it's {kind.description}, so it wasn't searched")
      :failed(e) => complain(file_message(e))
    }
  }

  for batch in report.unfinished { complain(unfinished_message(batch)) }

  if report.is_complete() { 0 } else { 1 }
}

// Says why, if it returns none.
fn read_policy(given: cli.File?) -> policies.Policy? {
  file = given else return policies.no_rules()
  policies.parse(io.read(file.path())) catch e {
    complain(match e {
      io.Error(cause) => file_message(cause)
      policies.BadLine(line) => "{file.text()}: line {line.number} isn't a valid rule"
    })

    return none
  }
}

fn run(read_size: Size) -> u8 {
  // A pass goes by the options that were given, and only starts once its policy has been read.
  claim before scrub.run(plan) {
    any cli.read<Options>(_, _, _, _, _) returned options {
      plan.is_dry_run == options.dry_run and plan.rescans == options.rescan
    }
  }

  claim before scrub.run(plan) {
    last read_policy(_) returned some(policy) and policy == plan.policy
  }

  options = cli.read<Options>("cardmask") catch e {
    complain("{usage_message(e)} (see --help)")
    return 2
  }

  plan = scrub.Plan {
    state_folder: options.state.path(),
    paths: options.logs.map(log => log.path()),
    policy: read_policy(options.policy) else return 2,
    read_size,
    rescans: options.rescan,
    forgets_lost: options.forget,
    is_dry_run: options.dry_run,
    excerpt_limit: options.show else 0,
  }

  report = scrub.run(plan) catch e {
    complain(match e {
      io.Error(cause) => file_message(cause)
      journals.Refusal(refusal) => "{options.state.text()}: {refusal.message}"
    })

    return 2
  }

  show(report, options)
}

fn main() -> u8 { run(usual_read_size) }
