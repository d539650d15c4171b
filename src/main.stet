// The command line, the report and the exit code.
import cli
import io
import printf
import ./cards
import ./journals
import ./scrub

const usual_read_size = 4 << 20

// Masks all but the last four digits of the card numbers in each log, in place.
data Options {
  state: cli.File,  // the folder for the journal, which has to be the same in every pass
  logs: Logs,
}

type Logs = List<cli.File> where it.size > 0

Options is cli.Cli { state as "-s --state DIR", logs as "LOG" }

// A file's name can hold a card number too, so all that's shown goes through here.
fn safe_to_show(line: Str) -> Text { printf.replace_control_chars(cards.masked(line)) }

fn complain(message: Str) { io.print_error(safe_to_show("cardmask: {message}")) }

fn show(report: scrub.Report) -> u8 {
  var exit_code: u8 = 0
  for outcome in report.outcomes {
    match outcome {
      :scrubbed(name, counts) => Console.print(
        "{safe_to_show(name)}: {counts.masked} masked, {counts.waiting_bytes} bytes waiting"
      )
      :failed(e) => {
        complain(e.unquoted())
        exit_code = 1
      }
    }
  }

  exit_code
}

fn run(read_size: Size) -> u8 {
  options = cli.read<Options>("cardmask") catch e { return cli.report(e) }
  plan = scrub.Plan {
    state_folder: options.state.path(),
    paths: options.logs.map(log => log.path()),
    read_size,
  }

  report = scrub.run(plan) catch e {
    complain(match e {
      io.Error(cause) => cause.unquoted()
      journals.Refusal(refusal) => "{options.state.text()}: {refusal.message}"
    })

    return 2
  }

  show(report)
}

fn main() -> u8 { run(usual_read_size) }
