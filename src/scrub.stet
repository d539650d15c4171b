// One pass over the logs.
import io
import ./cards
import ./journals { Batch, Journal }
import ./logs

pub data Plan { state_folder: Path, paths: List<Path>, read_size: Size }

pub data Counts {
  masked: Size = 0,
  waiting_bytes: Size = 0,  // in an unfinished last line
}

pub type Outcome = scrubbed(name: Text, Counts) | failed(io.Error)

pub data Report { outcomes: List<Outcome> }

// The only place where a log is changed.
fn write_masks(edit journal: Journal, log: logs.Log, at: Size, piece: cards.Masked) {
  batch = Batch(log.id, at, piece)
  log.sync()  // The service may not have, and the journal mustn't describe lines that can be lost.
  journal.record(batch)
  log.overwrite(at, piece)
  log.sync()
  journal.retire(batch)
}

fn scrub_log(edit journal: Journal, path: Path, plan: Plan) -> Counts {
  log = logs.open(path)
  extent = log.extent(0, plan.read_size)
  var counts = Counts { waiting_bytes: extent.size - extent.lines_end }, at = 0
  while at < extent.lines_end {
    piece = cards.find_and_mask(log.read_piece(at, extent.lines_end, plan.read_size))
    if not piece.numbers.is_empty() { write_masks(edit journal, log, at, piece) }
    counts.masked += cards.count(piece.numbers)
    at += piece.bytes.size
  }

  counts
}

// A log that fails doesn't hold up the others.
pub fn run(plan: Plan) -> Report {
  var journal = Journal.open(plan.state_folder), outcomes = List<Outcome>()
  for path in plan.paths {
    outcome = Outcome.scrubbed("{path}", scrub_log(edit journal, path, plan)) catch e { :failed(e) }
    outcomes.push(outcome)
  }

  journal.save()
  Report { outcomes }
}
