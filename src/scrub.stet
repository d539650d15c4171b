// One pass over the logs.
import io
import ./cards
import ./journals { Batch, Journal }
import ./logs

pub data Plan { state_folder: Path, paths: List<Path>, read_size: Size }

pub data Counts {
  masked: Size = 0,
  resumed: Size = 0,        // begun by a pass that was cut short
  waiting_bytes: Size = 0,  // in an unfinished last line
}

pub type Outcome = scrubbed(name: Text, Counts) | failed(io.Error)

// The numbers in `unfinished` may be half-masked.
pub data Report { outcomes: List<Outcome>, unfinished: List<Batch> }

pub fn Report.is_complete(self) -> Bool {
  @unfinished.is_empty() and @outcomes.all(outcome => outcome is :scrubbed(_, _))
}

type Pass {
  journal: Journal,
  read_size: Size,
  inherited: List<Batch>,  // what earlier passes left unfinished
}

// The only place where a log is changed. An inherited batch is recorded again, since the pass that
// saved it may have been killed before the save reached the disk.
fn write_masks(edit journal: Journal, log: logs.Log, at: Size, piece: cards.Masked) {
  batch = Batch(log.id, at, piece)
  log.sync()  // The service may not have, and the journal mustn't describe lines that can be lost.
  journal.record(batch)
  log.overwrite(at, piece)
  log.sync()
  journal.retire(batch)
}

// Finishes what earlier passes began in this log, and returns how many numbers that was.
fn Pass.resume(edit self, log: logs.Log) -> Size {
  var resumed = 0
  for batch in @inherited {
    piece = batch.find_in(log) else continue
    write_masks(edit @journal, log, batch.start, piece)
    resumed += batch.count()
  }

  resumed
}

fn Pass.scrub(edit self, path: Path) -> Counts {
  log = logs.open(path)
  resumed = @resume(log)

  extent = log.extent(0, @read_size)
  var masked = 0, at = 0
  while at < extent.lines_end {
    piece = cards.find_and_mask(log.read_piece(at, extent.lines_end, @read_size))
    if not piece.numbers.is_empty() { write_masks(edit @journal, log, at, piece) }
    masked += cards.count(piece.numbers)
    at += piece.bytes.size
  }

  Counts { masked, resumed, waiting_bytes: extent.size - extent.lines_end }
}

// A log that fails doesn't hold up the others.
pub fn run(plan: Plan) -> Report {
  journal = Journal.open(plan.state_folder)
  inherited = journal.unfinished()
  var pass = Pass { journal, read_size: plan.read_size, inherited }
  var outcomes = List<Outcome>()
  for path in plan.paths {
    outcomes.push(Outcome.scrubbed("{path}", pass.scrub(path)) catch e { :failed(e) })
  }

  pass.journal.save()
  Report { outcomes, unfinished: pass.journal.unfinished() }
}
