// One pass over the logs.
import io
import ./cards
import ./journals { Batch, Journal }
import ./logs

pub data Plan { state_folder: Path, paths: List<Path>, read_size: Size, forgets_lost: Bool }

pub data Counts {
  masked: Size = 0,
  resumed: Size = 0,        // begun by a pass that was cut short
  waiting_bytes: Size = 0,  // in an unfinished last line
}

pub type Outcome = scrubbed(name: Text, Counts) | failed(io.Error)

// The numbers in `unfinished` may be half-masked.
pub data Report { outcomes: List<Outcome>, unfinished: List<Batch> }

fn all_scrubbed(outcomes: [Outcome]) -> Bool { outcomes.all(outcome => outcome is :scrubbed(_, _)) }

pub fn Report.is_complete(self) -> Bool { @unfinished.is_empty() and all_scrubbed(@outcomes) }

// A batch that an earlier pass left unfinished.
type Inherited { batch: Batch, is_finished: Bool = false }

type Pass {
  journal: Journal,
  read_size: Size,
  inherited: List<Inherited>,
  searched: List<logs.LogId> = [],  // the logs that have been searched for those
}

// The only place where a log is changed. An inherited batch is recorded again, since the pass that
// saved it may have been killed before the save reached the disk.
fn write_masks(edit journal: Journal, log: logs.Log, at: Size, piece: cards.Masked) {
  batch = Batch(log.id, at, piece)
  log.sync()  // The service may not have, and the journal mustn't describe lines that can be lost.
  journal.record(batch)
  log.overwrite(at, piece)
  log.sync()
  journal.retire(batch)
}

// Finishes what earlier passes began in this log, and returns how many numbers that was.
fn Pass.resume(edit self, log: logs.Log) -> Size {
  var resumed = 0
  for edit inherited in @inherited {
    piece = inherited.batch.find_in(log) else continue
    write_masks(edit @journal, log, inherited.batch.start, piece)
    inherited.is_finished = true
    resumed += inherited.batch.count()
  }

  @searched.push(log.id)
  resumed
}

// Retires the batches that were finished in a copy of their log. Finding one in a copy isn't
// enough, since its own log may still have it too.
fn Pass.retire_moved(edit self) {
  for inherited in @inherited {
    own = inherited.batch.log
    if inherited.is_finished and @searched.any(id => id.is_same_log(own) or id.name == own.name) {
      @journal.retire(inherited.batch)
    }
  }
}

fn Pass.scrub(edit self, path: Path) -> Counts {
  log = logs.open(path)
  resumed = @resume(log)

  extent = log.extent(0, @read_size)
  var masked = 0, at = 0
  while at < extent.lines_end {
    piece = cards.find_and_mask(log.read_piece(at, extent.lines_end, @read_size))
    if not piece.numbers.is_empty() { write_masks(edit @journal, log, at, piece) }
    masked += cards.count(piece.numbers)
    at += piece.bytes.size
  }

  Counts { masked, resumed, waiting_bytes: extent.size - extent.lines_end }
}

// A log that fails doesn't hold up the others.
pub fn run(plan: Plan) -> Report {
  journal = Journal.open(plan.state_folder)
  inherited = journal.unfinished().map(batch => Inherited { batch })
  var pass = Pass { journal, read_size: plan.read_size, inherited }
  var outcomes = List<Outcome>()
  for path in plan.paths {
    outcomes.push(Outcome.scrubbed("{path}", pass.scrub(path)) catch e { :failed(e) })
  }

  pass.retire_moved()

  // A batch isn't known to be lost while a log that might have it can't be scrubbed.
  if plan.forgets_lost and all_scrubbed(outcomes) {
    for lost in pass.inherited { pass.journal.retire(lost.batch) }
  }

  pass.journal.save()
  Report { outcomes, unfinished: pass.journal.unfinished() }
}
