// One pass over the logs.
part resuming, scanning

import io
import ./bookmarks { Cursor }
import ./cards
import ./excerpts { Collector, Excerpt }
import ./formats
import ./journals { Batch, Era, Journal }
import ./log_ids { LogId }
import ./logs
import ./policies { Policy }

pub data Plan {
  state_folder: Path,
  paths: List<Path>,
  policy: Policy,
  read_size: Size,
  rescans: Bool,
  forgets_lost: Bool,
  is_dry_run: Bool,
  excerpt_limit: Size,  // for each log and verdict
}

pub data Counts {
  masked: Size,
  resumed: Size,        // begun by a pass that was cut short
  total: Size,          // in this pass and all the earlier ones
  waiting_bytes: Size,  // in an unfinished last line
  spared: Size,
  excerpts: List<Excerpt>,  // of the first that were masked or spared
}

pub type Outcome =
  | scrubbed(name: Text, Counts)
  | refused(name: Text, formats.Unsearchable)
  | failed(io.Error)

// A file that's there and failed may be a rotated log that still needs its batch and its total.
fn Outcome.may_be_known_log(self) -> Bool { self is :failed(e) and e.reason is not :missing }

// Such a file may be a half-masked copy too. So may one that was refused, which can come back as a
// new file with no total.
fn Outcome.may_be_copy(self) -> Bool { @may_be_known_log() or self is :refused(_, _) }

// The numbers in `unfinished` may be half-masked.
pub data Report { outcomes: List<Outcome>, unfinished: List<Batch> }

fn all_scrubbed(outcomes: [Outcome]) -> Bool { outcomes.all(outcome => outcome is :scrubbed(_, _)) }

pub fn Report.is_complete(self) -> Bool { @unfinished.is_empty() and all_scrubbed(@outcomes) }

type Pass {
  journal: Journal,
  policy: Policy,
  read_size: Size,
  excerpt_limit: Size,
  searched: List<LogId> = [],  // the logs that have been searched for the inherited batches
}

// The only place where a log is changed. An inherited batch is recorded again, since the pass that
// saved it may have been killed before the save reached the disk.
internal fn write_masks(
  edit journal: Journal,
  log: logs.Log,
  at: Size,
  piece: cards.Masked,
  era: Era,
) {
  // The positions are in the journal before a digit is overwritten.
  claim before logs.Log.overwrite(target, offset, written) {
    last Journal.record(_, recorded) returned _
      and recorded.log == target.id
      and recorded.start == offset
      and recorded.numbers == written.numbers
  }

  // The lines that they describe are on the disk before that.
  claim before Journal.record(_, _) { io.File.sync returned _ }

  // They stay there until the masks are on the disk.
  claim if fails {
    every Journal.record(_, recorded) returned _ { journal.unfinished().has(recorded) }
  }

  claim if succeeds and not journal.is_dry_run { logs.Log.overwrite returned _ }
  claim if succeeds and not journal.is_dry_run {
    every number in piece.numbers {
      logs.was_overwritten(at + number.start, at + number.hidden_end)
    }
  }

  claim if succeeds {
    after logs.Log.overwrite(_, _, _) returned _ { io.File.sync returned _ }
  }

  batch = Batch(log.id, at, piece, era)
  if not journal.is_dry_run {
    // The service may not have, and the journal mustn't describe lines that can be lost.
    log.sync()
    journal.record(batch)
    log.overwrite(at, piece)
    log.sync()
  }

  journal.retire(batch)
}

fn Pass.scrub(edit self, path: Path, rescans: Bool) -> Counts {
  // The scan gets all the finished lines after the cursor, once the half-masked numbers are done.
  claim if succeeds { Pass.scan returned _ }
  claim before Pass.scan(_, scanned, cursor, lines_end) {
    Pass.resume returned _
      and last logs.Log.extent(measured, from, _) returned extent
      and measured.id == scanned.id
      and from == cursor.offset
      and lines_end == extent.lines_end
  }

  // It starts from the top, unless the log has been read under these rules.
  claim before Pass.scan(_, _, cursor, _) { cursor.offset == 0 or not (rescans or cursor.is_stale) }

  claim before Cursor.mark_fresh(_) { Pass.scan returned _ }
  claim before Pass.scan(pass, scanned, _, _) {
    pass.journal.is_dry_run or scanned.pretended.is_empty()
  }

  var log = logs.open(path, @journal.is_dry_run)
  var cursor = Cursor(log, @journal.bookmark(log.id), @journal.rules())
  var collector = Collector(@excerpt_limit)
  resumed = @resume(edit log, edit cursor, edit collector)
  if rescans or cursor.is_stale { cursor.rewind() }
  @journal.set_bookmark(cursor.bookmark())

  extent = log.extent(cursor.offset, @read_size)
  Scanned { masked, spared, excerpts: quoted } =
    @scan(log, edit cursor, extent.lines_end, collector)
  cursor.mark_fresh()
  @journal.set_bookmark(cursor.bookmark())

  waiting_bytes = extent.size - extent.lines_end
  Counts { masked, resumed, total: cursor.total, waiting_bytes, spared, excerpts: quoted }
}

// Drops from the journal what none of the named files can still need.
fn Pass.drop_unneeded(edit self, outcomes: [Outcome], forgets_lost: Bool) {
  // A batch isn't known to be lost while a log that might have it can't be scrubbed.
  if forgets_lost and all_scrubbed(outcomes) { @journal.forget_inherited() }

  if not outcomes.any(Outcome.may_be_known_log) {
    @journal.retire_moved(@searched)
    @journal.drop_replaced_bookmarks(@searched)
  }

  if not outcomes.any(Outcome.may_be_copy) { @journal.drop_resumed() }
}

// A log that fails doesn't hold up the others.
pub fn run(plan: Plan) -> Report {
  // A dry run changes no file, and doesn't open a log to write.
  claim if plan.is_dry_run {
    io.open_to_write never called and io.File.write_at never called and io.save_private never called
  }

  claim before io.make_private_folders(folder, _) {
    not plan.is_dry_run or last io.real_path(found) returned _ and found == folder
  }

  // No log is opened until the policy's rules are in force.
  claim before logs.open(_, _) {
    last Journal.adopt(_, rules, rescans) returned _
      and rules == plan.policy.fingerprint()
      and rescans == plan.rescans
  }

  // Positions that a copy may need are kept until a pass gets through every named file that's
  // there.
  claim before Journal.drop_resumed(_) {
    every Pass.scrub(_, _, _) failed e { e is io.Error(cause) and cause.reason is :missing }
  }

  var journal = Journal.open(plan.state_folder, plan.is_dry_run)
  journal.adopt(plan.policy.fingerprint(), plan.rescans)
  var pass = Pass {
    journal,
    policy: plan.policy,
    read_size: plan.read_size,
    excerpt_limit: plan.excerpt_limit,
  }

  var outcomes = List<Outcome>()
  for path in plan.paths {
    invariant every Pass.scrub(_, _, _) failed e {
      (e is io.Error(cause) and cause.reason is :missing) or outcomes.any(Outcome.may_be_copy)
    }

    outcome = Outcome.scrubbed("{path}", pass.scrub(path, plan.rescans)) catch e {
      match e {
        formats.Unsearchable(kind) => :refused("{path}", kind)
        io.Error(cause) => :failed(cause)
      }
    }

    // A log that failed may be named again, and a scan would miss what it left half-masked.
    if outcome is :failed(_) { pass.journal.inherit_unfinished() }
    outcomes.push(outcome)
  }

  pass.drop_unneeded(outcomes, plan.forgets_lost)
  pass.journal.save()
  Report { outcomes, unfinished: pass.journal.unfinished() }
}
