// One pass over the logs.
part resuming

import io
import ./bookmarks { Cursor }
import ./cards
import ./excerpts { Collector, Excerpt, Stencil }
import ./journals { Batch, Era, Journal }
import ./logs
import ./policies { Policy }

// A long stretch with no numbers in it is bookmarked this often, so that a kill loses little work.
const pieces_per_save = 64

pub data Plan {
  state_folder: Path,
  paths: List<Path>,
  policy: Policy,
  read_size: Size,
  rescans: Bool,
  forgets_lost: Bool,
  is_dry_run: Bool,
  excerpt_limit: Size,  // for each log and verdict
}

pub data Counts {
  masked: Size,
  resumed: Size,        // begun by a pass that was cut short
  total: Size,          // in this pass and all the earlier ones
  waiting_bytes: Size,  // in an unfinished last line
  spared: Size,
  excerpts: List<Excerpt>,  // of the first that were masked or spared
}

pub type Outcome =
  | scrubbed(name: Text, Counts)
  | refused(name: Text, logs.Unsearchable)
  | failed(io.Error)

// A file that's there and failed may be a rotated log that still needs its batch and its total.
fn Outcome.may_be_known_log(self) -> Bool { self is :failed(e) and e.reason is not :missing }

// Such a file may be a half-masked copy too. So may one that was refused, which can come back as a
// new file with no total.
fn Outcome.may_be_copy(self) -> Bool { @may_be_known_log() or self is :refused(_, _) }

// The numbers in `unfinished` may be half-masked.
pub data Report { outcomes: List<Outcome>, unfinished: List<Batch> }

fn all_scrubbed(outcomes: [Outcome]) -> Bool { outcomes.all(outcome => outcome is :scrubbed(_, _)) }

pub fn Report.is_complete(self) -> Bool { @unfinished.is_empty() and all_scrubbed(@outcomes) }

type Pass {
  journal: Journal,
  policy: Policy,
  read_size: Size,
  excerpt_limit: Size,
  searched: List<logs.LogId> = [],  // the logs that have been searched for the inherited batches
}

// The only place where a log is changed. An inherited batch is recorded again, since the pass that
// saved it may have been killed before the save reached the disk.
internal fn write_masks(
  edit journal: Journal,
  log: logs.Log,
  at: Size,
  piece: cards.Masked,
  era: Era,
) {
  // The positions are in the journal before a digit is overwritten.
  claim before logs.Log.overwrite(target, offset, written) {
    last Journal.record(_, recorded) returned _
      and recorded.log == target.id
      and recorded.start == offset
      and recorded.numbers == written.numbers
  }

  // The lines that they describe are on the disk before that.
  claim before Journal.record(_, _) { io.File.sync returned _ }

  // They stay there until the masks are on the disk.
  claim if fails {
    every Journal.record(_, recorded) returned _ { journal.unfinished().has(recorded) }
  }

  claim if succeeds and not journal.is_dry_run { logs.Log.overwrite returned _ }
  claim if succeeds and not journal.is_dry_run {
    every number in piece.numbers {
      logs.was_overwritten(at + number.start, at + number.hidden_end)
    }
  }

  claim if succeeds {
    after logs.Log.overwrite(_, _, _) returned _ { io.File.sync returned _ }
  }

  batch = Batch(log.id, at, piece, era)
  if not journal.is_dry_run {
    // The service may not have, and the journal mustn't describe lines that can be lost.
    log.sync()
    journal.record(batch)
    log.overwrite(at, piece)
    log.sync()
  }

  journal.retire(batch)
}

spec fn leads_up_to(contents: [u8], at: Int, context: [u8]) -> Bool {
  0 <= at <= contents.size and policies.is_context_of(contents[..at], context)
}

// Each piece was a part of `contents` when it was read, and so was the text above the first. Each
// is read before it's written, so that's true of any log that has only grown.
spec fn pieces_are_from(contents: [u8]) -> Bool {
  (every logs.Log.read_piece(_, at, _, _) returned piece {
    cards.is_piece_of(contents, at, piece.seen)
  }) and every logs.Log.read_context(_, at) returned context { leads_up_to(contents, at, context) }
}

// A number that follows an escape counts as lying after `from` if its escape does.
spec fn is_scrubbed(policy: Policy, contents: [u8], from: Int, to: Int) -> Bool {
  every start in from..to {
    every hidden_end: Int {
      if cards.has_number(policy, contents, start, hidden_end) {
        logs.was_overwritten(start, hidden_end) or cards.is_cut_off(contents, from, start)
      }
    }
  }
}

// Reads the piece at `at`, and masks it in memory. It has the numbers that the whole log has there.
// `context` is what leads up to the piece, and is moved on past it. It's kept unmasked, since a
// star in it could change what's spared, depending on where the reads fall.
fn Pass.search_piece(
  self,
  log: logs.Log,
  at: Size,
  lines_end: Size,
  edit context: List<u8>,
) -> cards.Search {
  claim every contents: List<u8> {
    if succeeds and pieces_are_from(contents) and leads_up_to(contents, at, old context) {
      end = at + result.piece.bytes.size
      cards.are_all_numbers(result.piece.numbers, @policy, contents, at, end)
        and cards.ends_well(contents, at, end)
        and leads_up_to(contents, end, context)
        and (cards.is_after_digit(contents, at)
          or (cards.are_only_numbers(result.piece.numbers, @policy, contents, at)
            and cards.hides_only_leading_digits(result.piece.bytes, @policy, contents, at)))
    }
  }

  claim every contents: List<u8> {
    every shown: List<u8> {
      if succeeds and may_quote(shown, contents, at) {
        cards.is_boundary(contents, at + result.piece.bytes.size) and result.shows(shown, at)
      }
    }
  }

  logs.Piece { seen, size } = log.read_piece(at, lines_end, @read_size)
  spec read = seen
  var text = seen
  text.truncate(size)
  before = replace(edit context, policies.context(context, text))
  found = cards.search(text, @policy, before)
  prove every contents: List<u8> {
    if cards.is_piece_of(contents, at, read) and leads_up_to(contents, at, before) {
      cards.are_all_numbers(found.piece.numbers, @policy, contents, at, at + size)
        and cards.ends_well(contents, at, at + size)
        and (cards.is_after_digit(contents, at)
          or (cards.are_only_numbers(found.piece.numbers, @policy, contents, at)
            and cards.hides_only_leading_digits(found.piece.bytes, @policy, contents, at)))
    }
  } by {
    cards.cuts_change_nothing(@policy, contents, at, before, read, size, found.piece)
  }

  prove every contents: List<u8> {
    if cards.is_piece_of(contents, at, read) and cards.is_boundary(contents, at) {
      cards.is_boundary(contents, at + size) and cards.is_shown_alike(contents, at, read[..size], 0)
    }
  } by {
    cards.cut_is_boundary(contents, at, read, size)
    cards.part_is_shown_alike(contents, at, read[..size])
  }

  found
}

// `shown` is what no policy would leave of a log that's being scanned from `from`.
spec fn may_quote(shown: [u8], contents: [u8], from: Int) -> Bool {
  pieces_are_from(contents)
    and cards.is_boundary(contents, from)
    and cards.is_all_masked(shown, contents)
}

data Scanned { masked: Size = 0, spared: Size = 0, excerpts: List<Excerpt> = [] }

// Masks the numbers from the cursor up to `lines_end`, unless the policy spares them.
fn Pass.scan(edit self, log: logs.Log, edit cursor: Cursor, lines_end: Size) -> Scanned {
  // No number is left readable unless it's spared, wherever the reads fall.
  claim every contents: List<u8> {
    if succeeds and pieces_are_from(contents) and not @journal.is_dry_run {
      is_scrubbed(@policy, contents, old cursor.offset, lines_end)
    }
  }

  // Nothing else is written.
  claim before io.File.write_at(_, offset, data) {
    every contents: List<u8> {
      if pieces_are_from(contents) and not cards.is_after_digit(contents, old cursor.offset) {
        cards.has_number(old @policy, contents, offset, offset + data.size)
          and cards.hides_only_leading_digits(data, old @policy, contents, offset)
      }
    }
  }

  // Whatever the log holds, no write reaches the unfinished last line.
  claim before io.File.write_at(_, offset, data) {
    old cursor.offset <= offset and offset + data.size <= lines_end
  }

  // No piece has the scan's own stars in it, which would make `pieces_are_from` false.
  claim before logs.Log.read_piece(_, at, _, _) {
    every write_masks(_, _, start, written, _) returned _ { start + written.bytes.size <= at }
  }

  claim before logs.Log.read_context(_, _) { write_masks never called }

  // The next pass goes on from the end, and the cursor only moves past numbers once they're masked.
  claim if succeeds { cursor.offset == max(old cursor.offset, lines_end) }
  claim before Cursor.advance(moved, piece) {
    piece.numbers.is_empty()
      or (last write_masks(_, _, at, written, _) returned _
        and at == moved.offset
        and written == piece)
  }

  // What's reported as masked is in the total.
  claim if succeeds { cursor.total == old cursor.total + result.masked }

  // An excerpt quotes the log with every likely number masked, spared or not, wherever the reads
  // fall.
  claim every contents: List<u8> {
    every shown: List<u8> {
      if succeeds and may_quote(shown, contents, old cursor.offset) {
        excerpts.are_from(shown, result.excerpts)
      }
    }
  }

  // Up to the limit, there's one for each number that's reported.
  claim if succeeds {
    result.excerpts.count(excerpt => excerpt.verdict == :masked)
        == min(@excerpt_limit, result.masked)
      and result.excerpts.count(excerpt => excerpt.verdict == :spared)
        == min(@excerpt_limit, result.spared)
  }

  // A bookmark on lines that a blackout then took would no longer fit, and lose its total. It's
  // saved even if the scan fails, so the lines are synced before it moves.
  claim before Journal.set_bookmark(_, _) { old @journal.is_dry_run or io.File.sync returned _ }

  if cursor.offset >= lines_end { return Scanned {} }
  if not @journal.is_dry_run { log.sync() }

  var scanned = Scanned {}, pieces = 0, context = log.read_context(cursor.offset)
  var collector = Collector(@excerpt_limit, context)
  while cursor.offset < lines_end {
    invariant old cursor.offset <= cursor.offset <= max(old cursor.offset, lines_end)
    invariant every write_masks(_, _, start, written, _) returned _ {
      start + written.bytes.size <= cursor.offset
    }

    invariant every contents: List<u8> {
      if pieces_are_from(contents) {
        (@journal.is_dry_run or is_scrubbed(@policy, contents, old cursor.offset, cursor.offset))
          and leads_up_to(contents, cursor.offset, context)
          and (cursor.offset == old cursor.offset
            or cards.ends_well(contents, old cursor.offset, cursor.offset))
      }
    }

    invariant collector.limit == @excerpt_limit
      and collector.masked.size == min(@excerpt_limit, scanned.masked)
      and collector.spared.size == min(@excerpt_limit, scanned.spared)
    invariant every contents: List<u8> {
      every shown: List<u8> {
        if may_quote(shown, contents, old cursor.offset) {
          cards.is_boundary(contents, cursor.offset) and collector.has_reached(shown, cursor.offset)
        }
      }
    }

    at = cursor.offset
    found = @search_piece(log, at, lines_end, edit context)
    if not found.piece.numbers.is_empty() {
      write_masks(edit @journal, log, at, found.piece, @journal.era())
    }

    prove every contents: List<u8> {
      if pieces_are_from(contents) and not @journal.is_dry_run {
        is_scrubbed(@policy, contents, at, at + found.piece.bytes.size)
      }
    }

    scanned.masked += cards.count(found.piece.numbers)
    scanned.spared += cards.count(found.spared)
    cursor.advance(found.piece)
    collector.add(at, found)
    @journal.set_bookmark(cursor.bookmark())

    pieces += 1
    if pieces % pieces_per_save == 0 { @journal.save() }
  }

  prove every contents: List<u8> {
    every shown: List<u8> {
      if may_quote(shown, contents, old cursor.offset) {
        excerpts.are_from(shown, collector.masked) and excerpts.are_from(shown, collector.spared)
      }
    }
  }

  Scanned { ..scanned, excerpts: collector.in_order() }
}

fn Pass.scrub(edit self, path: Path, rescans: Bool) -> Counts {
  // The scan gets all the finished lines after the cursor, once the half-masked numbers are done.
  claim if succeeds { Pass.scan returned _ }
  claim before Pass.scan(_, scanned, cursor, lines_end) {
    Pass.resume returned _
      and last logs.Log.extent(measured, from, _) returned extent
      and measured.id == scanned.id
      and from == cursor.offset
      and lines_end == extent.lines_end
  }

  // It starts from the top, unless the log has been read under these rules.
  claim before Pass.scan(_, _, cursor, _) { cursor.offset == 0 or not (rescans or cursor.is_stale) }

  claim before Cursor.mark_fresh(_) { Pass.scan returned _ }
  claim before Pass.scan(pass, scanned, _, _) {
    pass.journal.is_dry_run or scanned.pretended.is_empty()
  }

  var log = logs.open(path, @journal.is_dry_run)
  var cursor = Cursor(log, @journal.bookmark(log.id), @journal.rules())
  var stencils = List<Stencil>()
  resumed = @resume(edit log, edit cursor, edit stencils)
  if rescans or cursor.is_stale { cursor.rewind() }
  @journal.set_bookmark(cursor.bookmark())

  extent = log.extent(cursor.offset, @read_size)
  Scanned { masked, spared, excerpts: quoted } = @scan(log, edit cursor, extent.lines_end)
  cursor.mark_fresh()
  @journal.set_bookmark(cursor.bookmark())

  var excerpts = quoted
  for edit excerpt in excerpts {
    for stencil in stencils { excerpt.apply(stencil) }
  }

  waiting_bytes = extent.size - extent.lines_end
  Counts { masked, resumed, total: cursor.total, waiting_bytes, spared, excerpts }
}

// Drops from the journal what none of the named files can still need.
fn Pass.drop_unneeded(edit self, outcomes: [Outcome], forgets_lost: Bool) {
  // A batch isn't known to be lost while a log that might have it can't be scrubbed.
  if forgets_lost and all_scrubbed(outcomes) { @journal.forget_inherited() }

  if not outcomes.any(Outcome.may_be_known_log) {
    @journal.retire_moved(@searched)
    @journal.drop_replaced_bookmarks(@searched)
  }

  if not outcomes.any(Outcome.may_be_copy) { @journal.drop_resumed() }
}

// A log that fails doesn't hold up the others.
pub fn run(plan: Plan) -> Report {
  // A dry run changes no file, and doesn't open a log to write.
  claim if plan.is_dry_run {
    io.open_to_write never called and io.File.write_at never called and io.save_private never called
  }

  claim before io.make_private_folders(folder, _) {
    not plan.is_dry_run or last io.real_path(found) returned _ and found == folder
  }

  // No log is opened until the policy's rules are in force.
  claim before logs.open(_, _) {
    last Journal.adopt(_, rules, rescans) returned _
      and rules == plan.policy.fingerprint()
      and rescans == plan.rescans
  }

  // Positions that a copy may need are kept until a pass gets through every named file that's
  // there.
  claim before Journal.drop_resumed(_) {
    every Pass.scrub(_, _, _) failed e { e is io.Error(cause) and cause.reason is :missing }
  }

  var journal = Journal.open(plan.state_folder, plan.is_dry_run)
  journal.adopt(plan.policy.fingerprint(), plan.rescans)
  var pass = Pass {
    journal,
    policy: plan.policy,
    read_size: plan.read_size,
    excerpt_limit: plan.excerpt_limit,
  }

  var outcomes = List<Outcome>()
  for path in plan.paths {
    invariant every Pass.scrub(_, _, _) failed e {
      (e is io.Error(cause) and cause.reason is :missing) or outcomes.any(Outcome.may_be_copy)
    }

    outcome = Outcome.scrubbed("{path}", pass.scrub(path, plan.rescans)) catch e {
      match e {
        logs.Unsearchable(kind) => :refused("{path}", kind)
        io.Error(cause) => :failed(cause)
      }
    }

    // A log that failed may be named again, and a scan would miss what it left half-masked.
    if outcome is :failed(_) { pass.journal.inherit_unfinished() }
    outcomes.push(outcome)
  }

  pass.drop_unneeded(outcomes, plan.forgets_lost)
  pass.journal.save()
  Report { outcomes, unfinished: pass.journal.unfinished() }
}
