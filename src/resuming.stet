// Finishes the numbers that were left half-masked, which a scan would no longer recognize.
part of scrub

// An inherited piece that a log has. `batch` names that log, `seen` is the piece as the log has it,
// and `piece` is as it should be.
data Recognized { batch: Batch, seen: List<u8>, piece: cards.Masked }

// Finishes what earlier passes began in this log, and returns how many numbers that was.
fn Pass.resume(
  edit self,
  edit log: logs.Log,
  edit cursor: Cursor,
  edit collector: Collector,
) -> Size {
  // Only a piece that a batch has just recognized is written, and at that batch's place.
  claim before write_masks(_, target, at, written, _) {
    last Batch.find_in(batch, searched) returned some(piece)
      and searched.id == target.id
      and at == batch.start
      and written == piece
  }

  // The cursor skips nothing, and so counts nothing twice.
  claim before Cursor.advance(moved, piece) {
    last write_masks(_, _, at, written, _) returned _ and at == moved.offset and written == piece
  }

  // Nor does it skip what earlier rules spared.
  claim before Cursor.advance(_, _) {
    last write_masks(journal, _, _, _, era) returned _ and era == journal.era()
  }

  // Only a dry run reads anything but what the log holds.
  claim @journal.is_dry_run or log.pretended == old log.pretended

  // What's reported as resumed is in the total.
  claim if succeeds { cursor.total == old cursor.total + result }

  var resumed = 0
  for index in 0..@journal.inherited.size {
    inherited = @journal.inherited[index]
    if inherited.is_done_by(cursor.offset) { continue }

    found = recognize(inherited.batch, log) else continue
    collector.add_resumed(found.batch.start, found.seen)
    @rewind_for(found, edit cursor)
    @finish(found, edit log)

    // A log may be named twice, or have a piece that was journaled for its copy too.
    if @journal.add_resumed(index, found.batch) { resumed += @count(found, edit cursor) }
  }

  @searched.push(log.id)
  resumed
}

fn recognize(inherited: Batch, log: logs.Log) -> Recognized? {
  piece = try inherited.find_in(log)
  seen = try log.read_if_there(inherited.start, piece.bytes.size)
  Recognized { batch: Batch(log.id, inherited.start, piece, inherited.era), seen, piece }
}

// Another log's rescan can find numbers that this cursor has passed without counting. Going back
// has them counted, by the next pass if this one is cut short.
fn Pass.rewind_for(edit self, found: Recognized, edit cursor: Cursor) {
  passed = found.piece.bytes.first_items(max(cursor.offset - found.batch.start, 0))
  if found.seen.starts_with(passed) { return }
  cursor.rewind()
  @journal.set_bookmark(cursor.bookmark())
}

fn Pass.finish(edit self, found: Recognized, edit log: logs.Log) {
  if found.seen != found.piece.bytes { @journal.reopen(found.batch) }
  write_masks(edit @journal, log, found.batch.start, found.piece, found.batch.era)
  if @journal.is_dry_run { log.pretend(found.batch.start, found.piece) }
}

// Adds a finished piece's numbers to the log's total, and returns how many that was.
fn Pass.count(edit self, found: Recognized, edit cursor: Cursor) -> Size {
  // What earlier rules spared in the piece is left for the scan to judge.
  count = if found.batch.start == cursor.offset and found.batch.era == @journal.era() {
    cursor.advance(found.piece)
    found.batch.count()
  } else {
    cursor.count_ahead(found.batch.start, found.piece)
  }

  @journal.set_bookmark(cursor.bookmark())
  count
}
