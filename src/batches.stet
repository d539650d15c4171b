// The positions of numbers that may be half-masked, and their life in the journal.
//
// A batch names one log and one piece of it, and is in one of these states.
// - Unfinished: the piece may be half-masked in that log, and each pass warns of it.
// - Resumed: the piece was left unfinished, and has since been finished and counted in that log.
//   The batch is kept because a copy may still need it, and so that the piece counts only once.
// - Gone.
//
//   From        To          By                  When
//   gone        unfinished  `record`            its masks are about to be written
//   unfinished  gone        `retire`            they're on the disk
//   gone        resumed     `add_resumed`       a pass has finished an inherited piece in this log
//   resumed     unfinished  `reopen`            the log has lost some of those masks
//   unfinished  gone        `retire_moved`      only a copy has the piece, and that's finished
//   unfinished  gone        `forget_inherited`  the owner says that it's lost
//   resumed     gone        `drop_resumed`      no named file can still need it
//
// So finishing an inherited piece takes `record`, `retire` and then `add_resumed`. If it was
// resumed in that log before, its batch is in both states between the first two.
//
// A pass *inherits* the batches that it finds in either state, and looks for their pieces in every
// log that it's given. It goes on looking for one that it has finished, since a copy may have it
// too.
part of journals

// The numbers in one piece of a log. The digest is of the piece once it's masked, because a digest
// of the digits would give them away to anyone who tried them all.
pub type Batch {
  pub readonly log: LogId,
  pub readonly start: Size,
  size: Size,
  pub readonly numbers: List<cards.Number>,
  digest: [u8; 32],
  pub readonly era: Era = 0,  // when the piece was searched
} where numbers.all(number => number.end <= size)

pub fn Batch.new(log: LogId, start: Size, piece: cards.Masked, era: Era) -> Batch {
  digest = sha256.sha256(piece.bytes)
  Batch { log, start, size: piece.bytes.size, numbers: piece.numbers, digest, era }
}

pub fn Batch.end(self) -> Int { @start + @size }

pub fn Batch.count(self) -> Size { cards.count(@numbers) }

// Returns the batch's piece with its masks finished, if this text is that piece. It goes by the
// contents, since neither a name nor an inode says that a log hasn't been rewritten.
fn Batch.finish(self, take text: List<u8>) -> cards.Masked? {
  require text.size == @size
  claim if result is some(piece) {
    piece == cards.mask_listed_again(old text, @numbers) and sha256.sha256(piece.bytes) == @digest
  }

  piece = try cards.mask_listed_again(text, @numbers)
  if sha256.sha256(piece.bytes) == @digest { piece } else { none }
}

// Whichever of a piece's stars reached the disk, its batch recognizes it and supplies the rest.
// That takes no policy, so it's the same under any later rules.
pub proof fn half_masked_is_finished(
  log: LogId,
  start: Size,
  era: Era,
  original: List<u8>,
  policy: policies.Policy,
  before: List<u8>,
  piece: cards.Masked,
  text: List<u8>,
) {
  require piece == cards.search(original, policy, before).piece
  require cards.is_partly_masked(text, original, piece)
  claim Batch(log, start, piece, era).finish(text) == piece

  cards.any_part_is_finished(original, policy, before, piece, text)
}

pub fn Batch.find_in(self, log: Log) -> cards.Masked? {
  claim if succeeds and result is some(piece) {
    piece.numbers == @numbers and sha256.sha256(piece.bytes) == @digest
  }

  @finish(try log.read_if_there(@start, @size))
}

pub fn Batch.is_same_piece(self, other: Batch) -> Bool {
  @start == other.start and @digest == other.digest
}

fn Batch.is_same_batch(self, other: Batch) -> Bool {
  @log.is_same_log(other.log) and @is_same_piece(other)
}

Batch is Bytes

// `is_finished` means that the piece has been finished in some log, which needn't be the batch's
// own.
pub type Inherited { pub readonly batch: Batch, is_finished: Bool = false }

// Says whether a log whose cursor is at `offset` can do without this batch, since the piece is
// masked there already. If it were written again, a pass that keeps being cut short would have more
// to redo each time, and might never reach the new lines.
pub fn Inherited.is_done_by(self, offset: Size) -> Bool { @is_finished and @batch.end() <= offset }

fn Journal.inherit_saved(edit self) {
  @inherited = @contents.resumed.map(batch => Inherited { batch, is_finished: true })
  @inherit_unfinished()
}

// Call this after a log fails, for what that may have left half-masked.
pub fn Journal.inherit_unfinished(edit self) {
  for batch in @contents.unfinished {
    if not @inherited.any(known => known.batch == batch) { @inherited.push(Inherited { batch }) }
  }

  // A piece is no longer recognized once later rules have masked more of it. And a cursor only
  // moves past a batch that starts where it is.
  @inherited.sort_by(known => (known.batch.era, known.batch.start))
}

pub fn Journal.unfinished(self) -> List<Batch> { @contents.unfinished }

spec fn is_other_piece(a: Batch, b: Batch) -> Bool {
  a.log.inode != b.log.inode or a.start != b.start or a.digest != b.digest
}

// When this returns, the batch is on the disk. Every other move waits for the next save.
pub fn Journal.record(edit self, batch: Batch) {
  require not @is_dry_run
  claim if succeeds {
    @contents.unfinished.has(batch)
      and last io.save_private(_, saved) returned _
      and saved == encode(@contents)
  }

  // No other piece's positions are lost.
  claim every other in old @contents.unfinished {
    if is_other_piece(other, batch) { @contents.unfinished.has(other) }
  }

  @retire(batch)
  @contents.unfinished.push(batch)
  @save()
}

// A kill before the next save undoes this, but finishing a batch twice does no harm.
pub fn Journal.retire(edit self, batch: Batch) {
  claim every other in old @contents.unfinished {
    if is_other_piece(other, batch) { @contents.unfinished.has(other) }
  }

  @contents.retire(batch)
}

fn Contents.retire(edit self, batch: Batch) {
  @unfinished.retain(other => not other.is_same_batch(batch))
}

// Notes that the piece of `inherited[index]` has been finished in the log that `batch` names.
// Returns false if it had been resumed in that log already.
pub fn Journal.add_resumed(edit self, index: Size, batch: Batch) -> Bool {
  @inherited[index].is_finished = true
  if @contents.resumed.any(other => other.is_same_batch(batch)) { return false }
  @contents.resumed.push(batch)
  true
}

// Call this for a piece that lacks some of its stars. If it was resumed in this log, the log has
// been rewritten since, and the piece has to count again.
pub fn Journal.reopen(edit self, batch: Batch) {
  at = @contents.resumed.find_where(other => other.is_same_batch(batch)) else return
  @retire(batch)
  @contents.unfinished.push(@contents.resumed.remove(at))
}

// A log whose inode another has taken is gone, so there's nothing left of it to search.
fn is_among(log: LogId, searched: [LogId]) -> Bool { searched.any(id => id.supersedes(log)) }

// Retires the batches that were finished in a copy of their log, if that log has been searched for
// them. Finding one in a copy isn't enough, since its own log may still have it too, even if
// another log now has its name.
pub fn Journal.retire_moved(edit self, searched: [LogId]) {
  // Once a rescan has masked more of a copy's piece, only the journal shows that it was finished.
  resumed = @contents.resumed.filter(batch => is_among(batch.log, searched))
  for inherited in @inherited {
    batch = inherited.batch
    is_finished = inherited.is_finished or resumed.any(other => other.is_same_piece(batch))
    if is_finished and is_among(batch.log, searched) { @contents.retire(batch) }
  }
}

pub fn Journal.forget_inherited(edit self) {
  for inherited in @inherited { @contents.retire(inherited.batch) }
}

// A piece that's unfinished in another log will be resumed again, and mustn't then count as new.
pub fn Journal.drop_resumed(edit self) {
  @contents.resumed.retain(batch => @contents.unfinished.any(other => other.is_same_piece(batch)))
}
