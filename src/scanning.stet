// Finds and masks the numbers on a log's finished lines, a piece at a time.
part of scrub

// A long stretch with no numbers in it is bookmarked this often, so that a kill loses little work.
const pieces_per_save = 64

// One read above a scan serves both the rules and the first lead-up, so `--show` adds none.
const above_size = max(policies.context_size, excerpts.look_back)

spec fn leads_up_to(contents: [u8], at: Int, context: [u8]) -> Bool {
  0 <= at <= contents.size and policies.is_context_of(contents[..at], context)
}

// Each piece was a part of `contents` when it was read, and so was the text above the first. Each
// is read before it's written, so that's true of any log that has only grown.
spec fn pieces_are_from(contents: [u8]) -> Bool {
  (every logs.Log.read_piece(_, at, _, _) returned piece {
    cards.is_piece_of(contents, at, piece.seen)
  })
    and every logs.Log.read_above(_, at, size) returned above {
      logs.is_above(contents, at, size, above)
    }
}

// A number that follows an escape counts as lying after `from` if its escape does.
spec fn is_scrubbed(policy: Policy, contents: [u8], from: Int, to: Int) -> Bool {
  every start in from..to {
    every hidden_end: Int {
      if cards.has_card(policy, contents, start, hidden_end) {
        logs.was_overwritten(start, hidden_end) or cards.is_cut_off(contents, from, start)
      }
    }
  }
}

// Reads the piece at `at`, and masks it in memory. It has the numbers that the whole log has there.
// `context` is what leads up to the piece, and is moved on past it. It's kept unmasked, since a
// star in it could change what's spared, depending on where the reads fall.
fn Pass.search_piece(
  self,
  log: logs.Log,
  at: Size,
  lines_end: Size,
  edit context: List<u8>,
) -> cards.Search {
  claim every contents: List<u8> {
    if succeeds and pieces_are_from(contents) and leads_up_to(contents, at, old context) {
      end = at + result.piece.bytes.size
      cards.include_every_card(result.piece.numbers, @policy, contents, at, end)
        and cards.ends_well(contents, at, end)
        and leads_up_to(contents, end, context)
        and (cards.is_after_digit(contents, at)
          or (cards.are_only_cards(result.piece.numbers, @policy, contents, at)
            and cards.changes_only_cards(result.piece.bytes, @policy, [], contents, at)))
    }
  }

  claim every contents: List<u8> {
    every shown: List<u8> {
      if succeeds and may_quote(shown, contents, at) {
        cards.is_boundary(contents, at + result.piece.bytes.size) and result.shows(shown, at)
      }
    }
  }

  logs.Piece { seen, size } = log.read_piece(at, lines_end, @read_size)
  spec read = seen
  var text = seen
  text.truncate(size)
  before = replace(edit context, policies.context(context, text))
  found = cards.search(text, @policy, before)
  prove every contents: List<u8> {
    if cards.is_piece_of(contents, at, read) and leads_up_to(contents, at, before) {
      cards.include_every_card(found.piece.numbers, @policy, contents, at, at + size)
        and cards.ends_well(contents, at, at + size)
        and (cards.is_after_digit(contents, at)
          or (cards.are_only_cards(found.piece.numbers, @policy, contents, at)
            and cards.changes_only_cards(found.piece.bytes, @policy, [], contents, at)))
    }
  } by {
    cards.cuts_change_nothing(@policy, contents, at, before, read, size, found.piece)
  }

  prove every contents: List<u8> {
    if cards.is_piece_of(contents, at, read) and cards.is_boundary(contents, at) {
      cards.is_boundary(contents, at + size) and cards.is_shown_alike(contents, at, read[..size], 0)
    }
  } by {
    cards.cut_is_boundary(contents, at, read, size)
    cards.part_is_shown_alike(contents, at, read[..size])
  }

  found
}

// `shown` is what no policy would leave of a log that's being scanned from `from`.
spec fn may_quote(shown: [u8], contents: [u8], from: Int) -> Bool {
  pieces_are_from(contents)
    and cards.is_boundary(contents, from)
    and cards.is_all_masked(shown, contents)
}

data Scanned { masked: Size = 0, spared: Size = 0, excerpts: List<Excerpt> = [] }

// Masks the numbers from the cursor up to `lines_end`, unless the policy spares them.
fn Pass.scan(
  edit self,
  log: logs.Log,
  edit cursor: Cursor,
  lines_end: Size,
  take collector: Collector,
) -> Scanned {
  proved require collector.limit == @excerpt_limit and collector.is_empty()

  // No number is left readable unless it's spared, wherever the reads fall.
  claim every contents: List<u8> {
    if succeeds and pieces_are_from(contents) and not @journal.is_dry_run {
      is_scrubbed(@policy, contents, old cursor.offset, lines_end)
    }
  }

  // Nothing else is written.
  claim before io.File.write_at(_, offset, data) {
    every contents: List<u8> {
      if pieces_are_from(contents) and not cards.is_after_digit(contents, old cursor.offset) {
        cards.has_card(old @policy, contents, offset, offset + data.size)
          and cards.changes_only_cards(data, old @policy, [], contents, offset)
      }
    }
  }

  // Whatever the log holds, no write reaches the unfinished last line.
  claim before io.File.write_at(_, offset, data) {
    old cursor.offset <= offset and offset + data.size <= lines_end
  }

  // No piece has the scan's own stars in it, which would make `pieces_are_from` false.
  claim before logs.Log.read_piece(_, at, _, _) {
    every write_masks(_, _, start, written, _) returned _ { start + written.bytes.size <= at }
  }

  claim before logs.Log.read_above(_, _, _) { write_masks never called }

  // The next pass goes on from the end, and the cursor only moves past numbers once they're masked.
  claim if succeeds { cursor.offset == max(old cursor.offset, lines_end) }
  claim before Cursor.advance(moved, piece) {
    piece.numbers.is_empty()
      or (last write_masks(_, _, at, written, _) returned _
        and at == moved.offset
        and written == piece)
  }

  // What's reported as masked is in the total.
  claim if succeeds { cursor.total == old cursor.total + result.masked }

  // An excerpt quotes the log with every likely number masked, spared or not, wherever the reads
  // fall. It has the stars of the resumed pieces too.
  claim every contents: List<u8> {
    every shown: List<u8> {
      if succeeds and may_quote(shown, contents, old cursor.offset) {
        excerpts.are_from(shown, (old collector).resumed, result.excerpts)
      }
    }
  }

  // Up to the limit, there's one for each number that's reported.
  claim if succeeds {
    result.excerpts.count(excerpt => excerpt.verdict == :masked)
        == min(@excerpt_limit, result.masked)
      and result.excerpts.count(excerpt => excerpt.verdict == :spared)
        == min(@excerpt_limit, result.spared)
  }

  // A bookmark on lines that a blackout then took would no longer fit, and lose its total. It's
  // saved even if the scan fails, so the lines are synced before it moves.
  claim before Journal.set_bookmark(_, _) { old @journal.is_dry_run or io.File.sync returned _ }

  if cursor.offset >= lines_end { return Scanned {} }
  if not @journal.is_dry_run { log.sync() }

  above = log.read_above(cursor.offset, above_size)
  collector.start_scan(above)
  var scanned = Scanned {}, pieces = 0, context = policies.context([], above)
  while cursor.offset < lines_end {
    invariant old cursor.offset <= cursor.offset <= max(old cursor.offset, lines_end)
    invariant every write_masks(_, _, start, written, _) returned _ {
      start + written.bytes.size <= cursor.offset
    }

    invariant every contents: List<u8> {
      if pieces_are_from(contents) {
        (@journal.is_dry_run or is_scrubbed(@policy, contents, old cursor.offset, cursor.offset))
          and leads_up_to(contents, cursor.offset, context)
          and (cursor.offset == old cursor.offset
            or cards.ends_well(contents, old cursor.offset, cursor.offset))
      }
    }

    invariant collector.limit == @excerpt_limit
      and collector.resumed == (old collector).resumed
      and collector.masked.size == min(@excerpt_limit, scanned.masked)
      and collector.spared.size == min(@excerpt_limit, scanned.spared)
    invariant every contents: List<u8> {
      every shown: List<u8> {
        if may_quote(shown, contents, old cursor.offset) {
          cards.is_boundary(contents, cursor.offset) and collector.has_reached(shown, cursor.offset)
        }
      }
    }

    at = cursor.offset
    found = @search_piece(log, at, lines_end, edit context)
    if not found.piece.numbers.is_empty() {
      write_masks(edit @journal, log, at, found.piece, @journal.era())
    }

    prove every contents: List<u8> {
      if pieces_are_from(contents) and not @journal.is_dry_run {
        is_scrubbed(@policy, contents, at, at + found.piece.bytes.size)
      }
    }

    scanned.masked += cards.count(found.piece.numbers)
    scanned.spared += cards.count(found.spared_apart_from_masked)
    cursor.advance(found.piece)
    collector.add_scanned(at, found)
    @journal.set_bookmark(cursor.bookmark())

    pieces += 1
    if pieces % pieces_per_save == 0 { @journal.save() }
  }

  prove every contents: List<u8> {
    every shown: List<u8> {
      if may_quote(shown, contents, old cursor.offset) {
        excerpts.are_from(shown, collector.resumed, collector.masked)
          and excerpts.are_from(shown, collector.resumed, collector.spared)
      }
    }
  }

  Scanned { ..scanned, excerpts: collector.in_order() }
}
