// What earlier versions saved. A state folder that any of them left is still read, and is saved
// again in today's form. Oldest first, a journal may be from before there were these:
//
//   A checksum          It's a bare `FirstContents`, with no header. Only its form can be checked.
//   Resumed batches     It has none.
//   Escapes and `+`     A log's name may have a card number in it, which `mask_old_names` masks.
//   Policies            It has no rules, nor has any bookmark, and its era and every batch's are 0.
//   Times of creation   Its logs are known by their inodes alone, until each is next named.
//
// Apart from the checksum and the names, that needs no code, since each field that has been added
// since the first version has a default.
part of journals

// The first version saved just these. They have no defaults, so that a field that's missing isn't
// read as empty.
data FirstContents { unfinished: List<FirstBatch>, bookmarks: List<FirstBookmark> }

data FirstBatch {
  log: FirstLogId,
  start: Size,
  size: Size,
  numbers: List<cards.Number>,
  digest: [u8; 32],
} where numbers.all(number => number.end <= size)

data FirstBookmark { log: FirstLogId, offset: Size, total: Size, digest: [u8; 32] }
data FirstLogId { name: Text, device: Int, inode: Int }

FirstContents is Bytes { is_saved = true }
FirstBatch is Bytes
FirstBookmark is Bytes

// Returns none unless these are just the bytes that the first version would have saved.
fn decode_without_checksum(saved: [u8]) -> Contents? {
  first = try bytes.try_decode<FirstContents>(saved)
  if bytes.encode(first) != saved { return none }
  bytes.try_decode<Contents>(saved)
}

// A name that was saved before escapes and `+` were known may still have a card number in it. Any
// other is left alone, since a second scan can mask more, and it would then no longer match.
fn mask_old_name(edit log: LogId) {
  if log.name.bytes.any(byte => byte is '%' | '\\' | '+') {
    log.name = cards.mask_all_in_str(log.name)
  }
}

fn Contents.mask_old_names(edit self) {
  for edit batch in @unfinished { mask_old_name(edit batch.log) }
  for edit batch in @resumed { mask_old_name(edit batch.log) }
  for edit bookmark in @bookmarks { mask_old_name(edit bookmark.log) }
}
