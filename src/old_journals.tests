// scenes/upgrades.tests runs whole passes on what earlier versions left.

test "a record with no fields isn't taken for the first version's empty journal" {
  expect decode(bytes.encode(FirstContents { unfinished: [], bookmarks: [] })) == Contents {}
  expect bytes.try_decode<Contents>([0x80]) == Contents {}
  expect decode([0x80]) is none
}

test "a journal from before resumed batches were kept is still read" {
  Batch { start, size, numbers, digest, .. } = sample().unfinished[0]
  log = FirstLogId { name: app_log.name, device: app_log.device, inode: app_log.inode }
  unfinished: List<FirstBatch> = [FirstBatch { log, start, size, numbers, digest }]
  body = bytes.encode(FirstContents { unfinished, bookmarks: [] })
  expect decode(concat([header, sha256.sha256(body), body])) == sample()
}

test "an old name is masked as a new one is, and any other stays as it was saved" {
  (saved, expected) = each(
    ("%224111111111111111", "%22************1111"),
    (`\x224111111111111111`, `\x22************1111`),
    ("4111+1111+1111+1111", "****+****+****+1111"),
    ("************1111-1227-90219", "************1111-1227-90219"),
  )
  var id = LogId { ..app_log, name: saved }
  mask_old_name(edit id)
  expect id.name == expected
}
