const app_log = LogId { name: "app.log", device: 1, inode: 12 }

// It was renamed, or the machine restarted and numbered its disks differently.
expect app_log.is_same_log(LogId { ..app_log, name: "app.log.1" })
expect app_log.is_same_log(LogId { ..app_log, device: 2 })

// A new log has its name, or a log on another disk has the same inode.
expect not app_log.is_same_log(LogId { ..app_log, inode: 13 })
expect not app_log.is_same_log(LogId { ..app_log, name: "other.log", device: 2 })

test "logs with one inode are the same unless both have a time of creation, and those differ" {
  (saved, found) = (each(none, some(1)), each(none, some(1), some(2)))
  (name, device) = each(("app.log", 1), ("app.log.1", 1), ("app.log", 2))
  expect LogId { ..app_log, created: saved }.is_same_log(LogId {
    ..app_log,
    name,
    device,
    created: found,
  }) == ((saved, found) != (some(1), some(2)))
}

test "an old name is masked as a new one is, and any other stays as it was saved" {
  (saved, expected) = each(
    ("%224111111111111111", "%22************1111"),
    (`\x224111111111111111`, `\x22************1111`),
    ("4111+1111+1111+1111", "****+****+****+1111"),
    ("************1111-1227-90219", "************1111-1227-90219"),
  )
  var id = LogId { ..app_log, name: saved }
  id.mask_old_name()
  expect id.name == expected
}
