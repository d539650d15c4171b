const app_log = LogId { name: "app.log", device: 1, inode: 12 }

// It was renamed, or the machine restarted and numbered its disks differently.
expect app_log.is_same_log(LogId { ..app_log, name: "app.log.1" })
expect app_log.is_same_log(LogId { ..app_log, device: 2 })

// A new log has its name, or a log on another disk has the same inode.
expect not app_log.is_same_log(LogId { ..app_log, inode: 13 })
expect not app_log.is_same_log(LogId { ..app_log, name: "other.log", device: 2 })

test "logs with one inode are the same unless both have a time of creation, and those differ" {
  (saved, found) = (each(none, some(1)), each(none, some(1), some(2)))
  (name, device) = each(("app.log", 1), ("app.log.1", 1), ("app.log", 2))
  expect LogId { ..app_log, created: saved }.is_same_log(LogId {
    ..app_log,
    name,
    device,
    created: found,
  }) == ((saved, found) != (some(1), some(2)))
}
