const app_log = LogId { name: "app.log", device: 1, inode: 12 }

// It was renamed, or the machine restarted and numbered its disks differently.
expect app_log.is_same_log(LogId { ..app_log, name: "app.log.1" })
expect app_log.is_same_log(LogId { ..app_log, device: 2 })

// A new log has its name, or a log on another disk has the same inode.
expect not app_log.is_same_log(LogId { ..app_log, inode: 13 })
expect not app_log.is_same_log(LogId { ..app_log, name: "other.log", device: 2 })
