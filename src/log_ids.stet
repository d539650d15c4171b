// Tells which log is which, from one pass to the next.
import io
import system
import tasks
import unix

// The name is the log's full path, with any card number in it masked. The one on the command line
// could mean another log in a pass that's run from another folder.
pub data LogId {
  name: Text,
  device: Int,
  inode: Int,
  created: Int? = none,  // in nanoseconds, unless the disk or an older journal doesn't say
}

// A log keeps its device when it's renamed, and its name when a restart renumbers the devices. A
// new file can get a deleted one's inode, and only its time of creation then tells them apart.
pub fn LogId.is_same_log(self, other: LogId) -> Bool {
  @inode == other.inode
    and (@device == other.device or @name == other.name)
    and (@created == other.created or @created is none or other.created is none)
}

// Either this is the other log, or that one was deleted and this has its inode.
pub fn LogId.supersedes(self, other: LogId) -> Bool {
  @is_same_log(other) or (@device == other.device and @inode == other.inode)
}

// The name is the path, but perhaps with stars for some of its digits.
spec fn may_stand_for(name: Str, path: Str) -> Bool {
  name.size == path.size and every at in 0..name.size {
    name[at] == path[at] or (name[at] == '*' and path[at].is_digit())
  }
}

// Whatever digits were masked in their names, both logs had the same path.
pub spec fn is_one_path(a: LogId, b: LogId) -> Bool {
  every path: Text {
    every other: Text {
      if may_stand_for(a.name, path) and may_stand_for(b.name, other) { path == other }
    }
  }
}

// Names that are masked alike may be different paths, and nothing that would tell can be saved.
pub fn LogId.has_path_of(self, other: LogId) -> Bool { @name == other.name and not @name.has('*') }

// A file is dated by the kernel's last tick, and those are up to 10 ms apart. This allows for one
// that's late.
const longest_tick = 20ms

// If the file is brand new, this waits for the next tick. Its inode can't be used again while it's
// open, so whichever file gets that next will have a later time.
pub fn creation_time(file: io.File) -> Int? {
  created = try match FileInfo.id_of(file.handle) {
    :ok(identity) => identity.created
    :unsupported => none
    :failed(reason) => fail file.error(reason)
  }

  age = Clock.now() - system.FileTime.from_nanos(created).moment()
  if 0s <= age < longest_tick { _ = tasks.sleep(longest_tick - age) }
  created
}
