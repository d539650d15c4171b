// What passes remember. It's one file, which is replaced whole, so a blackout can't tear it.
part batches, old_journals

import bytes { Bytes }
import io
import sha256
import ./bookmarks { Bookmark }
import ./cards
import ./log_ids { LogId }
import ./logs { Log }
import ./policies { Fingerprint }

// How many times the rules had changed.
pub type Era = Size

// Only batches.stet moves a batch into `unfinished` or `resumed`, or out of them.
data Contents {
  unfinished: List<Batch> = [],
  bookmarks: List<Bookmark> = [],
  resumed: List<Batch> = [],
  rules: Fingerprint? = none,  // those in force
  era: Era = 0,
}

Contents is Bytes { is_saved = true }

// The file is this line, the SHA-256 of the rest, and then the contents. old_journals.stet lists
// the earlier forms that are still read.
const header = "cardmask journal\n"

fn encode(contents: Contents) -> List<u8> {
  claim decode(result) == contents

  body = bytes.encode(contents)
  concat([header, sha256.sha256(body), body])
}

// Returns none if the file is damaged.
fn decode(saved: [u8]) -> Contents? {
  rest = saved.strip_prefix(header) else return decode_without_checksum(saved)
  body = try rest.slice(32, rest.size)
  if rest[..32] != sha256.sha256(body) { return none }
  bytes.try_decode<Contents>(body)
}

pub type Journal {
  path: Path,
  lock: io.Lock?,  // none if a dry run found no folder
  contents: Contents = Contents {},
  pub readonly inherited: List<Inherited> = [],
  is_new: Bool = false,
  pub readonly is_dry_run: Bool,  // It then only changes in memory.
}

pub table Refusal | message: Str {
  in_use          | "another pass is running"
  damaged         | "the journal is damaged"
  other_rules     | "the policy has changed, so run with --rescan"
}

// Keeps other passes out until the Journal is dropped.
pub fn Journal.open(folder: Path, is_dry_run: Bool = false) -> Journal {
  path: Path = "{folder}/journal"
  if is_dry_run {
    _ = io.real_path(folder) catch io.Error { reason: :missing, .. } {
      return Journal { path, lock: none, is_new: true, is_dry_run }
    }
  }

  // If the folder is there, this only checks that it's private and can be trusted.
  io.make_private_folders(folder, durable: not is_dry_run)
  lock = io.lock("{folder}/", 0s) catch io.Error { reason: :busy, .. } { fail Refusal.in_use }
  saved = io.read(path) catch io.Error { reason: :missing, .. } {
    return Journal { path, lock, is_new: true, is_dry_run }
  }

  var contents = decode(saved) else fail Refusal.damaged
  contents.mask_old_names()
  var journal = Journal { path, lock, contents, is_dry_run }
  journal.inherit_saved()
  journal
}

pub fn Journal.save(self) {
  if not @is_dry_run { io.save_private(@path, encode(@contents)) }
}

pub fn Journal.rules(self) -> Fingerprint? { @contents.rules }

pub fn Journal.era(self) -> Era { @contents.era }

// Brings these rules into force. That's saved at once, so that a pass that lacks them is refused
// even if this one is cut short.
pub fn Journal.adopt(edit self, rules: Fingerprint?, rescans: Bool) {
  claim if succeeds { @contents.rules == rules }
  claim if rules != old @contents.rules and not rescans and not old @is_new {
    fails and io.save_private never called
  }

  if rules == @contents.rules { return }
  if not (rescans or @is_new) { fail Refusal.other_rules }
  @contents.rules = rules
  @contents.era += 1
  @save()
}

pub fn Journal.bookmark(self, log: LogId) -> Bookmark? {
  @contents.bookmarks.first_where(bookmark => bookmark.log.is_same_log(log))
}

// This waits for the next save, so a batch is retired and counted in the same one.
pub fn Journal.set_bookmark(edit self, take bookmark: Bookmark) {
  @contents.bookmarks.retain(other => not bookmark.log.supersedes(other.log))
  @contents.bookmarks.push(bookmark)
}

// Drops the bookmark of each log that has been rotated away, and whose path one of these now has.
// A log that has an unfinished batch is expected back.
pub fn Journal.drop_replaced_bookmarks(edit self, current: [LogId]) {
  // A log keeps its bookmark unless one of these is sure to have its path.
  claim every bookmark in old @contents.bookmarks {
    @contents.bookmarks.has(bookmark) or any id in current { log_ids.is_one_path(id, bookmark.log) }
  }

  @contents.bookmarks.retain(bookmark => {
    current.any(id => id.is_same_log(bookmark.log))
      or not current.any(id => id.has_path_of(bookmark.log))
      or @contents.unfinished.any(batch => batch.log.is_same_log(bookmark.log))
  })
}
