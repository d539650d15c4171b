// Logs for a scene to start from, and what may happen to them between passes.
import codec
import io
import unix
import server/scenarios { CommandResult, main_host, write_file }
import ../cards
import ../journals
import ../logs
import ../main { with_log }
import ../policies
import ./helpers { all_points, scrub_logs, scrub_under, scrub_until, try_then_scrub }

// What a log or a policy holds

pub const leaky = "a 4111 1111 1111 1111 b\n378282246310005\nok\n4222222222222 5555555555554444\n"

pub const scrubbed =
  "a **** **** **** 1111 b\n***********0005\nok\n*********2222 ************4444\n"

pub const bank_policy = "# our issuers\nissuer 4 16 19\nissuer 51-55 16\n\nfield id\nfractions\n"

pub fn with_bank_logs(scene: fn()) {
  with_log("", () => {
    write_file(
      "app.log",
      [
        `{"ts":1799300000128,"id":4123456789012345677,"score":0.4512345678901234}`,
        "pan=4111 1111 1111 1111\ncard_id=5555555555554444\namex=378282246310005\nold=4222222222222\n",
      ].join("\n"),
    )
    write_file("old.log", "amex=3782 822463 10005\npan=4111111111111111\nretry 41")
    scene()
  })
}

// Each was made from the line "pan=4716928351047260".
pub table Archive | hex: Str {
  gzip            | "1f8b08000000000000032b48ccb335313734b334b2303635343031373233e00200436fca1915000000"
  zstd            | "28b52ffd0458a9000070616e3d343731363932383335313034373236300abe27918e"
  pzstd           | "502a4d18040000002200000028b52ffd0458a9000070616e3d343731363932383335313034373236300abe27918e"
  lz4             | "04224d186440a71500008070616e3d343731363932383335313034373236300a000000005a9166a2"
  old_lz4         | "02214c1817000000f00670616e3d343731363932383335313034373236300a"
  xz              | "fd377a585a000004e6d6b4460200210116000000742fe5a301001470616e3d343731363932383335313034373236300a00000000f54ebab8944e13f300012d152f0b716d1fb6f37d010000000004595a"
  bzip2           | "425a68393141592653591b3db7df00000a498000107fe2200140002000314c00011034f49e86a646c4313209896d1b497c5dc914e142406cf6df7c"
  zip             | "504b030414000000000000002100436fca191500000015000000010000007070616e3d343731363932383335313034373236300a504b0102140314000000000000002100436fca19150000001500000001000000000000000000000080010000000070504b050600000000010001002f000000340000000000"
}

pub fn Archive.bytes(self) -> List<u8> { codec.from_hex(@hex) else panic("it's hex") }

pub fn utf16(text: Str, is_big_endian: Bool) -> List<u8> {
  var bytes = List<u8>()
  for char in text.chars {
    if is_big_endian { bytes.put_be16(u16(Int(char))) } else { bytes.put_le16(u16(Int(char))) }
  }

  bytes
}

// Half-masked logs

// Records one batch, for all of the log from `start` on.
pub fn record_batch(start: Size = 0, rules: Str = "") {
  main_host().run_function(() => {
    piece = cards.search(io.read("log")[start..], policies.parse(rules), []).piece
    var journal = journals.Journal.open("state")
    journal.record(journals.Batch(logs.open("log").id, start, piece, journal.era()))
  })
}

// Leaves "log" as a blackout in the middle of a write would, with its batch in the journal.
pub fn half_mask() {
  write_file("log", "pan=4111111111111111\n")
  record_batch()
  write_file("log", "pan=*****11111111111\n")
}

// Half-masks a number in a line that was added after a pass had masked the four above it.
pub fn half_mask_after_a_pass() {
  write_file("log", leaky)
  expect scrub_logs("log").exit_code == 0
  write_file("log", "{scrubbed}pan=4111111111111111\n")
  record_batch(scrubbed.size)
  write_file("log", "{scrubbed}pan=*****11111111111\n")
}

pub const still_unfinished = "cardmask: /here/log: 1 number may be half-masked. "
  + "Run again with that log and its rotated copies, or with --forget if they're gone\n"

// Kills passes later and later, until one has journaled some numbers.
fn kill_once_journaled(rules: Str, arguments: Str) {
  write_file("rules", rules)
  for point in all_points() {
    expect scrub_until(point, :kill, "--policy rules {arguments}") is not none
    var count = 0
    main_host().run_function(() => { count = journals.Journal.open("state").unfinished().size })
    if count > 0 { return }
  }

  panic("no pass journaled anything")
}

// Leaves "log" and "backup" with the Visa card half-masked, and the other one spared.
pub fn half_mask_visa_only(above: Str = "") {
  write_file("log", above)
  expect scrub_under("issuer 4", "log").exit_code == 0
  append("4111111111111111 378282246310005\n")
  kill_once_journaled("issuer 4", "log")
  write_file("log", "{above}*****11111111111 378282246310005\n")
  main_host().run_function(() => {
    io.sync("log")
    io.copy_file("log", "backup")
  })
}

// What a service does to its logs

// Adds to the log as a service does, without syncing it.
pub fn append(text: Str) {
  main_host().run_function(() => io.open_to_write("log").add(text))
}

pub type Rotation = renamed | copied_and_truncated

pub fn rotate(rotation: Rotation, new_text: Str) {
  main_host().run_function(() => {
    match rotation {
      :renamed => io.rename("log", "log.1")
      :copied_and_truncated => io.copy_file("log", "log.1")
    }

    file = io.open_to_write("log")
    file.resize(0)
    file.add(new_text)
  })
}

// The simulated disk never uses an inode again, and doesn't say when a file was created. So a new
// file in an old inode is played by rewriting the old file, and giving the pass another time.
pub fn date_next_log(created: Int) {
  FileInfo.id_of.answer_next(:ok(unix.FileIdentity { mount: 1, created }))
}

// Runs a pass after its dry run, and gives both this time.
pub fn scrub_file_created_at(created: Int, name: Str) -> CommandResult {
  for _ in 0..2 { date_next_log(created) }
  try_then_scrub(name)
}

// Returns one of the ways to choose among these names, by the bits of `choice`.
pub fn some_of(names: [Text], choice: Int) -> List<Text> {
  List.filled_by(names.size, at => at).filter(at => ((choice >> at) & 1) == 1).map(at => names[at])
}
