// State folders that earlier versions left.
import codec
import io
import server/scenarios { CommandResult, main_host, read_file, read_file_bytes, write_file }
import ../cards
import ../journals
import ../logs
import ../main { with_log }
import ./fixtures { rotate, scrub_file_created_at, scrubbed }
import ./helpers {
  Point, Stop, all_points, most_operations, policy_changed, printed, scrub_logs, scrub_under,
  scrub_until,
}

// From before there was a checksum

// The first version left this after it had masked one line, and recorded the batch for a second.
const first_version_journal =
  "82df4904efa104006e2d96f9ac02c7830507df3083a607436c6f67010158202640fb60591587a6da6b74eadd9d0a937e"
    + "12001c2c10840f2b6be2d698ecac2a0ea105ba39f461006ef9acfcfaa103241ff46184af1404100e830507df3083"
    + "a607436c6f67015820d610d31c6c7bc03dd6a5006c962923a42a1a2a865306306f38b152e6b353a40815"

test "a journal from before there was a checksum is still followed" with scenarios {
  with_log("*********2222\npan=*****11111111111\n", () => {
    write_file("state/journal", codec.from_hex(first_version_journal) else panic("it's hex"))
    expect scrub_logs("log")
      == CommandResult { stdout: "log: 0 masked, 1 resumed, 2 in all, 0 bytes waiting\n" }
    expect read_file("log") == "*********2222\npan=************1111\n"
  })
}

test "an empty policy, no policy and an earlier version's journal all have no rules"
    with scenarios {
  with_log("*********2222\npan=*****11111111111\n", () => {
    write_file("state/journal", codec.from_hex(first_version_journal) else panic("it's hex"))
    expect scrub_under("fractions", "log") == policy_changed
    expect scrub_under("# none yet\n", "log").stdout
      == "log: 0 masked, 1 resumed, 2 in all, 0 bytes waiting, 0 spared\n"
    expect scrub_logs("log").stdout == "log: 0 masked, 0 resumed, 2 in all, 0 bytes waiting\n"
  })
}

// From before escapes were known

// Saved before escapes were known. It has a bookmark after the first line of a log that was named
// q=%224111111111111111.log, and a batch for the second line, both unfinished and resumed.
const journal_with_escaped_name =
  "636172646d61736b206a6f75726e616c0ac5d27eae41cfee92e8f484d624cc6c8f0f347a0d97c7415352a238b52f"
    + "b4823883df49b17a04efa104006e2d96f9ac02c7830507df3083a608581f2f686572652f713d2532323431313131"
    + "31313131313131313131312e6c6f67010158202640fb60591587a6da6b74eadd9d0a937e12001c2c10840f2b6be2"
    + "d698ecac2a0ea105ba39f461006ef9acfcfaa103241ff46184af0d00090e830507df3083a608581f2f686572652f"
    + "713d253232343131313131313131313131313131312e6c6f670158203f9def825f3277c843cd214629a6da627339"
    + "be909fbdabecfca4e65e1134b86f0ea105ba39f461006ef9acfcfaa103241ff46184af0d00090e830507df3083a6"
    + "08581f2f686572652f713d253232343131313131313131313131313131312e6c6f670158203f9def825f3277c843"
    + "cd214629a6da627339be909fbdabecfca4e65e1134b86f0e"

test "an encoded card that an older journal has in a name isn't saved again" with scenarios {
  with_log("", () => {
    write_file("state/journal", codec.from_hex(journal_with_escaped_name) else panic("it's hex"))
    expect scrub_logs("log").stderr.starts_with("cardmask: /here/q=%22************1111.log: 1 ")
    journal = read_file_bytes("state/journal") else panic("the pass saved it")
    expect journal.contains("%22************1111.log") and not journal.contains("11111")
  })
}

// Before escapes were known, their marks were just like any other text.
fn masked_without_escapes(text: Str) -> cards.Masked {
  numbers = cards.find(text.replace("%", "_").replace(`\`, "_").replace("+", "_"))
  cards.mask_listed(text.bytes, numbers)
}

// Leaves "log" as that version would if it were killed, with two cards that it didn't find.
fn half_mask_without_escapes() {
  text = "a=4111111111111111 b=%224222222222222 c=3782%20822463+10005\n"
  write_file("log", text.replace("a=41111", "a=*****"))
  main_host().run_function(() => {
    io.sync("log")
    var journal = journals.Journal.open("state")
    journal.record(journals.Batch(logs.open("log").id, 0, masked_without_escapes(text), 0))
  })
}

const all_three_masked = "a=************1111 b=%22*********2222 c=****%20******+*0005\n"

test "what was half-masked before escapes were known is finished, and --rescan adds the rest"
    with scenarios {
  with_log("", () => {
    half_mask_without_escapes()
    expect scrub_logs("log")
      == CommandResult { stdout: "log: 0 masked, 1 resumed, 1 in all, 0 bytes waiting\n" }
    expect scrub_logs("--rescan log")
      == CommandResult { stdout: "log: 2 masked, 0 resumed, 3 in all, 0 bytes waiting\n" }
    expect read_file("log") == all_three_masked
  })
}

test "wherever a rescan for encoded cards stops, another masks each and counts it once"
    with scenarios {
  (point, stop) = (each(all_points()), each(Stop.all))
  with_log("", () => {
    half_mask_without_escapes()
    _ = scrub_until(point, stop, "--rescan log")

    result = scrub_logs("--rescan log")
    expect result.exit_code == 0 and result.stdout.contains(" 3 in all")
    expect read_file("log") == all_three_masked
  })
}

test "wherever a rescan for encoded cards stops in a log and its copy, another counts all in both"
    with scenarios {
  set_time_limit(120s)
  (point, stop) = (each(all_points(2 * most_operations)), each(Stop.kill, :disk_failure))
  (is_truncated, arguments) = (each(true, false), each("log log.1", "log.1 log"))
  with_log("", () => {
    half_mask_without_escapes()
    main_host().run_function(() => io.copy_file("log", "log.1"))
    if is_truncated { write_file("log", "") }
    _ = scrub_until(point, stop, "--rescan {arguments}")

    result = scrub_logs("--rescan {arguments}")
    expect result.exit_code == 0
    expect result.stdout.count(" 3 in all") == if is_truncated { 1 } else { 2 }
    expect read_file("log.1") == all_three_masked
    expect read_file("log") == if is_truncated { "" } else { all_three_masked }
  })
}

test "a card that one log's rescan journaled is counted in a twin that had passed it"
    with scenarios {
  set_time_limit(120s)
  (point, stop) = (each(all_points()), each(Stop.all))
  with_log("", () => {
    half_mask_without_escapes()
    main_host().run_function(() => io.copy_file("log", "twin"))
    expect scrub_logs("log twin").stdout.count(" 1 in all") == 2

    // Kills the rescan as soon as it has journaled its numbers.
    write_file("empty", "")
    var step = 0
    while scrub_logs("empty").exit_code == 0 {
      step += 1
      expect scrub_until(Point { operation: step }, :kill, "--rescan log") is not none
    }

    _ = scrub_until(point, stop, "twin")

    result = scrub_logs("twin log")
    expect result.exit_code == 0 and result.stdout.count(" 3 in all") == 2
    for name in ["log", "twin"] { expect read_file(name) == all_three_masked }
  })
}

// From before there were times of creation

// What `half_mask_after_a_pass` left, before the journal had times of creation.
const journal_without_times =
  "636172646d61736b206a6f75726e616c0ab0558aba5049eb9f6646c86c6c0d9b2fb62e021ddb0e6669a5e3809f60"
    + "2e55d7852f27df49b17a82ee04efe0a1062f27006e2d96f9ac02c7eeeee0830507df3083a607492f686572652f6c"
    + "6f670104582097643d590f8db54eea69b0ac5771f7890e94cd829e7c50f4294e8589d76249cf184a006000a106ba"
    + "39f461006ef9ac82eefcfaa103241ff46184af140410184a830507df3083a607492f686572652f6c6f67015820d6"
    + "10d31c6c7bc03dd6a5006c962923a42a1a2a865306306f38b152e6b353a4080015"

test "a journal without times of creation goes by the inode, until the log is named"
    with scenarios {
  with_log("{scrubbed}pan=*****11111111111\n", () => {
    write_file("state/journal", codec.from_hex(journal_without_times) else panic("it's hex"))
    name = each("log", "log.1")
    if name != "log" { rotate(:renamed, "") }
    expect scrub_file_created_at(1, name)
      == printed(["{name}: 0 masked, 1 resumed, 5 in all, 0 bytes waiting"])
    expect read_file(name) == "{scrubbed}pan=************1111\n"
    expect scrub_file_created_at(2, name).stdout.contains(" 0 in all")
  })
}
