// A dry run changes nothing, and says what the pass would. Other scenes check that too, wherever
// they call `try_then_scrub`.
import file_details
import io
import server/scenarios { CommandResult, check_concurrent, main_host, run_command, write_file }
import ../main { with_log }
import ./fixtures {
  Archive, Rotation, bank_policy, half_mask_after_a_pass, half_mask_visa_only, leaky, rotate,
  still_unfinished, with_bank_logs,
}
import ./helpers {
  all_points, most_operations, scrub_logs, scrub_under, scrub_until, try_then_scrub, whole_disk,
}

test "a dry run reports what a policy would do, and needs only to read the logs" with scenarios {
  with_bank_logs(() => {
    write_file("rules", bank_policy)
    main_host()
      .run_function(() => file_details.set_metadata(io.open_to_write("app.log"), mode: 0o444))
    before = whole_disk()
    expect scrub_logs("--policy rules --dry-run app.log old.log") == CommandResult {
      stdout: "app.log: 2 masked, 0 resumed, 2 in all, 0 bytes waiting, 5 spared (dry run)\n"
        + "old.log: 1 masked, 0 resumed, 1 in all, 8 bytes waiting, 1 spared (dry run)\n",
    }

    expect whole_disk() == before
    expect scrub_logs("app.log").stderr == "cardmask: app.log: access is denied\n"
  })
}

test "a dry run fails as the pass does" with scenarios {
  (arguments, exit_code) = each(
    ("gone folder log.gz log/x log", 1),
    ("--policy rules log", 2),
    ("--policy rules --rescan log", 0),
    ("--policy log log", 2),
  )
  with_log(leaky, () => {
    write_file("rules", "issuer 4")
    write_file("log.gz", Archive.gzip.bytes())
    main_host().run_function(() => io.make_folders("folder"))
    expect try_then_scrub("gone").exit_code == 1
    expect try_then_scrub(arguments).exit_code == exit_code
    write_file("state/journal", "junk")
    expect try_then_scrub("log").exit_code == 2
    for state in ["log", "log/state"] {
      expect run_command("-s {state} --dry-run log") == run_command("-s {state} log")
    }
  })
}

test "a dry run neither finishes nor forgets a half-masked number" with scenarios {
  with_log("", () => {
    half_mask_after_a_pass()
    rotate(each(Rotation.all), "")
    expect try_then_scrub("log").stderr == still_unfinished
    expect try_then_scrub(each("--forget log", "log log.1", "--rescan log.1 log")).exit_code == 0
  })
}

test "wherever a pass stopped, a dry run says what the next will, under any rules" with scenarios {
  set_time_limit(120s)
  point = each(all_points(2 * most_operations))
  (rules, options) = each(("issuer 37", ""), ("issuer 37", "--rescan"), ("issuer 4", "--rescan"))
  with_log("", 1000, () => {
    half_mask_visa_only(each("", "4222222222222\n"))
    expect scrub_under("issuer 37", "--rescan gone").exit_code == 1
    _ = scrub_until(point, :kill, "--policy rules log backup")

    write_file("rules", rules)
    expect try_then_scrub("--policy rules {options} backup log").exit_code == 0
  })
}

test "a dry run and a pass at once act as if one ran after the other" with scenarios {
  with_log(leaky, () => {
    expect scrub_logs("gone").exit_code == 1
    check_concurrent("-s state --dry-run log", "-s state log", busy: ["another pass is running"])
  })
}
