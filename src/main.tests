// Starts the whole program on a simulated machine. The tests that use this are in scenes/, with a
// file for each subject. Only those of the command line are here.
import server/scenarios { CommandResult, run_command, write_file }
import ./scenes/helpers { printed, scrub_logs }

// Runs the scene on a machine that has these files. Small reads let a short log cross many of their
// boundaries.
pub fn with_files(files: [(Str, [u8])], read_size: Size = 32, scene: fn()) {
  scenarios.run(() => run(read_size), autostart: false, files: files, scene)
}

pub fn with_log(text: Str, read_size: Size = 32, scene: fn()) {
  with_files([("log", text)], read_size, scene)
}

test "a pass needs a state folder and a log, and --help says how to run one" with scenarios {
  scenarios.run(main, autostart: false, () => {
    expect run_command("log")
      == CommandResult { exit_code: 2, stderr: "cardmask: --state is needed (see --help)\n" }
    expect scrub_logs("").exit_code == 2
    expect run_command("--help").stdout.contains("usage")
  })
}

test "a log that fails doesn't hold up the others" with scenarios {
  with_log("4111111111111111\n", () => {
    expect scrub_logs("gone log") == CommandResult {
      exit_code: 1,
      stdout: "log: 1 masked, 0 resumed, 1 in all, 0 bytes waiting\n",
      stderr: "cardmask: gone: no such file or folder\n",
    }
  })
}

test "each name gets a report line, though its log is empty or was named already" with scenarios {
  text = "a=4111111111111111\r\nb=5555555555554444\r\nc=4222222222222\r"
  with_files([("app.log", text), ("empty.log", "")], () => {
    expect run_command("-s state app.log empty.log ./app.log") == printed([
      "app.log: 2 masked, 0 resumed, 2 in all, 16 bytes waiting",
      "empty.log: 0 masked, 0 resumed, 0 in all, 0 bytes waiting",
      "./app.log: 0 masked, 0 resumed, 2 in all, 16 bytes waiting",
    ])
  })
}

test "a folder isn't searched, but a log in it can be named" with scenarios {
  with_files([("app.log", "pan=4111111111111111\n")], () => {
    write_file("old/x.log", "pan=4111111111111111\n")
    expect scrub_logs("4222222222222.log old app.log") == CommandResult {
      exit_code: 1,
      stdout: "app.log: 1 masked, 0 resumed, 1 in all, 0 bytes waiting\n",
      stderr: "cardmask: *********2222.log: no such file or folder\ncardmask: old: it's a folder\n",
    }

    expect scrub_logs("--forget old/x.log app.log") == printed([
      "old/x.log: 1 masked, 0 resumed, 1 in all, 0 bytes waiting",
      "app.log: 0 masked, 0 resumed, 1 in all, 0 bytes waiting",
    ])
  })
}
