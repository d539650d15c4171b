// These tests run the whole program on a simulated machine.
import server/scenarios { CommandResult, run_command, write_file }

// Small reads let a short log cross many of their boundaries.
fn with_log(text: Str, read_size: Size = 32, scene: fn()) {
  scenarios.run(() => run(read_size), autostart: false, files: [("log", text)], scene)
}

test "a number is found wherever the reads fall" with scenarios {
  with_log("a 4111 1111 1111 1111 b\n4222222222222\n", each(1..=40), () => {
    expect run_command("log") == CommandResult { stdout: "log: 2 found, 0 bytes waiting\n" }
  })
}

test "an unfinished last line waits for the next pass" with scenarios {
  with_log("ok\n4111111111111111 and", each(4, 32), () => {
    expect run_command("log").stdout == "log: 0 found, 20 bytes waiting\n"
    write_file("log", "ok\n4111111111111111 and more\n")
    expect run_command("log").stdout == "log: 1 found, 0 bytes waiting\n"
  })
}

test "a log that fails doesn't hold up the others" with scenarios {
  with_log("4111111111111111\n", () => {
    expect run_command("gone log") == CommandResult {
      exit_code: 1,
      stdout: "log: 1 found, 0 bytes waiting\n",
      stderr: "cardmask: gone: no such file or folder\n",
    }
  })
}

test "a card number in a file's name isn't shown" with scenarios {
  with_log("", () => {
    write_file("4111111111111111.log", "")
    result = run_command("4111111111111111.log 4222222222222.log")
    expect result.stdout.starts_with("************1111.log: ")
    expect result.stderr == "cardmask: *********2222.log: no such file or folder\n"
  })
}

test "usage" with scenarios {
  scenarios.run(main, autostart: false, () => {
    expect run_command("").exit_code == 2
    expect run_command("--help").stdout.contains("usage")
  })
}
