// These tests run the real main on a simulated machine. The scripts in test/ have real readers.
import server/scenarios { CommandResult, run_command }

fn with_tool(scene: fn()) {
  scenarios.run(main, autostart: false, files: [("strip", "pixels")], scene)
}

test "a file or a process that can't be watched is refused" with scenarios {
  with_tool(() => {
    expect run_command("strip x")
      == CommandResult { exit_code: 2, stderr: "convoy: \"./x\": no such file or folder\n" }
    expect run_command(".").exit_code == 2
    for options in ["--pid 77", "--allowance 77=1s"] {
      unknown = run_command("strip {options}")
      expect unknown.exit_code == 2 and unknown.stderr.contains("can't watch process 77")
    }
  })
}

test "an option that's out of range is refused by name" with scenarios {
  with_tool(() => {
    for (option, value) in [
      ("--lead", "0"),
      ("--reach", "far"),
      ("--allowance", "-1s"),
      ("--max-pause", "25ms"),
      ("--slow", "100"),
      ("--interval", "0s"),
      ("--pid", "1"),
    ] {
      outcome = run_command("strip {option}={value}")
      expect outcome.exit_code == 2 and outcome.stderr.contains(option)
    }

    expect run_command("").exit_code == 2
  })
}

test "a malformed allowance is refused, with the forms that it can take" with scenarios {
  with_tool(() => {
    for value in ["50%", "1s+50", "1s+0%", "1s+1001%", "1s+2.5%", "99ms+50%", "=1s", "cloud="] {
      outcome = run_command("strip --allowance {value}")
      expect outcome.exit_code == 2 and outcome.stderr.contains("--allowance")
      expect outcome.stderr.contains("from 1 to 1000, and needs a TIME of at least 100ms")
    }
  })
}

test "a minimum pause has to be a time from 0 to 25 ms under the maximum" with scenarios {
  with_tool(() => {
    for options in [
      "--min-pause 476ms",
      "--min-pause 1s --max-pause 1s",
      "--max-pause 300ms --min-pause 276ms",
      "--min-pause=-1s",
      "--min-pause soon",
    ] {
      outcome = run_command("strip {options}")
      expect outcome.exit_code == 2 and outcome.stderr.contains("--min-pause")
    }

    // These get as far as looking for the file.
    for options in [
      "--min-pause 475ms",
      "--min-pause 1s --max-pause 1025ms",
      "--max-pause 1025ms --min-pause 1s",
      "--min-pause 0s --max-pause 26ms",
    ] {
      expect run_command("x {options}").stderr == "convoy: \"./x\": no such file or folder\n"
    }

    expect run_command("--help").stdout.contains("--min-pause TIME")
  })
}

test "the help warns of what a pause can do, and says how to spare a detector" with scenarios {
  with_tool(() => {
    help = run_command("--help").stdout
    for words in ["cut a write short", "make a wait fail", "lost silently", "--allowance NAME=0s"] {
      expect help.contains(words)
    }
  })
}
