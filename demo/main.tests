import server/scenarios { CommandResult, run_command }

fn verdict_on(log: Str) -> Text { describe(football.rules().check(log)) }

test "a game may end after two halves, after extra time or in a shoot-out" {
  log = each("(kpGk|skpPxt)\n", "(k|kG)", "(k|k|k|kPG)", "(k|k|k|k|GGxG)\n(k|k)")
  expect verdict_on(log) == "possible, and it ends after the final whistle"
}

test "a log may stop in the middle of a game" {
  expect verdict_on("(kp|kp") == "possible, and it ends in the second half"
}

test "an impossible event is named, with its place" {
  expect verdict_on("(k|k)G") == "impossible at byte 5: a goal after the final whistle"
  expect verdict_on("(kGG") == "impossible at byte 3: a goal before a kick-off in the first half"
  expect verdict_on("(kp)") == "impossible at byte 3: the final whistle in the first half"
  expect verdict_on("(k?") == "impossible at byte 2: an unknown event in the first half"
}

test "it exits with 1 if any file is bad or can't be read" with scenarios {
  scenarios.run(main, autostart: false, files: [("good", "(k|k)"), ("bad", "(k|k)G")], () => {
    good = "good is possible, and it ends after the final whistle\n"
    bad = "bad is impossible at byte 5: a goal after the final whistle\n"
    expect run_command("good") == CommandResult { stdout: good }
    expect run_command("bad good") == CommandResult { exit_code: 1, stdout: bad + good }
    expect run_command("missing").exit_code == 1
  })
}

test "a file that can't be read doesn't hide a bad log after it" with scenarios {
  scenarios.run(main, autostart: false, files: [("bad", "(k|k)G")], () => {
    expect run_command("missing bad") == CommandResult {
      exit_code: 1,
      stdout: "bad is impossible at byte 5: a goal after the final whistle\n",
      stderr: "error: \"missing\": no such file or folder\n",
    }
  })
}

// Each kind of argument, and what the demo says about it.
table Given | stdout: Str | stderr: Str {
  good      | "good is possible, and it ends after the final whistle\n" | ""
  bad       | "bad is impossible at byte 5: a goal after the final whistle\n" | ""
  missing   | ""          | "error: \"missing\": no such file or folder\n"
  folder    | ""          | "error: \"folder\": it's a folder\n"
}

fn given_files() -> List<(Str, [u8])> {
  [("good", "(k|k)"), ("bad", "(k|k)G"), ("folder/game", "(k|k)")]
}

test "every file gets its own answer, whatever comes before it" (first: Given, rest: List<Given>)
    with scenarios {
  given = [first] + rest
  scenarios.run(main, autostart: false, files: given_files(), () => {
    expect run_command(given.map(file => file.name).join(" ")) == CommandResult {
      exit_code: if given.all(file => file is :good) { 0 } else { 1 },
      stdout: given.map(file => file.stdout).join(""),
      stderr: given.map(file => file.stderr).join(""),
    }
  })
}

const five_lines = "(kpG|kt)\n(kp|kt)G\n(kp\n(kp|kt)\n(kp|k"

fn archives() -> List<(Str, [u8])> { [("a.log", five_lines), ("b.log", "(kpG|kt)\n")] }

test "--games lists each bad game, and then the counts" with scenarios {
  scenarios.run(main, autostart: false, files: archives(), () => {
    expect run_command("--games a.log") == CommandResult {
      exit_code: 1,
      stdout: "a.log game 2 is impossible at byte 16: a goal after the final whistle\n"
        + "a.log game 3 is impossible at byte 21: the end of a line in the first half\n"
        + "a.log game 5 is unfinished: it ends in the second half\n"
        + "a.log games: 5, bad: 3\n",
    }
  })
}

test "--games exits with 0 if no game is bad" with scenarios {
  files: List<(Str, [u8])> = [("a.log", "(kpG|kt)\n"), ("empty", ""), ("blank", "\n(|)(|)\n")]
  scenarios.run(main, autostart: false, files: files, () => {
    expect run_command("--games a.log") == CommandResult { stdout: "a.log games: 1, bad: 0\n" }
    expect run_command("--games empty") == CommandResult { stdout: "empty games: 0, bad: 0\n" }
    expect run_command("--games blank") == CommandResult { stdout: "blank games: 2, bad: 0\n" }
  })
}

test "a game that's cut off passes a check, but not an audit" with scenarios {
  scenarios.run(main, autostart: false, files: [("cut.log", "(kp|k")], () => {
    expect run_command("cut.log")
      == CommandResult { stdout: "cut.log is possible, and it ends in the second half\n" }
    expect run_command("--games cut.log") == CommandResult {
      exit_code: 1,
      stdout: "cut.log game 1 is unfinished: it ends in the second half\n"
        + "cut.log games: 1, bad: 1\n",
    }
  })
}

test "a CR is an unknown event" with scenarios {
  scenarios.run(main, autostart: false, files: [("cr.log", "(kp|kt)\r\n")], () => {
    expect run_command("cr.log") == CommandResult {
      exit_code: 1,
      stdout: "cr.log is impossible at byte 7: an unknown event after the final whistle\n",
    }
  })
}

table audit_of(file: Given) -> Str {
  :good               => "good games: 1, bad: 0\n"
  :bad                => "bad game 1 is impossible at byte 5: a goal after the final whistle\nbad games: 1, bad: 1\n"
  :missing or :folder => ""
}

test "every file gets its own audit, whatever comes before it" (first: Given, rest: List<Given>)
    with scenarios {
  given = [first] + rest
  scenarios.run(main, autostart: false, files: given_files(), () => {
    expect run_command("--games " + given.map(file => file.name).join(" ")) == CommandResult {
      exit_code: if given.all(file => file is :good) { 0 } else { 1 },
      stdout: given.map(file => audit_of(file)).join(""),
      stderr: given.map(file => file.stderr).join(""),
    }
  })
}

test "--games is a file's name unless it comes first" with scenarios {
  scenarios.run(main, autostart: false, files: [("good", "(k|k)")], () => {
    expect run_command("good --games") == CommandResult {
      exit_code: 1,
      stdout: Given.good.stdout,
      stderr: "error: \"--games\": no such file or folder\n",
    }
  })
}

test "--limit applies to each file, and says where it stopped" with scenarios {
  scenarios.run(main, autostart: false, files: archives(), () => {
    stopped = "a.log game 2 is impossible at byte 16: a goal after the final whistle\n"
      + "a.log game 3 is impossible at byte 21: the end of a line in the first half\n"
      + "a.log stopped at game 3, bad: 2\n"
    expect run_command("--games --limit 2 a.log b.log")
      == CommandResult { exit_code: 1, stdout: stopped + "b.log games: 1, bad: 0\n" }
    expect run_command("--games --limit 2 a.log a.log")
      == CommandResult { exit_code: 1, stdout: stopped + stopped }
  })
}

test "a limit that isn't reached changes nothing" with scenarios {
  limit = each("4", "004", "1000000000")
  scenarios.run(main, autostart: false, files: archives(), () => {
    expect run_command("--games --limit {limit} a.log") == run_command("--games a.log")
    expect run_command("--games --limit 1 b.log")
      == CommandResult { stdout: "b.log games: 1, bad: 0\n" }
  })
}

test "a limit that's missing or wrong is refused, and nothing is audited" with scenarios {
  rest = each(
    "",
    " a.log",
    " 0 a.log",
    " -1 a.log",
    " +1 a.log",
    " 1.5 a.log",
    " 1,000 a.log",
    " 1000000001 a.log",
    " 18446744073709551617 a.log",
  )

  scenarios.run(main, autostart: false, files: archives(), () => {
    expect run_command("--games --limit{rest}") == CommandResult {
      exit_code: 2,
      stderr: "error: --limit needs a whole number from 1 to 1000000000\n",
    }
  })
}

test "a game's number is its line's, even after a blank line or two matches" with scenarios {
  log = "(kp|kt)\n\n(kp|kt)(kp|kt)\nG\n"
  scenarios.run(main, autostart: false, files: [("c.log", log)], () => {
    expect run_command("--games --limit 1 c.log") == CommandResult {
      exit_code: 1,
      stdout: "c.log game 4 is impossible at byte 24: a goal after the final whistle\n"
        + "c.log stopped at game 4, bad: 1\n",
    }
  })
}

test "--limit is a file's name unless it's directly after --games" with scenarios {
  scenarios.run(main, autostart: false, files: [("good", "(k|k)")], () => {
    stderr = "error: \"--limit\": no such file or folder\n"
    expect run_command("--games good --limit")
      == CommandResult { exit_code: 1, stdout: audit_of(:good), stderr }
    expect run_command("--limit good")
      == CommandResult { exit_code: 1, stdout: Given.good.stdout, stderr }
  })
}

test "--games needs a file, and a name that's taken for N isn't one" with scenarios {
  scenarios.run(main, autostart: false, files: [("2024", "(k|k)G")], () => {
    expect run_command(each("--games", "--games --limit 1", "--games --limit 2024"))
      == CommandResult { exit_code: 2, stderr: "error: --games needs a file to audit\n" }
  })
}

test "given any arguments, it only exits with 0 if it found some files good, and left none out"
    with scenarios {
  words: List<Str> = ["--games", "--limit", "2024", "good", "missing"]
  scenarios.run(main, autostart: false, files: [("good", "(k|k)"), ("2024", "(k|k)G")], () => {
    var lines: List<List<Str>> = [[]]
    for _ in 0..4 {
      lines = lines.flat_map(line => words.map(word => line + [word]))
      for line in lines {
        outcome = run_command(line.join(" "))
        if outcome.exit_code != 0 { continue }

        (files, answer) = match line {
          ["--games", "--limit", "2024", ..] => (line[3..], audit_of(:good))
          ["--games", ..] => (line[1..], audit_of(:good))
          else => (line[..], Given.good.stdout)
        }

        expect files.size > 0 and files.all(file => file == "good")
        expect outcome.stdout == answer.repeat(files.size)
      }
    }
  })
}

test "with no arguments, it checks its samples" with scenarios {
  scenarios.run(main, autostart: false, () => {
    stdout = samples.map(sample => "{sample} is {verdict_on(sample)}\n").join("")
    expect run_command("") == CommandResult { stdout }
  })
}
