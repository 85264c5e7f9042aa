import server/scenarios { CommandResult, run_command }

fn verdict_on(log: Str) -> Text { describe(football.rules().check(log)) }

test "a game may end after two halves, after extra time or in a shoot-out" {
  log = each("(kpGk|skpPxt)\n", "(k|kG)", "(k|k|k|kPG)", "(k|k|k|k|GGxG)\n(k|k)")
  expect verdict_on(log) == "possible, and it ends after the final whistle"
}

test "a log may stop in the middle of a game" {
  expect verdict_on("(kp|kp") == "possible, and it ends in the second half"
}

test "an impossible event is named, with its place" {
  expect verdict_on("(k|k)G") == "impossible at byte 5: a goal after the final whistle"
  expect verdict_on("(kGG") == "impossible at byte 3: a goal before a kick-off in the first half"
  expect verdict_on("(kp)") == "impossible at byte 3: the final whistle in the first half"
  expect verdict_on("(k?") == "impossible at byte 2: an unknown event in the first half"
}

test "it exits with 1 if any file is bad or can't be read" with scenarios {
  scenarios.run(main, autostart: false, files: [("good", "(k|k)"), ("bad", "(k|k)G")], () => {
    good = "good is possible, and it ends after the final whistle\n"
    bad = "bad is impossible at byte 5: a goal after the final whistle\n"
    expect run_command("good") == CommandResult { stdout: good }
    expect run_command("bad good") == CommandResult { exit_code: 1, stdout: bad + good }
    expect run_command("missing").exit_code == 1
  })
}

test "a file that can't be read doesn't hide a bad log after it" with scenarios {
  scenarios.run(main, autostart: false, files: [("bad", "(k|k)G")], () => {
    expect run_command("missing bad") == CommandResult {
      exit_code: 1,
      stdout: "bad is impossible at byte 5: a goal after the final whistle\n",
      stderr: "error: \"missing\": no such file or folder\n",
    }
  })
}

// Each kind of argument, and what the demo says about it.
table Given | stdout: Str | stderr: Str {
  good      | "good is possible, and it ends after the final whistle\n" | ""
  bad       | "bad is impossible at byte 5: a goal after the final whistle\n" | ""
  missing   | ""          | "error: \"missing\": no such file or folder\n"
  folder    | ""          | "error: \"folder\": it's a folder\n"
}

test "every file gets its own answer, whatever comes before it" (first: Given, rest: List<Given>)
    with scenarios {
  given = [first] + rest
  files: List<(Str, [u8])> = [("good", "(k|k)"), ("bad", "(k|k)G"), ("folder/game", "(k|k)")]
  scenarios.run(main, autostart: false, files: files, () => {
    expect run_command(given.map(file => file.name).join(" ")) == CommandResult {
      exit_code: if given.all(file => file is :good) { 0 } else { 1 },
      stdout: given.map(file => file.stdout).join(""),
      stderr: given.map(file => file.stderr).join(""),
    }
  })
}
