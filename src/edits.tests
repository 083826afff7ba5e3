// These tests run the real main's `apply`, and watch edits give back space.
import server/scenarios { CommandResult, run_command, write_file }
import ./commands { graph_of, long_word, mark, prints, refusal, with_list }

test "apply adds and removes words together, or does nothing" with scenarios {
  with_list("tap top", () => {
    expect run_command("answers apply -", input: "+tip\n-top\n+oops\n-oops\n")
      == prints("added 1, removed 1\n")
    expect run_command("answers apply -", input: "-tap\ntop\n")
      == refusal(2, "line 2: a change starts with + or -")
    expect run_command("answers list") == prints("tap\ntip\n")
  })
}

test "apply goes through its files in order, and reports on each" with scenarios {
  with_list("", () => {
    write_file("round1.txt", "+tap\n+taps\n+top")
    write_file("round2.txt", "{mark}-taps\r\n+tops\r\n\r\n+tap\r\n")
    expect run_command("answers apply round1.txt round2.txt")
      == prints("round1.txt: added 3, removed 0\nround2.txt: added 1, removed 1\n")
    expect run_command("answers list") == prints("tap\ntop\ntops\n")

    write_file("late/swap.txt", "-top\n+tip\n")
    write_file("empty.txt", "")
    files = "late/swap.txt - empty.txt late/swap.txt"
    expect run_command("answers apply {files}", input: "+top\n-tip\n+tip\n") == prints("""
      late/swap.txt: added 1, removed 1
      -: added 1, removed 0
      empty.txt: added 0, removed 0
      late/swap.txt: added 0, removed 1

      """)

    write_file("try.txt", "+zap\n-tap\n")
    write_file("back.txt", "-zap\n+tap\n-never\n")
    expect run_command("answers apply try.txt back.txt")
      == prints("try.txt: added 1, removed 1\nback.txt: added 1, removed 1\n")

    write_file("one.txt", "+RED HERRING\n")
    expect run_command("answers apply one.txt") == prints("added 1, removed 0\n")

    write_file("typo.txt", "+tup\ntep\n")
    expect run_command("answers apply typo.txt empty.txt")
      == refusal(2, "typo.txt: line 2: a change starts with + or -")
    expect run_command("answers list") == prints("RED HERRING\ntap\ntip\ntops\n")
  })
}

test "a file's name is printed as it was given" with scenarios {
  with_list("", () => {
    write_file("día 1", "+tap")
    write_file("-last", "-top")
    expect run_command("answers apply -- './día 1' -last")
      == prints("./día 1: added 1, removed 0\n-last: added 0, removed 0\n")
  })
}

test "one bad file refuses them all, even those before it" with scenarios {
  with_list("tap", () => {
    before = graph_of("answers")
    write_file("good", "+tip\n-tap\n")
    write_file("typo", "+top\n\ntep\n")
    (files, message) = each(
      ("good typo", "typo: line 3: a change starts with + or -"),
      ("good - good", "-: line 1: a word can't be empty"),
      ("good gone", `"gone": no such file or folder`),
      ("good answers", `"answers": it's a folder`),
      ("- good -", "standard input (-) can be given only once"),
      ("typo", "line 3: a change starts with + or -"),
      ("", "too few arguments for FILE...: expected at least 1 (see --help)"),
    )

    expect run_command("answers apply {files}", input: "+\n") == refusal(2, message)
    expect graph_of("answers") == before
  })
}

// Few words, so that files often name the same ones.
type Word = tap | taps | top | tops
data Round { changes: List<(Word, Bool)>, has_mark: Bool, has_cr: Bool, has_last_ending: Bool }
type Rounds = List<Round> where 2 <= it.size <= 5

fn Round.text(self) -> Text {
  ending = if @has_cr { "\r\n" } else { "\n" }
  lines = @changes.map(((word, is_wanted)) => "{if is_wanted { "+" } else { "-" }}{word.name}")
  "{if @has_mark { mark } else { "" }}{lines.join(ending)}{if @has_last_ending { ending } else { "" }}"
}

test "several files do and print what each would alone, in turn" (rounds: Rounds) with scenarios {
  with_list("", () => {
    expect run_command("alone create") == CommandResult {}
    var names = "", report = ""
    for i, round in rounds {
      write_file("round{i}", round.text())
      names.add(" round{i}")
      report.add("round{i}: {run_command("alone apply round{i}").stdout}")
    }

    expect run_command("answers apply{names}") == prints(report)
    expect run_command("answers list") == run_command("alone list")
    expect run_command("answers check") == prints("ok\n")
  })
}

test "the file shrinks by itself once over a quarter of it is free" with scenarios {
  with_list("tap {long_word()}", () => {
    expect run_command("answers stats").stdout.contains("file bytes 32768\n")
    expect run_command("answers remove {long_word()}") == prints("added 0, removed 1\n")
    expect run_command("answers stats")
      == prints("words 1\nstates 4\nfile bytes 20480\nfree bytes 0\n")
    expect graph_of("answers").size == 20480
    expect run_command("answers list") == prints("tap\n")
  })
}

test "compact gives back a smaller amount" with scenarios {
  with_list("tap", () => {
    _ = run_command("answers remove tap")
    expect run_command("answers stats")
      == prints("words 0\nstates 0\nfile bytes 20480\nfree bytes 60\n")
    expect run_command("answers compact") == prints("")
    expect run_command("answers stats")
      == prints("words 0\nstates 0\nfile bytes 16384\nfree bytes 0\n")
  })
}
