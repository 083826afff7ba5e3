// These tests run the real main on a simulated machine.
import crc
import tasks
import server/scenarios {
  CommandResult, check_all_or_nothing, check_concurrent, read_file_bytes, run_command, write_file,
}
import ./commands {
  damage_page, graph_of, has_file, key_searches, long_word, mark, prints, readers, refusal,
  stop_an_edit, with_list, with_no_list,
}
import ./fixtures { first_format, first_journal, second_format, second_journal, with_old_page }
import ./pager

test "words are added, removed and tested" with scenarios {
  with_list("tap top", () => {
    expect run_command("answers add taps tap 'red herring'") == prints("added 2, removed 0\n")
    expect run_command("answers remove top tip") == prints("added 0, removed 1\n")
    expect run_command("answers has taps 'red herring'") == prints("yes taps\nyes red herring\n")
    expect run_command("answers has tap top tap").exit_code == 1
    expect run_command("answers has top tap ta TAP")
      == CommandResult { exit_code: 1, stdout: "no top\nyes tap\nno ta\nno TAP\n" }
  })
}

test "a file of answers is loaded, revised and searched, and a space at a word's end counts"
    with scenarios {
  with_list("", () => {
    write_file("words.txt", "{mark}tap\r\ntaps\r\n\r\ntop\r\ntop \r\ntops\r\npât\r\nat\r\ntap")
    expect run_command("answers add --from words.txt -- -ish") == prints("added 8, removed 0\n")
    expect run_command("answers stats")
      == prints("words 8\nstates 13\nfile bytes 20480\nfree bytes 0\n")
    expect run_command("answers remove 'top ' tip TAP") == prints("added 0, removed 1\n")
    expect run_command("answers fill ???") == prints("pât\ntap\ntop\n")
    expect run_command("answers rack t?ap") == prints("at\npât\ntap\ntaps\ntop\n")
    expect run_command("answers rack --all pt?s") == prints("taps\ntops\n")
    expect run_command("answers clashes") == CommandResult { exit_code: 1 }
  })
}

test "only create makes a list, and never over another" with scenarios {
  with_list("tap", () => {
    expect run_command("typo add tap")
      == refusal(3, "there's no list there, and only `create` makes one")
    expect run_command("answers create") == refusal(3, `"answers/graph": it already exists`)
    expect run_command("answers has tap") == prints("yes tap\n")
  })
}

test "a folder's name may end in /." with scenarios {
  with_list("", () => {
    write_file("r1.txt", "+tip\n-top\n")
    name = each("dots/.", "./dots/./.", "answers/../dots/.", "./.", "../.")
    expect run_command("{name} create") == CommandResult {}
    expect run_command("{name} add tap top") == prints("added 2, removed 0\n")
    expect run_command("{name.trim_suffix("/.")} has tap tip")
      == CommandResult { exit_code: 1, stdout: "yes tap\nno tip\n" }
    expect run_command("{name} apply r1.txt") == prints("added 1, removed 1\n")

    again = run_command("{name} create")
    expect again.exit_code == 3 and again.stdout == "" and again.stderr.contains("already exists")
    expect run_command("{name} list") == prints("tap\ntip\n")
    expect run_command("{name} check") == prints("ok\n")
    expect run_command("missing/. has tap")
      == refusal(3, "there's no list there, and only `create` makes one")
  })
}

test "a new list isn't made beside another's journal" with scenarios {
  with_list("", () => {
    write_file("other/journal", first_journal)
    expect run_command("other create") == refusal(3, `"other/journal": it already exists`)
    expect not has_file("other/graph")
  })
}

test "a damaged journal, or another file's, is refused and left alone" with scenarios {
  with_list("", () => {
    expect run_command("answers add old older") == prints("added 2, removed 0\n")
    expect run_command("answers compact") == prints("")
    expect run_command("answers has old precious")
      == CommandResult { exit_code: 1, stdout: "yes old\nno precious\n" }

    before = graph_of("answers")
    (stray, problem) = each<(List<u8>, Text)>(
      (copy "not a journal\n".bytes, "fails its checksum"),
      (copy second_journal, "is from another graph file"),
    )

    write_file("answers/journal", stray)
    for command in ["has old", "add precious", "check"] {
      expect run_command("answers {command}")
        == refusal(4, "the list is damaged: its journal {problem}")
    }

    expect graph_of("answers") == before and read_file_bytes("answers/journal") == stray
  })
}

test "a damaged list is reported" with scenarios {
  with_list("tap", () => {
    damage_page(4)
    expect run_command("answers {each("has", "add", "remove")} tap")
      == refusal(4, "the list is damaged: page 4 fails its checksum")
  })
}

test "a page that's out of date is reported, and packing doesn't hide it" with scenarios {
  with_list("tap top", () => {
    before = graph_of("answers")
    _ = run_command("answers apply -", input: "+tip\n-tap\n")

    // These are the header, the sum page and the page of states.
    (stale, reported, recorder) = each((0, 1, 0), (1, 1, 0), (4, 4, 1))
    mixed = with_old_page(before, graph_of("answers"), stale)
    write_file("answers/graph", mixed)
    commands: List<Text> = ["list", "has tap", "fill t?p", "rack tap", "add a", "compact", "check"]
    for command in commands + key_searches {
      expect run_command("answers {command}") == refusal(
        4,
        "the list is damaged: page {reported} is from another commit than page {recorder}",
      )
    }

    expect graph_of("answers") == mixed
  })
}

test "edits refuse --loose" with scenarios {
  with_list("tap", () => {
    before = graph_of("answers")
    edit_command =
      each("add --loose top", "remove --loose tap", "apply --loose -", "compact --loose")
    result = run_command("answers {edit_command}", input: "-tap\n")
    expect result.exit_code == 2 and result.stdout == "" and result.stderr.contains("--loose")
    expect graph_of("answers") == before
  })
}

test "the file shrinks by itself once over a quarter of it is free" with scenarios {
  with_list("tap {long_word()}", () => {
    expect run_command("answers stats").stdout.contains("file bytes 32768\n")
    expect run_command("answers remove {long_word()}") == prints("added 0, removed 1\n")
    expect run_command("answers stats")
      == prints("words 1\nstates 4\nfile bytes 20480\nfree bytes 0\n")
    expect graph_of("answers").size == 20480
    expect run_command("answers list") == prints("tap\n")
  })
}

test "a loose search reads only the pages that it needs" with scenarios {
  with_list("Tap {long_word()}", () => {
    // This page has only states from the middle of the long word.
    damage_page(5)
    expect run_command("answers has --loose TAP") == prints("yes TAP\tTap\n")
    expect run_command("answers fill --loose {each("?a?", "t*", "[^z]*")}") == prints("Tap\n")
    expect run_command("answers rack --loose pat?") == prints("Tap\n")
    for command in ["has --loose tap {long_word()}", "fill --loose *p", "clashes"] {
      expect run_command("answers {command}")
        == refusal(4, "the list is damaged: page 5 fails its checksum")
    }
  })
}

test "compact gives back a smaller amount" with scenarios {
  with_list("tap", () => {
    _ = run_command("answers remove tap")
    expect run_command("answers stats")
      == prints("words 0\nstates 0\nfile bytes 20480\nfree bytes 60\n")
    expect run_command("answers compact") == prints("")
    expect run_command("answers stats")
      == prints("words 0\nstates 0\nfile bytes 16384\nfree bytes 0\n")
  })
}

test "apply adds and removes words together, or does nothing" with scenarios {
  with_list("tap top", () => {
    expect run_command("answers apply -", input: "+tip\n-top\n+oops\n-oops\n")
      == prints("added 1, removed 1\n")
    expect run_command("answers apply -", input: "-tap\ntop\n")
      == refusal(2, "line 2: a change starts with + or -")
    expect run_command("answers list") == prints("tap\ntip\n")
  })
}

test "apply goes through its files in order, and reports on each" with scenarios {
  with_list("", () => {
    write_file("round1.txt", "+tap\n+taps\n+top")
    write_file("round2.txt", "{mark}-taps\r\n+tops\r\n\r\n+tap\r\n")
    expect run_command("answers apply round1.txt round2.txt")
      == prints("round1.txt: added 3, removed 0\nround2.txt: added 1, removed 1\n")
    expect run_command("answers list") == prints("tap\ntop\ntops\n")

    write_file("late/swap.txt", "-top\n+tip\n")
    write_file("empty.txt", "")
    files = "late/swap.txt - empty.txt late/swap.txt"
    expect run_command("answers apply {files}", input: "+top\n-tip\n+tip\n") == prints("""
      late/swap.txt: added 1, removed 1
      -: added 1, removed 0
      empty.txt: added 0, removed 0
      late/swap.txt: added 0, removed 1

      """)

    write_file("try.txt", "+zap\n-tap\n")
    write_file("back.txt", "-zap\n+tap\n-never\n")
    expect run_command("answers apply try.txt back.txt")
      == prints("try.txt: added 1, removed 1\nback.txt: added 1, removed 1\n")

    write_file("one.txt", "+RED HERRING\n")
    expect run_command("answers apply one.txt") == prints("added 1, removed 0\n")

    write_file("typo.txt", "+tup\ntep\n")
    expect run_command("answers apply typo.txt empty.txt")
      == refusal(2, "typo.txt: line 2: a change starts with + or -")
    expect run_command("answers list") == prints("RED HERRING\ntap\ntip\ntops\n")
  })
}

test "a file's name is printed as it was given" with scenarios {
  with_list("", () => {
    write_file("día 1", "+tap")
    write_file("-last", "-top")
    expect run_command("answers apply -- './día 1' -last")
      == prints("./día 1: added 1, removed 0\n-last: added 0, removed 0\n")
  })
}

test "one bad file refuses them all, even those before it" with scenarios {
  with_list("tap", () => {
    before = graph_of("answers")
    write_file("good", "+tip\n-tap\n")
    write_file("typo", "+top\n\ntep\n")
    (files, message) = each(
      ("good typo", "typo: line 3: a change starts with + or -"),
      ("good - good", "-: line 1: a word can't be empty"),
      ("good gone", `"gone": no such file or folder`),
      ("good answers", `"answers": it's a folder`),
      ("- good -", "standard input (-) can be given only once"),
      ("typo", "line 3: a change starts with + or -"),
      ("", "too few arguments for FILE...: expected at least 1 (see --help)"),
    )

    expect run_command("answers apply {files}", input: "+\n") == refusal(2, message)
    expect graph_of("answers") == before
  })
}

test "damage that only a later file meets leaves the earlier ones unapplied" with scenarios {
  with_list("tap {long_word()}", () => {
    // The first file's edit doesn't need this page, as the last line shows.
    damage_page(6)
    before = graph_of("answers")
    write_file("first", "-tap")
    write_file("second", "-{long_word()}")
    expect run_command("answers apply first second")
      == refusal(4, "the list is damaged: page 6 fails its checksum")
    expect graph_of("answers") == before
    expect run_command("answers apply first") == prints("added 0, removed 1\n")
  })
}

// Few words, so that files often name the same ones.
type Word = tap | taps | top | tops
data Round { changes: List<(Word, Bool)>, has_mark: Bool, has_cr: Bool, has_last_ending: Bool }
type Rounds = List<Round> where 2 <= it.size <= 5

fn Round.text(self) -> Text {
  ending = if @has_cr { "\r\n" } else { "\n" }
  lines = @changes.map(((word, is_wanted)) => "{if is_wanted { "+" } else { "-" }}{word.name}")
  "{if @has_mark { mark } else { "" }}{lines.join(ending)}{if @has_last_ending { ending } else { "" }}"
}

test "several files do and print what each would alone, in turn" (rounds: Rounds) with scenarios {
  with_list("", () => {
    expect run_command("alone create") == CommandResult {}
    var names = "", report = ""
    for i, round in rounds {
      write_file("round{i}", round.text())
      names.add(" round{i}")
      report.add("round{i}: {run_command("alone apply round{i}").stdout}")
    }

    expect run_command("answers apply{names}") == prints(report)
    expect run_command("answers list") == run_command("alone list")
    expect run_command("answers check") == prints("ok\n")
  })
}

test "whatever fails, an edit in place is all or nothing" with scenarios {
  with_list(
    "tap top",
    () => check_all_or_nothing("answers apply -", input: "+taps\n-top\n", reads: readers),
  )
}

test "whatever fails, several files are applied all or not at all" with scenarios {
  with_list("tap top", () => {
    write_file("first", "+taps\n-top\n")
    write_file("second", "+tip\n-taps\n")
    check_all_or_nothing("answers apply first second", reads: readers)
  })
}

test "whatever fails, an edit that grows the file is all or nothing" with scenarios {
  with_list("tap top", () => check_all_or_nothing("answers add {long_word()}", reads: readers))
}

test "whatever fails, an edit that shrinks the file is all or nothing" with scenarios {
  with_list("tap {long_word()}", () => {
    check_all_or_nothing("answers remove {long_word()}", reads: readers)
  })
}

test "whatever fails, a new list is whole or missing" with scenarios {
  with_no_list(() => check_all_or_nothing("answers create", reads: ["answers stats"]))
}

fn with_first_format(scene: fn()) {
  with_list("", () => {
    write_file("answers/graph", first_format)
    scene()
  })
}

test "any command upgrades a list of the first format" with scenarios {
  with_first_format(() => {
    expect run_command("answers {each("has tap", "add tap", "check")}").exit_code == 0
    expect graph_of("answers").starts_with("WRDGRPH2")
    expect run_command("answers add tip") == prints("added 1, removed 0\n")
    expect run_command("answers list") == prints("café\ntap\ntip\ntop\n")
    expect run_command("answers check") == prints("ok\n")
  })
}

test "a search by keys upgrades a list of the first format" with scenarios {
  with_first_format(() => {
    (command, expected) = each(
      ("has --loose CAFE", prints("yes CAFE\tcafé\n")),
      ("fill --loose *E", prints("café\n")),
      ("rack --loose --all FACE", prints("café\n")),
      ("clashes", CommandResult { exit_code: 1 }),
    )

    expect run_command("answers {command}") == expected
    expect graph_of("answers").starts_with("WRDGRPH2")
  })
}

test "a list of the first format with a page out of date isn't upgraded" with scenarios {
  with_list("", () => {
    // Page 2 has the lookup table's one page of buckets, and this is how it began.
    var stale = copy first_format
    edit page = stale[2 * pager.page_size..3 * pager.page_size]
    page.fill(0)
    page.store_le32(pager.usable_size, crc.crc32c(2, page[..pager.usable_size]))
    write_file("answers/graph", stale)
    expect run_command("answers {each("list", "compact")}").exit_code == 4
    expect graph_of("answers") == stale
  })
}

test "whatever fails, an upgrade keeps the words" with scenarios {
  with_first_format(() => check_all_or_nothing("answers add tip", reads: readers))
}

test "two commands at once upgrade a list once" with scenarios {
  with_first_format(() => check_concurrent("answers list", "answers add tip", reads: readers))
}

test "a list that an earlier build wrote is read as it is, and can be edited" with scenarios {
  with_list("", () => {
    write_file("answers/graph", second_format)
    expect run_command("answers list") == prints("café\ntap\ntip\ntop\n")
    expect run_command("answers check") == prints("ok\n")
    expect graph_of("answers") == second_format
    expect run_command("answers add taps") == prints("added 1, removed 0\n")
    expect run_command("answers check") == prints("ok\n")
  })
}

test "a commit that an earlier build didn't finish is undone" with scenarios {
  with_list("", () => {
    stop_an_edit(each(first_journal, second_journal))
    expect run_command("answers list") == prints("café\ntap\ntop\n")
    expect run_command("answers check") == prints("ok\n")
  })
}

test "a search by keys undoes an unfinished commit first" with scenarios {
  with_list("", () => {
    stop_an_edit()
    result = run_command("answers {each(key_searches)}")
    expect result.stderr == "" and not result.stdout.contains("tip")
    expect not has_file("answers/journal")
  })
}

test "a search by keys sees all of an edit or none of it" with scenarios {
  with_list("tap top", () => {
    check_concurrent("answers {each(key_searches)}", "answers add Tip tip TAP", reads: readers)
  })
}

table Concurrent | arguments: Str {
  add            | "answers add taps"
  remove         | "answers remove top taps"
  compact        | "answers compact"
  list           | "answers list"
}

test "two commands at once act as if one ran after the other" (
  first: Concurrent,
  second: Concurrent,
) with scenarios {
  with_list("tap top", () => check_concurrent(first.arguments, second.arguments, reads: readers))
}

test "no other command comes between two files of an apply" with scenarios {
  with_list("tap", () => {
    write_file("first", "+tip\n-tap\n")
    write_file("second", "+top\n-tip\n")
    other = each("list", "add tip", "apply second first")
    check_concurrent("answers apply first second", "answers {other}", reads: readers)
  })
}

test "five authors who edit at once lose nothing" with scenarios {
  with_list("tap", () => {
    results = simulate(only: [], () => tasks.map_index(5, i => run_command("answers add tap{i}")))
    for result in results {
      expect result.exit_code == 0 and result.stdout == "added 1, removed 0\n"

      // A simulation may pause the others for seconds, and a command says so once it has waited
      // ten.
      notices = ["answers", "answers/graph"].map(name => "waiting for the lock on {name}: ")
      expect result.stderr.lines().all(line => notices.any(notice => line.starts_with(notice)))
    }

    expect run_command("answers list") == prints("tap\ntap0\ntap1\ntap2\ntap3\ntap4\n")
    expect run_command("answers check") == prints("ok\n")
  })
}

test "a command sees every edit that was reported before it started" with scenarios {
  with_list("tap", () => {
    authors = simulate(only: [], () => tasks.map_index(4, i => {
      expect run_command("answers add tap{i}").stdout == "added 1, removed 0\n"
      (Clock.monotonic(), run_command("answers list").stdout.lines().map(word => "{word}"))
    }))

    // Each author starts to read as soon as their own edit is reported.
    for (started, words) in authors {
      for i, (reported, _) in authors {
        if reported <= started { expect words.has("tap{i}") }
      }
    }
  })
}
