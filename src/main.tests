// These tests run the real main on a simulated machine.
import crc
import tasks
import server/scenarios {
  CommandResult, check_all_or_nothing, check_concurrent, run_command, write_file,
}
import ./commands {
  graph_of, has_file, key_searches, long_word, mark, prints, readers, refusal, stop_an_edit,
  with_list, with_no_list,
}
import ./fixtures { first_format, first_journal, second_format, second_journal }
import ./pager

test "words are added, removed and tested" with scenarios {
  with_list("tap top", () => {
    expect run_command("answers add taps tap 'red herring'") == prints("added 2, removed 0\n")
    expect run_command("answers remove top tip") == prints("added 0, removed 1\n")
    expect run_command("answers has taps 'red herring'") == prints("yes taps\nyes red herring\n")
    expect run_command("answers has tap top tap").exit_code == 1
    expect run_command("answers has top tap ta TAP")
      == CommandResult { exit_code: 1, stdout: "no top\nyes tap\nno ta\nno TAP\n" }
  })
}

test "a file of answers is loaded, revised and searched, and a space at a word's end counts"
    with scenarios {
  with_list("", () => {
    write_file("words.txt", "{mark}tap\r\ntaps\r\n\r\ntop\r\ntop \r\ntops\r\npât\r\nat\r\ntap")
    expect run_command("answers add --from words.txt -- -ish") == prints("added 8, removed 0\n")
    expect run_command("answers stats")
      == prints("words 8\nstates 13\nfile bytes 20480\nfree bytes 0\n")
    expect run_command("answers remove 'top ' tip TAP") == prints("added 0, removed 1\n")
    expect run_command("answers fill ???") == prints("pât\ntap\ntop\n")
    expect run_command("answers rack t?ap") == prints("at\npât\ntap\ntaps\ntop\n")
    expect run_command("answers rack --all pt?s") == prints("taps\ntops\n")
    expect run_command("answers clashes") == CommandResult { exit_code: 1 }
  })
}

test "only create makes a list, and never over another" with scenarios {
  with_list("tap", () => {
    expect run_command("typo add tap")
      == refusal(3, "there's no list there, and only `create` makes one")
    expect run_command("answers create") == refusal(3, `"answers/graph": it already exists`)
    expect run_command("answers has tap") == prints("yes tap\n")
  })
}

test "a folder's name may end in /." with scenarios {
  with_list("", () => {
    write_file("r1.txt", "+tip\n-top\n")
    name = each("dots/.", "./dots/./.", "answers/../dots/.", "./.", "../.")
    expect run_command("{name} create") == CommandResult {}
    expect run_command("{name} add tap top") == prints("added 2, removed 0\n")
    expect run_command("{name.trim_suffix("/.")} has tap tip")
      == CommandResult { exit_code: 1, stdout: "yes tap\nno tip\n" }
    expect run_command("{name} apply r1.txt") == prints("added 1, removed 1\n")

    again = run_command("{name} create")
    expect again.exit_code == 3 and again.stdout == "" and again.stderr.contains("already exists")
    expect run_command("{name} list") == prints("tap\ntip\n")
    expect run_command("{name} check") == prints("ok\n")
    expect run_command("missing/. has tap")
      == refusal(3, "there's no list there, and only `create` makes one")
  })
}

test "a new list isn't made beside another's journal" with scenarios {
  with_list("", () => {
    write_file("other/journal", first_journal)
    expect run_command("other create") == refusal(3, `"other/journal": it already exists`)
    expect not has_file("other/graph")
  })
}

test "edits refuse --loose" with scenarios {
  with_list("tap", () => {
    before = graph_of("answers")
    edit_command =
      each("add --loose top", "remove --loose tap", "apply --loose -", "compact --loose")
    result = run_command("answers {edit_command}", input: "-tap\n")
    expect result.exit_code == 2 and result.stdout == "" and result.stderr.contains("--loose")
    expect graph_of("answers") == before
  })
}

test "whatever fails, an edit in place is all or nothing" with scenarios {
  with_list(
    "tap top",
    () => check_all_or_nothing("answers apply -", input: "+taps\n-top\n", reads: readers),
  )
}

test "whatever fails, several files are applied all or not at all" with scenarios {
  with_list("tap top", () => {
    write_file("first", "+taps\n-top\n")
    write_file("second", "+tip\n-taps\n")
    check_all_or_nothing("answers apply first second", reads: readers)
  })
}

test "whatever fails, an edit that grows the file is all or nothing" with scenarios {
  with_list("tap top", () => check_all_or_nothing("answers add {long_word()}", reads: readers))
}

test "whatever fails, an edit that shrinks the file is all or nothing" with scenarios {
  with_list("tap {long_word()}", () => {
    check_all_or_nothing("answers remove {long_word()}", reads: readers)
  })
}

test "whatever fails, a new list is whole or missing" with scenarios {
  with_no_list(() => check_all_or_nothing("answers create", reads: ["answers stats"]))
}

fn with_first_format(scene: fn()) {
  with_list("", () => {
    write_file("answers/graph", first_format)
    scene()
  })
}

test "any command upgrades a list of the first format" with scenarios {
  with_first_format(() => {
    expect run_command("answers {each("has tap", "add tap", "check")}").exit_code == 0
    expect graph_of("answers").starts_with("WRDGRPH2")
    expect run_command("answers add tip") == prints("added 1, removed 0\n")
    expect run_command("answers list") == prints("café\ntap\ntip\ntop\n")
    expect run_command("answers check") == prints("ok\n")
  })
}

test "a search by keys upgrades a list of the first format" with scenarios {
  with_first_format(() => {
    (command, expected) = each(
      ("has --loose CAFE", prints("yes CAFE\tcafé\n")),
      ("fill --loose *E", prints("café\n")),
      ("rack --loose --all FACE", prints("café\n")),
      ("clashes", CommandResult { exit_code: 1 }),
    )

    expect run_command("answers {command}") == expected
    expect graph_of("answers").starts_with("WRDGRPH2")
  })
}

test "a list of the first format with a page out of date isn't upgraded" with scenarios {
  with_list("", () => {
    // Page 2 has the lookup table's one page of buckets, and this is how it began.
    var stale = copy first_format
    edit page = stale[2 * pager.page_size..3 * pager.page_size]
    page.fill(0)
    page.store_le32(pager.usable_size, crc.crc32c(2, page[..pager.usable_size]))
    write_file("answers/graph", stale)
    expect run_command("answers {each("list", "compact")}").exit_code == 4
    expect graph_of("answers") == stale
  })
}

test "whatever fails, an upgrade keeps the words" with scenarios {
  with_first_format(() => check_all_or_nothing("answers add tip", reads: readers))
}

test "two commands at once upgrade a list once" with scenarios {
  with_first_format(() => check_concurrent("answers list", "answers add tip", reads: readers))
}

test "a list that an earlier build wrote is read as it is, and can be edited" with scenarios {
  with_list("", () => {
    write_file("answers/graph", second_format)
    expect run_command("answers list") == prints("café\ntap\ntip\ntop\n")
    expect run_command("answers check") == prints("ok\n")
    expect graph_of("answers") == second_format
    expect run_command("answers add taps") == prints("added 1, removed 0\n")
    expect run_command("answers check") == prints("ok\n")
  })
}

test "a commit that an earlier build didn't finish is undone" with scenarios {
  with_list("", () => {
    stop_an_edit(each(first_journal, second_journal))
    expect run_command("answers list") == prints("café\ntap\ntop\n")
    expect run_command("answers check") == prints("ok\n")
  })
}

test "a search by keys undoes an unfinished commit first" with scenarios {
  with_list("", () => {
    stop_an_edit()
    result = run_command("answers {each(key_searches)}")
    expect result.stderr == "" and not result.stdout.contains("tip")
    expect not has_file("answers/journal")
  })
}

test "a search by keys sees all of an edit or none of it" with scenarios {
  with_list("tap top", () => {
    check_concurrent("answers {each(key_searches)}", "answers add Tip tip TAP", reads: readers)
  })
}

table Concurrent | arguments: Str {
  add            | "answers add taps"
  remove         | "answers remove top taps"
  compact        | "answers compact"
  list           | "answers list"
}

test "two commands at once act as if one ran after the other" (
  first: Concurrent,
  second: Concurrent,
) with scenarios {
  with_list("tap top", () => check_concurrent(first.arguments, second.arguments, reads: readers))
}

test "no other command comes between two files of an apply" with scenarios {
  with_list("tap", () => {
    write_file("first", "+tip\n-tap\n")
    write_file("second", "+top\n-tip\n")
    other = each("list", "add tip", "apply second first")
    check_concurrent("answers apply first second", "answers {other}", reads: readers)
  })
}

test "five authors who edit at once lose nothing" with scenarios {
  with_list("tap", () => {
    results = simulate(only: [], () => tasks.map_index(5, i => run_command("answers add tap{i}")))
    for result in results {
      expect result.exit_code == 0 and result.stdout == "added 1, removed 0\n"

      // A simulation may pause the others for seconds, and a command says so once it has waited
      // ten.
      notices = ["answers", "answers/graph"].map(name => "waiting for the lock on {name}: ")
      expect result.stderr.lines().all(line => notices.any(notice => line.starts_with(notice)))
    }

    expect run_command("answers list") == prints("tap\ntap0\ntap1\ntap2\ntap3\ntap4\n")
    expect run_command("answers check") == prints("ok\n")
  })
}

test "a command sees every edit that was reported before it started" with scenarios {
  with_list("tap", () => {
    authors = simulate(only: [], () => tasks.map_index(4, i => {
      expect run_command("answers add tap{i}").stdout == "added 1, removed 0\n"
      (Clock.monotonic(), run_command("answers list").stdout.lines().map(word => "{word}"))
    }))

    // Each author starts to read as soon as their own edit is reported.
    for (started, words) in authors {
      for i, (reported, _) in authors {
        if reported <= started { expect words.has("tap{i}") }
      }
    }
  })
}
