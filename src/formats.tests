// These tests run the real main on files that earlier builds wrote.
import crc
import server/scenarios {
  CommandResult, check_all_or_nothing, check_concurrent, run_command, write_file,
}
import ./commands { graph_of, prints, readers, stop_an_edit, with_list }
import ./fixtures { first_format, first_journal, second_format, second_journal }
import ./pager

fn with_first_format(scene: fn()) {
  with_list("", () => {
    write_file("answers/graph", first_format)
    scene()
  })
}

test "any command upgrades a list of the first format" with scenarios {
  with_first_format(() => {
    expect run_command("answers {each("has tap", "add tap", "check")}").exit_code == 0
    expect graph_of("answers").starts_with("WRDGRPH2")
    expect run_command("answers add tip") == prints("added 1, removed 0\n")
    expect run_command("answers list") == prints("café\ntap\ntip\ntop\n")
    expect run_command("answers check") == prints("ok\n")
  })
}

test "a search by keys upgrades a list of the first format" with scenarios {
  with_first_format(() => {
    (command, expected) = each(
      ("has --loose CAFE", prints("yes CAFE\tcafé\n")),
      ("fill --loose *E", prints("café\n")),
      ("rack --loose --all FACE", prints("café\n")),
      ("clashes", CommandResult { exit_code: 1 }),
    )

    expect run_command("answers {command}") == expected
    expect graph_of("answers").starts_with("WRDGRPH2")
  })
}

test "a list of the first format with a page out of date isn't upgraded" with scenarios {
  with_list("", () => {
    // Page 2 has the lookup table's one page of buckets, and this is how it began.
    var stale = copy first_format
    edit page = stale[2 * pager.page_size..3 * pager.page_size]
    page.fill(0)
    page.store_le32(pager.usable_size, crc.crc32c(2, page[..pager.usable_size]))
    write_file("answers/graph", stale)
    expect run_command("answers {each("list", "compact")}").exit_code == 4
    expect graph_of("answers") == stale
  })
}

test "whatever fails, an upgrade keeps the words" with scenarios {
  with_first_format(() => check_all_or_nothing("answers add tip", reads: readers))
}

test "two commands at once upgrade a list once" with scenarios {
  with_first_format(() => check_concurrent("answers list", "answers add tip", reads: readers))
}

test "a list that an earlier build wrote is read as it is, and can be edited" with scenarios {
  with_list("", () => {
    write_file("answers/graph", second_format)
    expect run_command("answers list") == prints("café\ntap\ntip\ntop\n")
    expect run_command("answers check") == prints("ok\n")
    expect graph_of("answers") == second_format
    expect run_command("answers add taps") == prints("added 1, removed 0\n")
    expect run_command("answers check") == prints("ok\n")
  })
}

test "a commit that an earlier build didn't finish is undone" with scenarios {
  with_list("", () => {
    stop_an_edit(each(first_journal, second_journal))
    expect run_command("answers list") == prints("café\ntap\ntop\n")
    expect run_command("answers check") == prints("ok\n")
  })
}
