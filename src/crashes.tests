// These tests kill the real main, cut its power and fail its disk.
import server/scenarios { check_all_or_nothing, run_command, write_file }
import ./commands {
  has_file, key_searches, long_word, readers, stop_an_edit, with_list, with_no_list,
}

test "whatever fails, an edit in place is all or nothing" with scenarios {
  with_list(
    "tap top",
    () => check_all_or_nothing("answers apply -", input: "+taps\n-top\n", reads: readers),
  )
}

test "whatever fails, several files are applied all or not at all" with scenarios {
  with_list("tap top", () => {
    write_file("first", "+taps\n-top\n")
    write_file("second", "+tip\n-taps\n")
    check_all_or_nothing("answers apply first second", reads: readers)
  })
}

test "whatever fails, an edit that grows the file is all or nothing" with scenarios {
  with_list("tap top", () => check_all_or_nothing("answers add {long_word()}", reads: readers))
}

test "whatever fails, an edit that shrinks the file is all or nothing" with scenarios {
  with_list("tap {long_word()}", () => {
    check_all_or_nothing("answers remove {long_word()}", reads: readers)
  })
}

test "whatever fails, a new list is whole or missing" with scenarios {
  with_no_list(() => check_all_or_nothing("answers create", reads: ["answers stats"]))
}

test "a search by keys undoes an unfinished commit first" with scenarios {
  with_list("", () => {
    stop_an_edit()
    result = run_command("answers {each(key_searches)}")
    expect result.stderr == "" and not result.stdout.contains("tip")
    expect not has_file("answers/journal")
  })
}
