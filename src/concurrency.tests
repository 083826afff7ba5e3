// These tests run several of the real main's commands at once.
import tasks
import server/scenarios { check_concurrent, run_command, write_file }
import ./commands { key_searches, prints, readers, with_list }

table Concurrent | arguments: Str {
  add            | "answers add taps"
  remove         | "answers remove top taps"
  compact        | "answers compact"
  list           | "answers list"
}

test "two commands at once act as if one ran after the other" (
  first: Concurrent,
  second: Concurrent,
) with scenarios {
  with_list("tap top", () => check_concurrent(first.arguments, second.arguments, reads: readers))
}

test "a search by keys sees all of an edit or none of it" with scenarios {
  with_list("tap top", () => {
    check_concurrent("answers {each(key_searches)}", "answers add Tip tip TAP", reads: readers)
  })
}

test "no other command comes between two files of an apply" with scenarios {
  with_list("tap", () => {
    write_file("first", "+tip\n-tap\n")
    write_file("second", "+top\n-tip\n")
    other = each("list", "add tip", "apply second first")
    check_concurrent("answers apply first second", "answers {other}", reads: readers)
  })
}

test "five authors who edit at once lose nothing" with scenarios {
  with_list("tap", () => {
    results = simulate(only: [], () => tasks.map_index(5, i => run_command("answers add tap{i}")))
    for result in results {
      expect result.exit_code == 0 and result.stdout == "added 1, removed 0\n"

      // A simulation may pause the others for seconds, and a command says so once it has waited
      // ten.
      notices = ["answers", "answers/graph"].map(name => "waiting for the lock on {name}: ")
      expect result.stderr.lines().all(line => notices.any(notice => line.starts_with(notice)))
    }

    expect run_command("answers list") == prints("tap\ntap0\ntap1\ntap2\ntap3\ntap4\n")
    expect run_command("answers check") == prints("ok\n")
  })
}

test "a command sees every edit that was reported before it started" with scenarios {
  with_list("tap", () => {
    authors = simulate(only: [], () => tasks.map_index(4, i => {
      expect run_command("answers add tap{i}").stdout == "added 1, removed 0\n"
      (Clock.monotonic(), run_command("answers list").stdout.lines().map(word => "{word}"))
    }))

    // Each author starts to read as soon as their own edit is reported.
    for (started, words) in authors {
      for i, (reported, _) in authors {
        if reported <= started { expect words.has("tap{i}") }
      }
    }
  })
}
