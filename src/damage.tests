// These tests run the real main on lists whose files are damaged.
import server/scenarios { CommandResult, read_file_bytes, run_command, write_file }
import ./commands { damage_page, graph_of, key_searches, long_word, prints, refusal, with_list }
import ./fixtures { second_journal, with_old_page }

test "a damaged list is reported" with scenarios {
  with_list("tap", () => {
    damage_page(4)
    expect run_command("answers {each("has", "add", "remove")} tap")
      == refusal(4, "the list is damaged: page 4 fails its checksum")
  })
}

test "a page that's out of date is reported, and packing doesn't hide it" with scenarios {
  with_list("tap top", () => {
    before = graph_of("answers")
    _ = run_command("answers apply -", input: "+tip\n-tap\n")

    // These are the header, the sum page and the page of states.
    (stale, reported, recorder) = each((0, 1, 0), (1, 1, 0), (4, 4, 1))
    mixed = with_old_page(before, graph_of("answers"), stale)
    write_file("answers/graph", mixed)
    commands: List<Text> = ["list", "has tap", "fill t?p", "rack tap", "add a", "compact", "check"]
    for command in commands + key_searches {
      expect run_command("answers {command}") == refusal(
        4,
        "the list is damaged: page {reported} is from another commit than page {recorder}",
      )
    }

    expect graph_of("answers") == mixed
  })
}

test "a loose search reads only the pages that it needs" with scenarios {
  with_list("Tap {long_word()}", () => {
    // This page has only states from the middle of the long word.
    damage_page(5)
    expect run_command("answers has --loose TAP") == prints("yes TAP\tTap\n")
    expect run_command("answers fill --loose {each("?a?", "t*", "[^z]*")}") == prints("Tap\n")
    expect run_command("answers rack --loose pat?") == prints("Tap\n")
    for command in ["has --loose tap {long_word()}", "fill --loose *p", "clashes"] {
      expect run_command("answers {command}")
        == refusal(4, "the list is damaged: page 5 fails its checksum")
    }
  })
}

test "damage that only a later file meets leaves the earlier ones unapplied" with scenarios {
  with_list("tap {long_word()}", () => {
    // The first file's edit doesn't need this page, as the last line shows.
    damage_page(6)
    before = graph_of("answers")
    write_file("first", "-tap")
    write_file("second", "-{long_word()}")
    expect run_command("answers apply first second")
      == refusal(4, "the list is damaged: page 6 fails its checksum")
    expect graph_of("answers") == before
    expect run_command("answers apply first") == prints("added 0, removed 1\n")
  })
}

test "a damaged journal, or another file's, is refused and left alone" with scenarios {
  with_list("", () => {
    expect run_command("answers add old older") == prints("added 2, removed 0\n")
    expect run_command("answers compact") == prints("")
    expect run_command("answers has old precious")
      == CommandResult { exit_code: 1, stdout: "yes old\nno precious\n" }

    before = graph_of("answers")
    (stray, problem) = each<(List<u8>, Text)>(
      (copy "not a journal\n".bytes, "fails its checksum"),
      (copy second_journal, "is from another graph file"),
    )

    write_file("answers/journal", stray)
    for command in ["has old", "add precious", "check"] {
      expect run_command("answers {command}")
        == refusal(4, "the list is damaged: its journal {problem}")
    }

    expect graph_of("answers") == before and read_file_bytes("answers/journal") == stray
  })
}
