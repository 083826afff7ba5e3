// These tests run the real main's everyday commands, and name its lists in various ways.
import server/scenarios { CommandResult, run_command, write_file }
import ./commands { graph_of, has_file, mark, prints, refusal, with_list }
import ./fixtures { first_journal }

test "words are added, removed and tested" with scenarios {
  with_list("tap top", () => {
    expect run_command("answers add taps tap 'red herring'") == prints("added 2, removed 0\n")
    expect run_command("answers remove top tip") == prints("added 0, removed 1\n")
    expect run_command("answers has taps 'red herring'") == prints("yes taps\nyes red herring\n")
    expect run_command("answers has tap top tap").exit_code == 1
    expect run_command("answers has top tap ta TAP")
      == CommandResult { exit_code: 1, stdout: "no top\nyes tap\nno ta\nno TAP\n" }
  })
}

test "a file of answers is loaded, revised and searched, and a space at a word's end counts"
    with scenarios {
  with_list("", () => {
    write_file("words.txt", "{mark}tap\r\ntaps\r\n\r\ntop\r\ntop \r\ntops\r\npât\r\nat\r\ntap")
    expect run_command("answers add --from words.txt -- -ish") == prints("added 8, removed 0\n")
    expect run_command("answers stats")
      == prints("words 8\nstates 13\nfile bytes 20480\nfree bytes 0\n")
    expect run_command("answers remove 'top ' tip TAP") == prints("added 0, removed 1\n")
    expect run_command("answers fill ???") == prints("pât\ntap\ntop\n")
    expect run_command("answers rack t?ap") == prints("at\npât\ntap\ntaps\ntop\n")
    expect run_command("answers rack --all pt?s") == prints("taps\ntops\n")
    expect run_command("answers clashes") == CommandResult { exit_code: 1 }
  })
}

test "only create makes a list, and never over another" with scenarios {
  with_list("tap", () => {
    expect run_command("typo add tap")
      == refusal(3, "there's no list there, and only `create` makes one")
    expect run_command("answers create") == refusal(3, `"answers/graph": it already exists`)
    expect run_command("answers has tap") == prints("yes tap\n")
  })
}

test "a folder's name may end in /." with scenarios {
  with_list("", () => {
    write_file("r1.txt", "+tip\n-top\n")
    name = each("dots/.", "./dots/./.", "answers/../dots/.", "./.", "../.")
    expect run_command("{name} create") == CommandResult {}
    expect run_command("{name} add tap top") == prints("added 2, removed 0\n")
    expect run_command("{name.trim_suffix("/.")} has tap tip")
      == CommandResult { exit_code: 1, stdout: "yes tap\nno tip\n" }
    expect run_command("{name} apply r1.txt") == prints("added 1, removed 1\n")

    again = run_command("{name} create")
    expect again.exit_code == 3 and again.stdout == "" and again.stderr.contains("already exists")
    expect run_command("{name} list") == prints("tap\ntip\n")
    expect run_command("{name} check") == prints("ok\n")
    expect run_command("missing/. has tap")
      == refusal(3, "there's no list there, and only `create` makes one")
  })
}

test "a new list isn't made beside another's journal" with scenarios {
  with_list("", () => {
    write_file("other/journal", first_journal)
    expect run_command("other create") == refusal(3, `"other/journal": it already exists`)
    expect not has_file("other/graph")
  })
}

test "edits refuse --loose" with scenarios {
  with_list("tap", () => {
    before = graph_of("answers")
    edit_command =
      each("add --loose top", "remove --loose tap", "apply --loose -", "compact --loose")
    result = run_command("answers {edit_command}", input: "-tap\n")
    expect result.exit_code == 2 and result.stdout == "" and result.stderr.contains("--loose")
    expect graph_of("answers") == before
  })
}
