// These tests give the real main its words in odd ways, and in bad ones.
import server/scenarios { run_command, write_file }
import ./commands { graph_of, mark, prints, refusal, with_list }
import ./fixtures { graph_with }

test "a file of words may have empty lines, CR LF and no last newline" with scenarios {
  with_list("", () => {
    write_file("in", "one\r\n\r\ncafé\none")
    expect run_command("answers add two --from in") == prints("added 3, removed 0\n")
    expect run_command("answers has -f in") == prints("yes one\nyes café\nyes one\n")
  })
}

const marked = "a word can't start with a byte-order mark"

test "a byte-order mark may start a file, and doesn't become part of a word" with scenarios {
  with_list("", () => {
    expect run_command("answers add -f -", input: "{mark}tap\n") == prints("added 1, removed 0\n")

    // These come from joining such files, or from putting a sign before each of their lines.
    expect run_command("answers {each("add", "remove", "has")} -f -", input: "tap\n{mark}top\n")
      == refusal(2, "line 2: {marked}")
    expect run_command("answers apply -", input: "{each("+", "-")}{mark}tap\n")
      == refusal(2, "line 1: {marked}")
    expect run_command("answers add {mark}tap") == refusal(2, marked)
    expect run_command("answers list") == prints("tap\n")
  })
}

test "a word with a mark can still be found and removed, in a list that has one" with scenarios {
  with_list("", () => {
    write_file("answers/graph", graph_with(["tap", "{mark}tap"]).into_bytes())
    expect run_command("answers has {mark}tap") == prints("yes {mark}tap\n")
    expect run_command("answers remove {mark}tap") == prints("added 0, removed 1\n")
    expect run_command("answers list") == prints("tap\n")
  })
}

// Letters that a reader of lines, or of a command line, might take for something else.
table Odd  | text: Str {
  plain    | "a"
  mark     | "\u{feff}"
  swapped  | "\u{fffe}"
  space    | " "
  no_break | "\u{a0}"
  line_end | "\u{2028}"
  cr       | "\r"
  plus     | "+"
  minus    | "-"
  hash     | "#"
}

type OddWord = List<Odd> where 1 <= it.size <= 3

test "a word that was added is the same word when it's printed and read back" (letters: OddWord)
    with scenarios {
  with_list("", () => {
    word = letters.map(letter => letter.text).join("")
    if run_command("answers add -- '{word}'").exit_code == 2 {
      expect word.starts_with(mark) or word.contains("\r")
      return
    }

    listed = run_command("answers list").stdout
    expect listed == "{word}\n"
    expect run_command("answers has -f -", input: listed) == prints("yes {word}\n")
    expect run_command("answers apply -", input: "-{listed}") == prints("added 0, removed 1\n")
  })
}

test "an edit that has a bad word, or nothing to do, leaves the file alone" with scenarios {
  with_list("tap", () => {
    before = graph_of("answers")
    expect run_command("answers add -f -", input: "a\n\nb\t5\n")
      == refusal(2, "line 3: a word can't have a control character, such as a tab")
    expect run_command("answers remove tap ''") == refusal(2, "a word can't be empty")
    expect run_command("answers add") == refusal(2, "give a WORD or --from FILE")
    expect run_command("answers add -f gone") == refusal(2, `"gone": no such file or folder`)
    expect run_command("answers add tap") == prints("added 0, removed 0\n")
    expect graph_of("answers") == before
  })
}

test "a second --from is refused, and doesn't replace the first" with scenarios {
  with_list("tap", () => {
    write_file("first", "tip")
    write_file("second", "tap")
    command = each("add", "remove", "has")
    result = run_command("answers {command} -f first {each("-f", "--from")} second")
    expect result.exit_code == 2 and result.stdout == ""
    expect run_command("answers list") == prints("tap\n")
  })
}
