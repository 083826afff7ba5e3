// These tests run the real main's searches and reports.
import server/scenarios { CommandResult, run_command }
import ./commands { prints, refusal, with_list }

test "words are listed, and blanks are filled in" with scenarios {
  with_list("top taps tap tip", () => {
    expect run_command("answers list") == prints("tap\ntaps\ntip\ntop\n")
    expect run_command("answers fill t?p") == prints("tap\ntip\ntop\n")
    expect run_command("answers fill ?o??") == CommandResult { exit_code: 1 }
  })
}

test "an empty list has no words to print" with scenarios {
  with_list("", () => {
    expect run_command("answers list") == prints("")
    expect run_command("answers fill ?") == CommandResult { exit_code: 1 }
  })
}

test "a rack spells words from some of its tiles" with scenarios {
  with_list("at pat pet tap tat taps", () => {
    expect run_command("answers rack pta") == prints("at\npat\ntap\n")
    expect run_command("answers rack t?a") == prints("at\npat\ntap\ntat\n")
    expect run_command("answers rack xy?") == CommandResult { exit_code: 1 }
  })
}

test "with --all, a word uses every tile, blanks included" with scenarios {
  with_list("at pat Pat pât pet tap taps", () => {
    expect run_command("answers rack --all pta") == prints("pat\ntap\n")
    expect run_command("answers rack t?p --all") == prints("pat\npet\npât\ntap\n")
    expect run_command("answers rack --all pta??") == CommandResult { exit_code: 1 }
  })
}

// Runs the scene on a list whose answers are written in many ways.
fn with_hunt(scene: fn()) {
  words = [
    "RED HERRING",
    "red-herring",
    "Red Herring?",
    "red herrings",
    "Café",
    "CAFE",
    "cafe\u{301}",
    "R2-D2",
    "?!",
    "...",
    "banana",
    "Santa Ana",
    "O’Brien",
    "listen",
    "Silent!",
    "IN-LETS",
    "list",
    "tinsel town",
    "Straße",
  ]

  with_list("", () => {
    expect run_command("answers add --from -", input: words.join("\n"))
      == prints("added 19, removed 0\n")
    scene()
  })
}

test "a loose guess is answered with each word that has its key" with scenarios {
  with_hunt(() => {
    guesses = `redherring CAFÈ "o'brien" r2d2 rd ?! !? STRASSE STRAßE`
    expect run_command("answers has --loose {guesses}") == CommandResult {
      exit_code: 1,
      stdout: """
        yes redherring\tRED HERRING\tRed Herring?\tred-herring
        yes CAFÈ\tCAFE\tCafé\tcafe\u{301}
        yes o'brien\tO’Brien
        yes r2d2\tR2-D2
        no rd
        yes ?!\t?!
        no !?
        no STRASSE
        yes STRAßE\tStraße

        """,
    }

    expect run_command("answers has --loose LIST -f -", input: " l.i.s.t?\r\n\nLIST")
      == prints("yes LIST\tlist\nyes  l.i.s.t?\tlist\nyes LIST\tlist\n")
    expect run_command("answers has --loose l?st")
      == CommandResult { exit_code: 1, stdout: "no l?st\n" }
    expect run_command("answers has --loose list ''") == refusal(2, "a word can't be empty")
    expect run_command("answers has redherring")
      == CommandResult { exit_code: 1, stdout: "no redherring\n" }
  })
}

test "a loose pattern is fitted to whole keys" with scenarios {
  with_hunt(() => {
    expect run_command("answers fill --loose *AN*A") == prints("Santa Ana\nbanana\n")
    expect run_command("answers fill --loose '[^l][ÉIN]? *[GT]'")
      == prints("RED HERRING\nRed Herring?\nSilent!\nred-herring\n")
    expect run_command("answers fill --loose red?erring")
      == prints("RED HERRING\nRed Herring?\nred-herring\n")
    expect run_command("answers fill --loose ??") == CommandResult { exit_code: 1 }

    // These are all but the two words whose keys are empty.
    expect run_command("answers fill --loose *").stdout.lines().size == 17
  })
}

test "a bad loose pattern is refused" with scenarios {
  with_list("tap", () => {
    (text, message) = each(
      ("[a-e]*", "a set can't have a character that a key drops, such as - or a space"),
      ("t[]p", "a set can't be empty"),
      ("t[ap", "a bracket has no partner"),
      ("...", "a loose pattern needs a letter, a blank, a star or a set"),
    )

    expect run_command("answers fill --loose {text}") == refusal(2, message)
  })
}

test "without --loose, stars and brackets are plain letters" with scenarios {
  with_list("a ab a* [a] a]", () => {
    expect run_command("answers fill a*") == prints("a*\n")
    expect run_command("answers fill [?]") == prints("[a]\n")
    expect run_command("answers rack --all ]a") == prints("a]\n")
  })
}

test "a loose rack spells keys" with scenarios {
  with_hunt(() => {
    expect run_command("answers rack --loose --all Ten-Li?") == prints("IN-LETS\nSilent!\nlisten\n")
    expect run_command("answers rack --loose 'TÉN [LIS]*'")
      == prints("IN-LETS\nSilent!\nlist\nlisten\n")

    // Three blanks would spell `?!` and `...`, but their keys are empty.
    expect run_command("answers rack --loose ???") == CommandResult { exit_code: 1 }
    expect run_command("answers rack --loose '* !'")
      == refusal(2, "a loose rack needs a letter or a blank")
  })
}

test "clashes are the words that share a key, unless it's empty" with scenarios {
  with_hunt(() => {
    expect run_command("answers clashes")
      == prints("CAFE\tCafé\tcafe\u{301}\nRED HERRING\tRed Herring?\tred-herring\n")
  })
}

test "lines of clashes are in order of their first words, and not of their keys" with scenarios {
  with_list("a á b B c (c) Ж ж", () => {
    expect run_command("answers clashes") == prints("(c)\tc\nB\tb\na\tá\n")
  })
}

test "a list with no clashes exits with 1" with scenarios {
  with_list(each("", "tap top ?! ..."), () => {
    expect run_command("answers clashes") == CommandResult { exit_code: 1 }
  })
}

test "stats gives the totals, and check passes" with scenarios {
  with_list("tap taps top tops", () => {
    expect run_command("answers stats")
      == prints("words 4\nstates 5\nfile bytes 20480\nfree bytes 0\n")
    expect run_command("answers check") == prints("ok\n")
  })
}
