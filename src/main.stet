// The command that drives the engine. README.md describes it.
import cli
import io
import system
import ./audit
import ./compaction
import ./edits
import ./glob { Glob }
import ./graph
import ./input { BadInput, Files, Given }
import ./layout
import ./loose
import ./pager { Damaged, Pager, TooLarge, page_size }
import ./pattern { Pattern }
import ./rack { Rack }
import ./search { Everything, Filter }
import ./store
import ./turn { Refusal }

// Keeps a word list in the folder LIST, as a graph that shares beginnings and endings.
data Options { list: cli.File, command: Command }

type Command =
  | create  // make an empty list
  | add(Given)  // add words, in one commit
  | remove(Given)  // remove words, in one commit
  | apply(file: Files)  // make each file's +WORD and -WORD changes in turn, in one commit
  | has(Given, Matching)  // test words, and exit with 1 unless all are in the list
  | list  // print every word
  | fill(pattern: Text, Filling)  // print the words that fit PATTERN, in which ? is a blank
  | rack(tiles: Text, Spelling)  // print the words that some of TILES can spell, where ? is a blank
  | clashes  // print the words that differ only in case, accents, spaces or punctuation
  | stats  // print the numbers of words, states and bytes
  | check  // check the whole file, and that no two states are equivalent
  | compact  // give back the file's free space now

data Matching {
  loose: Bool,  // ignore case, accents, spaces and punctuation
}

data Filling {
  loose: Bool,  // ignore case, accents, spaces and punctuation, and allow *, [abc] and [^abc]
}

data Spelling {
  loose: Bool,  // ignore case, accents, spaces and punctuation
  all: Bool,    // only the words that use every tile
}

Options is cli.Cli { list as "LIST", command as "COMMAND" }

table Exit    | code: u8 {
  done        | 0
  not_found   | 1
  bad_input   | 2
  file_failed | 3
  damaged     | 4
}

fn test_words(list: Path, given: Given) -> Exit {
  asked = given.all_words()
  answers = store.read(list, (edit pager) => asked.map(word => graph.has(edit pager, word)))
  io.with_stdout(
    print => for i, word in asked {
      print(if answers[i] { "yes {word}\n" } else { "no {word}\n" })
    }
  )

  if answers.has(false) { :not_found } else { :done }
}

fn test_guesses(list: Path, given: Given) -> Exit {
  guesses = given.all_words()
  answers = store.read(list, (edit pager) => loose.matches(edit pager, guesses))
  io.with_stdout(print => for i, guess in guesses { print(answer_line(guess, answers[i])) })

  if answers.any(found => found.is_empty()) { :not_found } else { :done }
}

fn answer_line(guess: Str, found: [Text]) -> Text {
  if found.is_empty() { "no {guess}\n" } else { "yes {guess}\t{found.join("\t")}\n" }
}

// The words are printed once the list is unlocked, so they can be piped to an edit of that list.
fn print_words<F: Filter + Copy>(list: Path, filter: F) -> Exit {
  var lines = search.Lines {}
  store.read(list, (edit pager) => search.each_word(edit pager, filter, edit lines))
  io.with_stdout(print => print(lines.text))
  if lines.text.is_empty() { :not_found } else { :done }
}

fn fill_words(list: Path, text: Str, how: Filling) -> Exit {
  if not how.loose { return print_words(list, Pattern.new(text)) }
  places = glob.parse(text) catch problem { fail BadInput { message: problem.message } }
  print_words(list, loose.new(Glob.new(places)))
}

fn spell_words(list: Path, text: Str, how: Spelling) -> Exit {
  if not how.loose { return print_words(list, Rack.new(text, uses_all: how.all)) }
  tiles = loose.fold_tiles(text)
  if tiles.is_empty() {
    fail BadInput { message: "a loose rack needs a letter or a blank" }
  }

  print_words(list, loose.new(Rack.new(tiles, uses_all: how.all)))
}

fn print_clashes(list: Path) -> Exit {
  groups = loose.clashes(store.read(list, (edit pager) => search.find(edit pager, Everything {})))
  io.with_stdout(print => for group in groups { print("{group.join("\t")}\n") })
  if groups.is_empty() { :not_found } else { :done }
}

fn describe(edit pager: Pager) -> Text {
  word_count = layout.get(edit pager, :word_count)
  state_count = layout.get(edit pager, :state_count)
  free_bytes = layout.get(edit pager, :free_bytes)
  file_bytes = pager.page_count() * page_size
  "words {word_count}\nstates {state_count}\nfile bytes {file_bytes}\nfree bytes {free_bytes}\n"
}

fn run(list: Path, command: Command) -> Exit {
  match command {
    :create => store.create(list, graph.new())
    :add(given) => edits.apply_one(list, given.batch(is_wanted: true))
    :remove(given) => edits.apply_one(list, given.batch(is_wanted: false))
    :apply(files) => edits.apply_files(list, files)
    :has(given, how) if how.loose => return test_guesses(list, given)
    :has(given, _) => return test_words(list, given)
    :list => _ = print_words(list, Everything {})  // An empty list is no failure.
    :fill(text, how) => return fill_words(list, input.parse_argument(text), how)
    :rack(text, how) => return spell_words(list, input.parse_argument(text), how)
    :clashes => return print_clashes(list)
    :stats => io.write_stdout(store.read(list, (edit pager) => describe(edit pager)))
    :compact => store.update(list, (edit pager) => compaction.compact(edit pager))
    :check => {
      store.read(list, (edit pager) => audit.check(edit pager))
      io.write_stdout("ok\n")
    }
  }

  :done
}

fn report(exit: Exit, message: Str) -> u8 {
  io.report(exit.code, "wordgraph: {system.unquoted_line(message)}")
}

fn main() -> u8 {
  options = cli.read<Options>("wordgraph", reject_repeats: true) catch e { return cli.report(e) }
  exit = run(options.list.path(), options.command) catch e {
    return match e {
      BadInput(bad) => report(:bad_input, bad.message)
      io.Error(error) => report(:file_failed, "{error}")
      Refusal(refusal) => report(:file_failed, refusal.message)
      TooLarge(_) => report(:file_failed, "the graph would be larger than 16 GiB")
      Damaged(damage) => report(:damaged, "the list is damaged: {damage.problem}")
    }
  }

  exit.code
}
