// The command line, which README.md describes. This chooses the command and its exit code.
import cli
import io
import system
import ./compaction
import ./edits
import ./graph
import ./input { BadInput, Files, Given, parse_argument }
import ./pager { Damaged, TooLarge }
import ./queries
import ./search { Everything }
import ./store
import ./turn { Refusal }

// Keeps a word list in the folder LIST, as a graph that shares beginnings and endings.
data Options { list: cli.File, command: Command }

type Command =
  | create  // make an empty list
  | add(Given)  // add words, in one commit
  | remove(Given)  // remove words, in one commit
  | apply(file: Files)  // make each file's +WORD and -WORD changes in turn, in one commit
  | has(Given, Matching)  // test words, and exit with 1 unless all are in the list
  | list  // print every word
  | fill(pattern: Text, Filling)  // print the words that fit PATTERN, in which ? is a blank
  | rack(tiles: Text, Spelling)  // print the words that some of TILES can spell, where ? is a blank
  | clashes  // print the words that differ only in case, accents, spaces or punctuation
  | stats  // print the numbers of words, states and bytes
  | check  // check the whole file, and that no two states are equivalent
  | compact  // give back the file's free space now

data Matching {
  loose: Bool,  // ignore case, accents, spaces and punctuation
}

data Filling {
  loose: Bool,  // ignore case, accents, spaces and punctuation, and allow *, [abc] and [^abc]
}

data Spelling {
  loose: Bool,  // ignore case, accents, spaces and punctuation
  all: Bool,    // only the words that use every tile
}

Options is cli.Cli { list as "LIST", command as "COMMAND" }

table Exit    | code: u8 {
  done        | 0
  not_found   | 1
  bad_input   | 2
  file_failed | 3
  damaged     | 4
}

fn run(list: Path, command: Command) -> Exit {
  match command {
    :create => store.create(list, graph.new())
    :add(given) => edits.apply_one(list, given.batch(is_wanted: true))
    :remove(given) => edits.apply_one(list, given.batch(is_wanted: false))
    :apply(files) => edits.apply_files(list, files)
    :has(given, how) => return found(queries.has(list, given.all_words(), is_loose: how.loose))
    :list => _ = queries.print_words(list, Everything {})  // An empty list is no failure.
    :fill(text, how) => return found(queries.fill(list, parse_argument(text), is_loose: how.loose))
    :rack(text, how) => {
      tiles = parse_argument(text)
      return found(queries.spell(list, tiles, is_loose: how.loose, uses_all: how.all))
    }
    :clashes => return found(queries.clashes(list))
    :stats => queries.stats(list)
    :check => queries.check(list)
    :compact => store.update(list, (edit pager) => compaction.compact(edit pager))
  }

  :done
}

fn found(is_found: Bool) -> Exit {
  if is_found { :done } else { :not_found }
}

fn report(exit: Exit, message: Str) -> u8 {
  io.report(exit.code, "wordgraph: {system.unquoted_line(message)}")
}

fn main() -> u8 {
  options = cli.read<Options>("wordgraph", reject_repeats: true) catch e { return cli.report(e) }
  exit = run(options.list.path(), options.command) catch e {
    return match e {
      BadInput(bad) => report(:bad_input, bad.message)
      io.Error(error) => report(:file_failed, "{error}")
      Refusal(refusal) => report(:file_failed, refusal.message)
      TooLarge(_) => report(:file_failed, "the graph would be larger than 16 GiB")
      Damaged(damage) => report(:damaged, "the list is damaged: {damage.problem}")
    }
  }

  exit.code
}
