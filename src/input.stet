// Reads the words and changes that a command is given. All of them are read before the list is
// locked, so they can be piped from a search of that list, and a bad one leaves the list alone.
import cli
import io
import system
import ./graph { Batch, Change }
import ./words

pub data BadInput { message: Text }

pub data Given {
  words: List<Text>,
  from: cli.FileOrDash?,  // also take a word from each line of FILE
}

pub Given is cli.Cli { words as "WORD", from as "-f --from FILE" }

pub type Files = List<cli.FileOrDash> where it.size > 0

pub fn Given.all_words(self) -> List<Text> {
  var all = List<Text>()
  @each_word(allows_mark: true, word => all.push(word))
  all
}

pub fn Given.batch(self, is_wanted: Bool) -> Batch {
  var changes = List<Change>()
  @each_word(allows_mark: not is_wanted, word => changes.push(Change { word, is_wanted }))
  Batch.of(changes)
}

// An older list may have a word that starts with a byte-order mark. So an argument can name one,
// unless that's to add it. A file's line never can.
fn Given.each_word(self, allows_mark: Bool, f: fn(take Text)) {
  if @words.is_empty() and @from is none { fail BadInput { message: "give a WORD or --from FILE" } }
  for word in @words { f(parse_argument(word, allows_mark)) }
  if @from is some(file) { each_line(file, label: "", line => f(words.parse(line))) }
}

// Bytes that aren't UTF-8 arrive escaped as other letters, so this goes back to what was typed.
pub fn parse_argument(argument: Str, allows_mark: Bool = true) -> Text {
  words.parse(system.raw_name_bytes(argument), allows_mark) catch problem {
    fail BadInput { message: problem.message }
  }
}

// Returns a batch for each file of +WORD and -WORD lines.
pub fn read_batches(files: Files) -> List<Batch> {
  if files.count(file => file.file() is none) > 1 {
    fail BadInput { message: "standard input (-) can be given only once" }
  }

  files.map(file => {
    var changes = List<Change>()
    each_line(file, label(file, among: files), line => changes.push(words.parse_change(line)))
    Batch.of(changes)
  })
}

// This starts anything that's said about the file, which is named only if there are several.
pub fn label(file: cli.FileOrDash, among: Files) -> Text {
  if among.size > 1 { "{file.text()}: " } else { "" }
}

// Calls `f` on each line that isn't empty. The message about a bad one starts with `label`.
fn each_line(file: cli.FileOrDash, label: Str, f: fn([u8]) fails words.Problem) {
  var number = 0
  io.reader_or_stdin(file.path()).each_line(line => {
    number += 1
    if not line.is_empty() { f(line) }
  }) catch e {
    fail BadInput {
      message: match e {
        words.Problem(problem) => "{label}line {number}: {problem.message}"
        io.Error(error) => "{error}"
      },
    }
  }
}
