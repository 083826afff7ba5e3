// The commands that only read a list. Each prints its answers once the list is unlocked, so that
// they can be piped to an edit of that list. A search returns whether it found anything.
import io
import ./audit
import ./glob { Glob }
import ./graph
import ./input { BadInput }
import ./layout
import ./loose
import ./pager { Pager, page_size }
import ./pattern { Pattern }
import ./rack { Rack }
import ./search { Everything, Filter }
import ./store

// Returns whether every word was found.
pub fn has(list: Path, asked: [Text], is_loose: Bool) -> Bool {
  if is_loose {
    matches = store.read(list, (edit pager) => loose.matches(edit pager, asked))
    print_answers(asked, i => if matches[i].is_empty() {
      none
    } else {
      "\t{matches[i].join("\t")}"
    })
  } else {
    is_there = store.read(list, (edit pager) => asked.map(word => graph.has(edit pager, word)))
    print_answers(asked, i => if is_there[i] { "" } else { none })
  }
}

// `rest_of_yes` returns what follows the word at this position on its line, or none for a no.
fn print_answers(asked: [Text], rest_of_yes: fn(Size) -> Text?) -> Bool {
  var has_all = true
  io.with_stdout(
    print => for i, word in asked {
      if rest_of_yes(i) is some(rest) {
        print("yes {word}{rest}\n")
      } else {
        print("no {word}\n")
        has_all = false
      }
    }
  )

  has_all
}

pub fn print_words<F: Filter + Copy>(list: Path, filter: F) -> Bool {
  var lines = search.Lines {}
  store.read(list, (edit pager) => search.each_word(edit pager, filter, edit lines))
  io.with_stdout(print => print(lines.text))
  not lines.text.is_empty()
}

pub fn fill(list: Path, text: Str, is_loose: Bool) -> Bool {
  if not is_loose { return print_words(list, Pattern.new(text)) }
  places = glob.parse(text) catch problem { fail BadInput { message: problem.message } }
  print_words(list, loose.new(Glob.new(places)))
}

pub fn spell(list: Path, text: Str, is_loose: Bool, uses_all: Bool) -> Bool {
  if not is_loose { return print_words(list, Rack.new(text, uses_all)) }
  tiles = loose.fold_tiles(text)
  if tiles.is_empty() {
    fail BadInput { message: "a loose rack needs a letter or a blank" }
  }

  print_words(list, loose.new(Rack.new(tiles, uses_all)))
}

pub fn clashes(list: Path) -> Bool {
  groups = loose.clashes(store.read(list, (edit pager) => search.find(edit pager, Everything {})))
  io.with_stdout(print => for group in groups { print("{group.join("\t")}\n") })
  not groups.is_empty()
}

pub fn stats(list: Path) {
  io.write_stdout(store.read(list, (edit pager) => describe(edit pager)))
}

fn describe(edit pager: Pager) -> Text {
  word_count = layout.get(edit pager, :word_count)
  state_count = layout.get(edit pager, :state_count)
  free_bytes = layout.get(edit pager, :free_bytes)
  file_bytes = pager.page_count() * page_size
  "words {word_count}\nstates {state_count}\nfile bytes {file_bytes}\nfree bytes {free_bytes}\n"
}

pub fn check(list: Path) {
  store.read(list, (edit pager) => audit.check(edit pager))
  io.write_stdout("ok\n")
}
