// Searching by keys, so that case, spaces and punctuation make no difference.
import ./choices { Choices }
import ./graph
import ./keys { fold, key_of }
import ./letters { Word }
import ./pager { Pager }
import ./pattern { blank }
import ./search { Filter }

// Wants the words whose keys the inner filter wants, apart from those whose keys are empty.
pub type Loose<F: Filter> { pub readonly inner: F, letters: List<Char> = [], key_size: Size = 0 }
  claim @inner.spelled() == key_of(@letters) and @key_size == key_of(@letters).size

pub fn new<F: Filter>(take inner: F) -> Loose<F> {
  proved require inner.spelled().is_empty()

  Loose { inner }
}

pub Loose<F: Filter> is Filter {
  spec fn wants(self, letters: [Char]) -> Bool {
    not key_of(letters).is_empty() and @inner.wants(key_of(letters))
  }

  spec fn spelled(self) -> [Char] { @letters }

  fn push(edit self, letter: Char) -> Bool {
    if fold(letter) is some(folded) {
      if not @inner.push(folded) {
        spec longer = @letters + [letter]
        prove key_of(longer) == @inner.spelled() + [folded]
        prove every word: Word {
          if longer.is_prefix_of(word.letters) { not @wants(word.letters) }
        } by {
          keys.a_beginning_begins_the_key(longer, word.letters)
          prove not @inner.wants(Word { letters: key_of(word.letters) }.letters)
        }

        return false
      }

      @key_size += 1
    }

    @letters.push(letter)
    true
  }

  fn pop(edit self) {
    letter = @letters.pop() else panic("only a letter that was pushed is popped")
    if fold(letter) is not none {
      @inner.pop()
      @key_size -= 1
    }
  }

  fn is_satisfied(self) -> Bool { @key_size > 0 and @inner.is_satisfied() }
}

// Returns the words that each guess matches, in order of their code points.
pub fn matches(edit pager: Pager, guesses: [Text]) -> List<List<Text>> {
  wanted = guesses.map(guess => keys.key(guess))
  found = search.find(edit pager, new(Choices.new(wanted)))
  by_key = found.group_by(word => keys.key(word))

  var answers = List<List<Text>>()
  for at, guess in guesses {
    if wanted[at].is_empty() {
      answers.push(if graph.has(edit pager, guess) { [guess] } else { [] })
    } else {
      answers.push(by_key.get(wanted[at]) else [])
    }
  }

  answers
}

// Returns the words of each key that several share. Both the groups and their words keep the order
// that they were given in.
pub fn clashes(words: [Text]) -> List<List<Text>> {
  words.group_by(word => keys.key(word)).filter_map((key, group) => {
    if group.size > 1 and not key.is_empty() { group } else { none }
  })
}

// Treats a rack's tiles as for a key, but keeps its blanks.
pub fn fold_tiles(tiles: Str) -> Text {
  Text.from_chars(tiles.char_list()
    .filter_map(tile => if tile == blank { tile } else { fold(tile) }))
}

expect fold_tiles("Tén-[Li]*?ß") == "tenli?ß"
