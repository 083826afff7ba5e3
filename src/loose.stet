// Searching by keys, so that case, spaces and punctuation make no difference.
import ./choices { Choices }
import ./graph
import ./keys { fold, key_of }
import ./letters { Word }
import ./pager { Pager }
import ./pattern { blank }
import ./search { Filter }
import ./stored { only_reads }

// Wants the words whose keys the inner filter wants, apart from those whose keys are empty.
pub type Loose<F: Filter> { pub readonly inner: F, letters: List<Char> = [], key_size: Size = 0 }
  claim @inner.spelled() == key_of(@letters) and @key_size == key_of(@letters).size

pub fn new<F: Filter>(take inner: F) -> Loose<F> {
  proved require inner.spelled().is_empty()

  Loose { inner }
}

pub Loose<F: Filter> is Filter {
  spec fn wants(self, letters: [Char]) -> Bool {
    not key_of(letters).is_empty() and @inner.wants(key_of(letters))
  }

  spec fn spelled(self) -> [Char] { @letters }

  fn push(edit self, letter: Char) -> Bool {
    if fold(letter) is some(folded) {
      if not @inner.push(folded) {
        spec longer = @letters + [letter]
        prove key_of(longer) == @inner.spelled() + [folded]
        prove every word: Word {
          if longer.is_prefix_of(word.letters) { not @wants(word.letters) }
        } by {
          keys.a_beginning_begins_the_key(longer, word.letters)
        }

        return false
      }

      @key_size += 1
    }

    @letters.push(letter)
    true
  }

  fn pop(edit self) {
    letter = @letters.pop() else panic("only a letter that was pushed is popped")
    if fold(letter) is not none {
      @inner.pop()
      @key_size -= 1
    }
  }

  fn is_satisfied(self) -> Bool { @key_size > 0 and @inner.is_satisfied() }
}

pub spec fn share_a_key(a: Str, b: Str) -> Bool {
  key_of(a.char_list()) == key_of(b.char_list()) and not key_of(a.char_list()).is_empty()
}

// These are the list's words that have the guess's key or are the guess itself, once each.
spec fn is_answer(pager: Pager, guess: Str, found: [Text]) -> Bool {
  every word: Text {
    found.count_of(word)
      == Int(graph.has_word(pager, word.bytes) and (word == guess or share_a_key(word, guess)))
  }
}

// Returns the words that each guess matches, in order of their code points.
pub fn matches(edit pager: Pager, guesses: [Text]) -> List<List<Text>> {
  spec was = old pager
  claim if succeeds and graph.goes_on(was, pager) {
    result.size == guesses.size and every at, guess in guesses { is_answer(was, guess, result[at]) }
  }

  proof letters.texts_differ_in_letters()
  wanted = guesses.map(guess => keys.key(guess))
  prove every at, guess in guesses { keys.has_key(guess, wanted[at]) }
  found = find_keys(edit pager, wanted)
  by_key = keys.group(found)
  spec searched = pager

  var answers = List<List<Text>>()
  for at, guess in guesses {
    invariant only_reads(was, pager) and pager.follows(searched) and answers.size == at
    invariant if graph.goes_on(was, pager) {
      every done in 0..at { is_answer(was, guesses[done], answers[done]) }
    }

    if wanted[at].is_empty() {
      answers.push(if graph.has(edit pager, guess) { [guess] } else { [] })
    } else {
      prove keys.has_key(guess, wanted[at]) and not key_of(guess.char_list()).is_empty()
      answers.push(by_key.get(wanted[at]) else [])
      prove every word: Text {
        answers[at].count_of(word)
          == if keys.has_key(word, wanted[at]) { found.count_of(word) } else { 0 }
      }

      prove if graph.goes_on(was, pager) { is_answer(was, guess, answers[at]) }
    }
  }

  answers
}

// Returns the words that have any of these keys, other than the empty one.
fn find_keys(edit pager: Pager, wanted: [Text]) -> List<Text> {
  spec was = old pager
  claim only_reads(was, pager)
  claim if succeeds and graph.goes_on(was, pager) {
    every key in wanted {
      every word: Text {
        if not key.is_empty() and keys.has_key(word, key) {
          result.count_of(word) == Int(graph.has_word(was, word.bytes))
        }
      }
    }
  }

  filter = new(Choices.new(wanted))
  prove every key in wanted {
    every word: Text {
      if not key.is_empty() and keys.has_key(word, key) {
        not word.is_empty() and filter.wants(word.char_list())
      }
    }
  }

  search.find(edit pager, filter)
}

// Returns the words of each key that several share. Both the groups and their words keep the order
// that they were given in.
pub fn clashes(words: [Text]) -> List<List<Text>> {
  claim every a in words {
    every b in words {
      a == b or share_a_key(a, b) == any group in result { group.has(a) and group.has(b) }
    }
  }

  // No line is a single word, or has one that wasn't given, and no word is on two lines.
  claim every group in result {
    group.size > 1 and every word in group { group.count_of(word) == words.count_of(word) }
  }

  claim are_apart(result)

  proof letters.texts_differ_in_letters()
  by_key = keys.group(words)
  var shared = List<List<Text>>()
  for key, group in by_key {
    invariant every line in shared {
      any name, members in by_key {
        not _rest.has(name) and members == line and line.size > 1 and not name.is_empty()
      }
    }

    invariant every name, members in by_key {
      _rest.has(name) or members.size < 2 or name.is_empty() or shared.has(members)
    }

    invariant are_apart(shared)

    prove every line in shared {
      every word in line { line.count_of(word) > 0 and not keys.has_key(word, key) }
    }

    prove every word in group { group.count_of(word) > 0 and keys.has_key(word, key) }
    if group.size > 1 and not key.is_empty() { shared.push(group) }
  }

  prove every name, members in by_key {
    every word in members { members.count_of(word) > 0 and keys.has_key(word, name) }
  }

  shared
}

spec fn are_apart(groups: [List<Text>]) -> Bool {
  every j in 0..groups.size {
    every i in 0..j {
      every word in groups[i] { not groups[j].has(word) }
    }
  }
}

// Treats a rack's tiles as for a key, but keeps its blanks.
pub fn fold_tiles(tiles: Str) -> Text {
  Text.from_chars(tiles.char_list()
    .filter_map(tile => if tile == blank { tile } else { fold(tile) }))
}

expect fold_tiles("Tén-[Li]*?ß") == "tenli?ß"
