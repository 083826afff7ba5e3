// Lists the words that a filter lets through, in order of their code points.
part proofs/search

import ./automaton { accepts, is_live, leads_to_live_states, state_accepts }
import ./graph
import ./layout
import ./letters { Word, bytes_of, spelling }
import ./pager { Damaged, Pager }
import ./state { State, StateId, Step }
import ./stored { only_reads }

// Follows a word as it's spelled a letter at a time, so that whole branches can be skipped.
pub trait Filter {
  // Says whether the word with these letters fits.
  spec wants(self, letters: [Char]) -> Bool

  // The word so far.
  spec spelled(self) -> [Char]

  // Adds the letter to the word so far, or returns false if no wanted word goes on that way.
  push(edit self, letter: Char) -> Bool
    claim @spelled() == if result { (old self).spelled() + [letter] } else { (old self).spelled() }
    claim every word: Word { @wants(word.letters) == (old self).wants(word.letters) }
    claim result or every word: Word {
      if (@spelled() + [letter]).is_prefix_of(word.letters) { not @wants(word.letters) }
    }

  // Takes back the last letter that was added.
  pop(edit self)
    claim if not (old self).spelled().is_empty() {
      @spelled() == (old self).spelled()[..(old self).spelled().size - 1]
    }
    claim every word: Word { @wants(word.letters) == (old self).wants(word.letters) }

  is_satisfied(self) -> Bool
    claim result == @wants(@spelled())
}

pub data Everything { letters: ProofOnly<List<Char>> = proof_only([]) }

pub Everything is Filter {
  spec fn wants(self, _letters: [Char]) -> Bool { true }
  spec fn spelled(self) -> [Char] { @letters }

  fn push(edit self, letter: Char) -> Bool {
    @letters = proof_only(@letters + [letter])
    true
  }

  fn pop(edit self) { @letters = proof_only(@letters[..max(@letters.size - 1, 0)]) }

  fn is_satisfied(self) -> Bool { true }
}

// Keeps the words that a walk finds.
pub trait Collector {
  spec kept(self) -> [Text]

  keep(edit self, word: Str)
    claim every text: Text {
      @kept().count_of(text) == (old self).kept().count_of(text) + Int(text == word)
    }
}

// Words that are only to be printed take much less memory as one text.
pub data Lines { text: Text = "", words: ProofOnly<List<Text>> = proof_only([]) }

pub Lines is Collector {
  spec fn kept(self) -> [Text] { @words }

  fn keep(edit self, word: Str) {
    @text.add(word)
    @text.push('\n')
    @words = proof_only(@words + [word])
  }
}

data Found { words: List<Text> = [] }

Found is Collector {
  spec fn kept(self) -> [Text] { @words }
  fn keep(edit self, word: Str) { @words.push(word) }
}

// A whole letter's worth of steps, from the state that's `depth` letters below the root.
// `beginning` has all the letters from the root to `target`.
data Branch { depth: Size, letter: Char, target: StateId, beginning: ProofOnly<List<Char>> }

// The filter and the collector have to be new.
pub fn each_word<F: Filter, C: Collector>(edit pager: Pager, take filter: F, edit found: C) {
  spec was = old pager
  spec is_valid =
    graph.is_sound(was) and (old filter).spelled().is_empty() and (old found).kept().is_empty()
  claim only_reads(was, pager)

  // Each word of the list that the filter wants is kept once, and no other is.
  claim if succeeds and pager.is_faithful and is_valid {
    every text: Text {
      found.kept().count_of(text) == Int(fits(was, old filter, text))
    }
  }

  proof if is_valid { graph.root_is_live(was) }
  root = graph.root(edit pager) else return
  state_count = layout.get(edit pager, :state_count)

  // Words have no longest length, so this keeps its own stack and doesn't recurse.
  var pending = List<Branch>(), word = "", depth: Size = 0
  start = stored.load(edit pager, root)
  push_branches(edit pager, edit pending, 0, start, [], proof_only([]))
  proof if pager.is_faithful and is_valid { starting(was, root, pending) }

  while pending.pop() is some(branch) {
    invariant only_reads(was, pager)
    invariant every any_word: Word {
      filter.wants(any_word.letters) == (old filter).wants(any_word.letters)
    }

    invariant if pager.is_faithful and is_valid {
      depth == filter.spelled().size
        and word.bytes == spelling(filter.spelled())
        and are_below(was, pending, filter.spelled())
    }

    // A wanted word has either been kept, or is still to be reached by just one branch.
    invariant if pager.is_faithful and is_valid {
      every text: Text {
        found.kept().count_of(text)
            + (if (old filter).wants(text.char_list()) {
              owed(was, pending, text.char_list())
            } else {
              0
            })
          == Int(fits(was, old filter, text))
      }
    }

    back_up(edit filter, edit word, depth - branch.depth)
    depth = branch.depth
    spec rest = pending
    prove if pager.is_faithful and is_valid {
      branch.beginning == filter.spelled() + [branch.letter]
        and are_below(was, rest, filter.spelled())
    }

    if not filter.push(branch.letter) {
      prove if pager.is_faithful and is_valid {
        every text: Text {
          not (old filter).wants(text.char_list()) or not leads_to(was, branch, text.char_list())
        }
      }

      continue
    }

    word.push_char(branch.letter)
    depth += 1
    if depth >= state_count { fail Damaged { problem: "a path in the graph has no end" } }

    reached = stored.load(edit pager, branch.target)
    if reached.is_final and filter.is_satisfied() { found.keep(word) }
    push_branches(edit pager, edit pending, depth, reached, [], branch.beginning)
    proof if pager.is_faithful and is_valid {
      prove word.bytes == spelling(branch.beginning)
      visiting(was, branch, word, rest, pending)
      prove filter.wants(Word { letters: word.char_list() }.letters)
        == (old filter).wants(word.char_list())
    }
  }
}

// Returns the words that the filter wants, as a list.
pub fn find<F: Filter>(edit pager: Pager, take filter: F) -> List<Text> {
  claim only_reads(old pager, pager)
  claim if succeeds and graph.goes_on(old pager, pager) and (old filter).spelled().is_empty() {
    every text: Text {
      result.count_of(text) == Int(fits(old pager, old filter, text))
    }
  }

  var found = Found {}
  each_word(edit pager, filter, edit found)
  found.words
}

pub spec fn fits<F: Filter>(pager: Pager, filter: F, word: Str) -> Bool {
  not word.is_empty() and graph.has_word(pager, word.bytes) and filter.wants(word.char_list())
}

// Takes back this many letters.
fn back_up<F: Filter>(edit filter: F, edit word: Text, count: Int) {
  spec before = (old filter).spelled()
  spec is_valid = 0 <= count <= before.size and old word.bytes == spelling(before)
  claim every any_word: Word {
    filter.wants(any_word.letters) == (old filter).wants(any_word.letters)
  }

  claim if is_valid {
    filter.spelled() == before[..before.size - count] and word.bytes == spelling(filter.spelled())
  }

  for done in 0..count {
    invariant if is_valid {
      filter.spelled() == before[..before.size - done] and word.bytes == spelling(filter.spelled())
    }

    letters.drop_last_letter(edit word, proof_only(filter.spelled()))
    filter.pop()
  }
}

// Pushes the letters that go on from a state, with the lowest on top. `begun` is the part of a
// letter that led to it, and `spelled` has the `depth` letters before that.
fn push_branches(
  edit pager: Pager,
  edit pending: List<Branch>,
  depth: Size,
  from: State,
  begun: [u8],
  spelled: ProofOnly<List<Char>>,
) {
  spec was = old pager
  spec is_valid = graph.is_sound(was)
    and leads_to_live_states(was.states(), from)
    and depth == spelled.size
    and are_below(was, old pending, spelled)
    and has_no_letter(begun)
  claim only_reads(was, pager)
  claim if succeeds and pager.is_faithful and is_valid {
    are_below(was, pending, spelled) and every word: Word {
      owed(was, pending, word.letters)
        == owed(was, old pending, word.letters)
          + Int(goes_on_from(was, from, spelled, begun, word.letters))
    }
  }

  for at, step in reverse from.steps {
    invariant only_reads(was, pager)
    invariant if pager.is_faithful and is_valid {
      are_below(was, pending, spelled) and every word: Word {
        owed(was, pending, word.letters)
          == owed(was, old pending, word.letters)
            + from.steps[at..].count(done => takes(was, done, spelled, begun, word.letters))
      }
    }

    prove from.steps[at..] == [step] + from.steps[at + 1..]
    if begun.is_empty() and step.label < 0x80 {
      letter = Char(step.label)
      pending.push(Branch {
        depth,
        letter,
        target: step.target,
        beginning: proof_only(spelled + [letter]),
      })

      proof ending_a_letter(was, step, spelled, begun, pending[pending.size - 1])
      continue
    }

    bytes = concat([begun, [step.label]])
    prove bytes == begun + [step.label]
    if letters.first_letter(bytes) is some(letter) {
      pending.push(Branch {
        depth,
        letter,
        target: step.target,
        beginning: proof_only(spelled + [letter]),
      })

      proof if is_valid {
        ending_a_letter(was, step, spelled, begun, pending[pending.size - 1])
      }
    } else {
      if bytes.size == 4 { fail Damaged { problem: "a word in the graph isn't UTF-8" } }
      inside = stored.load(edit pager, step.target)
      push_branches(edit pager, edit pending, depth, inside, bytes, spelled)
      proof if is_valid { inside_a_letter(was, step, spelled, begun) }
    }
  }

  proof one_step_is_taken(was, from, spelled, begun)
}
