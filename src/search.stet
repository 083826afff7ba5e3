// Lists the words that a filter lets through, in order of their code points.
import ./graph
import ./layout
import ./pager { Damaged, Pager }
import ./slots
import ./state { State, StateId }

// An `every` over this covers words of any length.
pub spec data Word { letters: List<Char> }

// Follows a word as it's spelled a letter at a time, so that whole branches can be skipped.
pub trait Filter {
  // Says whether the word with these letters fits.
  spec wants(self, letters: [Char]) -> Bool

  // The word so far.
  spec spelled(self) -> [Char]

  // Adds the letter to the word so far, or returns false if no wanted word goes on that way.
  push(edit self, letter: Char) -> Bool
    claim @spelled() == if result { (old self).spelled() + [letter] } else { (old self).spelled() }
    claim every word: Word { @wants(word.letters) == (old self).wants(word.letters) }
    claim result or every word: Word {
      if (@spelled() + [letter]).is_prefix_of(word.letters) { not @wants(word.letters) }
    }

  // Takes back the last letter that was added.
  pop(edit self)
    claim if not (old self).spelled().is_empty() {
      @spelled() == (old self).spelled()[..(old self).spelled().size - 1]
    }
    claim every word: Word { @wants(word.letters) == (old self).wants(word.letters) }

  is_satisfied(self) -> Bool
    claim result == @wants(@spelled())
}

pub data Everything { letters: ProofOnly<List<Char>> = proof_only([]) }

pub Everything is Filter {
  spec fn wants(self, _letters: [Char]) -> Bool { true }
  spec fn spelled(self) -> [Char] { @letters }

  fn push(edit self, letter: Char) -> Bool {
    @letters = proof_only(@letters + [letter])
    true
  }

  fn pop(edit self) { @letters = proof_only(@letters[..max(@letters.size - 1, 0)]) }

  fn is_satisfied(self) -> Bool { true }
}

// A whole letter's worth of steps, from the state that's `depth` letters below the root.
data Branch { depth: Size, letter: Char, target: StateId }

pub fn each_word<F: Filter, E>(edit pager: Pager, take filter: F, found: fn(Str) fails E) {
  root = graph.root(edit pager) else return
  state_count = layout.get(edit pager, :state_count)

  // Words have no longest length, so this keeps its own stack and doesn't recurse.
  var pending = List<Branch>(), word = "", depth = 0
  start = slots.load(edit pager, root)
  push_branches(edit pager, edit pending, 0, start, [])
  while pending.pop() is some(branch) {
    for _ in branch.depth..depth {
      _ = word.pop()
      filter.pop()
    }

    depth = branch.depth
    if not filter.push(branch.letter) { continue }
    word.push_char(branch.letter)
    depth += 1
    if depth >= state_count { fail Damaged { problem: "a path in the graph has no end" } }

    reached = slots.load(edit pager, branch.target)
    if reached.is_final and filter.is_satisfied() { found(word) }
    push_branches(edit pager, edit pending, depth, reached, [])
  }
}

// Pushes the letters that go on from a state, with the lowest on top. `begun` is the part of a
// letter that led to it.
fn push_branches(
  edit pager: Pager,
  edit pending: List<Branch>,
  depth: Size,
  from: State,
  begun: [u8],
) {
  for step in reverse from.steps {
    if begun.is_empty() and step.label < 0x80 {
      pending.push(Branch { depth, letter: Char(step.label), target: step.target })
      continue
    }

    bytes = concat([begun, [step.label]])
    if bytes.decode_char(0) is some((letter, _)) {
      pending.push(Branch { depth, letter, target: step.target })
    } else {
      if bytes.size == 4 { fail Damaged { problem: "a word in the graph isn't UTF-8" } }
      inside = slots.load(edit pager, step.target)
      push_branches(edit pager, edit pending, depth, inside, bytes)
    }
  }
}
