// The walk's proof counts, for each word, the pending branches that lead to it.
part of search

// The graph has this word, and its path goes along this branch.
spec fn leads_to(pager: Pager, branch: Branch, word: [Char]) -> Bool {
  branch.beginning.is_prefix_of(word)
    and accepts(pager.states(), branch.target, spelling(word[branch.beginning.size..]))
}

// Counts the times that the walk is still to reach this word.
spec fn owed(pager: Pager, pending: [Branch], word: [Char]) -> Int {
  pending.count(branch => leads_to(pager, branch, word))
}

// Each branch leaves the path of these letters, and the deepest are on top.
spec fn are_below(pager: Pager, pending: [Branch], spelled: [Char]) -> Bool {
  every at, branch in pending {
    branch.depth <= spelled.size
      and branch.beginning == spelled[..branch.depth] + [branch.letter]
      and is_live(pager.states(), branch.target)
      and every below in 0..at { pending[below].depth <= branch.depth }
  }
}

spec fn has_no_letter(begun: [u8]) -> Bool {
  every letter: Char { not bytes_of(letter).is_prefix_of(begun) }
}

// Returns the word's bytes after `spelled` and `begun`, if those end before or inside a letter of
// it.
spec fn rest_of(word: [Char], spelled: [Char], begun: [u8]) -> [u8]? {
  claim if result is some(rest) { rest.size > 0 }

  if not spelled.is_prefix_of(word) or word.size == spelled.size { return none }
  next = bytes_of(word[spelled.size])
  if not begun.is_prefix_of(next) or begun.size == next.size { return none }
  next[begun.size..] + spelling(word[spelled.size + 1..])
}

spec fn goes_on_from(
  pager: Pager,
  from: State,
  spelled: [Char],
  begun: [u8],
  word: [Char],
) -> Bool {
  opaque
  rest_of(word, spelled, begun) is some(rest) and state_accepts(pager.states(), from, rest)
}

spec fn takes(pager: Pager, step: Step, spelled: [Char], begun: [u8], word: [Char]) -> Bool {
  opaque
  rest_of(word, spelled, begun) is some(rest)
    and rest[0] == step.label
    and accepts(pager.states(), step.target, rest[1..])
}

proof fn one_step_is_taken(pager: Pager, from: State, spelled: [Char], begun: [u8]) {
  claim every word: Word {
    from.steps.count(step => takes(pager, step, spelled, begun, word.letters))
      == Int(goes_on_from(pager, from, spelled, begun, word.letters))
  }
}

proof fn ending_a_letter(pager: Pager, step: Step, spelled: [Char], begun: [u8], branch: Branch) {
  require bytes_of(branch.letter) == begun + [step.label],
    branch.beginning == spelled + [branch.letter],
    branch.target == step.target
  claim every word: Word {
    leads_to(pager, branch, word.letters) == takes(pager, step, spelled, begun, word.letters)
  }
}

proof fn inside_a_letter(pager: Pager, step: Step, spelled: [Char], begun: [u8]) {
  require has_no_letter(begun + [step.label])
  claim every word: Word {
    takes(pager, step, spelled, begun, word.letters) == goes_on_from(
      pager,
      pager.states()[step.target],
      spelled,
      begun + [step.label],
      word.letters,
    )
  }
}

// The root's branches lead to every word, once.
proof fn starting(pager: Pager, root: StateId, pending: [Branch]) {
  require every word: Word {
    owed(pager, pending, word.letters)
      == Int(goes_on_from(pager, pager.states()[root], [], [], word.letters))
  }

  claim every text: Text {
    owed(pager, pending, text.char_list())
      == Int(not text.is_empty() and accepts(pager.states(), root, text.bytes))
  } by {
    word = Word { letters: text.char_list() }
    letters.a_text_has_one_spelling(text, word.letters)
    going_on(pager, root, [], word.letters)
  }
}

// A branch leads to the word that it ends, and to those of the branches that go on from it.
proof fn visiting(pager: Pager, branch: Branch, word: Str, rest: [Branch], pending: [Branch]) {
  spec reached = pager.states()[branch.target]

  require word.bytes == spelling(branch.beginning)
  require every any_word: Word {
    owed(pager, pending, any_word.letters)
      == owed(pager, rest, any_word.letters)
        + Int(goes_on_from(pager, reached, branch.beginning, [], any_word.letters))
  }

  claim word.char_list() == branch.beginning
  claim every text: Text {
    owed(pager, rest, text.char_list()) + Int(leads_to(pager, branch, text.char_list()))
      == owed(pager, pending, text.char_list()) + Int(text == word and reached.is_final)
  } by {
    any_word = Word { letters: text.char_list() }
    letters.a_text_has_one_spelling(text, branch.beginning)
    going_on(pager, branch.target, branch.beginning, any_word.letters)
  }

  letters.a_text_has_one_spelling(word, branch.beginning)
}

proof fn going_on(pager: Pager, id: StateId, spelled: [Char], word: [Char]) {
  claim goes_on_from(pager, pager.states()[id], spelled, [], word)
    == (spelled.is_prefix_of(word)
      and word.size > spelled.size
      and accepts(pager.states(), id, spelling(word[spelled.size..])))
}
