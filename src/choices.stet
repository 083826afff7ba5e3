// Looks for many words in one walk, so that a state with many steps is opened once for them all.
import ./letters { Word }
import ./search { Filter }

// The choices from `start` up to `end`.
data Span { start: Size, end: Size }

// The choices are sorted, so those that share a beginning are together. There's a span for each
// beginning of the word so far, from the empty one on.
pub type Choices {
  pub readonly words: List<List<Char>>,
  spans: List<Span>,
  letters: ProofOnly<List<Char>> = proof_only([]),
}

pub fn Choices.new(texts: [Text]) -> Choices {
  var words = texts.map(text => text.char_list())
  words.sort()
  spans: List<Span> = [Span { start: 0, end: words.size }]
  Choices { words, spans }
}

// A word that has ended sorts before any that goes on.
fn code_at(word: [Char], depth: Size) -> Int {
  if depth < word.size { Int(word[depth]) } else { -1 }
}

pub Choices is Filter {
  spec fn wants(self, letters: [Char]) -> Bool {
    any word in @words { word == letters }
  }

  spec fn spelled(self) -> [Char] { @letters }

  fn push(edit self, letter: Char) -> Bool {
    depth = @spans.size - 1
    span = @spans[depth]
    left = @words[span.start..span.end]
    start = span.start + left.partition_point(word => code_at(word, depth) < Int(letter))
    end = span.start + left.partition_point(word => code_at(word, depth) <= Int(letter))
    if start == end { return false }
    @spans.push(Span { start, end })
    @letters = proof_only(@letters + [letter])
    true
  }

  fn pop(edit self) {
    if @spans.size == 1 { panic("only a letter that was pushed is popped") }
    _ = @spans.pop()
    @letters = proof_only(@letters[..@letters.size - 1])
  }

  fn is_satisfied(self) -> Bool {
    depth = @spans.size - 1
    span = @spans[depth]
    span.start < span.end and @words[span.start].size == depth
  }
}
