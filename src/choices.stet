// Looks for many words in one walk, so that a state with many steps is opened once for them all.
import ./letters { Word }
import ./search { Filter }

// The choices from `start` up to `end`.
data Span { start: Size, end: Size }

// The choices are sorted, so those that share a beginning are together. There's a span for each
// beginning of the word so far, from the empty one on.
pub type Choices {
  pub readonly words: List<List<Char>>,
  spans: List<Span>,
  letters: ProofOnly<List<Char>> = proof_only([]),
}
  claim is_in_order(@words) and @spans.size == @letters.size + 1
  claim every depth, span in @spans { is_span_of(span, @words, @letters[..depth]) }

spec fn is_in_order(words: [List<Char>]) -> Bool {
  every j in 0..words.size {
    every i in 0..j { words[i] <= words[j] }
  }
}

// The span has just the words that begin this way.
spec fn is_span_of(span: Span, words: [List<Char>], beginning: [Char]) -> Bool {
  span.start <= span.end <= words.size
    and every i, word in words { beginning.is_prefix_of(word) == (span.start <= i < span.end) }
}

pub fn Choices.new(texts: [Text]) -> Choices {
  claim result.spelled().is_empty()
  claim every word: Word {
    result.wants(word.letters) == any text in texts { text.char_list() == word.letters }
  }

  var words = texts.map(text => text.char_list())
  words.sort()
  spans: List<Span> = [Span { start: 0, end: words.size }]
  Choices { words, spans }
}

// A word that has ended sorts before any that goes on.
fn code_at(word: [Char], depth: Size) -> Int {
  if depth < word.size { Int(word[depth]) } else { -1 }
}

pub Choices is Filter {
  spec fn wants(self, letters: [Char]) -> Bool {
    any word in @words { word == letters }
  }

  spec fn spelled(self) -> [Char] { @letters }

  fn push(edit self, letter: Char) -> Bool {
    depth = @spans.size - 1
    span = @spans[depth]
    left = @words[span.start..span.end]
    start = span.start + left.partition_point(word => code_at(word, depth) < Int(letter))
    end = span.start + left.partition_point(word => code_at(word, depth) <= Int(letter))
    if start == end { return false }
    @spans.push(Span { start, end })
    @letters = proof_only(@letters + [letter])
    true
  }

  fn pop(edit self) {
    if @spans.size == 1 { panic("only a letter that was pushed is popped") }
    _ = @spans.pop()
    @letters = proof_only(@letters[..@letters.size - 1])
  }

  fn is_satisfied(self) -> Bool {
    depth = @spans.size - 1
    span = @spans[depth]
    span.start < span.end and @words[span.start].size == depth
  }
}
