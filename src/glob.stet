// Loose patterns, which may have runs and sets as well as blanks. They're fitted to keys.
part proofs/glob

import ./keys { fold }
import ./letters { Word }
import ./search { Filter }

pub type Place =
  | run  // any number of letters, even none
  | one_of(List<Char>)
  | none_of(List<Char>)  // any one other letter

pub table Problem | message: Str {
  empty           | "a loose pattern needs a letter, a blank, a star or a set"
  empty_set       | "a set can't be empty"
  unmatched       | "a bracket has no partner"
  dropped_in_set  | "a set can't have a character that a key drops, such as - or a space"
}

pub fn parse(text: Str) -> List<Place> {
  var places = List<Place>(), rest = text.char_list()[..]
  while rest.first() is some(letter) {
    rest = rest[1..]
    match letter {
      '*' => places.push(:run)
      '?' => places.push(:none_of([]))
      ']' => fail Problem.unmatched
      '[' => {
        end = rest.find(']') else fail Problem.unmatched
        places.push(parse_set(rest[..end]))
        rest = rest[end + 1..]
      }
      else => if fold(letter) is some(folded) { places.push(:one_of([folded])) }
    }
  }

  if places.is_empty() { fail Problem.empty }
  places
}

// Reads what's between a set's brackets.
fn parse_set(inside: [Char]) -> Place {
  is_negated = inside.first() == '^'
  members = inside[Int(is_negated)..].map(letter => fold(letter) else fail Problem.dropped_in_set)
  if members.is_empty() { fail Problem.empty_set }
  if is_negated { :none_of(members) } else { :one_of(members) }
}

fn Place.takes(self, letter: Char) -> Bool {
  match self {
    :run => true
    :one_of(members) => members.has(letter)
    :none_of(members) => not members.has(letter)
  }
}

// A run may end here or take another letter, and any other place takes exactly one.
pub spec fn fits(letters: [Char], places: [Place]) -> Bool {
  decreases letters.size + places.size

  place = places.first() else return letters.is_empty()
  if place is :run {
    fits(letters, places[1..]) or (not letters.is_empty() and fits(letters[1..], places))
  } else {
    not letters.is_empty() and place.takes(letters[0]) and fits(letters[1..], places[1..])
  }
}

// After a mismatch only the latest run is lengthened, since it can take whatever an earlier one
// could have. So more stars don't multiply the work.
fn is_match(letters: [Char], places: [Place]) -> Bool {
  claim result == fits(letters, places)

  // The latest run's letters end at `run_end`, and the places after it start at `resume`.
  var at: Size = 0, next: Size = 0, resume: Size = 0, run_end: Size = 0
  loop {
    invariant run_end <= at <= letters.size and resume <= next <= places.size
    invariant at - run_end == next - resume and has_no_run(places, resume, next)

    // `resume` is 0 only until there has been a run.
    invariant resume == 0 or places[resume - 1] is :run

    // Either the rest fits from here, or it does with the latest run a letter longer.
    invariant fits(letters, places)
      == (fits(letters[at..], places[next..])
        or (resume > 0
          and run_end < letters.size
          and fits(letters[run_end + 1..], places[resume - 1..])))

    proof if resume > 0 and run_end < letters.size {
      lengthening_a_run(letters, places, run_end + 1, resume - 1, next - resume)
    }

    if next < places.size and places[next] is :run {
      next += 1
      resume = next
      run_end = at
    } else if at == letters.size {
      return next == places.size
    } else if next < places.size and places[next].takes(letters[at]) {
      at += 1
      next += 1
    } else if resume > 0 {
      run_end += 1
      at = run_end
      next = resume
    } else {
      return false
    }
  }
}

// Only the places before the first run can rule out a branch. The rest are fitted to whole words.
pub type Glob { pub readonly places: List<Place>, head_size: Size, letters: List<Char> = [] }
  claim @head_size <= @places.size and has_no_run(@places, 0, @head_size)
  claim @head_size == @places.size or @places[@head_size] is :run

pub fn Glob.new(take places: List<Place>) -> Glob {
  claim result.places == old places and result.spelled().is_empty()

  head_size = places.find_where(place => place is :run) else places.size
  Glob { places, head_size }
}

pub Glob is Filter {
  spec fn wants(self, letters: [Char]) -> Bool { fits(letters, @places) }
  spec fn spelled(self) -> [Char] { @letters }

  fn push(edit self, letter: Char) -> Bool {
    at = min(@letters.size, @head_size)
    prove every word: Word {
      if at < word.letters.size and fits(word.letters, @places) {
        at < @places.size and @places[at].takes(word.letters[at])
      }
    } by {
      passing_places(word.letters, @places, 0, 0, at)
    }

    place = @places.get(at) else return false
    if not place.takes(letter) { return false }
    @letters.push(letter)
    true
  }

  fn pop(edit self) { _ = @letters.pop() }

  fn is_satisfied(self) -> Bool { is_match(@letters, @places) }
}
