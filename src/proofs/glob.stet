// Lemmas about fitting the rest of a key to the rest of a pattern.
part of glob

spec fn has_no_run(places: [Place], start: Int, end: Int) -> Bool {
  0 <= start and end <= places.size and every i in start..end { places[i] is not :run }
}

// Places that aren't runs take a letter each.
proof fn passing_places(letters: [Char], places: [Place], at: Int, next: Int, count: Int) {
  require 0 <= at <= letters.size, count >= 0, has_no_run(places, next, next + count)
  require fits(letters[at..], places[next..])
  claim at + count <= letters.size and fits(letters[at + count..], places[next + count..])
  decreases count

  if count > 0 { passing_places(letters, places, at + 1, next + 1, count - 1) }
}

// However much a run takes, the `count` places after it need their letters. If another run follows
// them, it can take the extra letters instead.
proof fn lengthening_a_run(letters: [Char], places: [Place], at: Int, run: Int, count: Int) {
  spec after = run + 1 + count

  require 0 <= at <= letters.size, run >= 0, count >= 0
  require has_no_run(places, run + 1, after), places[run] is :run

  claim if fits(letters[at..], places[run..]) {
    at + count <= letters.size
      and if after < places.size and places[after] is :run {
        fits(letters[at + count..], places[after..])
      }
  }

  decreases letters.size - at

  if fits(letters[at..], places[run + 1..]) {
    passing_places(letters, places, at, run + 1, count)
  } else if at < letters.size {
    lengthening_a_run(letters, places, at + 1, run, count)
  }
}
