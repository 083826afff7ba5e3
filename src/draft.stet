// An edit in progress, which opens the states on a word's path and closes them from the end back.
part of graph

// The open states along one path from the root. Nothing stored leads to them, so a change to `tip`
// affects only the words that start with `labels`. Each parent lacks the step that the path takes.
type Draft { parents: List<State> = [], labels: List<u8> = [], tip: State }
  claim @parents.size == @labels.size
  claim every i, parent in @parents { parent.target(@labels[i]) is none }

// The open states have all the references that don't come from stored ones.
spec fn Draft.is_open_in(self, pager: Pager) -> Bool {
  is_tidy(pager) and every id: StateId {
    held(pager, id) == incoming(@parents, id) + @tip.links_to(id)
  }
}

spec fn Draft.has_word(self, pager: Pager, word: [u8]) -> Bool {
  path_accepts(pager.states(), @parents, @labels, @tip, word)
}

// A word goes on from the last open state that its own path reaches.
spec fn path_accepts(
  states: [State],
  parents: [State],
  labels: [u8],
  tip: State,
  word: [u8],
) -> Bool {
  require parents.size == labels.size
  decreases labels.size

  if labels.is_prefix_of(word) { return state_accepts(states, tip, word[labels.size..]) }
  last = labels.size - 1
  path_accepts(states, parents[..last], labels[..last], parents[last], word)
}

spec fn keeps_words(was: Draft, before: Pager, now: Draft, after: Pager) -> Bool {
  now.is_open_in(after) and every word: Ending {
    now.has_word(after, word.labels) == was.has_word(before, word.labels)
  }
}

// Opens the root.
fn Draft.start(edit pager: Pager) -> Draft {
  spec was = old pager
  claim pager.follows(was)
  claim if succeeds and goes_on(was, pager) {
    result.is_open_in(pager) and every word: Ending {
      result.has_word(pager, word.labels) == has_word(was, word.labels)
    }
  }

  start = root(edit pager)
  tip = open(edit pager, start)
  proof if goes_on(was, pager) {
    stored.live_states_have_references(was)
    targets_are_live(pager, tip)
    all_endings_stay(was.states(), pager.states(), tip)
  }

  Draft { tip }
}

// Closes every open state, and makes the last of them the root.
fn Draft.finish(edit self, edit pager: Pager) {
  spec is_valid = (old self).is_open_in(old pager)
  claim pager.follows(old pager)
  claim if succeeds and pager.is_faithful and is_valid {
    is_sound(pager) and every word: Ending {
      has_word(pager, word.labels) == (old self).has_word(old pager, word.labels)
    }
  }

  @move_to(edit pager, "")
  spec before = pager
  end = close(edit pager, @tip)
  stored.set_total(edit pager, :root, Int(end else 0))
  proof if pager.is_faithful and is_valid {
    stored.live_states_have_references(pager)
    targets_are_live(before, @tip)
    all_endings_stay(before.states(), pager.states(), @tip)
  }
}

// Adds or removes the word that `labels` spells, and no other.
fn Draft.set_final(edit self, pager: Pager, is_final: Bool) {
  claim if (old self).is_open_in(pager) { @is_open_in(pager) }
  claim every word: Ending {
    @has_word(pager, word.labels)
      == if word.labels == @labels { is_final } else { (old self).has_word(pager, word.labels) }
  }

  @tip.is_final = is_final
}

// Closes the states that aren't on this word's path, and opens the rest of that path.
fn Draft.move_to(edit self, edit pager: Pager, word: [u8]) {
  spec is_valid = (old self).is_open_in(old pager)
  claim pager.follows(old pager)
  claim if succeeds { @labels == word }
  claim if succeeds and pager.is_faithful and is_valid {
    keeps_words(old self, old pager, self, pager)
  }

  shared = word.common_prefix(@labels).size
  while @labels.size > shared {
    invariant pager.follows(old pager)
      and shared <= @labels.size
      and @labels[..shared] == word[..shared]

    // Neither loop changes which words there are.
    invariant if pager.is_faithful and is_valid { keeps_words(old self, old pager, self, pager) }

    @close_tip(edit pager)
  }

  for at in shared..word.size {
    invariant pager.follows(old pager) and @labels == word[..at]

    @open_child(edit pager, word[at])
  }
}

fn Draft.close_tip(edit self, edit pager: Pager) {
  spec is_valid = (old self).is_open_in(old pager)
  claim pager.follows(old pager)
  claim if succeeds { @labels == (old @labels)[..old @labels.size - 1] }
  claim if succeeds and pager.is_faithful and is_valid {
    keeps_words(old self, old pager, self, pager)
  }

  label = @labels.pop() else panic("the root has no parent")
  child = replace(edit @tip, @parents.pop() else panic("each label has a parent"))
  spec parent = @tip
  prove old @parents == @parents + [parent] and old @labels == @labels + [label]

  // allow(slow-guard): `link` goes over the steps anyway
  if close(edit pager, child) is some(id) { @tip.link(label, id) }

  proof if pager.is_faithful and is_valid {
    open_targets_are_live(self, pager)
    prove every word: Ending {
      @has_word(pager, word.labels) == (old self).has_word(old pager, word.labels)
    } by {
      splitting_a_step(pager.states(), self, old self, word.labels)
      path_stays(
        (old pager).states(),
        pager.states(),
        old @parents,
        old @labels,
        child,
        word.labels,
      )
    }
  }
}

fn Draft.open_child(edit self, edit pager: Pager, label: u8) {
  spec is_valid = (old self).is_open_in(old pager)
  claim pager.follows(old pager)
  claim if succeeds { @labels == old @labels + [label] }
  claim if succeeds and pager.is_faithful and is_valid {
    keeps_words(old self, old pager, self, pager)
  }

  child = open(edit pager, @tip.unlink(label))
  @parents.push(replace(edit @tip, child))
  @labels.push(label)

  proof if pager.is_faithful and is_valid {
    open_targets_are_live(old self, old pager)
    open_targets_are_live(self, pager)
    prove @has_live_targets((old pager).states())
    prove every word: Ending {
      @has_word(pager, word.labels) == (old self).has_word(old pager, word.labels)
    } by {
      // Opening the child splits a step, and may take that child out of the file.
      splitting_a_step((old pager).states(), old self, self, word.labels)
      path_stays((old pager).states(), pager.states(), @parents, @labels, @tip, word.labels)
    }
  }
}

// Trades a reference to a stored state for a state that may be changed, and that holds a reference
// to each of its targets. A shared state is copied, and any other is taken out of the file.
fn open(edit pager: Pager, reference: StateId?) -> State {
  spec was = old pager
  spec is_valid = is_tidy(was) and (reference is not some(id) or held(was, id) > 0)
  claim pager.follows(was)
  claim if succeeds and pager.is_faithful and is_valid {
    is_tidy(pager)
      and agree(was.states(), pager.states())
      and result == state_for(was, reference)
      and leads_to_live_states(was.states(), result)
      and every id: StateId {
        held(pager, id) == held(was, id) - Int(reference == id) + result.links_to(id)
      }
  }

  id = reference else return State.new()
  proof if is_valid { held_states_are_live(was) }
  opened = stored.load(edit pager, id)
  if stored.references(edit pager, id) == 1 {
    stored.remove(edit pager, id, opened)
    proof if pager.is_faithful and is_valid { removing(was, pager, id) }
  } else {
    stored.drop_reference(edit pager, id)
    spec dropped = pager
    for at, step in opened.steps {
      invariant pager.follows(dropped)
      invariant if pager.is_faithful and is_valid {
        are_targets_recounted(dropped, pager, opened.steps[..at], 1)
      }

      stored.add_reference(edit pager, step.target)
    }
  }

  opened
}

// Trades an open state for a reference to a stored one, or for none if it accepts nothing. Its
// targets are already merged, so an equivalent state has exactly the same contents.
fn close(edit pager: Pager, opened: State) -> StateId? {
  spec was = old pager
  spec is_valid = is_tidy(was) and every id: StateId { held(was, id) >= opened.links_to(id) }
  claim pager.follows(was)

  // Whether it's merged or not, the stored state has just the open one's steps, and ends a word
  // only if that does. So it accepts exactly the same endings.
  claim if succeeds and pager.is_faithful and is_valid { state_for(pager, result) == opened }

  claim if succeeds and pager.is_faithful and is_valid {
    is_tidy(pager)
      and agree(was.states(), pager.states())
      and leads_to_live_states(pager.states(), opened)
      and every id: StateId {
        held(pager, id) == held(was, id) + Int(result == id) - opened.links_to(id)
      }
  }

  if opened.is_empty() { return none }

  proof if is_valid { targets_are_live(was, opened) }
  encoded = Encoded.of(opened)
  if stored.find(edit pager, encoded) is some(twin) {
    stored.add_reference(edit pager, twin)
    spec merged = pager
    for at, step in opened.steps {
      invariant pager.follows(merged)
      invariant if pager.is_faithful and is_valid {
        are_targets_recounted(merged, pager, opened.steps[..at], -1)
      }

      stored.drop_reference(edit pager, step.target)
    }

    return twin
  }

  id = stored.add(edit pager, encoded)
  proof if pager.is_faithful and is_valid { adding(was, pager, id, opened) }
  id
}

spec fn state_for(pager: Pager, reference: StateId?) -> State {
  if reference is some(id) { pager.states()[id] } else { State.new() }
}

// Each of these steps' targets has gained or lost a reference.
spec fn are_targets_recounted(before: Pager, after: Pager, steps: [Step], change: Int) -> Bool {
  stored.is_sound(after) and after.picture == before.picture and every id: StateId {
    count = steps.count(step => step.target == id)
    after.heap.references[id]
      == before.heap.references[id] + if change > 0 { count } else { -count }
  }
}
