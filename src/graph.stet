// The word graph: testing a word, and adding and removing words while the graph stays minimal.
//
// Between edits, every stored state accepts some ending, can be reached from the root and is in the
// lookup table, and no two have the same contents. Together these mean that no two are equivalent.
import ./automaton {
  Ending, accepts, agree, incoming, is_live, leads_to_live_states, state_accepts,
}
import ./heap { id_count }
import ./layout
import ./pager { Pager }
import ./state { State, StateId, Step }
import ./stored { Encoded, only_reads, root_id }

// Asks for a word to be in the list, or not to be.
pub data Change { word: Text, is_wanted: Bool }

// One change for each word. They're sorted, so that each state on their paths is opened just once.
pub type Batch { pub readonly changes: List<Change> }
  claim names_each_word_once(@changes)

spec fn names_each_word_once(changes: [Change]) -> Bool {
  every j in 0..changes.size {
    every i in 0..j { changes[i].word != changes[j].word }
  }
}

// Says whether the last change that names this word wants it, or returns none if none does.
pub spec fn last_wish(changes: [Change], word: [u8]) -> Bool? {
  claim (result is none) == every change in changes { change.word.bytes != word }
  claim if result is some(is_wanted) {
    any change in changes { change.word.bytes == word and change.is_wanted == is_wanted }
  }

  last = changes.last() else return none
  if last.word.bytes == word {
    last.is_wanted
  } else {
    last_wish(changes[..changes.size - 1], word)
  }
}

pub data Tally { added: Size, removed: Size }

// If several changes name one word, the last counts.
pub fn Batch.of(take changes: List<Change>) -> Batch {
  claim every word: Ending {
    last_wish(result.changes, word.labels) == last_wish(old changes, word.labels)
  }

  changes.reverse()
  sort_by_word(edit changes)
  spec sorted = changes
  proof deduping_leaves_no_word_twice(sorted)
  changes.dedup_by(change => change.word[..])
  prove every word: Ending {
    last_wish(changes, word.labels) == last_wish(old changes, word.labels)
  } by {
    reversing_puts_the_last_first(old changes, word.labels)
    deduping_keeps_the_first(sorted, word.labels)
  }

  Batch { changes }
}

fn sort_by_word(edit changes: List<Change>) {
  claim is_grouped(changes)
  claim every word: Ending {
    first_change(changes, word.labels) == first_change(old changes, word.labels)
  }

  changes.sort_by(change => change.word[..])
}

// This is true of a new file, and each edit keeps it true. The header's link to the root is the
// only reference that doesn't come from a step.
pub spec fn is_sound(pager: Pager) -> Bool {
  is_tidy(pager)
    and root_id(pager) < id_count
    and every id: StateId { held(pager, id) == Int(id != 0 and id == root_id(pager)) }
}

// The graph was sound, and no wrong page has been read since.
pub spec fn goes_on(before: Pager, after: Pager) -> Bool { is_sound(before) and after.is_faithful }

pub spec fn has_word(pager: Pager, word: [u8]) -> Bool {
  accepts(pager.states(), root_id(pager), word)
}

// No two live states are equivalent, and the root leads to each of them.
pub spec fn is_minimal(pager: Pager) -> Bool {
  opaque
  automaton.has_no_equivalent_states(pager.states()) and every id: StateId {
    if is_live(pager.states(), id) { is_in_use(pager, id) }
  }
}

spec fn is_in_use(pager: Pager, id: StateId) -> Bool {
  any beginning: Ending {
    automaton.state_after(pager.states(), root_id(pager), beginning.labels) == id
  }
}

pub proof fn sound_graphs_are_minimal(pager: Pager) {
  require is_sound(pager)
  claim is_minimal(pager)

  automaton.ranked_states_differ(pager.states(), pager.picture.ranks)
  prove every id: StateId {
    if is_live(pager.states(), id) { is_in_use(pager, id) }
  } by {
    beginning = Ending { labels: path_to(pager, id) }
    prove automaton.state_after(pager.states(), root_id(pager), beginning.labels) == id
  }
}

// Any state but the root has its references from steps, so this goes back along those.
spec fn path_to(pager: Pager, id: StateId) -> [u8] {
  require is_sound(pager) and is_live(pager.states(), id)
  claim automaton.state_after(pager.states(), root_id(pager), result) == id
  decreases pager.picture.next_rank - pager.picture.ranks[id]

  if id == root_id(pager) { return [] }
  proof stored.live_states_have_references(pager)
  prove incoming(pager.states(), id) > 0
  parent = pager.states().find_where(from => from.links_to(id) > 0) else never
  step = pager.states()[parent].steps.first_where(each => each.target == id) else never
  path_to(pager, u32(parent)) + [step.label]
}

pub proof fn root_is_live(pager: Pager) {
  require is_sound(pager)
  claim is_live(pager.states(), root_id(pager)) == (root_id(pager) != 0)

  stored.live_states_have_references(pager)
  prove held(pager, u32(root_id(pager))) == Int(root_id(pager) != 0)
}

// Returns the pages of a graph with no words.
pub fn new() -> Pager {
  claim if succeeds {
    is_sound(result) and every word: Ending { not has_word(result, word.labels) }
  }

  var pager = Pager.new()
  stored.create(edit pager)
  proof if pager.is_faithful { stored.live_states_have_references(pager) }
  pager
}

// Returns none if there are no words.
pub fn root(edit pager: Pager) -> StateId? {
  claim only_reads(old pager, pager)
  claim if succeeds and pager.is_faithful { (result else 0) == root_id(pager) and result != 0 }

  id = StateId.of(layout.get(edit pager, :root)) else fail layout.out_of_range(:root)
  if id == 0 { none } else { id }
}

pub fn has(edit pager: Pager, word: Str) -> Bool {
  claim only_reads(old pager, pager)
  claim if succeeds and goes_on(old pager, pager) { result == has_word(old pager, word.bytes) }

  proof if is_sound(pager) { held_states_are_live(pager) }
  var id = root(edit pager) else return false
  for at, label in word.bytes {
    invariant only_reads(old pager, pager)
    invariant if goes_on(old pager, pager) {
      is_live(pager.states(), id)
        and accepts(pager.states(), id, word.bytes[at..]) == has_word(old pager, word.bytes)
    }

    id = stored.load(edit pager, id).target(label) else return false
  }

  stored.load(edit pager, id).is_final
}

// After a failure the pages are half edited, and mustn't be committed.
pub fn apply(edit pager: Pager, batch: Batch) -> Tally {
  spec was = old pager
  claim pager.follows(was)
  claim if succeeds and goes_on(was, pager) { is_sound(pager) and is_edited(was, pager, batch) }
  claim if succeeds and goes_on(was, pager) {
    result.added
        == batch.changes.count(change => change.is_wanted and not has_word(was, change.word.bytes))
      and result.removed
        == batch.changes.count(change => not change.is_wanted and has_word(was, change.word.bytes))
  }

  is_needed = find_needed(edit pager, batch.changes)
  var tally = Tally { added: 0, removed: 0 }
  if not is_needed.has(true) { return tally }

  spec looked = pager
  var draft = Draft.start(edit pager)
  for i, change in batch.changes {
    spec done = batch.changes[..i]

    invariant pager.follows(looked)
    invariant if goes_on(was, pager) {
      draft.is_open_in(pager) and every word: Ending {
        draft.has_word(pager, word.labels)
          == (last_wish(done, word.labels) else has_word(was, word.labels))
      }
    }

    invariant if goes_on(was, pager) {
      tally.added == done.count(each => each.is_wanted and not has_word(was, each.word.bytes))
        and tally.removed
          == done.count(each => not each.is_wanted and has_word(was, each.word.bytes))
    }

    prove last_wish(done, change.word.bytes) is none
    prove batch.changes[..i + 1][..i] == done
    if not is_needed[i] { continue }
    draft.move_to(edit pager, change.word)
    draft.set_final(pager, change.is_wanted)
    if change.is_wanted { tally.added += 1 } else { tally.removed += 1 }
  }

  draft.finish(edit pager)
  word_count = Size.of(layout.get(edit pager, :word_count) + tally.added - tally.removed)
    else fail layout.out_of_range(:word_count)
  stored.set_total(edit pager, :word_count, word_count)
  tally
}

// Each word that the batch names is there if it's wanted, and every other word is as it was.
pub spec fn is_edited(before: Pager, after: Pager, batch: Batch) -> Bool {
  every word: Ending {
    has_word(after, word.labels)
      == (last_wish(batch.changes, word.labels) else has_word(before, word.labels))
  }
}

// Says whether each change would make a difference.
fn find_needed(edit pager: Pager, changes: [Change]) -> List<Bool> {
  spec was = old pager
  claim only_reads(was, pager)
  claim if succeeds and goes_on(was, pager) {
    result.size == changes.size and every i, change in changes {
      result[i] == (has_word(was, change.word.bytes) != change.is_wanted)
    }
  }

  var is_needed = List<Bool>()
  for at, change in changes {
    invariant only_reads(was, pager) and is_needed.size == at
    invariant if goes_on(was, pager) {
      every i in 0..at {
        is_needed[i] == (has_word(was, changes[i].word.bytes) != changes[i].is_wanted)
      }
    }

    is_needed.push(has(edit pager, change.word) != change.is_wanted)
  }

  is_needed
}

// The open states along one path from the root. Nothing stored leads to them, so a change to `tip`
// affects only the words that start with `labels`. Each parent lacks the step that the path takes.
type Draft { parents: List<State> = [], labels: List<u8> = [], tip: State }
  claim @parents.size == @labels.size
  claim every i, parent in @parents { parent.target(@labels[i]) is none }

// The open states have all the references that don't come from stored ones.
spec fn Draft.is_open_in(self, pager: Pager) -> Bool {
  is_tidy(pager) and every id: StateId {
    held(pager, id) == incoming(@parents, id) + @tip.links_to(id)
  }
}

spec fn Draft.has_word(self, pager: Pager, word: [u8]) -> Bool {
  path_accepts(pager.states(), @parents, @labels, @tip, word)
}

// A word goes on from the last open state that its own path reaches.
spec fn path_accepts(
  states: [State],
  parents: [State],
  labels: [u8],
  tip: State,
  word: [u8],
) -> Bool {
  require parents.size == labels.size
  decreases labels.size

  if labels.is_prefix_of(word) { return state_accepts(states, tip, word[labels.size..]) }
  last = labels.size - 1
  path_accepts(states, parents[..last], labels[..last], parents[last], word)
}

spec fn keeps_words(was: Draft, before: Pager, now: Draft, after: Pager) -> Bool {
  now.is_open_in(after) and every word: Ending {
    now.has_word(after, word.labels) == was.has_word(before, word.labels)
  }
}

// Opens the root.
fn Draft.start(edit pager: Pager) -> Draft {
  spec was = old pager
  claim pager.follows(was)
  claim if succeeds and goes_on(was, pager) {
    result.is_open_in(pager) and every word: Ending {
      result.has_word(pager, word.labels) == has_word(was, word.labels)
    }
  }

  start = root(edit pager)
  tip = open(edit pager, start)
  proof if goes_on(was, pager) {
    stored.live_states_have_references(was)
    targets_are_live(pager, tip)
    all_endings_stay(was.states(), pager.states(), tip)
  }

  Draft { tip }
}

// Closes every open state, and makes the last of them the root.
fn Draft.finish(edit self, edit pager: Pager) {
  spec is_valid = (old self).is_open_in(old pager)
  claim pager.follows(old pager)
  claim if succeeds and pager.is_faithful and is_valid {
    is_sound(pager) and every word: Ending {
      has_word(pager, word.labels) == (old self).has_word(old pager, word.labels)
    }
  }

  @move_to(edit pager, "")
  spec before = pager
  end = close(edit pager, @tip)
  stored.set_total(edit pager, :root, Int(end else 0))
  proof if pager.is_faithful and is_valid {
    stored.live_states_have_references(pager)
    targets_are_live(before, @tip)
    all_endings_stay(before.states(), pager.states(), @tip)
  }
}

// Adds or removes the word that `labels` spells, and no other.
fn Draft.set_final(edit self, pager: Pager, is_final: Bool) {
  claim if (old self).is_open_in(pager) { @is_open_in(pager) }
  claim every word: Ending {
    @has_word(pager, word.labels)
      == if word.labels == @labels { is_final } else { (old self).has_word(pager, word.labels) }
  }

  @tip.is_final = is_final
}

// Closes the states that aren't on this word's path, and opens the rest of that path.
fn Draft.move_to(edit self, edit pager: Pager, word: [u8]) {
  spec is_valid = (old self).is_open_in(old pager)
  claim pager.follows(old pager)
  claim if succeeds { @labels == word }
  claim if succeeds and pager.is_faithful and is_valid {
    keeps_words(old self, old pager, self, pager)
  }

  shared = word.common_prefix(@labels).size
  while @labels.size > shared {
    invariant pager.follows(old pager)
      and shared <= @labels.size
      and @labels[..shared] == word[..shared]
    invariant if pager.is_faithful and is_valid { keeps_words(old self, old pager, self, pager) }

    @close_tip(edit pager)
  }

  for at in shared..word.size {
    invariant pager.follows(old pager) and @labels == word[..at]
    invariant if pager.is_faithful and is_valid { keeps_words(old self, old pager, self, pager) }

    @open_child(edit pager, word[at])
  }
}

fn Draft.close_tip(edit self, edit pager: Pager) {
  spec is_valid = (old self).is_open_in(old pager)
  claim pager.follows(old pager)
  claim if succeeds { @labels == (old @labels)[..old @labels.size - 1] }
  claim if succeeds and pager.is_faithful and is_valid {
    keeps_words(old self, old pager, self, pager)
  }

  label = @labels.pop() else panic("the root has no parent")
  child = replace(edit @tip, @parents.pop() else panic("each label has a parent"))
  spec parent = @tip
  prove old @parents == @parents + [parent] and old @labels == @labels + [label]

  // allow(slow-guard): `link` goes over the steps anyway
  if close(edit pager, child) is some(id) { @tip.link(label, id) }

  proof if pager.is_faithful and is_valid {
    prove @is_open_in(pager)
    open_targets_are_live(old self, old pager)
    open_targets_are_live(self, pager)
    prove (old self).has_live_targets(pager.states())
    prove every word: Ending {
      @has_word(pager, word.labels) == (old self).has_word(old pager, word.labels)
    } by {
      splitting_a_step(pager.states(), self, old self, word.labels)
      path_stays(
        (old pager).states(),
        pager.states(),
        old @parents,
        old @labels,
        child,
        word.labels,
      )
    }
  }
}

fn Draft.open_child(edit self, edit pager: Pager, label: u8) {
  spec is_valid = (old self).is_open_in(old pager)
  claim pager.follows(old pager)
  claim if succeeds { @labels == old @labels + [label] }
  claim if succeeds and pager.is_faithful and is_valid {
    keeps_words(old self, old pager, self, pager)
  }

  child = open(edit pager, @tip.unlink(label))
  @parents.push(replace(edit @tip, child))
  @labels.push(label)

  proof if pager.is_faithful and is_valid {
    prove @is_open_in(pager)
    open_targets_are_live(old self, old pager)
    open_targets_are_live(self, pager)
    prove @has_live_targets((old pager).states())
    prove every word: Ending {
      @has_word(pager, word.labels) == (old self).has_word(old pager, word.labels)
    } by {
      splitting_a_step((old pager).states(), old self, self, word.labels)
      path_stays((old pager).states(), pager.states(), @parents, @labels, @tip, word.labels)
    }
  }
}

// Trades a reference to a stored state for a state that may be changed, and that holds a reference
// to each of its targets. A shared state is copied, and any other is taken out of the file.
fn open(edit pager: Pager, reference: StateId?) -> State {
  spec was = old pager
  spec is_valid = is_tidy(was) and (reference is not some(id) or held(was, id) > 0)
  claim pager.follows(was)
  claim if succeeds and pager.is_faithful and is_valid {
    is_tidy(pager)
      and agree(was.states(), pager.states())
      and result == state_for(was, reference)
      and leads_to_live_states(was.states(), result)
      and every id: StateId {
        held(pager, id) == held(was, id) - Int(reference == id) + result.links_to(id)
      }
  }

  id = reference else return State.new()
  proof if is_valid { held_states_are_live(was) }
  opened = stored.load(edit pager, id)
  if stored.references(edit pager, id) == 1 {
    stored.remove(edit pager, id, opened)
    proof if pager.is_faithful and is_valid { removing(was, pager, id) }
  } else {
    stored.drop_reference(edit pager, id)
    spec dropped = pager
    for at, step in opened.steps {
      invariant pager.follows(dropped)
      invariant if pager.is_faithful and is_valid {
        is_recounted(dropped, pager, opened.steps[..at], 1)
      }

      stored.add_reference(edit pager, step.target)
    }
  }

  opened
}

// Trades an open state for a reference to a stored one, or for none if it accepts nothing. Its
// targets are already merged, so an equivalent state has exactly the same contents.
fn close(edit pager: Pager, opened: State) -> StateId? {
  spec was = old pager
  spec is_valid = is_tidy(was) and every id: StateId { held(was, id) >= opened.links_to(id) }
  claim pager.follows(was)

  // Whether it's merged or not, the stored state has just the open one's steps, and ends a word
  // only if that does. So it accepts exactly the same endings.
  claim if succeeds and pager.is_faithful and is_valid { state_for(pager, result) == opened }

  claim if succeeds and pager.is_faithful and is_valid {
    is_tidy(pager)
      and agree(was.states(), pager.states())
      and leads_to_live_states(pager.states(), opened)
      and every id: StateId {
        held(pager, id) == held(was, id) + Int(result == id) - opened.links_to(id)
      }
  }

  if opened.is_empty() { return none }

  proof if is_valid { targets_are_live(was, opened) }
  encoded = Encoded.of(opened)
  if stored.find(edit pager, encoded) is some(twin) {
    stored.add_reference(edit pager, twin)
    spec merged = pager
    for at, step in opened.steps {
      invariant pager.follows(merged)
      invariant if pager.is_faithful and is_valid {
        is_recounted(merged, pager, opened.steps[..at], -1)
      }

      stored.drop_reference(edit pager, step.target)
    }

    return twin
  }

  id = stored.add(edit pager, encoded)
  proof if pager.is_faithful and is_valid { adding(was, pager, id, opened) }
  id
}

// Counts the references to a state that don't come from stored ones. The header has one to the
// root, and during an edit the open states have the others.
pub spec fn held(pager: Pager, id: StateId) -> Int {
  pager.heap.references[id] - incoming(pager.states(), id)
}

// The stored states are all different, have no loop, and are counted at least as often as they're
// linked to. This holds even during an edit.
spec fn is_tidy(pager: Pager) -> Bool {
  stored.is_sound(pager)
    and pager.picture.is_reduced()
    and every id: StateId { held(pager, id) >= 0 }
}

spec fn state_for(pager: Pager, reference: StateId?) -> State {
  if reference is some(id) { pager.states()[id] } else { State.new() }
}

// Each of these steps' targets has gained or lost a reference.
spec fn is_recounted(before: Pager, after: Pager, steps: [Step], change: Int) -> Bool {
  stored.is_sound(after) and after.picture == before.picture and every id: StateId {
    count = steps.count(step => step.target == id)
    after.heap.references[id]
      == before.heap.references[id] + if change > 0 { count } else { -count }
  }
}

proof fn held_states_are_live(pager: Pager) {
  require is_tidy(pager)
  claim every id: StateId { held(pager, id) == 0 or is_live(pager.states(), id) }

  stored.live_states_have_references(pager)
}

proof fn targets_are_live(pager: Pager, opened: State) {
  require is_tidy(pager), every id: StateId { held(pager, id) >= opened.links_to(id) }
  claim leads_to_live_states(pager.states(), opened)

  held_states_are_live(pager)
  prove every step in opened.steps { opened.links_to(step.target) > 0 }
}

// A state can go if its one reference is held, since then no step leads to it.
proof fn removing(before: Pager, after: Pager, id: StateId) {
  require is_tidy(before), held(before, id) > 0, before.heap.references[id] == 1
  require stored.becomes(
    before,
    after,
    before.picture.without(id),
    before.heap.references.with_item_at(id, 0),
  )
  claim is_tidy(after) and agree(before.states(), after.states())
  claim every other: StateId {
    held(after, other)
      == held(before, other) - Int(other == id) + before.states()[id].links_to(other)
  }

  automaton.replacing_a_state(before.states(), id, State.new())
  prove every from in 0..before.states().size { before.states()[from].links_to(id) == 0 } by {
    automaton.a_step_is_incoming(before.states(), from, id)
  }

  prove every from in before.states() {
    every step in from.steps { step.target != id }
  }

  prove after.picture.is_reduced()
}

proof fn adding(before: Pager, after: Pager, id: StateId, added: State) {
  require is_tidy(before), every other: StateId { held(before, other) >= added.links_to(other) }
  require not is_live(before.states(), id), not added.is_empty(), not before.states().has(added)
  require stored.becomes(
    before,
    after,
    before.picture.with_state(id, added),
    before.heap.references.with_item_at(id, 1),
  )
  claim is_tidy(after) and agree(before.states(), after.states())
  claim every other: StateId {
    held(after, other) == held(before, other) + Int(other == id) - added.links_to(other)
  }

  stored.live_states_have_references(before)
  targets_are_live(before, added)
  automaton.replacing_a_state(before.states(), id, added)
  before.picture.stays_reduced(id, added)
}

spec fn Draft.has_live_targets(self, states: [State]) -> Bool {
  leads_to_live_states(states, @tip)
    and every parent in @parents { leads_to_live_states(states, parent) }
}

proof fn open_targets_are_live(draft: Draft, pager: Pager) {
  require draft.is_open_in(pager)
  claim draft.has_live_targets(pager.states())

  targets_are_live(pager, draft.tip)
  prove every i, parent in draft.parents { leads_to_live_states(pager.states(), parent) } by {
    prove every id: StateId { parent.links_to(id) <= incoming(draft.parents, id) } by {
      automaton.a_step_is_incoming(draft.parents, i, id)
    }

    targets_are_live(pager, parent)
  }
}

proof fn all_endings_stay(a: [State], b: [State], from: State) {
  require agree(a, b), leads_to_live_states(a, from), leads_to_live_states(b, from)
  claim every ending: Ending {
    state_accepts(a, from, ending.labels) == state_accepts(b, from, ending.labels)
  } by {
    automaton.endings_stay(a, b, from, ending.labels)
  }
}

proof fn path_stays(
  a: [State],
  b: [State],
  parents: [State],
  labels: [u8],
  tip: State,
  word: [u8],
) {
  require agree(a, b), parents.size == labels.size
  require leads_to_live_states(a, tip), leads_to_live_states(b, tip)
  require every parent in parents {
    leads_to_live_states(a, parent) and leads_to_live_states(b, parent)
  }

  claim path_accepts(a, parents, labels, tip, word) == path_accepts(b, parents, labels, tip, word)
  decreases labels.size

  if labels.is_prefix_of(word) {
    automaton.endings_stay(a, b, tip, word[labels.size..])
  } else {
    last = labels.size - 1
    path_stays(a, b, parents[..last], labels[..last], parents[last], word)
  }
}

// A path has the same words if its tip's child is open too, and the tip lacks the step to it.
proof fn splitting_a_step(states: [State], short: Draft, long: Draft, word: [u8]) {
  spec depth = short.labels.size

  require long.labels.size == depth + 1,
    long.labels[..depth] == short.labels,
    long.parents[..depth] == short.parents

  spec label = long.labels[depth]
  spec parent = long.parents[depth]

  require parent.is_final == short.tip.is_final
  require every other: u8 {
    other == label or parent.target(other) == short.tip.target(other)
  }

  require if short.tip.target(label) is some(id) {
    states.get(id) == long.tip
  } else {
    long.tip.is_empty()
  }

  claim path_accepts(states, short.parents, short.labels, short.tip, word)
    == path_accepts(states, long.parents, long.labels, long.tip, word)

  prove long.labels.is_prefix_of(word)
    == (short.labels.is_prefix_of(word) and word.size > depth and word[depth] == label)
  unfold path_accepts(states, long.parents, long.labels, long.tip, word) 2
  unfold path_accepts(states, short.parents, short.labels, short.tip, word)
  if word.size > depth { prove word[depth..][1..] == word[depth + 1..] }
}

spec fn first_change(changes: [Change], word: [u8]) -> Change? {
  changes.first_where(change => change.word.bytes == word)
}

proof fn reversing_puts_the_last_first(changes: [Change], word: [u8]) {
  claim first_change(changes.reversed(), word)?.is_wanted == last_wish(changes, word)

  if changes.last() is some(last) {
    prove changes.reversed() == [last] + changes[..changes.size - 1].reversed()
    reversing_puts_the_last_first(changes[..changes.size - 1], word)
  }
}

proof fn deduping_keeps_the_first(changes: [Change], word: [u8]) {
  claim first_change(changes.deduped_by(each => each.word[..]), word) == first_change(changes, word)

  if changes.size > 0 { deduping_keeps_the_first(changes[..changes.size - 1], word) }
}

// The changes that name one word are next to each other.
spec fn is_grouped(changes: [Change]) -> Bool {
  every j in 0..changes.size {
    every i in 0..j {
      changes[i].word != changes[j].word or changes[j - 1].word == changes[j].word
    }
  }
}

proof fn deduping_leaves_no_word_twice(changes: [Change]) {
  require is_grouped(changes)
  claim names_each_word_once(changes.deduped_by(each => each.word[..]))

  claim every kept in changes.deduped_by(each => each.word[..]) { changes.has(kept) }

  if changes.size > 0 { deduping_leaves_no_word_twice(changes[..changes.size - 1]) }
}
