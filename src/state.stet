// A state of the word graph, and the bytes that stand for it in a page.

// Names a state. In a file it's the state's address, and 0 is never one.
pub type StateId = u32

// A step is labeled with one byte of UTF-8, so a letter outside ASCII takes several.
pub data Step { label: u8, target: StateId }

// A state accepts the empty ending if it's final, and a step's label followed by any ending that
// the step's target accepts. The steps are kept in order, so a state has only one form.
pub type State { pub is_final: Bool = false, pub readonly steps: List<Step> = [] }
  claim is_in_order(@steps)

pub const max_steps = 256
const head_size = 2
const step_size = 5

pub spec fn is_in_order(steps: [Step]) -> Bool {
  every j in 0..steps.size {
    every i in 0..j { steps[i].label < steps[j].label }
  }
}

// Returns a state that accepts nothing.
pub fn State.new() -> State { State {} }

// Returns none unless each label is above the one before it.
pub fn State.of(is_final: Bool, take steps: List<Step>) -> State? {
  claim (result is not none) == is_in_order(old steps)
  claim if result is some(state) { state.is_final == is_final and state.steps == old steps }

  for i in 1..steps.size {
    if steps[i - 1].label >= steps[i].label { return none }
  }

  State { is_final, steps }
}

pub fn State.is_empty(self) -> Bool { not @is_final and @steps.is_empty() }

pub fn State.target(self, label: u8) -> StateId? {
  claim if result is some(target) { @steps.has(Step { label, target }) }
  claim every step in @steps { step.label != label or result == step.target }

  @steps[try @steps.find_where(step => step.label == label)].target
}

// Counts the steps that lead to this state.
pub spec fn State.links_to(self, id: StateId) -> Int { @steps.count(step => step.target == id) }

// Adds a step with a label that the state doesn't have.
pub fn State.link(edit self, label: u8, target: StateId) {
  require every step in @steps { step.label != label }
  claim @is_final == old @is_final
  claim every step: Step {
    @steps.has(step) == ((old @steps).has(step) or step == Step { label, target })
  }

  claim every other: u8 {
    @target(other) == if other == label { target } else { (old self).target(other) }
  }

  claim every id: StateId { @links_to(id) == (old self).links_to(id) + Int(id == target) }

  at = @steps.find_where(step => step.label > label) else @steps.size
  @steps.insert(at, Step { label, target })
}

// Removes the step with this label, if there is one, and returns where it led.
pub fn State.unlink(edit self, label: u8) -> StateId? {
  claim @is_final == old @is_final
  claim result == (old self).target(label)
  claim every step: Step {
    @steps.has(step) == ((old @steps).has(step) and step.label != label)
  }

  claim every other: u8 {
    @target(other) == if other == label { none } else { (old self).target(other) }
  }

  claim every id: StateId { @links_to(id) == (old self).links_to(id) - Int(result == id) }

  @steps.remove(try @steps.find_where(step => step.label == label)).target
}

pub fn encoded_size(step_count: Size) -> Int { head_size + step_size * step_count }

// The bytes start with twice the number of steps, plus one if the state is final. Each step's
// label and target follow.
pub spec fn encodes(bytes: [u8], is_final: Bool, steps: [Step]) -> Bool {
  bytes.size >= head_size + step_size * steps.size
    and bytes.load_le16(0) == 2 * steps.size + (if is_final { 1 } else { 0 })
    and every i in 0..steps.size {
      bytes[head_size + step_size * i] == steps[i].label
        and bytes.load_le32(head_size + step_size * i + 1) == steps[i].target
    }
}

// These bytes are as long as a state with this many steps, and start by giving that number.
pub spec fn is_encoding(bytes: [u8], step_count: Int) -> Bool {
  0 <= step_count <= max_steps
    and bytes.size == head_size + step_size * step_count
    and bytes.load_le16(0) / 2 == step_count
}

pub spec fn is_encoded(bytes: [u8]) -> Bool {
  bytes.size >= head_size and is_encoding(bytes, bytes.load_le16(0) / 2)
}

pub fn State.encode(self) -> List<u8> {
  require @steps.size <= max_steps
  claim encodes(result, @is_final, @steps) and result.size == encoded_size(@steps.size)

  var bytes = List.filled(encoded_size(@steps.size), u8(0))
  bytes.store_le16(0, u16(2 * @steps.size + Int(@is_final)))
  for i, step in @steps {
    bytes[head_size + step_size * i] = step.label
    bytes.store_le32(head_size + step_size * i + 1, step.target)
  }

  bytes
}

// Returns the number of steps of the state that `bytes` starts with, or none if they don't fit.
pub fn step_count(bytes: [u8]) -> Size? {
  count = Int(try bytes.le16(0)) / 2
  if count <= max_steps and encoded_size(count) <= bytes.size { count } else { none }
}

// Reads the state that `bytes` starts with, or returns none if they don't start with one.
pub fn decode(bytes: [u8]) -> State? {
  claim never panics
  claim if result is some(state) { encodes(bytes, state.is_final, state.steps) }

  steps = List.filled_by(try step_count(bytes), i => {
    at = head_size + step_size * i
    Step { label: bytes[at], target: bytes.load_le32(at + 1) }
  })

  State.of(bytes.load_le16(0) % 2 == 1, steps)
}
