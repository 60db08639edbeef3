// Codes the models' decisions. Each is predicted by looking up what happened before in several
// contexts, and mixing those opinions with weights that are learned as it goes.
//
// The archive's format depends on every number and every floating-point operation here.
import cpu/simd
import ./arithmetic { Chance, Coder, certain }
import ./counters { Counter }
import ./ledger { Ledger, Part }
import ./versions { Version }

pub const max_contexts = 14
const guess_count = 2

// Each context and each guess has a lane.
const lanes = max_contexts + guess_count

// One context's counters for one question share a cache line.
pub const line_size = 16
type Node = Int where 0 <= it < line_size

// Combines the facts that make up a context.
pub inline fn hash(facts: [Int]) -> Int {
  var mixed = 0x243f_6a88_85a3_08d3
  for fact in facts {
    mixed = ((mixed ^ (mixed >> 29)) +% fact) *% 0x2545_f491_4f6c_dd1d
  }

  mixed
}

pub const max_strength = 15
pub type Strength = Int where 0 <= it <= max_strength

// An answer that a model expects. The mixer learns how far to trust each strength, and 0 is no
// guess.
pub data Guess { answer: Int = 0, strength: Strength = 0 }

// What a model knows as it asks for a value. `kind` is the sort of question, and picks the weights.
pub data Question {
  part: Part,
  kind: Size,
  contexts: [Int],
  guesses: [Guess; guess_count] = [Guess {}; guess_count],
}

data Weights { opinions: [F32; lanes] = [0.0; lanes], corrections: [F32; lanes] = [0.0; lanes] }

inline fn Weights.learn(edit self, opinions: [F32; lanes], corrections: [F32; lanes], step: F32) {
  for k in 0..lanes {
    @opinions[k] += opinions[k] * step
    @corrections[k] += corrections[k] * step
  }
}

// What one model has learned about how far to trust each context. A decision's weights are the sum
// of three sets, so that a rare situation starts from what the common ones have taught.
pub type Mixer {
  salt: Int,
  by_node: List<Weights>,
  by_kind: List<Weights>,
  // This is indexed by how many of the contexts have been seen before.
  by_experience: List<Weights> = List.filled(lanes + 1, Weights {}),
  by_state: Box<[[F32; counters.state_count]; lanes]> =
    Box.of([[F32(0); counters.state_count]; lanes]),
}

// Models with different names don't share counters.
pub fn Mixer.new(name: Str, kinds: Size) -> Mixer {
  Mixer {
    salt: hash(name.bytes.map(byte => Int(byte))),
    by_node: List.filled(kinds * line_size, Weights {}),
    by_kind: List.filled(kinds, Weights { opinions: [0.15; lanes], corrections: [1.0; lanes] }),
  }
}

// Where a question's counters are. A node's counter is at `start ^ node`.
data Lines { count: Size, starts: [Int; lanes], tags: [u32; lanes] }

pub type Channel {
  pub coder: Coder,
  pub ledger: Ledger,
  counters: List<Counter>,
  max_correction: F32,
}

pub spec fn Channel.is_writing(self) -> Bool { @coder.is_writing() }

pub fn Channel.new(
  take coder: Coder,
  counter_count: Size,
  version: Version = versions.latest,
) -> Channel {
  require counter_count.is_power_of_two(), line_size <= counter_count <= 1 << 24

  Channel {
    coder,
    ledger: Ledger.new(),
    counters: List.filled(counter_count, Counter.unused()),
    max_correction: version.max_correction,
  }
}

// Codes one of `count` choices, by asking about each in turn. The likely ones should come first.
pub fn Channel.code_choice(
  edit self,
  edit mixer: Mixer,
  question: Question,
  count: Size,
  actual: Int?,
) -> Size {
  require 1 <= count <= line_size
  proved require if @is_writing() { actual is some(it) and 0 <= it < count }
  claim @is_writing() == old @is_writing()
  claim if @is_writing() { succeeds and result == actual }

  lines = @find_lines(mixer, question.contexts)
  for choice in 0..count - 1 {
    guessed =
      question.guess_states_by(answer => if answer >= choice { answer == choice } else { none })
    if @code_bit(edit mixer, question, lines, choice, guessed, actual.map(it => it == choice)) {
      return choice
    }
  }

  count - 1
}

// Codes a yes or a no. A guess of 1 expects a yes.
pub fn Channel.code_flag(edit self, edit mixer: Mixer, question: Question, actual: Bool?) -> Bool {
  proved require if @is_writing() { actual is not none }
  claim @is_writing() == old @is_writing()
  claim if @is_writing() { succeeds and result == actual }

  guessed = question.guess_states_by(answer => answer == 1)
  @code_bit(edit mixer, question, @find_lines(mixer, question.contexts), 0, guessed, actual)
}

// Codes a number below 16, highest bit first.
pub fn Channel.code_nibble(edit self, edit mixer: Mixer, question: Question, actual: Int?) -> Size {
  proved require if @is_writing() { actual is some(it) and 0 <= it < 16 }
  claim @is_writing() == old @is_writing()
  claim if @is_writing() { succeeds and result == actual }

  lines = @find_lines(mixer, question.contexts)
  var node = 1
  for shift in reverse 0..4 {
    invariant @is_writing() == old @is_writing()
    invariant if @is_writing() and actual is some(it) { node == (16 + it) >> shift }

    guessed = question.guess_states_by(answer => {
      if (16 + answer) >> (shift + 1) == node { (answer >> shift) & 1 == 1 } else { none }
    })

    bit = @code_bit(
      edit mixer,
      question,
      lines,
      node,
      guessed,
      actual.map(it => (it >> shift) & 1 == 1),
    )
    node = 2 * node + Int(bit)
  }

  node - 16
}

// `expected_bit` returns none for an answer that earlier bits have ruled out.
inline fn Question.guess_states_by(self, expected_bit: fn(Int) -> Bool?) -> [Int; guess_count] {
  var states = [0; guess_count]
  for i, guess in @guesses {
    if guess.strength > 0 and expected_bit(guess.answer) is some(bit) {
      states[i] = 2 * guess.strength + Int(bit)
    }
  }

  states
}

// Starts fetching the counters for a question that's about to be asked, while its guesses are
// looked up.
pub fn Channel.prefetch(self, mixer: Mixer, contexts: [Int]) { _ = @find_lines(mixer, contexts) }

fn Channel.find_lines(self, mixer: Mixer, contexts: [Int]) -> Lines {
  require contexts.size <= max_contexts

  var lines = Lines { count: contexts.size, starts: [0; lanes], tags: [0; lanes] }
  for lane, context in contexts {
    key = hash([context +% mixer.salt *% (2 * lane + 1)])
    lines.starts[lane] = (key >> 40) & (@counters.size - 1)
    lines.tags[lane] = u32((key >> 32) & 0xff)
    @counters.prefetch(lines.starts[lane])
  }

  lines
}

const max_log_odds = 12
const steps_per_unit = 128

const chances: List<u16> = List.filled_by(2 * max_log_odds * steps_per_unit + 1, step => {
  log_odds = F64(step) / F64(steps_per_unit) - F64(max_log_odds)
  u16((F64(certain) / (1.0 + (-log_odds).exp())).round().to_int_clamped(1, certain - 1))
})

// How fast each thing is learned. These were tuned on teams of 4 KB to 400 KB.
const node_rate: F32 = 0.005
const shared_rate: F32 = 0.002
const state_rate: F32 = 0.008

// A decision that's predicted this well teaches nothing. Skipping it is faster, and packs smaller
// too.
const negligible_error: F32 = 0.004

simd fn Channel.code_bit(
  edit self,
  edit mixer: Mixer,
  question: Question,
  lines: Lines,
  node: Node,
  guessed: [Int; guess_count],
  actual: Bool?,
) -> Bool {
  proved require if @is_writing() { actual is not none }
  claim @is_writing() == old @is_writing()
  claim if @is_writing() { succeeds and result == actual }

  simd.enable_gathers()

  var seen = [Counter.unused(); lanes]
  for lane in 0..lines.count { seen[lane] = @counters[lines.starts[lane] ^ node] }
  for lane in 0..lanes { seen[lane] = seen[lane].claimed_by(lines.tags[lane]) }

  // A lane has two inputs: what its counter says, and a correction that's learned for the counter's
  // state.
  var opinions = [F32(0); lanes], corrections = [F32(0); lanes], states = [u32(0); lanes]
  var experienced: u32 = 0
  for lane in 0..lanes {
    opinions[lane] = seen[lane].log_odds()
    states[lane] = seen[lane].state()
    experienced += min(seen[lane].count(), 1)
  }

  for i, state in guessed {
    states[max_contexts + i] = u32(state)
    opinions[max_contexts + i] = if state == 0 { 0.0 } else if state & 1 == 1 { 1.0 } else { -1.0 }
  }

  for lane in 0..lanes { corrections[lane] = mixer.by_state[lane][states[lane] & 255] }

  edit by_node = mixer.by_node[question.kind * line_size + node]
  edit by_kind = mixer.by_kind[question.kind]
  edit by_experience = mixer.by_experience[experienced]
  var terms = [F32(0); lanes]
  for k in 0..lanes {
    terms[k] = opinions[k] * (by_node.opinions[k] + by_kind.opinions[k] + by_experience.opinions[k])
      + corrections[k] * (
        by_node.corrections[k] + by_kind.corrections[k] + by_experience.corrections[k]
      )
  }

  chance = chance_for(sum_in_pairs(terms))
  bit = @coder.code(actual, chance)
  error = F32(Int(bit) * certain - chance) / F32(certain)
  @ledger.charge(question.part, 1.0 - F64(error.abs()))
  if error.abs() < negligible_error { return bit }

  by_node.learn(opinions, corrections, error * node_rate)
  by_kind.learn(opinions, corrections, error * shared_rate)
  by_experience.learn(opinions, corrections, error * shared_rate)
  for lane in 0..lanes {
    learned = corrections[lane] + error * state_rate
    mixer.by_state[lane][states[lane] & 255] = learned.clamp(-@max_correction, @max_correction)
  }

  for lane in 0..lanes { seen[lane] = seen[lane].after(bit) }
  for lane in 0..lines.count { @counters[lines.starts[lane] ^ node] = seen[lane] }
  bit
}

inline fn sum_in_pairs(terms: [F32; lanes]) -> F32 {
  var sums = [F32(0); 8]
  for k in 0..8 { sums[k] = terms[k] + terms[8 + k] }
  ((sums[0] + sums[4]) + (sums[1] + sums[5])) + ((sums[2] + sums[6]) + (sums[3] + sums[7]))
}

inline fn chance_for(log_odds: F32) -> Chance {
  step = (log_odds + F32(max_log_odds)) * F32(steps_per_unit) + 0.5
  chances[step.to_int_clamped(0, chances.size - 1)]
}
