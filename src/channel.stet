// Codes the models' decisions. Each is predicted by looking up what happened before in several
// contexts, and mixing those opinions with weights that are learned as it goes.
//
// The archive's format depends on every number and every floating-point operation here.
import ./arithmetic { Coder }
import ./counters { Counter }
import ./ledger { Ledger, Part }

pub const max_contexts = 14
const guess_count = 2

// Each context and each guess has a lane.
const lanes = max_contexts + guess_count

// One context's counters for one question share a cache line.
pub const line_size = 16
type Node = Int where 0 <= it < line_size

// Combines the facts that make up a context.
pub inline fn hash(facts: [Int]) -> Int {
  var mixed = 0x243f_6a88_85a3_08d3
  for fact in facts {
    mixed = ((mixed ^ (mixed >> 29)) +% fact) *% 0x2545_f491_4f6c_dd1d
  }

  mixed
}

pub const max_strength = 15
pub type Strength = Int where 0 <= it <= max_strength

// An answer that a model expects. The mixer learns how far to trust each strength, and 0 is no
// guess.
pub data Guess { answer: Int = 0, strength: Strength = 0 }

// A guess has a state for each strength and each bit that it may expect.
const guess_states = 2 * (max_strength + 1)

// What a model knows as it asks for a value. `kind` is the sort of question, and picks the weights.
pub data Question {
  part: Part,
  kind: Size,
  contexts: [Int],
  guesses: [Guess; guess_count] = [Guess {}; guess_count],
}

type Weights = [F32; 2 * lanes]

// What one model has learned about how far to trust each context. A decision's weights are the sum
// of one set from each list, so that a rare situation starts from what the common ones have taught.
pub type Mixer {
  salt: Int,
  by_node: List<Weights>,
  by_guesses: List<Weights>,
  by_novelty: List<Weights>,
  by_history: List<F32>,
}

// Models with different names don't share counters.
pub fn Mixer.new(name: Str, kinds: Size) -> Mixer {
  var start = [F32(0); 2 * lanes]
  for lane in 0..lanes { (start[lane], start[lanes + lane]) = (0.15, 1.0) }
  Mixer {
    salt: hash(name.bytes.map(byte => Int(byte))),
    by_node: List.filled(kinds * line_size, start),
    by_guesses: List.filled(guess_states * guess_states, [F32(0); 2 * lanes]),
    by_novelty: List.filled(max_contexts + 1, [F32(0); 2 * lanes]),
    by_history: List.filled(lanes * counters.history_count, F32(0)),
  }
}

// Where a question's counters are. A node's counter is at `start ^ node`.
data Lines { count: Size, starts: [Int; lanes], tags: [u8; lanes] }

pub type Channel { pub coder: Coder, pub ledger: Ledger, counters: List<Counter> }

pub fn Channel.new(take coder: Coder, counter_count: Size) -> Channel {
  require counter_count.is_power_of_two(), counter_count >= line_size

  Channel { coder, ledger: Ledger.new(), counters: List.filled(counter_count, Counter.unused()) }
}

// Codes one of `count` choices, by asking about each in turn. The likely ones should come first.
pub fn Channel.code_choice(
  edit self,
  edit mixer: Mixer,
  question: Question,
  count: Size,
  actual: Int?,
) -> Size {
  require 1 <= count <= line_size

  lines = @find_lines(mixer, question)
  for choice in 0..count - 1 {
    guessed =
      question.guess_states_by(answer => if answer >= choice { answer == choice } else { none })
    if @code_bit(edit mixer, question, lines, choice, guessed, actual.map(it => it == choice)) {
      return choice
    }
  }

  count - 1
}

// Codes a yes or a no. A guess of 1 expects a yes.
pub fn Channel.code_flag(edit self, edit mixer: Mixer, question: Question, actual: Bool?) -> Bool {
  guessed = question.guess_states_by(answer => answer == 1)
  @code_bit(edit mixer, question, @find_lines(mixer, question), 0, guessed, actual)
}

// Codes a number below 16, highest bit first.
pub fn Channel.code_nibble(edit self, edit mixer: Mixer, question: Question, actual: Int?) -> Size {
  lines = @find_lines(mixer, question)
  var node = 1
  for shift in reverse 0..4 {
    guessed = question.guess_states_by(answer => {
      if (16 + answer) >> (shift + 1) == node { (answer >> shift) & 1 == 1 } else { none }
    })

    bit = @code_bit(
      edit mixer,
      question,
      lines,
      node,
      guessed,
      actual.map(it => (it >> shift) & 1 == 1),
    )
    node = 2 * node + Int(bit)
  }

  node - 16
}

// `expected_bit` returns none for an answer that earlier bits have ruled out.
inline fn Question.guess_states_by(self, expected_bit: fn(Int) -> Bool?) -> [Int; guess_count] {
  var states = [0; guess_count]
  for i, guess in @guesses {
    if guess.strength > 0 and expected_bit(guess.answer) is some(bit) {
      states[i] = 2 * guess.strength + Int(bit)
    }
  }

  states
}

fn Channel.find_lines(self, mixer: Mixer, question: Question) -> Lines {
  require question.contexts.size <= max_contexts

  var lines = Lines { count: question.contexts.size, starts: [0; lanes], tags: [0; lanes] }
  for lane, context in question.contexts {
    key = hash([mixer.salt +% lane, context])
    lines.starts[lane] = (key >> 32) & (@counters.size - 1)
    lines.tags[lane] = u8.wrap(key >> 24)
    @counters.prefetch(lines.starts[lane])
  }

  lines
}

const max_log_odds = 12
const steps_per_unit = 128

const chances: List<u16> = List.filled_by(2 * max_log_odds * steps_per_unit + 1, step => {
  log_odds = F64(step) / F64(steps_per_unit) - F64(max_log_odds)
  u16(
    (F64(arithmetic.certain) / (1.0 + (-log_odds).exp())).round()
      .to_int_clamped(1, arithmetic.certain - 1)
  )
})

const weight_rate: F32 = 0.004
const history_rate: F32 = 0.02

simd fn Channel.code_bit(
  edit self,
  edit mixer: Mixer,
  question: Question,
  lines: Lines,
  node: Node,
  guessed: [Int; guess_count],
  actual: Bool?,
) -> Bool {
  var inputs = [F32(0); 2 * lanes], seen = [Counter.unused(); lanes], histories = [0; lanes]
  var novelty = 0
  for lane in 0..lines.count {
    counter = @counters[lines.starts[lane] ^ node].claimed_by(lines.tags[lane])
    seen[lane] = counter
    histories[lane] = lane * counters.history_count + counter.history()
    inputs[lane] = counter.log_odds()
    inputs[lanes + lane] = mixer.by_history[histories[lane]]
    novelty += Int(counter.count() == 0)
  }

  for i, state in guessed {
    lane = max_contexts + i
    histories[lane] = lane * counters.history_count + state
    inputs[lane] = if state == 0 { 0.0 } else if state & 1 == 1 { 1.0 } else { -1.0 }
    inputs[lanes + lane] = mixer.by_history[histories[lane]]
  }

  inputs[lanes - 1] = 1.0
  edit by_node = mixer.by_node[question.kind * line_size + node]
  edit by_guesses = mixer.by_guesses[guessed[0] * guess_states + guessed[1]]
  edit by_novelty = mixer.by_novelty[novelty]
  var products = [F32(0); 2 * lanes]
  for k in 0..2 * lanes {
    products[k] = inputs[k] * (by_node[k] + by_guesses[k] + by_novelty[k])
  }

  var sums = [F32(0); 8]
  for k in 0..8 {
    sums[k] = (products[k] + products[8 + k]) + (products[16 + k] + products[24 + k])
  }

  log_odds =
    ((sums[0] + sums[4]) + (sums[1] + sums[5])) + ((sums[2] + sums[6]) + (sums[3] + sums[7]))
  step = (log_odds + F32(max_log_odds)) * F32(steps_per_unit) + 0.5
  chance = Int(chances[step.to_int_clamped(0, chances.size - 1)])

  bit = @coder.code(actual, chance)
  @ledger.charge(
    question.part,
    F64(if bit { chance } else { arithmetic.certain - chance }) / F64(arithmetic.certain),
  )

  error = F32(Int(bit) * arithmetic.certain - chance) / F32(arithmetic.certain)
  for k in 0..2 * lanes {
    change = inputs[k] * (error * weight_rate)
    by_node[k] += change
    by_guesses[k] += change
    by_novelty[k] += change
  }

  for lane in 0..lines.count {
    @counters[lines.starts[lane] ^ node] = seen[lane].after(bit)
    mixer.by_history[histories[lane]] += error * history_rate
  }

  for lane in max_contexts..lanes { mixer.by_history[histories[lane]] += error * history_rate }
  bit
}
