// The model for names and literals. It offers the likeliest words of a pool one at a time. If it's
// none of those, it codes the word's position in the pool, or spells it out if it's new there.
import ./arithmetic { Garbled }
import ./channel { Channel, Guess, Mixer, Question, hash }
import ./lexicon { Lexicon, Pool, WordId }
import ./spelling { Setting, Speller, Style }

pub const clue_count = 5

// What the program says about the next word. `site` is where it stands in the grammar, and
// `contexts` go from the most telling to the most general.
pub data Clues { site: Int, contexts: [Int; clue_count], guesses: [Guess; 2], setting: Setting }

// Turns guesses at a word into guesses at a yes or a no.
inline fn Clues.guesses_that(self, test: fn(WordId) -> Bool) -> [Guess; 2] {
  var guesses = @guesses
  for edit guess in guesses { guess.answer = Int(test(guess.answer)) }
  guesses
}

// How a word has been used. `count` starts again when the name is declared again.
data History { count: Size = 0, time: Size = 0, site: Int = 0 }

// A word that's on offer. `sources` has a bit for each thing that suggested it.
data Candidate { word: WordId, sources: Int }

// This many contexts remember the word that came last in them.
const follower_contexts = 4
const follower_bits = 16

pub type Namer {
  pub lexicon: Lexicon = Lexicon.new(),
  histories: List<History> = [],
  // How many words have been coded.
  time: Size = 0,
  followers: List<u32> = List.filled(1 << follower_bits, 0),
  candidates: List<Candidate> = [],
  is_known_mixer: Mixer = Mixer.new("is known", Pool.all.size),
  candidate_mixer: Mixer = Mixer.new("candidate", 3 * Pool.all.size),
  position_mixer: Mixer = Mixer.new("position", Pool.all.size),
}

pub fn Namer.new() -> Namer { Namer {} }

table style_of(pool: Pool) -> Style {
  :number => :number
  :string => :string
  else    => :identifier
}

// Codes a word of at most `max_size` bytes. If the pool is scoped, the word has to be in it.
pub fn Namer.code(
  edit self,
  edit channel: Channel,
  edit speller: Speller,
  pool: Pool,
  clues: Clues,
  max_size: Size,
  actual: [u8]?,
) -> WordId {
  proved require if channel.is_writing() {
    actual is some(text) and text.size <= max_size and @lexicon.can_name(pool, text)
  }

  claim channel.is_writing() == old channel.is_writing()
  claim if channel.is_writing() and actual is some(text) {
    succeeds and @lexicon.text(result) == text
  }

  member = if actual is some(text) { @find_member(pool, text) } else { none }
  is_known = match pool {
    :number => false  // Digits are predicted better than whole numbers are.
    _ if pool.is_scoped => true
    else => @code_is_known(edit channel, pool, clues, actual.map(_ => member is not none))
  }

  word = if is_known {
    @code_member(edit channel, pool, clues, member)
  } else {
    @lexicon.intern(speller.code(edit channel, style_of(pool), clues.setting, max_size, actual))
  }

  @remember(pool, clues, word)
  word
}

// Brings a name into scope, as one that hasn't been used yet.
pub fn Namer.declare(edit self, word: WordId, pool: Pool) {
  @lexicon.declare(word, pool)
  @histories[word].count = 0
}

fn Namer.find_member(self, pool: Pool, text: [u8]) -> WordId? {
  word = try @lexicon.find(text)
  if @lexicon.position(pool, word) is none { none } else { word }
}

fn Namer.code_is_known(
  edit self,
  edit channel: Channel,
  pool: Pool,
  clues: Clues,
  actual: Bool?,
) -> Bool {
  proved require if channel.is_writing() { actual is not none }
  claim channel.is_writing() == old channel.is_writing()
  claim if channel.is_writing() { succeeds and result == actual }
  claim identical(@lexicon, old @lexicon)

  var contexts = clues.contexts
  for edit context in contexts { context = hash([Int(pool), context]) }
  guesses = clues.guesses_that(word => @lexicon.position(pool, word) is not none)
  question = Question { part: style_of(pool).part, kind: Int(pool), contexts, guesses }
  channel.code_flag(edit @is_known_mixer, question, actual)
}

fn Namer.code_member(
  edit self,
  edit channel: Channel,
  pool: Pool,
  clues: Clues,
  actual: WordId?,
) -> WordId {
  proved require if channel.is_writing() { actual is some(word) and @lexicon.has(pool, word) }
  claim channel.is_writing() == old channel.is_writing()
  claim identical(@lexicon, old @lexicon)
  claim if channel.is_writing() { succeeds and result == actual }

  // Even from forged input, the word is one that's in the pool, and so in scope.
  claim if succeeds { @lexicon.has(pool, result) }

  @gather_candidates(pool, clues)
  pool_size = @lexicon.members(pool).size
  for rank in 0..@candidates.size {
    invariant if channel.is_writing() and actual is some(word) {
      every earlier in 0..rank { @candidates[earlier].word != word }
    }

    candidate = @candidates[rank]
    if rank == pool_size - 1 {
      proof if actual is some(word) {
        @lexicon.a_full_offer_has_all(pool, @candidates[..=rank].map(it => it.word), word)
      }

      return candidate.word
    }

    contexts = @candidate_contexts(pool, clues, candidate, rank)
    guesses = if rank < 2 {
      clues.guesses_that(word => word == candidate.word)
    } else {
      [Guess {}; 2]
    }

    question = Question {
      part: style_of(pool).part,
      kind: 3 * Int(pool) + min(rank, 2),
      contexts,
      guesses,
    }

    if channel.code_flag(edit @candidate_mixer, question, actual.map(it => it == candidate.word)) {
      return candidate.word
    }
  }

  actual_position = if actual is some(word) { @lexicon.position(pool, word) } else { none }
  position = @code_position(edit channel, pool, clues, actual_position)
  word = @lexicon.members(pool)[position]
  if @lexicon.position(pool, word) is none { fail Garbled {} }  // It's shadowed.
  word
}

fn follower_slot(pool: Pool, clues: Clues, index: Size) -> Size {
  (hash([Int(pool), index, clues.contexts[index]]) >> 32) & ((1 << follower_bits) - 1)
}

// Whether each is in the pool, and none comes twice.
spec fn are_from(candidates: [Candidate], lexicon: Lexicon, pool: Pool) -> Bool {
  every rank, candidate in candidates {
    lexicon.has(pool, candidate.word)
      and every earlier in 0..rank { candidates[earlier].word != candidate.word }
  }
}

fn Namer.gather_candidates(edit self, pool: Pool, clues: Clues) {
  claim identical(@lexicon, old @lexicon)
  claim are_from(@candidates, @lexicon, pool)

  @candidates.clear()
  for guess in clues.guesses {
    if guess.strength > 0 and @lexicon.position(pool, guess.answer) is not none {
      offer(edit @candidates, guess.answer, 0)
    }
  }

  for index in 0..follower_contexts {
    word = Int(@followers[follower_slot(pool, clues, index)])
    if @lexicon.position(pool, word) is not none { offer(edit @candidates, word, 1 << index) }
  }

  for word in @lexicon.recent(pool) { offer(edit @candidates, word, 0) }
}

fn offer(edit candidates: List<Candidate>, word: WordId, source: Int) {
  if edit candidates.first_where(it => it.word == word) is some(candidate) {
    candidate.sources |= source
  } else {
    candidates.push(Candidate { word, sources: source })
  }
}

fn Namer.candidate_contexts(
  self,
  pool: Pool,
  clues: Clues,
  candidate: Candidate,
  rank: Size,
) -> [Int; clue_count + 5] {
  word = hash([Int(pool), candidate.word])

  // A built-in name may never have been used.
  history = @histories.get(candidate.word) else History {}
  age = u64(@time - history.time).bit_width()
  uses = min(history.count, 4)
  is_bound = Int(@lexicon.binding(candidate.word) is not none)
  left = min(@lexicon.members(pool).size - rank, 8)

  var contexts = [0; clue_count + 5]
  for index, context in clues.contexts { contexts[index] = hash([word, context]) }
  contexts[clue_count..].copy_from([
    hash([word, uses, is_bound]),
    hash([Int(pool), rank, candidate.sources, left]),
    hash([Int(pool), age, uses, is_bound, Int(candidate.sources > 0)]),
    hash([Int(pool), clues.site, history.site, uses]),
    hash([Int(pool), clues.site, min(age, 6), min(rank, 3), is_bound]),
  ])
  contexts
}

// Codes a position a bit at a time, highest first, so that the contexts learn which ones are
// common.
fn Namer.code_position(
  edit self,
  edit channel: Channel,
  pool: Pool,
  clues: Clues,
  actual: Size?,
) -> Size {
  proved require if channel.is_writing() { actual is some(it) and it < @lexicon.members(pool).size }
  claim channel.is_writing() == old channel.is_writing()
  claim identical(@lexicon, old @lexicon)
  claim if channel.is_writing() { succeeds and result == actual }

  size = @lexicon.members(pool).size
  if size == 0 { fail Garbled {} }

  var position = 0
  for shift in reverse 0..u64(size - 1).bit_width() {
    invariant channel.is_writing() == old channel.is_writing()
    invariant if channel.is_writing() and actual is some(it) {
      position <= it < position + (1 << shift)
    }

    upper_half = position + (1 << shift)
    if upper_half >= size { continue }
    node = hash([Int(pool), upper_half])
    contexts = [
      node,
      hash([node, clues.site]),
      hash([node, clues.contexts[1]]),
      hash([Int(pool), shift, min((8 * (size - upper_half)) >> shift, 8)]),
    ]
    question = Question { part: style_of(pool).part, kind: Int(pool), contexts }
    if channel.code_flag(edit @position_mixer, question, actual.map(it => it >= upper_half)) {
      position = upper_half
    }
  }

  position
}

fn Namer.remember(edit self, pool: Pool, clues: Clues, word: WordId) {
  proved require not pool.is_scoped or @lexicon.has(pool, word)

  @lexicon.touch(pool, word)
  for index in 0..follower_contexts { @followers[follower_slot(pool, clues, index)] = u32(word) }
  @histories.grow_to(word + 1, History {})
  @time += 1
  @histories[word] = History { count: @histories[word].count + 1, time: @time, site: clues.site }
}
